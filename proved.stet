// What a listener can rely on, said in terms of the events that come out and not of how they're
// made. This file is only here for its proofs. The terms that its promises use are at its end, and
// the lemmas that prove them are in proofs/lemmas.stet.

part proofs/lemmas

import ./polymeter { Event, Fill, Grid, Length, Pattern, Section, Song, file_name }
import ./src/event { are_ascending, are_distinct }
import ./src/fill { covers, strikes }
import ./src/ordering { given_in_their_step, ordered_before }
import ./src/pattern { are_aligned }
import ./src/section {
  events_before, given_by_kind, given_events, is_planned_end, is_replaced, step_events,
}

// ---- What's played, and when ----

// Events are in ascending tick order, inside their section, and none is played twice.
pub proof fn events_are_in_order(section: Section) {
  spec events = section.events()

  claim are_ascending(events) and are_distinct(events)
  claim every event in events { section.start_tick() <= event.tick < section.end_tick() }

  ordered_before(section, section.end_step)
}

// Every event comes from one of the section's patterns, or is a hit of one of its fills.
pub proof fn nothing_else_plays(section: Section, event: Event) {
  claim if section.events().has(event) {
    any pattern in section.patterns { pattern.name == event.pattern }
      or (event.kind == :hit and any fill in section.fills { fill.name() == event.pattern })
  }

  found_on_its_step(section, section.end_step, event)
}

// A pattern has a loop boundary on each multiple of its length in ticks, and nowhere else.
pub proof fn loops_are_aligned(section: Section, pattern: Pattern, tick: Int) {
  require section.patterns.has(pattern)

  spec loop_ticks = pattern.steps.size * section.grid.ticks_per_step
  spec event = Event { tick, kind: :loop_start, pattern: pattern.name }

  claim section.events().has(event)
    == (section.start_tick() <= tick < section.end_tick() and tick % loop_ticks == 0)

  found_on_its_step(section, section.end_step, event)
  if tick >= 0 {
    whole_loops(tick, section.grid.ticks_per_step, pattern.steps.size)
  }
}

// Where no fill takes its place, a pattern sounds during a step exactly if it has a hit there.
// That's on the step's first tick, unless the step has an odd place in its bar, and then it's late
// by the swing. Either way, it's later still by the pattern's lay-back.
pub proof fn hits_stay_in_their_steps(section: Section, pattern: Pattern, step: Int, delay: Int) {
  require section.patterns.has(pattern), section.start_step <= step < section.end_step
  require 0 <= delay < section.grid.ticks_per_step
  require not is_replaced(section, pattern.name, step)

  spec tick = step * section.grid.ticks_per_step + delay
  spec event = Event { tick, kind: :hit, pattern: pattern.name }
  spec place_in_bar = step % section.grid.steps_per_bar
  spec swing = if place_in_bar % 2 == 1 { section.grid.swing_ticks } else { 0 }

  claim section.events().has(event)
    == (pattern.steps[step % pattern.steps.size] and delay == swing + pattern.lay_back_ticks)

  found_on_its_step(section, section.end_step, event)
}

// Whatever the meter, and wherever the section began, nothing in the first step of a bar is late,
// unless it's a hit that's laid back, and then by just that much.
pub proof fn downbeats_are_never_swung(section: Section, event: Event) {
  require section.events().has(event)

  spec size = section.grid.ticks_per_step
  spec step = event.tick / size
  spec delay = event.tick - step * size

  claim if step % section.grid.steps_per_bar == 0 and delay != 0 {
    event.kind == :hit
      and ((any pattern in section.patterns {
        pattern.name == event.pattern and pattern.lay_back_ticks == delay
      })
        or any fill in section.fills {
          fill.name() == event.pattern and fill.pattern().lay_back_ticks == delay
        })
  }

  found_on_its_step(section, section.end_step, event)
}

// No hit is ever doubled, since no drum is heard twice during a step.
pub proof fn a_drum_strikes_once_in_a_step(section: Section, hit: Event, other: Event) {
  require section.events().has(hit), section.events().has(other)
  require hit.kind == :hit, other.kind == :hit, hit.pattern == other.pattern
  require hit.tick / section.grid.ticks_per_step == other.tick / section.grid.ticks_per_step
  claim hit == other

  found_on_its_step(section, section.end_step, hit)
  found_on_its_step(section, section.end_step, other)
}

// ---- Fills and lay-backs ----

// On each step of a fill, its name sounds exactly if the fill has a hit there, whatever a pattern
// or another fill with that name has. It's swung like any other hit, and laid back by the fill's
// own amount.
pub proof fn fills_are_played(section: Section, fill: Fill, pattern: Pattern, at: Int, delay: Int) {
  require section.fills.has(fill), fill == :opening(pattern) or fill == :closing(pattern)
  require 0 <= at < pattern.steps.size, 0 <= delay < section.grid.ticks_per_step

  spec step = at
    + if fill is :opening(_) { section.start_step } else { section.end_step - pattern.steps.size }
  spec tick = step * section.grid.ticks_per_step + delay
  spec event = Event { tick, kind: :hit, pattern: pattern.name }
  spec place_in_bar = step % section.grid.steps_per_bar
  spec swing = if place_in_bar % 2 == 1 { section.grid.swing_ticks } else { 0 }

  claim section.start_step <= step < section.end_step
  claim section.events().has(event)
    == (pattern.steps[at] and delay == swing + pattern.lay_back_ticks)

  prove covers(fill, section.start_step, section.end_step, step)
  prove every other in section.fills {
    if other.name() == pattern.name and covers(other, section.start_step, section.end_step, step) {
      other == fill
    }
  }

  found_on_its_step(section, section.end_step, event)
}

// A fill never loops or rings on: a name that no pattern has is only heard on its fills' steps.
pub proof fn fills_are_played_once(section: Section, event: Event) {
  require section.events().has(event)
  require every pattern in section.patterns { pattern.name != event.pattern }

  claim is_replaced(section, event.pattern, event.tick / section.grid.ticks_per_step)

  found_on_its_step(section, section.end_step, event)
}

// Take a section's fills away, and it has the same loop boundaries.
pub proof fn fills_never_touch_a_boundary(filled: Section, plain: Section, event: Event) {
  require filled.grid == plain.grid, filled.patterns == plain.patterns
  require filled.start_step == plain.start_step, filled.end_step == plain.end_step
  require event.kind == :loop_start

  claim filled.events().has(event) == plain.events().has(event)

  found_on_its_step(filled, filled.end_step, event)
  found_on_its_step(plain, plain.end_step, event)
}

// Change a section's lay-backs, and each hit is still heard during the same step. That goes both
// ways, so none is added or dropped.
pub proof fn lay_backs_keep_every_hit(one: Section, other: Section, event: Event) {
  require differ_only_in_lay_backs(one, other), one.events().has(event)

  spec size = one.grid.ticks_per_step

  claim any moved in other.events() {
    moved.kind == event.kind
      and moved.pattern == event.pattern
      and moved.tick / size == event.tick / size
  }

  step = event.tick / size
  found_on_its_step(one, one.end_step, event)
  given_alike(one, other, step, event)
  given_are_played(other, step)
}

// Change a section's lay-backs, and no loop boundary moves. Nor does a hit of a drum whose own
// amounts are as they were.
pub proof fn lay_backs_move_nothing_else(one: Section, other: Section, event: Event) {
  require differ_only_in_lay_backs(one, other)
  require event.kind == :loop_start or is_laid_back_alike(one, other, event.pattern)
  claim one.events().has(event) == other.events().has(event)

  step = event.tick / one.grid.ticks_per_step

  // Each section plays the event exactly if it's due, and it's due in both or in neither.
  found_on_its_step(one, one.end_step, event)
  found_on_its_step(other, other.end_step, event)
  due_alike(one, other, step, event)
}

// A section that's accepted would start and end on the same steps with no fills and nothing laid
// back.
pub fn fills_and_lay_backs_never_move_a_section(
  song: Song,
  name: Str,
  patterns: [Pattern],
  length: Length,
  finishes_bar: Bool,
  fills: [Fill],
) -> Bool {
  claim result

  var filled = copy song, plain = copy song
  filled.add(name, patterns, length, finishes_bar, fills) catch _ { return true }
  straight = patterns.map(pattern => pattern.laid_back(0))
  proof ends_alike(
    song.grid,
    patterns,
    straight,
    length,
    finishes_bar,
    song.end_step(),
    filled.end_step(),
  )
  plain.add(name, straight, length, finishes_bar) catch _ { return false }
  (with_fills, without) = (filled.sections[song.sections.size], plain.sections[song.sections.size])
  with_fills.start_step == without.start_step and with_fills.end_step == without.end_step
}

// ---- Files ----

// One section never overwrites another, however long the chain.
pub proof fn sections_never_share_a_file(index: Size, other: Size) {
  claim (file_name(index) == file_name(other)) == (index == other)
}

// A section's file is directly in the folder, so its name can't lead out of it.
pub proof fn files_are_named_inside_the_folder(index: Size) {
  claim file_name(index).starts_with("section-")
  claim not file_name(index).has('/') and not file_name(index).has('\\')
}

// ---- Terms ----

spec fn differ_only_in_lay_backs(one: Section, other: Section) -> Bool {
  one.grid == other.grid
    and one.start_step == other.start_step
    and one.end_step == other.end_step
    and one.patterns.size == other.patterns.size
    and one.fills.size == other.fills.size
    and (every at in 0..one.patterns.size { are_alike(one.patterns[at], other.patterns[at]) })
    and every at in 0..one.fills.size {
      are_alike(one.fills[at].pattern(), other.fills[at].pattern())
        and (one.fills[at] is :opening(_)) == (other.fills[at] is :opening(_))
    }
}

spec fn are_alike(one: Pattern, other: Pattern) -> Bool {
  one.name == other.name and one.steps == other.steps
}

spec fn is_laid_back_alike(one: Section, other: Section, name: Str) -> Bool {
  (every at, pattern in one.patterns {
    if pattern.name == name { other.patterns.get(at) == pattern }
  })
    and every at, fill in one.fills {
      if fill.name() == name { other.fills.get(at) == fill }
    }
}
