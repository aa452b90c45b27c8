// Turns a section into events. A hit stays inside its own step, even if it's swung and laid back,
// so only the events of one step ever have to be sorted.

part of section

// All of the section's events, in ascending tick order.
pub fn Section.events(self) -> List<Event> {
  claim result == events_before(self, @end_step)

  var events = List<Event>(), walk = Walk(self)
  while walk.next() is some(played) {
    decreases @end_step - walk.step

    events.append(played)
  }

  events
}

// The events of one step of the song, for a sequencer that plays as it goes, in ascending tick
// order. Within a tick, the loop boundaries come first, then the patterns' hits, and then the
// fills' hits, each in the order given.
pub fn Section.events_at(self, step: Int) -> List<Event> {
  require @start_step <= step < @end_step
  claim result == step_events(self, step)

  on_grid = @grid.tick_of(step)
  var events = List<Event>()
  for at, each in @patterns {
    invariant events == boundaries(@patterns[..at], step, on_grid)

    if each.loops_at(step) {
      events.push(Event { tick: on_grid, kind: :loop_start, pattern: each.name })
    }
  }

  swung = @grid.swung_tick_of(step)
  for at, each in @patterns {
    invariant events
      == boundaries(@patterns, step, on_grid) + hits(self, @patterns[..at], step, swung)

    if each.hits_at(step) and not @has_fill_at(each.name, step) {
      events.push(Event { tick: swung + each.lay_back_ticks, kind: :hit, pattern: each.name })
    }
  }

  for at, each in @fills {
    invariant events
      == boundaries(@patterns, step, on_grid)
        + hits(self, @patterns, step, swung)
        + fill_hits(self, @fills[..at], step, swung)

    if @fill_step(each, step) == true {
      tick = swung + each.pattern().lay_back_ticks
      events.push(Event { tick, kind: :hit, pattern: each.name() })
    }
  }

  prove events == given_events(self, step)
  proof given_once(self, step)
  sort_by_tick(edit events)
  events
}

// What a fill has on one of the section's steps: true for a hit, false for a rest, and none if it
// doesn't cover that step.
fn Section.fill_step(self, fill: Fill, step: Int) -> Bool? {
  require @start_step <= step < @end_step

  fill.pattern().steps.get(step - fill.first_step(@start_step, @end_step))
}

fn Section.has_fill_at(self, name: Str, step: Int) -> Bool {
  require @start_step <= step < @end_step
  claim result == is_replaced(self, name, step)

  @fills.any(each => @fill_step(each, step) is not none and each.name() == name)
}

// The events of the section's steps that come before `end`.
pub spec fn events_before(section: Section, end: Int) -> [Event] {
  decreases max(end, 0)

  if end <= section.start_step { return [] }
  events_before(section, end - 1) + step_events(section, end - 1)
}

pub spec fn step_events(section: Section, step: Int) -> [Event] {
  in_tick_order(given_events(section, step))
}

// A step's events, in the order that their patterns and fills were given.
pub spec fn given_events(section: Section, step: Int) -> [Event] {
  kinds = given_by_kind(section, step)
  kinds.boundaries + kinds.hits + kinds.fill_hits
}

pub spec data EventsByKind { boundaries: List<Event>, hits: List<Event>, fill_hits: List<Event> }

pub spec fn given_by_kind(section: Section, step: Int) -> EventsByKind {
  on_grid = step * section.grid.ticks_per_step
  place_in_bar = step % section.grid.steps_per_bar
  swung = if place_in_bar % 2 == 0 { on_grid } else { on_grid + section.grid.swing_ticks }
  EventsByKind {
    boundaries: boundaries(section.patterns, step, on_grid),
    hits: hits(section, section.patterns, step, swung),
    fill_hits: fill_hits(section, section.fills, step, swung),
  }
}

spec fn boundaries(patterns: [Pattern], step: Int, tick: Int) -> [Event] {
  events_for(patterns.filter(each => step % each.steps.size == 0), :loop_start, tick)
}

spec fn hits(section: Section, patterns: [Pattern], step: Int, tick: Int) -> [Event] {
  heard = patterns.filter(each => {
    step >= 0 and each.steps[step % each.steps.size] and not is_replaced(section, each.name, step)
  })

  events_for(heard, :hit, tick)
}

spec fn fill_hits(section: Section, fills: [Fill], step: Int, tick: Int) -> [Event] {
  heard = fills.filter(each => strikes(each, section.start_step, section.end_step, step))
  events_for(heard.map(each => each.pattern()), :hit, tick)
}

// Whether a fill takes the place of the pattern with this name on this step.
pub spec fn is_replaced(section: Section, name: Str, step: Int) -> Bool {
  is_covered(section.fills, name, section.start_step, section.end_step, step)
}

// A spec function needs a value for any arguments, and an Event's tick has to fit in an Int. So
// this gives no events for a `tick` that's out of range, and tick 0 for a hit that's laid back past
// the largest Int. Neither happens in a section, whose hits all come before its end tick.
spec fn events_for(patterns: [Pattern], kind: EventKind, tick: Int) -> [Event] {
  if not (0 <= tick <= Int.max_value()) { return [] }
  patterns.map(each => {
    played = tick + if kind == :hit { each.lay_back_ticks } else { 0 }
    Event { tick: if played <= Int.max_value() { played } else { 0 }, kind, pattern: each.name }
  })
}
