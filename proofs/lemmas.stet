// The lemmas behind proved.stet's promises. Nothing here is a promise of its own.

part of proved

// An event is played exactly if it's due on the step that its tick is in.
proof fn found_on_its_step(section: Section, end: Int, event: Event) {
  require section.start_step <= end <= section.end_step
  decreases end

  spec size = section.grid.ticks_per_step

  claim events_before(section, end).has(event)
    == (section.start_step * size <= event.tick < end * size
      and is_due(section, event.tick / size, event))

  if end > section.start_step {
    found_on_its_step(section, end - 1, event)
    given_in_their_step(section, end - 1)
    prove step_events(section, end - 1).has(event) == given_events(section, end - 1).has(event)
    given_when_due(section, end - 1, event)
  }
}

// Whether the event is one of this step's.
spec fn is_due(section: Section, step: Int, event: Event) -> Bool {
  is_boundary(section, step, event)
    or is_pattern_hit(section, step, event)
    or is_fill_hit(section, step, event)
}

spec fn is_boundary(section: Section, step: Int, event: Event) -> Bool {
  event.kind == :loop_start
    and event.tick == step * section.grid.ticks_per_step
    and any pattern in section.patterns {
      pattern.name == event.pattern and step % pattern.steps.size == 0
    }
}

spec fn is_pattern_hit(section: Section, step: Int, event: Event) -> Bool {
  step >= 0 and not is_replaced(section, event.pattern, step) and any pattern in section.patterns {
    pattern.steps[step % pattern.steps.size] and is_hit_of(pattern, section.grid, step, event)
  }
}

spec fn is_fill_hit(section: Section, step: Int, event: Event) -> Bool {
  any fill in section.fills {
    strikes(fill, section.start_step, section.end_step, step)
      and is_hit_of(fill.pattern(), section.grid, step, event)
  }
}

spec fn is_hit_of(pattern: Pattern, grid: Grid, step: Int, event: Event) -> Bool {
  swing = if step % grid.steps_per_bar % 2 == 1 { grid.swing_ticks } else { 0 }
  event.kind == :hit
    and event.pattern == pattern.name
    and event.tick == step * grid.ticks_per_step + swing + pattern.lay_back_ticks
}

proof fn given_when_due(section: Section, step: Int, event: Event) {
  require section.start_step <= step < section.end_step
  claim given_events(section, step).has(event) == is_due(section, step, event)

  kinds = given_by_kind(section, step)
  prove kinds.boundaries.has(event) == is_boundary(section, step, event)
  prove kinds.hits.has(event) == is_pattern_hit(section, step, event)
  prove kinds.fill_hits.has(event) == is_fill_hit(section, step, event)
}

proof fn given_are_played(section: Section, step: Int) {
  require section.start_step <= step < section.end_step
  claim every event in given_events(section, step) {
    event.tick / section.grid.ticks_per_step == step
      and events_before(section, section.end_step).has(event)
  } by {
    given_in_their_step(section, step)
    given_when_due(section, step, event)
    found_on_its_step(section, section.end_step, event)
  }
}

// An event that's due in one section has a match on the same step of the other.
proof fn given_alike(one: Section, other: Section, step: Int, event: Event) {
  require differ_only_in_lay_backs(one, other)
  require one.start_step <= step < one.end_step, is_due(one, step, event)
  claim any moved in given_events(other, step) {
    moved.kind == event.kind and moved.pattern == event.pattern
  }

  covered_alike(one, other, event.pattern, step)
  prove if is_boundary(one, step, event) { given_events(other, step).has(event) } by {
    given_when_due(other, step, event)
  }

  prove every pattern in one.patterns {
    if pattern.name == event.pattern
        and pattern.steps[step % pattern.steps.size]
        and not is_replaced(one, event.pattern, step) {
      given_events(other, step).any(moved => moved.kind == :hit and moved.pattern == event.pattern)
    }
  }

  prove every fill in one.fills {
    if fill.name() == event.pattern and strikes(fill, one.start_step, one.end_step, step) {
      given_events(other, step).any(moved => moved.kind == :hit and moved.pattern == event.pattern)
    }
  }
}

proof fn due_alike(one: Section, other: Section, step: Int, event: Event) {
  require differ_only_in_lay_backs(one, other)
  require event.kind == :loop_start or is_laid_back_alike(one, other, event.pattern)
  claim is_due(one, step, event) == is_due(other, step, event)
}

proof fn covered_alike(one: Section, other: Section, name: Str, step: Int) {
  require differ_only_in_lay_backs(one, other)
  claim is_replaced(one, name, step) == is_replaced(other, name, step)
  claim every at in 0..one.fills.size {
    strikes(one.fills[at], one.start_step, one.end_step, step)
      == strikes(other.fills[at], one.start_step, one.end_step, step)
  }
}

// Only the lengths of its patterns decide where a section ends.
proof fn ends_alike(
  grid: Grid,
  patterns: [Pattern],
  others: [Pattern],
  length: Length,
  finishes_bar: Bool,
  start: Int,
  end: Int,
) {
  require patterns.size == others.size,
    every at, pattern in patterns { pattern.steps == others[at].steps }
  claim is_planned_end(grid, patterns, length, finishes_bar, start, end)
    == is_planned_end(grid, others, length, finishes_bar, start, end)

  prove every step: Int { are_aligned(patterns, step) == are_aligned(others, step) }
}

proof fn whole_loops(tick: Int, ticks_per_step: Int, steps: Int) {
  require tick >= 0, ticks_per_step >= 1, steps >= 1
  claim (tick % (steps * ticks_per_step) == 0)
    == (tick % ticks_per_step == 0 and tick / ticks_per_step % steps == 0)
}
