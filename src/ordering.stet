// Lemmas about the order of a section's events, which proved.stet and the reader's proof share.

import ./event { Event, are_ascending, are_distinct, are_on_grid }
import ./section {
  Section, boundaries, events_before, fill_hits, given_events, hits, is_replaced, step_events,
}

proof fn step_is_ordered(section: Section, step: Int) {
  require section.start_step <= step < section.end_step

  spec events = step_events(section, step)
  spec size = section.grid.ticks_per_step

  claim are_ascending(events) and are_distinct(events) and are_on_grid(events, size)
  claim every event in events { step * size <= event.tick < (step + 1) * size }

  given_once_in_their_step(section, step)
}

pub proof fn given_once_in_their_step(section: Section, step: Int) {
  require section.start_step <= step < section.end_step

  spec events = given_events(section, step)
  spec size = section.grid.ticks_per_step

  claim are_distinct(events) and are_on_grid(events, size)
  claim every event in events { step * size <= event.tick < (step + 1) * size }

  on_grid = section.grid.tick_of(step)
  swung = section.grid.swung_tick_of(step)
  loops = boundaries(section.patterns, step, on_grid)
  played = hits(section, section.patterns, step, swung)
  filled = fill_hits(section, section.fills, step, swung)
  prove events == loops + played + filled
  prove are_distinct(loops + played)

  // A fill's hit can't double a pattern's, since it takes that pattern's place.
  prove every event in played { not is_replaced(section, event.pattern, step) }
  prove every event in filled {
    event.kind == :hit and is_replaced(section, event.pattern, step)
  }

  fills_sound_once(section, step, swung)
  join_is_distinct(loops + played, filled)
}

// No two fills with one name cover a step.
proof fn fills_sound_once(section: Section, step: Int, tick: Int) {
  require section.start_step <= step < section.end_step
  claim are_distinct(fill_hits(section, section.fills, step, tick))
}

proof fn join_is_distinct(first: [Event], second: [Event]) {
  require are_distinct(first), are_distinct(second), every event in second { not first.has(event) }
  claim are_distinct(first + second)
}

pub proof fn ordered_before(section: Section, end: Int) {
  require section.start_step <= end <= section.end_step
  decreases end

  spec events = events_before(section, end)
  spec size = section.grid.ticks_per_step

  claim are_ascending(events) and are_distinct(events) and are_on_grid(events, size)
  claim every event in events { section.start_step * size <= event.tick < end * size }

  if end > section.start_step {
    ordered_before(section, end - 1)
    step_is_ordered(section, end - 1)
  }
}
