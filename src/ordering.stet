// Lemmas that a section's events are in order, each in its own step, and never doubled. The proofs
// of playing, of reading and of proved.stet all use them.

import ./event { Event, are_ascending, are_distinct, are_on_grid }
import ./section { Section, events_before, given_by_kind, given_events, is_replaced, step_events }

proof fn step_is_ordered(section: Section, step: Int) {
  require section.start_step <= step < section.end_step

  spec events = step_events(section, step)
  spec size = section.grid.ticks_per_step

  claim are_ascending(events) and are_distinct(events) and are_on_grid(events, size)
  claim every event in events { step * size <= event.tick < (step + 1) * size }

  given_once(section, step)
  given_on_grid(section, step)
  given_in_their_step(section, step)
}

pub proof fn given_in_their_step(section: Section, step: Int) {
  require section.start_step <= step < section.end_step

  spec size = section.grid.ticks_per_step

  claim every event in given_events(section, step) { step * size <= event.tick < (step + 1) * size }
}

proof fn given_on_grid(section: Section, step: Int) {
  require section.start_step <= step < section.end_step
  claim are_on_grid(given_events(section, step), section.grid.ticks_per_step)
}

pub proof fn given_once(section: Section, step: Int) {
  require section.start_step <= step < section.end_step
  claim are_distinct(given_events(section, step))

  kinds = given_by_kind(section, step)
  prove are_distinct(kinds.boundaries + kinds.hits)

  // A fill's hit can't double a pattern's, since it takes that pattern's place.
  prove every event in kinds.hits { not is_replaced(section, event.pattern, step) }
  prove every event in kinds.fill_hits {
    event.kind == :hit and is_replaced(section, event.pattern, step)
  }

  fills_sound_once(section, step)
  join_is_distinct(kinds.boundaries + kinds.hits, kinds.fill_hits)
}

// No two fills with one name cover a step.
proof fn fills_sound_once(section: Section, step: Int) {
  require section.start_step <= step < section.end_step
  claim are_distinct(given_by_kind(section, step).fill_hits)
}

proof fn join_is_distinct(first: [Event], second: [Event]) {
  require are_distinct(first), are_distinct(second), every event in second { not first.has(event) }
  claim are_distinct(first + second)
}

pub proof fn ordered_before(section: Section, end: Int) {
  require section.start_step <= end <= section.end_step
  decreases end

  spec events = events_before(section, end)
  spec size = section.grid.ticks_per_step

  claim are_ascending(events) and are_distinct(events) and are_on_grid(events, size)
  claim every event in events { section.start_step * size <= event.tick < end * size }

  if end > section.start_step {
    ordered_before(section, end - 1)
    step_is_ordered(section, end - 1)
  }
}
