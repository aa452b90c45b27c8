// Lemmas about the order of a section's events, which proved.stet and the reader's proof share.

import ./event { Event, are_ascending }
import ./section { Section, events_before, step_events }

pub spec fn are_distinct(events: [Event]) -> Bool {
  every i in 0..events.size {
    every j in 0..i { events[j] != events[i] }
  }
}

proof fn step_is_ordered(section: Section, step: Int) {
  require section.start_step <= step < section.end_step

  spec events = step_events(section, step)
  spec size = section.grid.ticks_per_step

  claim are_ascending(events) and are_distinct(events)
  claim every event in events { step * size <= event.tick < (step + 1) * size }
}

pub proof fn ordered_before(section: Section, end: Int) {
  require section.start_step <= end <= section.end_step
  decreases end

  spec events = events_before(section, end)
  spec size = section.grid.ticks_per_step

  claim are_ascending(events) and are_distinct(events)
  claim every event in events { section.start_step * size <= event.tick < end * size }

  if end > section.start_step {
    ordered_before(section, end - 1)
    step_is_ordered(section, end - 1)
  }
}
