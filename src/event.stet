// What a section plays.

import ./name { Name }

// A `loop_start` marks the boundary at which a pattern begins a loop, and makes no sound.
pub type EventKind = loop_start | hit

// The tick is counted from the start of the song, and not of the section.
pub data Event { tick: Int, kind: EventKind, pattern: Name }

// Events may share a tick.
pub spec fn are_ascending(events: [Event]) -> Bool {
  every i in 0..events.size {
    every j in 0..i { events[j].tick <= events[i].tick }
  }
}

// Only a hit may fall between two steps.
pub spec fn are_on_grid(events: [Event], ticks_per_step: Int) -> Bool {
  ticks_per_step >= 1
    and every event in events { event.kind == :hit or event.tick % ticks_per_step == 0 }
}

pub spec fn are_distinct(events: [Event]) -> Bool {
  every i in 0..events.size {
    every j in 0..i { events[j] != events[i] }
  }
}
