// What a section plays.

import ./name { Name }

// A `loop_start` marks the boundary at which a pattern begins a loop, and makes no sound.
pub type EventKind = loop_start | hit

// The tick is counted from the start of the song, and not of the section.
pub data Event { tick: Int, kind: EventKind, pattern: Name }

// Events may share a tick.
pub spec fn are_ascending(events: [Event]) -> Bool {
  every i in 0..events.size {
    every j in 0..i { events[j].tick <= events[i].tick }
  }
}

pub spec fn are_distinct(events: [Event]) -> Bool {
  every i in 0..events.size {
    every j in 0..i { events[j] != events[i] }
  }
}
