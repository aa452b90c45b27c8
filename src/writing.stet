// Writes a section in the package's text format. Each line is a keyword, a space and a value:
//
//     polymeter 2
//     song 5f0c…
//     section-count 3
//     section-number 2
//     section verse
//     ticks-per-step 24
//     start 384
//     loop 384 kick
//     hit 384 kick
//     end 768
//
// Version 1, which is still read, lacks the three lines that give the section's place in its song.

import ./event { Event }
import ./identity { Place }
import ./section { Section, Walk, events_before }

// With no place, it's the file that version 1 wrote.
pub spec fn file_bytes(place: Place?, section: Section) -> [u8] {
  place_bytes(place) + section_bytes(section)
}

pub spec fn place_bytes(place: Place?) -> [u8] {
  known = place else return line_bytes("polymeter", "1")
  line_bytes("polymeter", "2")
    + line_bytes("song", known.song_id)
    + line_bytes("section-count", signed_decimal(known.section_count))
    + line_bytes("section-number", signed_decimal(known.number))
}

pub spec fn section_bytes(section: Section) -> [u8] {
  head_bytes(section)
    + events_before(section, section.end_step).flat_map(event_bytes)
    + end_bytes(section)
}

pub spec fn head_bytes(section: Section) -> [u8] {
  line_bytes("section", section.name)
    + line_bytes("ticks-per-step", signed_decimal(section.grid.ticks_per_step))
    + line_bytes("start", signed_decimal(section.start_step * section.grid.ticks_per_step))
}

pub spec fn event_bytes(event: Event) -> [u8] {
  match event.kind {
    :loop_start => line_bytes("loop", event_value(event))
    :hit => line_bytes("hit", event_value(event))
  }
}

pub spec fn event_value(event: Event) -> [u8] { signed_decimal(event.tick) + " " + event.pattern }

pub spec fn end_bytes(section: Section) -> [u8] {
  line_bytes("end", signed_decimal(section.end_step * section.grid.ticks_per_step))
}

pub spec fn line_bytes(keyword: [u8], value: [u8]) -> [u8] { keyword + " " + value + "\n" }

// Passes the file's contents to `add` a step at a time. A few patterns can take millions of steps
// to realign, so the whole file is never held in memory. The result is all that was passed, for
// proofs.
pub fn write<E>(place: Place, section: Section, add: fn([u8]) fails E) -> ProofOnly<List<u8>>
    fails E {
  claim if succeeds { result == file_bytes(place, section) }

  var sent: ProofOnly<List<u8>> = proof_only([])
  send(place_lines(place), edit sent, add)
  send(head_lines(section), edit sent, add)
  var walk = Walk(section)
  while walk.next() is some(events) {
    decreases section.end_step - walk.step
    invariant sent
      == place_bytes(place)
        + head_bytes(section)
        + events_before(section, walk.step).flat_map(event_bytes)

    send(event_lines(events), edit sent, add)
  }

  send("end {section.end_tick()}\n", edit sent, add)
  sent
}

// A claim can't name the calls of a closure, so they all go through here, and `sent` records them.
fn send<E>(text: Str, edit sent: ProofOnly<List<u8>>, add: fn([u8]) fails E) fails E {
  add(text)
  sent = proof_only(sent + text.bytes)
}

fn place_lines(place: Place) -> Text {
  claim result == place_bytes(place)

  "polymeter 2\nsong {place.song_id}\n"
    + "section-count {place.section_count}\nsection-number {place.number}\n"
}

fn head_lines(section: Section) -> Text {
  claim result == head_bytes(section)

  "section {section.name}\n"
    + "ticks-per-step {section.grid.ticks_per_step}\nstart {section.start_tick()}\n"
}

fn event_lines(events: [Event]) -> Text {
  claim result == events.flat_map(event_bytes)

  var lines = ""
  for event in events {
    match event.kind {
      :loop_start => lines.add("loop {event.tick} {event.pattern}\n")
      :hit => lines.add("hit {event.tick} {event.pattern}\n")
    }
  }

  lines
}
