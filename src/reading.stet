// Reads the format that writing.stet describes. The reader of each part claims that if the writer's
// bytes for a value come next, it returns that value and moves past them.

import ./event { Event, EventKind, are_ascending, are_on_grid }
import ./name { Name }
import ./ordering { ordered_before }
import ./identity { Place, SongId }
import ./section { Section, events_before }
import ./writing {
  end_bytes, event_bytes, event_value, file_bytes, head_bytes, line_bytes, place_bytes,
  section_bytes,
}

// The section that a file holds. `end_tick` is the first tick after the section.
pub data Clip {
  name: Name,
  ticks_per_step: Int,
  start_tick: Int,
  end_tick: Int,
  events: List<Event>,
}

// A file in version 1 of the format has no place.
pub data SectionFile { place: Place?, clip: Clip }

// Lines are numbered from 1.
pub data FormatError { line_number: Int, problem: FormatProblem }

pub table FormatProblem | message: Str {
  unknown_version       | "only versions 1 and 2 of the format can be read"
  unexpected_line       | "this line doesn't belong here"
  cut_short             | "the file stops before its end line is complete"
  bad_number            | "a number is malformed or out of range"
  bad_name              | "a name is missing, or isn't one line of UTF-8"
  out_of_order          | "this tick is too early to follow the line before"
  between_steps         | "a section or a loop can't start or end between two steps"
}

FormatError is Shown {
  fn text(self) -> Text { "line {@line_number}: {@problem.message}" }
}

pub spec fn Clip.is_copy_of(self, section: Section) -> Bool {
  @name == section.name
    and @ticks_per_step == section.grid.ticks_per_step
    and @start_tick == section.start_step * @ticks_per_step
    and @end_tick == section.end_step * @ticks_per_step
    and @events == events_before(section, section.end_step)
}

// What's true of any file that's read, even one that has been edited.
pub spec fn Clip.is_well_formed(self) -> Bool { @is_in_order() and @is_on_grid() }

// The section and its steps take some time, and its events ascend inside it.
pub spec fn Clip.is_in_order(self) -> Bool {
  0 <= @start_tick < @end_tick
    and @ticks_per_step >= 1
    and are_ascending(@events)
    and every event in @events { @start_tick <= event.tick < @end_tick }
}

// The section starts and ends on a step, and nothing in it but a hit falls between two.
pub spec fn Clip.is_on_grid(self) -> Bool {
  @ticks_per_step >= 1
    and @start_tick % @ticks_per_step == 0
    and @end_tick % @ticks_per_step == 0
    and are_on_grid(@events, @ticks_per_step)
}

const byte_order_mark = "\u{feff}"

// The part of a file that hasn't been read, and the number of the last line that has.
type Input { rest: [u8], line_number: Int = 0 }

pub fn parse(bytes: [u8]) -> SectionFile fails FormatError {
  claim every place: Place? {
    every section: Section {
      if bytes == file_bytes(place, section) {
        succeeds and result.place == place and result.clip.is_copy_of(section)
      }
    }
  }

  // Even a file that someone has edited can't give ticks that make no sense.
  claim if succeeds { result.clip.is_well_formed() }

  var input = Input { rest: bytes.strip_prefix(byte_order_mark) else bytes }
  place = input.place()
  SectionFile { place, clip: input.clip() }
}

// Reads the version, and the lines that say which song the file is from.
fn Input.place(edit self) -> Place? fails FormatError {
  claim every place: Place? {
    if (old @rest).starts_with(place_bytes(place)) {
      succeeds and result == place and old @rest == place_bytes(place) + @rest
    }
  }

  version = @value_of("polymeter")
  if version == "1" { return none }
  if version != "2" { @reject(:unknown_version) }

  song_id = @song_id()
  section_count = @number_of("section-count", least: 1)
  number = @number_of("section-number", least: 1)
  if number > section_count { @reject(:bad_number) }
  Place { song_id, number, section_count }
}

fn Input.song_id(edit self) -> SongId fails FormatError {
  claim every id: SongId {
    if (old @rest).starts_with(line_bytes("song", id)) {
      succeeds and result == id and old @rest == line_bytes("song", id) + @rest
    }
  }

  value = @value_of("song")
  digits = value.utf8() else @reject(:bad_number)
  SongId.of(digits) else @reject(:bad_number)
}

// Reads the rest of the file.
fn Input.clip(edit self) -> Clip fails FormatError {
  spec bytes = old @rest

  claim every section: Section {
    if bytes == section_bytes(section) { succeeds and result.is_copy_of(section) }
  }

  claim if succeeds { result.is_well_formed() }

  Head { name, ticks_per_step, start_tick } = @head()
  prove every section: Section {
    if bytes == section_bytes(section) {
      start_tick == section.start_step * section.grid.ticks_per_step
        and @rest
          == events_before(section, section.end_step).flat_map(event_bytes) + end_bytes(section)
        and are_next(@rest, events_before(section, section.end_step), start_tick, ticks_per_step)
        and events_before(section, section.end_step).size <= bytes.size
    }
  } by {
    ordered_before(section, section.end_step)
    each_event_takes_a_byte(events_before(section, section.end_step))
  }

  events = @events(start_tick, ticks_per_step)
  end_tick = @number_of("end", least: 0)
  if end_tick <= (events.last()?.tick else start_tick) { @reject(:out_of_order) }
  if end_tick % ticks_per_step != 0 { @reject(:between_steps) }
  @skip_empty_lines()
  if not @rest.is_empty() {
    @line_number += 1
    @reject(:unexpected_line)
  }

  Clip { name, ticks_per_step, start_tick, end_tick, events }
}

// What a file says of its section before the events.
data Head { name: Name, ticks_per_step: Int, start_tick: Int }

fn Input.head(edit self) -> Head fails FormatError {
  claim every section: Section {
    if (old @rest).starts_with(head_bytes(section)) {
      succeeds
        and result.name == section.name
        and result.ticks_per_step == section.grid.ticks_per_step
        and result.start_tick == section.start_tick()
        and old @rest == head_bytes(section) + @rest
    }
  }

  claim if succeeds {
    result.ticks_per_step >= 1 and result.start_tick % result.ticks_per_step == 0
  }

  name = @name_of("section")
  ticks_per_step = @number_of("ticks-per-step", least: 1)
  start_tick = @number_of("start", least: 0)
  if start_tick % ticks_per_step != 0 { @reject(:between_steps) }
  Head { name, ticks_per_step, start_tick }
}

spec fn are_next(rest: [u8], events: [Event], start_tick: Int, ticks_per_step: Int) -> Bool {
  rest.starts_with(events.flat_map(event_bytes) + "end ")
    and are_ascending(events)
    and are_on_grid(events, ticks_per_step)
    and every event in events { event.tick >= start_tick >= 0 }
}

// Reads events up to the end line.
fn Input.events(edit self, start_tick: Int, ticks_per_step: Int) -> List<Event> fails FormatError {
  require ticks_per_step >= 1
  claim every written: List<Event> {
    if are_next(old @rest, written, start_tick, ticks_per_step) {
      succeeds and result == written and old @rest == written.flat_map(event_bytes) + @rest
    }
  }

  claim if succeeds {
    are_ascending(result) and every event in result { event.tick >= start_tick }
  }

  claim if succeeds { are_on_grid(result, ticks_per_step) }

  var events = List<Event>()
  loop {
    decreases @rest.size
    invariant every written: List<Event> {
      if are_next(old @rest, written, start_tick, ticks_per_step) {
        events.size <= written.size
          and events == written[..events.size]
          and old @rest == events.flat_map(event_bytes) + @rest
      }
    }

    prove every written: List<Event> {
      if are_next(old @rest, written, start_tick, ticks_per_step) {
        is_line_after(@rest, written, events.size)
      }
    } by {
      if are_next(old @rest, written, start_tick, ticks_per_step) {
        what_follows(written, events.size, old @rest, @rest)
      }
    }

    @skip_empty_lines()
    if @rest.starts_with("end ") { return events }

    event = @event()
    if event.tick < (events.last()?.tick else start_tick) { @reject(:out_of_order) }
    if event.kind == :loop_start and event.tick % ticks_per_step != 0 { @reject(:between_steps) }
    events.push(event)
  }
}

fn Input.event(edit self) -> Event fails FormatError {
  claim every event: Event {
    if event.tick >= 0 and (old @rest).starts_with(event_bytes(event)) {
      succeeds and result == event and old @rest == event_bytes(event) + @rest
    }
  }

  if @rest.starts_with("hit ") {
    value = @value_of("hit")
    @to_event(:hit, value)
  } else {
    value = @value_of("loop")
    @to_event(:loop_start, value)
  }
}

// A keyword is the word that begins a line, such as `hit` or `ticks-per-step`.
fn is_keyword(text: Str) -> Bool {
  not text.is_empty() and text.bytes.all(letter => letter is 'a'..='z' | '-')
}

fn Input.number_of(edit self, keyword: Str, least: Int) -> Int fails FormatError {
  require is_keyword(keyword)
  claim every number: Int {
    if number >= least and (old @rest).starts_with(line_bytes(keyword, signed_decimal(number))) {
      succeeds
        and result == number
        and old @rest == line_bytes(keyword, signed_decimal(number)) + @rest
    }
  }

  value = @value_of(keyword)
  @to_number(value, least)
}

fn Input.name_of(edit self, keyword: Str) -> Name fails FormatError {
  require is_keyword(keyword)
  claim every name: Name {
    if (old @rest).starts_with(line_bytes(keyword, name)) {
      succeeds and result == name and old @rest == line_bytes(keyword, name) + @rest
    }
  }

  value = @value_of(keyword)
  @to_name(value)
}

// Reads a line that has to begin with this keyword, and returns what follows the space.
fn Input.value_of(edit self, keyword: Str) -> [u8] fails FormatError {
  require is_keyword(keyword)
  claim every value: List<u8> {
    if not value.has('\n')
        and not value.has('\r')
        and (old @rest).starts_with(line_bytes(keyword, value)) {
      succeeds and result == value and old @rest == line_bytes(keyword, value) + @rest
    }
  }

  @skip_empty_lines()
  @line_number += 1
  (line, rest) = @rest.cut('\n')

  // Even the last line needs its line break, or "end 3360" could be cut down to "end 336".
  @rest = rest else @reject(:cut_short)
  value = line.strip_prefix(keyword)?.strip_prefix(" ") else @reject(:unexpected_line)
  value.strip_suffix("\r") else value
}

// An editor can leave empty lines anywhere. They mean nothing, but count toward line numbers.
fn Input.skip_empty_lines(edit self) {
  claim @rest.size <= old @rest.size
  claim if (old @rest).first() is not some('\n' | '\r') { @rest == old @rest }

  while (@rest.strip_prefix("\n") else @rest.strip_prefix("\r\n")) is some(rest) {
    decreases @rest.size

    @rest = rest
    @line_number += 1
  }
}

fn Input.to_event(self, kind: EventKind, value: [u8]) -> Event fails FormatError {
  claim every event: Event {
    if event.tick >= 0 and event.kind == kind and value == event_value(event) {
      succeeds and result == event
    }
  }

  (digits, name) = value.cut(' ')
  Event {
    tick: @to_number(digits, least: 0),
    kind,
    pattern: @to_name(name else @reject(:bad_name)),
  }
}

fn Input.to_number(self, digits: [u8], least: Int) -> Int fails FormatError {
  number = digits.to_int() else @reject(:bad_number)
  if number < least { @reject(:bad_number) }
  number
}

fn Input.to_name(self, bytes: [u8]) -> Name fails FormatError {
  text = bytes.utf8() else @reject(:bad_name)
  Name.of(text) else @reject(:bad_name)
}

fn Input.reject(self, problem: FormatProblem) -> never fails FormatError {
  fail FormatError { line_number: @line_number, problem }
}

// After some of the events' lines comes the next one's, or else the end line, and no empty one.
spec fn is_line_after(rest: [u8], events: [Event], done: Int) -> Bool {
  rest.first() is not some('\n' | '\r')
    and rest.starts_with("end ") == (done == events.size)
    and if 0 <= done < events.size { rest.starts_with(event_bytes(events[done])) }
}

proof fn what_follows(events: [Event], done: Int, whole: [u8], rest: [u8]) {
  require 0 <= done <= events.size
  require whole.starts_with(events.flat_map(event_bytes) + "end ")
  require whole == events[..done].flat_map(event_bytes) + rest
  claim is_line_after(rest, events, done)

  prove events == events[..done] + events[done..]
}

// A file's bytes fit in a List, so this shows that its events do too.
proof fn each_event_takes_a_byte(events: [Event]) {
  claim events.size <= events.flat_map(event_bytes).size
}
