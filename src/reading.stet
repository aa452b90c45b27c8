// Reads the format that writing.stet describes.

import ./event { Event, EventKind, are_ascending }
import ./name { Name }

// What a section file holds. `end_tick` is the first tick after the section.
pub data Clip {
  name: Name,
  ticks_per_step: Int,
  start_tick: Int,
  end_tick: Int,
  events: List<Event>,
}

// Lines are numbered from 1.
pub data FormatError { line_number: Int, problem: FormatProblem }

pub table FormatProblem | message: Str {
  unknown_version       | "only version 1 of the format can be read"
  unexpected_line       | "this line doesn't belong here"
  cut_short             | "the file stops before its end line is complete"
  bad_number            | "a number is malformed or out of range"
  bad_name              | "a name is missing, or isn't one line of UTF-8"
  out_of_order          | "this tick is too early to follow the line before"
}

FormatError is Shown {
  fn text(self) -> Text { "line {@line_number}: {@problem.message}" }
}

// The part of a file that hasn't been read, and the number of the last line that has.
type Input { rest: [u8], line_number: Int = 0 }

pub fn parse(bytes: [u8]) -> Clip fails FormatError {
  // Even a file that someone has edited can't give events that are out of order.
  claim if succeeds {
    are_ascending(result.events)
      and every event in result.events { result.start_tick <= event.tick < result.end_tick }
  }

  var input = Input { rest: bytes }
  if input.value_of("polymeter") != "1" { input.reject(:unknown_version) }
  name = input.name_of("section")
  ticks_per_step = input.number_of("ticks-per-step", least: 1)
  start_tick = input.number_of("start", least: 0)
  events = input.events(start_tick)
  end_tick = input.number_of("end", least: 0)
  if end_tick <= (events.last()?.tick else start_tick) { input.reject(:out_of_order) }
  if not input.rest.is_empty() {
    fail FormatError { line_number: input.line_number + 1, problem: :unexpected_line }
  }

  Clip { name, ticks_per_step, start_tick, end_tick, events }
}

// Reads events up to the end line.
fn Input.events(edit self, start_tick: Int) -> List<Event> fails FormatError {
  claim if succeeds {
    are_ascending(result) and every event in result { event.tick >= start_tick }
  }

  var events = List<Event>()
  while not @rest.starts_with("end ") {
    decreases @rest.size
    invariant are_ascending(events) and every event in events { event.tick >= start_tick }

    event = @event()
    if event.tick < (events.last()?.tick else start_tick) { @reject(:out_of_order) }
    events.push(event)
  }

  events
}

fn Input.event(edit self) -> Event fails FormatError {
  is_hit = @rest.starts_with("hit ")
  (digits, name) = @value_of(if is_hit { "hit" } else { "loop" }).cut(' ')
  Event {
    tick: @to_number(digits, least: 0),
    kind: if is_hit { :hit } else { :loop_start },
    pattern: @to_name(name else @reject(:bad_name)),
  }
}

fn Input.number_of(edit self, keyword: Str, least: Int) -> Int fails FormatError {
  value = @value_of(keyword)
  @to_number(value, least)
}

fn Input.name_of(edit self, keyword: Str) -> Name fails FormatError {
  value = @value_of(keyword)
  @to_name(value)
}

// Reads a line that has to begin with this keyword, and returns what follows the space.
fn Input.value_of(edit self, keyword: Str) -> [u8] fails FormatError {
  @line_number += 1
  (line, rest) = @rest.cut('\n')

  // Even the last line needs its line break, or "end 3360" could be cut down to "end 336".
  @rest = rest else @reject(:cut_short)
  value = line.strip_prefix(keyword)?.strip_prefix(" ") else @reject(:unexpected_line)
  value.strip_suffix("\r") else value
}

fn Input.to_number(self, digits: [u8], least: Int) -> Int fails FormatError {
  number = digits.to_int() else @reject(:bad_number)
  if number < least { @reject(:bad_number) }
  number
}

fn Input.to_name(self, bytes: [u8]) -> Name fails FormatError {
  text = bytes.utf8() else @reject(:bad_name)
  Name.of(text) else @reject(:bad_name)
}

fn Input.reject(self, problem: FormatProblem) -> never fails FormatError {
  fail FormatError { line_number: @line_number, problem }
}
