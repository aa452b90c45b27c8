const sample = "polymeter 1\nsection verse 1\nticks-per-step 24\nstart 96\n"
  + "loop 96 kick\nhit 96 kick\nhit 128 hi-hat é\nend 192\n"

const id = "0123456789abcdef".repeat(4)

const placed_sample =
  sample.replace("polymeter 1\n", "polymeter 2\nsong {id}\nsection-count 3\nsection-number 2\n")

fn problem_with(bytes: [u8]) -> (Int, FormatProblem)? {
  _ = parse(bytes) catch e { return (e.line_number, e.problem) }
  none
}

fn problem_after(part: Str, replacement: Str) -> (Int, FormatProblem)? {
  problem_with(sample.replace(part, replacement))
}

test "a file is read with either kind of line break" {
  expect parse(each(sample, placed_sample).replace("\n", each("\n", "\r\n"))).clip == Clip {
    name: "verse 1",
    ticks_per_step: 24,
    start_tick: 96,
    end_tick: 192,
    events: [
      Event { tick: 96, kind: :loop_start, pattern: "kick" },
      Event { tick: 96, kind: :hit, pattern: "kick" },
      Event { tick: 128, kind: :hit, pattern: "hi-hat é" },
    ],
  }
}

test "only version 2 gives a file's place in its song" {
  expect parse(sample).place is none
  expect parse(placed_sample.replace("\n", each("\n", "\r\n"))).place
    == Place { song_id: id, number: 2, section_count: 3 }
}

test "a damaged place is reported by its line" {
  expect problem_after("polymeter 1", "polymeter 2") == (2, :unexpected_line)
  expect problem_with(placed_sample.replace("polymeter 2", "polymeter 1")) == (2, :unexpected_line)
  expect problem_with(placed_sample.replace(id, each("", id[1..], id + "0", "g" + id[1..])))
    == (2, :bad_number)
  expect problem_with(placed_sample.replace("count 3", "count 0")) == (3, :bad_number)
  expect problem_with(placed_sample.replace("number 2", each("number 0", "number 4")))
    == (4, :bad_number)
  expect problem_with(placed_sample.replace("number 2", "number 3")) is none
}

test "a file that's cut short anywhere is refused" {
  file = each(sample, placed_sample)
  for size in 0..file.size {
    expect parse(file.bytes[..size]) fails FormatError { problem: :cut_short, .. }
  }
}

test "ticks have to ascend, and stay inside the section" {
  expect problem_after("loop 96", "loop 95") == (5, :out_of_order)
  expect problem_after("hit 96", "hit 129") == (7, :out_of_order)
  expect problem_after("end 192", "end 128") == (8, :out_of_order)
  expect problem_after("hit 128", "hit 192") == (8, :out_of_order)
  expect problem_after("hit 128", "hit 191") is none
}

test "a section can't start or end between two steps" {
  expect problem_after("start 96", "start 8") == (4, :between_steps)
  expect problem_after("end 192", "end 129") == (8, :between_steps)
  expect problem_after("start 96", "start 72") is none
  expect problem_after("end 192", "end 144") is none
}

test "a loop can't begin between two steps, in either version" {
  expect problem_after("loop 96", "loop 97") == (5, :between_steps)
  expect problem_with(placed_sample.replace("hit 128", "loop 128")) == (10, :between_steps)
  expect problem_after("hit 128", "loop 144") is none
}

fn rest_ending_at(end_tick: Int) -> Text {
  "polymeter 1\nsection rest\nticks-per-step 1\nstart 96\nend {end_tick}\n"
}

test "a section with no events still has to end after it starts" {
  expect problem_with(rest_ending_at(each(0, 50, 95, 96))) == (5, :out_of_order)
  expect parse(rest_ending_at(97)).clip
    == Clip { name: "rest", ticks_per_step: 1, start_tick: 96, end_tick: 97, events: [] }
}

test "a file is read exactly if its ticks ascend inside its section" {
  start = each(0..4)
  end = each(0..5)
  ticks = [each(0..4), each(0..4)][..each(0..3)]
  lines = ticks.map(tick => "hit {tick} kick\n").join("")
  file = "polymeter 1\nsection a\nticks-per-step 1\nstart {start}\n{lines}end {end}\n"
  if start < end and ticks.is_sorted() and ticks.all(tick => start <= tick < end) {
    expect parse(file).clip.events.map(event => event.tick) == ticks
  } else {
    expect parse(file) fails FormatError { problem: :out_of_order, .. }
  }
}

test "a damaged line is reported by its number" {
  expect problem_after("polymeter 1", "polymeter 3") == (1, :unknown_version)
  expect problem_after("section", "chapter") == (2, :unexpected_line)
  expect problem_after("verse 1", "") == (2, :bad_name)
  expect problem_after("step 24", "step 0") == (3, :bad_number)
  expect problem_after("start 96", "start -1") == (4, :bad_number)
  expect problem_after("loop 96", "loops 96") == (5, :unexpected_line)
  expect problem_after("hit 96 kick", "hit 96") == (6, :bad_name)
  expect problem_after("128", each("12.8", "", "9223372036854775808")) == (7, :bad_number)
  expect problem_with(sample.bytes.replace("é", [0xff])) == (7, :bad_name)
  expect problem_with(sample + "hit 200 kick\n") == (9, :unexpected_line)
}

type LineIndex = Int where 0 <= it <= 11
type Slip = deleted(LineIndex) | doubled(LineIndex) | mistyped(LineIndex) | cut_at(LineIndex)

// The empty lines before one line. Each is true if it ends in CR LF.
type Gap = List<Bool> where it.size <= 2

// A file's lines after a slip, with their line breaks. The last is whatever follows the last break.
fn lines_after(file: Str, slip: Slip?) -> List<Text> {
  var lines = file.split('\n').map(line => line + "\n")
  lines[lines.size - 1] = ""
  count = lines.size - 1
  match slip else return lines {
    :deleted(at) => _ = lines.remove(at % count)
    :doubled(at) => lines.insert(at % count, copy lines[at % count])
    :mistyped(at) => lines[at % count] = lines[at % count].replace(" ", " -")
    :cut_at(at) => {
      lines.truncate(at % count + 1)
      _ = lines[at % count].pop()
    }
  }

  lines
}

test "empty lines and a byte order mark never change what a file reads as, or why it's refused" (
  slip: Slip?,
  gaps: [Gap; 13],
  has_mark: Bool,
) {
  lines = lines_after(each(sample, placed_sample).replace("\n", each("\n", "\r\n")), slip)
  var padded: Text = if has_mark { "\u{feff}" } else { "" }
  for at, line in lines {
    for has_cr in gaps[at] {
      padded.add(if has_cr { "\r\n" } else { "\n" })
    }

    padded.add(line)
  }

  plain = lines.join("")
  if problem_with(plain) is some((number, problem)) {
    expect problem_with(padded) == (number + gaps[..number].sum(gap => gap.size), problem)
  } else {
    expect parse(padded) == parse(plain)
  }
}

test "only one byte order mark is ignored, and only at the very start" {
  expect problem_with("\u{feff}\u{feff}" + sample) == (1, :unexpected_line)
  expect problem_with("\n\u{feff}" + sample) == (2, :unexpected_line)
  expect problem_after("hit 96", "\u{feff}hit 96") == (6, :unexpected_line)
  expect problem_with(sample + "\u{feff}") == (9, :unexpected_line)
}

test "a line is only empty if it's nothing but its line break" {
  expect problem_after("hit 96 kick", each(" ", "\t", "\r\r", " \r")) == (6, :unexpected_line)
  expect problem_with(sample + each(" \n", "\r", "\r\r\n")) == (9, :unexpected_line)
}

expect "{FormatError { line_number: 3, problem: :bad_number }}"
  == "line 3: a number is malformed or out of range"
