// Edits a song's files by hand.

import grants { fake_folder }
import polymeter { FormatError, FormatProblem, Pattern, Song, SongError, read_section, read_song }
import system { FakeDisk }
import ./helpers { clip_of, clips_of, empty_song, kick }

with Fs, Disk, FileInfo, FileControl = FakeDisk.new()

const second = "section-002.drums"
const byte_order_mark = "\u{feff}"

// The second file has 16 lines, of which the 10th is "loop 480 kick", the 11th "hit 480 kick" and
// the 16th "end 768".
fn write_kicks() -> Song {
  var song = empty_song()
  for _ in 0..3 { song.add("part", [kick()], :bars(1)) }
  song.write(fake_folder())
  song
}

fn edit_second(part: Str, replacement: Str) {
  text = fake_folder().readable.read_text(second)
  expect text.contains(part)
  fake_folder().save(second, text.replace(part, replacement))
}

// The file is refused at the same line by itself and in its song.
fn expect_damaged(line_number: Int, problem: FormatProblem) {
  expected = FormatError { line_number, problem }
  var alone: FormatError? = none, in_song: SongError? = none
  _ = read_section(fake_folder().readable, 1) catch FormatError(e) { alone = e }
  _ = read_song(fake_folder().readable) catch SongError(e) { in_song = e }
  expect alone == expected
  expect in_song == SongError { file: second, problem: :damaged(expected) }
}

test "a loop boundary between two steps is refused at its own line" {
  _ = write_kicks()
  edit_second("loop 480", each("loop 479", "loop 481"))
  expect_damaged(10, :between_steps)
}

test "a hit may fall between two steps" {
  _ = write_kicks()
  edit_second("hit 480", "hit 485")
  events = read_song(fake_folder().readable)[1].events
  expect events.size == 8 and events[3].tick == 485
}

test "a hit that's moved past another needs its line moved too, as README.md shows" {
  var song = empty_song()
  song.add("part", [Pattern.parse("snare", "....x..."), kick()], :bars(1))
  song.write(fake_folder())
  first = "section-001.drums"
  text = fake_folder().readable.read_text(first)
  lines = "hit 96 snare\nhit 96 kick\n"

  fake_folder().save(first, text.replace(lines, "hit 101 snare\nhit 96 kick\n"))
  expect read_song(fake_folder().readable) fails SongError {
    file: "section-001.drums",
    problem: :damaged(FormatError { line_number: 13, problem: :out_of_order }),
  }

  fake_folder().save(first, text.replace(lines, "hit 96 kick\nhit 101 snare\n"))
  events = read_song(fake_folder().readable)[0].events
  snares = events.filter(event => event.kind == :hit and event.pattern == "snare")
  expect snares.map(event => event.tick) == [101, 288]
}

test "empty lines and a byte order mark leave the song as it was" {
  song = write_kicks()
  text = fake_folder().readable.read_text(second)
  edited: Text = each(
    text + "\n\n",
    "\n" + text,
    byte_order_mark + text,
    byte_order_mark + text.replace("\n", "\r\n\r\n"),
  )

  fake_folder().save(second, edited)
  expect read_song(fake_folder().readable) == clips_of(song)
  expect read_section(fake_folder().readable, 1) == clip_of(song.sections[1])
}

test "clearing a hit's line deletes the hit" {
  _ = write_kicks()
  edit_second("hit 480 kick", "")
  expect read_song(fake_folder().readable).map(clip => clip.events.size) == [8, 7, 8]
}

test "a refusal's line number counts empty lines" {
  _ = write_kicks()
  edit_second("loop 480", "loop 479")
  edit_second("start 384\n", "start 384\n\n")
  expect_damaged(11, :between_steps)
}

test "an edit that isn't just an empty line is still refused" {
  _ = write_kicks()
  (part, replacement, line_number, problem) = each(
    ("end 768\n", "end 768", 16, FormatProblem.cut_short),
    ("end 768\n", "end 768\n\nhit 480 kick\n", 18, FormatProblem.unexpected_line),
    ("hit 480 kick", " ", 11, FormatProblem.unexpected_line),
  )

  edit_second(part, replacement)
  expect_damaged(line_number, problem)
}

test "a file of nothing but a byte order mark and empty lines is refused" {
  _ = write_kicks()
  count = each(0..3)
  fake_folder().save(second, byte_order_mark + each("\n", "\r\n").repeat(count))
  expect_damaged(count + 1, :cut_short)
}

test "a name may be a space, or begin with a byte order mark" {
  names: List<Text> = [" ", byte_order_mark + "kick"]
  var song = empty_song()
  song.add(each(names), names.map(name => Pattern.parse(name, "x...")), :bars(1))
  song.write(fake_folder())
  clips = read_song(fake_folder().readable)
  expect clips == clips_of(song) and clips[0].events.size == 16
  expect clips[0].events[..2].map(event => event.pattern) == names
}

test "writing the song again replaces hand edits" {
  song = write_kicks()
  edit_second("hit 480 kick", "")
  song.write(fake_folder())
  expect read_song(fake_folder().readable) == clips_of(song)
}
