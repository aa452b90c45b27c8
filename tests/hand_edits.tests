// Edits the second file of a song by hand. It has 16 lines, of which the 10th is "loop 480 kick",
// the 11th "hit 480 kick" and the 16th "end 768".

import grants { fake_folder }
import polymeter { FormatError, FormatProblem, Song, SongError, read_section, read_song }
import system { FakeDisk }
import ./helpers { empty_song, kick }

with Fs, Disk, FileInfo, FileControl = FakeDisk.new()

const second = "section-002.drums"

fn write_kicks() -> Song {
  var song = empty_song()
  for _ in 0..3 { song.add("part", [kick()], :bars(1)) }
  song.write(fake_folder())
  song
}

fn edit_second(part: Str, replacement: Str) {
  text = fake_folder().readable.read_text(second)
  expect text.contains(part)
  fake_folder().save(second, text.replace(part, replacement))
}

// The file is refused at the same line by itself and in its song.
fn expect_damaged(line_number: Int, problem: FormatProblem) {
  expected = FormatError { line_number, problem }
  var alone: FormatError? = none, in_song: SongError? = none
  _ = read_section(fake_folder().readable, 1) catch FormatError(e) { alone = e }
  _ = read_song(fake_folder().readable) catch SongError(e) { in_song = e }
  expect alone == expected
  expect in_song == SongError { file: second, problem: :damaged(expected) }
}

test "a loop boundary between two steps is refused at its own line" {
  _ = write_kicks()
  edit_second("loop 480", each("loop 479", "loop 481"))
  expect_damaged(10, :between_steps)
}

test "a hit may fall between two steps" {
  _ = write_kicks()
  edit_second("hit 480", "hit 485")
  events = read_song(fake_folder().readable)[1].events
  expect events.size == 8 and events[3].tick == 485
}
