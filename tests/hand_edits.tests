// Edits a song's files by hand.

import grants { fake_folder }
import polymeter {
  FormatError, FormatProblem, Pattern, SongError, SongProblem, read_section, read_song,
}
import system { FakeDisk }
import ./helpers {
  boundary, clip_of, clips_of, edit_file, empty_song, kick, kicks, refusal, snare, song_of,
}

with Fs, Disk, FileInfo, FileControl = FakeDisk.new()

const second = "section-002.drums"
const byte_order_mark = "\u{feff}"

// The file is refused at the same line by itself and in its song.
fn expect_damaged(line_number: Int, problem: FormatProblem) {
  expected = FormatError { line_number, problem }
  var alone: FormatError? = none
  _ = read_section(fake_folder().readable, 1) catch FormatError(e) { alone = e }
  expect alone == expected
  expect refusal() == (second, :damaged(expected))
}

test "a loop boundary between two steps is refused at its own line" {
  kicks().write(fake_folder())
  edit_file(second, "loop 480", each("loop 479", "loop 481"))
  expect_damaged(10, :between_steps)
}

test "a hit may fall between two steps" {
  kicks().write(fake_folder())
  edit_file(second, "hit 480", "hit 485")
  events = read_song(fake_folder().readable)[1].events
  expect events.size == 8 and events[3].tick == 485
}

test "a hit that's moved past another needs its line moved too, as README.md shows" {
  var song = empty_song()
  song.add("part", [snare(), kick()], :bars(1))
  song.write(fake_folder())
  first = "section-001.drums"
  text = fake_folder().readable.read_text(first)
  lines = "hit 96 snare\nhit 96 kick\n"

  fake_folder().save(first, text.replace(lines, "hit 101 snare\nhit 96 kick\n"))
  expect read_song(fake_folder().readable) fails SongError {
    file: "section-001.drums",
    problem: :damaged(FormatError { line_number: 13, problem: :out_of_order }),
  }

  fake_folder().save(first, text.replace(lines, "hit 96 kick\nhit 101 snare\n"))
  events = read_song(fake_folder().readable)[0].events
  snares = events.filter(event => event.kind == :hit and event.pattern == "snare")
  expect snares.map(event => event.tick) == [101, 288]
}

test "empty lines and a byte order mark leave the song as it was" {
  song = kicks()
  song.write(fake_folder())
  text = fake_folder().readable.read_text(second)
  edited: Text = each(
    text + "\n\n",
    "\n" + text,
    byte_order_mark + text,
    byte_order_mark + text.replace("\n", "\r\n\r\n"),
  )

  fake_folder().save(second, edited)
  expect read_song(fake_folder().readable) == clips_of(song)
  expect read_section(fake_folder().readable, 1) == clip_of(song.sections[1])
}

test "clearing a hit's line deletes the hit" {
  kicks().write(fake_folder())
  edit_file(second, "hit 480 kick", "")
  expect read_song(fake_folder().readable).map(clip => clip.events.size) == [8, 7, 8]
}

test "a refusal's line number counts empty lines" {
  kicks().write(fake_folder())
  edit_file(second, "loop 480", "loop 479")
  edit_file(second, "start 384\n", "start 384\n\n")
  expect_damaged(11, :between_steps)
}

test "an edit that isn't just an empty line is still refused" {
  kicks().write(fake_folder())
  (part, replacement, line_number, problem) = each(
    ("end 768\n", "end 768", 16, FormatProblem.cut_short),
    ("end 768\n", "end 768\n\nhit 480 kick\n", 18, FormatProblem.unexpected_line),
    ("hit 480 kick", " ", 11, FormatProblem.unexpected_line),
  )

  edit_file(second, part, replacement)
  expect_damaged(line_number, problem)
}

test "a file of nothing but a byte order mark and empty lines is refused" {
  kicks().write(fake_folder())
  count = each(0..3)
  fake_folder().save(second, byte_order_mark + each("\n", "\r\n").repeat(count))
  expect_damaged(count + 1, :cut_short)
}

test "a name may be a space, or begin with a byte order mark" {
  names: List<Text> = [" ", byte_order_mark + "kick"]
  var song = empty_song()
  song.add(each(names), names.map(name => Pattern.parse(name, "x...")), :bars(1))
  song.write(fake_folder())
  clips = read_song(fake_folder().readable)
  expect clips == clips_of(song) and clips[0].events.size == 16
  expect clips[0].events[..2].map(event => event.pattern) == names
}

test "writing the song again replaces hand edits" {
  song = kicks()
  song.write(fake_folder())
  edit_file(second, "hit 480 kick", "")
  song.write(fake_folder())
  expect read_song(fake_folder().readable) == clips_of(song)
}

test "a file whose hits were deleted or moved is still read in its song" {
  kicks().write(fake_folder())
  edit_file("section-002.drums", "hit 480 kick\n", "")
  expect read_song(fake_folder().readable).map(clip => clip.events.size) == [8, 7, 8]

  edit_file("section-001.drums", "hit 96 kick\n", "hit 100 kick\n")
  expect read_song(fake_folder().readable)[0].events[3].tick == 100
}

test "a file that's been edited out of its song is named" {
  kicks().write(fake_folder())
  (part, replacement, refused) = each(
    ("end 768", "end 792", ("section-003.drums", SongProblem.bad_start)),
    ("start 384", "start 360", ("section-002.drums", SongProblem.bad_start)),
    ("step 24", "step 12", ("section-002.drums", SongProblem.other_song)),
    ("count 3", "count 2", ("section-002.drums", SongProblem.other_song)),
  )

  edit_file("section-002.drums", part, replacement)
  expect refusal() == refused
}

test "a song has to start at tick 0" {
  kicks().write(fake_folder())
  edit_file("section-001.drums", "start 0\nloop 0 kick\nhit 0 kick\n", "start 24\n")
  expect refusal() == ("section-001.drums", :bad_start)
}

test "a damaged file is named before any later one that's wrong" {
  kicks().write(fake_folder())
  edit_file("section-002.drums", "end 768\n", "")
  fake_folder().remove("section-003.drums")
  Fs.files["section-004.drums"] = []
  expect refusal()
    == ("section-002.drums", :damaged(FormatError { line_number: 16, problem: :cut_short }))
}

test "a damaged file is refused, and not read in part" {
  song_of(["intro"]).write(fake_folder())
  text = fake_folder().readable.read_text("section-001.drums")
  fake_folder().save("section-001.drums", text.replace("end 96\n", ""))
  expect read_section(fake_folder().readable, 0) fails FormatError { problem: :cut_short, .. }
}

test "a boundary that's moved by a whole step is read" {
  kicks().write(fake_folder())
  edit_file(second, "loop 480 kick", "loop 456 kick")
  events = read_song(fake_folder().readable)[1].events
  expect events.size == 8 and events[2] == boundary(456, "kick")
}

test "a doubled hit is read" {
  kicks().write(fake_folder())
  edit_file(second, "hit 480 kick\n", "hit 480 kick\nhit 480 kick\n")
  expect read_song(fake_folder().readable).map(clip => clip.events.size) == [8, 9, 8]
}

test "two lines that are joined are read as one long name" {
  kicks().write(fake_folder())
  edit_file(second, "loop 480 kick\n", "loop 480 kick")
  events = read_song(fake_folder().readable)[1].events
  expect events.size == 7 and events[2] == boundary(480, "kickhit 480 kick")
}

test "a last section that's made longer is read" {
  kicks().write(fake_folder())
  edit_file("section-003.drums", "end 1152", "end 11520")
  expect read_song(fake_folder().readable).map(clip => clip.end_tick) == [384, 768, 11_520]
}

fn message_after(part: Str, replacement: Str) -> Text? {
  kicks().write(fake_folder())
  edit_file(second, part, replacement)
  _ = read_section(fake_folder().readable, 1) catch FormatError(e) { return "{e}" }
  none
}

test "a damaged section's refusal gives the line, and says what's wrong with it" {
  expect message_after("polymeter 2", "polymeter 3")
    == "line 1: only versions 1 and 2 of the format can be read"
  expect message_after("loop 480", "loop 479")
    == "line 10: a section or a loop can't start or end between two steps"
  expect message_after("hit 480", "hit 479")
    == "line 11: this tick is too early to follow the line before"
  expect message_after("hit 480 kick", "hit 480")
    == "line 11: a name is missing, or isn't one line of UTF-8"
  expect message_after("end 768\n", "end 768")
    == "line 16: the file stops before its end line is complete"
}
