// Steps that are played once, at one end of a section.

import grants { fake_folder }
import io
import polymeter { Grid, Pattern, Song, SongError, read_song }
import system { FakeDisk }
import ./helpers {
  boundary, clips_of, closing, empty_song, hat, hit, kick, opening, snare, step_ranges, ticks_of,
  trio,
}

with Fs, Disk, FileInfo, FileControl = FakeDisk.new()

fn rests(count: Size) -> Text { ".".repeat(count) }

test "a crash opens a section once, live and in its file" {
  var song = empty_song()
  song.add("drift", trio(), :until_realigned)
  song.add("chorus", [kick()], :bars(1), fills: [opening("crash", "x")])
  chorus = song.sections[1]
  expect chorus.events_at(140) == [boundary(3360, "kick"), hit(3360, "kick"), hit(3360, "crash")]
  expect chorus.events().count(event => event.pattern == "crash") == 1

  song.write(fake_folder())
  clips = read_song(fake_folder().readable)
  expect clips == clips_of(song) and clips[1].events.size == 9
}

test "a closing fill takes its pattern's place, even with a rest, and the others play on" {
  var song = empty_song()
  song.add("a", [snare(), kick()], :bars(1), fills: [closing("snare", ".xxx")])
  expect ticks_of(song.sections[0], :hit, "snare") == [96, 320, 336, 368]
  expect ticks_of(song.sections[0], :loop_start, "snare") == [0, 192]
  expect ticks_of(song.sections[0], :hit, "kick") == [0, 96, 192, 288]
}

test "a pattern keeps its boundaries under a fill, and comes back on the song's clock" {
  var song = empty_song()
  song.add("a", [hat()], :bars(1), fills: [opening("hat", "x.......")])
  expect ticks_of(song.sections[0], :hit, "hat") == [0, 224, 240, 288, 336]
  expect ticks_of(song.sections[0], :loop_start, "hat") == [0, 168, 336]
}

test "the fills' hits come after the patterns', in the order given" {
  var song = empty_song(steps_per_bar: 1)
  fills = [closing("tom", "x"), opening("kick", "x"), closing("crash", "x")]
  song.add("a", [kick(), hat()], :bars(1), fills: fills)
  expect song.sections[0].events()[2..] == ["hat", "tom", "kick", "crash"].map(name => hit(0, name))
}

test "a count-in has no patterns, and is swung by its place in the bar" {
  var song = empty_song(steps_per_bar: 7)
  song.add("a", [Pattern.parse("kick", "x....")], :until_realigned)
  song.add("count-in", [], :bars(1), fills: [opening("tom", "xxxx")])
  expect step_ranges(song) == [(0, 5), (5, 12)]
  expect song.sections[1].events() == [128, 144, 168, 200].map(tick => hit(tick, "tom"))
}

test "a fill doesn't count toward realigning or a cycle" {
  var song = empty_song()
  length = each(polymeter.Length.cycles(1), polymeter.Length.until_realigned)
  expect song.add("a", [], length, fills: [opening("tom", "x")]) fails :nothing_to_realign
  song.add("a", [kick()], length, fills: [opening("tom", "xxx")])
  expect song.end_step() == 4
}

test "a fill can't be longer than its section, once that's finished its bar" {
  var song = empty_song()
  long = each(opening("tom", rests(17)), closing("tom", rests(17)))
  expect song.add("a", [kick()], :bars(1), fills: [
    opening("crash", "x"),
    long,
  ]) fails :fill_too_long("tom")

  fills = [closing("tom", "x....")]
  expect song.add("a", [kick()], :until_realigned, fills: fills) fails :fill_too_long("tom")
  expect song.sections.is_empty()

  song.add("a", [kick()], :until_realigned, finishes_bar: true, fills)
  expect ticks_of(song.sections[0], :hit, "tom") == [272]
}

test "two fills with one name can't cover the same step, even with rests" {
  var song = empty_song()
  (first, second) = each(
    (opening("snare", rests(9)), closing("snare", rests(8))),
    (closing("snare", rests(8)), opening("snare", rests(9))),
    (opening("snare", "x"), opening("snare", ".x")),
    (closing("snare", "x"), closing("snare", "x")),
  )

  expect song.add("a", [kick()], :bars(1), fills: [
    first,
    opening("tom", "x"),
    second,
  ]) fails :overlapping_fills("snare")
  expect song.sections.is_empty()
}

test "fills can meet, and can overlap if their names differ" {
  var song = empty_song()
  (first, second) = each(
    (opening("snare", "xxxxxxxx"), closing("snare", "xxxxxxxx")),
    (opening("snare", "xxxxxxxxx"), closing("tom", "xxxxxxxx")),
    (opening("snare", "x".repeat(16)), closing("tom", "x".repeat(16))),
  )

  song.add("a", [], :bars(1), fills: [first, second])
  expect song.sections[0].events().size == first.size() + second.size()
}

test "a fill can close on the last step that a song can have" {
  var song = Song(Grid(1, steps_per_bar: 1))
  song.add("ages", [], :bars(Int.max_value() - 3))
  song.add("last", [], :bars(3), fills: [opening("tom", "x"), closing("tom", ".x")])
  expect song.sections[1].events() == [3, 1].map(early => hit(Int.max_value() - early, "tom"))
}

test "a section of a song that differs only in a fill is named" {
  for (folder, fill) in [("one", opening("tom", "x")), ("other", closing("tom", "x"))] {
    var song = empty_song()
    song.add("a", [kick()], :bars(1))
    song.add("b", [kick()], :bars(1), fills: [fill])
    song.write(grants.writable("songs/{folder}"))
  }

  Fs.files["songs/one/section-002.drums"] = io.read("songs/other/section-002.drums")
  expect read_song(grants.readable("songs/one")) fails SongError {
    file: "section-002.drums",
    problem: :other_song,
  }
}
