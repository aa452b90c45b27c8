// Where a section starts and ends.

import polymeter { Grid, Pattern, Song }
import ./helpers { clave, empty_song, hat, kick, step_ranges, ticks_of, trio }

fn after_intro() -> Song {
  var song = empty_song()
  song.add("intro", [kick()], :bars(8))
  song
}

test "7 over 4 over 5 realigns after 140 steps" {
  var song = Song(Grid(24))
  song.add("drift", [hat(), kick(), clave()], :until_realigned)
  song.add("again", [hat(), kick(), clave()], :until_realigned)
  expect step_ranges(song) == [(0, 140), (140, 280)]
  expect song.sections[1].start_tick() == 3360 and song.sections[1].end_tick() == 6720
}

test "a section that starts in the middle of a cycle plays the rest of it" {
  var song = Song(Grid(24, steps_per_bar: 12))
  song.add("intro", [kick()], :bars(2))
  song.add("drift", [kick(), hat()], :until_realigned)
  song.add("rest", [], :bars(1))
  expect step_ranges(song) == [(0, 24), (24, 28), (28, 40)]
}

test "a song can last until the largest tick, and no longer" {
  var song = Song(Grid(1, steps_per_bar: 1))
  song.add("ages", [], :bars(Int.max_value() - 1))
  expect song.add("a", [], :bars(2)) fails :too_long
  expect song.add("a", [kick()], :until_realigned) fails :too_long
  song.add("last", [hat()], :until_realigned)
  expect song.end_step() == Int.max_value()
}

test "a section is too long if its steps or its ticks don't fit" {
  var song = Song(Grid(24))
  expect song.add("a", [], :bars(each(1 << 55, 1 << 62))) fails :too_long

  lengths = [1009, 1013, 1019, 1021, 1031, 1033, 1039]
  patterns = lengths.map(length => Pattern.parse("drum {length}", "x".repeat(length)))
  expect song.add("a", patterns, :until_realigned) fails :too_long
}

test "one cycle is the whole drift, though the patterns follow the song's clock" {
  var song = after_intro()
  song.add("drift", trio(), :cycles(1))
  drift = song.sections[1]
  expect step_ranges(song) == [(0, 128), (128, 268)]
  expect ["kick", "clave", "hat"].map(name => ticks_of(drift, :hit, name).size) == [35, 56, 80]
  expect ticks_of(drift, :loop_start, "hat")[0] == 3192
}

test "cycles are counted from the section's start" {
  var song = after_intro()
  song.add("drift", trio(), :cycles(2))
  expect song.end_step() == 408
}

test "a section needs at least one cycle, and a pattern to count it by" {
  var song = empty_song()
  expect song.add("a", [kick()], :cycles(each(0, -1, Int.min_value()))) fails :no_cycles
  expect song.add("a", [], :cycles(1)) fails :nothing_to_realign
  expect song.sections.is_empty()
}

test "cycles can last until the largest tick, and no longer" {
  var song = Song(Grid(1, steps_per_bar: 1))
  song.add("ages", [], :bars(Int.max_value() - 8))
  expect song.add("a", [kick()], :cycles(3)) fails :too_long
  song.add("last", [kick()], :cycles(2))
  expect song.end_step() == Int.max_value()
}

test "cycles are too long if their steps or their ticks don't fit" {
  var song = empty_song()
  expect song.add("a", [kick()], :cycles(each(1 << 57, 1 << 62))) fails :too_long

  lengths = [1009, 1013, 1019, 1021, 1031, 1033, 1039]
  patterns = lengths.map(length => Pattern.parse("drum {length}", "x".repeat(length)))
  expect song.add("a", patterns, :cycles(1)) fails :too_long
  expect song.sections.is_empty()
}

test "a section of any length can finish its bar" {
  var song = after_intro()
  song.add("cycle", trio(), :cycles(1), finishes_bar: true)
  expect song.end_step() == 272

  song = empty_song()
  song.add("drift", trio(), :until_realigned, finishes_bar: true)
  expect song.end_step() == 144

  song = empty_song()
  song.add("drift", trio(), :until_realigned)
  song.add("bar", [kick()][..each(0, 1)], :bars(1), finishes_bar: true)
  expect step_ranges(song) == [(0, 140), (140, 160)]
}

test "a section that ends on a bar line has no bar to finish" {
  var song = empty_song()
  song.add("a", [kick()], :cycles(4), finishes_bar: true)
  expect song.end_step() == 16
}

test "finishing a bar can't take a section past the largest tick" {
  // With one tick to the step, it's the bar line's step that doesn't fit, and otherwise its tick.
  ticks_per_step = each(1, 24)
  var song = Song(Grid(ticks_per_step))
  song.add("ages", [], :bars(Int.max_value() / ticks_per_step / 16), finishes_bar: true)
  expect song.add("a", [kick()], :cycles(1), finishes_bar: true) fails :too_long
  expect song.sections.size == 1
  expect song.add("a", [kick()], :cycles(1)) succeeds
}

test "the largest tick can be the bar line that a section finishes on" {
  var song = Song(Grid(1, steps_per_bar: Int.max_value()))
  song.add("a", [kick()], :cycles(1), finishes_bar: true)
  expect song.end_step() == Int.max_value()
}
