// The ticks on which hits and loop boundaries fall.

import polymeter { Grid, Pattern, Song }
import sim
import tasks
import ./helpers { clave, empty_song, hat, kick, step_ranges, ticks_of }

test "swing moves a hit on a loop's first step, but not the boundary" {
  var song = Song(Grid(10, swing_ticks: 3))
  song.add("a", [Pattern.parse("three", "x.x"), Pattern.parse("two", "x.")], :until_realigned)
  expect song.sections[0].events().map(each => (each.tick, each.kind, each.pattern)) == [
    (0, :loop_start, "three"),
    (0, :loop_start, "two"),
    (0, :hit, "three"),
    (0, :hit, "two"),
    (20, :loop_start, "two"),
    (20, :hit, "three"),
    (20, :hit, "two"),
    (30, :loop_start, "three"),
    (33, :hit, "three"),
    (40, :loop_start, "two"),
    (40, :hit, "two"),
    (53, :hit, "three"),
  ]
}

test "every downbeat of an odd meter is on its bar line" {
  var song = empty_song(steps_per_bar: 7)
  song.add("a", [Pattern.parse("kick", "x......")], :bars(4))
  expect ticks_of(song.sections[0], each(:hit, :loop_start), "kick") == [0, 168, 336, 504]
}

test "off-beat steps are counted again from each bar line" {
  var song = empty_song(steps_per_bar: 7)
  song.add("a", [Pattern.parse("hat", "x")], :bars(2))
  expect ticks_of(song.sections[0], :hit, "hat")
    == [0, 32, 48, 80, 96, 128, 144, 168, 200, 216, 248, 264, 296, 312]
}

test "with one step to the bar, nothing swings" {
  var song = empty_song(steps_per_bar: 1)
  song.add("a", [Pattern.parse("hat", "x")], :bars(3))
  expect ticks_of(song.sections[0], :hit, "hat") == [0, 24, 48]
}

test "a section that starts in the middle of a bar doesn't move the bar lines" {
  var song = empty_song(steps_per_bar: 7)
  song.add("a", [Pattern.parse("kick", "x....")], :until_realigned)
  song.add("b", [Pattern.parse("hat", "x")], :bars(1))
  expect step_ranges(song) == [(0, 5), (5, 12)]
  expect ticks_of(song.sections[1], :hit, "hat") == [128, 144, 168, 200, 216, 248, 264]
}

test "a pattern that enters late is already in its place on the song's clock" {
  var song = Song(Grid(10))
  song.add("intro", [kick()], :bars(1))
  song.add("verse", [kick(), clave()], :bars(1))
  verse = song.sections[1]
  expect ticks_of(verse, :loop_start, "clave") == [200, 250, 300]
  expect ticks_of(verse, :hit, "clave") == [180, 200, 230, 250, 280, 300]
}

test "boundaries are still exact where a float would have lost the tick" {
  var song = Song(Grid(25, swing_ticks: 8))
  song.add("ages", [], :bars(7_000_000_000_000_000))
  song.add("at last", [hat()], :bars(1))
  start = 2_800_000_000_000_000_000
  expect ticks_of(song.sections[1], :loop_start, "hat") == [start, start + 175, start + 350]
}

test "live playback gives the same events, and only for the section's own steps" {
  var song = Song(Grid(10, swing_ticks: 3, steps_per_bar: 3))
  song.add("intro", [kick()], :bars(1))
  song.add("verse", [kick(), hat()], :bars(1))
  verse = song.sections[1]
  expect [3, 4, 5].flat_map(step => verse.events_at(step)) == verse.events()

  outside = each(2, 6)
  sim.allow_panics(1)
  expect tasks.isolated(() => verse.events_at(outside)) fails tasks.StopReport { .. }
}
