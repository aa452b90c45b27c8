import sim
import tasks

fn kick() -> Pattern { Pattern.parse("kick", "x...") }
fn clave() -> Pattern { Pattern.parse("clave", "x..x.") }
fn hat() -> Pattern { Pattern.parse("hat", "x.xx.xx") }

fn step_ranges(song: Song) -> List<(Int, Int)> {
  song.sections.map(each => (each.start_step, each.end_step))
}

test "7 over 4 over 5 realigns after 140 steps" {
  var song = Song(Grid(24))
  song.add("drift", [hat(), kick(), clave()], :until_realigned)
  song.add("again", [hat(), kick(), clave()], :until_realigned)
  expect step_ranges(song) == [(0, 140), (140, 280)]
  expect song.sections[1].start_tick() == 3360 and song.sections[1].end_tick() == 6720
}

test "a section that starts in the middle of a cycle plays the rest of it" {
  var song = Song(Grid(24, steps_per_bar: 12))
  song.add("intro", [kick()], :bars(2))
  song.add("drift", [kick(), hat()], :until_realigned)
  song.add("rest", [], :bars(1))
  expect step_ranges(song) == [(0, 24), (24, 28), (28, 40)]
}

test "a section that's refused leaves the song as it was" {
  var song = Song(Grid(24))
  song.add("intro", [kick()], :bars(1))
  expect song.add(each("", "a\nb"), [kick()], :bars(1)) fails :bad_name
  expect song.add("a", [kick(), hat(), kick()], :bars(1)) fails :repeated_pattern("kick")
  expect song.add("a", [kick()], :bars(each(0, -1))) fails :no_bars
  expect song.add("a", [], :until_realigned) fails :nothing_to_realign
  expect step_ranges(song) == [(0, 16)]
}

test "a song can last until the largest tick, and no longer" {
  var song = Song(Grid(1, steps_per_bar: 1))
  song.add("ages", [], :bars(Int.max_value() - 1))
  expect song.add("a", [], :bars(2)) fails :too_long
  expect song.add("a", [kick()], :until_realigned) fails :too_long
  song.add("last", [hat()], :until_realigned)
  expect song.end_step() == Int.max_value()
}

test "a section is too long if its steps or its ticks don't fit" {
  var song = Song(Grid(24))
  expect song.add("a", [], :bars(each(1 << 55, 1 << 62))) fails :too_long

  lengths = [1009, 1013, 1019, 1021, 1031, 1033, 1039]
  patterns = lengths.map(length => Pattern.parse("drum {length}", "x".repeat(length)))
  expect song.add("a", patterns, :until_realigned) fails :too_long
}

fn ticks_of(events: [Event], kind: EventKind, name: Str) -> List<Int> {
  events.filter(each => each.kind == kind and each.pattern == name).map(each => each.tick)
}

test "swing moves a hit on a loop's first step, but not the boundary" {
  var song = Song(Grid(10, swing_ticks: 3))
  song.add("a", [Pattern.parse("three", "x.x"), Pattern.parse("two", "x.")], :until_realigned)
  expect song.sections[0].events().map(each => (each.tick, each.kind, each.pattern)) == [
    (0, :loop_start, "three"),
    (0, :loop_start, "two"),
    (0, :hit, "three"),
    (0, :hit, "two"),
    (20, :loop_start, "two"),
    (20, :hit, "three"),
    (20, :hit, "two"),
    (30, :loop_start, "three"),
    (33, :hit, "three"),
    (40, :loop_start, "two"),
    (40, :hit, "two"),
    (53, :hit, "three"),
  ]
}

fn swung_song(steps_per_bar: Int) -> Song { Song(Grid(24, swing_ticks: 8, steps_per_bar)) }

test "every downbeat of an odd meter is on its bar line" {
  var song = swung_song(7)
  song.add("a", [Pattern.parse("kick", "x......")], :bars(4))
  expect ticks_of(song.sections[0].events(), each(:hit, :loop_start), "kick") == [0, 168, 336, 504]
}

test "off-beat steps are counted again from each bar line" {
  var song = swung_song(7)
  song.add("a", [Pattern.parse("hat", "x")], :bars(2))
  expect ticks_of(song.sections[0].events(), :hit, "hat")
    == [0, 32, 48, 80, 96, 128, 144, 168, 200, 216, 248, 264, 296, 312]
}

test "with one step to the bar, nothing swings" {
  var song = swung_song(1)
  song.add("a", [Pattern.parse("hat", "x")], :bars(3))
  expect ticks_of(song.sections[0].events(), :hit, "hat") == [0, 24, 48]
}

test "a section that starts in the middle of a bar doesn't move the bar lines" {
  var song = swung_song(7)
  song.add("a", [Pattern.parse("kick", "x....")], :until_realigned)
  song.add("b", [Pattern.parse("hat", "x")], :bars(1))
  expect step_ranges(song) == [(0, 5), (5, 12)]
  expect ticks_of(song.sections[1].events(), :hit, "hat") == [128, 144, 168, 200, 216, 248, 264]
}

test "a pattern that enters late is already in its place on the song's clock" {
  var song = Song(Grid(10))
  song.add("intro", [kick()], :bars(1))
  song.add("verse", [kick(), clave()], :bars(1))
  events = song.sections[1].events()
  expect ticks_of(events, :loop_start, "clave") == [200, 250, 300]
  expect ticks_of(events, :hit, "clave") == [180, 200, 230, 250, 280, 300]
}

test "boundaries are still exact where a float would have lost the tick" {
  var song = Song(Grid(25, swing_ticks: 8))
  song.add("ages", [], :bars(7_000_000_000_000_000))
  song.add("at last", [hat()], :bars(1))
  start = 2_800_000_000_000_000_000
  expect ticks_of(song.sections[1].events(), :loop_start, "hat")
    == [start, start + 175, start + 350]
}

test "live playback gives the same events, and only for the section's own steps" {
  var song = Song(Grid(10, swing_ticks: 3, steps_per_bar: 3))
  song.add("intro", [kick()], :bars(1))
  song.add("verse", [kick(), hat()], :bars(1))
  verse = song.sections[1]
  expect [3, 4, 5].flat_map(step => verse.events_at(step)) == verse.events()

  outside = each(2, 6)
  sim.allow_panics(1)
  expect tasks.isolated(() => verse.events_at(outside)) fails tasks.StopReport { .. }
}

test "each refusal says what to mend" {
  expect "{GridError.bad_resolution}" == "a step has to last at least one tick"
  expect "{GridError.bad_swing}" == "swing has to be at least 0 ticks, and less than a whole step"
  expect "{GridError.bad_bar}" == "a bar has to have at least one step"
  expect "{PatternError.bad_name}" == "a pattern's name has to be one line, and can't be empty"
  expect "{PatternError.no_steps}" == "a pattern has to have at least one step"
  expect "{PatternError.bad_step('o')}" == "a step has to be 'x' or '.', and not 'o'"
  expect "{SectionError.bad_name}" == "a section's name has to be one line, and can't be empty"
  expect "{SectionError.repeated_pattern("kick")}" == "two patterns in the section are called kick"
  expect "{SectionError.no_bars}" == "a section has to last at least one bar"
  expect "{SectionError.no_cycles}" == "a section has to last at least one cycle"
  expect "{SectionError.nothing_to_realign}"
    == "a section with no patterns has to be measured in bars"
  expect "{SectionError.too_long}"
    == "the section would end past the last tick that an Int can hold"
  expect "{SectionError.fill_too_long("tom")}" == "the fill tom is longer than its section"
  expect "{SectionError.overlapping_fills("tom")}" == "two fills called tom cover the same step"
  expect "{SectionError.bad_lay_back("tom")}"
    == "tom has to be laid back by at least 0 ticks, and less than a step"
  expect "{SectionError.reaches_next_step("tom")}"
    == "with swing, tom is laid back as far as the next step"
}
