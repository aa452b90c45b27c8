fn kick() -> Pattern { Pattern.parse("kick", "x...") }
fn clave() -> Pattern { Pattern.parse("clave", "x..x.") }
fn hat() -> Pattern { Pattern.parse("hat", "x.xx.xx") }

fn step_ranges(song: Song) -> List<(Int, Int)> {
  song.sections.map(each => (each.start_step, each.end_step))
}

test "7 over 4 over 5 realigns after 140 steps" {
  var song = Song(Grid(24))
  song.add("drift", [hat(), kick(), clave()], :until_realigned)
  song.add("again", [hat(), kick(), clave()], :until_realigned)
  expect step_ranges(song) == [(0, 140), (140, 280)]
  expect song.sections[1].start_tick() == 3360 and song.sections[1].end_tick() == 6720
}

test "a section that starts in the middle of a cycle plays the rest of it" {
  var song = Song(Grid(24, steps_per_bar: 12))
  song.add("intro", [kick()], :bars(2))
  song.add("drift", [kick(), hat()], :until_realigned)
  song.add("rest", [], :bars(1))
  expect step_ranges(song) == [(0, 24), (24, 28), (28, 40)]
}

test "a section that's refused leaves the song as it was" {
  var song = Song(Grid(24))
  song.add("intro", [kick()], :bars(1))
  expect song.add(each("", "a\nb"), [kick()], :bars(1)) fails :bad_name
  expect song.add("a", [kick(), hat(), kick()], :bars(1)) fails :repeated_pattern("kick")
  expect song.add("a", [kick()], :bars(each(0, -1))) fails :no_bars
  expect song.add("a", [], :until_realigned) fails :nothing_to_realign
  expect step_ranges(song) == [(0, 16)]
}

test "a song can last until the largest tick, and no longer" {
  var song = Song(Grid(1, steps_per_bar: 1))
  song.add("ages", [], :bars(Int.max_value() - 1))
  expect song.add("a", [], :bars(2)) fails :too_long
  expect song.add("a", [kick()], :until_realigned) fails :too_long
  song.add("last", [hat()], :until_realigned)
  expect song.end_step() == Int.max_value()
}

test "a section is too long if its steps or its ticks don't fit" {
  var song = Song(Grid(24))
  expect song.add("a", [], :bars(each(1 << 55, 1 << 62))) fails :too_long

  lengths = [1009, 1013, 1019, 1021, 1031, 1033, 1039]
  patterns = lengths.map(length => Pattern.parse("drum {length}", "x".repeat(length)))
  expect song.add("a", patterns, :until_realigned) fails :too_long
}
