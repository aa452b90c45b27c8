// Why a grid, a pattern or a section is refused, and in what words.

import polymeter { Grid, GridError, PatternError, SectionError, Song }
import ./helpers { empty_song, hat, kick, opening, step_ranges }

test "a section that's refused leaves the song as it was" {
  var song = Song(Grid(24))
  song.add("intro", [kick()], :bars(1))
  expect song.add(each("", "a\nb"), [kick()], :bars(1)) fails :bad_name
  expect song.add("a", [kick(), hat(), kick()], :bars(1)) fails :repeated_pattern("kick")
  expect song.add("a", [kick()], :bars(each(0, -1))) fails :no_bars
  expect song.add("a", [], :until_realigned) fails :nothing_to_realign
  expect step_ranges(song) == [(0, 16)]
}

test "a section with several faults is refused for one at a time, in a fixed order" {
  var song = empty_song()
  late = kick().laid_back(24)
  toms = [opening("tom", "x"), opening("tom", "x")]
  expect song.add("", [late, late], :bars(1 << 55), fills: toms) fails :bad_name
  expect song.add("a", [late, late], :bars(1 << 55), fills: toms) fails :repeated_pattern("kick")
  expect song.add("a", [late], :bars(1 << 55), fills: toms) fails :too_long
  expect song.add("a", [late], :bars(1), fills: toms) fails :overlapping_fills("tom")
  expect song.add("a", [late], :bars(1)) fails :bad_lay_back("kick")
}

test "each refusal says what to mend" {
  expect "{GridError.bad_resolution}" == "a step has to last at least one tick"
  expect "{GridError.bad_swing}" == "swing has to be at least 0 ticks, and less than a whole step"
  expect "{GridError.bad_bar}" == "a bar has to have at least one step"
  expect "{PatternError.bad_name}" == "a pattern's name has to be one line, and can't be empty"
  expect "{PatternError.no_steps}" == "a pattern has to have at least one step"
  expect "{PatternError.bad_step('o')}" == "a step has to be 'x' or '.', and not 'o'"
  expect "{SectionError.bad_name}" == "a section's name has to be one line, and can't be empty"
  expect "{SectionError.repeated_pattern("kick")}" == "two patterns in the section are called kick"
  expect "{SectionError.no_bars}" == "a section has to last at least one bar"
  expect "{SectionError.no_cycles}" == "a section has to last at least one cycle"
  expect "{SectionError.nothing_to_realign}"
    == "a section with no patterns has to be measured in bars"
  expect "{SectionError.too_long}"
    == "the section would end past the last tick that an Int can hold"
  expect "{SectionError.fill_too_long("tom")}" == "the fill tom is longer than its section"
  expect "{SectionError.overlapping_fills("tom")}" == "two fills called tom cover the same step"
  expect "{SectionError.bad_lay_back("tom")}"
    == "tom has to be laid back by at least 0 ticks, and less than a step"
  expect "{SectionError.reaches_next_step("tom")}"
    == "with swing, tom is laid back as far as the next step"
}
