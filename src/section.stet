// A stretch of the song in which some patterns play against each other.

part laying_back, playing, walking

import ./event { Event, EventKind, are_ascending }
import ./fill { Fill, covers, do_fit, is_covered, strikes }
import ./grid { Grid, lands_off_beat }
import ./multiples { next_multiple }
import ./name { Name, is_name }
import ./ordering { given_once }
import ./pattern { Pattern, are_aligned, cycle_steps, is_cycle }
import ./sorting { in_tick_order, sort_by_tick }
import ./track { Track }
import ./voice { Voice, voices }

// How long a section lasts. `until_realigned` ends it at the next step on which all of its patterns
// begin a loop together. A cycle is as long as they take from one such step to the next, but
// `cycles` counts them from the section's start, wherever that is.
pub type Length = bars(Int) | cycles(Int) | until_realigned

// A section covers the song's steps from `start_step` up to, but not including, `end_step`.
pub type Section {
  pub readonly name: Name,
  pub readonly grid: Grid,
  pub readonly patterns: List<Pattern>,
  pub readonly fills: List<Fill>,
  pub readonly start_step: Int,
  pub readonly end_step: Int,
} where 0 <= start_step < end_step, grid.reaches(end_step)
  // An event names its pattern, so two with one name couldn't be told apart.
  claim have_distinct_names(@patterns)
  claim do_fit(@fills, @start_step, @end_step)
  claim can_lay_back(@grid, @patterns, @fills, @start_step, @end_step)

pub type SectionError =
  | bad_name
  | repeated_pattern(Text)
  | no_bars
  | no_cycles
  | nothing_to_realign
  | too_long
  | fill_too_long(Text)
  | overlapping_fills(Text)
  | bad_lay_back(Text)
  | reaches_next_step(Text)

SectionError is Shown {
  fn text(self) -> Text {
    match self {
      :bad_name => "a section's name has to be one line, and can't be empty"
      :repeated_pattern(name) => "two patterns in the section are called {name}"
      :no_bars => "a section has to last at least one bar"
      :no_cycles => "a section has to last at least one cycle"
      :nothing_to_realign => "a section with no patterns has to be measured in bars"
      :too_long => "the section would end past the last tick that an Int can hold"
      :fill_too_long(name) => "the fill {name} is longer than its section"
      :overlapping_fills(name) => "two fills called {name} cover the same step"
      :bad_lay_back(name) => "{name} has to be laid back by at least 0 ticks, and less than a step"
      :reaches_next_step(name) => "with swing, {name} is laid back as far as the next step"
    }
  }
}

pub spec fn have_distinct_names(patterns: [Pattern]) -> Bool {
  every i in 0..patterns.size {
    every j in 0..i { patterns[i].name != patterns[j].name }
  }
}

// Whether a section of this length that starts at the step `start` should end at `end`.
spec fn is_end(grid: Grid, patterns: [Pattern], length: Length, start: Int, end: Int) -> Bool {
  end > start and match length {
    :bars(count) => end - start == count * grid.steps_per_bar
    :cycles(count) => patterns.size > 0
      and any cycle: Int { is_cycle(patterns, cycle) and end - start == count * cycle }
    :until_realigned => patterns.size > 0
      and are_aligned(patterns, end)
      and every step in start + 1..end { not are_aligned(patterns, step) }
  }
}

// The same, for a section that may finish its bar. One that does ends on a bar line, less than a
// bar later than it would have.
pub spec fn is_planned_end(
  grid: Grid,
  patterns: [Pattern],
  length: Length,
  finishes_bar: Bool,
  start: Int,
  end: Int,
) -> Bool {
  if not finishes_bar { return is_end(grid, patterns, length, start, end) }
  end % grid.steps_per_bar == 0 and any due: Int {
    is_end(grid, patterns, length, start, due) and due <= end < due + grid.steps_per_bar
  }
}

// Plans a section that starts at `start_step`.
pub fn plan(
  name: Str,
  grid: Grid,
  patterns: [Pattern],
  length: Length,
  start_step: Int,
  finishes_bar: Bool = false,
  fills: [Fill] = [],
) -> Section fails SectionError {
  require start_step >= 0
  claim if succeeds {
    result.name == name
      and result.grid == grid
      and result.patterns == patterns
      and result.fills == fills
      and result.start_step == start_step
      and is_planned_end(grid, patterns, length, finishes_bar, start_step, result.end_step)
  }

  claim every end: Int {
    if is_planned_end(grid, patterns, length, finishes_bar, start_step, end) and grid.reaches(end) {
      succeeds
        == (is_name(name)
          and have_distinct_names(patterns)
          and do_fit(fills, start_step, end)
          and can_lay_back(grid, patterns, fills, start_step, end))
    }
  }

  if not is_name(name) { fail :bad_name }
  check_names(patterns)
  due_step = after_length(grid, patterns, length, start_step)
  end_step = if finishes_bar { bar_line_from(grid, due_step) } else { due_step }
  if not grid.reaches(end_step) { fail :too_long }
  check_fills(fills, start_step, end_step)
  check_lay_backs(grid, patterns, fills, start_step, end_step)
  Section { name, grid, patterns, fills, start_step, end_step }
}

fn check_names(patterns: [Pattern]) fails SectionError {
  claim succeeds == have_distinct_names(patterns)

  for at, pattern in patterns {
    if patterns[..at].any(earlier => earlier.name == pattern.name) {
      fail :repeated_pattern(pattern.name)
    }
  }
}

fn check_fills(fills: [Fill], start_step: Int, end_step: Int) fails SectionError {
  require 0 <= start_step < end_step
  claim succeeds == do_fit(fills, start_step, end_step)

  for at, each in fills {
    if each.size() > end_step - start_step { fail :fill_too_long(each.name()) }
    if fills[..at].any(earlier => each.clashes_with(earlier, start_step, end_step)) {
      fail :overlapping_fills(each.name())
    }
  }
}

// Where a section ends if it doesn't finish its bar.
fn after_length(grid: Grid, patterns: [Pattern], length: Length, start_step: Int) -> Int
    fails SectionError {
  require start_step >= 0
  claim if succeeds { is_end(grid, patterns, length, start_step, result) }
  claim every end: Int {
    if is_end(grid, patterns, length, start_step, end) and end <= Int.max_value() {
      succeeds and result == end
    }
  }

  match length {
    :bars(count) => after_bars(grid, count, start_step)
    :cycles(count) => after_cycles(patterns, count, start_step)
    :until_realigned => next_realignment(patterns, start_step)
  }
}

fn after_bars(grid: Grid, count: Int, start_step: Int) -> Int fails SectionError {
  if count < 1 { fail :no_bars }
  steps = count.checked_mul(grid.steps_per_bar) else fail :too_long
  start_step.checked_add(steps) else fail :too_long
}

fn after_cycles(patterns: [Pattern], count: Int, start_step: Int) -> Int fails SectionError {
  require start_step >= 0
  claim if succeeds { result > start_step and patterns.size > 0 and count >= 1 }
  claim if succeeds {
    any cycle: Int {
      is_cycle(patterns, cycle) and result - start_step == count * cycle
    }
  }

  claim every cycle: Int {
    if patterns.size > 0 and count >= 1 and is_cycle(patterns, cycle) {
      if start_step + count * cycle <= Int.max_value() {
        succeeds and result == start_step + count * cycle
      } else {
        fails
      }
    }
  }

  if count < 1 { fail :no_cycles }
  if patterns.is_empty() { fail :nothing_to_realign }
  cycle = cycle_steps(patterns) else fail :too_long
  steps = count.checked_mul(cycle) else fail :too_long
  start_step.checked_add(steps) else fail :too_long
}

fn next_realignment(patterns: [Pattern], start_step: Int) -> Int fails SectionError {
  require start_step >= 0
  claim if succeeds {
    patterns.size > 0 and result > start_step and are_aligned(patterns, result)
  }

  claim every step: Int {
    if patterns.size > 0 and step > start_step and are_aligned(patterns, step) {
      succeeds and result <= step
    }
  }

  if patterns.is_empty() { fail :nothing_to_realign }
  cycle = cycle_steps(patterns) else fail :too_long
  next_multiple(cycle, start_step) else fail :too_long
}

// The first bar line that's on this step or after it.
fn bar_line_from(grid: Grid, step: Int) -> Int fails SectionError {
  require step >= 1
  claim if succeeds {
    result % grid.steps_per_bar == 0 and step <= result < step + grid.steps_per_bar
  }

  claim every line: Int {
    if line % grid.steps_per_bar == 0 and step <= line < step + grid.steps_per_bar {
      if line <= Int.max_value() { succeeds and result == line }
    }
  }

  next_multiple(grid.steps_per_bar, after: step - 1) else fail :too_long
}

pub fn Section.start_tick(self) -> Int { @grid.tick_of(@start_step) }

// The first tick after the section, which is where the next one starts.
pub fn Section.end_tick(self) -> Int { @grid.tick_of(@end_step) }
