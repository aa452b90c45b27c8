// How far a section's drums can be laid back. An amount is less than a step, and so is the swing,
// but the two together needn't be. A hit that they carried to the next step could be out of order,
// or outside its section, so a section that would play one is refused.

part of section

// Each amount is allowed, and each hit that's played comes before the next step.
pub spec fn can_lay_back(
  grid: Grid,
  patterns: [Pattern],
  fills: [Fill],
  start: Int,
  end: Int,
) -> Bool {
  (every pattern in patterns { can_lay_back_pattern(grid, pattern, fills, start, end) })
    and every fill in fills { can_lay_back_fill(grid, fill, start, end) }
}

spec fn can_lay_back_pattern(
  grid: Grid,
  pattern: Pattern,
  fills: [Fill],
  start: Int,
  end: Int,
) -> Bool {
  0 <= pattern.lay_back_ticks < grid.ticks_per_step and every step in start..end {
    if step >= 0
        and pattern.steps[step % pattern.steps.size]
        and not is_covered(fills, pattern.name, start, end, step) {
      stays_in_step(grid, pattern, step)
    }
  }
}

spec fn can_lay_back_fill(grid: Grid, fill: Fill, start: Int, end: Int) -> Bool {
  0 <= fill.pattern().lay_back_ticks < grid.ticks_per_step and every step in start..end {
    if strikes(fill, start, end, step) { stays_in_step(grid, fill.pattern(), step) }
  }
}

spec fn stays_in_step(grid: Grid, pattern: Pattern, step: Int) -> Bool {
  swing = if step % grid.steps_per_bar % 2 == 1 { grid.swing_ticks } else { 0 }
  swing + pattern.lay_back_ticks < grid.ticks_per_step
}

fn check_lay_backs(grid: Grid, patterns: [Pattern], fills: [Fill], start: Int, end: Int)
    fails SectionError {
  require 0 <= start < end
  proved require do_fit(fills, start, end)
  claim succeeds == can_lay_back(grid, patterns, fills, start, end)

  // Most amounts, 0 among them, fit any step, so it doesn't matter where those drums are heard.
  for voice in voices(patterns, fills, start, end, each => not fits_any_step(grid, each)) {
    check_lay_back(grid, voice)
  }
}

// Whether the pattern's amount is allowed, and leaves a hit in its step even if it's swung.
fn fits_any_step(grid: Grid, pattern: Pattern) -> Bool {
  0 <= pattern.lay_back_ticks < grid.ticks_per_step - grid.swing_ticks
}

// Checks a voice whose amount is either out of range, or too much for an off-beat step.
fn check_lay_back(grid: Grid, voice: Voice) fails SectionError {
  require not fits_any_step(grid, voice.pattern)
  claim succeeds
    == (0 <= voice.pattern.lay_back_ticks < grid.ticks_per_step
      and every step in voice.from..voice.to {
        if voice.strikes(step) { stays_in_step(grid, voice.pattern, step) }
      })

  Voice { pattern, origin, from, to } = voice
  if not (0 <= pattern.lay_back_ticks < grid.ticks_per_step) { fail :bad_lay_back(pattern.name) }

  // Each hit of the first loop that's heard comes again after every `size` steps.
  size = pattern.steps.size
  for step in from..from + min(size, to - from) {
    invariant every later in from..to {
      if (later - from) % size < step - from and pattern.steps[(later - origin) % size] {
        stays_in_step(grid, pattern, later)
      }
    }

    if pattern.hits_at(step - origin) and comes_off_beat(grid, step, size, to) {
      fail :reaches_next_step(pattern.name)
    }
  }
}

// Whether this step is off-beat, or any of those before `end` that are whole loops after it.
fn comes_off_beat(grid: Grid, step: Int, loop_size: Int, end: Int) -> Bool {
  require 0 <= step < end, loop_size >= 1
  claim result == has_off_beat(grid, step, loop_size, end)

  found = grid.strides_to_off_beat(step, stride: loop_size)
  most = (end - 1 - step) / loop_size
  prove every later in step..end {
    if is_off_beat_again(grid, step, loop_size, later) { found is some(loops) and loops <= most }
  } by {
    loops_between(grid, step, loop_size, end, later)
  }

  loops = found else return false
  proof if loops <= most { step_after_loops(grid, step, loop_size, end, loops) }
  loops <= most
}

spec fn has_off_beat(grid: Grid, step: Int, loop_size: Int, end: Int) -> Bool {
  any later in step..end { is_off_beat_again(grid, step, loop_size, later) }
}

spec fn is_off_beat_again(grid: Grid, step: Int, loop_size: Int, later: Int) -> Bool {
  loop_size >= 1 and (later - step) % loop_size == 0 and later % grid.steps_per_bar % 2 == 1
}

proof fn loops_between(grid: Grid, step: Int, loop_size: Int, end: Int, later: Int) {
  require 0 <= step <= later < end, loop_size >= 1
  require is_off_beat_again(grid, step, loop_size, later)

  spec loops = (later - step) / loop_size

  claim 0 <= loops <= (end - 1 - step) / loop_size and lands_off_beat(grid, step, loop_size, loops)
}

proof fn step_after_loops(grid: Grid, step: Int, loop_size: Int, end: Int, loops: Int) {
  require 0 <= step < end, loop_size >= 1
  require 0 <= loops <= (end - 1 - step) / loop_size, lands_off_beat(grid, step, loop_size, loops)
  claim has_off_beat(grid, step, loop_size, end)

  later = step + loops * loop_size
  prove step <= later < end and is_off_beat_again(grid, step, loop_size, later)
}
