// How far a section's drums can be laid back. An amount is less than a step, and so is the swing,
// but the two together needn't be. A hit that they carried to the next step could be out of order,
// or outside its section, so a section that would play one is refused.

part of section

fn check_lay_backs(grid: Grid, patterns: [Pattern], fills: [Fill], start: Int, end: Int)
    fails SectionError {
  require 0 <= start < end

  for each in patterns {
    if each.lay_back_ticks == 0 { continue }
    (from, to) = uncovered_steps(fills, each.name, start, end)
    check_lay_back(grid, each, origin: 0, from, to)
  }

  for each in fills {
    first = each.first_step(start, end)
    check_lay_back(grid, each.pattern(), origin: first, from: first, to: first + each.size())
  }
}

// Checks a pattern that begins a loop on the step `origin`, and is heard from `from` up to `to`.
fn check_lay_back(grid: Grid, pattern: Pattern, origin: Int, from: Int, to: Int)
    fails SectionError {
  require 0 <= origin <= from, to >= 0

  if not (0 <= pattern.lay_back_ticks < grid.ticks_per_step) { fail :bad_lay_back(pattern.name) }
  if pattern.lay_back_ticks < grid.ticks_per_step - grid.swing_ticks { return }

  // Each hit of the first loop that's heard comes again after every `size` steps.
  size = pattern.steps.size
  for step in from..from + min(size, to - from) {
    if pattern.hits_at(step - origin)
        and grid.strides_to_off_beat(step, stride: size) is some(loops)
        and loops <= (to - 1 - step) / size {
      fail :reaches_next_step(pattern.name)
    }
  }
}

// The steps of a section that no fill with this name covers. Fills are at its ends, so those steps
// are all in a row, from the first number up to the second.
fn uncovered_steps(fills: [Fill], name: Str, start: Int, end: Int) -> (Int, Int) {
  require 0 <= start < end

  var from = start, to = end
  for each in fills {
    if each.name() != name { continue }
    match each {
      :opening(_) => from = max(from, start + each.size())
      :closing(_) => to = min(to, end - each.size())
    }
  }

  (from, to)
}
