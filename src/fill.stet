// Steps that are played once, at one end of a section.

import ./pattern { Pattern }

// An opening fill has its first step on the section's first, and a closing one has its last step on
// the section's last. The pattern gives its name and its steps, but doesn't loop.
pub type Fill = opening(Pattern) | closing(Pattern)

pub fn Fill.pattern(self) -> read Pattern {
  match self {
    :opening(pattern) | :closing(pattern) => pattern
  }
}

pub fn Fill.name(self) -> Str { @pattern().name }

// How many steps it covers, its rests included.
pub fn Fill.size(self) -> Size { @pattern().steps.size }

// The step of the song on which it begins, in a section from the step `start` up to `end`.
pub fn Fill.first_step(self, start: Int, end: Int) -> Int {
  require end >= 0

  match self {
    :opening(_) => start
    :closing(_) => end - @size()
  }
}

// Whether two fills have one name and cover the same step of a section, which each of them fits in.
pub fn Fill.clashes_with(self, other: Fill, start: Int, end: Int) -> Bool {
  require 0 <= start < end
  claim if @size() <= end - start and other.size() <= end - start {
    result == overlap(self, other, start, end)
  }

  // If they share a step, they share the one on which the later of them begins.
  spec later = max(@first_step(start, end), other.first_step(start, end))
  prove (covers(self, start, end, later) and covers(other, start, end, later))
    == (later < @first_step(start, end) + @size()
      and later < other.first_step(start, end) + other.size())

  are_at_one_end = (self is :opening(_)) == (other is :opening(_))
  @name() == other.name() and (are_at_one_end or @size() + other.size() > end - start)
}

// The steps of a section that no fill with this name covers. Fills are at its ends, so those steps
// are all in a row, from the first number up to the second. It's `internal` for the same reason as
// `voices`.
internal fn uncovered_steps(fills: [Fill], name: Str, start: Int, end: Int) -> (Int, Int) {
  require 0 <= start < end
  proved require do_fit(fills, start, end)
  claim start <= result.0 <= end and start <= result.1 <= end
  claim every step in start..end {
    is_covered(fills, name, start, end, step) == not (result.0 <= step < result.1)
  }

  var from = start, to = end
  for each in fills {
    if each.name() != name { continue }
    match each {
      :opening(_) => from = max(from, start + each.size())
      :closing(_) => to = min(to, end - each.size())
    }
  }

  (from, to)
}

// Whether the fill covers this step of the song, in a section from the step `start` up to `end`.
pub spec fn covers(fill: Fill, start: Int, end: Int, step: Int) -> Bool {
  match fill {
    :opening(pattern) => start <= step < start + pattern.steps.size
    :closing(pattern) => end - pattern.steps.size <= step < end
  }
}

// Whether a fill with this name covers it.
pub spec fn is_covered(fills: [Fill], name: Str, start: Int, end: Int, step: Int) -> Bool {
  any fill in fills { fill.name() == name and covers(fill, start, end, step) }
}

// Whether the fill has a hit there.
pub spec fn strikes(fill: Fill, start: Int, end: Int, step: Int) -> Bool {
  covers(fill, start, end, step) and match fill {
    :opening(pattern) => pattern.steps[step - start]
    :closing(pattern) => pattern.steps[pattern.steps.size - (end - step)]
  }
}

// No fill is longer than the section, and no two with one name cover the same step.
pub spec fn do_fit(fills: [Fill], start: Int, end: Int) -> Bool {
  every i in 0..fills.size {
    fills[i].size() <= end - start
      and every j in 0..i { not overlap(fills[i], fills[j], start, end) }
  }
}

pub spec fn overlap(fill: Fill, other: Fill, start: Int, end: Int) -> Bool {
  fill.name() == other.name() and any step in start..end {
    covers(fill, start, end, step) and covers(other, start, end, step)
  }
}
