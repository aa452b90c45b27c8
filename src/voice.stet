// The steps of a section on which each of its patterns and fills is heard.

import ./fill { Fill, do_fit, is_covered, strikes, uncovered_steps }
import ./pattern { Pattern }

// A pattern or a fill as one section plays it. It begins a loop on the step `origin`, and is heard
// from the step `from` up to `to`, which is no steps at all if fills cover the whole section.
pub type Voice {
  pub readonly pattern: read Pattern,
  pub readonly origin: Int,
  pub readonly from: Int,
  pub readonly to: Int,
} where 0 <= origin <= from, to >= 0

// The voices of a section from the step `start` up to `end`: its patterns' and then its fills', in
// the order given. Finding one can take a pass over the fills, so it only finds those wanted.
// It isn't `pub`, or each program that imports the package would have to prove its
// `proved require`.
internal fn voices(
  patterns: [Pattern],
  fills: [Fill],
  start: Int,
  end: Int,
  is_wanted: pure fn(Pattern) -> Bool,
) -> List<Voice> {
  require 0 <= start < end
  proved require do_fit(fills, start, end)
  claim every voice in result { is_wanted(voice.pattern) }
  claim every voice in result {
    (any each in patterns { voice.plays_pattern(each, fills, start, end) })
      or any each in fills { voice.plays_fill(each, start, end) }
  }

  claim every each in patterns {
    if is_wanted(each) {
      any voice in result { voice.plays_pattern(each, fills, start, end) }
    }
  }

  claim every each in fills {
    if is_wanted(each.pattern()) {
      any voice in result { voice.plays_fill(each, start, end) }
    }
  }

  var found = List<Voice>()
  for each in patterns {
    if is_wanted(each) { found.push(Voice.of_pattern(each, fills, start, end)) }
  }

  for each in fills {
    if is_wanted(each.pattern()) { found.push(Voice.of_fill(each, start, end)) }
  }

  found
}

// A pattern follows the song's clock, and is heard wherever no fill takes its place.
fn Voice.of_pattern(pattern: Pattern, fills: [Fill], start: Int, end: Int) -> Voice {
  require 0 <= start < end
  proved require do_fit(fills, start, end)
  claim result.plays_pattern(pattern, fills, start, end)

  (from, to) = uncovered_steps(fills, pattern.name, start, end)
  Voice { pattern, origin: 0, from, to }
}

// A fill is heard for one loop.
fn Voice.of_fill(fill: Fill, start: Int, end: Int) -> Voice {
  require 0 <= start < end, fill.size() <= end - start
  claim result.plays_fill(fill, start, end)

  first = fill.first_step(start, end)
  Voice { pattern: fill.pattern(), origin: first, from: first, to: first + fill.size() }
}

// Whether it has a hit on this step of the song.
pub spec fn Voice.strikes(self, step: Int) -> Bool {
  @from <= step < @to and @pattern.steps[(step - @origin) % @pattern.steps.size]
}

// Whether it has just the hits that a section plays of this pattern.
pub spec fn Voice.plays_pattern(
  self,
  pattern: Pattern,
  fills: [Fill],
  start: Int,
  end: Int,
) -> Bool {
  @pattern == pattern and every step: Int {
    @strikes(step)
      == (0 <= start <= step < end
        and pattern.steps[step % pattern.steps.size]
        and not is_covered(fills, pattern.name, start, end, step))
  }
}

// Whether it has just the hits of this fill.
pub spec fn Voice.plays_fill(self, fill: Fill, start: Int, end: Int) -> Bool {
  @pattern == fill.pattern() and every step: Int {
    @strikes(step) == (start <= step < end and strikes(fill, start, end, step))
  }
}
