// Finds the next step on which a pattern hits or begins a loop, without visiting those between.

import ./pattern { Pattern }
import ./voice { Voice }

// Some of the steps from `from` up to `to`: those that are one of the offsets after `from`, and
// each that's whole loops after one of them.
pub type Track { from: Int, to: Int, loop_size: Size, offsets: List<Size> }
  where from >= 0, loop_size >= 1
  claim @offsets.is_sorted() and every offset in @offsets { offset < @loop_size }

// The steps from `from` up to `to` on which a pattern begins a loop.
pub fn Track.of_loops(pattern: Pattern, from: Int, to: Int) -> Track {
  require from >= 0
  claim every step: Int {
    result.has(step) == (from <= step < to and pattern.loops_at(step))
  }

  loop_size = pattern.steps.size
  Track { from, to, loop_size, offsets: [(loop_size - from % loop_size) % loop_size] }
}

// The steps on which a voice hits.
pub fn Track.of_hits(voice: Voice) -> Track {
  claim every step: Int { result.has(step) == voice.strikes(step) }

  Voice { pattern, origin, from, to } = voice

  // A short section only pays for the part of a long pattern that it plays.
  loop_size = pattern.steps.size
  first = (from - origin) % loop_size
  var offsets = List<Size>()
  for offset in 0..min(loop_size, to - from) {
    invariant every each: Size {
      offsets.has(each) == (each < offset and pattern.hits_at(from - origin + each))
    }

    // This wraps around by subtracting, since a division for each step would be much of the work.
    place = if first + offset < loop_size { first + offset } else { first + offset - loop_size }
    if pattern.steps[place] { offsets.push(offset) }
  }

  Track { from, to, loop_size, offsets }
}

pub spec fn Track.has(self, step: Int) -> Bool {
  @from <= step < @to and @offsets.has((step - @from) % @loop_size)
}

// The track's first step from `step` on, if that's before `end`, or else `end`.
pub fn Track.next(self, step: Int, end: Int) -> Int {
  require step <= end
  claim result == end or @has(result)
  claim every each in step..result { not @has(each) }

  // This stands apart so that it's quick enough for `must terminate` to use (see `Walk`).
  claim step <= result <= end

  (first, last) = (max(step, @from), min(end, @to))
  if first >= last or @offsets.is_empty() { return end }

  place = (first - @from) % @loop_size
  at = @offsets.partition_point(offset => offset < place)
  wait: Size = if at < @offsets.size {
    @offsets[at] - place
  } else {
    @loop_size - place + @offsets[0]
  }

  if wait < last - first { first + wait } else { end }
}
