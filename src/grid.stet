// The song's clock. Steps and ticks are both counted from 0 at the start of the song, and a step's
// tick is always worked out from its number, so there's no error to build up.

// How long steps and bars are, and how late the off-beat steps are played.
pub type Grid {
  pub readonly ticks_per_step: Int,
  pub readonly swing_ticks: Int,
  pub readonly steps_per_bar: Int,
} where 0 <= swing_ticks < ticks_per_step, steps_per_bar >= 1

pub type GridError = bad_resolution | bad_swing | bad_bar

GridError is Shown {
  fn text(self) -> Text {
    match self {
      :bad_resolution => "a step has to last at least one tick"
      :bad_swing => "swing has to be at least 0 ticks, and less than a whole step"
      :bad_bar => "a bar has to have at least one step"
    }
  }
}

// Makes a grid. With sixteenth-note steps, `ticks_per_step` is a quarter of the sequencer's ticks
// per quarter note. A swing of a third of a step gives a triplet feel.
pub fn Grid.new(ticks_per_step: Int, swing_ticks: Int = 0, steps_per_bar: Int = 16) -> Grid
    fails GridError {
  claim succeeds == (0 <= swing_ticks < ticks_per_step and steps_per_bar >= 1)
  claim if succeeds {
    result == Grid { ticks_per_step, swing_ticks, steps_per_bar }
  }

  if ticks_per_step < 1 { fail GridError.bad_resolution }
  if not (0 <= swing_ticks < ticks_per_step) { fail GridError.bad_swing }
  if steps_per_bar < 1 { fail GridError.bad_bar }
  Grid { ticks_per_step, swing_ticks, steps_per_bar }
}

// Whether a song can be this many steps long, which it can if its last tick fits in an Int.
pub fn Grid.reaches(self, step: Int) -> Bool {
  claim result == (step >= 0 and step * @ticks_per_step <= Int.max_value())

  step >= 0 and step.checked_mul(@ticks_per_step) is not none
}

// The tick at which a step begins, without swing.
pub fn Grid.tick_of(self, step: Int) -> Int {
  require @reaches(step)

  // It's one of the step's own ticks, and the first of them.
  claim result / @ticks_per_step == step and result % @ticks_per_step == 0

  step * @ticks_per_step
}

// A step is off-beat if its place in its bar, counted from 0, is odd.
pub fn Grid.is_off_beat(self, step: Int) -> Bool { step % @steps_per_bar % 2 == 1 }

// The tick at which a hit on this step is played, before any lay-back.
pub fn Grid.swung_tick_of(self, step: Int) -> Int {
  require 0 <= step < Int.max_value(), @reaches(step + 1)
  claim result
    == step * @ticks_per_step + if step % @steps_per_bar % 2 == 1 { @swing_ticks } else { 0 }

  // A hit is never early, and never reaches the next step.
  claim step * @ticks_per_step <= result < (step + 1) * @ticks_per_step

  @tick_of(step) + if @is_off_beat(step) { @swing_ticks } else { 0 }
}

// How many strides it takes to get from this step to an off-beat one, or none if they never do. It
// doesn't walk them, since a bar or a section can have trillions of steps.
pub fn Grid.strides_to_off_beat(self, step: Int, stride: Int) -> Int? {
  require step >= 0, stride >= 1
  claim if result is some(count) { count >= 0 and lands_off_beat(self, step, stride, count) }
  claim every count: Int {
    if count >= 0 and lands_off_beat(self, step, stride, count) {
      result is some(least) and least <= count
    }
  }

  if @is_off_beat(step) { return 0 }
  if @steps_per_bar % 2 == 0 {
    return if stride % 2 == 1 { 1 } else { none }
  }

  // In an odd bar, each stride moves an even number of places, either forward or back. So it stays
  // on the beat until it goes over an end of the bar.
  place = step % @steps_per_bar
  forward = stride % @steps_per_bar
  if forward == 0 { return none }

  back = @steps_per_bar - forward
  on_beat = if forward % 2 == 0 { (@steps_per_bar - 1 - place) / forward } else { place / back }
  spec drift = if forward % 2 == 0 { forward } else { -back }
  prove every count in 0..=on_beat { (step + count * stride) % @steps_per_bar % 2 == 0 } by {
    // These strides all stay inside the bar.
    prove 0 <= place + count * drift < @steps_per_bar
    drifts(step, stride, count, @steps_per_bar, drift)
  }

  proof drifts(step, stride, on_beat + 1, @steps_per_bar, drift)
  on_beat + 1
}

pub spec fn lands_off_beat(grid: Grid, step: Int, stride: Int, count: Int) -> Bool {
  (step + count * stride) % grid.steps_per_bar % 2 == 1
}

// Where some strides lead from an on-beat step of an odd bar, if each moves `drift` places.
proof fn drifts(step: Int, stride: Int, count: Int, bar: Int, drift: Int) {
  require step >= 0, stride >= 1, count >= 0, bar >= 1, bar % 2 == 1, step % bar % 2 == 0
  require drift % 2 == 0, drift == stride % bar or drift == stride % bar - bar

  spec moved = step % bar + count * drift
  spec reached = (step + count * stride) % bar

  claim if -bar <= moved < 2 * bar { (reached % 2 == 0) == (0 <= moved < bar) }

  prove if 0 <= moved < bar { reached == moved }
  prove if bar <= moved < 2 * bar { reached == moved - bar }
  prove if -bar <= moved < 0 { reached == moved + bar }
}
