test "swing delays every second step" {
  grid = Grid(24, swing_ticks: 8)
  expect [0, 1, 2, 3].map(step => grid.tick_of(step)) == [0, 24, 48, 72]
  expect [0, 1, 2, 3].map(step => grid.swung_tick_of(step)) == [0, 32, 48, 80]
}

test "the most swing stops one tick short of the next step" {
  expect Grid(24, swing_ticks: 23).swung_tick_of(1) == 47
  expect Grid(24, swing_ticks: each(24, 25, -1)) fails :bad_swing
  expect Grid(1, swing_ticks: 1) fails :bad_swing
}

test "steps and bars can't be empty" {
  expect Grid(each(0, -24)) fails :bad_resolution
  expect Grid(24, steps_per_bar: each(0, -16)) fails :bad_bar
}

test "the grid goes as far as an Int does" {
  grid = Grid(1000, swing_ticks: 999)
  last = 9_223_372_036_854_775
  expect grid.reaches(last) and not grid.reaches(last + 1) and not grid.reaches(-1)
  expect grid.swung_tick_of(last - 2) == 9_223_372_036_854_773_999
}

test "the strides to an off-beat step are the ones that a walk takes" {
  for steps_per_bar in 1..=13 {
    grid = Grid(24, steps_per_bar: steps_per_bar)
    for step in 0..2 * steps_per_bar {
      for stride in 1..=30 {
        // After a bar's worth of strides, the places only repeat.
        places = List.filled_by(steps_per_bar, count => (step + count * stride) % steps_per_bar)
        expect grid.strides_to_off_beat(step, stride) == places.find_where(place => place % 2 == 1)
      }
    }
  }
}

test "strides are counted at once in the longest bars" {
  odd = Grid(1, steps_per_bar: Int.max_value())
  expect odd.strides_to_off_beat(0, stride: 2) == 1 << 62
  expect odd.strides_to_off_beat(Int.max_value() - 1, stride: Int.max_value() - 2) == 1 << 62
  expect Grid(1, steps_per_bar: Int.max_value() - 1).strides_to_off_beat(0, stride: 2) is none
}
