fn of_lengths(lengths: [Size]) -> List<Pattern> {
  lengths.map(length => Pattern("drum {length}", List.filled(length, true)))
}

test "an x is a hit and a dot is a rest" {
  expect Pattern.parse("open hat", "x.X") == Pattern("open hat", [true, false, true])
  expect Pattern.parse("hat", "x.é") fails :bad_step('é')
  expect Pattern.parse("hat", "") fails :no_steps
}

test "a name has to fit on a line" {
  expect Pattern.parse(each("", "hat\n0 hit kick", "hat\r"), "x") fails :bad_name
}

test "a pattern repeats from the start of the song" {
  clave = Pattern.parse("clave", "x..x.")
  steps = [0, 1, 2, 3, 4, 5, 6, 7, 8, 9, 10]
  expect steps.filter(step => clave.loops_at(step)) == [0, 5, 10]
  expect steps.filter(step => clave.hits_at(step)) == [0, 3, 5, 8, 10]
}

test "patterns realign at the least common multiple of their lengths" {
  expect cycle_steps(of_lengths([7, 4, 5])) == 140
  expect cycle_steps(of_lengths([4, 6, 12, 4])) == 12
  expect cycle_steps(of_lengths([1])) == 1
}

test "a cycle can be too long to count" {
  expect cycle_steps(of_lengths([1009, 1013, 1019, 1021, 1031, 1033])) == 1_132_555_580_906_002_709
  expect cycle_steps(of_lengths([1009, 1013, 1019, 1021, 1031, 1033, 11])) is none
}
