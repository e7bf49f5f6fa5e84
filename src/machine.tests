import ./samples

fn results(take program: code.Program, arguments: [Int], max_calls: Int = 10) -> List<Int> {
  checked = Checked.of(program) else panic("the sample is right")
  run(checked, 0, arguments, max_calls, (_, _, _) => {})
}

test "both sides of a branch leave only the result" {
  expect results(samples.division(), [45, 6]) == [7]
  expect results(samples.division(), [-45, 5]) == [-9]
  expect results(samples.division(), [0, 0]) == [7]
}

test "an operator that fails stops the run" {
  expect results(samples.division(), [1, 0]) fails Stopped {
    reason: :arithmetic(:division_by_zero),
    ..,
  }
}

test "calls nest as deeply as they're allowed to" {
  expect results(samples.countdown(), [9], max_calls: 10) == [0]
  expect results(samples.countdown(), [10], max_calls: 10) fails Stopped {
    reason: :too_many_calls,
    ..,
  }
}

test "each move puts values where its name says" {
  var frame = Frame { routine: 0, stack: [1, 2, 3], slots: [0, 0] }
  frame.move(:swap(3), 3)
  frame.move(:store(1), 3)
  frame.move(:dup(2), 3)
  frame.move(:push(9), 3)
  frame.move(:drop, 3)
  frame.move(:load(1), 3)
  expect frame.stack == [3, 2, 3, 1] and frame.slots == [0, 1]
}
