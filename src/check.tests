import ./samples { line }

// Checks the sample with some of its lines replaced.
fn passes(changes: [(Size, Line)]) -> Bool {
  var program = samples.division()
  for (at, changed) in changes { program.routines[0].lines[at] = changed }
  Checked.of(program) is not none
}

test "right code passes" { expect passes([]) }

test "code is refused if it reaches deeper than the machine can" {
  var program = samples.division()
  edit lines = program.routines[0].lines
  lines.insert(9, line(:move(:dup(1)), "77", (2, 0)))
  lines.insert(10, line(:move(:dup(1)), "777", (2, 0)))
  lines.insert(11, line(:move(:swap(3)), "777", (2, 0)))
  lines.insert(12, line(:move(:drop), "77", (2, 0)))
  lines.insert(13, line(:move(:drop), "7", (2, 0)))
  expect not is_right(program)
  expect is_right(Program { ..program, reach: 3 })
}

test "code is refused if it reaches below its own values, or for a slot that it hasn't got" {
  expect not passes([(8, line(:move(:dup(1)), "7", (2, 0)))])
  expect not passes([(6, line(:move(:store(0)), "_", (2, 0)))])
}

test "a jump is refused unless it agrees with its label" {
  expect passes([(5, line(:label("end1"), "ab", (2, 0)))])
  expect not passes([(5, line(:label("end1"), each("ba", "_", "___"), (2, 0)))])
  expect not passes([(2, line(:jump_if(true, each(0, 6, 10)), "ab", (1, 0)))])
  expect not passes([(2, line(:jump_if(false, 5), "ab", (1, 0)))])
}

test "a return is refused if it leaves anything but the results" {
  expect not passes([
    (7, line(:label("skip"), "_", (2, 0))),
    (8, line(:move(:push(7)), "_7", (2, 0))),
    (9, line(:finish, "_7", (2, 0))),
  ])
  expect not passes([(8, line(:move(:push(8)), "8", (2, 0))), (9, line(:finish, "8", (2, 0)))])
  expect not passes([(9, line(:label("end2"), "7", (2, 0)))])
}

test "code is refused if it does other work than the source, or lists a wrong name" {
  expect not passes([(3, line(:binary(:multiply), "c", (1, 1)))])
  expect not passes([(1, line(:move(:dup(1)), each("abb", "aba"), (0, 0)))])
  expect not passes([(0, line(:label("f"), "ba", (0, 0)))])
}

// Checks the sample with these lines in place of the path that returns 7.
fn passes_with_ending(ending: [Line]) -> Bool {
  var program = samples.division()
  program.routines[0].lines.truncate(6)
  program.routines[0].lines.extend(ending)
  is_right(program)
}

test "code is refused if it goes round forever instead of doing the next step" {
  expect not passes_with_ending([line(:jump(5), "__", (2, 0))])
  expect not passes_with_ending([
    line(:jump(7), "__", (2, 0)),
    line(:label("end2"), "__", (2, 0)),
    line(:move(:swap(2)), "__", (2, 0)),
    line(:jump(5), "__", (2, 0)),
  ])
}

// Whether `a, b = b, 7` may turn the one set of slots into the other.
fn renames_slots(before: Str, after: Str) -> Bool {
  step = Step { action: :assign, operands: [:variable(1), :number(7)], targets: [0, 1], offset: 0 }
  renames(Layout { stack: [], slots: samples.cells(before) }, step, Layout {
    stack: [],
    slots: samples.cells(after),
  })
}

test "an assignment may rename a value in memory, but not leave an old one under its name" {
  expect renames_slots("b7c", each("abc", "a_c", "a7_"))
  expect not renames_slots("b7c", each("bbc", "bac", "aba", "ab"))
  expect not renames_slots("a", "a")
}

test "figures are refused if they're too low, or give a bound to what recursion raises" {
  routines = samples.countdown().routines
  right = Needs { stack: :bounded(2), slots: :bounded(0), calls: :unbounded }
  expect are_enough(routines, [right])
  expect not are_enough(routines, [Needs { ..right, stack: :bounded(1) }])
  expect not are_enough(routines, [Needs { ..right, calls: :bounded(1000) }])
  expect not are_enough(routines, [])
}
