import ./compiler
import ./limits { Limits }
import ./machine

test "variables that are in memory at different times share a slot" {
  script = "fn f(a, b, c) \{ let d = a - c - b + a  let e, g = d + 1, d + 2  return d - g - e + d }"
  routine = compiler.compile(script, 2).program.routines[0]
  expect routine.lines.count(line => line.instruction is :move(:store(_)))
    > routine.lines[0].layout.slots.size
}

test "an assignment leaves its values in the slots that they're in" {
  script = "fn f(x) \{ let a, b, c, d = x + 1, x + 2, x + 3, x + 4  return a - b - c - d - x }"
  checked = compiler.compile(script, 4, Limits { stack: 2 })
  code = checked.program.routines[0].lines.map(line => line.instruction)
  expect checked.needs[0].slots == :bounded(5)
  expect code.count(instruction => instruction is :move(:store(_))) == 6
  expect machine.run(checked, 0, [10], 1, (_, _, _) => {}) == [-38]
}
