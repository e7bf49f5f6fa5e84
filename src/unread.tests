import ./code { Instruction, Reach, Routine }
import ./compiler
import ./limits { Limits }
import ./random_scripts
import ./stages { instructions, lowered }

// The assignments that the planner sees in `f(a, b, n)`, or none if it's given the function as it
// is.
fn assignments(body: Str) -> List<Text>? {
  function = lowered("fn f(a, b, n) \{ {body} }")[0]
  trimmed = Trimmed.of(function)
  if trimmed.cuts is none { return none }
  names = function.variable_names
  steps =
    trimmed.function().blocks.flat_map(block => block.steps.filter(step => step.action is :assign))
  steps.map(step => {
    targets = step.targets.map(target => names[target])
    "{targets.join(", ")} = {step.operands.map(operand => operand.name(names)).join(", ")}"
  })
}

test "just the unread parts of an assignment go" {
  expect assignments("let c, d, e = a, b, 7  return c + e") == ["c, e = a, 7"]
  expect assignments("a = 1  a = 2  return a") == ["a = 2"]
  expect assignments("a, b = a, n  return a") == []
  expect assignments("let c = a and b  return n") == []
}

test "a variable is unread if it's only assigned to unread ones" {
  expect assignments("let c = a  if n \{ b = c }  let d = b  return n") == []
  expect assignments("while n \{ a, b, n = b, n, n - 1 }  return 1") == ["n = (n-1)"]
  expect assignments("let c = -n  while n \{ a, b, n = b, a, n - 1 }  return 1") == ["n = (n-1)"]
}

test "a variable is read if an operator takes it, or any path or later time round reads it" {
  expect assignments("let c, d = a, b  let e = n / c  return 1") == ["c = a"]
  expect assignments("let c, d = a, b  if n \{ return c }  return 1") == ["c = a"]
  expect assignments("while n \{ let c = 1  n = n - a  a = b }  return 1") == ["a = b"]
}

test "a function that reads each variable that it assigns is planned as it is" {
  expect assignments("let c, d = a, b  return c + d") is none
  expect assignments("while n \{ a, b, n = b, a, n - 1 }  return 1") is none

  // The 1 or 0 of this `and` is dropped, but the script doesn't assign it.
  expect assignments("return (a and b / n) * 0") is none
}

// Whether some path from the line at `start` loads the slot before it's stored in again.
fn will_be_loaded(routine: Routine, start: Size, slot: Size) -> Bool {
  var seen = Set<Size>(), to_visit: List<Size> = [start]
  while to_visit.pop() is some(at) {
    instruction = routine.lines[at].instruction
    if instruction == :move(:load(slot)) { return true }
    if not seen.add(at) or instruction == :move(:store(slot)) { continue }
    if instruction is :jump(to) | :jump_if(_, to) { to_visit.push(to) }
    if instruction.falls_through() { to_visit.push(at + 1) }
  }

  false
}

test "whatever is stored can be loaded" {
  set_time_limit(480s)
  (reach, stack) = each((2, 2), (4, 2), (4, 3), (2, 5))
  var stores = 0
  for seed in 0..25 {
    script = random_scripts.script(seed, 2, max_width: stack)
    for routine in compiler.compile(script, reach, Limits { stack }).program.routines {
      for at, line in routine.lines {
        :move(:store(slot)) = line.instruction else continue
        expect will_be_loaded(routine, at + 1, slot)
        stores += 1
      }
    }
  }

  expect stores > 100
}

// The script's first function, without its jumps, labels and assignments.
fn moves_and_operators(script: Str, reach: Reach, limits: Limits) -> List<Instruction> {
  instructions(script, reach, limits)
    .filter(instruction => instruction is :move(_) | :unary(_) | :binary(_))
}

test "assigning to variables that aren't read changes no move or operator" {
  set_time_limit(120s)
  (reach, limits) = each((2, Limits {}), (4, Limits {}), (4, Limits { stack: 4 }))
  for seed in 0..300 {
    script = random_scripts.small_script(seed)
    expect moves_and_operators(random_scripts.with_unread_variables(script, seed), reach, limits)
      == moves_and_operators(script, reach, limits)
  }
}
