import random
import ./code { Instruction, Routine }
import ./flow { Position, Variable }
import ./interpreter { Stopped }
import ./limits { StackLimit }
import ./machine
import ./needs
import ./random_scripts
import ./stages { instructions, lowered, run }
import ./syntax

test "loops, branches and calls give the right numbers at any reach" {
  reach = each(2, 3, 4, 16)
  gcd = "fn gcd(a, b) \{ while b != 0 \{ a, b = b, a % b }  return a }"
  expect run(gcd, [1071, 462], reach) == [21]

  fib = "fn fib(n) \{ if n < 2 \{ return n }  return fib(n - 1) + fib(n - 2) }"
  expect run(fib, [15], reach) == [610]

  backward = "fn f(a, b, c, d, e, g) \{ return g, e, d, c, b, a, a }"
  expect run(backward, [1, 2, 3, 4, 5, 6], reach) == [6, 5, 4, 3, 2, 1, 1]
}

test "a value in memory survives a call to the same function" {
  script = "fn f(n, a, b, c) \{ if n == 0 \{ return 0 }  return f(n - 1, b, c, a) * 10 + a + 0 * (b + c + n) }"
  expect instructions(script, reach: 2).any(instruction => instruction is :move(:store(_)))
  expect run(script, [4, 1, 2, 3], 2) == [1321]
}

test "`and` and `or` stop early, and give 1 or 0" {
  script = "fn f(a, b) \{ return b and a / b, b == 0 or a / b, not a }"
  expect run(script, [7, 0], each(2, 4)) == [0, 1, 0]
  expect run(script, [7, 2], each(2, 4)) == [1, 1, 0]
  expect run(script, [0, 2], each(2, 4)) == [0, 0, 1]
}

test "a value that isn't used is still worked out, and can fail" {
  expect run("fn f(a) \{ let b = 1 / a  return a }", [0], 4) fails machine.Stopped {
    reason: :arithmetic(:division_by_zero),
    ..,
  }
}

test "a loop on a plain number never runs if that's 0, and otherwise runs until it's left" {
  expect run("fn f() \{ while 0 \{ return 1 }  return 2 }", [], 4) == [2]
  expect run("fn f(a) \{ while {each(1, 2, -1)} \{ a = a + 1  if a > 4 \{ return a } } }", [0], 4)
    == [5]
}

test "a jump to a jump goes straight there" {
  expect instructions("fn f(a) \{ while 1 \{ a = -a  if a \{ break } }  return 1 }")
      .count(instruction => instruction is :jump(_) | :jump_if(_, _))
    == 1
}

test "a loop that does nothing forever compiles" {
  expect instructions("fn f(a) \{ if a \{ return 1 }  while 1 \{ } }").last() is some(:jump(_))
}

test "a loop compiles if it begins or ends with others that only jump" {
  idle = each("while 1 \{ break }", "while 1 \{ while 1 \{ a = a  break }  break }")
  script = "fn f(a, b) \{ while 1 \{ {idle}  a, b = b + 1, a  if a > 4 \{ return b }  {idle} } }"
  expect run(script, [0, 0], each(2, 4)) == [4]
}

test "variables that are in memory at different times share a slot" {
  script = "fn f(a, b, c) \{ let d = a - c - b + a  let e, g = d + 1, d + 2  return d - g - e + d }"
  routine = compile(script, 2).program.routines[0]
  expect routine.lines.count(line => line.instruction is :move(:store(_)))
    > routine.lines[0].layout.slots.size
}

fn uses_memory(code: [Instruction]) -> Bool {
  code.any(instruction => instruction is :move(:store(_) | :load(_)))
}

// An operator on numbers is only left for the planner if it has no answer, so some tests overflow.
const highest = Int.max_value()

test "nothing is stored if another order keeps it within reach" {
  script = "fn f(a, b) \{ return a + 2 * {each(5, highest)}, b / 100 }"
  expect not uses_memory(instructions(script, reach: 2))
}

test "nothing is stored just to save swaps" {
  number = each(6, highest)
  script =
    "fn f(a, b) \{ while a \{ let c = a - (4 - b) }  return 8 - b - ({number} + {number}), b }"
  expect not uses_memory(instructions(script, reach: 2))
}

test "nothing is stored if swaps and copies can put the results in order" {
  (script, reach) = each(
    ("fn f(unused, a, b) \{ return a, b, b }", 3),
    ("fn f(a, b, c, d) \{ return b, c, d, d, a }", 4),
  )
  expect not uses_memory(instructions(script, reach))
}

test "nothing is stored to get at a value that could have been dropped earlier" {
  (results, reach) = each(("-a, a", 2), ("-a, a, -a", 3), ("-a, -a, -a, a", 4))
  script = "fn f(unused, a) \{ return {results} }"
  expect not uses_memory(instructions(script, reach))
}

test "nothing is stored if the code for a shorter reach does without" {
  script = """
    fn f(a, b, c, d, e, g) \{
      while c \{
        c = b
        let h = (c or b) + (e < e) - (-d - (g and e))
      }
      return c
    }
    """
  expect not uses_memory(instructions(script, reach: 5))
  expect not uses_memory(instructions(script, reach: 6))
}

test "nothing is stored if the code for a longer reach is shallow enough" {
  script = "fn f(a, b, c, d, e) \{ return 1, c, b, 0 and a, -{Int.min_value()} }"
  expect deepest_move(instructions(script, reach: 5)) == 4
  expect not uses_memory(instructions(script, reach: each(5, 4)))
}

// How deep the code's copies and swaps go, or else the two values that an operator takes.
fn deepest_move(code: [Instruction]) -> Int {
  var deepest = 2
  for instruction in code {
    if instruction is :move(:dup(depth) | :swap(depth)) { deepest = max(deepest, depth) }
  }

  deepest
}

// The script's first function needs no memory at the depth of its code for an unlimited reach, and
// nor does it at a longer reach.
fn expect_no_needless_memory(script: Str) {
  unlimited = instructions(script, reach: Int.max_value())
  expect not uses_memory(unlimited)

  deepest = deepest_move(unlimited)
  for reach in [deepest, deepest + 1] { expect not uses_memory(instructions(script, reach)) }
}

test "a function uses memory only if it would otherwise go too deep" {
  set_time_limit(120s)
  for seed in 0..1500 { expect_no_needless_memory(random_scripts.small_script(seed)) }
}

test "a large function uses memory only if it would otherwise go too deep" (seed: Int) {
  set_time_limit(120s)
  expect_no_needless_memory(random_scripts.script(seed, 6))
}

test "a function uses no memory if its code for any other reach does without and fits" {
  set_time_limit(120s)
  batch = each(0..5)
  reaches: List<Reach> = [2, 3, 4, 5]
  for seed in batch * 1000..(batch + 1) * 1000 {
    script = random_scripts.plain_script(seed)
    codes = reaches.map(reach => instructions(script, reach))
    enough = codes.filter(code => not uses_memory(code)).map(code => deepest_move(code)).min()
      else continue
    for at, reach in reaches { expect reach < enough or not uses_memory(codes[at]) }
  }
}

// Whether some path from `start` reads the variable before it writes it. This shares nothing with
// the planner's own liveness.
fn will_be_read(function: flow.Function, start: Position, variable: Variable) -> Bool {
  var seen = Set<Position>(), to_visit: List<Position> = [start]
  while to_visit.pop() is some(position) {
    if not seen.add(position) { continue }
    step = function.blocks[position.block].steps[position.step]
    if step.operands.has(:variable(variable)) { return true }
    if not step.targets.has(variable) { to_visit.append(positions_after(step, position)) }
  }

  false
}

fn positions_after(step: flow.Step, position: Position) -> List<Position> {
  match step.action {
    :jump(block) => [Position { block }]
    :branch(yes, no) => [Position { block: yes }, Position { block: no }]
    :finish => []
    else => [position.following()]
  }
}

// The most values that the function has at once: its arguments, or else a step's operands or
// results along with the variables that are waiting for a later step. `callees` may say that a call
// to a function takes more than that.
fn most_at_once(function: flow.Function, callees: [Int] = []) -> Int {
  variables = List.filled_by(function.variable_names.size, variable => Variable(variable))
  var most = function.parameter_count
  for block in 0..function.blocks.size {
    for at, step in function.blocks[block].steps {
      onward = positions_after(step, Position { block, step: at })
      waiting = variables.count(variable => {
        not step.targets.has(variable)
          and onward.any(next => will_be_read(function, next, variable))
      })

      most = max(most, waiting + max(step.operands.size, step.targets.size))
      if step.action is :call(callee) and callees.get(callee) is some(taken) {
        most = max(most, waiting + taken)
      }
    }
  }

  most
}

fn expect_no_memory_if_all_fits(script: Str) {
  for function in lowered(script) {
    expect not search.best_plan(function, max(most_at_once(function), 2)).uses_memory()
  }
}

test "a function uses no memory if the machine can reach all the values that it has at once" {
  set_time_limit(120s)
  for seed in 0..2000 {
    expect_no_memory_if_all_fits(random_scripts.small_script(seed))
    expect_no_memory_if_all_fits(random_scripts.plain_script(seed))
  }
}

test "a large function uses no memory if the machine can reach all of its values" (seed: Int) {
  set_time_limit(120s)
  expect_no_memory_if_all_fits(random_scripts.script(seed, 6))
}

type Outcome = returned(List<Int>) | stopped(Stopped)

fn outcome_of_source(functions: [syntax.Function], arguments: [Int]) -> Outcome {
  source = interpreter.run(functions, "f2", arguments) catch e { return :stopped(e) }
  :returned(source.results)
}

fn outcome_of_code(checked: Checked, arguments: [Int]) -> Outcome {
  routine = checked.program.routines.find_where(routine => routine.source.name == "f2")
    else panic("a random script has an `f2`")
  results = machine.run(checked, routine, arguments, 1000, (_, _, _) => {}) catch stopped {
    :arithmetic(error) = stopped.reason else fail stopped
    return :stopped(Stopped { offset: stopped.offset, is_overflow: error is :overflow })
  }

  :returned(results)
}

// Returns how many of the runs got as far as returning.
fn expect_same_outcomes(
  seed: Int,
  reach: Reach,
  inputs: [List<Int>],
  limits: Limits = Limits {},
) -> Int {
  script = random_scripts.script(seed, inputs[0].size, limits.stack else Int.max_value())
  functions = parser.parse(script)
  checked = compile(script, reach, limits)
  inputs.count(arguments => {
    expected = outcome_of_source(functions, arguments)
    expect outcome_of_code(checked, arguments) == expected
    expected is :returned(_)
  })
}

test "random scripts give the same numbers as their source" {
  set_time_limit(480s)
  reach = each(2, 3, 4, 8)
  first = reach * 1000 + each(0, 50, 100)
  var rng = random.new(first), returned = 0
  for seed in first..first + 50 {
    inputs = List.filled_by(6, _ => List.filled_by(seed % 8, _ => rng.between(-5, 20)))
    returned += expect_same_outcomes(seed, reach, inputs)
  }

  // The comparison would show little if most runs ended at an early error.
  expect returned > 50 * 6 * 3 / 4
}

test "a script with much to shorten gives the same numbers, or fails at the same operator" {
  set_time_limit(120s)
  (batch, limits) = each((0, Limits {}), (1, Limits { stack: 2 }))
  inputs: List<List<Int>> = [[3, 5], [0, 1], [-1, 0], [highest, 2], [Int.min_value(), -1]]
  var returned = 0
  for seed in batch * 600..(batch + 1) * 600 {
    script = random_scripts.numeric_script(seed)
    (functions, checked) = (parser.parse(script), compile(script, 4, limits))
    for arguments in inputs {
      expected = outcome_of_source(functions, arguments)
      expect outcome_of_code(checked, arguments) == expected
      if expected is :returned(_) { returned += 1 }
    }
  }

  // Both ways of ending are common.
  expect 600 * 5 / 4 < returned < 600 * 5 * 3 / 4
}

type ShortReach = Int where 2 <= it <= 6

test "any arguments give the same numbers, or fail at the same operator" (
  seed: Int,
  reach: ShortReach,
  arguments: [Int; 5],
) {
  _ = expect_same_outcomes(seed, reach, [copy arguments[..]])
}

type ShortStack = Int where 2 <= it <= 9

test "fitted code gives the same numbers, or fails at the same operator" (
  seed: Int,
  reach: ShortReach,
  stack: ShortStack,
  arguments: [Int; 2],
) {
  set_time_limit(120s)
  _ = expect_same_outcomes(seed, reach, [copy arguments[..], [3, -1], [0, 12]], Limits { stack })
}

// For each function that had to be fitted, its own slots, and how many of the values that it has at
// once are too many for the stack.
fn slots_and_excess(script: Str, reach: Reach, stack: StackLimit) -> List<(Int, Int)> {
  unfitted = compile(script, reach).program.routines
  fitted = compile(script, reach, Limits { stack })
  groups = needs.call_groups(unfitted)
  var found = List<(Int, Int)>()
  for at, routine in fitted.program.routines {
    callees = List.filled_by(unfitted.size, callee => {
      :bounded(most) = fitted.needs[callee].stack else panic("it's been fitted")
      if groups.any(group => group.has(at) and group.has(callee)) { stack } else { most }
    })

    if routine == unfitted[at] { continue }
    excess = max(most_at_once(routine.source, callees) - stack, 0)
    found.push((routine.lines[0].layout.slots.size, excess))
  }

  found
}

test "a fitted function uses no memory if all of its values fit and are within reach" {
  set_time_limit(120s)
  stack = each(4, 5, 6, 7)
  var fitted = 0
  for seed in 0..1000 {
    script = if stack < 6 {
      random_scripts.small_script(seed)
    } else {
      random_scripts.plain_script(seed)
    }

    for (slots, excess) in slots_and_excess(script, stack, stack) {
      if excess > 0 { continue }
      expect slots == 0
      fitted += 1
    }
  }

  expect fitted > 20
}

test "a fitted function has few more slots than the values that there's no room for" {
  set_time_limit(480s)
  (stack, reach) = (each(2, 3, 5, 8), each(4, Int.max_value()))
  counts = List
    .filled_by(20, seed => random_scripts.script(seed, 2, stack))
    .flat_map(script => slots_and_excess(script, reach, stack))
  expect counts.size > 20 and counts.all(((slots, excess)) => slots <= excess + 2)
  expect counts.sum(((slots, _)) => slots) * 100 <= counts.sum(((_, excess)) => excess) * 115
}

test "an assignment leaves its values in the slots that they're in" {
  script = "fn f(x) \{ let a, b, c, d = x + 1, x + 2, x + 3, x + 4  return a - b - c - d - x }"
  checked = compile(script, 4, Limits { stack: 2 })
  code = checked.program.routines[0].lines.map(line => line.instruction)
  expect checked.needs[0].slots == :bounded(5)
  expect code.count(instruction => instruction is :move(:store(_))) == 6
  expect machine.run(checked, 0, [10], 1, (_, _, _) => {}) == [-38]
}

test "code that already fits isn't changed, even if what it calls has to be" {
  set_time_limit(120s)
  stack = each(4, 5, 7)
  var fit_already = 0, fit_later = 0
  for seed in 0..300 {
    script = random_scripts.calling_script(seed)
    unfitted = compile(script, 3)
    fitted = compile(script, 3, Limits { stack })
    for at, routine in unfitted.program.routines {
      var mixed = copy fitted.program.routines
      mixed[at] = routine
      if unfitted.needs[at].stack.is_within(stack) {
        expect fitted.needs[at] == unfitted.needs[at]
        fit_already += 1
      } else if needs.measure(mixed)[at].stack.is_within(stack) {
        fit_later += 1
      } else {
        continue
      }

      expect fitted.program.routines[at] == routine
    }
  }

  expect fit_already > 100 and fit_later > 20
}

// Whether some path from the line at `start` loads the slot before it's stored in again.
fn will_be_loaded(routine: Routine, start: Size, slot: Size) -> Bool {
  var seen = Set<Size>(), to_visit: List<Size> = [start]
  while to_visit.pop() is some(at) {
    instruction = routine.lines[at].instruction
    if instruction == :move(:load(slot)) { return true }
    if not seen.add(at) or instruction == :move(:store(slot)) { continue }
    if instruction is :jump(to) | :jump_if(_, to) { to_visit.push(to) }
    if instruction.falls_through() { to_visit.push(at + 1) }
  }

  false
}

test "whatever is stored can be loaded" {
  set_time_limit(480s)
  (reach, stack) = each((2, 2), (4, 2), (4, 3), (2, 5))
  var stores = 0
  for seed in 0..25 {
    script = random_scripts.script(seed, 2, max_width: stack)
    for routine in compile(script, reach, Limits { stack }).program.routines {
      for at, line in routine.lines {
        :move(:store(slot)) = line.instruction else continue
        expect will_be_loaded(routine, at + 1, slot)
        stores += 1
      }
    }
  }

  expect stores > 100
}

// The script's first function, without its jumps, labels and assignments.
fn moves_and_operators(script: Str, reach: Reach, limits: Limits) -> List<Instruction> {
  instructions(script, reach, limits)
    .filter(instruction => instruction is :move(_) | :unary(_) | :binary(_))
}

test "assigning to variables that aren't read changes no move or operator" {
  set_time_limit(120s)
  (reach, limits) = each((2, Limits {}), (4, Limits {}), (4, Limits { stack: 4 }))
  for seed in 0..300 {
    script = random_scripts.small_script(seed)
    expect moves_and_operators(random_scripts.with_unread_variables(script, seed), reach, limits)
      == moves_and_operators(script, reach, limits)
  }
}

const menu: [u8] = embed "../examples/menu.price"

test "a damaged script is compiled or refused, and never crashes the compiler" (
  position: u16,
  length: u8,
  patch: Text,
) {
  start = Int(position) % menu.size
  end = min(start + Int(length) % 12, menu.size)
  script = concat([menu[..start], patch, menu[end..]]).utf8_lossy()
  _ = compile(script, 3) catch syntax.ScriptError(error) {
    expect error.offset <= script.size
    return
  }
}
