// Memory is only used where a value would sink too deep, which is rule 6 in NOTES.md. The part on
// fitted functions is in fitting.tests.
import ./code { Instruction, Reach }
import ./crowding { most_at_once }
import ./random_scripts
import ./search
import ./stages { instructions, lowered }

fn uses_memory(code: [Instruction]) -> Bool {
  code.any(instruction => instruction is :move(:store(_) | :load(_)))
}

// An operator on numbers is only left for the planner if it has no answer, so some tests overflow.
const highest = Int.max_value()

test "nothing is stored if another order keeps it within reach" {
  script = "fn f(a, b) \{ return a + 2 * {each(5, highest)}, b / 100 }"
  expect not uses_memory(instructions(script, reach: 2))
}

test "nothing is stored just to save swaps" {
  number = each(6, highest)
  script =
    "fn f(a, b) \{ while a \{ let c = a - (4 - b) }  return 8 - b - ({number} + {number}), b }"
  expect not uses_memory(instructions(script, reach: 2))
}

test "nothing is stored if swaps and copies can put the results in order" {
  (script, reach) = each(
    ("fn f(unused, a, b) \{ return a, b, b }", 3),
    ("fn f(a, b, c, d) \{ return b, c, d, d, a }", 4),
  )
  expect not uses_memory(instructions(script, reach))
}

test "nothing is stored to get at a value that could have been dropped earlier" {
  (results, reach) = each(("-a, a", 2), ("-a, a, -a", 3), ("-a, -a, -a, a", 4))
  script = "fn f(unused, a) \{ return {results} }"
  expect not uses_memory(instructions(script, reach))
}

test "nothing is stored if the code for a shorter reach does without" {
  script = """
    fn f(a, b, c, d, e, g) \{
      while c \{
        c = b
        let h = (c or b) + (e < e) - (-d - (g and e))
      }
      return c
    }
    """
  expect not uses_memory(instructions(script, reach: 5))
  expect not uses_memory(instructions(script, reach: 6))
}

test "nothing is stored if the code for a longer reach is shallow enough" {
  script = "fn f(a, b, c, d, e) \{ return 1, c, b, 0 and a, -{Int.min_value()} }"
  expect deepest_move(instructions(script, reach: 5)) == 4
  expect not uses_memory(instructions(script, reach: each(5, 4)))
}

// How deep the code's copies and swaps go, or else the two values that an operator takes.
fn deepest_move(code: [Instruction]) -> Int {
  var deepest = 2
  for instruction in code {
    if instruction is :move(:dup(depth) | :swap(depth)) { deepest = max(deepest, depth) }
  }

  deepest
}

// The script's first function needs no memory at the depth of its code for an unlimited reach, and
// nor does it at a longer reach.
fn expect_no_needless_memory(script: Str) {
  unlimited = instructions(script, reach: Int.max_value())
  expect not uses_memory(unlimited)

  deepest = deepest_move(unlimited)
  for reach in [deepest, deepest + 1] { expect not uses_memory(instructions(script, reach)) }
}

test "a function uses memory only if it would otherwise go too deep" {
  set_time_limit(120s)
  for seed in 0..1500 { expect_no_needless_memory(random_scripts.small_script(seed)) }
}

test "a large function uses memory only if it would otherwise go too deep" (seed: Int) {
  set_time_limit(120s)
  expect_no_needless_memory(random_scripts.script(seed, 6))
}

test "a function uses no memory if its code for any other reach does without and fits" {
  set_time_limit(120s)
  batch = each(0..5)
  reaches: List<Reach> = [2, 3, 4, 5]
  for seed in batch * 1000..(batch + 1) * 1000 {
    script = random_scripts.plain_script(seed)
    codes = reaches.map(reach => instructions(script, reach))
    enough = codes.filter(code => not uses_memory(code)).map(code => deepest_move(code)).min()
      else continue
    for at, reach in reaches { expect reach < enough or not uses_memory(codes[at]) }
  }
}

fn expect_no_memory_if_all_fits(script: Str) {
  for function in lowered(script) {
    expect not search.best_plan(function, max(most_at_once(function), 2)).uses_memory()
  }
}

test "a function uses no memory if the machine can reach all the values that it has at once" {
  set_time_limit(120s)
  for seed in 0..2000 {
    expect_no_memory_if_all_fits(random_scripts.small_script(seed))
    expect_no_memory_if_all_fits(random_scripts.plain_script(seed))
  }
}

test "a large function uses no memory if the machine can reach all of its values" (seed: Int) {
  set_time_limit(120s)
  expect_no_memory_if_all_fits(random_scripts.script(seed, 6))
}
