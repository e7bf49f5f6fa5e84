// Runs the code for random scripts, and compares how it ends with the plain interpreter.
import random
import ./check { Checked }
import ./code { Reach }
import ./compiler
import ./interpreter { Stopped }
import ./limits { Limits }
import ./machine
import ./parser
import ./random_scripts
import ./syntax

type Outcome = returned(List<Int>) | stopped(Stopped)

fn outcome_of_source(functions: [syntax.Function], arguments: [Int]) -> Outcome {
  source = interpreter.run(functions, "f2", arguments) catch e { return :stopped(e) }
  :returned(source.results)
}

fn outcome_of_code(checked: Checked, arguments: [Int]) -> Outcome {
  routine = checked.program.routines.find_where(routine => routine.source.name == "f2")
    else panic("a random script has an `f2`")
  results = machine.run(checked, routine, arguments, 1000, (_, _, _) => {}) catch stopped {
    :arithmetic(error) = stopped.reason else fail stopped
    return :stopped(Stopped { offset: stopped.offset, is_overflow: error is :overflow })
  }

  :returned(results)
}

// Returns how many of the runs got as far as returning.
fn expect_same_outcomes(
  seed: Int,
  reach: Reach,
  inputs: [List<Int>],
  limits: Limits = Limits {},
) -> Int {
  script = random_scripts.script(seed, inputs[0].size, limits.stack else Int.max_value())
  functions = parser.parse(script)
  checked = compiler.compile(script, reach, limits)
  inputs.count(arguments => {
    expected = outcome_of_source(functions, arguments)
    expect outcome_of_code(checked, arguments) == expected
    expected is :returned(_)
  })
}

test "random scripts give the same numbers as their source" {
  set_time_limit(480s)
  reach = each(2, 3, 4, 8)
  first = reach * 1000 + each(0, 50, 100)
  var rng = random.new(first), returned = 0
  for seed in first..first + 50 {
    inputs = List.filled_by(6, _ => List.filled_by(seed % 8, _ => rng.between(-5, 20)))
    returned += expect_same_outcomes(seed, reach, inputs)
  }

  // The comparison would show little if most runs ended at an early error.
  expect returned > 50 * 6 * 3 / 4
}

test "a script with much to shorten gives the same numbers, or fails at the same operator" {
  set_time_limit(120s)
  (batch, limits) = each((0, Limits {}), (1, Limits { stack: 2 }))
  inputs: List<List<Int>> = [[3, 5], [0, 1], [-1, 0], [Int.max_value(), 2], [Int.min_value(), -1]]
  var returned = 0
  for seed in batch * 600..(batch + 1) * 600 {
    script = random_scripts.numeric_script(seed)
    (functions, checked) = (parser.parse(script), compiler.compile(script, 4, limits))
    for arguments in inputs {
      expected = outcome_of_source(functions, arguments)
      expect outcome_of_code(checked, arguments) == expected
      if expected is :returned(_) { returned += 1 }
    }
  }

  // Both ways of ending are common.
  expect 600 * 5 / 4 < returned < 600 * 5 * 3 / 4
}

type ShortReach = Int where 2 <= it <= 6

test "any arguments give the same numbers, or fail at the same operator" (
  seed: Int,
  reach: ShortReach,
  arguments: [Int; 5],
) {
  _ = expect_same_outcomes(seed, reach, [copy arguments[..]])
}

type ShortStack = Int where 2 <= it <= 9

test "fitted code gives the same numbers, or fails at the same operator" (
  seed: Int,
  reach: ShortReach,
  stack: ShortStack,
  arguments: [Int; 2],
) {
  set_time_limit(120s)
  _ = expect_same_outcomes(seed, reach, [copy arguments[..], [3, -1], [0, 12]], Limits { stack })
}
