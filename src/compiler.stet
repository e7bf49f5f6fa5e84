// Takes a script through each stage, from its text to checked stack code.
import ./assemble
import ./check { Checked }
import ./code { Program, Reach }
import ./fitting
import ./limits { Limits, StackLimit }
import ./lower
import ./parser
import ./search

pub fn compile(script: Str, reach: Reach, limits: Limits = Limits {}) -> Checked {
  claim if succeeds { result.program.reach == reach }
  claim if succeeds { keeps_within(result, limits.stack, limits.slots) }

  // The code was checked against this script's steps, with none left out or changed on the way.
  claim if succeeds and parser.parse(script) returns tree and lower.lower(tree) returns functions {
    result.program.routines.map(routine => routine.source) == functions
  }

  parsed = parser.parse(script)
  sources = lower.lower(parsed)
  limits.refuse_too_wide(parsed)

  routines = sources.map(source => assemble.assemble(source, search.best_plan(source, reach)))
  fitted = fitting.fit(routines, reach, limits)
  checked = check_code(Program { reach, routines: fitted }, limits.stack)
  limits.refuse_too_many_slots(parsed, checked.needs)
  checked
}

fn check_code(take program: Program, stack: StackLimit?) -> Checked {
  checked = Checked.of(program) else panic("the planned code failed its check")
  if stack is some(height) and not checked.needs.all(needs => needs.stack.is_within(height)) {
    panic("the fitted code is too high")
  }

  checked
}

// Whether every function's figures are within the limits that were given.
pub spec fn keeps_within(checked: Checked, stack: Int?, slots: Int?) -> Bool {
  every needs in checked.needs {
    (if stack is some(limit) { needs.stack is :bounded(most) and most <= limit })
      and if slots is some(limit) { needs.slots is :bounded(most) and most <= limit }
  }
}
