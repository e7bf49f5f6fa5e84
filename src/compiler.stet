// Takes a script through each stage, from its text to checked stack code.
import ./assemble
import ./check { Checked }
import ./code { Program, Reach }
import ./lower
import ./parser
import ./plan { Problem }
import ./search

pub fn compile(script: Str, reach: Reach) -> Checked {
  claim if succeeds { result.program.reach == reach }

  routines = lower.lower(parser.parse(script)).map(function => {
    problem = Problem(function, reach)
    assemble.assemble(function, search.best_plan(problem))
  })

  Checked.of(Program { reach, routines }) else panic("the planned code failed its check")
}
