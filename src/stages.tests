// Takes a script as far through the compiler as a test needs.
import scan { LineIndex }
import ./check { Checked }
import ./code { Instruction, Move, Reach }
import ./compiler
import ./flow
import ./limits { Limits }
import ./listing
import ./lower
import ./machine
import ./parser
import ./plan { Plan }

pub fn lowered(script: Str) -> List<flow.Function> { lower.lower(parser.parse(script)) }

// The moves in each block.
pub fn moves_in(plan: Plan) -> List<List<Move>> {
  plan.blocks.map(block => block.steps.flat_map(step => step.moves))
}

// The code for the script's first function.
pub fn instructions(
  script: Str,
  reach: Reach = 4,
  limits: Limits = Limits {},
) -> List<Instruction> {
  compiler.compile(script, reach, limits).program.routines[0].lines.map(line => line.instruction)
}

pub fn listing_of(checked: Checked, script: Str) -> Text {
  lines = LineIndex.new(script)
  List.filled_by(checked.program.routines.size, at => listing.list(checked, at, lines)).join("\n")
}

// Runs the script's first function.
pub fn run(script: Str, arguments: [Int], reach: Reach) -> List<Int> {
  machine.run(compiler.compile(script, reach), 0, arguments, 1000, (_, _, _) => {})
}
