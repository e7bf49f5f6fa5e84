// Finds where operands could be put in place ahead of time. In `a - b * c`, copying `a` to the top
// before the product is worked out saves swapping it underneath afterward.
import ./flow { Block, Operand, Position, Variable }
import ./liveness { Liveness }

// The first `count` operands of the step at `consumer` could be brought up here.
pub data Staging { consumer: Position, count: Size }

// Returns the stagings that could come before each step, with the outermost expression's first.
pub fn stagings(function: flow.Function, liveness: Liveness) -> Map<Position, List<Staging>> {
  var found = Map<Position, List<Staging>>()
  for index, block in function.blocks { add_stagings(edit found, index, block, liveness) }
  found
}

fn add_stagings(
  edit found: Map<Position, List<Staging>>,
  index: Size,
  block: Block,
  liveness: Liveness,
) {
  var starts = List<Size>()  // the first step of the expression that each step completes
  var written_at = Map<Variable, Size>()
  for at, step in block.steps {
    consumer = Position { block: index, step: at }
    last_uses = liveness.endings(consumer).last_uses

    // Walks back over the operands that the steps just above have worked out.
    var start = at, waits_from: Size? = none
    for count, operand in reverse step.operands {
      if operand is :variable(variable)
          and start > 0
          and block.steps[start - 1].targets == [variable]
          and last_uses.has(variable) {
        start = starts[start - 1]
        waits_from = start
      } else if waits_from.take() is some(early)
          and step.operands[..=count].all(waiting => is_ready(waiting, early, written_at)) {
        found.get_or_insert(Position { block: index, step: early }, [])
          .insert(0, Staging { consumer, count: count + 1 })
      }
    }

    starts.push(start)
    for target in step.targets { written_at[target] = at }
  }
}

// Whether the operand already has its latest value before this step.
fn is_ready(operand: Operand, step: Size, written_at: Map<Variable, Size>) -> Bool {
  not (operand is :variable(variable) and written_at.get(variable) is some(at) and at >= step)
}
