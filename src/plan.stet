// Where each value is at each step of a function, which moves get it there, and what they cost.
import ./code { Move, Reach, UnreadTargets }
import ./flow { Variable }
import ./problem { Problem }
import ./shuffle { Arrangement }

// The moves come before the step. With `is_mirrored`, its two operands are in the other order.
// A variable keeps its slot until the step is over, unless `frees` gives it up at one of the moves.
pub data StepPlan {
  moves: List<Move>,
  is_mirrored: Bool = false,
  frees: Map<Variable, Size> = Map(),
  after: Arrangement,
}

pub fn StepPlan.has_freed(self, variable: Variable, move: Size) -> Bool {
  @frees.get(variable) is some(first) and first <= move
}

pub data BlockPlan { start: Arrangement, steps: List<StepPlan> = [] }

// How the values are arranged after the steps that have been planned so far.
pub fn BlockPlan.end(self) -> read Arrangement {
  if @steps.is_empty() { @start } else { @steps[@steps.size - 1].after }
}

pub data Plan { blocks: List<BlockPlan>, unread: UnreadTargets = Map() }

// An estimate of what the moves cost in one call.
pub fn Plan.cost(self, problem: Problem) -> Int {
  var total = 0
  for index, block in @blocks {
    total += block.steps.sum(step => price(step.moves)) * problem.weight(index)
  }

  total
}

fn Plan.has_move(self, is_wanted: fn(Move) -> Bool) -> Bool {
  @blocks.any(block => block.steps.any(step => step.moves.any(is_wanted)))
}

pub fn Plan.uses_memory(self) -> Bool { @has_move(move => move is :store(_)) }

pub fn Plan.is_within(self, reach: Reach) -> Bool { not @has_move(move => move.depth() > reach) }

// Going to memory costs more than a move on the stack.
pub fn price(moves: [Move]) -> Int {
  moves.sum(move => if move is :load(_) | :store(_) { 3 } else { 1 })
}
