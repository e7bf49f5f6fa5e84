// What the planner is given: a function, what's known about its values, and the machine to fit.
import ./code { Reach }
import ./flow { Position, Step, Variable }
import ./liveness { Liveness }
import ./shuffle { Arrangement, Shuffle }
import ./staging { Staging }
import ./unread { Trimmed }

// The stack that a function has to fit. `callees` has how much of it each called function takes,
// counting its arguments.
pub data Room { height: Int, callees: Map<Size, Int> = Map() }

// All that stays the same from one plan of a function to the next.
pub data Problem {
  function: read flow.Function,
  reach: Reach,
  room: Room?,
  liveness: read Liveness,
  stagings: Map<Position, List<Staging>>,
}

pub fn Problem.new(trimmed: Trimmed, reach: Reach, take room: Room? = none) -> Problem {
  function = trimmed.function()
  liveness = trimmed.liveness
  Problem { function, reach, room, liveness, stagings: staging.stagings(function, liveness) }
}

fn Problem.max_height(self) -> Int { @room?.height else Int.max_value() }

// How many values may stay under the step's operands.
pub fn Problem.max_under(self, step: Step) -> Int {
  if step.action is :call(callee) and @room is some(room) {
    return room.height - (room.callees.get(callee) else panic("the room has each callee"))
  }

  @max_height() - step.operands.size
}

pub fn Problem.shuffle(self, take now: Arrangement) -> Shuffle {
  Shuffle { reach: @reach, max_height: @max_height(), now }
}

// A guess at how often a block runs: eight times for each loop that it's in, up to five of them.
pub fn Problem.weight(self, block: Size) -> Int {
  8.pow(min(@function.blocks[block].loop_depth, 5))
}

// Keeps just one place for each variable that's live at the start of the block.
pub fn Problem.narrowed(self, arrangement: Arrangement, block: Size) -> Arrangement {
  var on_stack = Set<Variable>(), narrow = copy arrangement
  for edit cell in narrow.stack {
    is_needed = cell.variable() is some(variable)
      and @liveness.is_live_into(block, variable)
      and on_stack.add(variable)
    if not is_needed { cell = :junk }
  }

  narrow.saved.retain(
    variable => @liveness.is_live_into(block, variable) and not on_stack.has(variable)
  )
  narrow
}
