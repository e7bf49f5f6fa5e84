// Plans a function block by block, and makes all the paths into a block agree on its arrangement.
import ./choices { Choices }
import ./code { Move, holding }
import ./flow { Position }
import ./plan { BlockPlan, Plan, price }
import ./problem { Problem }
import ./shuffle { Arrangement }
import ./step_planner

// How many of the paths into a join may propose its arrangement. Each proposal is priced on every
// path, so a long `else if` chain would take quadratic time if they all could.
const max_proposals = 4

type Planner {
  problem: read Problem,
  choices: read Choices,
  blocks: List<BlockPlan> = [],
  entrances: List<List<Size>>,  // the earlier blocks that lead to each block
}

pub fn plan_for(problem: Problem, choices: Choices) -> Plan {
  function = problem.function
  var planner = Planner { problem, choices, entrances: List.filled(function.blocks.size, []) }
  for index in 0..function.blocks.size { planner.plan_block(index) }
  Plan { blocks: planner.blocks }
}

fn Planner.plan_block(edit self, index: Size) {
  block = @problem.function.blocks[index]
  var planned = BlockPlan { start: @enter(index) }
  for at in 0..block.steps.size {
    position = Position { block: index, step: at }
    planned.steps.push(step_planner.plan_step(@problem, @choices, position, planned.end()))
  }

  @blocks.push(planned)
  for successor in block.successors() {
    if successor > index {
      @entrances[successor].push(index)
    } else {
      @connect(index, successor, @blocks[successor].start)
    }
  }
}

// Paths between blocks

// Decides how the values are arranged at the start of a block, and makes the paths so far agree.
fn Planner.enter(edit self, block: Size) -> Arrangement {
  function = @problem.function
  if block == 0 {
    parameters = List.filled_by(function.parameter_count, variable => holding(variable))
    return @problem.narrowed(Arrangement { stack: parameters }, block)
  }

  entrances = copy @entrances[block]
  start = if function.blocks[block].role is :loop_test {
    @choices.loop_starts.get(block) else @without_junk(@arrival(entrances[0], block))
  } else if entrances is [only] {
    return @arrival(only, block)
  } else {
    @cheapest_meeting(block)
  }

  for entrance in entrances { @connect(entrance, block, start) }
  start
}

fn Planner.cheapest_meeting(self, block: Size) -> Arrangement {
  entrances = @entrances[block]
  var proposals = List<Arrangement>()
  for entrance in entrances.first_items(max_proposals) {
    arrival = @arrival(entrance, block)
    proposals.push_unique(@without_junk(arrival))
    proposals.push_unique(arrival)
  }

  cheapest = proposals.min_by(proposal => {
    shuffling =
      entrances.sum(from => price(@crossing(from, block, proposal)) * @problem.weight(from))

    // Junk that's kept has to be dropped on whichever path was taken.
    junk = proposal.stack.count(cell => cell is :junk)
    shuffling + junk * entrances.sum(from => @problem.weight(from))
  })

  cheapest else panic("a join has entrances")
}

// How the values that `to` needs are arranged at the end of `from`.
fn Planner.arrival(self, from: Size, to: Size) -> Arrangement {
  @problem.narrowed(@blocks[from].end(), to)
}

fn Planner.crossing(self, from: Size, to: Size, start: Arrangement) -> List<Move> {
  var shuffle = @problem.shuffle(@arrival(from, to))
  shuffle.reshape(start.stack)
  shuffle.moves
}

// Adds the moves that the jump at the end of `from` needs.
fn Planner.connect(edit self, from: Size, to: Size, start: Arrangement) {
  moves = @crossing(from, to, start)
  edit steps = @blocks[from].steps
  steps[steps.size - 1].moves.append(moves)
}

fn Planner.without_junk(self, take arrangement: Arrangement) -> Arrangement {
  var shuffle = @problem.shuffle(arrangement)
  shuffle.drop_junk()
  shuffle.now
}
