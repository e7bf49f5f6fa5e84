// Decides where each value is at each step of a function, and which moves get it there.
import ./assignments
import ./code { Cell, Move, Reach, holding }
import ./flow { Position, Role, Step, Variable }
import ./liveness { Liveness }
import ./operands
import ./shuffle { Arrangement, Shuffle }
import ./staging { Staging }

// How many of the paths into a join may propose its arrangement. Each proposal is priced on every
// path, so a long `else if` chain would take quadratic time if they all could.
const max_proposals = 4

// The moves come before the step. With `is_mirrored`, its two operands are in the other order.
// With `is_piecemeal`, the moves are done with some of its operands before they get to the others.
pub data StepPlan {
  moves: List<Move>,
  is_mirrored: Bool = false,
  is_piecemeal: Bool = false,
  after: Arrangement,
}

pub data BlockPlan { start: Arrangement, steps: List<StepPlan> = [] }

pub data Plan { blocks: List<BlockPlan> }

// The planner does what's cheapest at each step. A tweak makes it do something else, which may pay
// off later. Any set of tweaks gives a right plan.
pub type Tweak =
  | tidy               // drop all junk as soon as it can be reached
  | park(Variable)     // store it as soon as it can be reached
  | reorder(Position)  // take the operands in the other order
  | keep(Position)     // copy the operands even at their last use, so that nothing else moves
  | stage(Staging)     // bring operands up ahead of time

pub data Choices {
  tweaks: Set<Tweak> = Set(),
  loop_starts: Map<Size, Arrangement> = Map(),  // in place of the one that a loop is entered with
}

pub fn Choices.toggled(self, tweak: Tweak) -> Choices {
  var changed = copy self
  if not changed.tweaks.add(tweak) { _ = changed.tweaks.swap_remove(tweak) }
  changed
}

// The stack that a function has to fit. `callees` has how much of it each called function takes,
// counting its arguments.
pub data Room { height: Int, callees: Map<Size, Int> = Map() }

// All that stays the same from one plan of a function to the next.
pub data Problem {
  function: read flow.Function,
  reach: Reach,
  room: Room?,
  liveness: Liveness,
  stagings: Map<Position, List<Staging>>,
}

pub fn Problem.new(function: flow.Function, reach: Reach, take room: Room? = none) -> Problem {
  liveness = Liveness.of(function)
  Problem { function, reach, room, stagings: staging.stagings(function, liveness), liveness }
}

fn Problem.max_height(self) -> Int { @room?.height else Int.max_value() }

// How many values may stay under the step's operands.
fn Problem.max_under(self, step: Step) -> Int {
  if step.action is :call(callee) and @room is some(room) {
    return room.height - (room.callees.get(callee) else panic("the room has each callee"))
  }

  @max_height() - step.operands.size
}

fn Problem.shuffle(self, take now: Arrangement) -> Shuffle {
  Shuffle { reach: @reach, max_height: @max_height(), now }
}

type Planner {
  problem: read Problem,
  choices: read Choices,
  blocks: List<BlockPlan> = [],
  entrances: List<List<Size>>,  // the earlier blocks that lead to each block
}

pub fn Plan.of(problem: Problem, choices: Choices) -> Plan {
  function = problem.function
  var planner = Planner { problem, choices, entrances: List.filled(function.blocks.size, []) }
  for index in 0..function.blocks.size { planner.plan_block(index) }
  Plan { blocks: planner.blocks }
}

// An estimate of what the moves cost in one call.
pub fn Plan.cost(self, problem: Problem) -> Int {
  var total = 0
  for index, block in @blocks {
    total += block.steps.sum(step => price(step.moves)) * problem.weight(index)
  }

  total
}

fn Plan.has_move(self, is_wanted: fn(Move) -> Bool) -> Bool {
  @blocks.any(block => block.steps.any(step => step.moves.any(is_wanted)))
}

pub fn Plan.uses_memory(self) -> Bool { @has_move(move => move is :store(_)) }

pub fn Plan.is_within(self, reach: Reach) -> Bool { not @has_move(move => move.depth() > reach) }

// Going to memory costs more than a move on the stack.
fn price(moves: [Move]) -> Int {
  moves.sum(move => if move is :load(_) | :store(_) { 3 } else { 1 })
}

// A guess at how often a block runs: eight times for each loop that it's in, up to five of them.
pub fn Problem.weight(self, block: Size) -> Int {
  8.pow(min(@function.blocks[block].loop_depth, 5))
}

fn Planner.plan_block(edit self, index: Size) {
  block = @problem.function.blocks[index]
  var now = @enter(index)
  @blocks.push(BlockPlan { start: now })
  for at, step in block.steps {
    planned = @plan_step(now, Position { block: index, step: at }, step)
    now = planned.after
    @blocks[index].steps.push(planned)
  }

  for successor in block.successors() {
    if successor > index {
      @entrances[successor].push(index)
    } else {
      @connect(index, successor, @blocks[successor].start)
    }
  }
}

// Paths between blocks

// Decides how the values are arranged at the start of a block, and makes the paths so far agree.
fn Planner.enter(edit self, block: Size) -> Arrangement {
  function = @problem.function
  if block == 0 {
    parameters = List.filled_by(function.parameter_count, variable => holding(variable))
    return @problem.narrowed(Arrangement { stack: parameters }, block)
  }

  entrances = copy @entrances[block]
  start = if function.blocks[block].role is :loop_test {
    @choices.loop_starts.get(block) else @without_junk(@arrival(entrances[0], block))
  } else if entrances is [only] {
    return @arrival(only, block)
  } else {
    @cheapest_meeting(block)
  }

  for entrance in entrances { @connect(entrance, block, start) }
  start
}

fn Planner.cheapest_meeting(self, block: Size) -> Arrangement {
  entrances = @entrances[block]
  var proposals = List<Arrangement>()
  for entrance in entrances.first_items(max_proposals) {
    arrival = @arrival(entrance, block)
    proposals.push_unique(@without_junk(arrival))
    proposals.push_unique(arrival)
  }

  cheapest = proposals.min_by(proposal => {
    shuffling =
      entrances.sum(from => price(@crossing(from, block, proposal)) * @problem.weight(from))

    // Junk that's kept has to be dropped on whichever path was taken.
    junk = proposal.stack.count(cell => cell is :junk)
    shuffling + junk * entrances.sum(from => @problem.weight(from))
  })

  cheapest else panic("a join has entrances")
}

// How the values that `to` needs are arranged at the end of `from`.
fn Planner.arrival(self, from: Size, to: Size) -> Arrangement {
  steps = @blocks[from].steps
  @problem.narrowed(steps[steps.size - 1].after, to)
}

fn Planner.crossing(self, from: Size, to: Size, start: Arrangement) -> List<Move> {
  var shuffle = @problem.shuffle(@arrival(from, to))
  shuffle.reshape(start.stack)
  shuffle.moves
}

// Adds the moves that the jump at the end of `from` needs.
fn Planner.connect(edit self, from: Size, to: Size, start: Arrangement) {
  moves = @crossing(from, to, start)
  edit steps = @blocks[from].steps
  steps[steps.size - 1].moves.append(moves)
}

fn Planner.without_junk(self, take arrangement: Arrangement) -> Arrangement {
  var shuffle = @problem.shuffle(arrangement)
  shuffle.drop_junk()
  shuffle.now
}

// Keeps just one place for each variable that's live at the start of the block.
pub fn Problem.narrowed(self, arrangement: Arrangement, block: Size) -> Arrangement {
  var on_stack = Set<Variable>(), narrow = copy arrangement
  for edit cell in narrow.stack {
    is_needed = cell.variable() is some(variable)
      and @liveness.is_live_into(block, variable)
      and on_stack.add(variable)
    if not is_needed { cell = :junk }
  }

  narrow.saved.retain(
    variable => @liveness.is_live_into(block, variable) and not on_stack.has(variable)
  )
  narrow
}

// Steps

fn Planner.plan_step(self, take now: Arrangement, position: Position, step: Step) -> StepPlan {
  var shuffle = @problem.shuffle(now)
  cells = step.operands.map(operand => Cell.value(operand))
  if @choices.tweaks.has(:tidy) { shuffle.drop_junk() }
  @park(edit shuffle, cells)
  @stage(edit shuffle, position)
  match step.action {
    :jump(_) => StepPlan { moves: shuffle.moves, after: shuffle.now }
    :finish => {
      shuffle.reshape(cells)
      StepPlan { moves: shuffle.moves, after: shuffle.now }
    }
    :assign if @can_rename(shuffle.now, position, step) => @rename(shuffle, position, step)
    :assign if @problem.room is not none => @assign_piecemeal(shuffle, position, step)
    :binary(operator) if operator.mirrored() is not none => {
      straight = @compute(shuffle, cells, position, step)
      mirrored = @compute(shuffle, cells.reversed(), position, step)
      is_cheaper = price(mirrored.moves) < price(straight.moves)
      if is_cheaper != @choices.tweaks.has(:reorder(position)) {
        StepPlan { ..mirrored, is_mirrored: true }
      } else {
        straight
      }
    }
    else => @compute(shuffle, cells, position, step)
  }
}

// Stores the parked variables that are within reach, unless they're about to be used.
fn Planner.park(self, edit shuffle: Shuffle, cells: [Cell]) {
  while shuffle.now.stack[shuffle.floor()..].find_last_where(cell => {
    cell.variable() is some(variable)
      and @choices.tweaks.has(:park(variable))
      and not shuffle.now.saved.has(variable)
      and not cells.has(cell)
  }) is some(at) {
    shuffle.evict(shuffle.floor() + at)
  }
}

// Brings up the operands of later steps that are to be staged here. They stay as ordinary cells,
// which those steps will find in place.
fn Planner.stage(self, edit shuffle: Shuffle, position: Position) {
  liveness = @problem.liveness
  stagings = @problem.stagings.get(position) else return
  for early in stagings {
    max_under = shuffle.max_height - early.count
    if not @choices.tweaks.has(:stage(early)) or max_under < 0 { continue }
    consumer = @problem.function.blocks[position.block].steps[early.consumer.step]
    cells = consumer.operands[..early.count].map(operand => Cell.value(operand))
    spent = liveness.endings(early.consumer).last_uses
    operands.bring_up(
      edit shuffle,
      cells,
      spent,
      variable => liveness.wait(position, variable),
      max_under,
    )
  }
}

// Brings the operands to the top, and replaces them with the step's targets.
fn Planner.compute(
  self,
  take shuffle: Shuffle,
  cells: [Cell],
  position: Position,
  step: Step,
) -> StepPlan {
  liveness = @problem.liveness
  endings = liveness.endings(position)
  spent: [Variable] = if @choices.tweaks.has(:keep(position)) { [] } else { endings.last_uses }
  max_under = @problem.max_under(step)
  operands.bring_up(
    edit shuffle,
    cells,
    spent,
    variable => liveness.wait(position, variable),
    max_under,
  )

  var after = take shuffle.now
  after.stack.truncate(after.stack.size - cells.size)
  after.forget(endings.last_uses)
  for target in step.targets {
    after.stack.push(if endings.unused.has(target) { :junk } else { holding(target) })
  }

  StepPlan { moves: shuffle.moves, after }
}

// An assignment needs no moves if each of its values is on the stack and is used for the last time.
fn Planner.can_rename(self, now: Arrangement, position: Position, step: Step) -> Bool {
  last_uses = @problem.liveness.endings(position).last_uses
  last_uses.size == step.operands.size
    and last_uses.all(variable => now.stack.has(holding(variable)))
}

fn Planner.rename(self, take shuffle: Shuffle, position: Position, step: Step) -> StepPlan {
  endings = @problem.liveness.endings(position)
  places = step.operands.map(operand => {
    shuffle.now.stack.find(:value(operand)) else panic("`can_rename` found it")
  })

  var after = take shuffle.now
  after.forget(endings.last_uses)
  for index, target in step.targets {
    if not endings.unused.has(target) { after.stack[places[index]] = holding(target) }
  }

  StepPlan { moves: shuffle.moves, after }
}

fn Planner.assign_piecemeal(
  self,
  take shuffle: Shuffle,
  position: Position,
  step: Step,
) -> StepPlan {
  liveness = @problem.liveness
  assignments.assign(
    edit shuffle,
    step,
    liveness.endings(position),
    @problem.function.variable_names.size,
    variable => liveness.wait(position.following(), variable),
  )

  StepPlan { moves: shuffle.moves, is_piecemeal: true, after: shuffle.now }
}
