// Plans one step: the moves that it needs, and how it leaves the values arranged.
import ./assignments
import ./choices { Choices }
import ./code { Cell, holding }
import ./flow { Position, Step, Variable }
import ./liveness { Endings }
import ./operands
import ./plan { StepPlan, price }
import ./problem { Problem }
import ./shuffle { Arrangement, Shuffle }

type StepPlanner {
  problem: read Problem,
  choices: read Choices,
  position: Position,
  step: read Step,
  endings: read Endings,
}

pub fn plan_step(
  problem: Problem,
  choices: Choices,
  position: Position,
  take now: Arrangement,
) -> StepPlan {
  step = problem.function.blocks[position.block].steps[position.step]
  endings = problem.liveness.endings(position)
  StepPlanner { problem, choices, position, step, endings }.plan(problem.shuffle(now))
}

fn StepPlanner.plan(self, take shuffle: Shuffle) -> StepPlan {
  cells = @step.operands.map(operand => Cell.value(operand))
  if @choices.tweaks.has(:tidy) { shuffle.drop_junk() }
  @park(edit shuffle, cells)
  @stage(edit shuffle)
  match @step.action {
    :jump(_) => StepPlan { moves: shuffle.moves, after: shuffle.now }
    :finish => {
      shuffle.reshape(cells)
      StepPlan { moves: shuffle.moves, after: shuffle.now }
    }
    :assign => @assign(shuffle, cells)
    :binary(operator) if operator.mirrored() is not none => @compute_either_way(shuffle, cells)
    else => @compute(shuffle, cells)
  }
}

// Stores the parked variables that are within reach, unless they're about to be used.
fn StepPlanner.park(self, edit shuffle: Shuffle, cells: [Cell]) {
  while shuffle.now.stack[shuffle.floor()..].find_last_where(cell => {
    cell.variable() is some(variable)
      and @choices.tweaks.has(:park(variable))
      and not shuffle.now.saved.has(variable)
      and not cells.has(cell)
  }) is some(at) {
    shuffle.evict(shuffle.floor() + at)
  }
}

// Brings up the operands of later steps that are to be staged here. They stay as ordinary cells,
// which those steps will find in place.
fn StepPlanner.stage(self, edit shuffle: Shuffle) {
  stagings = @problem.stagings.get(@position) else return
  for early in stagings {
    max_under = shuffle.max_height - early.count
    if not @choices.tweaks.has(:stage(early)) or max_under < 0 { continue }
    consumer = @problem.function.blocks[@position.block].steps[early.consumer.step]
    cells = consumer.operands[..early.count].map(operand => Cell.value(operand))
    spent = @problem.liveness.endings(early.consumer).last_uses
    operands.bring_up(edit shuffle, cells, spent, variable => @wait(variable), max_under)
  }
}

fn StepPlanner.wait(self, variable: Variable) -> Int { @problem.liveness.wait(@position, variable) }

// Brings the operands to the top, and replaces them with the step's targets.
fn StepPlanner.compute(self, take shuffle: Shuffle, cells: [Cell]) -> StepPlan {
  spent: [Variable] = if @choices.tweaks.has(:keep(@position)) { [] } else { @endings.last_uses }
  max_under = @problem.max_under(@step)
  operands.bring_up(edit shuffle, cells, spent, variable => @wait(variable), max_under)

  var after = take shuffle.now
  after.stack.truncate(after.stack.size - cells.size)
  after.forget(@endings.last_uses)
  for target in @step.targets {
    after.stack.push(if @endings.unread.has(target) { :junk } else { holding(target) })
  }

  StepPlan { moves: shuffle.moves, after }
}

// Takes the two operands in the cheaper order, unless the choices ask for the other.
fn StepPlanner.compute_either_way(self, take shuffle: Shuffle, cells: [Cell]) -> StepPlan {
  straight = @compute(shuffle, cells)
  mirrored = @compute(shuffle, cells.reversed())
  is_cheaper = price(mirrored.moves) < price(straight.moves)
  if is_cheaper != @choices.tweaks.has(:reorder(@position)) {
    StepPlan { ..mirrored, is_mirrored: true }
  } else {
    straight
  }
}

// Renaming takes no moves, so it comes first. Otherwise an assignment is a step like any other,
// with all of its values on the stack at once. But a script may assign more values than a room
// holds, so a function that's being fitted to one takes them piecemeal.
fn StepPlanner.assign(self, take shuffle: Shuffle, cells: [Cell]) -> StepPlan {
  if assignments.can_rename(shuffle.now, @step, @endings) {
    assignments.rename(shuffle, @step, @endings)
  } else if @problem.room is none {
    @compute(shuffle, cells)
  } else {
    assignments.piecemeal(
      shuffle,
      @step,
      @endings,
      @problem.function.variable_names.size,
      variable => @problem.liveness.wait(@position.following(), variable),
    )
  }
}
