// Hides from the planner the parts of assignments whose variables aren't read afterward, so that no
// value is kept or moved for them. The code is still checked against the steps as they were.
import ./code { UnreadTargets }
import ./flow { Block, Operand, Position, Step, Variable }
import ./liveness { Liveness }
import ./plan { Plan, StepPlan }

// A function as the planner sees it. None of its assignments is to an unread variable of the
// script's. One may still give an `and` or an `or` its 1 or 0, though that's then multiplied by 0.
pub type Trimmed { source: read flow.Function, cuts: Cuts?, pub readonly liveness: Liveness }

// What's left of a function, and what was cut at each of its original positions.
type Cuts {
  rest: flow.Function,
  unread: UnreadTargets = Map(),
  removed: Set<Position> = Set(),  // the assignments of which nothing is left
}

pub fn Trimmed.function(self) -> read flow.Function {
  if @cuts is some(cuts) { cuts.rest } else { @source }
}

// A function is left as it is if some step reads each variable that it assigns, even if a loop only
// passes them among themselves. What's trimmed from any other goes by the stricter test of being
// needed, since cutting one assignment can leave an earlier one unread.
pub fn Trimmed.of(source: flow.Function) -> Trimmed {
  liveness = Liveness.of(source)
  if not has_unread_assignment(source, liveness) { return Trimmed { source, cuts: none, liveness } }
  cuts = Cuts.of(source)
  Trimmed { source, liveness: Liveness.of(cuts.rest), cuts }
}

fn has_unread_assignment(function: flow.Function, liveness: Liveness) -> Bool {
  for index, block in function.blocks {
    for at in 0..block.steps.size {
      unread = liveness.endings(Position { block: index, step: at }).unread
      if unread.any(target => function.declared.has(target)) { return true }
    }
  }

  false
}

// Turns a plan for the trimmed function into one for the original.
pub fn Trimmed.restored(self, take plan: Plan) -> Plan {
  cuts = @cuts else return plan
  plan.unread = cuts.unread
  for index, edit block in plan.blocks {
    for planned in replace(edit block.steps, []) {
      while cuts.removed.has(Position { block: index, step: block.steps.size }) {
        block.steps.push(StepPlan { moves: [], after: block.end() })
      }

      block.steps.push(planned)
    }
  }

  plan
}

fn Cuts.of(source: flow.Function) -> Cuts {
  needed_into = needed_into_blocks(source)
  var cuts = Cuts { rest: source }
  for index, block in source.blocks {
    var needed = needed_after(block, needed_into), steps = List<Step>()
    for at, step in reverse block.steps {
      position = Position { block: index, step: at }
      if step.action is not :assign {
        steps.push(step)
      } else if cuts.trim(step, position, needed, source.declared) is some(rest) {
        steps.push(rest)
      }

      step_back(edit needed, step)
    }

    steps.reverse()
    cuts.rest.blocks[index].steps = steps
  }

  cuts
}

// Returns what's left of an assignment, unless that changes nothing.
fn Cuts.trim(
  edit self,
  assignment: Step,
  position: Position,
  needed: Needed,
  declared: Set<Variable>,
) -> Step? {
  var rest = Step { ..assignment, operands: [], targets: [] }
  for at, target in assignment.targets {
    if needed.has(target) {
      rest.operands.push(assignment.operands[at])
      rest.targets.push(target)
    } else if declared.has(target) {
      @unread.get_or_insert(position, []).push(target)
    }
  }

  if rest.operands != rest.targets.map(target => Operand.variable(target)) { return rest }
  @removed.add(position)
  none
}

// The variables whose values can still get to an operator, a call, a test or a return, directly or
// by way of assignments.
type Needed = Set<Variable>

fn needed_into_blocks(function: flow.Function) -> List<Needed> {
  var needed_into = List.filled(function.blocks.size, Needed())

  // Each pass can only add variables, so this settles.
  var is_settled = false
  while not is_settled {
    is_settled = true
    for index, block in reverse function.blocks {
      var needed = needed_after(block, needed_into)
      for step in reverse block.steps { step_back(edit needed, step) }
      if needed.size > needed_into[index].size {
        needed_into[index] = needed
        is_settled = false
      }
    }
  }

  needed_into
}

fn needed_after(block: Block, needed_into: [Needed]) -> Needed {
  var needed = Needed()
  for successor in block.successors() { needed.add_all(needed_into[successor]) }
  needed
}

// Turns what's needed after the step into what's needed before it.
fn step_back(edit needed: Needed, step: Step) {
  var read = List<Variable>()
  for at, operand in step.operands {
    :variable(variable) = operand else continue
    if step.action is not :assign or needed.has(step.targets[at]) { read.push(variable) }
  }

  for target in step.targets { _ = needed.swap_remove(target) }
  needed.extend(read)
}
