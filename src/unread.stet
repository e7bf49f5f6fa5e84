// Hides from the planner the parts of assignments whose variables aren't read afterward, so that no
// value is kept or moved for them. The code is still checked against the steps as they were.
import ./flow { Operand, Position, Step, Variable }
import ./liveness { Liveness }
import ./plan { Plan, StepPlan }

// `removed` has the original positions of the assignments of which nothing is left.
pub type Trimmed { pub readonly function: flow.Function, removed: Set<Position> }

// Returns none if the script reads each variable that it assigns, even if only in another
// assignment.
pub fn Trimmed.of(source: flow.Function, liveness: Liveness) -> Trimmed? {
  if not has_unread_assignment(source, liveness) { return none }

  needed = Liveness.of(source, skips_unread: true)
  var trimmed = Trimmed { function: source, removed: Set() }
  for index, block in source.blocks {
    var steps = List<Step>()
    for at, step in block.steps {
      position = Position { block: index, step: at }
      if without(step, needed.endings(position).unused) is some(rest) {
        steps.push(rest)
      } else {
        trimmed.removed.add(position)
      }
    }

    trimmed.function.blocks[index].steps = steps
  }

  trimmed
}

fn has_unread_assignment(function: flow.Function, liveness: Liveness) -> Bool {
  for index, block in function.blocks {
    for at in 0..block.steps.size {
      unused = liveness.endings(Position { block: index, step: at }).unused
      if unused.any(target => function.declared.has(target)) { return true }
    }
  }

  false
}

// Returns none if what's left of an assignment changes nothing. Any other step stays whole.
fn without(step: Step, unread: [Variable]) -> Step? {
  if step.action is not :assign { return step }
  var rest = Step { ..step, operands: [], targets: [] }
  for at, target in step.targets {
    if unread.has(target) { continue }
    rest.operands.push(step.operands[at])
    rest.targets.push(target)
  }

  if rest.operands == rest.targets.map(target => Operand.variable(target)) { none } else { rest }
}

// Turns a plan for the trimmed function into one for the original.
pub fn Trimmed.restored(self, take plan: Plan) -> Plan {
  for index, edit block in plan.blocks {
    for planned in replace(edit block.steps, []) {
      while @removed.has(Position { block: index, step: block.steps.size }) {
        now = block.steps.last()?.after else block.start
        block.steps.push(StepPlan { moves: [], after: now })
      }

      block.steps.push(planned)
    }
  }

  plan
}
