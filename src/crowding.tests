// Counts the values that a function has at once, as the rule on memory does.
import ./flow { Position, Variable }

// Whether some path from `start` reads the variable before it writes it. This shares nothing with
// the planner's own liveness.
fn will_be_read(function: flow.Function, start: Position, variable: Variable) -> Bool {
  var seen = Set<Position>(), to_visit: List<Position> = [start]
  while to_visit.pop() is some(position) {
    if not seen.add(position) { continue }
    step = function.blocks[position.block].steps[position.step]
    if step.operands.has(:variable(variable)) { return true }
    if not step.targets.has(variable) { to_visit.append(positions_after(step, position)) }
  }

  false
}

fn positions_after(step: flow.Step, position: Position) -> List<Position> {
  match step.action {
    :jump(block) => [Position { block }]
    :branch(yes, no) => [Position { block: yes }, Position { block: no }]
    :finish => []
    else => [position.following()]
  }
}

// The most values that the function has at once: its arguments, or else a step's operands or
// results along with the variables that are waiting for a later step. `callees` may say that a call
// to a function takes more than that.
pub fn most_at_once(function: flow.Function, callees: [Int] = []) -> Int {
  variables = List.filled_by(function.variable_names.size, variable => Variable(variable))
  var most = function.parameter_count
  for block in 0..function.blocks.size {
    for at, step in function.blocks[block].steps {
      onward = positions_after(step, Position { block, step: at })
      waiting = variables.count(variable => {
        not step.targets.has(variable)
          and onward.any(next => will_be_read(function, next, variable))
      })

      most = max(most, waiting + max(step.operands.size, step.targets.size))
      if step.action is :call(callee) and callees.get(callee) is some(taken) {
        most = max(most, waiting + taken)
      }
    }
  }

  most
}
