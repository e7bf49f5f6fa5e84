// What a program's source steps mean, with named variables and no stack. Only claims use this.
import ./code { Routine }
import ./flow { Operand, Position, Step, Variable }
import ./operators { ArithmeticError, fits }

// A call's variables, as the history of what was assigned to them.
pub spec type Values =
  | arguments(List<Int>)
  | assigned(targets: List<Variable>, numbers: List<Int>, earlier: Values)

pub spec fn value_of(values: Values, variable: Variable) -> Int {
  match values {
    :arguments(numbers) => numbers.get(variable) else 0
    :assigned(targets, numbers, earlier) => if targets.find(variable) is some(index) {
      numbers.get(index) else 0
    } else {
      value_of(earlier, variable)
    }
  }
}

pub spec fn number_of(values: Values, operand: Operand) -> Int {
  match operand {
    :variable(variable) => value_of(values, variable)
    :number(number) => number
  }
}

pub spec fn numbers_of(values: Values, operands: [Operand]) -> [Int] {
  operands.map(operand => number_of(values, operand))
}

// A call that's in progress. `next` is none if all it will ever do is jump.
pub spec data Call { function: Size, next: Position?, values: Values }

// A call that will go on once its callee's results are assigned to the targets.
pub spec data Caller { call: Call, targets: List<Variable> }

pub spec data Calls { running: Call, callers: List<Caller> }

pub spec type State = going(Calls) | returned(List<Int>) | failed(ArithmeticError) | stuck

pub spec fn called(routines: [Routine], function: Size, arguments: [Int]) -> Call {
  next = if routines.get(function) is some(routine) {
    routine.source.skip_jumps(Position { block: 0 })
  } else {
    none
  }

  Call { function, next, values: :arguments(arguments) }
}

pub spec fn resumed(caller: Caller, numbers: [Int]) -> Call {
  Call { ..caller.call, values: :assigned(caller.targets, numbers, caller.call.values) }
}

// Does the running call's next step.
pub spec fn advance(routines: [Routine], calls: Calls) -> State {
  routine = routines.get(calls.running.function) else return :stuck
  position = calls.running.next else return :stuck
  step = routine.source.step_at(position) else return :stuck
  numbers = numbers_of(calls.running.values, step.operands)
  below = Position { block: position.block, step: position.step + 1 }
  onward = Call { ..calls.running, next: routine.source.skip_jumps(below) }
  waiting = Caller { call: onward, targets: step.targets }
  match step.action {
    :assign => :going(Calls { ..calls, running: resumed(waiting, numbers) })
    :unary(operator) if numbers.size == 1 => computed(calls, waiting, operator.exact(numbers[0]))
    :binary(operator) if numbers.size == 2 =>
      computed(calls, waiting, operator.exact(numbers[0], numbers[1]))
    :call(function) => :going(Calls {
      running: called(routines, function, numbers),
      callers: calls.callers + [waiting],
    })
    :branch(yes, no) if numbers.size == 1 => {
      next = routine.source.skip_jumps(Position { block: if numbers[0] != 0 { yes } else { no } })
      :going(Calls { ..calls, running: Call { ..calls.running, next } })
    }
    :finish => {
      caller = calls.callers.last() else return :returned(numbers)
      :going(Calls {
        running: resumed(caller, numbers),
        callers: calls.callers[..calls.callers.size - 1],
      })
    }
    else => :stuck
  }
}

pub spec fn computed(calls: Calls, waiting: Caller, exact: Int?) -> State {
  answer = exact else return :failed(:division_by_zero)
  if not fits(answer) { return :failed(:overflow) }
  :going(Calls { ..calls, running: resumed(waiting, [answer]) })
}

pub spec data Steps { count: Int }

// Where the source has got to after some steps. Once it has returned or failed, it stays that way.
pub spec fn after(routines: [Routine], start: Calls, count: Int) -> State {
  if count <= 0 { return :going(start) }
  before = after(routines, start, count - 1)
  if before is :going(calls) { advance(routines, calls) } else { before }
}

// Whether the source, from this start, gets to this state.
pub spec fn reaches(routines: [Routine], start: Calls, state: State) -> Bool {
  any steps: Steps { after(routines, start, steps.count) == state }
}

// Whether more than this many calls are in progress, counting the running one.
pub spec fn has_more_calls(state: State, limit: Int) -> Bool {
  state is :going(calls) and calls.callers.size + 1 > limit
}

// Whether the source, from this start, ever has more than this many calls in progress.
pub spec fn nests_deeper(routines: [Routine], start: Calls, limit: Int) -> Bool {
  any steps: Steps { has_more_calls(after(routines, start, steps.count), limit) }
}
