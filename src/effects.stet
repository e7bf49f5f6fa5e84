// What working out an expression does, before or after it's shortened. Only claims use this.
import ./operators { ArithmeticError, Binary, fits }
import ./short { Form, Part }
import ./syntax { Condition, Expression, Link, Name }

// Any numbers for the variables, and for what each call returns. A Name has its offset, so two
// calls of one function needn't agree.
pub data World { variables: Map<Name, Int>, results: Map<Name, Int> }

// Whatever could stop a run, or keep it going forever.
pub spec type Event = called(Name, arguments: List<Int>) | failed(ArithmeticError, offset: Size)

// An operator that fails gives 0 here, and the work goes on. A real run ends at that event.
pub spec data Effect { number: Int, events: List<Event> }

pub spec fn effect(expression: Expression, world: World) -> Effect {
  claim fits(result.number)

  match expression {
    :number(number) => Effect { number, events: [] }
    :variable(name) => Effect { number: world.variables.get(name) else 0, events: [] }
    :call(name, arguments) => called(name, arguments.map(one => effect(one, world)), world)
    :unary(operator, offset, inner) => {
      operand = effect(inner, world)
      answered(operand.events, operator.exact(operand.number), offset)
    }
    :chain(first, links) => chained(effect(first, world), operations_of(links, world))
    :all_of(parts) => tested(effects_of(parts, world), stops_at: false)
    :any_of(parts) => tested(effects_of(parts, world), stops_at: true)
  }
}

pub spec fn called(name: Name, passed: [Effect], world: World) -> Effect {
  call = Event.called(name, passed.map(one => one.number))
  Effect {
    number: world.results.get(name) else 0,
    events: passed.flat_map(one => one.events) + [call],
  }
}

pub spec fn answered(events: [Event], exact: Int?, offset: Size) -> Effect {
  match exact {
    none => Effect { number: 0, events: events + [:failed(:division_by_zero, offset)] }
    some(number) if fits(number) => Effect { number, events }
    some(_) => Effect { number: 0, events: events + [:failed(:overflow, offset)] }
  }
}

pub spec data Operation { operator: Binary, offset: Size, right: Effect }

pub spec fn applied(left: Effect, operation: Operation) -> Effect {
  exact = operation.operator.exact(left.number, operation.right.number)
  answered(left.events + operation.right.events, exact, operation.offset)
}

pub spec fn chained(first: Effect, operations: [Operation]) -> Effect {
  claim if fits(first.number) { fits(result.number) }

  last = operations.last() else return first
  applied(chained(first, operations[..operations.size - 1]), last)
}

// The parts of an `and`, which stops at one that's false, or of an `or`.
pub spec fn tested(parts: [Effect], stops_at: Bool) -> Effect {
  claim result.number == 0 or result.number == 1

  last = parts.last() else return Effect { number: if stops_at { 0 } else { 1 }, events: [] }
  earlier = tested(parts[..parts.size - 1], stops_at)
  if (earlier.number != 0) == stops_at { return earlier }
  Effect { number: if last.number != 0 { 1 } else { 0 }, events: earlier.events + last.events }
}

pub spec fn operations_of(links: [Link], world: World) -> [Operation] {
  links.map(link => Operation {
    operator: link.operator,
    offset: link.offset,
    right: effect(link.operand, world),
  })
}

pub spec fn effects_of(parts: [Condition], world: World) -> [Effect] {
  parts.map(part => effect(part.expression, world))
}

// Short forms

pub spec fn short_effect(form: Form, world: World) -> Effect {
  claim fits(result.number)

  match form {
    :number(number) => Effect { number, events: [] }
    :variable(name) => Effect { number: world.variables.get(name) else 0, events: [] }
    :call(name, arguments) => called(name, arguments.map(one => short_effect(one, world)), world)
    :unary(operator, offset, inner) => {
      operand = short_effect(inner, world)
      answered(operand.events, operator.exact(operand.number), offset)
    }
    :chain(first, links) => chained(short_effect(first, world), short_operations(links, world))
    :logical(connective, parts) => tested(short_effects(parts, world), connective.stops_at)
    :among(before, value, after) => {
      middle = short_effect(value, world)
      events = events_of(before, world) + middle.events + events_of(after, world)
      Effect { number: middle.number, events }
    }
  }
}

pub spec fn events_of(forms: [Form], world: World) -> [Event] {
  forms.flat_map(form => short_effect(form, world).events)
}

pub spec fn short_operations(links: [short.Link], world: World) -> [Operation] {
  links.map(link => Operation {
    operator: link.operator,
    offset: link.offset,
    right: short_effect(link.operand, world),
  })
}

pub spec fn short_effects(parts: [Part], world: World) -> [Effect] {
  parts.map(part => short_effect(part.form, world))
}
