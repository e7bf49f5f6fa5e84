// Works out the parts of an expression that are already known, so that the terminal needn't.
// Whatever could stop a run stays, in its order: `1 / 0`, and the division in `a / b * 0`.
import ./effects {
  Effect, Operation, World, applied, answered, chained, effect, effects_of, events_of,
  operations_of, short_effect, short_effects, short_operations, tested,
}
import ./operators { Binary, Unary, fits }
import ./short { Connective, Form, Link, Part }
import ./syntax { Condition, Expression }

// A short form that's being built. `before` and `after` are only worked out since they could stop
// the run, so they don't keep `value` from counting as a number.
data Draft { before: List<Form> = [], value: Form, after: List<Form> = [] }

spec fn Draft.effect(self, world: World) -> Effect {
  Effect {
    number: short_effect(@value, world).number,
    events: events_of(@before, world)
      + short_effect(@value, world).events
      + events_of(@after, world),
  }
}

pub fn shortened(expression: Expression) -> Form {
  // It gives the same number, with the same calls and errors in the same order.
  claim every world: World { short_effect(result, world) == effect(expression, world) }

  Draft.of(expression).whole()
}

pub fn all(expressions: [Expression]) -> List<Form> {
  claim every world: World {
    result.map(form => short_effect(form, world)) == expressions.map(long => effect(long, world))
  }

  expressions.map(expression => shortened(expression))
}

fn Draft.of(expression: Expression) -> Draft {
  claim every world: World { result.effect(world) == effect(expression, world) }

  match expression {
    :number(number) => Draft { value: :number(number) }
    :variable(name) => Draft { value: :variable(name) }
    :call(name, arguments) => Draft { value: :call(name, all(arguments)) }
    :unary(operator, offset, inner) => Draft.of(inner).under(operator, offset)
    :chain(first, links) => {
      var left = Draft.of(first)
      for at, link in links {
        invariant every world: World {
          left.effect(world) == chained(effect(first, world), operations_of(links[..at], world))
        }

        left = left.joined(link.operator, link.offset, Draft.of(link.operand))
      }

      left
    }
    :all_of(parts) => Draft.of_parts(:all_of, parts)
    :any_of(parts) => Draft.of_parts(:any_of, parts)
  }
}

fn Draft.whole(take self) -> Form {
  claim every world: World { short_effect(result, world) == (old self).effect(world) }

  if @before.is_empty() and @after.is_empty() { @value } else { :among(@before, @value, @after) }
}

// The number that a short form counts as, if any.
fn known(form: Form) -> Int? {
  claim if result is some(number) {
    every world: World { short_effect(form, world).number == number }
  }

  match form {
    :number(number) | :among(_, :number(number), _) => number
    else => none
  }
}

fn Draft.under(take self, operator: Unary, offset: Size) -> Draft {
  claim every world: World {
    operand = (old self).effect(world)
    result.effect(world) == answered(operand.events, operator.exact(operand.number), offset)
  }

  if @value is :number(number) and (operator.apply(number) catch _ { none }) is some(answer) {
    return Draft { ..self, value: :number(answer) }
  }

  Draft { value: :unary(operator, offset, @whole()) }
}

// What can stand in for an operator's answer.
type Shortcut = number(Int) | left | right

// An operand is none unless it counts as a number.
fn shortcut(operator: Binary, left: Int?, right: Int?) -> Shortcut? {
  claim every first: Int, second: Int {
    if (left else first) == first and (right else second) == second and result is some(found) {
      operator.exact(first, second) == match found {
        :number(number) => number
        :left => first
        :right => second
      }
    }
  }

  match (left, operator, right) {
    (some(first), _, some(second)) => :number(operator.apply(first, second) catch _ { return none })
    (_, :multiply, some(0)) | (some(0), :multiply, _) => :number(0)
    (_, :add | :subtract, some(0)) | (_, :multiply | :divide, some(1)) => :left
    (some(0), :add, _) | (some(1), :multiply, _) => :right
    else => none
  }
}

// However long a chain is, its short form stays flat, and each operator only adds to its lists.
fn Draft.joined(take self, operator: Binary, offset: Size, take right: Draft) -> Draft {
  claim every world: World {
    operation = Operation { operator, offset, right: (old right).effect(world) }
    result.effect(world) == applied((old self).effect(world), operation)
  }

  match shortcut(operator, known(@value), known(right.value)) {
    some(:number(number)) => Draft { before: @risks() + right.risks(), value: :number(number) }
    some(:left) => Draft { before: @before, value: @value, after: @after + right.risks() }
    some(:right) => Draft {
      before: @risks() + right.before,
      value: right.value,
      after: right.after,
    }
    none => {
      operand = Draft { before: @after + right.before, value: right.value, after: right.after }
      link = Link { operator, offset, operand: operand.whole() }
      Draft { before: @before, value: extended(@value, link) }
    }
  }
}

fn extended(take left: Form, take link: Link) -> Form {
  claim every world: World {
    short_effect(result, world)
      == applied(short_effect(old left, world), short_operations([old link], world)[0])
  }

  match take left {
    :chain(first, links) => :chain(first, links + [link])
    other => :chain(other, [link])
  }
}

// `and` and `or` group from the left, so only the numbers at the start are merged.
fn Draft.of_parts(connective: Connective, parts: [Condition]) -> Draft {
  require parts.size >= 2
  claim every world: World {
    result.effect(world) == tested(effects_of(parts, world), connective.stops_at)
  }

  stops_at = connective.stops_at
  var left = Draft.of(parts[0].expression), rest = List<Part>()
  for at in 1..parts.size {
    invariant every world: World {
      tested([left.effect(world)] + short_effects(rest, world), stops_at)
        == tested(effects_of(parts[..at], world), stops_at)
    }

    invariant at == 1 or not rest.is_empty() or left.value is :number(0 | 1)

    part = parts[at]
    right = Draft.of(part.expression)
    if rest.is_empty() and known(left.value) is some(first) and known(right.value) is some(second) {
      left = if (first != 0) == stops_at {
        Draft { before: left.risks(), value: truth(first) }
      } else {
        Draft { before: left.risks() + right.risks(), value: truth(second) }
      }
    } else {
      rest.push(Part { offset: part.offset, form: right.whole() })
    }
  }

  if rest.is_empty() { return left }
  rest.insert(0, Part { offset: parts[0].offset, form: left.whole() })
  Draft { value: :logical(connective, rest) }
}

fn truth(number: Int) -> Form {
  :number(if number != 0 { 1 } else { 0 })
}

// What still has to be worked out, in order, if the value isn't needed.
fn Draft.risks(take self) -> List<Form> {
  claim every world: World { events_of(result, world) == (old self).effect(world).events }

  @before + risks_in(@value) + @after
}

fn risks_in(form: Form) -> List<Form> {
  claim every world: World { events_of(result, world) == short_effect(form, world).events }

  match form {
    :number(_) | :variable(_) => []
    :call(_, _) | :unary(:negate, _, _) => [form]
    :unary(:is_zero, _, inner) => risks_in(inner)
    :chain(first, links) => risks_in_chain(first, links)
    :logical(connective, parts) => risks_in_parts(connective, parts)
    :among(before, value, after) => before + risks_in(value) + after
  }
}

// The last operator that could stop the run needs all that's on its left.
fn risks_in_chain(first: Form, links: [Link]) -> List<Form> {
  claim every world: World {
    events_of(result, world)
      == chained(short_effect(first, world), short_operations(links, world)).events
  }

  last = links.find_last_where(link => can_stop(link.operator, known(link.operand)))
  kept = if last is some(at) { at + 1 } else { 0 }
  var risks: List<Form> = if kept == 0 { risks_in(first) } else { [:chain(first, links[..kept])] }

  for at in kept..links.size {
    invariant every world: World {
      events_of(risks, world)
        == chained(short_effect(first, world), short_operations(links[..at], world)).events
    }

    risks.append(risks_in(links[at].operand))
  }

  risks
}

// A later part only runs if those before it say so, so they're needed too.
fn risks_in_parts(connective: Connective, parts: [Part]) -> List<Form> {
  claim every world: World {
    events_of(result, world) == tested(short_effects(parts, world), connective.stops_at).events
  }

  for last in reverse 1..parts.size {
    // The parts that have been passed add no events.
    invariant every world: World {
      tested(short_effects(parts[..last], world), connective.stops_at).events
        == tested(short_effects(parts, world), connective.stops_at).events
    }

    if not risks_in(parts[last].form).is_empty() { return [:logical(connective, parts[..=last])] }
  }

  risks_in(parts[0].form)
}

// Whether the operator could overflow or divide by zero. `right` is none unless it's a number.
fn can_stop(operator: Binary, right: Int?) -> Bool {
  claim result or every first: Int, second: Int {
    if (right else second) == second {
      operator.exact(first, second) is some(answer) and fits(answer)
    }
  }

  match operator {
    :add | :subtract | :multiply => true
    :divide => right is none | some(0 | -1)
    :remainder => right is none | some(0)
    :equal | :not_equal | :less | :at_most | :greater | :at_least => false
  }
}
