// Works out the parts of an expression that are already known, so that the terminal needn't.
// Whatever could stop a run stays, in its order: `1 / 0`, and the division in `a / b * 0`.
import ./effects {
  Effect, Operation, World, applied, answered, chained, effect, effects_of, events_of,
  operations_of, tested,
}
import ./operators { Binary, Unary, fits }
import ./syntax { Condition, Expression, Link }

// A short form that's being built. `before` and `after` are only worked out since they could stop
// the run, so they don't keep `value` from counting as a number.
data Short { before: List<Expression> = [], value: Expression, after: List<Expression> = [] }

spec fn Short.effect(self, world: World) -> Effect {
  Effect {
    number: effect(@value, world).number,
    events: events_of(@before, world) + effect(@value, world).events + events_of(@after, world),
  }
}

pub fn shortened(expression: Expression) -> Expression {
  // It gives the same number, with the same calls and errors in the same order.
  claim every world: World { effect(result, world) == effect(expression, world) }

  Short.of(expression).whole()
}

pub fn all(expressions: [Expression]) -> List<Expression> {
  claim every world: World {
    result.map(short => effect(short, world)) == expressions.map(long => effect(long, world))
  }

  expressions.map(expression => shortened(expression))
}

fn Short.of(expression: Expression) -> Short {
  claim every world: World { result.effect(world) == effect(expression, world) }

  match expression {
    :number(_) | :variable(_) => Short { value: expression }
    :call(name, arguments) => Short { value: :call(name, all(arguments)) }
    :unary(operator, offset, inner) => Short.of(inner).under(operator, offset)
    :chain(first, links) => {
      var left = Short.of(first)
      for at, link in links {
        invariant every world: World {
          left.effect(world) == chained(effect(first, world), operations_of(links[..at], world))
        }

        left = left.joined(link.operator, link.offset, Short.of(link.operand))
      }

      left
    }
    :all_of(parts) => Short.of_parts(parts, stops_at: false)
    :any_of(parts) => Short.of_parts(parts, stops_at: true)
    :among(_, _, _) => panic("an expression is only shortened once")
  }
}

fn Short.whole(take self) -> Expression {
  claim every world: World { effect(result, world) == (old self).effect(world) }

  if @before.is_empty() and @after.is_empty() { @value } else { :among(@before, @value, @after) }
}

// The number that a short form counts as, if any.
fn known(short: Expression) -> Int? {
  claim if result is some(number) {
    every world: World { effect(short, world).number == number }
  }

  match short {
    :number(number) | :among(_, :number(number), _) => number
    else => none
  }
}

fn Short.under(take self, operator: Unary, offset: Size) -> Short {
  claim every world: World {
    operand = (old self).effect(world)
    result.effect(world) == answered(operand.events, operator.exact(operand.number), offset)
  }

  if @value is :number(number) and (operator.apply(number) catch _ { none }) is some(answer) {
    return Short { ..self, value: :number(answer) }
  }

  Short { value: :unary(operator, offset, @whole()) }
}

// What can stand in for an operator's answer.
type Shortcut = number(Int) | left | right

// An operand is none unless it counts as a number.
fn shortcut(operator: Binary, left: Int?, right: Int?) -> Shortcut? {
  claim every first: Int, second: Int {
    if (left else first) == first and (right else second) == second and result is some(found) {
      operator.exact(first, second) == match found {
        :number(number) => number
        :left => first
        :right => second
      }
    }
  }

  match (left, operator, right) {
    (some(first), _, some(second)) => :number(operator.apply(first, second) catch _ { return none })
    (_, :multiply, some(0)) | (some(0), :multiply, _) => :number(0)
    (_, :add | :subtract, some(0)) | (_, :multiply | :divide, some(1)) => :left
    (some(0), :add, _) | (some(1), :multiply, _) => :right
    else => none
  }
}

// However long a chain is, its short form stays flat, and each operator only adds to its lists.
fn Short.joined(take self, operator: Binary, offset: Size, take right: Short) -> Short {
  claim every world: World {
    operation = Operation { operator, offset, right: (old right).effect(world) }
    result.effect(world) == applied((old self).effect(world), operation)
  }

  match shortcut(operator, known(@value), known(right.value)) {
    some(:number(number)) => Short { before: @risks() + right.risks(), value: :number(number) }
    some(:left) => Short { before: @before, value: @value, after: @after + right.risks() }
    some(:right) => Short {
      before: @risks() + right.before,
      value: right.value,
      after: right.after,
    }
    none => {
      operand = Short { before: @after + right.before, value: right.value, after: right.after }
      link = Link { operator, offset, operand: operand.whole() }
      Short { before: @before, value: extended(@value, link) }
    }
  }
}

fn extended(take left: Expression, take link: Link) -> Expression {
  claim every world: World {
    effect(result, world) == applied(effect(old left, world), operations_of([old link], world)[0])
  }

  match take left {
    :chain(first, links) => :chain(first, links + [link])
    other => :chain(other, [link])
  }
}

// Shortens an `and`, which stops at a part that's false, or an `or`. They group from the left, so
// only the numbers at the start are merged.
fn Short.of_parts(parts: [Condition], stops_at: Bool) -> Short {
  require parts.size >= 2
  claim every world: World {
    result.effect(world) == tested(effects_of(parts, world), stops_at)
  }

  var left = Short.of(parts[0].expression), rest = List<Condition>()
  for at in 1..parts.size {
    invariant every world: World {
      tested([left.effect(world)] + effects_of(rest, world), stops_at)
        == tested(effects_of(parts[..at], world), stops_at)
    }

    invariant at == 1 or not rest.is_empty() or left.value is :number(0 | 1)

    part = parts[at]
    right = Short.of(part.expression)
    if rest.is_empty() and known(left.value) is some(first) and known(right.value) is some(second) {
      left = if (first != 0) == stops_at {
        Short { before: left.risks(), value: truth(first) }
      } else {
        Short { before: left.risks() + right.risks(), value: truth(second) }
      }
    } else {
      rest.push(Condition { offset: part.offset, expression: right.whole() })
    }
  }

  if rest.is_empty() { return left }
  rest.insert(0, Condition { offset: parts[0].offset, expression: left.whole() })
  Short { value: logical(rest, stops_at) }
}

fn logical(take parts: List<Condition>, stops_at: Bool) -> Expression {
  claim every world: World {
    effect(result, world) == tested(effects_of(old parts, world), stops_at)
  }

  if stops_at { :any_of(parts) } else { :all_of(parts) }
}

fn truth(number: Int) -> Expression {
  :number(if number != 0 { 1 } else { 0 })
}

// What still has to be worked out, in order, if the value isn't needed.
fn Short.risks(take self) -> List<Expression> {
  claim every world: World { events_of(result, world) == (old self).effect(world).events }

  @before + risks_in(@value) + @after
}

fn risks_in(short: Expression) -> List<Expression> {
  claim every world: World { events_of(result, world) == effect(short, world).events }

  match short {
    :number(_) | :variable(_) => []
    :call(_, _) | :unary(:negate, _, _) => [short]
    :unary(:is_zero, _, inner) => risks_in(inner)
    :chain(first, links) => risks_in_chain(first, links)
    :all_of(parts) => risks_in_parts(parts, stops_at: false)
    :any_of(parts) => risks_in_parts(parts, stops_at: true)
    :among(before, value, after) => before + risks_in(value) + after
  }
}

// The last operator that could stop the run needs all that's on its left.
fn risks_in_chain(first: Expression, links: [Link]) -> List<Expression> {
  claim every world: World {
    events_of(result, world) == chained(effect(first, world), operations_of(links, world)).events
  }

  last = links.find_last_where(link => can_stop(link.operator, known(link.operand)))
  kept = if last is some(at) { at + 1 } else { 0 }
  var risks: List<Expression> = if kept == 0 {
    risks_in(first)
  } else {
    [:chain(first, links[..kept])]
  }

  for at in kept..links.size {
    invariant every world: World {
      events_of(risks, world)
        == chained(effect(first, world), operations_of(links[..at], world)).events
    }

    risks.append(risks_in(links[at].operand))
  }

  risks
}

// A later part only runs if those before it say so, so they're needed too.
fn risks_in_parts(parts: [Condition], stops_at: Bool) -> List<Expression> {
  claim every world: World {
    events_of(result, world) == tested(effects_of(parts, world), stops_at).events
  }

  for last in reverse 1..parts.size {
    invariant every world: World {
      tested(effects_of(parts[..last], world), stops_at).events
        == tested(effects_of(parts, world), stops_at).events
    }

    if not risks_in(parts[last].expression).is_empty() {
      return [logical(parts[..=last], stops_at)]
    }
  }

  risks_in(parts[0].expression)
}

// Whether the operator could overflow or divide by zero. `right` is none unless it's a number.
fn can_stop(operator: Binary, right: Int?) -> Bool {
  claim result or every first: Int, second: Int {
    if (right else second) == second {
      operator.exact(first, second) is some(answer) and fits(answer)
    }
  }

  match operator {
    :add | :subtract | :multiply => true
    :divide => right is none | some(0 | -1)
    :remainder => right is none | some(0)
    :equal | :not_equal | :less | :at_most | :greater | :at_least => false
  }
}
