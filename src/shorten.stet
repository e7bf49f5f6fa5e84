// Works out the parts of an expression that are already known, so that the terminal needn't.
// Whatever could stop a run stays, in its order: `1 / 0`, and the division in `a / b * 0`.
import ./operators { Binary, Unary }
import ./syntax { Condition, Expression, Link }

// A short form that's being built. `before` and `after` are only worked out since they could stop
// the run, so they don't keep `value` from counting as a number.
data Short { before: List<Expression> = [], value: Expression, after: List<Expression> = [] }

pub fn shortened(expression: Expression) -> Expression { Short.of(expression).whole() }

pub fn all(expressions: [Expression]) -> List<Expression> {
  expressions.map(expression => shortened(expression))
}

fn Short.of(expression: Expression) -> Short {
  match expression {
    :number(_) | :variable(_) => Short { value: expression }
    :call(name, arguments) => Short { value: :call(name, all(arguments)) }
    :unary(operator, offset, inner) => Short.of(inner).under(operator, offset)
    :chain(first, links) => {
      var left = Short.of(first)
      for link in links {
        left = left.joined(link.operator, link.offset, Short.of(link.operand))
      }

      left
    }
    :all_of(parts) => Short.of_parts(parts, stops_at: false)
    :any_of(parts) => Short.of_parts(parts, stops_at: true)
    :among(_, _, _) => panic("an expression is only shortened once")
  }
}

fn Short.whole(take self) -> Expression {
  if @before.is_empty() and @after.is_empty() { @value } else { :among(@before, @value, @after) }
}

// The number that a short form counts as, if any.
fn known(short: Expression) -> Int? {
  match short {
    :number(number) | :among(_, :number(number), _) => number
    else => none
  }
}

fn Short.under(take self, operator: Unary, offset: Size) -> Short {
  if known(@value) is some(number) and (operator.apply(number) catch _ { none }) is some(answer) {
    return Short { ..self, value: :number(answer) }
  }

  Short { value: :unary(operator, offset, @whole()) }
}

// What can stand in for an operator's answer.
type Shortcut = number(Int) | left | right

// An operand is none unless it counts as a number.
fn shortcut(operator: Binary, left: Int?, right: Int?) -> Shortcut? {
  match (left, operator, right) {
    (some(first), _, some(second)) => :number(operator.apply(first, second) catch _ { return none })
    (_, :multiply, some(0)) | (some(0), :multiply, _) => :number(0)
    (_, :add | :subtract, some(0)) | (_, :multiply | :divide, some(1)) => :left
    (some(0), :add, _) | (some(1), :multiply, _) => :right
    else => none
  }
}

// However long a chain is, its short form stays flat, and each operator only adds to its lists.
fn Short.joined(take self, operator: Binary, offset: Size, take right: Short) -> Short {
  match shortcut(operator, known(@value), known(right.value)) {
    some(:number(number)) => Short { before: @risks() + right.risks(), value: :number(number) }
    some(:left) => Short { before: @before, value: @value, after: @after + right.risks() }
    some(:right) => Short {
      before: @risks() + right.before,
      value: right.value,
      after: right.after,
    }
    none => {
      operand = Short { before: @after + right.before, value: right.value, after: right.after }
      link = Link { operator, offset, operand: operand.whole() }
      Short { before: @before, value: extended(@value, link) }
    }
  }
}

fn extended(take left: Expression, take link: Link) -> Expression {
  match take left {
    :chain(first, links) => :chain(first, links + [link])
    other => :chain(other, [link])
  }
}

// Shortens an `and`, which stops at a part that's false, or an `or`. They group from the left, so
// only the numbers at the start are merged.
fn Short.of_parts(parts: [Condition], stops_at: Bool) -> Short {
  var left = Short.of(parts[0].expression), rest = List<Condition>()
  for part in parts[1..] {
    right = Short.of(part.expression)
    if rest.is_empty() and known(left.value) is some(first) and known(right.value) is some(second) {
      left = if (first != 0) == stops_at {
        Short { before: left.risks(), value: truth(first) }
      } else {
        Short { before: left.risks() + right.risks(), value: truth(second) }
      }
    } else {
      rest.push(Condition { offset: part.offset, expression: right.whole() })
    }
  }

  if rest.is_empty() { return left }
  rest.insert(0, Condition { offset: parts[0].offset, expression: left.whole() })
  Short { value: if stops_at { :any_of(rest) } else { :all_of(rest) } }
}

fn truth(number: Int) -> Expression {
  :number(if number != 0 { 1 } else { 0 })
}

// What still has to be worked out, in order, if the value isn't needed.
fn Short.risks(take self) -> List<Expression> { @before + risks_in(@value) + @after }

fn risks_in(short: Expression) -> List<Expression> {
  match short {
    :number(_) | :variable(_) => []
    :call(_, _) | :unary(:negate, _, _) => [short]
    :unary(:is_zero, _, inner) => risks_in(inner)
    :chain(first, links) => {
      last = links.find_last_where(link => can_stop(link.operator, known(link.operand)))
        else return risks_in(first) + links.flat_map(link => risks_in(link.operand))
      [Expression.chain(first, links[..=last])]
        + links[last + 1..].flat_map(link => risks_in(link.operand))
    }
    :all_of(parts) => risks_in_parts(parts, kept => :all_of(kept))
    :any_of(parts) => risks_in_parts(parts, kept => :any_of(kept))
    :among(before, value, after) => before + risks_in(value) + after
  }
}

// A later part only runs if those before it say so, so they're needed too.
fn risks_in_parts(parts: [Condition], join: fn([Condition]) -> Expression) -> List<Expression> {
  for last in reverse 1..parts.size {
    if not risks_in(parts[last].expression).is_empty() { return [join(parts[..=last])] }
  }

  risks_in(parts[0].expression)
}

// Whether the operator could overflow or divide by zero. `right` is none unless it's a number.
fn can_stop(operator: Binary, right: Int?) -> Bool {
  match operator {
    :add | :subtract | :multiply => true
    :divide => right is none | some(0 | -1)
    :remainder => right is none | some(0)
    :equal | :not_equal | :less | :at_most | :greater | :at_least => false
  }
}
