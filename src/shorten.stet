// Works out the parts of an expression that are already known, so that the terminal needn't.
import ./operators { Binary }
import ./syntax { Condition, Expression, Link }

// An operator on numbers that has no answer, as in `1 / 0`, stays, to stop a run that gets to it.
pub fn shortened(expression: Expression) -> Expression {
  match expression {
    :number(_) | :variable(_) => expression
    :call(name, arguments) => :call(name, all(arguments))
    :unary(operator, offset, inner) => {
      operand = shortened(inner)
      number = known(operand) else return :unary(operator, offset, operand)
      :number(operator.apply(number) catch _ { return :unary(operator, offset, operand) })
    }
    :chain(first, links) => {
      var left = shortened(first)
      for link in links {
        left = joined(left, Link { ..link, operand: shortened(link.operand) })
      }

      left
    }
    :all_of(parts) => {
      short = shortened_parts(parts, stops_at: false)
      if short is [only] { only.expression } else { :all_of(short) }
    }
    :any_of(parts) => {
      short = shortened_parts(parts, stops_at: true)
      if short is [only] { only.expression } else { :any_of(short) }
    }
  }
}

pub fn all(expressions: [Expression]) -> List<Expression> {
  expressions.map(expression => shortened(expression))
}

// The number that a short form counts as, if any.
fn known(short: Expression) -> Int? {
  if short is :number(number) { number } else { none }
}

// What can stand in for an operator's answer.
type Shortcut = number(Int) | left | right

// An operand is none unless it counts as a number.
fn shortcut(operator: Binary, left: Int?, right: Int?) -> Shortcut? {
  match (left, operator, right) {
    (some(first), _, some(second)) => :number(operator.apply(first, second) catch _ { return none })
    (_, :add | :subtract, some(0)) | (_, :multiply | :divide, some(1)) => :left
    (some(0), :add, _) | (some(1), :multiply, _) => :right
    else => none
  }
}

// Applies an operator to two short forms.
fn joined(take left: Expression, take link: Link) -> Expression {
  match shortcut(link.operator, known(left), known(link.operand)) {
    some(:number(number)) => :number(number)
    some(:left) => left
    some(:right) => link.operand
    none => extended(left, link)
  }
}

// Adds an operator that has to run. A long chain stays flat.
fn extended(take left: Expression, take link: Link) -> Expression {
  match take left {
    :chain(first, links) => :chain(first, links + [link])
    other => :chain(other, [link])
  }
}

// Shortens the parts of an `and`, which stops at one that's false, or of an `or`. They group from
// the left, so only the numbers at the start are merged.
fn shortened_parts(parts: [Condition], stops_at: Bool) -> List<Condition> {
  var short = List<Condition>()
  for part in parts {
    right = shortened(part.expression)
    if short.size == 1
        and known(short[0].expression) is some(first)
        and known(right) is some(second) {
      deciding = if (first != 0) == stops_at { first } else { second }
      short[0].expression = :number(if deciding != 0 { 1 } else { 0 })
    } else {
      short.push(Condition { offset: part.offset, expression: right })
    }
  }

  short
}
