// What a script means, worked out straight from its syntax tree. It shares nothing with the stages
// after the parser, not even their arithmetic.
import ./operators { Binary }
import ./syntax { Expression, Function, Name, Statement }

// Where a run stopped, and why.
pub data Stopped { offset: Size, is_overflow: Bool }

type Variables = Map<Text, Int>
type Ending = normal | broke | continued | returned(List<Int>)

pub fn call(script: [Function], name: Str, arguments: [Int]) -> List<Int> {
  function = script.first_where(candidate => candidate.name.text == name) else panic("no function")
  var variables = Variables()
  for at, parameter in function.parameters { variables[parameter.text] = arguments[at] }
  :returned(results) = run(script, function.body, edit variables) else panic("no return")
  results
}

fn run(script: [Function], statements: [Statement], edit variables: Variables) -> Ending {
  outer = variables.keys()
  var ending = Ending.normal
  for statement in statements {
    ending = run_one(script, statement, edit variables)
    if ending is not :normal { break }
  }

  // What the block declared ends with it.
  variables.retain((name, _) => outer.has(name))
  ending
}

fn run_one(script: [Function], statement: Statement, edit variables: Variables) -> Ending {
  match statement.kind {
    :declare(names, expressions) | :assign(names, expressions) => {
      numbers = if expressions is [:call(name, arguments)] {
        call(script, name.text, values(script, arguments, variables))
      } else {
        values(script, expressions, variables)
      }

      for at, name in names { variables[name.text] = numbers[at] }
      :normal
    }
    :choose(arms, otherwise) => {
      for arm in arms {
        if value(script, arm.condition.expression, variables) != 0 {
          return run(script, arm.body, edit variables)
        }
      }

      run(script, otherwise, edit variables)
    }
    :repeat(guarded) => {
      while value(script, guarded.condition.expression, variables) != 0 {
        ending = run(script, guarded.body, edit variables)
        if ending is :broke { break }
        if ending is :returned(_) { return ending }
      }

      :normal
    }
    :leave_loop => :broke
    :restart_loop => :continued
    :finish(expressions) => :returned(values(script, expressions, variables))
  }
}

fn values(script: [Function], expressions: [Expression], variables: Variables) -> List<Int> {
  expressions.map(expression => value(script, expression, variables))
}

fn value(script: [Function], expression: Expression, variables: Variables) -> Int {
  match expression {
    :number(number) => number
    :variable(name) => variables.get(name.text) else panic("no variable")
    :call(name, arguments) => call(script, name.text, values(script, arguments, variables))[0]
    :unary(:negate, offset, inner) => operate(:subtract, 0, value(script, inner, variables), offset)
    :unary(:is_zero, _, inner) => bit(value(script, inner, variables) == 0)
    :chain(first, links) => {
      var total = value(script, first, variables)
      for link in links {
        total = operate(link.operator, total, value(script, link.operand, variables), link.offset)
      }

      total
    }
    :all_of(parts) => bit(parts.all(part => value(script, part.expression, variables) != 0))
    :any_of(parts) => bit(parts.any(part => value(script, part.expression, variables) != 0))
  }
}

fn bit(holds: Bool) -> Int {
  if holds { 1 } else { 0 }
}

fn operate(operator: Binary, left: i128, right: i128, offset: Size) -> Int {
  if operator is :divide | :remainder and right == 0 { fail Stopped { offset, is_overflow: false } }
  answer: i128 = match operator {
    :add => left + right
    :subtract => left - right
    :multiply => left * right
    :divide => left / right
    :remainder => left % right
    :equal => bit(left == right)
    :not_equal => bit(left != right)
    :less => bit(left < right)
    :at_most => bit(left <= right)
    :greater => bit(left > right)
    :at_least => bit(left >= right)
  }

  Int.of(answer) else fail Stopped { offset, is_overflow: true }
}
