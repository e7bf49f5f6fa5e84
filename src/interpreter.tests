// What a script means, worked out straight from its syntax tree. It shares nothing with the stages
// after the parser, not even their arithmetic.
import ./operators { Binary }
import ./syntax { Expression, Function, Name, Statement }

// Where a run stopped, and why.
pub data Stopped { offset: Size, is_overflow: Bool }

pub type Variables = Map<Text, Int>
type Ending = normal | broke | continued | returned(List<Int>)

// `seen` has the running call's variables just before each binary operator, call and return.
pub data Run { results: List<Int>, seen: List<Variables> }

type Interpreter { script: [Function], seen: List<Variables> = [] }

pub fn run(script: [Function], name: Str, arguments: [Int]) -> Run {
  var interpreter = Interpreter { script }
  results = interpreter.call(name, arguments)
  Run { results, seen: interpreter.seen }
}

fn Interpreter.call(edit self, name: Str, arguments: [Int]) -> List<Int> {
  function = @script.first_where(candidate => candidate.name.text == name) else panic("no function")
  var variables = Variables()
  for at, parameter in function.parameters { variables[parameter.text] = arguments[at] }
  :returned(results) = @block(function.body, edit variables) else panic("no return")
  results
}

fn Interpreter.block(edit self, statements: [Statement], edit variables: Variables) -> Ending {
  outer = variables.keys()
  var ending = Ending.normal
  for statement in statements {
    ending = @statement(statement, edit variables)
    if ending is not :normal { break }
  }

  // What the block declared ends with it.
  variables.retain((name, _) => outer.has(name))
  ending
}

fn Interpreter.statement(edit self, statement: Statement, edit variables: Variables) -> Ending {
  match statement.kind {
    :declare(names, expressions) | :assign(names, expressions) => {
      numbers = if expressions is [:call(name, arguments)] {
        @call(name.text, @handed_over(arguments, variables))
      } else {
        expressions.map(expression => @value(expression, variables))
      }

      for at, name in names { variables[name.text] = numbers[at] }
      :normal
    }
    :choose(arms, otherwise) => {
      for arm in arms {
        if @value(arm.condition.expression, variables) != 0 {
          return @block(arm.body, edit variables)
        }
      }

      @block(otherwise, edit variables)
    }
    :repeat(guarded) => {
      while @value(guarded.condition.expression, variables) != 0 {
        ending = @block(guarded.body, edit variables)
        if ending is :broke { break }
        if ending is :returned(_) { return ending }
      }

      :normal
    }
    :leave_loop => :broke
    :restart_loop => :continued
    :finish(expressions) => :returned(@handed_over(expressions, variables))
  }
}

// Works out a call's arguments or results.
fn Interpreter.handed_over(
  edit self,
  expressions: [Expression],
  variables: Variables,
) -> List<Int> {
  numbers = expressions.map(expression => @value(expression, variables))
  @seen.push(variables)
  numbers
}

fn Interpreter.value(edit self, expression: Expression, variables: Variables) -> Int {
  match expression {
    :number(number) => number
    :variable(name) => variables.get(name.text) else panic("no variable")
    :call(name, arguments) => @call(name.text, @handed_over(arguments, variables))[0]
    :unary(:negate, offset, inner) => operate(:subtract, 0, @value(inner, variables), offset)
    :unary(:is_zero, _, inner) => bit(@value(inner, variables) == 0)
    :chain(first, links) => {
      var total = @value(first, variables)
      for link in links {
        total = operate(link.operator, total, @value(link.operand, variables), link.offset)
        @seen.push(variables)
      }

      total
    }
    :all_of(parts) => bit(parts.all(part => @value(part.expression, variables) != 0))
    :any_of(parts) => bit(parts.any(part => @value(part.expression, variables) != 0))
  }
}

fn bit(holds: Bool) -> Int {
  if holds { 1 } else { 0 }
}

fn operate(operator: Binary, left: i128, right: i128, offset: Size) -> Int {
  if operator is :divide | :remainder and right == 0 { fail Stopped { offset, is_overflow: false } }
  answer: i128 = match operator {
    :add => left + right
    :subtract => left - right
    :multiply => left * right
    :divide => left / right
    :remainder => left % right
    :equal => bit(left == right)
    :not_equal => bit(left != right)
    :less => bit(left < right)
    :at_most => bit(left <= right)
    :greater => bit(left > right)
    :at_least => bit(left >= right)
  }

  Int.of(answer) else fail Stopped { offset, is_overflow: true }
}
