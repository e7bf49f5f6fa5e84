// What a script means, worked out straight from its syntax tree. It shares nothing with the stages
// after the parser, not even their arithmetic.
import ./operators { Binary }
import ./syntax { Condition, Expression, Function, Link, Name, Statement }

// Where a run stopped, and why.
pub data Stopped { offset: Size, is_overflow: Bool }

pub type Variables = Map<Text, Int>
type Ending = normal | broke | continued | returned(List<Int>)

// `seen` has the running call's variables just before each call and return, and each binary
// operator that the terminal has to do. The interpreter itself does them all.
pub data Run { results: List<Int>, seen: List<Variables> }

type Interpreter { script: [Function], seen: List<Variables> = [] }

pub fn run(script: [Function], name: Str, arguments: [Int]) -> Run {
  var interpreter = Interpreter { script }
  results = interpreter.call(name, arguments)
  Run { results, seen: interpreter.seen }
}

fn Interpreter.call(edit self, name: Str, arguments: [Int]) -> List<Int> {
  function = @script.first_where(candidate => candidate.name.text == name) else panic("no function")
  var variables = Variables()
  for at, parameter in function.parameters { variables[parameter.text] = arguments[at] }
  :returned(results) = @block(function.body, edit variables) else panic("no return")
  results
}

fn Interpreter.block(edit self, statements: [Statement], edit variables: Variables) -> Ending {
  outer = variables.keys()
  var ending = Ending.normal
  for statement in statements {
    ending = @statement(statement, edit variables)
    if ending is not :normal { break }
  }

  // What the block declared ends with it.
  variables.retain((name, _) => outer.has(name))
  ending
}

fn Interpreter.statement(edit self, statement: Statement, edit variables: Variables) -> Ending {
  match statement.kind {
    :declare(names, expressions) | :assign(names, expressions) => {
      numbers = if expressions is [:call(name, arguments)] {
        @call(name.text, @handed_over(arguments, variables))
      } else {
        expressions.map(expression => @value(expression, variables))
      }

      for at, name in names { variables[name.text] = numbers[at] }
      :normal
    }
    :choose(arms, otherwise) => {
      for arm in arms {
        if @value(arm.condition.expression, variables) != 0 {
          return @block(arm.body, edit variables)
        }
      }

      @block(otherwise, edit variables)
    }
    :repeat(guarded) => {
      while @value(guarded.condition.expression, variables) != 0 {
        ending = @block(guarded.body, edit variables)
        if ending is :broke { break }
        if ending is :returned(_) { return ending }
      }

      :normal
    }
    :leave_loop => :broke
    :restart_loop => :continued
    :finish(expressions) => :returned(@handed_over(expressions, variables))
  }
}

// Works out a call's arguments or results.
fn Interpreter.handed_over(
  edit self,
  expressions: [Expression],
  variables: Variables,
) -> List<Int> {
  numbers = expressions.map(expression => @value(expression, variables))
  @seen.push(variables)
  numbers
}

fn Interpreter.value(edit self, expression: Expression, variables: Variables) -> Int {
  match expression {
    :number(number) => number
    :variable(name) => variables.get(name.text) else panic("no variable")
    :call(name, arguments) => @call(name.text, @handed_over(arguments, variables))[0]
    :unary(:negate, offset, inner) => operate(:subtract, 0, @value(inner, variables), offset)
    :unary(:is_zero, _, inner) => bit(@value(inner, variables) == 0)
    :chain(first, links) => {
      (left, link) = split(first, links)
      numbers = (@value(left, variables), @value(link.operand, variables))
      if not is_taken_away(left, link) { @seen.push(variables) }
      operate(link.operator, numbers.0, numbers.1, link.offset)
    }
    :all_of(parts) => bit(parts.all(part => @value(part.expression, variables) != 0))
    :any_of(parts) => bit(parts.any(part => @value(part.expression, variables) != 0))
  }
}

// Returns a chain's last operator, and all that's on its left.
fn split(first: Expression, links: [Link]) -> (Expression, Link) {
  last = links.size - 1
  (if last == 0 { first } else { :chain(first, links[..last]) }, links[last])
}

// The number that an expression counts as, by README.md's rules on shortening.
fn known(expression: Expression) -> Int? {
  match expression {
    :number(number) => number
    :variable(_) | :call(_, _) => none
    :unary(:negate, _, inner) => answer(:subtract, 0, try known(inner))
    :unary(:is_zero, _, inner) => bit((try known(inner)) == 0)
    :chain(first, links) => {
      (left, link) = split(first, links)
      answer(link.operator, try known(left), try known(link.operand))
    }
    :all_of(parts) => bit(not (try known_parts(parts)).has(0))
    :any_of(parts) => bit((try known_parts(parts)).any(number => number != 0))
  }
}

fn known_parts(parts: [Condition]) -> List<Int>? {
  numbers = parts.filter_map(part => known(part.expression))
  if numbers.size == parts.size { numbers } else { none }
}

fn is_taken_away(left: Expression, link: Link) -> Bool {
  (first, second) = (known(left), known(link.operand))
  known(:chain(left, [link])) is not none or match link.operator {
    :add => first == 0 or second == 0
    :subtract => second == 0
    :multiply => first == 1 or second == 1
    :divide => second == 1
    else => false
  }
}

fn answer(operator: Binary, left: Int, right: Int) -> Int? {
  operate(operator, left, right, 0) catch _ { return none }
}

fn bit(holds: Bool) -> Int {
  if holds { 1 } else { 0 }
}

fn operate(operator: Binary, left: i128, right: i128, offset: Size) -> Int {
  if operator is :divide | :remainder and right == 0 { fail Stopped { offset, is_overflow: false } }
  answer: i128 = match operator {
    :add => left + right
    :subtract => left - right
    :multiply => left * right
    :divide => left / right
    :remainder => left % right
    :equal => bit(left == right)
    :not_equal => bit(left != right)
    :less => bit(left < right)
    :at_most => bit(left <= right)
    :greater => bit(left > right)
    :at_least => bit(left >= right)
  }

  Int.of(answer) else fail Stopped { offset, is_overflow: true }
}
