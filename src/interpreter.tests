// What a script means, worked out straight from its syntax tree. It shares nothing with the stages
// after the parser, not even their arithmetic.
import ./operators { Binary }
import ./syntax { Condition, Expression, Function, Link, Name, Statement }

// Where a run stopped, and why.
pub data Stopped { offset: Size, is_overflow: Bool }

pub type Variables = Map<Text, Int>
type Ending = normal | broke | continued | returned(List<Int>)

// `seen` has the running call's variables just before each call and return, and each binary
// operator that the terminal has to do. The interpreter itself does them all.
pub data Run { results: List<Int>, seen: List<Variables> }

type Interpreter { script: [Function], seen: List<Variables> = [] }

pub fn run(script: [Function], name: Str, arguments: [Int]) -> Run {
  var interpreter = Interpreter { script }
  results = interpreter.call(name, arguments)
  Run { results, seen: interpreter.seen }
}

fn Interpreter.call(edit self, name: Str, arguments: [Int]) -> List<Int> {
  function = @script.first_where(candidate => candidate.name.text == name) else panic("no function")
  var variables = Variables()
  for at, parameter in function.parameters { variables[parameter.text] = arguments[at] }
  :returned(results) = @block(function.body, edit variables) else panic("no return")
  results
}

fn Interpreter.block(edit self, statements: [Statement], edit variables: Variables) -> Ending {
  outer = variables.keys()
  var ending = Ending.normal
  for statement in statements {
    ending = @statement(statement, edit variables)
    if ending is not :normal { break }
  }

  // What the block declared ends with it.
  variables.retain((name, _) => outer.has(name))
  ending
}

fn Interpreter.statement(edit self, statement: Statement, edit variables: Variables) -> Ending {
  match statement.kind {
    :declare(names, expressions) | :assign(names, expressions) => {
      numbers = if expressions is [:call(name, arguments)] {
        @call(name.text, @handed_over(arguments, variables))
      } else {
        expressions.map(expression => @value(expression, variables))
      }

      for at, name in names { variables[name.text] = numbers[at] }
      :normal
    }
    :choose(arms, otherwise) => {
      for arm in arms {
        if @value(arm.condition.expression, variables) != 0 {
          return @block(arm.body, edit variables)
        }
      }

      @block(otherwise, edit variables)
    }
    :repeat(guarded) => {
      while @value(guarded.condition.expression, variables) != 0 {
        ending = @block(guarded.body, edit variables)
        if ending is :broke { break }
        if ending is :returned(_) { return ending }
      }

      :normal
    }
    :leave_loop => :broke
    :restart_loop => :continued
    :finish(expressions) => :returned(@handed_over(expressions, variables))
  }
}

// Works out a call's arguments or results.
fn Interpreter.handed_over(
  edit self,
  expressions: [Expression],
  variables: Variables,
) -> List<Int> {
  numbers = expressions.map(expression => @value(expression, variables))
  @seen.push(variables)
  numbers
}

// Without `is_needed`, the terminal has no use for the value, since it's multiplied by 0.
fn Interpreter.value(
  edit self,
  expression: Expression,
  variables: Variables,
  is_needed: Bool = true,
) -> Int {
  match expression {
    :number(number) => number
    :variable(name) => variables.get(name.text) else panic("no variable")
    :call(name, arguments) => @call(name.text, @handed_over(arguments, variables))[0]
    :unary(:negate, offset, inner) => operate(:subtract, 0, @value(inner, variables), offset)
    :unary(:is_zero, _, inner) => bit(@value(inner, variables, is_needed) == 0)
    :chain(first, links) => {
      (left, link) = split(first, links)
      is_done = not is_taken_away(left, link) and (is_needed or is_risky(link))
      needs_operands = is_done or (is_needed and known(expression) is none)
      left_number = @value(left, variables, needs_operands)
      right_number = @value(link.operand, variables, needs_operands)
      if is_done { @seen.push(variables) }
      operate(link.operator, left_number, right_number, link.offset)
    }
    :all_of(parts) => bit(not @finds(false, parts, variables, is_needed))
    :any_of(parts) => bit(@finds(true, parts, variables, is_needed))
  }
}

// Works out the parts in turn, until one is true or false as wanted.
fn Interpreter.finds(
  edit self,
  wanted: Bool,
  parts: [Condition],
  variables: Variables,
  is_needed: Bool,
) -> Bool {
  for at, part in parts {
    is_tested = is_needed
      or live_parts(parts, wanted).last_items(parts.size - max(at, 1)).any(later => has_risk(later))
    if (@value(part.expression, variables, is_tested) != 0) == wanted { return true }
  }

  false
}

// Returns a chain's last operator, and all that's on its left.
fn split(first: Expression, links: [Link]) -> (Expression, Link) {
  last = links.size - 1
  (if last == 0 { first } else { :chain(first, links[..last]) }, links[last])
}

// The number that an expression counts as, by README.md's rules on shortening.
fn known(expression: Expression) -> Int? {
  match expression {
    :number(number) => number
    :variable(_) | :call(_, _) => none
    :unary(:negate, _, inner) => answer(:subtract, 0, try known(inner))
    :unary(:is_zero, _, inner) => bit((try known(inner)) == 0)
    :chain(first, links) => {
      (left, link) = split(first, links)
      (number, other) = (known(left), known(link.operand))
      if link.operator is :multiply and (number == 0 or other == 0) { return 0 }
      answer(link.operator, try number, try other)
    }
    :all_of(parts) => bit(not (try known_parts(parts)).has(0))
    :any_of(parts) => bit((try known_parts(parts)).any(number => number != 0))
  }
}

fn known_parts(parts: [Condition]) -> List<Int>? {
  numbers = parts.filter_map(part => known(part.expression))
  if numbers.size == parts.size { numbers } else { none }
}

fn is_taken_away(left: Expression, link: Link) -> Bool {
  (first, second) = (known(left), known(link.operand))
  known(:chain(left, [link])) is not none or match link.operator {
    :add => first == 0 or second == 0
    :subtract => second == 0
    :multiply => first == 1 or second == 1
    :divide => second == 1
    else => false
  }
}

// Whether the operator counts as able to stop the run, by rule 1 in NOTES.md.
fn is_risky(link: Link) -> Bool {
  divisor = known(link.operand) else 0
  link.operator is :add | :subtract | :multiply
    or (link.operator is :divide | :remainder and divisor == 0)
    or (link.operator is :divide and divisor == -1)
}

// Whether any of an expression stays in the code if its value isn't needed.
fn has_risk(expression: Expression) -> Bool {
  match expression {
    :number(_) | :variable(_) => false
    :call(_, _) => true
    :unary(operator, _, inner) =>
      (operator is :negate and known(expression) is none) or has_risk(inner)
    :chain(first, links) => {
      (left, link) = split(first, links)
      (is_risky(link) and not is_taken_away(left, link)) or has_risk(left) or has_risk(link.operand)
    }
    :all_of(parts) => live_parts(parts, false).any(part => has_risk(part))
    :any_of(parts) => live_parts(parts, true).any(part => has_risk(part))
  }
}

// The parts of an `and` or an `or`, with a plain number for each that the numbers before it settle.
fn live_parts(parts: [Condition], stops_at: Bool) -> List<Expression> {
  List.filled_by(parts.size, at => {
    is_settled = known_parts(parts[..=at]) is some(numbers)
      and numbers[..at].any(number => (number != 0) == stops_at)
    if is_settled { :number(0) } else { parts[at].expression }
  })
}

fn answer(operator: Binary, left: Int, right: Int) -> Int? {
  operate(operator, left, right, 0) catch _ { return none }
}

fn bit(holds: Bool) -> Int {
  if holds { 1 } else { 0 }
}

fn operate(operator: Binary, left: i128, right: i128, offset: Size) -> Int {
  if operator is :divide | :remainder and right == 0 { fail Stopped { offset, is_overflow: false } }
  answer: i128 = match operator {
    :add => left + right
    :subtract => left - right
    :multiply => left * right
    :divide => left / right
    :remainder => left % right
    :equal => bit(left == right)
    :not_equal => bit(left != right)
    :less => bit(left < right)
    :at_most => bit(left <= right)
    :greater => bit(left > right)
    :at_least => bit(left >= right)
  }

  Int.of(answer) else fail Stopped { offset, is_overflow: true }
}
