// Reads a script's text. Line breaks mean nothing, since no statement can continue the one before.
import scan
import ./comments
import ./operators { Binary }
import ./syntax { Condition, Expression, Function, Guarded, Link, Name, ScriptError, Statement }

const digits = ascii_set("0123456789")
const name_bytes = ascii_set_where(c => c is 'a'..='z' | 'A'..='Z' | '0'..='9' | '_')

const keywords: List<Text> = [
  "fn", "let", "if", "else", "while", "break", "continue", "return", "and", "or", "not",
]

// A symbol comes before any that it starts with.
const comparisons: List<Binary> = [:equal, :not_equal, :at_most, :less, :at_least, :greater]
const sums: List<Binary> = [:add, :subtract]
const products: List<Binary> = [:multiply, :divide, :remainder]

// Deeper nesting would risk overflowing the compiler's own stack.
const max_nesting = 500

type Parser {
  input: scan.Scanner,
  nesting: Int = 0,
  result_count: Size? = none,  // from the current function's first `return`
}

pub fn parse(text: Str) -> List<Function> {
  claim if succeeds {
    not any at in 0..text.size { comments.hides_text(text, at) }
  }

  var parser = Parser { input: scan.new(text, scan.Comments { line: "#" }) }
  var functions = List<Function>()
  while parser.input.skip_to_token() is not none {
    functions.push(parser.function() catch mistake {
      // Text that was lost on the way here comes first, and may be the cause.
      comments.refuse_hidden_text(text.bytes[..parser.input.offset()])
      fail mistake
    })
  }

  comments.refuse_hidden_text(text)
  functions
}

// Returns where the next token starts.
fn Parser.offset(edit self) -> Size {
  _ = @input.skip_to_token()
  @input.offset()
}

fn Parser.error(edit self, message: Str) -> ScriptError {
  ScriptError { offset: @offset(), message }
}

fn Parser.eat_keyword(edit self, keyword: Str) -> Bool { @input.eat_keyword(keyword, name_bytes) }

fn Parser.consume(edit self, token: Str) {
  if not @input.eat_token(token) { fail @error("expected `{token}`") }
}

fn Parser.go_deeper(edit self) {
  if @nesting == max_nesting {
    fail @error("this is nested more than {max_nesting} levels deep")
  }

  @nesting += 1
}

fn Parser.name(edit self, expected: Str = "a name") -> Name {
  offset = @offset()
  text: Text = @input.eat_word(name_bytes)
  if text.is_empty() or text[0].is_digit() or keywords.has(text) {
    fail ScriptError { offset, message: "expected {expected}" }
  }

  Name { text, offset }
}

fn Parser.names(edit self, expected: Str = "a name") -> List<Name> {
  var names: List<Name> = [@name(expected)]
  while @input.eat_token(",") { names.push(@name()) }
  names
}

fn Parser.function(edit self) -> Function {
  offset = @offset()
  if not @eat_keyword("fn") { fail @error("expected `fn`") }
  name = @name()
  @consume("(")
  parameters: List<Name> = if @input.skip_to_token() == ')' { [] } else { @names() }
  @consume(")")
  body = @block()
  result_count = @result_count.take()
    else fail ScriptError { offset: name.offset, message: "`{name.text}` has no `return`" }
  Function { offset, name, parameters, result_count, body }
}

fn Parser.block(edit self) -> List<Statement> {
  @consume("\{")
  @go_deeper()
  var statements = List<Statement>()
  while not @input.eat_token("}") { statements.push(@statement()) }
  @nesting -= 1
  statements
}

fn Parser.statement(edit self) -> Statement {
  offset = @offset()
  kind: syntax.StatementKind = if @eat_keyword("if") {
    @choice()
  } else if @eat_keyword("while") {
    :repeat(@guarded())
  } else if @eat_keyword("break") {
    :leave_loop
  } else if @eat_keyword("continue") {
    :restart_loop
  } else if @eat_keyword("return") {
    :finish(@results(offset))
  } else if @eat_keyword("let") {
    names = @names()
    @consume("=")
    :declare(names, @expressions())
  } else {
    names = @names("a statement or `}`")
    @consume("=")
    :assign(names, @expressions())
  }

  Statement { offset, kind }
}

// Reads what follows `if`.
fn Parser.choice(edit self) -> syntax.StatementKind {
  var arms: List<Guarded> = [@guarded()]
  while @eat_keyword("else") {
    if not @eat_keyword("if") { return :choose(arms, @block()) }
    arms.push(@guarded())
  }

  :choose(arms, [])
}

fn Parser.guarded(edit self) -> Guarded {
  condition = Condition { offset: @offset(), expression: @expression() }
  Guarded { condition, body: @block() }
}

// Reads what follows the `return` at `offset`.
fn Parser.results(edit self, offset: Size) -> List<Expression> {
  values = @expressions()
  if @result_count is some(count) and count != values.size {
    message = "an earlier `return` gives {count.with_noun("value")}, but this gives {values.size}"
    fail ScriptError { offset, message }
  }

  @result_count = values.size
  values
}

fn Parser.expressions(edit self) -> List<Expression> {
  var values: List<Expression> = [@expression()]
  while @input.eat_token(",") { values.push(@expression()) }
  values
}

fn Parser.expression(edit self) -> Expression {
  @go_deeper()
  var parts: List<Condition> = [Condition { offset: @offset(), expression: @conjunction() }]
  while @eat_keyword("or") {
    parts.push(Condition { offset: @offset(), expression: @conjunction() })
  }

  @nesting -= 1
  if parts.size == 1 { parts.remove(0).expression } else { :any_of(parts) }
}

fn Parser.conjunction(edit self) -> Expression {
  var parts: List<Condition> = [Condition { offset: @offset(), expression: @negation() }]
  while @eat_keyword("and") {
    parts.push(Condition { offset: @offset(), expression: @negation() })
  }

  if parts.size == 1 { parts.remove(0).expression } else { :all_of(parts) }
}

fn Parser.negation(edit self) -> Expression {
  offset = @offset()
  if not @eat_keyword("not") { return @comparison() }
  @go_deeper()
  operand = @negation()
  @nesting -= 1
  :unary(:is_zero, offset, operand)
}

fn Parser.comparison(edit self) -> Expression {
  left = @sum()
  (operator, offset) = @operator(comparisons) else return left
  right = @sum()
  if @operator(comparisons) is some((_, second)) {
    fail ScriptError { offset: second, message: "comparisons don't chain, so join them with `and`" }
  }

  :chain(left, [Link { operator, offset, operand: right }])
}

fn Parser.sum(edit self) -> Expression {
  first = @product()
  var links = List<Link>()
  while @operator(sums) is some((operator, offset)) {
    links.push(Link { operator, offset, operand: @product() })
  }

  if links.is_empty() { first } else { :chain(first, links) }
}

fn Parser.product(edit self) -> Expression {
  first = @factor()
  var links = List<Link>()
  while @operator(products) is some((operator, offset)) {
    links.push(Link { operator, offset, operand: @factor() })
  }

  if links.is_empty() { first } else { :chain(first, links) }
}

// Reads one of these operators if it comes next, and returns it with its offset.
fn Parser.operator(edit self, operators: [Binary]) -> (Binary, Size)? {
  offset = @offset()
  for operator in operators {
    if @input.eat(operator.symbol) { return (operator, offset) }
  }

  none
}

fn Parser.factor(edit self) -> Expression {
  offset = @offset()
  is_negated = @input.eat("-")
  if @input.skip_to_token() is some(next) and digits.has(next) {
    return @number(offset, is_negated)
  }

  if is_negated {
    @go_deeper()
    operand = @factor()
    @nesting -= 1
    return :unary(:negate, offset, operand)
  }

  if @input.eat("(") {
    inner = @expression()
    @consume(")")
    return inner
  }

  name = @name("a value")
  if not @input.eat_token("(") { return :variable(name) }
  arguments: List<Expression> = if @input.skip_to_token() == ')' { [] } else { @expressions() }
  @consume(")")
  :call(name, arguments)
}

// The sign is read with the digits, since the lowest number has no positive twin.
fn Parser.number(edit self, offset: Size, is_negated: Bool) -> Expression {
  word = @input.eat_word(name_bytes)
  text = if is_negated { "-{word}" } else { "{word}" }
  number = text.to_int()
    else fail ScriptError { offset, message: "`{text}` isn't a whole number that fits in 64 bits" }
  :number(number)
}
