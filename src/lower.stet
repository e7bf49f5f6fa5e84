// Turns a syntax tree into blocks of steps, and reports the mistakes that the parser can't see.
// Operators and calls stay in the order that they were written in, so the same one fails first.
import ./flow { Action, Block, Operand, Role, Step, Variable }
import ./short { Connective, Form, Part }
import ./shorten
import ./syntax { Condition, Expression, Guarded, Name, ScriptError, Statement }

// An intermediate value is named after its expression, unless that's longer than this.
const max_expression_size = 16

data Signature { index: Size, parameter_count: Size, result_count: Size }

// A jump, or one side of a branch, that ends `block` and doesn't know yet where it leads.
data Exit { block: Size, is_yes: Bool = true }

data Outcomes { yes: List<Exit> = [], no: List<Exit> = [] }
data Loop { test: Size, breaks: List<Exit> = [] }

type Builder {
  signatures: read Map<Text, Signature>,
  variable_names: List<Text> = [],
  declared: Set<Variable> = Set(),
  scope: Map<Text, Variable> = Map(),
  loops: List<Loop> = [],
  blocks: List<Block> = [Block { role: :entry, loop_depth: 0 }],
  is_reachable: Bool = true,  // whether the last block is still open
}

pub fn lower(functions: [syntax.Function]) -> List<flow.Function> {
  var signatures = Map<Text, Signature>()
  for index, function in functions {
    if signatures.has(function.name.text) { fail misuse(function.name, "is already defined") }
    signatures[function.name.text] = Signature {
      index,
      parameter_count: function.parameters.size,
      result_count: function.result_count,
    }
  }

  functions.map(function => lower_function(function, signatures))
}

fn lower_function(function: syntax.Function, signatures: Map<Text, Signature>) -> flow.Function {
  var builder = Builder { signatures }
  builder.declare(function.parameters, function.parameters.map(name => builder.variable(name.text)))
  builder.body(function.body)
  if builder.is_reachable {
    fail misuse(function.name, "can reach its end without a `return`")
  }

  flow.Function {
    name: function.name.text,
    offset: function.name.offset,
    parameter_count: function.parameters.size,
    result_count: function.result_count,
    variable_names: builder.variable_names,
    declared: builder.declared,
    blocks: builder.blocks,
  }
}

fn misuse(name: Name, problem: Str) -> ScriptError {
  ScriptError { offset: name.offset, message: "`{name.text}` {problem}" }
}

// Variables

fn Builder.variable(edit self, name: Str) -> Variable {
  // In a listing, a bare `_` is a value that won't be used again.
  @variable_names.push(if name == "_" { @numbered(name) } else { name })
  @variable_names.size - 1
}

// A name for the next variable that no other has.
fn Builder.numbered(self, prefix: Str) -> Text { "{prefix}${@variable_names.size}" }

fn Builder.named_after(self, expression: Str) -> Text {
  if expression.size <= max_expression_size { "({expression})" } else { @numbered("") }
}

fn Builder.declare(edit self, names: [Name], variables: [Variable]) {
  for index, name in names {
    if @scope.has(name.text) { fail misuse(name, "is already declared") }
    @scope[name.text] = variables[index]
    @declared.add(variables[index])
  }
}

fn Builder.look_up(self, name: Name) -> Variable {
  @scope.get(name.text) else fail misuse(name, "isn't declared here")
}

fn Builder.name_of(self, operand: Operand) -> Text { operand.name(@variable_names) }

// Blocks

fn Builder.add(edit self, take step: Step) { @blocks[@blocks.size - 1].steps.push(step) }

// Ends the open block, and returns it.
fn Builder.end(edit self, action: Action, take operands: List<Operand>, offset: Size) -> Size {
  @add(Step { action, operands, offset })
  @is_reachable = false
  @blocks.size - 1
}

// Ends the open block, if there is one, with a jump to a block that's still to come.
fn Builder.leave(edit self, offset: Size) -> List<Exit> {
  if @is_reachable { [Exit { block: @end(:jump(0), [], offset) }] } else { [] }
}

// Opens the block that these exits lead to, unless there are none.
fn Builder.begin(edit self, role: Role, exits: [Exit]) {
  if exits.is_empty() { return }
  entrances = if exits.size == 1 { copy exits } else { exits.map(exit => @as_jump(exit)) }
  block = @blocks.size
  for exit in entrances {
    edit step = @last_step(exit.block)
    step.action = match step.action {
      :branch(_, no) if exit.is_yes => :branch(block, no)
      :branch(yes, _) => :branch(yes, block)
      else => :jump(block)
    }
  }

  @blocks.push(Block { role, loop_depth: @loops.size })
  @is_reachable = true
}

// Gives one side of a branch a block of its own, and returns the jump from there.
fn Builder.as_jump(edit self, exit: Exit) -> Exit {
  if @last_step(exit.block).action is :jump(_) { return exit }
  offset = @last_step(exit.block).offset
  @begin(:edge, [exit])
  @leave(offset)[0]
}

fn Builder.last_step(self, block: Size) -> edit Step {
  @blocks[block].steps[@blocks[block].steps.size - 1]
}

// Statements

fn Builder.body(edit self, statements: [Statement]) {
  var declared = List<Name>()
  for statement in statements {
    if not @is_reachable {
      fail ScriptError { offset: statement.offset, message: "this can never run" }
    }

    @statement(statement)
    if statement.kind is :declare(names, _) { declared.extend(names) }
  }

  for name in declared { _ = @scope.swap_remove(name.text) }
}

fn Builder.statement(edit self, statement: Statement) {
  offset = statement.offset
  match statement.kind {
    :declare(names, values) => {
      targets = names.map(name => @variable(name.text))
      @assign(targets, values, offset)
      @declare(names, targets)
    }
    :assign(names, values) => {
      var targets = Set<Variable>()
      for name in names {
        if not targets.add(@look_up(name)) { fail misuse(name, "is assigned twice at once") }
      }

      @assign(targets.keys(), values, offset)
    }
    :choose(arms, otherwise) => @choose(arms, otherwise, offset)
    :repeat(guarded) => @repeat(guarded, offset)
    :leave_loop => {
      innermost = @innermost_loop("break", offset)
      exits = @leave(offset)
      @loops[innermost].breaks.append(exits)
    }
    :restart_loop => _ = @end(:jump(@loops[@innermost_loop("continue", offset)].test), [], offset)
    :finish(values) => _ = @end(:finish, @operands(@shortened(values)), offset)
  }
}

fn Builder.innermost_loop(self, keyword: Str, offset: Size) -> Size {
  if @loops.is_empty() {
    fail ScriptError { offset, message: "`{keyword}` is outside any loop" }
  }

  @loops.size - 1
}

fn Builder.assign(edit self, targets: [Variable], values: [Expression], offset: Size) {
  if values is [:call(name, arguments)] {
    callee = @callee(name, arguments.size, targets.size)
    step = @call(name, callee, @shortened(arguments))
    return @add(Step { ..step, targets })
  }

  if values.size != targets.size {
    message = "this has {targets.size.with_noun("name")} but {values.size.with_noun("value")}"
    fail ScriptError { offset, message }
  }

  forms = @shortened(values)
  operands = if targets is [target] { [@operand(forms[0], into: target)] } else { @operands(forms) }

  if operands != targets.map(target => Operand.variable(target)) {
    @add(Step { action: :assign, operands, targets, offset })
  }
}

fn Builder.choose(edit self, arms: [Guarded], otherwise: [Statement], offset: Size) {
  var ends = List<Exit>()
  for index, arm in arms {
    outcomes = @test(arm.condition)
    @begin(:then, outcomes.yes)
    @body(arm.body)
    ends.append(@leave(offset))
    if index == arms.size - 1 and otherwise.is_empty() { return @begin(:join, ends + outcomes.no) }

    @begin(:otherwise, outcomes.no)
  }

  @body(otherwise)
  @begin(:join, ends + @leave(offset))
}

fn Builder.repeat(edit self, guarded: Guarded, offset: Size) {
  entrance = @leave(offset)
  test = @blocks.size
  @loops.push(Loop { test })
  @begin(:loop_test, entrance)

  // `while 1` isn't tested, so nothing has to follow it. That goes by what was written.
  var exits = List<Exit>()
  if not (guarded.condition.expression is :number(number) and number != 0) {
    outcomes = @test(guarded.condition)
    @begin(:loop_body, outcomes.yes)
    exits = outcomes.no
  }

  @body(guarded.body)
  if @is_reachable { _ = @end(:jump(test), [], offset) }
  finished = @loops.remove(@loops.size - 1)
  @begin(:loop_exit, finished.breaks + exits)
}

// Expressions

fn Builder.shortened(self, expressions: [Expression]) -> List<Form> {
  for expression in expressions { @look_over(expression) }
  shorten.all(expressions)
}

// Reports the first mistake in an expression as it's written, since its short form may lack it.
fn Builder.look_over(self, expression: Expression) {
  match expression {
    :number(_) => {}
    :variable(name) => _ = @look_up(name)
    :call(name, arguments) => {
      _ = @callee(name, arguments.size, 1)
      for argument in arguments { @look_over(argument) }
    }
    :unary(_, _, inner) => @look_over(inner)
    :chain(first, links) => {
      @look_over(first)
      for link in links { @look_over(link.operand) }
    }
    :all_of(parts) | :any_of(parts) => for part in parts { @look_over(part.expression) }
  }
}

// Ends the open block with branches on a statement's condition.
fn Builder.test(edit self, condition: Condition) -> Outcomes {
  @look_over(condition.expression)
  @branch_on(shorten.shortened(condition.expression), condition.offset)
}

fn Builder.branch_on(edit self, form: Form, offset: Size) -> Outcomes {
  match form {
    :unary(:is_zero, _, inner) => @branch_on(inner, offset).negated()
    :logical(connective, parts) => @test_in_turn(connective, parts)
    else => {
      block = @end(:branch(0, 0), [@operand(form)], offset)
      Outcomes { yes: [Exit { block }], no: [Exit { block, is_yes: false }] }
    }
  }
}

fn Outcomes.negated(take self) -> Outcomes { Outcomes { yes: @no, no: @yes } }

// An `and` goes on for as long as its parts say yes. An `or` is the same, with yes and no
// exchanged.
fn Builder.test_in_turn(edit self, connective: Connective, parts: [Part]) -> Outcomes {
  var all = Outcomes {}
  for part in parts {
    @begin(:next_test, all.yes)
    tested = @branch_on(part.form, part.offset)
    outcomes = if connective.stops_at { tested.negated() } else { tested }
    all.yes = outcomes.yes
    all.no.append(outcomes.no)
  }

  if connective.stops_at { all.negated() } else { all }
}

fn Builder.operands(edit self, forms: [Form]) -> List<Operand> { forms.map(form => @operand(form)) }

// Adds the steps that work out a short form. If its value takes a step, that writes `into` or a new
// temporary.
fn Builder.operand(edit self, form: Form, into: Variable? = none) -> Operand {
  match form {
    :number(number) => :number(number)
    :variable(name) => :variable(@look_up(name))
    :call(name, arguments) => {
      step = @call(name, @callee(name, arguments.size, 1), arguments)
      @compute(step, into, @numbered(name.text))
    }
    :unary(operator, offset, inner) => {
      value = @operand(inner)
      step = Step { action: :unary(operator), operands: [value], offset }
      @compute(step, into, @named_after("{operator.symbol}{@name_of(value)}"))
    }
    :chain(first, links) => {
      var left = @operand(first)
      for index, link in links {
        right = @operand(link.operand)
        step = Step { action: :binary(link.operator), operands: [left, right], offset: link.offset }
        name = @named_after("{@name_of(left)}{link.operator.symbol}{@name_of(right)}")
        left = @compute(step, if index == links.size - 1 { into } else { none }, name)
      }

      left
    }
    :logical(connective, parts) =>
      @truth(@test_in_turn(connective, parts), into, connective.word, parts[0].offset)
    :among(before, inner, after) => {
      _ = @operands(before)

      // What comes after may read the value that `into` has now.
      value = @operand(inner, if after.is_empty() { into } else { none })
      _ = @operands(after)
      value
    }
  }
}

fn Builder.compute(edit self, take step: Step, into: Variable?, name: Str) -> Operand {
  target = into else @variable(name)
  @add(Step { ..step, targets: [target] })
  :variable(target)
}

// Turns the outcomes of a test into 1 or 0.
fn Builder.truth(
  edit self,
  outcomes: Outcomes,
  into: Variable?,
  name: Str,
  offset: Size,
) -> Operand {
  target = into else @variable(@numbered(name))
  @begin(:then, outcomes.yes)
  @add(Step { action: :assign, operands: [:number(1)], targets: [target], offset })
  yes = @leave(offset)
  @begin(:otherwise, outcomes.no)
  @add(Step { action: :assign, operands: [:number(0)], targets: [target], offset })
  @begin(:join, yes + @leave(offset))
  :variable(target)
}

// Returns the function that a call names, if it takes and returns that many values.
fn Builder.callee(self, name: Name, argument_count: Size, result_count: Size) -> Size {
  callee: Signature = @signatures.get(name.text) else fail misuse(name, "isn't a function")
  if argument_count != callee.parameter_count {
    fail misuse(name, "takes {callee.parameter_count.with_noun("value")}, not {argument_count}")
  }

  if result_count != callee.result_count {
    fail misuse(name, "returns {callee.result_count.with_noun("value")}, not {result_count}")
  }

  callee.index
}

// Works out the arguments, and returns the step that makes the call, without its targets.
fn Builder.call(edit self, name: Name, callee: Size, arguments: [Form]) -> Step {
  Step { action: :call(callee), operands: @operands(arguments), offset: name.offset }
}
