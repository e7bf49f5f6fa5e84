// Turns a syntax tree into blocks of steps, and reports the mistakes that the parser can't see.
// Operators and calls stay in the order that they were written in, so the same one fails first.
import ./blocks { Blocks, Exit, Outcomes }
import ./flow { Operand, Step, Variable }
import ./naming { Naming }
import ./scope { Scope, misuse }
import ./short { Connective, Form, Part }
import ./shorten
import ./syntax { Condition, Expression, Guarded, Name, ScriptError, Statement }

type Builder { scope: Scope, naming: Naming = Naming(), blocks: Blocks = Blocks() }

pub fn lower(functions: [syntax.Function]) -> List<flow.Function> {
  signatures = scope.signatures(functions)
  functions.map(function => Builder { scope: Scope(signatures) }.function(function))
}

fn Builder.function(take self, function: syntax.Function) -> flow.Function {
  @scope.declare(function.parameters, function.parameters.map(name => @naming.declare(name.text)))
  @body(function.body)
  if @blocks.is_open {
    fail misuse(function.name, "can reach its end without a `return`")
  }

  flow.Function {
    name: function.name.text,
    offset: function.name.offset,
    parameter_count: function.parameters.size,
    result_count: function.result_count,
    variable_names: @naming.names,
    declared: @naming.declared,
    blocks: @blocks.into_list(),
  }
}

// Statements. Each has its expressions looked over for mistakes before they're shortened.

fn Builder.body(edit self, statements: [Statement]) {
  var declared = List<Name>()
  for statement in statements {
    if not @blocks.is_open {
      fail ScriptError { offset: statement.offset, message: "this can never run" }
    }

    @statement(statement)
    if statement.kind is :declare(names, _) { declared.extend(names) }
  }

  @scope.forget(declared)
}

fn Builder.statement(edit self, statement: Statement) {
  offset = statement.offset
  match statement.kind {
    :declare(names, values) => {
      targets = names.map(name => @naming.declare(name.text))
      @assign(targets, values, offset)
      @scope.declare(names, targets)
    }
    :assign(names, values) => @assign(@scope.targets(names), values, offset)
    :choose(arms, otherwise) => @choose(arms, otherwise, offset)
    :repeat(guarded) => @repeat(guarded, offset)
    :leave_loop => {
      @refuse_outside_loop("break", offset)
      @blocks.leave_loop(offset)
    }
    :restart_loop => {
      @refuse_outside_loop("continue", offset)
      @blocks.restart_loop(offset)
    }
    :finish(values) => {
      for value in values { @scope.look_over(value) }
      results = @operands(shorten.all(values))
      @blocks.finish(results, offset)
    }
  }
}

fn Builder.refuse_outside_loop(self, keyword: Str, offset: Size) {
  if not @blocks.is_in_loop() {
    fail ScriptError { offset, message: "`{keyword}` is outside any loop" }
  }
}

fn Builder.assign(edit self, targets: [Variable], values: [Expression], offset: Size) {
  @scope.look_over_values(values, targets.size, offset)
  if values is [:call(name, arguments)] {
    step = @call(name, shorten.all(arguments))
    return @blocks.add(Step { ..step, targets })
  }

  forms = shorten.all(values)
  operands = if targets is [target] { [@operand(forms[0], into: target)] } else { @operands(forms) }
  if operands != targets.map(target => Operand.variable(target)) {
    @blocks.add(Step { action: :assign, operands, targets, offset })
  }
}

fn Builder.choose(edit self, arms: [Guarded], otherwise: [Statement], offset: Size) {
  var ends = List<Exit>()
  for index, arm in arms {
    outcomes = @test(arm.condition)
    @blocks.begin(:then, outcomes.yes)
    @body(arm.body)
    ends.append(@blocks.leave(offset))
    if index == arms.size - 1 and otherwise.is_empty() {
      return @blocks.begin(:join, ends + outcomes.no)
    }

    @blocks.begin(:otherwise, outcomes.no)
  }

  @body(otherwise)
  ends.append(@blocks.leave(offset))
  @blocks.begin(:join, ends)
}

fn Builder.repeat(edit self, guarded: Guarded, offset: Size) {
  @blocks.begin_loop(offset)

  // `while 1` isn't tested, so nothing has to follow it. That goes by what was written.
  var exits = List<Exit>()
  if not (guarded.condition.expression is :number(number) and number != 0) {
    outcomes = @test(guarded.condition)
    @blocks.begin(:loop_body, outcomes.yes)
    exits = outcomes.no
  }

  @body(guarded.body)
  @blocks.end_loop(exits, offset)
}

// Ends the open block with branches on a statement's condition.
fn Builder.test(edit self, condition: Condition) -> Outcomes {
  @scope.look_over(condition.expression)
  @branch_on(shorten.shortened(condition.expression), condition.offset)
}

// Short forms. No mistake is left in them, so nothing here fails.

fn Builder.branch_on(edit self, form: Form, offset: Size) -> Outcomes {
  match form {
    :unary(:is_zero, _, inner) => @branch_on(inner, offset).negated()
    :logical(connective, parts) => @test_in_turn(connective, parts)
    else => {
      tested = @operand(form)
      @blocks.branch(tested, offset)
    }
  }
}

// An `and` goes on while its parts say yes. An `or` is the same, with yes and no exchanged.
fn Builder.test_in_turn(edit self, connective: Connective, parts: [Part]) -> Outcomes {
  var all = Outcomes {}
  for part in parts {
    @blocks.begin(:next_test, all.yes)
    tested = @branch_on(part.form, part.offset)
    outcomes = if connective.stops_at { tested.negated() } else { tested }
    all.yes = outcomes.yes
    all.no.append(outcomes.no)
  }

  if connective.stops_at { all.negated() } else { all }
}

fn Builder.operands(edit self, forms: [Form]) -> List<Operand> { forms.map(form => @operand(form)) }

// Adds the steps that work out a short form. If its value takes a step, that writes `into` or a new
// temporary.
fn Builder.operand(edit self, form: Form, into: Variable? = none) -> Operand {
  match form {
    :number(number) => :number(number)
    :variable(name) => :variable(@scope.variable(name))
    :call(name, arguments) => {
      step = @call(name, arguments)
      @compute(step, into else @naming.numbered(name.text))
    }
    :unary(operator, offset, inner) => {
      value = @operand(inner)
      step = Step { action: :unary(operator), operands: [value], offset }
      @compute(step, into else @naming.named_after("{operator.symbol}{@naming.of(value)}"))
    }
    :chain(first, links) => {
      var left = @operand(first)
      for index, link in links {
        right = @operand(link.operand)
        step = Step { action: :binary(link.operator), operands: [left, right], offset: link.offset }
        target = if index == links.size - 1 and into is some(given) {
          given
        } else {
          @naming.named_after("{@naming.of(left)}{link.operator.symbol}{@naming.of(right)}")
        }

        left = @compute(step, target)
      }

      left
    }
    :logical(connective, parts) => {
      outcomes = @test_in_turn(connective, parts)
      @truth(outcomes, into else @naming.numbered(connective.word), parts[0].offset)
    }
    :among(before, inner, after) => {
      _ = @operands(before)

      // What comes after may read the value that `into` has now.
      value = @operand(inner, if after.is_empty() { into } else { none })
      _ = @operands(after)
      value
    }
  }
}

fn Builder.compute(edit self, take step: Step, target: Variable) -> Operand {
  @blocks.add(Step { ..step, targets: [target] })
  :variable(target)
}

// Turns the outcomes of a test into 1 or 0.
fn Builder.truth(edit self, outcomes: Outcomes, target: Variable, offset: Size) -> Operand {
  var ends = List<Exit>()
  @blocks.begin(:then, outcomes.yes)
  @blocks.add(Step { action: :assign, operands: [:number(1)], targets: [target], offset })
  ends.append(@blocks.leave(offset))
  @blocks.begin(:otherwise, outcomes.no)
  @blocks.add(Step { action: :assign, operands: [:number(0)], targets: [target], offset })
  ends.append(@blocks.leave(offset))
  @blocks.begin(:join, ends)
  :variable(target)
}

// Works out the arguments, and returns the step that makes the call, without its targets.
fn Builder.call(edit self, name: Name, arguments: [Form]) -> Step {
  callee = @scope.function(name)
  Step { action: :call(callee), operands: @operands(arguments), offset: name.offset }
}
