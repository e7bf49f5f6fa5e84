// Makes valid scripts that always finish, with every kind of statement and many values live at
// once.
import random

data Callee { name: Text, parameter_count: Int, result_count: Int }

type Writer {
  rng: random.Rng,
  callees: List<Callee> = [],  // the functions so far, which later ones may call
  variables: List<Text> = [],  // those in scope, apart from the loops' counters
  names_used: Int = 0,
  result_count: Int = 0,
}

// The last function is called `f2`, and has this many parameters.
pub fn script(seed: Int, parameter_count: Int) -> Text {
  var writer = Writer { rng: random.new(seed) }
  helpers = writer.function("f0", writer.rng.below(7)) + writer.function("f1", writer.rng.below(4))
  helpers + writer.function("f2", parameter_count)
}

fn Writer.function(edit self, name: Str, parameter_count: Int) -> Text {
  @variables = @fresh_names(parameter_count)
  @result_count = if @rng.chance(0.5) { 1 } else { @rng.between(2, 6) }
  heading = "fn {name}({@variables.join(", ")})"
  body = @statements(@rng.below(8), depth: 2, is_in_loop: false)
  text = "{heading} \{\n{body}{@finish()}}\n"
  @callees.push(Callee { name, parameter_count, result_count: @result_count })
  text
}

fn Writer.fresh_names(edit self, count: Int) -> List<Text> {
  @names_used += count
  List.filled_by(count, at => "v{@names_used - count + at}")
}

fn Writer.finish(edit self) -> Text { "return {@expressions(@result_count, 1)}\n" }

fn Writer.statements(edit self, count: Int, depth: Int, is_in_loop: Bool) -> Text {
  var text = ""
  for _ in 0..count {
    text += match @rng.below(if depth > 0 { 8 } else { 5 }) {
      0 | 1 => @declaration()
      2..=4 => @assignment()
      5 | 6 => @choice(depth - 1, is_in_loop)
      else => @repetition(depth - 1)
    }
  }

  text
}

fn Writer.declaration(edit self) -> Text {
  count = @target_count()
  values = @values(count)
  names = @fresh_names(count)
  @variables.extend(names)
  "let {names.join(", ")} = {values}\n"
}

fn Writer.assignment(edit self) -> Text {
  count = @target_count()
  if count > @variables.size { return @declaration() }
  "{@rng.sample(@variables, count).join(", ")} = {@values(count)}\n"
}

fn Writer.target_count(edit self) -> Int {
  if @rng.chance(0.7) { 1 } else { @rng.between(2, 5) }
}

fn Writer.values(edit self, count: Int) -> Text {
  if @rng.chance(0.4) and @call(count, 1) is some(call) { return call }
  @expressions(count, if count == 1 { 3 } else { 1 })
}

// With `may_leave`, the block might end by jumping away.
fn Writer.block(edit self, depth: Int, is_in_loop: Bool, may_leave: Bool) -> Text {
  outer = @variables.size
  var text = @statements(@rng.below(4), depth, is_in_loop)
  if may_leave {
    text += match @rng.below(8) {
      0 => @finish()
      1 | 2 if is_in_loop => "break\n"
      3 | 4 if is_in_loop => "continue\n"
      else => ""
    }
  }

  @variables.truncate(outer)
  text
}

fn Writer.choice(edit self, depth: Int, is_in_loop: Bool) -> Text {
  var text = "if {@expression(2)} \{\n{@block(depth, is_in_loop, true)}}"
  while @rng.chance(0.3) {
    text += " else if {@expression(2)} \{\n{@block(depth, is_in_loop, true)}}"
  }

  if @rng.chance(0.5) { text += " else \{\n{@block(depth, is_in_loop, false)}}" }
  text + "\n"
}

fn Writer.repetition(edit self, depth: Int) -> Text {
  counter = @fresh_names(1)[0]
  opening = match @rng.below(3) {
    0 => "while {counter} > 0 \{"
    1 => "while {counter} and {@expression(1)} \{"
    else => "while 1 \{ if not {counter} \{ break }"
  }

  body = @block(depth, true, true)
  "let {counter} = {@rng.below(4)}\n{opening}\n{counter} = {counter} - 1\n{body}}\n"
}

fn Writer.expressions(edit self, count: Int, depth: Int) -> Text {
  List.filled_by(count, _ => @expression(depth)).join(", ")
}

const operators: List<Text> = [
  "+", "+", "+", "-", "-", "-", "-", "*", "*", "==", "!=", "<", "<=", ">", ">=", "and", "or",
]

fn Writer.expression(edit self, depth: Int) -> Text {
  if depth == 0 or @rng.chance(0.25) {
    if @rng.chance(0.8) and @rng.choice(@variables) is some(variable) { return variable }
    return "{@rng.between(-9, 30)}"
  }

  if @rng.chance(0.1) and @call(1, depth - 1) is some(call) { return call }
  left = @expression(depth - 1)
  match @rng.below(40) {
    0 | 1 => "-{left}"
    2 | 3 => "(not {left})"
    4 => "({left} {if @rng.chance(0.5) { "/" } else { "%" }} {@expression(depth - 1)})"
    5..=7 => "({left} % 97 / 2)"
    else => "({left} {operators[@rng.below(operators.size)]} {@expression(depth - 1)})"
  }
}

fn Writer.call(edit self, result_count: Int, depth: Int) -> Text? {
  callee = try @rng.choice(@callees.filter(candidate => candidate.result_count == result_count))
  "{callee.name}({@expressions(callee.parameter_count, depth)})"
}
