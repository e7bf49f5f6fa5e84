// Makes valid scripts from a seed. Choose one by what the test is about:
//
//   script                 anything: three large functions, with every kind of statement
//   small_script           the reach: one small function that's on the verge of fitting
//   plain_script           the order of values: one function with many simple results
//   calling_script         calls and figures: short functions that call one another
//   layered_script         --slots: formulas whose callers gain from their being fitted
//   numeric_script         shortening: zeros, ones and ways to stop
//   padded_script          shortening: `script`, with operators that are taken away
//   with_unread_variables  trimming: a `small_script`, with assignments that nothing reads
//
// All but those from `calling_script` always finish. A test that runs one calls `f2`, which
// `script`, `padded_script` and `numeric_script` have.
import random
import ./stages { lowered }

// A function that recurses has one more parameter, `depth`, at the position `depth_at`. It makes no
// calls once that's down to 0.
data Callee { name: Text, parameter_count: Int, result_count: Int, depth_at: Int? }

type Writer {
  rng: random.Rng,
  callees: List<Callee> = [],  // those that may be called from here
  variables: List<Text> = [],  // those in scope, apart from the loops' counters and `depth`
  names_in_scope: Int = 0,     // a name is free again once its block has ended
  result_count: Int = 0,
  has_depth: Bool = false,
  max_width: Int = Int.max_value(),  // how many values a function may take or return
  favors_numbers: Bool = false,
  padding: random.Rng? = none,  // apart from `rng`, so that padding changes nothing else
}

// Three functions with many values live at once. `f2` has this many parameters, and may call `f0`
// and `f1`. They're written in any order.
pub fn script(seed: Int, parameter_count: Int, max_width: Int = Int.max_value()) -> Text {
  written_by(Writer { rng: random.new(seed), max_width }, parameter_count)
}

// The same script as `script` gives, with operators added that shortening takes away.
pub fn padded_script(seed: Int, parameter_count: Int) -> Text {
  written_by(Writer { rng: random.new(seed), padding: random.new(seed) }, parameter_count)
}

fn written_by(take writer: Writer, parameter_count: Int) -> Text {
  recurses = writer.rng.chance(0.4)
  helpers: List<Callee> = [
    writer.callee("f0", writer.rng.below(7), recurses),
    writer.callee("f1", writer.rng.below(4), recurses),
  ]

  var functions = List.filled_by(
    helpers.size,
    at => writer.function(helpers[at], helpers[..if recurses { helpers.size } else { at }]),
  )

  functions.push(writer.function(writer.callee("f2", parameter_count, false), helpers))
  writer.rng.shuffle(edit functions)
  functions.join("")
}

// One function with only a few values, so that it's on the verge of fitting a short reach.
pub fn small_script(seed: Int) -> Text {
  var writer = Writer { rng: random.new(seed) }
  writer.variables = writer.fresh_names(writer.rng.between(1, 4))
  writer.result_count = writer.rng.between(1, 3)
  parameters = writer.variables.join(", ")
  body = writer.statements(writer.rng.below(3), depth: 1, is_in_loop: false)
  "fn f({parameters}) \{\n{body}return {writer.expressions(writer.result_count, 2)}\n}\n"
}

// Has a `small_script` copy its parameters to variables that aren't read: alone, along with other
// values, and by way of one another.
pub fn with_unread_variables(script: Str, seed: Int) -> Text {
  var rng = random.new(seed), text = ""
  lines = script.lines()
  for at, line in lines {
    value = "v{rng.below(lines[0].count(",") + 1)}"
    if at > 0 and not line.starts_with("}") {
      text += match rng.below(3) {
        0 => "let u{at} = {value}\n"
        1 => "let u{at} = {value}  let w{at}, x{at} = u{at}, 7\n"
        else => ""
      }
    }

    if line.strip_prefix("let ") is some(rest) and rest.has(',') {
      text += "let y{at}, {rest.replace(" = ", " = {value}, ")}\n"
    } else {
      text += "{line}\n"
    }
  }

  text
}

// One function whose expressions are mostly plain values and negations, so that it's the order of
// its values that strains the reach, and not the room that it takes to work them out.
pub fn plain_script(seed: Int) -> Text {
  var writer = Writer { rng: random.new(seed) }
  writer.variables = writer.fresh_names(writer.rng.between(1, 6))
  writer.result_count = writer.rng.between(2, 6)
  parameters = writer.variables.join(", ")
  body = writer.statements(writer.rng.below(2), depth: 1, is_in_loop: false)
  results = List.filled_by(writer.result_count, _ => {
    if writer.rng.chance(0.5) {
      "-{writer.expression(0)}"
    } else {
      writer.expression(writer.rng.below(2))
    }
  })

  "fn f({parameters}) \{\n{body}return {results.join(", ")}\n}\n"
}

// A function `f2` of two parameters, whose expressions are full of zeros, ones and ways to stop.
pub fn numeric_script(seed: Int) -> Text {
  var writer = Writer { rng: random.new(seed), favors_numbers: true, result_count: 1 }
  writer.callees = [Callee { name: "f0", parameter_count: 1, result_count: 1, depth_at: none }]
  writer.variables = writer.fresh_names(2)
  body = writer.statements(writer.rng.below(2), depth: 1, is_in_loop: false)
  "fn f0(a) \{ return 12 / a }\nfn f2(v0, v1) \{\n{body}return {writer.expression(3)}\n}\n"
}

// Several short functions that call one another every which way, often with nothing left to do.
pub fn calling_script(seed: Int) -> Text {
  var writer = Writer { rng: random.new(seed) }
  functions = List.filled_by(writer.rng.between(1, 7), at => {
    Callee { name: "f{at}", parameter_count: writer.rng.below(5), result_count: 1, depth_at: none }
  })

  var text = ""
  for at, function in functions {
    writer.variables = writer.fresh_names(function.parameter_count)
    writer.callees = if writer.rng.chance(0.3) { functions } else { functions[at + 1..] }
    results = List.filled_by(2, _ => {
      call = writer.call(1, writer.rng.below(2)) else writer.expression(2)
      if writer.rng.chance(0.3) { "{call} - {writer.expression(1)}" } else { call }
    })

    text += "fn {function.name}({writer.variables.join(", ")}) \{\n"
    text += "if {writer.expression(0)} \{ return {results[0]} }\nreturn {results[1]}\n}\n"
  }

  text
}

// A few short formulas, in any order, each of which calls one that was made before it. They often
// have arguments that they don't use, so fitting one may leave more room for its caller.
pub fn layered_script(seed: Int) -> Text {
  var writer = Writer { rng: random.new(seed) }
  var functions = List.filled_by(writer.rng.between(2, 3), at => {
    count = writer.rng.between(2, 5)
    writer.variables = writer.fresh_names(count)
    parameters = writer.variables.join(", ")
    writer.variables = writer.rng.sample(writer.variables, writer.rng.between(1, count))
    first = writer.expression(1)
    second = writer.call(1, 0) else writer.expression(2)
    writer.callees.push(Callee {
      name: "f{at}",
      parameter_count: count,
      result_count: 1,
      depth_at: none,
    })

    "fn f{at}({parameters}) \{ return {first} - {second} }\n"
  })

  writer.rng.shuffle(edit functions)
  functions.join("")
}

fn Writer.callee(edit self, name: Str, wanted_count: Int, recurses: Bool) -> Callee {
  parameter_count = min(wanted_count, if recurses { @max_width - 1 } else { @max_width })
  Callee {
    name,
    parameter_count,
    result_count: if @rng.chance(0.5) { 1 } else { min(@rng.between(2, 6), @max_width) },
    depth_at: if recurses { @rng.between(0, parameter_count) } else { none },
  }
}

fn Writer.function(edit self, function: Callee, callees: [Callee]) -> Text {
  @names_in_scope = 0
  @variables = @fresh_names(function.parameter_count)
  @result_count = function.result_count
  @has_depth = function.depth_at is not none
  var parameters = copy @variables, body = ""
  if function.depth_at is some(at) {
    parameters.insert(at, "depth")
    @callees = []
    body = "if depth <= 0 \{ {@finish()}}\n"
  }

  @callees = callees
  body += @statements(@rng.below(8), depth: 2, is_in_loop: false)
  if @has_depth and @rng.choice(callees) is some(callee) {
    body += @declared(callee.result_count, @call_of(callee, 1))
  }

  "fn {function.name}({parameters.join(", ")}) \{\n{body}{@ending()}}\n"
}

fn Writer.fresh_names(edit self, count: Int) -> List<Text> {
  @names_in_scope += count
  List.filled_by(count, at => "v{@names_in_scope - count + at}")
}

// The last statement of a function, which returns on every path.
fn Writer.ending(edit self) -> Text {
  match @rng.below(10) {
    0 => "if {@expression(1)} \{\n{@finish()}} else \{\n{@finish()}}\n"
    1 => "while 1 \{\n{@statements(1, depth: 1, is_in_loop: false)}{@finish()}}\n"
    else => @finish()
  }
}

fn Writer.finish(edit self) -> Text { "return {@expressions(@result_count, 1)}\n" }

fn Writer.statements(edit self, count: Int, depth: Int, is_in_loop: Bool) -> Text {
  var text = ""
  for _ in 0..count {
    text += match @rng.below(if depth > 0 { 8 } else { 5 }) {
      0 | 1 => @declaration()
      2..=4 => @assignment()
      5 | 6 => @choice(depth - 1, is_in_loop)
      else => @repetition(depth - 1)
    }
  }

  text
}

fn Writer.declaration(edit self) -> Text {
  count = @target_count()
  @declared(count, @values(count))
}

fn Writer.declared(edit self, count: Int, values: Str) -> Text {
  names = @fresh_names(count)
  @variables.extend(names)
  "let {names.join(", ")} = {values}\n"
}

fn Writer.assignment(edit self) -> Text {
  count = @target_count()
  if count > @variables.size { return @declaration() }
  "{@rng.sample(@variables, count).join(", ")} = {@values(count)}\n"
}

fn Writer.target_count(edit self) -> Int {
  if @rng.chance(0.7) { 1 } else { @rng.between(2, 5) }
}

fn Writer.values(edit self, count: Int) -> Text {
  if @rng.chance(0.4) and @call(count, 1) is some(call) { return call }
  @expressions(count, if count == 1 { 3 } else { 1 })
}

// With `may_leave`, the block might end by jumping away.
fn Writer.block(edit self, depth: Int, is_in_loop: Bool, may_leave: Bool) -> Text {
  (variable_count, name_count) = (@variables.size, @names_in_scope)
  var text = @statements(@rng.below(4), depth, is_in_loop)
  if may_leave {
    text += match @rng.below(8) {
      0 => @finish()
      1 | 2 if is_in_loop => "break\n"
      3 | 4 if is_in_loop => "continue\n"
      else => ""
    }
  }

  @variables.truncate(variable_count)
  @names_in_scope = name_count
  text
}

fn Writer.choice(edit self, depth: Int, is_in_loop: Bool) -> Text {
  var text = "if {@expression(2)} \{\n{@block(depth, is_in_loop, true)}}"
  while @rng.chance(0.3) {
    text += " else if {@expression(2)} \{\n{@block(depth, is_in_loop, true)}}"
  }

  if @rng.chance(0.5) { text += " else \{\n{@block(depth, is_in_loop, false)}}" }
  text + "\n"
}

fn Writer.repetition(edit self, depth: Int) -> Text {
  counter = @fresh_names(1)[0]
  opening = match @rng.below(3) {
    0 => "while {counter} > 0 \{"
    1 => "while {counter} and {@expression(1)} \{"
    else => "while 1 \{ if not {counter} \{ break }"
  }

  body = @block(depth, true, true)
  "let {counter} = {@rng.below(4)}\n{opening}\n{counter} = {counter} - 1\n{body}}\n"
}

fn Writer.expressions(edit self, count: Int, depth: Int) -> Text {
  List.filled_by(count, _ => @expression(depth)).join(", ")
}

const operators: List<Text> = [
  "+", "+", "+", "-", "-", "-", "-", "*", "*", "==", "!=", "<", "<=", ">", ">=", "and", "or",
]

fn Writer.expression(edit self, depth: Int) -> Text {
  text = if @favors_numbers { @numeric_expression(depth) } else { @usual_expression(depth) }
  if edit @padding is some(rng) { padded(text, @variables, edit rng) } else { text }
}

fn padded(text: Str, variables: [Text], edit rng: random.Rng) -> Text {
  other = rng.choice(variables) else "7"
  zeros: List<Text> = [
    "0",
    "(not 5)",
    "-(4 % 2)",
    "(3 and 0)",
    "{other} * 0",
    "0 * ({other} / 9 < 2)",
  ]
  ones: List<Text> = ["1", "(not 0)", "(2 < 3)", "(0 or 0 or 8)", "({other} * 0 + 1)"]
  (zero, one) = (zeros[rng.below(zeros.size)], ones[rng.below(ones.size)])
  match rng.below(8) {
    0 => "({text} + {zero})"
    1 => "({zero} + {text} - {zero})"
    2 => "({one} * {text})"
    3 => "({text} * {one} / {one})"
    else => text
  }
}

const favored_numbers: List<Int> = [0, 0, 0, 0, 1, 1, 1, 2, -1, 7, Int.max_value(), Int.min_value()]

fn Writer.numeric_expression(edit self, depth: Int) -> Text {
  if depth == 0 or @rng.chance(0.25) {
    if @rng.chance(0.35) and @rng.choice(@variables) is some(variable) { return variable }
    return "{favored_numbers[@rng.below(favored_numbers.size)]}"
  }

  if @rng.chance(0.1) and @call(1, depth - 1) is some(call) { return call }
  var text = @expression(depth - 1)
  (choices, count) = match @rng.below(12) {
    0 => return "-{text}"
    1 => return "(not {text})"
    2 => ("== != < <= > >=", 1)
    3 | 4 => ("and or", @rng.between(1, 3))
    else => ("+ + - * * * * * / %", @rng.between(1, 3))
  }

  symbols = choices.words().list()
  for _ in 0..count {
    text += " {symbols[@rng.below(symbols.size)]} {@expression(depth - 1)}"
  }

  "({text})"
}

fn Writer.usual_expression(edit self, depth: Int) -> Text {
  if depth == 0 or @rng.chance(0.25) {
    if @rng.chance(0.8) and @rng.choice(@variables) is some(variable) { return variable }
    return "{@rng.between(-9, 30)}"
  }

  if @rng.chance(0.1) and @call(1, depth - 1) is some(call) { return call }
  left = @expression(depth - 1)
  match @rng.below(40) {
    0 | 1 => "-{left}"
    2 | 3 => "(not {left})"
    4 => "({left} {if @rng.chance(0.5) { "/" } else { "%" }} {@expression(depth - 1)})"
    5..=7 => "({left} % 97 / 2)"
    else => "({left} {operators[@rng.below(operators.size)]} {@expression(depth - 1)})"
  }
}

fn Writer.call(edit self, result_count: Int, depth: Int) -> Text? {
  callee = try @rng.choice(@callees.filter(candidate => candidate.result_count == result_count))
  @call_of(callee, depth)
}

fn Writer.call_of(edit self, callee: Callee, depth: Int) -> Text {
  var arguments = List.filled_by(callee.parameter_count, _ => @expression(depth))
  if callee.depth_at is some(at) {
    arguments.insert(at, if @has_depth { "depth - 1" } else { "{@rng.between(1, 2)}" })
  }

  "{callee.name}({arguments.join(", ")})"
}

test "the scripts often recurse, call later functions and declare a name again" {
  var calls_itself = 0, calls_later = 0, declares_again = 0
  for seed in 0..100 {
    for index, function in lowered(script(seed, 3)) {
      actions = function.blocks.flat_map(block => block.steps.map(step => step.action))
      names = function.variable_names.filter(name => name.starts_with("v"))
      if actions.has(:call(index)) { calls_itself += 1 }
      if actions.any(action => action is :call(callee) and callee > index) { calls_later += 1 }
      if Set.of(names).size < names.size { declares_again += 1 }
    }
  }

  expect calls_itself >= 30 and calls_later >= 30 and declares_again >= 30
}
