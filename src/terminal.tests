// A second machine, which knows nothing of the code but its printed listing. It has one stack for
// all calls, as a real terminal would, and tests the rules as it goes.
import ./interpreter { Variables }
import ./operators { Binary }
import ./parser

data Row { line: Text, words: List<Text>, stack: List<Text>, slots: Map<Text, Text> }

// One call. `named` has the number that each name was last given, by a step of the source.
data Call { base: Int, memory: Map<Text, Int> = Map(), named: Variables = Map() }

type Terminal {
  rows: List<Row>,
  reach: Int,
  stack: List<Int>,
  to_see: List<Variables>,  // what the interpreter saw, with the next one last
  trace: List<Text> = [],
  max_height: Int,
  unshown: Row? = none,  // it has run, but its stack isn't in the trace yet
}

// Calls a function in both the script and its listing, and expects the same of both throughout.
// Returns the rows that its trace should have. Fails if the script stops at an error.
pub fn run(
  script: Str,
  listing: Str,
  reach: Int,
  function: Str,
  arguments: [Int],
  max_height: Int = Int.max_value(),
) -> List<Text> {
  source = interpreter.run(parser.parse(script), function, arguments)
  var terminal = Terminal {
    rows: rows_of(listing),
    reach,
    max_height,
    stack: arguments,
    to_see: source.seen.reversed(),
  }

  _ = terminal.call(function, is_outermost: true)
  expect terminal.stack == source.results and terminal.to_see.is_empty()
  terminal.trace
}

// A row as `run` gives it, with one space between its words.
pub fn unpadded(row: Str) -> Text { row.words().list().join(" ") }

fn rows_of(listing: Str) -> List<Row> {
  listing.lines().filter_map(line => {
    (instruction, contents) = line.cut('[')
    (stack, memory) = (try contents).cut(']')
    var slots = Map<Text, Text>()
    for word in (memory else panic("no `]`")).words() {
      (slot, some(name)) = word.cut(':') else panic("no name in {word}")
      expect not slots.has(slot)
      slots[slot] = name
    }

    words = instruction.words().map(word => "{word}")
    Row { line: words[0], words: words[1..], stack: stack.words().map(word => "{word}"), slots }
  })
}

// Labels belong to their function, so the search starts at its first row.
fn Terminal.label(self, name: Str, from: Size) -> Size {
  from + (@rows[from..].find_where(row => row.words == ["{name}:"]) else panic("no label {name}"))
}

fn Terminal.pop(edit self) -> Int { @stack.pop() else panic("the stack is empty") }

// Returns how many results the function leaves.
fn Terminal.call(edit self, function: Str, is_outermost: Bool = false) -> Int {
  entry = @label(function, 0)
  var at = entry, call = Call { base: @stack.size - @rows[entry].stack.size }
  callers = copy @stack[..call.base]
  @name_results(edit call, @rows[entry], @rows[entry].stack.size)
  @expect_listed(call, @rows[entry])
  while @rows[at].words != ["ret"] {
    @show(call, copy @rows[at])
    above = copy @rows[at]
    at += 1
    row = copy @rows[at]
    if row.words[0] != ";" { @unshown = row }
    goes_to = @execute(edit call, above, row)
    @expect_listed(call, row)
    expect @stack[..call.base] == callers

    if goes_to is some(label) {
      at = @label(label, entry)
      expect_agreement(row, @rows[at])
    } else if row.words[0].ends_with(":") {
      expect_agreement(above, row)
    }
  }

  if is_outermost { @show(call, copy @rows[at - 1]) }
  @stack.size - call.base
}

// Traces the row that ran last, with the names at the row that it has led to.
fn Terminal.show(edit self, call: Call, now: Row) {
  ran = @unshown.take() else return
  stack = List.filled_by(now.stack.size, at => numbered(now.stack[at], @stack[call.base + at]))
  slots = now.slots.map((slot, name) => " {slot}:{numbered(name, call.number_of(name))}")
  @trace.push("{ran.line} {ran.words.join(" ")} [{stack.join(" ")}]{slots.join("")}")
}

fn numbered(name: Str, number: Int) -> Text {
  if name.to_int() is none { "{name}={number}" } else { name }
}

// Returns the label to jump to, if any.
fn Terminal.execute(edit self, edit call: Call, above: Row, row: Row) -> Text? {
  match row.words {
    ["jump", label] => return label
    ["jz", label] => if @pop() == 0 { return label }
    ["jnz", label] => if @pop() != 0 { return label }
    ["call", function] => {
      @expect_source_variables(call, above)
      @name_results(edit call, row, @call(function))
    }
    ["ret"] => @expect_source_variables(call, above)
    ["push", number] => @stack.push(number.to_int() else panic("not a number"))
    ["dup", depth] => @stack.push(@stack[@reached(depth)])
    ["swap", depth] => @stack.swap(@reached(depth), @stack.size - 1)
    ["drop"] => _ = @pop()
    ["store", slot] => {
      expect row.slots.get(slot) == above.name_at(1)
      call.memory[slot] = @pop()
    }
    ["load", slot] => {
      expect above.slots.get(slot) == row.name_at(1)
      @stack.push(call.memory.get(slot) else panic("an empty slot"))
    }
    ["neg"] => @put(edit call, row, -@pop(), ["(-{above.name_at(1)})"])
    ["not"] => @put(edit call, row, if @pop() == 0 { 1 } else { 0 }, ["(!{above.name_at(1)})"])
    [word] if Binary.all.first_where(operator => operator.mnemonic == word) is some(operator) => {
      @expect_source_variables(call, above)
      right = @pop()
      @put(edit call, row, operator.apply(@pop(), right), spellings(operator, above))
    }
    [";", ..] => call.assign(row.words[1..].join(" "))
    else => expect row.words is [label] and label.ends_with(":")
  }

  none
}

fn Terminal.reached(self, depth: Str) -> Int {
  number = depth.to_int() else panic("not a number")
  expect 1 <= number <= @reach
  @stack.size - number
}

// Names

fn Row.name_at(self, depth: Int) -> Text { @stack[@stack.size - depth] }

fn Call.number_of(self, name: Str) -> Int {
  name.to_int() else @named.get(name) else panic("nothing is called {name}")
}

// Does an assignment such as `a, b = b, 5`.
fn Call.assign(edit self, assignment: Str) {
  (targets, some(values)) = assignment.cut_text(" = ") else panic("not an assignment")
  numbers = values.split_text(", ").map(name => @number_of(name))
  for at, target in targets.split_text(", ").list() { @named[target] = numbers[at] }
}

// The expressions that the operator works out, from the two values on top.
fn spellings(operator: Binary, above: Row) -> List<Text> {
  (left, right) = (above.name_at(2), above.name_at(1))
  var found: List<Text> = ["({left}{operator.symbol}{right})"]
  if operator.mirrored() is some(mirror) { found.push("({right}{mirror.symbol}{left})") }
  found
}

// Pushes an operator's answer. If it's named after an expression, that has to be one of these.
fn Terminal.put(edit self, edit call: Call, row: Row, answer: Int, expressions: [Text]) {
  @stack.push(answer)
  @name_results(edit call, row, 1)
  expect not row.name_at(1).starts_with("(") or expressions.has(row.name_at(1))
}

fn Terminal.name_results(self, edit call: Call, row: Row, count: Int) {
  for depth in 1..=count { call.named[row.name_at(depth)] = @stack[@stack.size - depth] }
}

// The stack is as high as it's listed, and each name, there or in a slot, is beside its number.
fn Terminal.expect_listed(self, call: Call, row: Row) {
  expect @stack.size == call.base + row.stack.size and @stack.size <= @max_height
  for at, name in row.stack {
    expect name == "_" or @stack[call.base + at] == call.number_of(name)
  }

  for slot, name in row.slots { expect call.memory.get(slot) == call.number_of(name) }
}

// Each variable that's listed is one that the source has now, with the same number.
fn Terminal.expect_source_variables(edit self, call: Call, row: Row) {
  variables = @to_see.pop() else panic("the source has already finished")
  for name in row.stack + row.slots.values() {
    is_variable = name[0].is_letter() and not name.has('$')
    expect not is_variable or variables.get(name) == call.number_of(name)
  }
}

fn expect_agreement(path: Row, label: Row) {
  expect path.stack.size == label.stack.size
  for at, name in label.stack { expect name == "_" or name == path.stack[at] }
  for slot, name in label.slots { expect path.slots.get(slot) == name }
}
