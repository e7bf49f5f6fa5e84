// Runs the printed listing on a second machine, which knows nothing but the text. It has one stack
// for all calls, as a real terminal would, and tests the rules as it goes.
import ./compiler
import ./interpreter
import ./operators { Binary }
import ./parser
import ./random_scripts

data Row { words: List<Text>, stack: List<Text> }

type Terminal { rows: List<Row>, reach: Int, stack: List<Int> }

fn rows_of(listing: Str) -> List<Row> {
  listing.lines().filter_map(line => {
    (instruction, contents) = line.cut('[')
    stack = (try contents).cut(']').0
    Row {
      words: instruction.words().map(word => "{word}").split_off(1),
      stack: stack.words().map(word => "{word}"),
    }
  })
}

// Labels belong to their function, so the search starts at its first row.
fn Terminal.label(self, name: Str, from: Size) -> Size {
  from + (@rows[from..].find_where(row => row.words == ["{name}:"]) else panic("no label {name}"))
}

fn Terminal.pop(edit self) -> Int { @stack.pop() else panic("the stack is empty") }

fn Terminal.call(edit self, function: Str) {
  entry = @label(function, 0)
  base = @stack.size - @rows[entry].stack.size
  callers = copy @stack[..base]
  var at = entry, memory = Map<Text, Int>()
  while @rows[at].words != ["ret"] {
    at += 1
    row = copy @rows[at]
    goes_to = @execute(row.words, edit memory)

    // The stack is as high as it's listed, and has the numbers that are listed.
    expect @stack.size == base + row.stack.size and @stack[..base] == callers
    for position, name in row.stack {
      expect name.to_int() is none or name.to_int() == @stack[base + position]
    }

    if goes_to is some(label) {
      at = @label(label, entry)
      expect_agreement(row, @rows[at])
    } else if row.words[0].ends_with(":") {
      expect_agreement(@rows[at - 1], row)
    }
  }
}

fn expect_agreement(path: Row, label: Row) {
  expect path.stack.size == label.stack.size
  for at, name in label.stack { expect name == "_" or name == path.stack[at] }
}

// Returns the label to jump to, if any.
fn Terminal.execute(edit self, words: [Text], edit memory: Map<Text, Int>) -> Text? {
  match words {
    ["jump", label] => return label
    ["jz", label] => if @pop() == 0 { return label }
    ["jnz", label] => if @pop() != 0 { return label }
    ["call", function] => @call(function)
    ["push", number] => @stack.push(number.to_int() else panic("not a number"))
    ["dup", depth] => @stack.push(@stack[@reached(depth)])
    ["swap", depth] => @stack.swap(@reached(depth), @stack.size - 1)
    ["drop"] => _ = @pop()
    ["store", slot] => memory[slot] = @pop()
    ["load", slot] => @stack.push(memory.get(slot) else panic("an empty slot"))
    ["neg"] => @stack.push(-@pop())
    ["not"] => @stack.push(if @pop() == 0 { 1 } else { 0 })
    [word] if Binary.all.first_where(operator => operator.mnemonic == word) is some(operator) => {
      right = @pop()
      @stack.push(operator.apply(@pop(), right))
    }
    else => expect words[0] == "ret" or words[0] == ";" or words[0].ends_with(":")
  }

  none
}

fn Terminal.reached(self, depth: Str) -> Int {
  number = depth.to_int() else panic("not a number")
  expect 1 <= number <= @reach
  @stack.size - number
}

test "the listing of a random script runs as its source does" {
  set_time_limit(120s)
  reach = each(2, 3, 5)
  var compared = 0
  for seed in 0..60 {
    arguments: List<Int> = [seed, 3, 0, -2, 11]
    script = random_scripts.script(seed, arguments.size)
    expected = interpreter.call(
      parser.parse(script),
      "f2",
      arguments,
    ) catch interpreter.Stopped(_) {
      continue
    }

    program = compiler.compile(script, reach).program
    listing =
      program.routines.map(routine => list(program, routine, LineIndex.new(script))).join("\n")
    var terminal = Terminal { rows: rows_of(listing), reach, stack: arguments }
    terminal.call("f2")
    expect terminal.stack == expected
    compared += 1
  }

  expect compared > 45
}

test "the mnemonics are the ones that README.md gives" {
  expect Binary.all.map(operator => "{operator.symbol} {operator.mnemonic}").join(", ")
    == "+ add, - sub, * mul, / div, % rem, == eq, != ne, < lt, <= le, > gt, >= ge"
}

test "slots and assignments are shown" {
  script = "fn f(a, b, c) \{ let d = b  return a - c - d + a, 7 }"
  program = compiler.compile(script, 2).program
  listing = list(program, program.routines[0], LineIndex.new(script))
  expect listing.contains("store m0             [a b]  m0:c\n")
  expect listing.contains("; d = b              [a d]  m0:c\n")
}

test "two calls' results have different names, and no label has a function's name" {
  script = "fn end1(n) \{ if n \{ n = end1(n - 1) + end1(0) }  return n }"
  program = compiler.compile(script, 4).program
  listing = list(program, program.routines[0], LineIndex.new(script))
  expect listing.contains("[end1$2 end1$3]")
  expect listing.contains("jz .end1 ") and listing.contains("call end1 ")
}
