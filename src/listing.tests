import ./check { Checked }
import ./code { Reach }
import ./compiler
import ./interpreter { Stopped }
import ./limits { Limits, StackLimit }
import ./machine
import ./operators { Binary }
import ./random_scripts
import ./stages { listing_of }
import ./terminal

fn trace_of(checked: Checked, script: Str, function: Str, arguments: [Int]) -> List<Text> {
  program = checked.program
  lines = LineIndex.new(script)
  routine = program.routines.find_where(routine => routine.source.name == function)
    else panic("no function")
  var rows = List<Text>()
  _ = machine.run(checked, routine, arguments, 1000, (running, line, frame) => {
    if line.instruction is not :rename {
      rows.push(terminal.unpadded(trace_row(program, running, line, frame, lines)))
    }
  })

  rows
}

fn seeds(count: Size) -> List<Int> { List.filled_by(count, seed => Int(seed)) }

// Runs `f2` from its listing on the second machine, and compares the trace with what that saw.
// Returns false if there was nothing to compare, since the script stops at an error.
fn compare_run(script: Str, arguments: [Int], reach: Reach, stack: StackLimit? = none) -> Bool {
  checked = compiler.compile(script, reach, Limits { stack })
  listing = listing_of(checked, script)
  height = stack else Int.max_value()
  expected = terminal.run(script, listing, reach, "f2", arguments, height) catch Stopped(_) {
    return false
  }

  expect trace_of(checked, script, "f2", arguments) == expected
  true
}

test "a random script's listing runs as its source does, and it and the trace show what's there" {
  set_time_limit(480s)
  reach = each(2, 3, 5)
  compared = seeds(60).count(seed => {
    compare_run(random_scripts.script(seed, 5), [seed, 3, 0, -2, 11], reach)
  })

  expect compared > 45
}

test "a fitted listing runs as its source does on a terminal with no more stack than it was given" {
  set_time_limit(480s)
  (reach, stack) = each((4, 2), (2, 3), (4, 4), (3, 6))
  compared = seeds(40).count(seed => {
    compare_run(random_scripts.script(seed, 2, max_width: stack), [seed, -2], reach, stack)
  })

  expect compared > 30
}

// The second machine expects each binary operator that isn't taken away, and no other.
test "a script with much to shorten runs just the operators that are left" {
  set_time_limit(120s)
  compared = seeds(1500).count(seed => compare_run(random_scripts.numeric_script(seed), [3, 5], 4))
  expect compared > 600
}

test "operators that are taken away leave no mark on a listing" {
  set_time_limit(120s)
  for seed in 0..30 {
    (plain, padded) = (random_scripts.script(seed, 3), random_scripts.padded_script(seed, 3))
    expect padded.size > plain.size
    expect listing_of(compiler.compile(padded, 8), padded)
      == listing_of(compiler.compile(plain, 8), plain)
  }
}

// What the script must say, in one of these ways, on the line that's listed beside an instruction.
// Any line will do for a move, a jump or the label that it goes to.
fn wordings(instruction: [Text]) -> List<Text> {
  match instruction {
    ["call", function] => ["{function}("]
    ["ret"] => ["return "]
    ["neg"] => ["-"]
    ["not"] => ["not "]
    ["jz" | "jnz", _] => ["if ", "while ", " and ", " or "]
    [";", ..] => [" = ", " and ", " or "]
    [word] if Binary.all.first_where(operator => operator.mnemonic == word) is some(operator) => [
      " {operator.symbol} ",
      " {(operator.mirrored() else operator).symbol} ",
    ]
    [label] if label.ends_with(":") and not label.starts_with(".") => [
      "fn {label.trim_suffix(":")}(",
    ]
    else => [""]
  }
}

test "each row has the line of the script that it comes from" {
  for seed in 0..10 {
    script = random_scripts.script(seed, 3)
    lines = script.lines()
    for row in listing_of(compiler.compile(script, 1000), script).lines() {
      (numbered, some(_)) = row.cut('[') else continue
      words = numbered.words().map(word => "{word}")
      line = lines[(words[0].to_int() else panic("no line number")) - 1]
      expect wordings(words[1..]).any(wording => line.contains(wording))
    }
  }
}

test "a summary counts the rows above it" (seed: Int) {
  script = random_scripts.small_script(seed)
  rows = listing_of(compiler.compile(script, 2), script).lines().map(row => "{row}")
  words = rows[..rows.size - 1].filter_map(row => row.words().get(1).map(word => "{word}"))
  total = words.count(word => word != ";" and not word.ends_with(":"))
  moves = ["dup", "swap", "store", "load"].map(move => words.count(word => word == move))
  expect rows[rows.size - 1].words().filter_map(word => word.to_int()) == [total] + moves
}

test "the mnemonics are the ones that README.md gives" {
  expect Binary.all.map(operator => "{operator.symbol} {operator.mnemonic}").join(", ")
    == "+ add, - sub, * mul, / div, % rem, == eq, != ne, < lt, <= le, > gt, >= ge"
}

test "slots and assignments are shown" {
  script = "fn f(a, b, c) \{ let d = b  return a - c - d + a, 7 }"
  listing = listing_of(compiler.compile(script, 2), script)
  expect listing.contains("store m0             [a b]  m0:c\n")
  expect listing.contains("; d = b              [a d]  m0:c\n")
}

test "an assignment's row leaves out the variables that aren't read" {
  script = "fn f(a, b) \{ let c, unread = -a, a / b  b = c  return c }"
  listing = listing_of(compiler.compile(script, 4), script)
  expect listing.contains("; c = (-a) ") and listing.count(" = ") == 1 and listing.contains(" div ")
}

test "a dropped `and` still has its rows, since the script doesn't assign it" {
  script = "fn f(a, b) \{ return (a and 7 / b) * 0 }"
  expect listing_of(compiler.compile(script, 4), script).count("; and$3 = ") == 2
}

test "two calls' results have different names, and no label has a function's name" {
  script = "fn end1(n) \{ if n \{ n = end1(n - 1) + end1(0) }  return n }"
  listing = listing_of(compiler.compile(script, 4), script)
  expect listing.contains("[end1$2 end1$3]")
  expect listing.contains("jz .end1 ") and listing.contains("call end1 ")
}

test "a variable called `_` isn't listed as a value that won't be used" {
  script = "fn f(_, unused) \{ return -_ }"
  listing = listing_of(compiler.compile(script, 4), script)
  expect listing.contains("[_$0 _]") and listing.contains("[(-_$0)]")
}
