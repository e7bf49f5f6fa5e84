import ./compiler
import ./interpreter
import ./operators { Binary }
import ./random_scripts
import ./terminal

fn listing_of(program: Program, script: Str) -> Text {
  program.routines.map(routine => list(program, routine, LineIndex.new(script))).join("\n")
}

test "the listing of a random script runs as its source does, and its names are true" {
  set_time_limit(120s)
  reach = each(2, 3, 5)
  var compared = 0
  for seed in 0..60 {
    arguments: List<Int> = [seed, 3, 0, -2, 11]
    script = random_scripts.script(seed, arguments.size)
    listing = listing_of(compiler.compile(script, reach).program, script)
    terminal.expect_same_run(script, listing, reach, "f2", arguments) catch interpreter.Stopped(_) {
      continue
    }

    compared += 1
  }

  expect compared > 45
}

test "the mnemonics are the ones that README.md gives" {
  expect Binary.all.map(operator => "{operator.symbol} {operator.mnemonic}").join(", ")
    == "+ add, - sub, * mul, / div, % rem, == eq, != ne, < lt, <= le, > gt, >= ge"
}

test "slots and assignments are shown" {
  script = "fn f(a, b, c) \{ let d = b  return a - c - d + a, 7 }"
  program = compiler.compile(script, 2).program
  listing = list(program, program.routines[0], LineIndex.new(script))
  expect listing.contains("store m0             [a b]  m0:c\n")
  expect listing.contains("; d = b              [a d]  m0:c\n")
}

test "two calls' results have different names, and no label has a function's name" {
  script = "fn end1(n) \{ if n \{ n = end1(n - 1) + end1(0) }  return n }"
  program = compiler.compile(script, 4).program
  listing = list(program, program.routines[0], LineIndex.new(script))
  expect listing.contains("[end1$2 end1$3]")
  expect listing.contains("jz .end1 ") and listing.contains("call end1 ")
}
