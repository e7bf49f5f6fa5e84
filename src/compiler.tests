// Examples of whole scripts. Random ones are in outcomes.tests, and each rule has its own file.
import ./machine
import ./stages { instructions, run }
import ./syntax

test "loops, branches and calls give the right numbers at any reach" {
  reach = each(2, 3, 4, 16)
  gcd = "fn gcd(a, b) \{ while b != 0 \{ a, b = b, a % b }  return a }"
  expect run(gcd, [1071, 462], reach) == [21]

  fib = "fn fib(n) \{ if n < 2 \{ return n }  return fib(n - 1) + fib(n - 2) }"
  expect run(fib, [15], reach) == [610]

  backward = "fn f(a, b, c, d, e, g) \{ return g, e, d, c, b, a, a }"
  expect run(backward, [1, 2, 3, 4, 5, 6], reach) == [6, 5, 4, 3, 2, 1, 1]
}

test "a value in memory survives a call to the same function" {
  script = "fn f(n, a, b, c) \{ if n == 0 \{ return 0 }  return f(n - 1, b, c, a) * 10 + a + 0 * (b + c + n) }"
  expect instructions(script, reach: 2).any(instruction => instruction is :move(:store(_)))
  expect run(script, [4, 1, 2, 3], 2) == [1321]
}

test "`and` and `or` stop early, and give 1 or 0" {
  script = "fn f(a, b) \{ return b and a / b, b == 0 or a / b, not a }"
  expect run(script, [7, 0], each(2, 4)) == [0, 1, 0]
  expect run(script, [7, 2], each(2, 4)) == [1, 1, 0]
  expect run(script, [0, 2], each(2, 4)) == [0, 0, 1]
}

test "a value that isn't used is still worked out, and can fail" {
  expect run("fn f(a) \{ let b = 1 / a  return a }", [0], 4) fails machine.Stopped {
    reason: :arithmetic(:division_by_zero),
    ..,
  }
}

test "a loop on a plain number never runs if that's 0, and otherwise runs until it's left" {
  expect run("fn f() \{ while 0 \{ return 1 }  return 2 }", [], 4) == [2]
  expect run("fn f(a) \{ while {each(1, 2, -1)} \{ a = a + 1  if a > 4 \{ return a } } }", [0], 4)
    == [5]
}

test "a jump to a jump goes straight there" {
  expect instructions("fn f(a) \{ while 1 \{ a = -a  if a \{ break } }  return 1 }")
      .count(instruction => instruction is :jump(_) | :jump_if(_, _))
    == 1
}

test "a loop that does nothing forever compiles" {
  expect instructions("fn f(a) \{ if a \{ return 1 }  while 1 \{ } }").last() is some(:jump(_))
}

test "a loop compiles if it begins or ends with others that only jump" {
  idle = each("while 1 \{ break }", "while 1 \{ while 1 \{ a = a  break }  break }")
  script = "fn f(a, b) \{ while 1 \{ {idle}  a, b = b + 1, a  if a > 4 \{ return b }  {idle} } }"
  expect run(script, [0, 0], each(2, 4)) == [4]
}

const menu: [u8] = embed "../examples/menu.price"

test "a damaged script is compiled or refused, and never crashes the compiler" (
  position: u16,
  length: u8,
  patch: Text,
) {
  start = Int(position) % menu.size
  end = min(start + Int(length) % 12, menu.size)
  script = concat([menu[..start], patch, menu[end..]]).utf8_lossy()
  _ = compile(script, 3) catch syntax.ScriptError(error) {
    expect error.offset <= script.size
    return
  }
}
