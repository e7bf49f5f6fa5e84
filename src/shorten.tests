import ./code { Instruction }
import ./compiler
import ./machine
import ./stages { instructions }
import ./syntax { ScriptError }

const lowest = Int.min_value()
const highest = Int.max_value()

fn script_of(body: Str) -> Text {
  "fn f(a, b) \{ {body} }  fn g(a) \{ return 100 / a }  fn pair(a) \{ return a, a }"
}

// The operators, calls, pushes and tests in the code for a body, in order.
fn work_in(body: Str) -> Text {
  instructions(script_of(body)).filter_map(instruction => word_for(instruction)).join(" ")
}

fn word_for(instruction: Instruction) -> Text? {
  match instruction {
    :move(:push(number)) => "{number}"
    :unary(operator) => "{operator.mnemonic}"
    :binary(operator) => "{operator.mnemonic}"
    :call(_) => "call"
    :jump_if(_, _) => "test"
    else => none
  }
}

// The results of a body, or else why it stopped and the text there.
fn outcome_of(body: Str, a: Int, b: Int) -> Text {
  script = script_of(body)
  checked = compiler.compile(script, 4)
  results = machine.run(checked, 0, [a, b], 10, (_, _, _) => {}) catch stopped {
    reason = match stopped.reason {
      :arithmetic(:overflow) => "overflow"
      :arithmetic(:division_by_zero) => "division by zero"
      :too_many_calls => "too many calls"
    }

    return "{reason} at {script[stopped.offset..].first_bytes(3)}"
  }

  "{results}"
}

fn complaint(body: Str) -> Text {
  _ = compiler.compile(script_of(body), 4) catch ScriptError(error) { return error.message }
  "accepted"
}

test "an operator on numbers is one push, wherever it stands" {
  expect work_in("let c = 2 * 3  return c") == "6"
  expect work_in("a, b = 1 < 2, 7 % 4  return a, b") == "1 3"
  expect work_in("let c, d = pair(-(2 + 3))  return g(8 / 2)") == "-5 call 4 call"
  expect work_in("if a \{ return a } else if b < 2 + 2 \{ return b }  return a") == "test 4 lt test"
  expect work_in("while not 3 - 3 \{ return a }  return b") == "1 test"
}

test "`and` and `or` are worked out from the left, while both sides are numbers" {
  expect work_in("return 2 and 3 and 4, 2 and 0 and 4, 0 or 0 or -4, 0 or 0") == "1 0 1 0"
  expect work_in("if 2 and 3 and a \{ return a }  return b") == "1 test test"
  expect work_in("if 0 or 0 or a \{ return a }  return b") == "0 test test"
  expect work_in("if a and 2 and 3 \{ return a }  return b") == "test 2 test 3 test"
  expect work_in("if 0 and a \{ return a }  return b") == "0 test test"
}

test "an operator on numbers that has no answer stops only a run that gets to it" {
  (expression, stop) = each(
    ("6 / (2 - 2)", "division by zero at / ("),
    ("1 + 6 % 0", "division by zero at % 0"),
    ("{highest} + 1 - 1", "overflow at + 1"),
    ("{lowest} / -1", "overflow at / -"),
    ("-({lowest})", "overflow at -(-"),
  )

  body = "if a \{ return {expression} }  return b"
  expect outcome_of(body, 1, 7) == stop
  expect outcome_of(body, 0, 7) == "[7]"
  expect outcome_of("return 0 and {expression}, 1 or {expression}", 0, 0) == "[0, 1]"
}

test "the lowest number can be an answer" {
  expect work_in("return -{highest} - 1, {lowest} % -1") == "{lowest} 0"
}

test "a condition that's known is still tested, and its loop may still end" {
  expect work_in("if 1 > 2 \{ return a }  return b") == "0 test"
  expect work_in("while 1 + 1 \{ return a }  return b") == "2 test"
  expect complaint("while 1 + 1 \{ return a }") == "`f` can reach its end without a `return`"
}

test "adding or subtracting 0, and multiplying or dividing by 1, leave the other operand" {
  expect work_in("return {each("a + 0", "0 + a", "a - 0", "a * 1", "1 * a", "a / 1")}") == ""
  expect work_in("return (3 - 2) * (a - b + (2 - 2)) / (0 or 5)") == "sub"
}

test "other operators with a 0 or a 1 stay" {
  expect work_in("return 0 - a") == "0 sub" and work_in("return a * -1") == "-1 mul"
  expect work_in("return 0 / a") == "0 div" and work_in("return 1 / a") == "1 div"
  expect work_in("return a % 1") == "1 rem" and work_in("return a / 0") == "0 div"
  expect work_in("return a + 1 - 1") == "1 add 1 sub" and work_in("return - -a") == "neg neg"
}

test "the operand that's left is compiled as if it stood alone" {
  expect work_in("a = a + 0  return a") == ""
  expect work_in("if (a and not b) * 1 \{ return a }  return b") == "test test"
}

test "a call with an operator after it still has to have one result" {
  expect complaint("let c, d = pair(a) + 0  return c") == "this has 2 names but 1 value"
  expect complaint("let c = 1 * pair(a)  return c") == "`pair` returns 2 values, not 1"
}

test "a product with 0 is the number 0, and what can't stop the run goes with it" {
  factor = each("a", "(a < b)", "(a / 100 % -1)", "(not a)", "(a and b or a != 5)", "(a + 0)")
  expect work_in("return {factor} * 0 + 5, 0 * {factor} == 0") == "5 1"
}

test "what could stop the run stays in a product with 0, which still counts as a number" {
  (factor, work) = each(
    ("g(a < 2)", "2 lt call"),
    ("-a", "neg"),
    ("(a / b)", "div"),
    ("(a / -1)", "-1 div"),
    ("(a % 0)", "0 rem"),
    ("(1 / 0)", "1 0 div"),
    ("((a + b) / 100 < g(b))", "add call"),
    ("(not a - b or b < 3)", "sub"),
    ("(a and g(b) and b < 3)", "test call test 1 0"),
  )

  product = each("{factor} * 0", "0 * {factor}")
  expect work_in("return -({product} + 2) * 3") == "{work} -6"
  expect work_in("return b * (1 - {product})") == work
}

test "a product with 0 stops the run where its source does" {
  expect outcome_of("return a / b * 0", 1, 0) == "division by zero at / b"
  expect outcome_of("return 0 * (a + b)", highest, 1) == "overflow at + b"
  expect outcome_of("return a * 2 * 0", highest, 1) == "overflow at * 2"
  expect outcome_of("return a * 0 * 2", highest, 1) == "[0]"
  expect outcome_of("return -a * 0", lowest, 1) == "overflow at -a "
  expect outcome_of("return g(a) * 0", 0, 1) == "division by zero at / a"
  expect outcome_of("return f(a, b) * 0", 0, 1) == "too many calls at f(a"
}

test "what stays of a product with 0 runs in its turn, and only if the source gets to it" {
  expect outcome_of("return a * 2 + a / b * 0", highest, 0) == "overflow at * 2"
  expect outcome_of("return a / b * 0 + a * 2", highest, 0) == "division by zero at / b"
  expect outcome_of("return a + a / b * 0 + a", highest, 0) == "division by zero at / b"
  expect outcome_of("return 0 and g(a) * 0, 1 or g(a) * 0, (a and g(a)) * 0", 0, 0) == "[0, 1, 0]"
  expect outcome_of("return 1 and g(a) * 0", 0, 0) == "division by zero at / a"
}

test "what stays of a product with 0 reads a variable before it's assigned" {
  body = "a = a - 1 + b / a * 0  return a"
  expect outcome_of(body, 1, 5) == "[0]"
  expect outcome_of(body, 0, 5) == "division by zero at / a"
}

test "the first mistake is reported, whether or not it's shortened away" {
  expect complaint("return x * 0 + y") == "`x` isn't declared here"
  expect complaint("if 0 and (a < x) * 0 \{ return y }  return a") == "`x` isn't declared here"
  expect complaint("return 0 and h(x) * 0") == "`h` isn't a function"
  expect complaint("return 1 or 0 * g(a, x)") == "`g` takes 1 value, not 2"
  expect complaint("return 0 and 0 * pair(a)") == "`pair` returns 2 values, not 1"
  expect complaint("let c, d = g(x * 0)  return c") == "`g` returns 1 value, not 2"
  expect complaint("let c, d = pair(x * 0)  return c") == "`x` isn't declared here"
  expect complaint("let c, d = x * 0  return c") == "this has 2 names but 1 value"
}
