// Writes an expression with all of its parentheses.
fn grouped(expression: Expression) -> Text {
  match expression {
    :number(number) => "{number}"
    :variable(name) => name.text
    :call(name, arguments) =>
      "{name.text}({arguments.map(each_one => grouped(each_one)).join(", ")})"
    :unary(operator, _, operand) => "({operator.symbol}{grouped(operand)})"
    :chain(first, links) => {
      var text = grouped(first)
      for link in links {
        text = "({text} {link.operator.symbol} {grouped(link.operand)})"
      }

      text
    }
    :all_of(parts) => "({parts.map(part => grouped(part.expression)).join(" and ")})"
    :any_of(parts) => "({parts.map(part => grouped(part.expression)).join(" or ")})"
  }
}

fn regrouped(expression: Str) -> Text {
  functions = parse("fn f() \{ return {expression} }")
  :finish(values) = functions[0].body[0].kind else panic("the statement is a return")
  grouped(values[0])
}

// Returns the message for a script that's refused, after the text that it points at.
fn complaint(text: Str) -> Text {
  _ = parse(text) catch e { return "{text[e.offset..].first_bytes(6)}: {e.message}" }
  "accepted"
}

test "operators bind in the usual order, and from the left" {
  expect regrouped("a - b - c * d % 2") == "((a - b) - ((c * d) % 2))"
  expect regrouped("a or not b <= c + 1 and d") == "(a or ((!(b <= (c + 1))) and d))"
  expect regrouped("-(a + b) * -2 - -g(c, h())") == "(((-(a + b)) * -2) - (-g(c, h())))"
  expect regrouped("-9223372036854775808") == "-9223372036854775808"
  expect regrouped("nothing + order # a comment\n") == "(nothing + order)"
}

// The plain interpreter uses this parser too, so comparing with it can't show a misread script.
// These are README.md's operators, from the loosest.
const levels: List<Text> = ["or", "and", "== != < <= > >=", "+ -", "* / %"]

fn level_of(symbol: Str) -> Size {
  levels.find_where(level => level.words().has(symbol)) else panic("no such operator")
}

test "every pair of operators groups as README.md says" {
  symbols = levels.flat_map(level => level.words().map(symbol => "{symbol}"))
  for first in symbols {
    for second in symbols {
      expression = "a {first} b {second} c"
      if level_of(first) < level_of(second) {
        expect regrouped(expression) == "(a {first} (b {second} c))"
      } else if level_of(first) == level_of("<") and level_of(second) == level_of("<") {
        expect complaint("fn f() \{ return {expression} }").contains("comparisons don't chain")
      } else if first == second and first is "or" | "and" {
        expect regrouped(expression) == "({expression})"
      } else {
        expect regrouped(expression) == "((a {first} b) {second} c)"
      }
    }

    expect regrouped("-a {first} b") == "((-a) {first} b)"
    expect regrouped("not a {first} b")
      == if first is "or" | "and" { "((!a) {first} b)" } else { "(!(a {first} b))" }
  }
}

test "a number reads back as itself" (number: Int) {
  expect regrouped("{number}") == "{number}"
  expect regrouped("a-{number}") == "(a - {number})"
}

test "a function has parameters, statements and a count of results" {
  functions = parse("fn f(a, b) \{ let c = a  while c \{ c = 0 break } return b, c }")
  expect functions.size == 1 and functions[0].parameters.map(name => name.text) == ["a", "b"]
  expect functions[0].body.size == 3 and functions[0].result_count == 2
}

test "a mistake is reported where it is" {
  expect complaint("let a = 1") == "let a : expected `fn`"
  expect complaint("fn if() \{}") == "if() \{: expected a name"
  expect complaint("fn f() \{}") == "f() \{}: `f` has no `return`"
  expect complaint("fn f() \{ return 1") == ": expected a statement or `}`"
  expect complaint("fn f() \{ return (1 }") == "}: expected `)`"
  expect complaint("fn f() \{ return 1 + é }") == "é }: expected a value"
  expect complaint("fn f() \{ return 1 < 2 < 3 }")
    == "< 3 }: comparisons don't chain, so join them with `and`"
  expect complaint("fn f() \{ return 9223372036854775808 }")
    == "922337: `9223372036854775808` isn't a whole number that fits in 64 bits"
  expect complaint("fn f(a) \{ if a \{ return 1 } return 1, 2 }")
    == "return: an earlier `return` gives 1 value, but this gives 2"
}

test "a comment's first carriage return is reported, if more than blanks follow it" {
  expect complaint("# a\r \r\tb\r\n").starts_with("\r \r\tb\r: this carriage return")
  expect complaint("\r#\r\n\r# \r# é").starts_with("\r# é: this carriage return")
  expect complaint("#\r{each("é", "\u{c}", "\u{a0}")}").contains("carriage return")
}

test "a carriage return in a comment takes its turn among the mistakes in the grammar" {
  expect complaint("fn f( \{ # a\r b\n") == "\{ # a\r: expected a name"
  expect complaint("fn f() \{ }  # a\r b") == "f() \{ : `f` has no `return`"

  // Each of these would have a later mistake, once the text was lost.
  rest = each("return 1 }", "return 1\n}", "if 1 \{\n return 1 } }", "b\n return 1 +")
  expect complaint("fn f() \{ # a\r{rest}").contains("carriage return")
}

// Every text of up to this many pieces.
fn texts_of(pieces: [Str], count: Int) -> List<Text> {
  if count == 0 { return [""] }
  shorter = texts_of(pieces, count - 1)
  [""] + pieces.flat_map(piece => shorter.map(rest => "{piece}{rest}"))
}

test "a script that's accepted has every function that an editor shows outside its comments" {
  for text in texts_of(["#", "\r", "\n", " \t", "fn f() \{ return 1 }"], 6) {
    shown = text.replace("\r", "\n").lines().sum(line => line.cut('#').0.count("fn"))
    functions = parse(text) catch e {
      expect text[e.offset] == '\r' and e.message.contains("carriage return")
      continue
    }

    expect functions.size == shown
  }
}

test "deep nesting is refused, and a long run of operators isn't" {
  opening = each("return (", "return -", "return not ", "return f(")
  deep = "fn f() \{ {opening}{opening.trim_prefix("return ").repeat(10_000)}"
  expect complaint(deep).ends_with("nested more than 500 levels deep")
  expect complaint("fn f() \{ {"if 1 \{".repeat(10_000)}").ends_with("levels deep")
  expect complaint("fn f() \{ return 1{" + 1".repeat(10_000)} }") == "accepted"
}

test "nesting may be exactly 500 deep" {
  // The function's body and the returned expression are two of the levels.
  expect complaint("fn f(a) \{ return {"-".repeat(498)}a }") == "accepted"
  expect complaint("fn f(a) \{ return {"-".repeat(499)}a }").ends_with("500 levels deep")
}
