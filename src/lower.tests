import ./stages { lowered }

// Writes each block of the script's first function as a line.
fn outline(script: Str) -> List<Text> {
  functions = lowered(script)
  names = functions[0].variable_names
  functions[0].blocks.map(block => {
    steps = block.steps.map(step => {
      targets = step.targets.map(target => "{names[target]} = ").join("")
      action = match step.action {
        :assign => "assign"
        :unary(operator) => "{operator.mnemonic}"
        :binary(operator) => "{operator.mnemonic}"
        :call(function) => functions[function].name
        :jump(to) => "jump {to}"
        :branch(yes, no) => "branch {yes} {no}"
        :finish => "return"
      }

      "{targets}{action}{step.operands.map(operand => " {operand.name(names)}").join("")}"
    })

    steps.join("; ")
  })
}

fn complaint(body: Str) -> Text {
  script = "fn pair(a) \{ return a, a }  fn f(a) \{ {body} }"
  _ = lowered(script) catch e { return e.message }
  "accepted"
}

test "an expression becomes steps in the order that it was written" {
  expect outline("fn f(a, b) \{ a = a * b - f(b, -a)  return a }")
    == ["(a*b) = mul a b; (-a) = neg a; f$4 = f b (-a); a = sub (a*b) f$4; return a"]
}

test "a branch that leads to a join gets a block on the way" {
  expect outline("fn f(a, b) \{ if a and not b \{ a = 5 }  return a }")
    == ["branch 1 3 a", "branch 4 2 b", "a = assign 5; jump 5", "jump 5", "jump 5", "return a"]
}

test "a loop jumps back to its test, and one that always runs has no test" {
  expect outline("fn f(a) \{ while a \{ a = a - 1 }  return 0 }")
    == ["jump 1", "branch 2 3 a", "a = sub a 1; jump 1", "return 0"]
  expect outline("fn f(a) \{ while 1 \{ if a \{ return a }  continue } }")
    == ["jump 1", "branch 2 3 a", "return a", "jump 1"]
}

test "a name is known from after its `let` to the end of its block" {
  expect complaint("let b = b  return b") == "`b` isn't declared here"
  expect complaint("if a \{ let b = 1 }  return b") == "`b` isn't declared here"
  expect complaint("if a \{ let b = 1 }  let b = 2  return b") == "accepted"
  expect complaint("if a \{ let a = 1 }  return a") == "`a` is already declared"
  expect complaint("let b, b = 1, 2  return a") == "`b` is already declared"
  expect complaint("b = 1  return a") == "`b` isn't declared here"
  expect complaint("a, a = 1, 2  return a") == "`a` is assigned twice at once"
}

test "counts of values have to match" {
  expect complaint("let b, c = 1  return a") == "this has 2 names but 1 value"
  expect complaint("return pair(a)") == "`pair` returns 2 values, not 1"
  expect complaint("let b, c = pair()  return a") == "`pair` takes 1 value, not 0"
  expect complaint("let b, c = pair(a)  return b") == "accepted"
}

test "functions and paths have to make sense" {
  expect complaint("return g(a)") == "`g` isn't a function"
  expect complaint("return a }  fn f() \{ return 1") == "`f` is already defined"
  expect complaint("if a \{ return 1 }") == "`f` can reach its end without a `return`"
  expect complaint("while 1 \{ if a \{ break }  return 1 }")
    == "`f` can reach its end without a `return`"
  expect complaint("return 1  a = 2") == "this can never run"
  expect complaint("break  return 1") == "`break` is outside any loop"
  expect complaint("continue  return 1") == "`continue` is outside any loop"
}
