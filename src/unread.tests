import ./stages { lowered }

// The assignments that the planner sees in `f(a, b, n)`, or none if it's given the function as it
// is.
fn assignments(body: Str) -> List<Text>? {
  function = lowered("fn f(a, b, n) \{ {body} }")[0]
  trimmed = Trimmed.of(function)
  if trimmed.function == function { return none }
  names = function.variable_names
  steps =
    trimmed.function.blocks.flat_map(block => block.steps.filter(step => step.action is :assign))
  steps.map(step => {
    targets = step.targets.map(target => names[target])
    "{targets.join(", ")} = {step.operands.map(operand => operand.name(names)).join(", ")}"
  })
}

test "just the unread parts of an assignment go" {
  expect assignments("let c, d, e = a, b, 7  return c + e") == ["c, e = a, 7"]
  expect assignments("a = 1  a = 2  return a") == ["a = 2"]
  expect assignments("a, b = a, n  return a") == []
  expect assignments("let c = a and b  return n") == []
}

test "a variable is unread if it's only assigned to unread ones" {
  expect assignments("let c = a  if n \{ b = c }  let d = b  return n") == []
  expect assignments("while n \{ a, b, n = b, n, n - 1 }  return 1") == ["n = (n-1)"]
  expect assignments("let c = -n  while n \{ a, b, n = b, a, n - 1 }  return 1") == ["n = (n-1)"]
}

test "a variable is read if an operator takes it, or any path or later time round reads it" {
  expect assignments("let c, d = a, b  let e = n / c  return 1") == ["c = a"]
  expect assignments("let c, d = a, b  if n \{ return c }  return 1") == ["c = a"]
  expect assignments("while n \{ let c = 1  n = n - a  a = b }  return 1") == ["a = b"]
}

test "a function that reads each variable that it assigns is planned as it is" {
  expect assignments("let c, d = a, b  return c + d") is none
  expect assignments("while n \{ a, b, n = b, a, n - 1 }  return 1") is none

  // The 1 or 0 of this `and` is dropped, but the script doesn't assign it.
  expect assignments("return (a and b / n) * 0") is none
}
