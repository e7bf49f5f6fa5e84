import ./stages { lowered }

// Lists, for each block, the names whose values end there. An unread one has a ! before it.
fn endings_in(script: Str) -> List<Text> {
  function = lowered(script)[0]
  names = function.variable_names
  Liveness.of(function).blocks.map(block => {
    block.endings
      .flat_map(
        ended => ended.last_uses.map(at => "{names[at]}") + ended.unread.map(at => "!{names[at]}")
      )
      .join(" ")
  })
}

test "a value ends at its last use, or where it's made if it has none" {
  expect endings_in("fn f(a, b) \{ let c = a * a  let d = c + b  c = c - 1  return c }")
    == ["a b !d c c"]
}

test "a value that the next time round needs lasts through the loop" {
  script = "fn f(n, step) \{ let sum = 0  while n \{ sum = sum + step  n = n - 1 }  return sum }"
  expect endings_in(script) == ["", "", "sum n", "sum"]

  liveness = Liveness.of(lowered(script)[0])
  expect [0, 1, 2].map(variable => liveness.is_live_into(3, variable)) == [false, false, true]
}

test "a use in the next time round is sooner than one after the loop" {
  script = "fn f(n, step, fee) \{ while n \{ n = n - step  n = n / 2 }  return fee }"
  liveness = Liveness.of(lowered(script)[0])
  halving = Position { block: 2, step: 1 }
  expect [0, 1, 2].map(variable => liveness.wait(halving, variable)) == [0, 3, 1003]
}
