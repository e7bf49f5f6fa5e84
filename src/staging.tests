import ./stages { lowered }

// Returns the step that each staging comes before, its consumer and its count.
fn stagings_in(body: Str) -> List<(Size, Size, Size)> {
  functions = lowered("fn f(a, b, c) \{ {body} }")
  stagings(functions[0], Liveness.of(functions[0])).entry_list().flat_map(entry => {
    entry.value.map(staging => (entry.key.step, staging.consumer.step, staging.count))
  })
}

test "a plain operand can go ahead of one that takes work" {
  expect stagings_in("return a - b * c") == [(0, 1, 1)]
  expect stagings_in("return f(a, 5, b * c + 1)") == [(0, 2, 2)]
  expect stagings_in("return a * b - c") == []
}

test "an outer expression's operand goes ahead of an inner one's" {
  expect stagings_in("return a - (b - -c)") == [(0, 2, 1), (0, 1, 1)]
}

test "a value isn't staged before it's made" { expect stagings_in("a = a * 2  return a - a") == [] }
