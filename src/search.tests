import ./code { Move }
import ./random_scripts
import ./stages { lowered, moves_in }

fn best_moves(script: Str, reach: Reach = 4) -> List<List<Move>> {
  moves_in(best_plan(lowered(script)[0], reach))
}

test "a loop's counter is put on top before the loop, and not each time round" {
  script = "fn f(n, fee) \{ while n \{ n = n - 1 }  return fee }"
  expect best_moves(script) == [[:swap(2)], [:dup(1)], [:push(1)], [:drop]]
}

test "a value that would sink too deep is stored once, before the loop" {
  script = """
    fn f(count, price, step, floor) \{
      let sum = 0
      while count > 0 \{
        sum = sum + price
        price = price - step
        if price < floor \{ price = floor }
        count = count - 1
      }
      return sum
    }
    """
  stores = best_moves(script).map(moves => moves.count(move => move is :store(_)))
  expect stores[0] > 0 and stores[1..].sum() == 0
}

test "an operand goes ahead of one that takes work" {
  expect best_moves("fn f(a, b) \{ return 100 - (a + 1) * 2, a, b }")[0].first_items(2)
    == [:push(100), :dup(3)]

  // This product doesn't fit, so it isn't worked out when compiling.
  highest = Int.max_value()
  expect best_moves("fn f(a) \{ return 1, 2, 3, -4 * {highest}, 6 }", reach: 2)
    == [[:drop, :push(1), :push(2), :push(3), :push(-4), :push(highest), :push(6)]]
}

test "the search makes random functions cheaper" {
  set_time_limit(120s)
  reach = each(2, 4)
  var first = 0, best = 0
  for seed in 0..20 {
    for function in lowered(random_scripts.script(seed, 4)) {
      trimmed = Trimmed.of(function)
      problem = Problem(trimmed, reach)
      first += plan_for(problem, Choices {}).cost(problem)
      best += best_plan(function, reach).cost(problem)
    }
  }

  expect best * 100 <= first * 85
}

test "a function is fitted to its room by dropping junk if that's enough, and else by few slots" {
  script = "fn f(unused, a, b, c) \{ return (a + 1) * b + c }"
  functions = lowered(script)
  expect Slots.of(best_plan(functions[0], 4, Room { height: 4 })).count == 0

  crowded = lowered("fn f(a, b, c, d) \{ return (a + 1) * b + c - d }")
  expect Slots.of(best_plan(crowded[0], 4, Room { height: 4 })).count == 1
}
