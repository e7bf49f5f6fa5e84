import ./lower
import ./parser

fn plan_of(script: Str, reach: Reach = 4) -> Plan {
  functions = lower.lower(parser.parse(script))
  Plan.of(Problem(functions[0], reach), Choices {})
}

// The moves in each block.
fn moves_in(script: Str, reach: Reach = 4) -> List<List<Move>> {
  plan_of(script, reach).blocks.map(block => block.steps.flat_map(step => step.moves))
}

test "operands are taken in the order that needs the fewest moves" {
  expect moves_in("fn f(a, b) \{ return b + a }") == [[]]
  expect moves_in("fn f(a, b) \{ return b < a }") == [[]]
  expect plan_of("fn f(a, b) \{ return b < a }").blocks[0].steps[0].is_mirrored
  expect moves_in("fn f(a, b) \{ return b - a }") == [[:swap(2)]]
}

test "an assignment from a value's last use only renames it" {
  expect moves_in("fn f(a, b) \{ a, b = b, a  let c = b  return c, a }") == [[]]
}

test "a return drops everything but the results" {
  expect moves_in("fn f(a, b, c) \{ return b }") == [[:drop, :swap(2), :drop]]
}

test "paths that already agree need no moves at their join" {
  expect moves_in("fn f(a, b) \{ if b \{ a = -a }  return a }") == [[], [], [], []]
}

test "a loop puts its values back before it goes round again" {
  script = "fn f(n, fee) \{ while n \{ n = n - 1 }  return fee }"
  expect moves_in(script) == [[], [:dup(2)], [:swap(2), :push(1), :swap(2)], [:swap(2), :drop]]
}

test "memory is used only when the reach is too short" {
  script = "fn f(a, b, c) \{ return a - c - b + a }"
  expect not moves_in(script, reach: 3)[0].any(move => move is :store(_))
  expect moves_in(script, reach: 2)[0].any(move => move is :store(_))
}
