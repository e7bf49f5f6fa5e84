import random
import ./assemble
import ./check
import ./choices { Tweak }
import ./code { Program, Reach }
import ./problem { Room }
import ./random_scripts
import ./stages { lowered, moves_in }
import ./unread { Trimmed }

// The plan for the script's first function, before any search.
fn plan_of(script: Str, reach: Reach = 4) -> Plan {
  plan_for(Problem(Trimmed.of(lowered(script)[0]), reach), Choices {})
}

test "operands are taken in the order that needs the fewest moves" {
  expect moves_in(plan_of("fn f(a, b) \{ return b + a }")) == [[]]
  expect moves_in(plan_of("fn f(a, b) \{ return b < a }")) == [[]]
  expect plan_of("fn f(a, b) \{ return b < a }").blocks[0].steps[0].is_mirrored
  expect moves_in(plan_of("fn f(a, b) \{ return b - a }")) == [[:swap(2)]]
}

test "an assignment from a value's last use only renames it" {
  expect moves_in(plan_of("fn f(a, b) \{ a, b = b, a  let c = b  return c, a }")) == [[]]
}

test "a return drops everything but the results" {
  expect moves_in(plan_of("fn f(a, b, c) \{ return b }")) == [[:drop, :swap(2), :drop]]
}

test "paths that already agree need no moves at their join" {
  expect moves_in(plan_of("fn f(a, b) \{ if b \{ a = -a }  return a }")) == [[], [], [], []]
}

test "a loop puts its values back before it goes round again" {
  script = "fn f(n, fee) \{ while n \{ n = n - 1 }  return fee }"
  expect moves_in(plan_of(script))
    == [[], [:dup(2)], [:swap(2), :push(1), :swap(2)], [:swap(2), :drop]]
}

test "memory is used only when the reach is too short" {
  script = "fn f(a, b, c) \{ return a - c - b + a }"
  expect not moves_in(plan_of(script, reach: 3))[0].any(move => move is :store(_))
  expect moves_in(plan_of(script, reach: 2))[0].any(move => move is :store(_))
}

test "a function uses no memory if nothing can sink too deep" (seed: Int) {
  for function in lowered(random_scripts.script(seed, 6)) {
    plan = plan_for(Problem(Trimmed.of(function), 1000), Choices {})
    expect plan.blocks.all(
      block => block.steps.all(step => not step.moves.any(move => move is :store(_)))
    )
  }
}

// Makes choices that the search would never keep, as well as those that it would.
fn random_choices(edit rng: random.Rng, problem: Problem) -> Choices {
  function = problem.function
  var tweaks = List.filled_by(function.variable_names.size, variable => Tweak.park(variable))
  tweaks.push(:tidy)
  for block in 0..function.blocks.size {
    for step in 0..function.blocks[block].steps.size {
      tweaks.extend([:reorder(Position { block, step }), :keep(Position { block, step })])
    }
  }

  for _, stagings in problem.stagings { tweaks.append(stagings.map(early => Tweak.stage(early))) }

  var choices = Choices { tweaks: Set.of(rng.sample(tweaks, rng.below(tweaks.size + 1))) }
  for block, planned in plan_for(problem, Choices {}).blocks {
    if function.blocks[block].role is not :loop_test { continue }
    var start = copy planned.start
    rng.shuffle(edit start.stack)
    choices.loop_starts[block] = start
  }

  choices
}

// The stack only just holds the widest function. Each takes as much of it as its arguments or
// results, or some more.
fn random_room(edit rng: random.Rng, functions: [flow.Function]) -> Room {
  widest = functions.map(function => max(function.parameter_count, function.result_count)).max()
  height = max(widest else 0, 2) + rng.below(2)
  var room = Room { height }
  for at, callee in functions {
    room.callees[at] = rng.between(max(callee.parameter_count, callee.result_count), height)
  }

  room
}

fn expect_within(routine: code.Routine, room: Room, functions: [flow.Function]) {
  for line in routine.lines {
    expect line.layout.stack.size <= room.height
    :call(callee) = line.instruction else continue
    under = line.layout.stack.size - functions[callee].result_count
    expect room.callees.get(callee) is some(taken) and under + taken <= room.height
  }
}

test "any choices give code that passes the check, and keeps within its room if it has one" {
  set_time_limit(120s)
  (has_room, reach) = (each(false, true), each(2, 3, 4, 7))
  var rng = random.new(reach)
  for seed in 0..400 {
    functions = lowered(random_scripts.script(rng.below(1_000_000), seed % 8))
    room: Room? = if has_room { random_room(edit rng, functions) } else { none }
    routines = functions.map(function => {
      trimmed = Trimmed.of(function)
      problem = Problem(trimmed, reach, room)
      plan = plan_for(problem, random_choices(edit rng, problem))
      assemble.assemble(function, trimmed.restored(plan))
    })

    expect check.is_right(Program { reach, routines })
    if room is some(given) {
      for routine in routines { expect_within(routine, given, functions) }
    }
  }
}
