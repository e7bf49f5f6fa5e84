import ./check { Checked }
import ./compiler
import ./crowding { most_at_once }
import ./limits { Limits, SlotLimit, StackLimit }
import ./random_scripts
import ./syntax { ScriptError }

// --stack

// For each function that had to be fitted, its own slots, and how many of the values that it has at
// once are too many for the stack.
fn slots_and_excess(script: Str, reach: Reach, stack: StackLimit) -> List<(Int, Int)> {
  unfitted = compiler.compile(script, reach).program.routines
  fitted = compiler.compile(script, reach, Limits { stack })
  groups = needs.call_groups(unfitted)
  var found = List<(Int, Int)>()
  for at, routine in fitted.program.routines {
    callees = List.filled_by(unfitted.size, callee => {
      :bounded(most) = fitted.needs[callee].stack else panic("it's been fitted")
      if groups.any(group => group.has(at) and group.has(callee)) { stack } else { most }
    })

    if routine == unfitted[at] { continue }
    excess = max(most_at_once(routine.source, callees) - stack, 0)
    found.push((routine.lines[0].layout.slots.size, excess))
  }

  found
}

test "a fitted function uses no memory if all of its values fit and are within reach" {
  set_time_limit(120s)
  stack = each(4, 5, 6, 7)
  var fitted = 0
  for seed in 0..1000 {
    script = if stack < 6 {
      random_scripts.small_script(seed)
    } else {
      random_scripts.plain_script(seed)
    }

    for (slots, excess) in slots_and_excess(script, stack, stack) {
      if excess > 0 { continue }
      expect slots == 0
      fitted += 1
    }
  }

  expect fitted > 20
}

test "a fitted function has few more slots than the values that there's no room for" {
  set_time_limit(480s)
  (stack, reach) = (each(2, 3, 5, 8), each(4, Int.max_value()))
  counts = List
    .filled_by(20, seed => random_scripts.script(seed, 2, stack))
    .flat_map(script => slots_and_excess(script, reach, stack))
  expect counts.size > 20 and counts.all(((slots, excess)) => slots <= excess + 2)
  expect counts.sum(((slots, _)) => slots) * 100 <= counts.sum(((_, excess)) => excess) * 115
}

test "code that already fits isn't changed, even if what it calls has to be" {
  set_time_limit(120s)
  stack = each(4, 5, 7)
  var fit_already = 0, fit_later = 0
  for seed in 0..300 {
    script = random_scripts.calling_script(seed)
    unfitted = compiler.compile(script, 3)
    fitted = compiler.compile(script, 3, Limits { stack })
    for at, routine in unfitted.program.routines {
      var mixed = copy fitted.program.routines
      mixed[at] = routine
      if unfitted.needs[at].stack.is_within(stack) {
        expect fitted.needs[at] == unfitted.needs[at]
        fit_already += 1
      } else if needs.measure(mixed)[at].stack.is_within(stack) {
        fit_later += 1
      } else {
        continue
      }

      expect fitted.program.routines[at] == routine
    }
  }

  expect fit_already > 100 and fit_later > 20
}

// --slots

type Answer = accepted(List<Routine>) | refused(Text)

fn answer(script: Str, reach: Reach, limits: Limits) -> Answer {
  checked = compiler.compile(script, reach, limits) catch e { return :refused(e.message) }
  :accepted(checked.program.routines)
}

// What a stack gives without --slots. There's no code if the script is too wide for it.
data Terminal { stack: StackLimit?, code: Checked? }

// The stacks from 2 to 16, and then one with no limit.
fn terminals(script: Str, reach: Reach) -> List<Terminal> {
  stacks = List.filled_by(15, at => StackLimit.of(at + 2)) + [none]
  stacks.map(stack => Terminal {
    stack,
    code: compiler.compile(script, reach, Limits { stack }) catch ScriptError(_) { none },
  })
}

// README.md's rule, for the last of these terminals, which the script isn't too wide for.
fn expected_answer(terminals: [Terminal], slots: SlotLimit) -> Answer {
  for terminal in reverse terminals {
    if terminal.code is some(code) and code.needs.all(needs => needs.slots.is_within(slots)) {
      return :accepted(code.program.routines)
    }
  }

  own = terminals[terminals.size - 1].code else panic("the script isn't too wide")
  at = own.needs.find_where(needs => not needs.slots.is_within(slots)) else panic("one is over")
  figure = own.needs[at].slots
  wanted = "{figure} {if figure == :bounded(1) { "slot" } else { "slots" }}"
  :refused("`{own.program.routines[at].source.name}` needs {wanted}, but --slots is {slots}")
}

// Returns how many times the script got the code for a smaller stack.
fn expect_as_modeled(script: Str, reach: Reach) -> Int {
  all = terminals(script, reach)

  // An answer can only change at a figure that some stack gives.
  var limits = Set<SlotLimit>.of([0])
  for code in all.filter_map(terminal => terminal.code) {
    for needs in code.needs {
      if needs.slots is :bounded(count) { limits.add(count) }
    }
  }

  var rescued = 0
  for slots in limits {
    var was_accepted = false
    for at, terminal in all {
      own = terminal.code else continue
      given = answer(script, reach, Limits { stack: terminal.stack, slots })

      // Whichever code it gets, a larger terminal never refuses what a smaller one accepts.
      expect given is :accepted(_) or not was_accepted
      was_accepted = given is :accepted(_)

      expect given == expected_answer(all[..=at], slots)
      if was_accepted and given != :accepted(own.program.routines) { rescued += 1 }
    }
  }

  rescued
}

test "--slots gives the code for the largest stack that will do, or else the usual refusal" {
  set_time_limit(480s)
  (scripts, reach) = each(
    (List.filled_by(200, seed => random_scripts.layered_script(seed)), 2),
    (List.filled_by(50, seed => random_scripts.calling_script(seed)), 2),
    (List.filled_by(80, seed => random_scripts.small_script(seed)), 3),
  )

  // Only a few scripts in a hundred need a smaller stack.
  expect scripts.sum(script => expect_as_modeled(script, reach)) > 0
}

// It does without memory only on a stack of exactly this height.
fn only_fitting(height: Int) -> Text {
  waiting = List.filled_by(height - 6, at => "p{at}")
  """
    fn f({waiting.join(", ")}, a, b, c, d) \{
      if 100 > b \{ a = d * 100 / (c - b) }
      return d + d * 100 - (100 + b - (a - c)) + {waiting.reversed().join(" + ")}
    }
    """
}

test "the smaller stacks that are tried start at 16" {
  limits = Limits { stack: each(StackLimit.of(18), none), slots: 0 }
  expect answer(only_fitting(16), 4, limits) == answer(only_fitting(16), 4, Limits { stack: 16 })
  expect answer(only_fitting(17), 4, Limits { stack: 17, slots: 0 }) is :accepted(_)
  expect answer(only_fitting(17), 4, limits) == :refused("`f` needs 1 slot, but --slots is 0")
}
