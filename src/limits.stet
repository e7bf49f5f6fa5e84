// How much of the terminal a script may use, and the refusal of one that can't keep to that.
import ./needs { Needs }
import ./syntax { Function, ScriptError }

// An operator needs two values.
pub type StackLimit = Int where it >= 2

pub type SlotLimit = Int where it >= 0

pub data Limits { stack: StackLimit? = none, slots: SlotLimit? = none }

// A function's arguments are all on the stack at once, and so are its results.
pub fn Limits.refuse_too_wide(self, functions: [Function]) {
  claim fails
    == (@stack is some(most) and any function in functions {
      function.parameters.size > most or function.result_count > most
    })

  limit = @stack else return
  for function in functions {
    var reasons = List<Text>()
    if function.parameters.size > limit { reasons.push("takes {function.parameters.size} values") }
    if function.result_count > limit { reasons.push("returns {function.result_count} values") }
    if not reasons.is_empty() {
      fail refusal(function, "{reasons.join(" and ")}, but --stack is {limit}")
    }
  }
}

// `needs` has an entry for each function.
pub fn Limits.refuse_too_many_slots(self, functions: [Function], needs: [Needs]) {
  claim fails
    == (@slots is some(most) and any needed in needs {
      needed.slots is :unbounded or needed.slots is :bounded(count) and count > most
    })

  limit = @slots else return
  at = needs.find_where(needed => not needed.slots.is_within(limit)) else return
  figure = needs[at].slots
  wanted = if figure is :bounded(count) { count.with_noun("slot") } else { "{figure} slots" }
  fail refusal(functions[at], "needs {wanted}, but --slots is {limit}")
}

fn refusal(function: Function, reason: Str) -> ScriptError {
  ScriptError { offset: function.offset, message: "`{function.name.text}` {reason}" }
}
