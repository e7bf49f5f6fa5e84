// How much of the terminal a script may use, and the refusal of one that can't keep to that.
import ./needs { Needs }
import ./syntax { Function, ScriptError }

pub type SlotLimit = Int where it >= 0

pub data Limits { slots: SlotLimit? = none }

// `needs` has an entry for each function.
pub fn Limits.refuse_too_many_slots(self, functions: [Function], needs: [Needs]) {
  limit = @slots else return
  at = needs.find_where(needed => not needed.slots.is_within(limit)) else return
  figure = needs[at].slots
  wanted = if figure is :bounded(count) { count.with_noun("slot") } else { "{figure} slots" }
  fail refusal(functions[at], "needs {wanted}, but --slots is {limit}")
}

fn refusal(function: Function, reason: Str) -> ScriptError {
  ScriptError { offset: function.offset, message: "`{function.name.text}` {reason}" }
}
