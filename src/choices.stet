// What the search may ask the planner to do differently.
import ./flow { Position, Variable }
import ./shuffle { Arrangement }
import ./staging { Staging }

// The planner does what's cheapest at each step. A tweak makes it do something else, which may pay
// off later. Any set of tweaks gives a right plan.
pub type Tweak =
  | tidy               // drop all junk as soon as it can be reached
  | park(Variable)     // store it as soon as it can be reached
  | reorder(Position)  // take the operands in the other order
  | keep(Position)     // copy the operands even at their last use, so that nothing else moves
  | stage(Staging)     // bring operands up ahead of time

pub data Choices {
  tweaks: Set<Tweak> = Set(),
  loop_starts: Map<Size, Arrangement> = Map(),  // in place of the one that a loop is entered with
}

pub fn Choices.toggled(self, tweak: Tweak) -> Choices {
  var changed = copy self
  if not changed.tweaks.add(tweak) { _ = changed.tweaks.swap_remove(tweak) }
  changed
}
