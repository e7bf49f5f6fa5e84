// Plans again the functions that would pile values higher than the terminal's stack holds. If the
// script then needs too many slots, it's fitted to smaller stacks, whose code may need fewer.
import graph
import ./assemble
import ./code { Reach, Routine }
import ./limits { Limits, SlotLimit, StackLimit }
import ./needs { Figure, Resource }
import ./problem { Room }
import ./search
import ./flow

// The largest stack that's tried for a script that needs too many slots.
const max_smaller_stack = 16

// Returns code that's within the limit on the stack, and within the one on slots if any is found.
// No routine may take or return more values than the stack holds.
pub fn fit(take unfitted: List<Routine>, reach: Reach, limits: Limits) -> List<Routine> {
  claim identical(sources(result), sources(old unfitted))

  max_slots = limits.slots else return for_stack(unfitted, reach, limits.stack)
  fitted = for_stack(unfitted, reach, limits.stack)
  slots = needs.figures(:slots, fitted, needs.call_groups(fitted))
  if slots.all(figure => figure.is_within(max_slots)) { return fitted }

  // If no smaller stack will do either, the script is refused with the figures of this code.
  for_smaller_stack(unfitted, reach, limits.stack, max_slots) else fitted
}

spec fn sources(routines: [Routine]) -> [flow.Function] { routines.map(routine => routine.source) }

fn for_stack(take unfitted: List<Routine>, reach: Reach, stack: StackLimit?) -> List<Routine> {
  claim identical(sources(result), sources(old unfitted))

  height = stack else return unfitted
  groups = needs.call_groups(unfitted)
  :fitted(routines) = Fitter(unfitted, reach, height).fit(groups, max_slots: none)
    else panic("any number of slots will do")
  routines
}

// Returns the code for the largest stack below `stack` on which no routine needs more than
// `max_slots`, if there is one.
fn for_smaller_stack(
  unfitted: [Routine],
  reach: Reach,
  stack: StackLimit?,
  max_slots: SlotLimit,
) -> List<Routine>? {
  claim if result is some(routines) { identical(sources(routines), sources(unfitted)) }

  var groups = needs.call_groups(unfitted)
  for height in reverse 2..=max_smaller_stack {
    is_smaller = stack is none or stack is some(given) and height < given
    if not is_smaller or unfitted.any(routine => routine.source.width() > height) { continue }
    match Fitter(copy unfitted, reach, height).fit(groups, max_slots) {
      :fitted(routines) => return routines
      :too_many_slots(culprit) => {
        // It's likely to be over on the next stack too, so it and all that it calls go first.
        suspects = graph.reachable([culprit], at => unfitted[at].callees())
        groups.sort_by(group => not suspects.has(group[0]))
      }
    }
  }

  none
}

// A script that's being fitted to a stack of `height` values. A routine has no figures until its
// group has been fitted.
type Fitter {
  routines: List<Routine>,
  reach: Reach,
  height: Int,
  stack_figures: List<Figure?>,
  slot_figures: List<Figure?>,
}

type Outcome = fitted(List<Routine>) | too_many_slots(routine: Int)

fn Fitter.new(take routines: List<Routine>, reach: Reach, height: Int) -> Fitter {
  unknown = List<Figure?>.filled(routines.size, none)
  Fitter { routines, reach, height, stack_figures: unknown, slot_figures: unknown }
}

// Fits the groups in turn, and gives up at the first that needs more than `max_slots`. The called
// have to come first, so that their callers know how much room to make.
fn Fitter.fit(take self, groups: [List<Int>], max_slots: SlotLimit?) -> Outcome {
  claim if result is :fitted(routines) { identical(sources(routines), sources(old @routines)) }

  for group in groups {
    for member in group { @fit_routine(member) }
    _ = Resource.stack.record(@routines, group, edit @stack_figures)
    if max_slots is some(most)
        and not Resource.slots.record(@routines, group, edit @slot_figures).is_within(most) {
      return :too_many_slots(group[0])
    }
  }

  :fitted(@routines)
}

// Leaves code that already fits as it is.
fn Fitter.fit_routine(edit self, at: Int) {
  claim identical(sources(@routines), sources(old @routines))

  if Resource.stack.figure(@routines, [at], @stack_figures).is_within(@height) { return }
  source = @routines[at].source
  plan = search.best_plan(source, @reach, @room_for(@routines[at]))
  @routines[at] = assemble.assemble(source, plan)
}

fn Fitter.room_for(self, routine: Routine) -> Room {
  var room = Room { height: @height }
  for callee in routine.callees() {
    room.callees[callee] = match @stack_figures[callee] {
      some(:bounded(most)) => most
      some(:unbounded) => panic("the callee has been fitted")
      none => @height  // It's recursive, so anything that's left under it would pile up.
    }
  }

  room
}
