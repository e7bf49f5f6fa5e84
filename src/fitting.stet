// Plans again the functions that would pile values higher than the terminal's stack holds.
import graph
import ./assemble
import ./code { Reach, Routine }
import ./limits { SlotLimit, StackLimit }
import ./needs { Figure, Resource }
import ./plan { Problem, Room }
import ./search

// The largest stack that's tried for a script that needs too many slots.
const max_smaller_stack = 16

// Leaves the code that already fits as it is. No routine may take or return more than `height`
// values.
pub fn fit(edit routines: List<Routine>, reach: Reach, height: Int) {
  claim routines.map(routine => routine.source) == (old routines).map(routine => routine.source)

  // The called come first, so that their callers know how much room to make.
  var figures = List<Figure?>.filled(routines.size, none)
  for group in needs.call_groups(routines) {
    fit_group(edit routines, group, reach, height, edit figures)
  }
}

// Returns what `fit` makes of the routines for the largest stack below `stack` on which none needs
// more than `max_slots`, if there is one.
pub fn for_smaller_stack(
  unfitted: [Routine],
  reach: Reach,
  stack: StackLimit?,
  max_slots: SlotLimit,
) -> List<Routine>? {
  claim if result is some(routines) {
    routines.map(routine => routine.source) == unfitted.map(routine => routine.source)
  }

  var groups = needs.call_groups(unfitted)
  for height in reverse 2..=max_smaller_stack {
    is_smaller = stack is none or stack is some(given) and height < given
    if not is_smaller or unfitted.any(routine => routine.source.width() > height) { continue }
    var routines = copy unfitted
    over = fit_until_over(edit routines, groups, reach, height, max_slots) else return routines

    // What's over on one stack is likely to be on the next, so it and all that it calls go first.
    suspects = graph.reachable([over], at => unfitted[at].callees())
    groups.sort_by(group => not suspects.has(group[0]))
  }

  none
}

// Fits the groups in turn. If a routine then needs too many slots, stops there and returns it.
fn fit_until_over(
  edit routines: List<Routine>,
  groups: [List<Int>],
  reach: Reach,
  height: Int,
  max_slots: SlotLimit,
) -> Int? {
  claim routines.map(routine => routine.source) == (old routines).map(routine => routine.source)

  var figures = List<Figure?>.filled(routines.size, none), slot_figures = copy figures
  for group in groups {
    fit_group(edit routines, group, reach, height, edit figures)
    slots = Resource.slots.figure(routines, group, slot_figures)
    if not slots.is_within(max_slots) { return group[0] }
    for member in group { slot_figures[member] = slots }
  }

  none
}

// `figures` has the stack figures of the other groups that this one calls, and gets its own.
fn fit_group(
  edit routines: List<Routine>,
  group: [Int],
  reach: Reach,
  height: Int,
  edit figures: [Figure?],
) {
  claim routines.map(routine => routine.source) == (old routines).map(routine => routine.source)

  for member in group {
    if Resource.stack.figure(routines, [member], figures).is_within(height) { continue }
    routines[member] = refitted(routines[member], reach, height, figures)
  }

  figure = Resource.stack.figure(routines, group, figures)
  for member in group { figures[member] = figure }
}

fn refitted(routine: Routine, reach: Reach, height: Int, figures: [Figure?]) -> Routine {
  claim result.source == routine.source

  var room = Room { height }
  for callee in routine.callees() {
    room.callees[callee] = match figures[callee] {
      some(:bounded(most)) => most
      some(:unbounded) => panic("the callee has been fitted")
      none => height  // It's recursive, so anything that's left under it would pile up.
    }
  }

  assemble.assemble(routine.source, search.best_plan(Problem(routine.source, reach, room)))
}
