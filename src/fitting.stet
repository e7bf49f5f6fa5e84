// Plans again the functions that would pile values higher than the terminal's stack holds.
import ./assemble
import ./code { Reach, Routine }
import ./needs { Figure, Resource }
import ./plan { Problem, Room }
import ./search

// Leaves the code that already fits as it is. No routine may take or return more than `height`
// values.
pub fn fit(edit routines: List<Routine>, reach: Reach, height: Int) {
  claim routines.map(routine => routine.source) == (old routines).map(routine => routine.source)

  // The called come first, so that their callers know how much room to make.
  var figures = List<Figure?>.filled(routines.size, none)
  for group in needs.call_groups(routines) {
    for member in group {
      if Resource.stack.figure(routines, [member], figures).is_within(height) { continue }
      routines[member] = refitted(routines[member], reach, height, figures)
    }

    figure = Resource.stack.figure(routines, group, figures)
    for member in group { figures[member] = figure }
  }
}

fn refitted(routine: Routine, reach: Reach, height: Int, figures: [Figure?]) -> Routine {
  claim result.source == routine.source

  var room = Room { height }
  for callee in routine.callees() {
    room.callees[callee] = match figures[callee] {
      some(:bounded(most)) => most
      some(:unbounded) => panic("the callee has been fitted")
      none => height  // It's recursive, so anything that's left under it would pile up.
    }
  }

  assemble.assemble(routine.source, search.best_plan(Problem(routine.source, reach, room)))
}
