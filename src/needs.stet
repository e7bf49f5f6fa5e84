// Works out the most that one call of each function can hold at once, with all that it calls.
import graph { Graph }
import ./code { Layout, Routine }

// What the calls in progress share.
pub type Resource = stack | slots | calls

// It's unbounded if recursion can raise it without end.
pub type Figure = bounded(Size) | unbounded

Figure is Shown {
  fn text(self) -> Text {
    if self is :bounded(most) { "{most}" } else { "unbounded" }
  }
}

pub fn Figure.is_within(self, limit: Int) -> Bool { self is :bounded(most) and most <= limit }

pub data Needs { stack: Figure, slots: Figure, calls: Figure }

pub table Needs.of(self, resource: Resource) -> Figure {
  _ | :stack => @stack
  _ | :slots => @slots
  _ | :calls => @calls
}

// How much of it a running call holds by itself.
pub table Resource.held(self, layout: Layout) -> Size {
  :stack | _ => layout.stack.size
  :slots | _ => layout.slots.size
  :calls | _ => 1
}

// How much of it a call holds while it waits for `callee`. `after` is its layout once that returns.
pub fn Resource.kept(self, after: Layout, callee: Routine) -> Int {
  @held(after) - if self is :stack { callee.source.result_count } else { 0 }
}

// Returns each routine's needs.
pub fn measure(routines: [Routine]) -> List<Needs> {
  groups = call_groups(routines)
  stack = figures(:stack, routines, groups)
  slots = figures(:slots, routines, groups)
  calls = figures(:calls, routines, groups)
  List.filled_by(routines.size, at => Needs {
    stack: stack[at],
    slots: slots[at],
    calls: calls[at],
  })
}

// Puts routines together if their calls can lead to one another. Any other routine that a group
// calls is in an earlier one.
pub fn call_groups(routines: [Routine]) -> List<List<Int>> {
  calls = Graph.of(routines, (edges, routine) => edges.add_all(routine.callees()))
  calls.strongly_connected_components().to_lists()
}

// Returns each routine's figure for one resource.
pub fn figures(resource: Resource, routines: [Routine], groups: [List<Int>]) -> List<Figure> {
  var known = List<Figure?>.filled(routines.size, none)
  for group in groups { _ = resource.record(routines, group, edit known) }
  known.map(figure => figure else panic("each routine is in a group"))
}

// Returns a group's figure, and adds it to `known` for each of its members.
pub fn Resource.record(self, routines: [Routine], group: [Int], edit known: [Figure?]) -> Figure {
  figure = @figure(routines, group, known)
  for member in group { known[member] = figure }
  figure
}

// Returns the figure that a group's members share, since each can get to the others. `known` has
// the earlier groups' figures, so a call to a routine that has none is recursive.
pub fn Resource.figure(self, routines: [Routine], members: [Int], known: [Figure?]) -> Figure {
  var most: Size = 0
  for member in members {
    for line in routines[member].lines {
      most = max(most, @held(line.layout))
      :call(callee) = line.instruction else continue
      kept = @kept(line.layout, routines[callee])
      match known[callee] {
        some(:bounded(called)) => most = max(most, kept + called)
        some(:unbounded) => return :unbounded
        none => if kept > 0 { return :unbounded }
      }
    }
  }

  :bounded(most)
}
