// Gives out memory slots, so that variables that are never in memory together can share one.
import ./code { Cell, Layout, Move, holding }
import ./flow { Variable }
import ./plan { Plan }
import ./shuffle { Arrangement }

pub type Slots { by_variable: Map<Variable, Size> = Map(), pub readonly count: Size = 0 }

pub fn Slots.of(plan: Plan) -> Slots {
  var slots = Slots {}
  for variable, others in conflicts(plan) {
    taken = Set.of(others.filter_map(other => slots.by_variable.get(other)))
    var slot: Size = 0
    while taken.has(slot) { slot += 1 }
    slots.by_variable[variable] = slot
    slots.count = max(slots.count, slot + 1)
  }

  slots
}

// For each variable that's ever stored, those that are in memory at the same time.
fn conflicts(plan: Plan) -> Map<Variable, Set<Variable>> {
  var found = Map<Variable, Set<Variable>>()
  for block in plan.blocks {
    var saved = copy block.start.saved
    for step in block.steps {
      for at, move in step.moves {
        :store(variable) = move else continue
        saved.retain(other => not step.has_freed(other, at))
        found.get_or_insert(variable, Set()).add_all(saved)
        for other in saved { found.get_or_insert(other, Set()).add(variable) }
        saved.add(variable)
      }

      saved = step.after.saved
    }
  }

  found
}

fn Slots.slot_of(self, variable: Variable) -> Size {
  @by_variable.get(variable) else panic("a variable in memory has been stored")
}

// Replaces the variables in a step's loads and stores with their slots. A load and a store cancel
// out if the two variables have been given the same one.
pub fn Slots.moves(self, planned: [Move]) -> List<Move> {
  var moves = List<Move>()
  for move in planned {
    match move {
      :load(variable) => moves.push(:load(@slot_of(variable)))
      :store(variable) if moves.last() == :load(@slot_of(variable)) => _ = moves.pop()
      :store(variable) => moves.push(:store(@slot_of(variable)))
      else => moves.push(move)
    }
  }

  moves
}

pub fn Slots.layout(self, arrangement: Arrangement) -> Layout {
  var slots = List.filled(@count, Cell.junk)
  for variable in arrangement.saved { slots[@slot_of(variable)] = holding(variable) }
  Layout { stack: arrangement.stack, slots }
}
