import random
import ./code { Layout, Move, Reach }
import ./check
import ./flow { Operand }
import ./samples { cells }

// Plans `targets = sources`, and expects its moves to leave each value where the plan says. Only
// the variables in `live` are read afterward. Those that aren't on the stack start in their slots.
fn moves(
  stack: [Cell],
  targets: [Variable],
  sources: [Operand],
  live: [Variable],
  reach: Reach,
  max_height: Int,
) -> List<Move> {
  step = Step { action: :assign, operands: sources, targets, offset: 0 }
  read = Set.of(sources.filter_map(source => Cell.value(source).variable())).keys()
  survivors = live.filter(variable => not targets.has(variable))
  endings = Endings {
    last_uses: read.filter(variable => not survivors.has(variable)),
    unread: targets.filter(target => not live.has(target)),
  }

  var now = Arrangement { stack, saved: Set.of(read + survivors) }
  now.saved.retain(variable => not stack.has(holding(variable)))
  now.forget(letters.filter(variable => not read.has(variable) and not survivors.has(variable)))
  var layout = layout_of(now)
  shuffle = Shuffle { reach, max_height, now }
  planned = piecemeal(shuffle, step, endings, letters.size, variable => variable)
  for move in planned.moves {
    layout = layout.after(move)
    expect move.depth() <= reach and layout.stack.size <= max_height
  }

  after = layout_of(planned.after)
  expect check.renames(layout, step, after)
  expect Set.of((after.stack + after.slots).filter_map(cell => cell.variable())) == Set.of(live)
  planned.moves
}

const letters: List<Variable> = [0, 1, 2, 3, 4, 5]

fn layout_of(arrangement: Arrangement) -> Layout {
  var slots = List.filled(letters.size + 1, Cell.junk)
  for variable in arrangement.saved { slots[variable] = holding(variable) }
  Layout { stack: arrangement.stack, slots }
}

fn operands_of(text: Str) -> List<Operand> {
  cells(text).filter_map(cell => if cell is :value(operand) { operand } else { none })
}

test "values that are on the stack are renamed where they are, however deep" {
  expect moves(cells("abc"), [0, 1, 2, 3], operands_of("bca7"), [0, 1, 2, 3], 2, 4) == [:push(7)]
}

test "only the values that there's no room for go to memory" {
  expect moves([], [0, 1, 2], operands_of("123"), [0, 1, 2], 4, 2)
    == [:push(1), :push(2), :store(1), :push(3)]
  expect moves([], [0, 1, 2], operands_of("123"), [0, 2], 4, 2) == [:push(1), :push(3)]
}

test "any assignment can be done on any stack, with cycles, repeats and values in memory" {
  (reach, max_height) = (each(2, 4), each(2, 3, 5))
  var rng = random.new(reach * max_height)
  choices = operands_of("abcdef7")
  for _ in 0..5000 {
    stack = List.filled_by(rng.between(0, max_height), _ => cells("abcdef_7")[rng.below(8)])
    targets = rng.sample(letters, rng.between(1, 6))
    sources = if rng.chance(0.5) {
      rng.sample(choices, targets.size)
    } else {
      List.filled_by(targets.size, _ => choices[rng.below(choices.size)])
    }

    _ = moves(stack, targets, sources, rng.sample(letters, rng.between(2, 6)), reach, max_height)
  }
}
