import random
import ./code { Layout, holding }
import ./samples { cells }

fn moves(from: Str, to: Str, reach: Reach = 4) -> List<Move> {
  var shuffle = Shuffle { reach, now: Arrangement { stack: cells(from) } }
  shuffle.reshape(cells(to))
  shuffle.moves
}

test "simple shuffles take the fewest moves" {
  expect moves("abc", "abc") == []
  expect moves("abc", "cba") == [:swap(3)]
  expect moves("abc", "bac") == [:swap(3), :swap(2), :swap(3)]
  expect moves("ab", "abab") == [:dup(2), :dup(2)]
  expect moves("a", "5a") == [:push(5), :swap(2)]
  expect moves("__a", "a") == [:swap(3), :drop, :drop]
}

test "a value is copied before it sinks out of reach" {
  expect moves("ab", "abba", reach: 2) == [:dup(2), :dup(2), :swap(2)]
}

test "junk is cleared from under a result without using memory" {
  expect moves("___a", "a", reach: 2) == [:swap(2), :drop, :swap(2), :drop, :swap(2), :drop]
}

test "a value that's too deep is dug out" {
  expect moves("abc", "abca", reach: 2) == [:store(2), :dup(2), :load(2), :swap(2)]
}

test "a variable that leaves the stack is saved" {
  expect moves("ab", "b") == [:swap(2), :store(0)]
}

// Every stack of up to four cells from these, which has repeats and gaps.
fn stacks_of(letters: Str) -> List<Text> {
  var stacks: List<Text> = [""], at = 0
  while stacks[at].size < 4 {
    for letter in letters.chars { stacks.push("{stacks[at]}{letter}") }
    at += 1
  }

  stacks
}

// Replays the moves. The variables that aren't on the stack start in their slots.
fn expect_reshaped(from: [Cell], to: [Cell], reach: Reach, max_height: Int = Int.max_value()) {
  variables: List<Variable> = [0, 1, 2, 3, 4, 5]
  saved = Set.of(variables.filter(variable => not from.has(holding(variable))))
  slots = variables.map(variable => if saved.has(variable) { holding(variable) } else { Cell.junk })
  var layout = Layout { stack: from, slots }
  var shuffle = Shuffle { reach, max_height, now: Arrangement { stack: from, saved } }
  shuffle.reshape(to)
  for move in shuffle.moves {
    expect move.depth() <= reach
    layout = layout.after(move)
    expect layout.stack.size <= max_height
  }

  expect layout.stack.size == to.size
  for at, cell in to { expect cell is :junk or layout.stack[at] == cell }
  for variable in variables {
    expect to.has(holding(variable)) or layout.slots[variable] == holding(variable)
  }
}

test "every short stack can become every other" {
  reach = each(2, 3, 4)
  stacks = stacks_of("abc_").map(stack => cells(stack))
  for from in stacks {
    for to in stacks { expect_reshaped(from, to, reach) }
  }
}

test "every short stack can become every other with no room to spare" {
  reach = each(2, 3, 4)
  stacks = stacks_of("abc_").map(stack => cells(stack))
  for from in stacks {
    for to in stacks {
      expect_reshaped(from, to, reach, max_height: max(from.size, to.size))
    }
  }
}

type Letter = a | b | c | d | e | f
type SmallReach = Int where 2 <= it <= 8

test "any stack can become any other" (from: List<Letter?>, to: List<Letter?>, reach: SmallReach) {
  expect_reshaped(
    cells(from.map(letter => letter?.name else "_").join("")),
    cells(to.map(letter => letter?.name else "7").join("")),
    reach,
  )
}

// Returns where some moves within reach lead, if they use no memory and lose no variable.
fn wandered(edit rng: random.Rng, from: [Cell], reach: Reach) -> List<Cell> {
  var layout = Layout { stack: from, slots: [] }
  for _ in 0..rng.below(30) {
    move: Move = match rng.below(10) {
      0 => :push(7)
      1 | 2 => :dup(rng.between(1, reach))
      3..=5 => :drop
      else => :swap(rng.between(2, reach))
    }

    if not layout.allows(move) { continue }
    after = layout.after(move)
    if from.all(cell => cell.variable() is none or after.stack.has(cell)) { layout = after }
  }

  layout.stack
}

test "memory is never used for a shuffle that the stack alone can do" {
  reach = each(2, 3, 4, 6)
  letters = cells("abcdef__7")
  var rng = random.new(reach)
  for _ in 0..20_000 {
    from = List.filled_by(rng.below(9), _ => letters[rng.below(letters.size)])
    to = wandered(edit rng, from, reach)
    expect_reshaped(from, to, reach)

    var shuffle = Shuffle { reach, now: Arrangement { stack: from } }
    shuffle.reshape(to)
    expect shuffle.now.saved.is_empty()
  }
}
