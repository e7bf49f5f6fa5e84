import ./code { Move }
import ./samples { cells }
import ./shuffle { Arrangement }

// A variable that's later in the alphabet is needed later.
fn moves(
  stack: Str,
  operands: Str,
  spent: Str,
  reach: code.Reach = 4,
  max_under: Int = 9,
) -> List<Move> {
  var shuffle = Shuffle { reach, now: Arrangement { stack: cells(stack) } }
  last_uses = cells(spent).filter_map(cell => cell.variable())
  bring_up(edit shuffle, cells(operands), last_uses, variable => variable, max_under)
  expect shuffle.now.stack.last_items(operands.size) == cells(operands)
  shuffle.moves
}

test "a value is copied unless this is its last use" {
  expect moves("ab", "ab", spent: "ab") == []
  expect moves("ab", "ab", spent: "") == [:dup(2), :dup(2)]
  expect moves("abc", "a5", spent: "a") == [:swap(3), :push(5)]
  expect moves("a", "aa", spent: "a") == [:dup(1)]
}

test "junk that's in the way is dropped" {
  expect moves("a__", "5", spent: "") == [:drop, :drop, :push(5)]
  expect moves("a_b", "ab", spent: "ab") == [:swap(2), :drop]
}

test "when an operand is too deep, junk goes first, and then the value that's needed last" {
  expect moves("ab_c", "a", spent: "", reach: 3) == [:swap(2), :drop, :dup(3)]
  expect moves("abdc", "a", spent: "", reach: 3) == [:swap(2), :store(3), :dup(3)]
}

test "a call can have more operands than the machine can reach" {
  expect moves("abcd", "abcd", spent: "abcd", reach: 2) == []
  expect moves("abcd", "dcba", spent: "abcd", reach: 2).has(:store(3))
}

test "to make room, junk goes first, and then the values that are needed last" {
  expect moves("_ab", "5", spent: "", max_under: 2) == [:swap(3), :drop, :push(5)]
  expect moves("adbc", "5", spent: "", max_under: 2)
    == [:swap(3), :store(3), :swap(2), :store(2), :push(5)]
}

test "an operand waits in memory if there's no room for its copy, or it hides what has to go" {
  expect moves("a", "a5", spent: "", max_under: 0) == [:store(0), :load(0), :push(5)]
  expect moves("cab", "ab", spent: "ab", reach: 2, max_under: 0)
    == [:store(1), :swap(2), :store(2), :load(1)]
}
