// Why `skip_jumps` may give up after as many jumps as there are blocks.
part of flow

// Once a step isn't a jump, no greater number of jumps leads anywhere.
proof fn jumps_stop(function: Function, start: Position, count: Int, later: Int) {
  require count >= 0, later >= 0
  claim if later > count and function.after_jumps(start, count + 1) is none {
    function.after_jumps(start, later) is none
  }

  claim if later < count and function.after_jumps(start, later + 1) is none {
    function.after_jumps(start, count) is none
  }

  decreases later + count

  if later > count + 1 { jumps_stop(function, start, count, later - 1) }
  if count > later + 1 { jumps_stop(function, start, count - 1, later) }
}

// Jumps that have come back to the same place go on the same way.
proof fn jumps_repeat(function: Function, start: Position, first: Int, second: Int, more: Int) {
  require first >= 0, second >= 0, more >= 0
  require function.after_jumps(start, first) == function.after_jumps(start, second)
  claim function.after_jumps(start, first + more) == function.after_jumps(start, second + more)

  if more > 0 { jumps_repeat(function, start, first, second, more - 1) }
}

// After more jumps than there are blocks, they've been to one twice, and so they never stop.
proof fn jumps_go_round(function: Function, start: Position, later: Int) {
  spec most = function.blocks.size + 1

  require later >= 0, function.after_jumps(start, most) is not none

  claim not function.works_after(start, later)

  decreases later

  jumps_stop(function, start, most, later)
  if later < most or not function.works_after(start, later) { return }

  prove every count in 1..=most {
    function.block_after(start, count) < function.blocks.size
      and function.after_jumps(start, count)
        == Position { block: function.block_after(start, count) }
  } by {
    jumps_stop(function, start, later, count)
  }

  prove every second in 1..=most {
    every first in 1..second {
      function.after_jumps(start, first) != function.after_jumps(start, second)
    }
  } by {
    if function.after_jumps(start, first) == function.after_jumps(start, second) {
      jumps_repeat(function, start, first, second, later - second)
      jumps_go_round(function, start, first + later - second)
    }
  }

  pigeonhole_in_range(
    range_list(1, most + 1),
    count => function.block_after(start, count),
    0,
    function.blocks.size,
  )
}

spec fn Function.block_after(self, start: Position, count: Int) -> Size {
  @after_jumps(start, count)?.block else 0
}
