// Brings a step's operands to the top of the stack, and decides what goes to memory when one of
// them is too deep, or the stack would be too high.
import ./code { Cell }
import ./flow { Variable }
import ./shuffle { Shuffle }

// Puts `operands` on top, in order. The variables in `spent` are moved there, and the others are
// copied. `wait` says how long it is until a variable is next read. At most `max_under` cells are
// left under them.
pub fn bring_up(
  edit shuffle: Shuffle,
  operands: [Cell],
  spent: [Variable],
  wait: fn(Variable) -> Int,
  max_under: Int = Int.max_value(),
) {
  loop {
    target = goal(shuffle, operands, spent)
    if target.size - operands.size > max_under {
      shuffle.evict(excess(shuffle, operands, spent, wait))
      continue
    }

    if shuffle.try_reshape(target) { return }
    position = victim(shuffle, operands, wait) else return shuffle.reshape(target)
    needs_store = shuffle.is_only_copy(shuffle.now.stack[position])
    if needs_store and shuffle.try_rebuild(target) { return }
    shuffle.evict(position)
  }
}

// Returns the stack to aim for. The cells under the operands stay where they are if they can, and
// those that are in the way fill the gaps that the operands leave.
fn goal(shuffle: Shuffle, operands: [Cell], spent: [Variable]) -> List<Cell> {
  stack = shuffle.now.stack
  is_taken = cells_to_take(shuffle, operands, spent)

  // Junk has to be dropped sooner or later, so it's never worth moving.
  var bottom = is_taken.find(true) else stack.size
  if bottom == stack.size {
    while bottom > 0 and stack[bottom - 1] is :junk { bottom -= 1 }
  }

  var target = copy stack[..bottom], top = stack.size
  for at in bottom..stack.size {
    if at >= top { break }
    if not is_taken[at] and stack[at] is not :junk {
      target.push(stack[at])
      continue
    }

    while top > at and (is_taken[top - 1] or stack[top - 1] is :junk) { top -= 1 }
    if top > at {
      top -= 1
      target.push(stack[top])
    }
  }

  target.extend(operands)
  target
}

// Marks the cells that the step can use up, since their values are spent or are also somewhere
// else.
fn cells_to_take(shuffle: Shuffle, operands: [Cell], spent: [Variable]) -> List<Bool> {
  stack = shuffle.now.stack
  var is_taken = List.filled(stack.size, false)
  for operand in operands {
    var must_leave_one = operand.variable() is some(variable)
      and not spent.has(variable)
      and not shuffle.now.saved.has(variable)
    var highest: Size? = none
    for at, cell in stack {
      if cell != operand or is_taken[at] { continue }
      if must_leave_one { must_leave_one = false } else { highest = at }
    }

    if highest is some(at) { is_taken[at] = true }
  }

  is_taken
}

// Chooses a cell within reach whose removal would bring an operand closer.
fn victim(shuffle: Shuffle, operands: [Cell], wait: fn(Variable) -> Int) -> Size? {
  deepest = try operands.filter_map(operand => shuffle.depth_of(operand)).max()
  var candidates = List<Size>()
  for at in reverse max(shuffle.floor(), shuffle.height() - deepest)..shuffle.height() {
    if not operands.has(shuffle.now.stack[at]) { candidates.push(at) }
  }

  least_needed(shuffle, candidates, wait)
}

// Chooses a cell within reach that would be left under the operands. If only operands are within
// reach, the top one has to make way.
fn excess(
  shuffle: Shuffle,
  operands: [Cell],
  spent: [Variable],
  wait: fn(Variable) -> Int,
) -> Size {
  is_taken = cells_to_take(shuffle, operands, spent)
  var candidates = List<Size>()
  for at in shuffle.floor()..shuffle.height() {
    if not is_taken[at] { candidates.push(at) }
  }

  least_needed(shuffle, candidates, wait) else (shuffle.height() - 1)
}

// Prefers a cell that can just be dropped, and then the one that can wait longest in memory.
fn least_needed(shuffle: Shuffle, candidates: [Size], wait: fn(Variable) -> Int) -> Size? {
  candidates.max_by(at => {
    cell = shuffle.now.stack[at]
    if cell.variable() is some(variable) and shuffle.is_only_copy(cell) {
      (wait(variable), at)
    } else {
      (Int.max_value(), at)
    }
  })
}
