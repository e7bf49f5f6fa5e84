// Finds the moves that turn one arrangement of the stack into another, within the machine's reach.
import ./code { Cell, Move, Reach }
import ./flow { Variable }

// Where a function's live values are. Until the code is assembled, each variable has a slot of its
// own, with the same number.
pub data Arrangement { stack: List<Cell>, saved: Set<Variable> = Set() }

// Gives up the places that these variables have.
pub fn Arrangement.forget(edit self, variables: [Variable]) {
  for variable in variables { _ = @saved.swap_remove(variable) }
  for edit cell in @stack {
    if cell.variable() is some(variable) and variables.has(variable) { cell = :junk }
  }
}

// An arrangement that's being changed, and the moves so far. No move loses a variable's value. The
// stack stays within `max_height`, so long as each target does.
pub data Shuffle {
  reach: Reach,
  max_height: Int = Int.max_value(),
  now: Arrangement,
  moves: List<Move> = [],
}

pub fn Shuffle.height(self) -> Size { @now.stack.size }

// A copy to try some moves on, which has none yet.
fn Shuffle.trial(self) -> Shuffle {
  Shuffle { reach: @reach, max_height: @max_height, now: @now }
}

// The lowest position that an instruction can reach.
pub fn Shuffle.floor(self) -> Size { max(@height() - @reach, 0) }

// Whether the cell's value would be lost without this place on the stack.
pub fn Shuffle.is_only_copy(self, cell: Cell) -> Bool {
  @is_irreplaceable(cell) and @now.stack.count(other => other == cell) == 1
}

// Takes the cell at this position off the stack, and puts the top one in its place.
pub fn Shuffle.evict(edit self, position: Size) {
  if position != @height() - 1 { @swap_with(position) }
  top = @now.stack[@height() - 1]
  if top.variable() is some(variable) and @is_only_copy(top) {
    @now.saved.add(variable)
    @moves.push(:store(variable))
  } else {
    @moves.push(:drop)
  }

  @now.stack.truncate(@height() - 1)
}

// Drops the junk that's within reach, and any that comes within reach as a result.
pub fn Shuffle.drop_junk(edit self) {
  while @depth_of(:junk) is some(depth) and depth <= @reach { @evict(@height() - depth) }
}

fn Shuffle.swap_with(edit self, position: Size) {
  require @floor() <= position < @height() - 1

  @moves.push(:swap(@height() - position))
  @now.stack.swap(position, @height() - 1)
}

// How far down the nearest copy of the cell is, whether or not it can be reached.
pub fn Shuffle.depth_of(self, cell: Cell) -> Int? {
  @height() - try @now.stack.find_last_where(other => other == cell)
}

// Pushes a copy of the cell, unless that's out of reach.
fn Shuffle.fetch(edit self, cell: Cell) -> Bool {
  move: Move = match cell {
    :junk => :push(0)
    :value(:number(number)) => :push(number)
    :value(:variable(variable)) => if @depth_of(cell) is some(depth) and depth <= @reach {
      :dup(depth)
    } else if @now.saved.has(variable) {
      :load(variable)
    } else {
      return false
    }
  }

  @moves.push(move)
  @now.stack.push(cell)
  true
}

// Makes the stack equal to `target`, and saves the variables that it leaves out. This always works:
// at worst everything is stored, and the target is then loaded from the bottom up.
pub fn Shuffle.reshape(edit self, target: [Cell]) {
  while not (@try_reshape(target) or @try_rebuild(target)) { @evict(@height() - 1) }
}

// Like `reshape`, but changes nothing and returns false if it sees no short way within reach.
pub fn Shuffle.try_reshape(edit self, target: [Cell]) -> Bool {
  var attempt = Attempt.new(@trial(), target)
  while attempt.first_wrong() is some(position) {
    if not attempt.improve(position) { return false }
  }

  @now = attempt.shuffle.now
  @moves.append(attempt.shuffle.moves)
  true
}

// Takes more moves than `try_reshape`, but finds a way whenever the stack alone has one. It keeps
// one copy of each irreplaceable value, and carries those up as it builds the target.
pub fn Shuffle.try_rebuild(edit self, target: [Cell]) -> Bool {
  settled = @settled_height(target)
  for base in reverse 0..=settled {
    // A lower start only helps by bringing in another copy of a value.
    if base < settled and not @is_irreplaceable(target[base]) { continue }
    carried = Set.of(target[base..].filter(cell => @is_irreplaceable(cell)))
    if carried.size > @reach { return false }
    if not carried.all(cell => @now.stack[base..].has(cell)) { continue }

    var rebuilt = @trial()
    if rebuilt.thin_out(base, carried) and rebuilt.build_up(base, carried, target) {
      @now = rebuilt.now
      @moves.append(rebuilt.moves)
      return true
    }
  }

  false
}

// How many cells at the bottom are already as the target has them.
fn Shuffle.settled_height(self, target: [Cell]) -> Size {
  shared = min(@height(), target.size)
  find_between(0, shared, at => @now.stack[at] != target[at]) else shared
}

// Whether the cell's value can be neither pushed nor loaded.
fn Shuffle.is_irreplaceable(self, cell: Cell) -> Bool {
  cell.variable() is some(variable) and not @now.saved.has(variable)
}

// Leaves just one copy of each carried cell from `base` up, unless a spare one is out of reach.
fn Shuffle.thin_out(edit self, base: Size, carried: Set<Cell>) -> Bool {
  while @height() > base + carried.size {
    low = max(base, @floor())
    spare = @now.stack[low..].find_last_where(
      cell => not carried.has(cell) or @now.stack[base..].count(other => other == cell) > 1
    ) else return false
    @evict(low + spare)
  }

  true
}

// Puts the target's cells in place from `base` up. The carried cells that are still needed stay
// just above those, so this only fails if they leave no room within reach for a cell that's pushed.
fn Shuffle.build_up(edit self, base: Size, carried: Set<Cell>, target: [Cell]) -> Bool {
  for at in base..target.size {
    cell = target[at]
    if not carried.has(cell) and not @fetch(cell) { panic("it can be pushed or loaded") }
    if at < @floor() { return false }
    if @now.stack[at] != cell {
      depth = @depth_of(cell) else panic("it was carried or fetched")
      if depth > 1 { @swap_with(@height() - depth) }
      @swap_with(at)
    }

    if carried.has(cell) and target[at + 1..].has(cell) and not @fetch(cell) {
      panic("it's within reach")
    }
  }

  true
}

type Attempt {
  shuffle: Shuffle,
  target: [Cell],
  settled: Size,            // the cells below this are right, and stay as they are
  surplus: Map<Cell, Int>,  // how many more of each cell the stack has than the target
}

fn Attempt.new(take shuffle: Shuffle, target: [Cell]) -> Attempt {
  settled = shuffle.settled_height(target)
  var surplus = Map<Cell, Int>()
  for cell in shuffle.now.stack[settled..] { surplus.get_or_insert(cell, 0) += 1 }
  for cell in target[settled..] { surplus.get_or_insert(cell, 0) -= 1 }
  Attempt { shuffle, target, settled, surplus }
}

fn Attempt.is_spare(self, cell: Cell) -> Bool { @surplus.get(cell) is some(count) and count > 0 }

fn Attempt.is_missing(self, cell: Cell) -> Bool { @surplus.get(cell) is some(count) and count < 0 }

fn Attempt.is_wrong(self, position: Int) -> Bool {
  @shuffle.now.stack.get(position) != @target.get(position)
}

fn Attempt.first_wrong(self) -> Size? {
  find_between(@settled, max(@shuffle.height(), @target.size), at => @is_wrong(at))
}

fn find_between(low: Size, high: Int, is_wanted: fn(Size) -> Bool) -> Size? {
  for at in low..high {
    if is_wanted(at) { return at }
  }

  none
}

// Makes one move toward the target, or returns false if none within reach would help. Each move
// removes a spare cell, adds a missing one or puts one in its place, or leads straight to one that
// does, so an attempt always ends.
fn Attempt.improve(edit self, first_wrong: Size) -> Bool {
  height = @shuffle.height()
  if first_wrong == height { return @fetch(@next_on_top()) }

  top = @shuffle.now.stack[height - 1]
  if @is_spare(top) { return @evict(height - 1) }

  low = max(first_wrong, @shuffle.floor())
  high = min(height, @target.size)
  is_top_wrong = @is_wrong(height - 1)
  if is_top_wrong
      and find_between(low, high, at => @is_wrong(at) and @target[at] == top) is some(home) {
    @shuffle.swap_with(home)
    return true
  }

  // A missing value is pushed, and the next move swaps it into its gap. No other move can take
  // the stack higher than both where it began and the target.
  if find_between(first_wrong, high, at => @is_wrong(at) and @is_missing(@target[at])) is some(gap)
      and height - gap < @shuffle.reach
      and height < @shuffle.max_height
      and @fetch(@target[gap]) {
    return true
  }

  if find_between(low, height, at => @is_wrong(at) and @is_spare(@shuffle.now.stack[at]))
      is some(spare) {
    return @evict(spare)
  }

  // What's left is a cycle of cells that doesn't include the top one, which has to make way.
  if is_top_wrong or first_wrong < low { return false }
  start = find_between(low, height, at => @is_wrong(at) and @shuffle.now.stack[at] != top)
    else return false
  @shuffle.swap_with(start)
  true
}

// Returns the target's next cell, unless pushing it would sink another that's yet to be copied.
fn Attempt.next_on_top(self) -> Cell {
  stack = @shuffle.now.stack
  if stack.get(stack.size - @shuffle.reach) is some(deepest)
      and deepest.variable() is some(variable)
      and @is_missing(deepest)
      and not @shuffle.now.saved.has(variable)
      and @shuffle.depth_of(deepest) == @shuffle.reach {
    return deepest
  }

  @target[stack.size]
}

fn Attempt.fetch(edit self, cell: Cell) -> Bool {
  if not @shuffle.fetch(cell) { return false }
  @surplus.get_or_insert(cell, 0) += 1
  true
}

fn Attempt.evict(edit self, position: Size) -> Bool {
  @surplus.get_or_insert(@shuffle.now.stack[position], 0) -= 1
  @shuffle.evict(position)
  true
}
