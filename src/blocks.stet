// Builds a function's blocks in order, and links each jump or branch to its block once that begins.
import ./flow { Action, Block, Operand, Role, Step }

// A jump, or one side of a branch, that ends `block` and doesn't know yet where it leads.
pub data Exit { block: Size, is_yes: Bool = true }

// Where a test leaves off if it's true, and if it's false.
pub data Outcomes { yes: List<Exit> = [], no: List<Exit> = [] }

pub fn Outcomes.negated(take self) -> Outcomes { Outcomes { yes: @no, no: @yes } }

data Loop { test: Size, breaks: List<Exit> = [] }

pub type Blocks {
  all: List<Block> = [Block { role: :entry, loop_depth: 0 }],
  loops: List<Loop> = [],
  pub readonly is_open: Bool = true,  // whether a run can get to the end of the last block
}

pub fn Blocks.new() -> Blocks { Blocks {} }

pub fn Blocks.into_list(take self) -> List<Block> { @all }

pub fn Blocks.add(edit self, take step: Step) { @all[@all.size - 1].steps.push(step) }

// Ends the open block, and returns it.
fn Blocks.end(edit self, action: Action, take operands: List<Operand>, offset: Size) -> Size {
  @add(Step { action, operands, offset })
  @is_open = false
  @all.size - 1
}

pub fn Blocks.finish(edit self, take results: List<Operand>, offset: Size) {
  _ = @end(:finish, results, offset)
}

pub fn Blocks.branch(edit self, tested: Operand, offset: Size) -> Outcomes {
  block = @end(:branch(0, 0), [tested], offset)
  Outcomes { yes: [Exit { block }], no: [Exit { block, is_yes: false }] }
}

// Ends the open block, if there is one, with a jump to a block that's still to come.
pub fn Blocks.leave(edit self, offset: Size) -> List<Exit> {
  if @is_open { [Exit { block: @end(:jump(0), [], offset) }] } else { [] }
}

// Opens the block that these exits lead to, unless there are none.
pub fn Blocks.begin(edit self, role: Role, exits: [Exit]) {
  if exits.is_empty() { return }
  entrances = if exits.size == 1 { copy exits } else { exits.map(exit => @as_jump(exit)) }
  block = @all.size
  for exit in entrances {
    edit step = @last_step(exit.block)
    step.action = match step.action {
      :branch(_, no) if exit.is_yes => :branch(block, no)
      :branch(yes, _) => :branch(yes, block)
      else => :jump(block)
    }
  }

  @all.push(Block { role, loop_depth: @loops.size })
  @is_open = true
}

// Gives one side of a branch a block of its own, and returns the jump from there.
fn Blocks.as_jump(edit self, exit: Exit) -> Exit {
  if @last_step(exit.block).action is :jump(_) { return exit }
  offset = @last_step(exit.block).offset
  @begin(:edge, [exit])
  @leave(offset)[0]
}

fn Blocks.last_step(self, block: Size) -> edit Step {
  @all[block].steps[@all[block].steps.size - 1]
}

// Loops

pub fn Blocks.is_in_loop(self) -> Bool { not @loops.is_empty() }

// Opens the block for a loop's test.
pub fn Blocks.begin_loop(edit self, offset: Size) {
  entrance = @leave(offset)
  @loops.push(Loop { test: @all.size })
  @begin(:loop_test, entrance)
}

pub fn Blocks.leave_loop(edit self, offset: Size) {
  exits = @leave(offset)
  @loops[@loops.size - 1].breaks.append(exits)
}

pub fn Blocks.restart_loop(edit self, offset: Size) {
  _ = @end(:jump(@loops[@loops.size - 1].test), [], offset)
}

// Opens the block after the loop, which its breaks and these exits lead to.
pub fn Blocks.end_loop(edit self, exits: [Exit], offset: Size) {
  if @is_open { @restart_loop(offset) }
  finished = @loops.remove(@loops.size - 1)
  @begin(:loop_exit, finished.breaks + exits)
}
