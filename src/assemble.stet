// Writes out a plan as lines of stack code, with only the labels and jumps that it needs.
import ./code { Instruction, Layout, Line, Routine }
import ./flow { Position, Step }
import ./plan { Plan, StepPlan }
import ./slots { Slots }

type Assembler { source: read flow.Function, plan: read Plan, slots: Slots, lines: List<Line> = [] }

// How a block that's written out hands over to another.
data Exit {
  branch: Branch? = none,
  onward: Size? = none,  // where it goes unless it branches, which is none after a return
  needs_jump: Bool = false,
}

data Branch { is_zero: Bool, to: Size }

pub fn assemble(source: flow.Function, plan: Plan) -> Routine {
  claim identical(result.source, source)

  var assembler = Assembler { source, plan, slots: Slots.of(plan) }
  order = List
    .filled_by(source.blocks.size, block => Size(block))
    .filter(block => assembler.forwarded(block) is none)
  exits = List.filled_by(order.size, at => assembler.exit(order[at], order.get(at + 1)))

  var labelled = Set<Size>()
  for exit in exits {
    if exit.branch is some(branch) { labelled.add(branch.to) }
    if exit.needs_jump and exit.onward is some(onward) { labelled.add(onward) }
  }

  var label_lines = Map<Size, Size>()
  assembler.arrive(:label(source.name), 0, source.offset)
  for at, block in order {
    if labelled.has(block) {
      label_lines[block] = assembler.lines.size
      name = ".{source.blocks[block].role.label}{label_lines.size}"
      assembler.arrive(:label(name), block, source.blocks[block].steps[0].offset)
    }

    assembler.write_block(block, exits[at])
  }

  // So far, jumps have named blocks.
  for edit line in assembler.lines {
    if edit line.instruction is :jump(to) | :jump_if(_, to) {
      to = label_lines.get(to) else panic("each block that's jumped to has a label")
    }
  }

  Routine { source, lines: assembler.lines, unread: plan.unread }
}

// If all that the block does is jump, returns where to. A loop's first block is always kept, so
// these never form a cycle.
fn Assembler.forwarded(self, block: Size) -> Size? {
  if @source.blocks[block].role is :entry | :loop_test { return none }
  :jump(to) = @source.blocks[block].steps[0].action else return none
  if @plan.blocks[block].steps[0].moves.is_empty() { to } else { none }
}

fn Assembler.destination(self, block: Size) -> Size {
  var reached = block
  while @forwarded(reached) is some(next) { reached = next }
  reached
}

// `below` is the block that's written after this one.
fn Assembler.exit(self, block: Size, below: Size?) -> Exit {
  match @source.blocks[block].successors().map(successor => @destination(successor)) {
    [onward] => Exit { onward, needs_jump: onward != below }
    [yes, no] if no == below => Exit { branch: Branch { is_zero: false, to: yes }, onward: no }
    [yes, no] => Exit {
      branch: Branch { is_zero: true, to: no },
      onward: yes,
      needs_jump: yes != below,
    }
    else => Exit {}
  }
}

fn Assembler.write_block(edit self, block: Size, exit: Exit) {
  steps = @source.blocks[block].steps
  var layout = @slots.layout(@plan.blocks[block].start)
  for at, step in steps {
    position = Position { block, step: at }
    planned = @plan.blocks[block].steps[at]
    for move in @slots.moves(planned.moves) {
      layout = layout.after(move)
      @write(:move(move), layout, position, step.offset)
    }

    instruction = instruction_for(step, planned, exit) else continue
    layout = @slots.layout(planned.after)
    next = if at < steps.size - 1 {
      position.following()
    } else if exit.onward is some(onward) {
      Position { block: onward }
    } else {
      position
    }

    @write(instruction, layout, next, step.offset)
  }

  if exit.needs_jump and exit.onward is some(onward) {
    @arrive(:jump(onward), onward, steps[steps.size - 1].offset)
  }
}

fn instruction_for(step: Step, planned: StepPlan, exit: Exit) -> Instruction? {
  match step.action {
    :assign => :rename
    :unary(operator) => :unary(operator)
    :binary(operator) if planned.is_mirrored =>
      :binary(operator.mirrored() else panic("it was mirrored"))
    :binary(operator) => :binary(operator)
    :call(function) => :call(function)
    :jump(_) => none
    :branch(_, _) => {
      branch = exit.branch else panic("a block that ends in a branch has two successors")
      :jump_if(branch.is_zero, branch.to)
    }
    :finish => :finish
  }
}

// Writes a line that leaves the values as they're arranged at the start of the block.
fn Assembler.arrive(edit self, take instruction: Instruction, block: Size, offset: Size) {
  @write(instruction, @slots.layout(@plan.blocks[block].start), Position { block }, offset)
}

fn Assembler.write(
  edit self,
  take instruction: Instruction,
  take layout: Layout,
  next: Position,
  offset: Size,
) {
  @lines.push(Line { instruction, layout, next: @source.skip_jumps(next), offset })
}
