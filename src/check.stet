// Decides whether stack code is right for its source, without knowing how it was planned. Each line
// is judged from the line above it and the code that it jumps to.
import ./code { Cell, Layout, Line, Move, Program, Routine }
import ./flow { Operand, Position, Step, Variable }
import ./needs { Needs, Resource }

// Only a program that has passed the check can be listed or run. `needs` has an entry for each of
// its routines.
pub type Checked { pub readonly program: Program, pub readonly needs: List<Needs> }
  claim is_right(@program)
  claim are_enough(@program.routines, @needs)

pub fn Checked.of(take program: Program) -> Checked? {
  if not is_right(program) { return none }
  figures = needs.measure(program.routines)
  if are_enough(program.routines, figures) { Checked { program, needs: figures } } else { none }
}

// What the check is for, in the spec's own terms. This covers every line, whether or not it runs.
pub proof fn nothing_reaches_too_deep(checked: Checked) {
  claim every routine in checked.program.routines {
    every line in routine.lines {
      if line.instruction is :move(:dup(depth) | :swap(depth)) { depth <= checked.program.reach }
    }
  }
}

pub fn is_right(program: Program) -> Bool {
  claim never panics
  claim terminates

  program.routines.all(routine => is_routine_right(program, routine))
}

pub fn is_routine_right(program: Program, routine: Routine) -> Bool {
  lines = routine.lines
  lines.size > 0
    and is_entry_right(routine.source, lines[0])
    and not lines[lines.size - 1].instruction.falls_through()
    and (every at in 1..lines.size { is_line_right(program, routine, lines[at - 1], lines[at]) })
    and every at in 1..lines.size { makes_headway(routine, at) }
}

// A jump backward has to lead straight to some work, unless the source too does nothing but jump.
pub fn makes_headway(routine: Routine, at: Size) -> Bool {
  require at < routine.lines.size

  line = routine.lines[at]
  :jump(to) = line.instruction else return true
  to > at or line.next is none or routine.works_before_jumping(to)
}

// A call starts with its arguments on the stack, and nothing in its slots.
pub fn is_entry_right(source: flow.Function, line: Line) -> Bool {
  stack = line.layout.stack
  line.instruction is :label(_)
    and line.next == source.skip_jumps(Position { block: 0 })
    and line.layout.slots.all(cell => cell is :junk)
    and stack.size == source.parameter_count
    and every at in 0..stack.size { stack[at] is :junk or stack[at] == :value(:variable(at)) }
}

pub fn is_line_right(program: Program, routine: Routine, above: Line, line: Line) -> Bool {
  if not above.instruction.falls_through() { return line.instruction is :label(_) }

  match line.instruction {
    :label(_) => arrives(above.layout, above.next, line)
    :jump(to) =>
      arrives(above.layout, above.next, line) and lands(routine, line.layout, line.next, to)
    :move(move) => move.depth() <= program.reach
      and line.next == above.next
      and moves(above.layout, move, line.layout)
    else => above.next is some(position)
      and routine.source.step_at(position) is some(step)
      and does_step(program, routine, above.layout, position, step, line)
  }
}

// Whether the move can be made, and each value that's listed after it is really there.
pub fn moves(before: Layout, move: Move, after: Layout) -> Bool {
  height = before.stack.size
  before.allows(move)
    and after.stack.size == height + growth(move)
    and after.slots.size == before.slots.size
    and (every at in 0..after.stack.size {
      after.stack[at] is :junk or after.stack[at] == moved_to(before, move, at)
    })
    and every slot in 0..after.slots.size {
      after.slots[slot] is :junk
        or after.slots[slot]
          == if move == :store(slot) { before.stack[height - 1] } else { before.slots[slot] }
    }
}

pub table growth(move: Move) -> Int {
  :push(_) or :dup(_) or :load(_) => 1
  :swap(_)                        => 0
  :drop or :store(_)              => -1
}

// The cell that the move leaves at this position of the stack.
pub fn moved_to(before: Layout, move: Move, at: Size) -> Cell {
  require before.allows(move) and at < before.stack.size + growth(move)

  height = before.stack.size
  match move {
    :push(number) if at == height => :value(:number(number))
    :dup(depth) if at == height => before.stack[height - depth]
    :load(slot) if at == height => before.slots[slot]
    :swap(depth) if at == height - 1 => before.stack[height - depth]
    :swap(depth) if at == height - depth => before.stack[height - 1]
    else => before.stack[at]
  }
}

// Whether the line does this step of the source, when the values are laid out as `before`.
pub fn does_step(
  program: Program,
  routine: Routine,
  before: Layout,
  position: Position,
  step: Step,
  line: Line,
) -> Bool {
  source = routine.source
  goes_on = line.next == source.skip_jumps(position.following())
  match (line.instruction, step.action) {
    (:rename, :assign) => goes_on and renames(before, step, line.layout)
    (:unary(operator), :unary(wanted)) => goes_on
      and operator == wanted
      and computes(before, step.operands, 1, step.targets, 1, line.layout)
    (:binary(operator), :binary(wanted)) => goes_on
      and step.operands is [left, right]
      and (operator == wanted and computes(before, [left, right], 2, step.targets, 1, line.layout)
        or wanted.mirrored() == operator
          and computes(before, [right, left], 2, step.targets, 1, line.layout))
    (:call(index), :call(wanted)) => goes_on
      and index == wanted
      and program.routines.get(index) is some(callee)
      and computes(
        before, step.operands, callee.source.parameter_count, step.targets,
        callee.source.result_count, line.layout,
      )
    (:jump_if(is_zero, to), :branch(yes, no)) => {
      (taken, passed) = if is_zero { (no, yes) } else { (yes, no) }
      computes(before, step.operands, 1, step.targets, 0, line.layout)
        and line.next == source.skip_jumps(Position { block: passed })
        and lands(routine, line.layout, source.skip_jumps(Position { block: taken }), to)
    }
    (:finish, :finish) => step.operands.size == source.result_count
      and before.stack.size == source.result_count
      and has_on_top(before.stack, step.operands)
      and agrees(before, line.layout)
    else => false
  }
}

// Whether `to` is a label that a path may jump to with this layout and this step to do next.
pub fn lands(routine: Routine, layout: Layout, next: Position?, to: Size) -> Bool {
  routine.lines.get(to) is some(label)
    and label.instruction is :label(_)
    and arrives(layout, next, label)
}

pub fn arrives(layout: Layout, next: Position?, line: Line) -> Bool {
  next == line.next and agrees(layout, line.layout)
}

// Whether the stacks are equally high, and every value that's listed is really there.
pub fn agrees(actual: Layout, listed: Layout) -> Bool {
  survive(actual.stack, listed.stack, []) and survive(actual.slots, listed.slots, [])
}

// Whether each cell is listed as junk, or as what it was, unless that variable has been
// overwritten.
pub fn survive(before: [Cell], after: [Cell], overwritten: [Variable]) -> Bool {
  before.size == after.size and every at in 0..after.size {
    after[at] is :junk or after[at] == before[at] and not is_one_of(after[at], overwritten)
  }
}

pub fn is_one_of(cell: Cell, variables: [Variable]) -> Bool {
  cell is :value(:variable(variable)) and variables.has(variable)
}

pub fn has_on_top(stack: [Cell], operands: [Operand]) -> Bool {
  base = stack.size - operands.size
  base >= 0 and every at in 0..operands.size { stack[base + at] == :value(operands[at]) }
}

// Whether an instruction that pops and pushes so many values turns the operands into the targets.
pub fn computes(
  before: Layout,
  operands: [Operand],
  popped: Size,
  targets: [Variable],
  pushed: Size,
  after: Layout,
) -> Bool {
  base = before.stack.size - popped
  operands.size == popped
    and targets.size == pushed
    and has_on_top(before.stack, operands)
    and after.stack.size == base + pushed
    and survive(before.stack[..base], after.stack[..base], targets)
    and survive(before.slots, after.slots, targets)
    and every at in 0..pushed { is_result(after.stack[base + at], targets, at) }
}

pub fn is_result(cell: Cell, targets: [Variable], index: Int) -> Bool {
  cell is :junk or cell is :value(:variable(variable)) and targets.find(variable) == index
}

// Whether each cell that's listed after an assignment already held that value before it.
pub fn renames(before: Layout, step: Step, after: Layout) -> Bool {
  step.operands.size == step.targets.size
    and are_renamed(before.stack, step, after.stack)
    and are_renamed(before.slots, step, after.slots)
}

pub fn are_renamed(before: [Cell], step: Step, after: [Cell]) -> Bool {
  require step.operands.size == step.targets.size

  before.size == after.size
    and every at in 0..after.size { after[at] is :junk or before[at] == origin(after[at], step) }
}

// Returns what a value was called before the assignment.
pub fn origin(cell: Cell, step: Step) -> Cell {
  require step.operands.size == step.targets.size

  :value(:variable(variable)) = cell else return cell
  index = step.targets.find(variable) else return cell
  :value(step.operands[index])
}

// Whether each routine's figures allow for every line of it, given the figures of what it calls.
pub fn are_enough(routines: [Routine], figures: [Needs]) -> Bool {
  claim never panics
  claim terminates

  figures.size == routines.size and every at in 0..routines.size {
    routines[at].lines.all(line => {
      allows_for(routines, figures, at, line, :stack)
        and allows_for(routines, figures, at, line, :slots)
        and allows_for(routines, figures, at, line, :calls)
    })
  }
}

pub fn allows_for(
  routines: [Routine],
  figures: [Needs],
  routine: Size,
  line: Line,
  resource: Resource,
) -> Bool {
  require routine < routines.size and figures.size == routines.size

  :bounded(most) = figures[routine].of(resource) else return true
  if resource.held(line.layout) > most { return false }
  :call(callee) = line.instruction else return true
  callee < routines.size
    and figures[callee].of(resource).is_within(most - resource.kept(line.layout, routines[callee]))
}
