// Why checked code does what its source does. The proof follows the source's state alongside the
// machine's. At every line, each cell holds the number that the source gives to the name in it.
part of machine

spec fn holds(cell: Cell, values: Values, number: Int) -> Bool {
  if cell is :value(operand) { meaning.number_of(values, operand) == number } else { true }
}

spec fn all_hold(cells: [Cell], values: Values, numbers: [Int]) -> Bool {
  cells.size == numbers.size and every at in 0..cells.size { holds(cells[at], values, numbers[at]) }
}

spec fn describes(layout: Layout, values: Values, stack: [Int], slots: [Int]) -> Bool {
  all_hold(layout.stack, values, stack) and all_hold(layout.slots, values, slots)
}

// Whether the cell holds a value that assigning to the targets will leave alone.
spec fn keeps(cell: Cell, caller: Caller, number: Int) -> Bool {
  holds(cell, caller.call.values, number)
    and not (cell is :value(:variable(variable)) and caller.targets.has(variable))
}

spec fn receives(cell: Cell, caller: Caller, index: Int) -> Bool {
  cell is :junk or cell is :value(:variable(variable)) and caller.targets.find(variable) == index
}

// Whether the layout will be true once the results for the caller's targets are pushed.
spec fn awaits(layout: Layout, caller: Caller, stack: [Int], slots: [Int]) -> Bool {
  layout.stack.size == stack.size + caller.targets.size
    and layout.slots.size == slots.size
    and (every at in 0..stack.size { keeps(layout.stack[at], caller, stack[at]) })
    and (every at in 0..slots.size { keeps(layout.slots[at], caller, slots[at]) })
    and every at in stack.size..layout.stack.size {
      receives(layout.stack[at], caller, at - stack.size)
    }
}

// Whether the code goes on from this line to the call's next step.
spec fn is_at(routines: [Routine], routine: Size, at: Int, call: Call) -> Bool {
  routine == call.function
    and routine < routines.size
    and 0 <= at < routines[routine].lines.size
    and routines[routine].lines[at].instruction.falls_through()
    and routines[routine].lines[at].next == call.next
}

// Whether the frame would mirror the call if it were at this line with this stack.
spec fn mirrors_with(routines: [Routine], frame: Frame, at: Int, stack: [Int], call: Call) -> Bool {
  is_at(routines, frame.routine, at, call)
    and describes(routines[frame.routine].lines[at].layout, call.values, stack, frame.slots)
}

spec fn mirrors(routines: [Routine], frame: Frame, call: Call) -> Bool {
  mirrors_with(routines, frame, frame.at, frame.stack, call)
}

// Whether the frame will mirror the caller once it has the callee's results.
spec fn waits_for(routines: [Routine], frame: Frame, caller: Caller, callee: Size) -> Bool {
  opaque
  is_at(routines, frame.routine, frame.at, caller.call)
    and routines[frame.routine].lines[frame.at].instruction == :call(callee)
    and callee < routines.size
    and routines[callee].source.result_count == caller.targets.size
    and awaits(routines[frame.routine].lines[frame.at].layout, caller, frame.stack, frame.slots)
}

// Whether each frame waits for the one after it, and the last one for `callee`.
spec fn all_wait(routines: [Routine], frames: [Frame], callers: [Caller], callee: Size) -> Bool {
  if frames.size != callers.size { return false }
  if frames.size == 0 { return true }
  last = frames.size - 1
  waits_for(routines, frames[last], callers[last], callee)
    and all_wait(routines, frames[..last], callers[..last], frames[last].routine)
}

// What the machine keeps true from one line to the next.
spec fn is_in_step(routines: [Routine], frame: Frame, frames: [Frame], source: Calls) -> Bool {
  mirrors(routines, frame, source.running)
    and all_wait(routines, frames, source.callers, frame.routine)
}

// What each kind of change to a layout does to the numbers that it describes

// What a move does to a frame's numbers.
spec fn has_moved(before: Frame, move: Move, after: Frame) -> Bool {
  height = before.stack.size
  if move.depth() > height { return false }
  if move is :store(slot) {
    return slot < before.slots.size
      and after.slots == before.slots.with_item_at(slot, before.stack[height - 1])
      and after.stack == before.stack[..height - 1]
  }

  after.slots == before.slots and match move {
    :push(number) => after.stack == before.stack + [number]
    :dup(depth) => after.stack == before.stack + [before.stack[height - depth]]
    :swap(depth) => after.stack
      == before.stack
        .with_item_at(height - 1, before.stack[height - depth])
        .with_item_at(height - depth, before.stack[height - 1])
    :load(slot) => slot < before.slots.size and after.stack == before.stack + [before.slots[slot]]
    :drop | :store(_) => after.stack == before.stack[..height - 1]
  }
}

proof fn popping_makes_room(
  above: Layout,
  operands: [Operand],
  step: Step,
  below: Layout,
  caller: Caller,
  frame: Frame,
) {
  require check.computes(above, operands, operands.size, step.targets, step.targets.size, below)
  require caller.targets == step.targets,
    describes(above, caller.call.values, frame.stack, frame.slots)
  claim operands.size <= frame.stack.size
  claim frame.stack[frame.stack.size - operands.size..]
    == meaning.numbers_of(caller.call.values, operands)
  claim awaits(below, caller, frame.stack[..frame.stack.size - operands.size], frame.slots)
}

proof fn results_fill_it(
  layout: Layout,
  caller: Caller,
  stack: [Int],
  slots: [Int],
  results: [Int],
) {
  require awaits(layout, caller, stack, slots), results.size == caller.targets.size
  claim describes(layout, meaning.resumed(caller, results).values, stack + results, slots)
}

// One line at a time

// The source's state once it has caught up with the instruction.
spec fn followed(routines: [Routine], instruction: Instruction, source: Calls) -> State {
  if instruction.does_work() { meaning.advance(routines, source) } else { :going(source) }
}

spec fn last_line(routines: [Routine], frame: Frame) -> Line {
  require frame.routine < routines.size and frame.at < routines[frame.routine].lines.size

  routines[frame.routine].lines[frame.at]
}

spec fn next_line(routines: [Routine], frame: Frame) -> Line {
  require frame.routine < routines.size and frame.at + 1 < routines[frame.routine].lines.size

  routines[frame.routine].lines[frame.at + 1]
}

// A bound on how many lines the code can do from here without doing a step of the source.
spec fn idle_lines_left(routines: [Routine], frame: Frame) -> Int {
  require frame.routine < routines.size and frame.at < routines[frame.routine].lines.size

  routine = routines[frame.routine]
  to_the_end = routine.lines.size - frame.at
  if routine.works_before_jumping(frame.at) { to_the_end } else { to_the_end + routine.lines.size }
}

// Whether the frame mirrors the source, and its next line has this instruction and is right.
spec fn is_before(program: Program, frame: Frame, source: Calls, instruction: Instruction) -> Bool {
  routines = program.routines
  mirrors(routines, frame, source.running)
    and frame.at + 1 < routines[frame.routine].lines.size
    and next_line(routines, frame).instruction == instruction
    and check.is_line_right(
      program,
      routines[frame.routine],
      last_line(routines, frame),
      next_line(routines, frame),
    )
}

proof fn next_line_is_right(program: Program, frame: Frame, call: Call) {
  require check.is_right(program), is_at(program.routines, frame.routine, frame.at, call)
  claim frame.at + 1 < program.routines[frame.routine].lines.size
  claim check.is_line_right(
    program,
    program.routines[frame.routine],
    last_line(program.routines, frame),
    next_line(program.routines, frame),
  )
}

// Whether the source has gone on in the same call, and a frame with this line and stack mirrors it.
spec fn goes_on(program: Program, frame: Frame, source: Calls, at: Int, stack: [Int]) -> Bool {
  meaning.advance(program.routines, source) is :going(calls)
    and calls.callers == source.callers
    and mirrors_with(program.routines, frame, at, stack, calls.running)
}

proof fn label_is_sound(program: Program, frame: Frame, source: Calls, name: Text) {
  require is_before(program, frame, source, :label(name))
  claim mirrors_with(program.routines, frame, frame.at + 1, frame.stack, source.running)
}

proof fn jump_is_sound(program: Program, frame: Frame, source: Calls, to: Size) {
  require is_before(program, frame, source, :jump(to))
  claim mirrors_with(program.routines, frame, to, frame.stack, source.running)
}

proof fn move_is_sound(program: Program, frame: Frame, source: Calls, move: Move, after: Frame) {
  require is_before(program, frame, source, :move(move))
  require has_moved(frame, move, after), after.routine == frame.routine
  claim mirrors_with(program.routines, after, frame.at + 1, after.stack, source.running)
}

spec fn has_step(routines: [Routine], call: Call) -> Bool {
  call.function < routines.size
    and call.next is some(position)
    and routines[call.function].source.step_at(position) is not none
}

// The step that the source does next.
spec fn step_of(routines: [Routine], call: Call) -> Step {
  require has_step(routines, call)

  position = call.next else Position { block: 0 }
  routines[call.function].source.blocks[position.block].steps[position.step]
}

// The call, once its next step has only its targets left to assign.
spec fn waiting(routines: [Routine], call: Call) -> Caller {
  require has_step(routines, call)

  position = call.next else Position { block: 0 }
  next = routines[call.function].source.skip_jumps(Position { ..position, step: position.step + 1 })
  Caller { call: Call { ..call, next }, targets: step_of(routines, call).targets }
}

proof fn rename_is_sound(program: Program, frame: Frame, source: Calls) {
  require is_before(program, frame, source, :rename)
  claim goes_on(program, frame, source, frame.at + 1, frame.stack)
}

// Whether the source's next step has this answer, which the code puts on top of `rest`.
spec fn answers(program: Program, frame: Frame, source: Calls, rest: [Int], exact: Int?) -> Bool {
  outcome = meaning.advance(program.routines, source)
  answer = exact else return outcome == :failed(:division_by_zero)
  if not operators.fits(answer) { return outcome == :failed(:overflow) }
  goes_on(program, frame, source, frame.at + 1, rest + [answer])
}

proof fn unary_is_sound(program: Program, frame: Frame, source: Calls, operator: Unary) {
  spec top = frame.stack.size - 1

  require is_before(program, frame, source, :unary(operator))

  claim top >= 0
    and answers(program, frame, source, frame.stack[..top], operator.exact(frame.stack[top]))
}

proof fn binary_is_sound(program: Program, frame: Frame, source: Calls, operator: Binary) {
  spec top = frame.stack.size - 1

  require is_before(program, frame, source, :binary(operator))

  claim top >= 1
    and answers(
      program,
      frame,
      source,
      frame.stack[..top - 1],
      operator.exact(frame.stack[top - 1], frame.stack[top]),
    )

  routines = program.routines
  step = step_of(routines, source.running)
  caller = waiting(routines, source.running)
  above = last_line(routines, frame).layout
  below = next_line(routines, frame).layout
  if step.action is :binary(wanted) and step.operands is [left, right] {
    if operator == wanted and check.computes(above, [left, right], 2, step.targets, 1, below) {
      popping_makes_room(above, [left, right], step, below, caller, frame)
    } else {
      popping_makes_room(above, [right, left], step, below, caller, frame)

      // The operands are in the other order, so the operator is the mirrored one.
      operators.mirroring_keeps_the_answer(wanted, frame.stack[top], frame.stack[top - 1])
    }

    prove meaning.advance(routines, source)
      == meaning.computed(source, caller, operator.exact(frame.stack[top - 1], frame.stack[top]))
  }

  if operator.exact(frame.stack[top - 1], frame.stack[top]) is some(answer) {
    results_fill_it(below, caller, frame.stack[..top - 1], frame.slots, [answer])
  }
}

proof fn branch_is_sound(program: Program, frame: Frame, source: Calls, is_zero: Bool, to: Size) {
  spec top = frame.stack.size - 1

  require is_before(program, frame, source, :jump_if(is_zero, to))

  claim top >= 0
    and goes_on(
      program,
      frame,
      source,
      if (frame.stack[top] == 0) == is_zero { to } else { frame.at + 1 },
      frame.stack[..top],
    )
}

proof fn call_is_sound(program: Program, frame: Frame, source: Calls, callee: Size) {
  spec routines = program.routines
  spec base = frame.stack.size - routines[callee].source.parameter_count
  spec caller = waiting(routines, source.running)

  require is_before(program, frame, source, :call(callee))

  claim callee < routines.size and base >= 0 and has_step(routines, source.running)
  claim meaning.advance(routines, source) == :going(Calls {
    running: meaning.called(routines, callee, frame.stack[base..]),
    callers: source.callers + [caller],
  })

  claim is_at(routines, frame.routine, frame.at + 1, caller.call)
  claim routines[callee].source.result_count == caller.targets.size
  claim awaits(next_line(routines, frame).layout, caller, frame.stack[..base], frame.slots)

  step = step_of(routines, source.running)
  popping_makes_room(
    last_line(routines, frame).layout,
    step.operands,
    step,
    next_line(routines, frame).layout,
    caller,
    frame,
  )
}

proof fn return_is_sound(program: Program, frame: Frame, frames: [Frame], source: Calls) {
  spec routines = program.routines
  spec last = frames.size - 1

  require is_before(program, frame, source, :finish),
    all_wait(routines, frames, source.callers, frame.routine)

  claim if frames.size == 0 {
    meaning.advance(routines, source) == :returned(frame.stack)
  } else {
    meaning.advance(routines, source) is :going(calls)
      and mirrors_with(
        routines,
        frames[last],
        frames[last].at,
        frames[last].stack + frame.stack,
        calls.running,
      )
      and all_wait(routines, frames[..last], calls.callers, frames[last].routine)
  }
}

// Why a run holds no more than its figures

// The routine that the run began with.
spec fn first_routine(frames: [Frame], running: Size) -> Size {
  if frames.size == 0 { running } else { frames[0].routine }
}

// Each call's figure fits in what its callers have left of the first one's.
proof fn callers_leave_room(
  checked: Checked,
  frames: [Frame],
  callers: [Caller],
  callee: Size,
  resource: Resource,
) {
  spec routines = checked.program.routines

  require callee < routines.size, all_wait(routines, frames, callers, callee)

  claim first_routine(frames, callee) < routines.size
  claim if checked.needs[first_routine(frames, callee)].of(resource) is :bounded(most) {
    checked.needs[callee].of(resource) is :bounded(left)
      and left + total_share(frames, resource) <= most
  }

  if frames.size == 0 { return }
  last = frames.size - 1
  frame = frames[last]
  callers_leave_room(checked, frames[..last], callers[..last], frame.routine, resource)
}

proof fn checked_code_keeps_to_its_needs(
  checked: Checked,
  frame: Frame,
  frames: [Frame],
  source: Calls,
) {
  spec routines = checked.program.routines

  require is_in_step(routines, frame, frames, source)
  require first_routine(frames, frame.routine) < routines.size

  claim every resource: Resource {
    if checked.needs[first_routine(frames, frame.routine)].of(resource) is :bounded(most) {
      share(frame, resource) + total_share(frames, resource) <= most
    }
  } by {
    callers_leave_room(checked, frames, source.callers, frame.routine, resource)
  }
}
