// The stack machine.
import ./check { Checked }
import ./code { Line, Move, Reach, Routine }

pub type TooManyCalls {}

// One call's part of the stack, and its slots. `at` is the line that it did last.
pub data Frame { routine: Size, at: Size = 0, stack: List<Int>, slots: List<Int> }

pub type Machine {
  pub readonly checked: read Checked,
  pub readonly frame: Frame,
  pub readonly callers: List<Frame>,  // each is at its call, and has handed over the arguments
  max_calls: Int,
}

// `max_calls` is how many calls may be in progress at once.
pub fn Machine.new(
  checked: Checked,
  routine: Size,
  take arguments: List<Int>,
  max_calls: Int,
) -> Machine {
  require routine < checked.program.routines.size
  require arguments.size == checked.program.routines[routine].source.parameter_count

  frame = Frame.new(checked.program.routines, routine, arguments)
  Machine { checked, frame, callers: [], max_calls }
}

fn Frame.new(routines: [Routine], routine: Size, take arguments: List<Int>) -> Frame {
  slot_count = routines[routine].lines[0].layout.slots.size
  Frame { routine, stack: arguments, slots: List.filled(slot_count, 0) }
}

pub fn Machine.routine(self) -> read Routine { @checked.program.routines[@frame.routine] }

// The line that `step` will do, or that it has failed at.
pub fn Machine.next_line(self) -> read Line { @routine().lines[@frame.at + 1] }

// Runs until the first call returns, and returns what it leaves on the stack. `watch` sees each
// line along with the machine after it.
pub fn Machine.run<E>(edit self, watch: fn(Routine, Line, Machine) fails E) -> List<Int> {
  program = @checked.program
  loop {
    routine = program.routines[@frame.routine]
    line = routine.lines[@frame.at + 1]
    is_over = @step()
    watch(routine, line, self)
    if is_over { return @frame.stack }
  }
}

// Does one line, and returns whether it was the first call's return.
fn Machine.step(edit self) -> Bool {
  program = @checked.program
  var at = @frame.at + 1
  match program.routines[@frame.routine].lines[at].instruction {
    :label(_) | :rename => {}
    :move(move) => @frame.move(move, program.reach)
    :unary(operator) => {
      top = @frame.stack.size - 1
      @frame.stack[top] = operator.apply(@frame.stack[top])
    }
    :binary(operator) => {
      top = @frame.stack.size - 1
      @frame.stack[top - 1] = operator.apply(@frame.stack[top - 1], @frame.stack[top])
      @frame.stack.truncate(top)
    }
    :jump(to) => at = to
    :jump_if(is_zero, to) => if (@frame.pop() == 0) == is_zero { at = to }
    :call(routine) => {
      if @callers.size + 1 >= @max_calls { fail TooManyCalls {} }
      count = program.routines[routine].source.parameter_count
      arguments = @frame.stack.split_off(@frame.stack.size - count)
      @frame.at = at
      @callers.push(replace(edit @frame, Frame.new(program.routines, routine, arguments)))
      return false
    }
    :finish => {
      caller = @callers.pop() else return true
      finished = replace(edit @frame, caller)
      @frame.stack.extend(finished.stack)
      return false
    }
  }

  @frame.at = at
  false
}

fn Frame.move(edit self, move: Move, reach: Reach) {
  require move.depth() <= reach

  height = @stack.size
  match move {
    :push(number) => @stack.push(number)
    :dup(depth) => @stack.push(@stack[height - depth])
    :swap(depth) => @stack.swap(height - 1, height - depth)
    :drop => _ = @pop()
    :load(slot) => @stack.push(@slots[slot])
    :store(slot) => @slots[slot] = @pop()
  }
}

fn Frame.pop(edit self) -> Int { @stack.remove(@stack.size - 1) }
