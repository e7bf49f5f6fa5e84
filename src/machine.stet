// The stack machine. It has no checks of its own, since checked code is proved not to need them.
part machine_proof

import ./check { Checked }
import ./code { Cell, Instruction, Layout, Line, Move, Program, Reach, Routine }
import ./flow { Operand, Position, Step }
import ./meaning { Call, Caller, Calls, State, Steps, Values }
import ./needs { Needs, Resource }
import ./operators { ArithmeticError, Binary, Unary }

pub type Reason = arithmetic(ArithmeticError) | too_many_calls

// `offset` is where in the script the instruction came from.
pub data Stopped { reason: Reason, offset: Size }

// One call's part of the stack, and its slots. `at` is the line that it did last.
pub data Frame { routine: Size, at: Size = 0, stack: List<Int>, slots: List<Int> }

// Each caller is at its call, and has handed over the arguments.
type Machine { frame: Frame, callers: List<Frame> = [] }

// Calls a routine, and returns all that it leaves on the stack. `max_calls` is how many calls may
// be in progress at once. `watch` sees each line that's done, its routine, and the running frame
// after it.
pub fn run(
  checked: Checked,
  routine: Size,
  arguments: [Int],
  max_calls: Int,
  watch: fn(Routine, Line, Frame),
) -> List<Int> {
  require routine < checked.program.routines.size
  require arguments.size == checked.program.routines[routine].source.parameter_count

  spec routines = checked.program.routines
  spec start = Calls { running: meaning.called(routines, routine, arguments), callers: [] }

  // The code returns just what its source does, and fails only as its source does.
  claim if succeeds { meaning.reaches(routines, start, :returned(result)) }
  claim if fails Stopped { reason: :arithmetic(error), .. } {
    meaning.reaches(routines, start, :failed(error))
  }

  // It only gives up where the source's own calls nest too deeply.
  claim if fails Stopped { reason: :too_many_calls, .. } {
    meaning.nests_deeper(routines, start, max_calls)
  }

  program = checked.program
  var machine = Machine { frame: Frame.new(program, routine, arguments) }
  spec var source = start
  spec var steps = Steps { count: 0 }
  loop {
    // The heart of the proof: between any two lines, each recorded name has the source's number.
    invariant is_in_step(routines, machine.frame, machine.callers, source)
    invariant steps.count >= 0 and meaning.after(routines, start, steps.count) == :going(source)

    // So it's this routine's figures that all the calls in progress share.
    invariant first_routine(machine.callers, machine.frame.routine) == routine

    proof checked_code_keeps_to_its_needs(checked, machine.frame, machine.callers, source)
    keeps_to(proof_only(checked.needs[routine]), machine)

    running = program.routines[machine.frame.routine]
    line = running.lines[machine.frame.at + 1]
    spec outcome = followed(routines, line.instruction, source)
    spec steps = if line.instruction.does_work() { Steps { count: steps.count + 1 } } else { steps }
    prove meaning.after(routines, start, steps.count) == outcome

    is_over = machine.step(program, max_calls, proof_only(source)) catch reason {
      fail Stopped { reason, offset: line.offset }
    }

    watch(running, line, machine.frame)
    if is_over { return machine.frame.stack }
    spec source = if outcome is :going(calls) { calls } else { source }
  }
}

// Between any two lines of a run, its calls together hold no more than the first one's figures.
fn keeps_to(figures: ProofOnly<Needs>, machine: Machine) {
  proved require every resource: Resource {
    if figures.of(resource) is :bounded(most) {
      share(machine.frame, resource) + total_share(machine.callers, resource) <= most
    }
  }
}

spec fn share(frame: Frame, resource: Resource) -> Int {
  match resource {
    :stack => frame.stack.size
    :slots => frame.slots.size
    :calls => 1
  }
}

spec fn total_share(frames: [Frame], resource: Resource) -> Int {
  frames.sum(frame => share(frame, resource))
}

fn Frame.new(program: Program, routine: Size, take arguments: List<Int>) -> Frame {
  proved require check.is_right(program) and routine < program.routines.size
  proved require arguments.size == program.routines[routine].source.parameter_count
  claim never panics
  claim mirrors(program.routines, result, meaning.called(program.routines, routine, old arguments))

  slot_count = program.routines[routine].lines[0].layout.slots.size
  Frame { routine, stack: arguments, slots: List.filled(slot_count, 0) }
}

// Does one line, and returns whether it was the first call's return.
fn Machine.step(edit self, program: Program, max_calls: Int, source: ProofOnly<Calls>) -> Bool {
  proved require check.is_right(program)
  proved require is_in_step(program.routines, @frame, @callers, source)

  spec instruction = next_line(program.routines, old @frame).instruction
  spec outcome = followed(program.routines, instruction, source)

  // So no instruction reaches too deep or below its own call's values, and no jump goes astray.
  claim never panics
  claim if succeeds and result { outcome == :returned(@frame.stack) }
  claim if succeeds and not result {
    outcome is :going(calls) and is_in_step(program.routines, @frame, @callers, calls)
  }

  claim first_routine(@callers, @frame.routine) == first_routine(old @callers, (old @frame).routine)

  // While the source has a step to do, the code can't put it off forever. So it ends if the source
  // does.
  claim if not instruction.does_work() and source.running.next is not none {
    succeeds
      and 0
        <= idle_lines_left(program.routines, @frame)
        < idle_lines_left(program.routines, old @frame)
  }

  claim if fails Reason.arithmetic(error) { outcome == :failed(error) }
  claim if fails Reason.too_many_calls { (old @callers).size + 1 >= max_calls }
  claim if fails Reason.too_many_calls { meaning.has_more_calls(outcome, max_calls) }

  proof next_line_is_right(program, @frame, source.running)
  spec before = @frame
  var at = @frame.at + 1
  match program.routines[@frame.routine].lines[at].instruction {
    :label(name) => {
      proof label_is_sound(program, before, source, name)
    }
    :rename => {
      proof rename_is_sound(program, before, source)
    }
    :move(move) => {
      @frame.move(move, program.reach)
      proof move_is_sound(program, before, source, move, @frame)
    }
    :unary(operator) => {
      proof unary_is_sound(program, before, source, operator)
      top = @frame.stack.size - 1
      @frame.stack[top] = operator.apply(@frame.stack[top]) catch e { fail Reason.arithmetic(e) }
    }
    :binary(operator) => {
      proof binary_is_sound(program, before, source, operator)
      top = @frame.stack.size - 1
      @frame.stack[top - 1] = operator.apply(@frame.stack[top - 1], @frame.stack[top]) catch e {
        fail Reason.arithmetic(e)
      }

      @frame.stack.truncate(top)
    }
    :jump(to) => {
      proof jump_is_sound(program, before, source, to)
      at = to
    }
    :jump_if(is_zero, to) => {
      proof branch_is_sound(program, before, source, is_zero, to)
      if (@frame.pop() == 0) == is_zero { at = to }
    }
    :call(routine) => {
      proof call_is_sound(program, before, source, routine)
      if @callers.size + 1 >= max_calls { fail Reason.too_many_calls }
      count = program.routines[routine].source.parameter_count
      arguments = @frame.stack.split_off(@frame.stack.size - count)
      @frame.at = at
      @callers.push(replace(edit @frame, Frame.new(program, routine, arguments)))
      return false
    }
    :finish => {
      proof return_is_sound(program, before, @callers, source)
      caller = @callers.pop() else return true
      finished = replace(edit @frame, caller)
      @frame.stack.extend(finished.stack)
      return false
    }
  }

  @frame.at = at
  false
}

fn Frame.move(edit self, move: Move, reach: Reach) {
  require move.depth() <= reach
  claim has_moved(old self, move, self) and @routine == old @routine and @at == old @at

  height = @stack.size
  match move {
    :push(number) => @stack.push(number)
    :dup(depth) => @stack.push(@stack[height - depth])
    :swap(depth) => @stack.swap(height - 1, height - depth)
    :drop => _ = @pop()
    :load(slot) => @stack.push(@slots[slot])
    :store(slot) => @slots[slot] = @pop()
  }
}

fn Frame.pop(edit self) -> Int { @stack.remove(@stack.size - 1) }
