// A function as blocks of simple steps on named variables. It says what to do, and in which order,
// but not where any value is kept.
part flow_proof

import ./operators { Binary, Unary }

// An index into a function's `variable_names`. The parameters come first.
pub type Variable = Size

pub type Operand = variable(Variable) | number(Int)

pub type Action =
  | assign  // gives each target its operand's value, all at once
  | unary(Unary)
  | binary(Binary)
  | call(function: Size)
  // Each block ends with one of these.
  | jump(block: Size)
  | branch(yes: Size, no: Size)
  | finish

// Reads all of its operands, and then writes its targets. `offset` is where it is in the script.
pub data Step {
  action: Action,
  operands: List<Operand>,
  targets: List<Variable> = [],
  offset: Size,
}

// What a block is for, which names its label.
pub table Role | label: Str {
  entry        | "start"
  then         | "then"
  otherwise    | "else"
  next_test    | "test"
  join         | "end"
  loop_test    | "while"
  loop_body    | "do"
  loop_exit    | "done"
  edge         | "edge"
}

pub data Block { role: Role, loop_depth: Int, steps: List<Step> = [] }

// It starts at the first block, and only a jump to a :loop_test goes backward. A block that a
// branch leads to has no other way in, so there's room for shuffles on every path into a join.
pub data Function {
  name: Text,
  offset: Size,  // where its name is in the script
  parameter_count: Size,
  result_count: Size,
  variable_names: List<Text>,
  declared: Set<Variable>,  // the script's own variables, as opposed to intermediate values
  blocks: List<Block>,
}

// The smallest stack that can hold its arguments, and also its results.
pub fn Function.width(self) -> Size { max(@parameter_count, @result_count) }

pub fn Operand.name(self, variable_names: [Text]) -> Text {
  match self {
    :variable(variable) => variable_names[variable]
    :number(number) => "{number}"
  }
}

pub data Position { block: Size, step: Size = 0 }

pub fn Position.following(self) -> Position { Position { block: @block, step: @step + 1 } }

pub fn Function.step_at(self, position: Position) -> read Step? {
  block = try @blocks.get(position.block)
  block.steps.get(position.step)
}

// Where the function is after this many steps from `start`, if each of them is a jump.
pub spec fn Function.after_jumps(self, start: Position, count: Int) -> Position? {
  if count <= 0 { return start }
  step = try @step_at(try @after_jumps(start, count - 1))
  if step.action is :jump(block) { Position { block } } else { none }
}

// Follows jumps from `start` to the next step that does some work. Returns none if there isn't one,
// as in `while 1 {}`.
pub fn Function.skip_jumps(self, start: Position) -> Position? {
  claim never panics
  claim terminates

  // The check and the steps' meaning both rely on this, so neither would notice a mistake in it.
  claim if result is some(found) {
    @step_at(found) is some(step)
      and step.action is not :jump(_)
      and any count in 0..=@blocks.size { @after_jumps(start, count) == found }
  }

  // Nor does it miss a step, which would excuse the code from ever doing it.
  claim if result is none {
    every count: Size { not @works_after(start, count) }
  }

  var position = start
  for count in 0..=@blocks.size {
    invariant @after_jumps(start, count) == position

    step = @step_at(position) else {
      prove every later: Size { not @works_after(start, later) } by {
        jumps_stop(self, start, count, later)
      }

      return none
    }

    :jump(block) = step.action else return position
    position = Position { block }
  }

  prove every later: Size { not @works_after(start, later) } by {
    jumps_go_round(self, start, later)
  }

  none
}

// Whether exactly this many jumps from `start` lead to a step that does some work.
spec fn Function.works_after(self, start: Position, count: Int) -> Bool {
  @after_jumps(start, count) is some(found)
    and @step_at(found) is some(step)
    and step.action is not :jump(_)
}

pub fn Block.successors(self) -> List<Size> {
  match @steps[@steps.size - 1].action {
    :jump(block) => [block]
    :branch(yes, no) => [yes, no]
    else => []
  }
}
