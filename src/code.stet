// Stack code, in which each instruction comes with the stack that it leaves.
import ./flow { Operand, Position, Variable }
import ./operators { Binary, Unary }

// How many values from the top an instruction can reach. An operator needs two.
pub type Reach = Int where it >= 2

// The top of the stack has depth 1.
pub type Depth = Int where it >= 1

// An instruction that only puts values in place.
pub type Move =
  | push(Int)
  | dup(Depth)   // pushes a copy of the value at that depth
  | swap(Depth)  // exchanges it with the top one
  | drop
  | load(slot: Size)
  | store(slot: Size)  // pops the top value into the slot

pub type Instruction =
  | move(Move)
  | unary(Unary)
  | binary(Binary)
  | call(routine: Size)
  | jump(line: Size)
  | jump_if(is_zero: Bool, line: Size)  // pops the value that it tests
  | finish
  // The machine passes over these two.
  | label(Text)
  | rename  // an assignment that only changes what the values are called

// What a place on the stack or a memory slot holds. Junk is a number that won't be used again.
pub type Cell = junk | value(Operand)

pub fn holding(variable: Variable) -> Cell { :value(:variable(variable)) }

pub fn Cell.variable(self) -> Variable? {
  if self is :value(:variable(variable)) { variable } else { none }
}

// The values of one call. The top of the stack is last.
pub data Layout { stack: List<Cell>, slots: List<Cell> }

// `layout` and `next` say how things stand after the instruction: where the values are, and which
// step of the source is to be done next. `offset` is where in the script the instruction came from.
pub data Line { instruction: Instruction, layout: Layout, next: Position?, offset: Size }

// The code for one function. Its first line is a label, which has the parameters on the stack.
pub data Routine { source: flow.Function, lines: List<Line>, unread: UnreadTargets = Map() }

// For each assignment that has any, the script's variables that get no place since they're unread.
pub type UnreadTargets = Map<Position, List<Variable>>

pub data Program { reach: Reach, routines: List<Routine> }

// How many of the stack's top values the move needs to reach.
pub fn Move.depth(self) -> Int {
  match self {
    :push(_) | :load(_) => 0
    :drop | :store(_) => 1
    :dup(depth) | :swap(depth) => depth
  }
}

pub fn Layout.allows(self, move: Move) -> Bool {
  if move is :load(slot) | :store(slot) and slot >= @slots.size { return false }
  move.depth() <= @stack.size
}

pub fn Layout.after(self, move: Move) -> Layout {
  require @allows(move)

  var stack = copy @stack, slots = copy @slots
  height = stack.size
  match move {
    :push(number) => stack.push(:value(:number(number)))
    :dup(depth) => stack.push(stack[height - depth])
    :swap(depth) => stack.swap(height - 1, height - depth)
    :drop => stack.truncate(height - 1)
    :load(slot) => stack.push(slots[slot])
    :store(slot) => slots[slot] = stack.remove(height - 1)
  }

  Layout { stack, slots }
}

pub fn Instruction.falls_through(self) -> Bool { self is not :jump(_) | :finish }

// Whether it does a step of the source, and doesn't just prepare for one.
pub fn Instruction.does_work(self) -> Bool { self is not :label(_) | :move(_) | :jump(_) }

// The routine that each of its calls goes to.
pub fn Routine.callees(self) -> List<Int> {
  @lines.filter_map(line => if line.instruction is :call(callee) { Int(callee) } else { none })
}

// Whether the code below this line does a step of the source before it comes to a jump.
pub fn Routine.works_before_jumping(self, at: Size) -> Bool {
  any work in at + 1..@lines.size {
    @lines[work].instruction.does_work()
      and every between in at + 1..work { @lines[between].instruction is not :jump(_) }
  }
}
