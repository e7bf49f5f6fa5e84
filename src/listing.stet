// Writes stack code as text, with the stack beside each instruction.
import scan { LineIndex }
import ./check { Checked }
import ./code { Cell, Instruction, Layout, Line, Move, Program, Routine }
import ./machine { Frame }

const instruction_width = 22

// Returns a routine's lines, each with its line in the script, and then a count of its moves.
pub fn list(checked: Checked, index: Size, script: LineIndex) -> Text {
  program = checked.program
  routine = program.routines[index]
  var text = ""
  for at, line in routine.lines {
    instruction = if line.instruction is :rename {
      assignment(routine, routine.lines[at - 1]) else continue
    } else {
      instruction_text(program, routine, line.instruction)
    }

    contents = contents_text(routine, line.layout, (name, _) => name, (name, _) => name)
    text.add(row(script.line_at(line.offset), line.instruction, instruction, contents) + "\n")
  }

  text + summary(routine)
}

// Returns a row for each routine, with the most that one call of it can hold at once.
pub fn needs_rows(checked: Checked) -> List<Text> {
  List.filled_by(checked.needs.size, at => {
    name = checked.program.routines[at].source.name
    needs = checked.needs[at]
    "{name} stack {needs.stack} slots {needs.slots} calls {needs.calls}"
  })
}

// Returns a line of `routine` that has just run, with the numbers that the running call has now.
// After a call or a return, that's another call than the one that the line is in.
pub fn trace_row(
  program: Program,
  routine: Routine,
  line: Line,
  frame: Frame,
  script: LineIndex,
) -> Text {
  running = program.routines[frame.routine]
  contents = contents_text(
    running,
    running.lines[frame.at].layout,
    (name, at) => with_number(name, frame.stack[at]),
    (name, slot) => with_number(name, frame.slots[slot]),
  )

  instruction = instruction_text(program, routine, line.instruction)
  row(script.line_at(line.offset), line.instruction, instruction, contents)
}

fn with_number(name: Str, number: Int) -> Text {
  if name == "{number}" { name } else { "{name}={number}" }
}

fn row(line_number: Int, instruction: Instruction, text: Str, contents: Str) -> Text {
  indented = if instruction is :label(_) { "{text}" } else { "  {text}" }
  "{"{line_number}".pad_start(4)}  {indented.pad_end(instruction_width)} {contents}"
}

// The two functions are given each cell's name and position, and return what to show for it.
fn contents_text(
  routine: Routine,
  layout: Layout,
  on_stack: fn(Text, Size) -> Text,
  in_slot: fn(Text, Size) -> Text,
) -> Text {
  var stack = List<Text>(), slots = List<Text>()
  for at, cell in layout.stack { stack.push(on_stack(cell_name(routine, cell), at)) }
  for slot, cell in layout.slots {
    if cell is not :junk {
      slots.push("m{slot}:{in_slot(cell_name(routine, cell), slot)}")
    }
  }

  if slots.is_empty() { "[{stack.join(" ")}]" } else { "[{stack.join(" ")}]  {slots.join(" ")}" }
}

fn cell_name(routine: Routine, cell: Cell) -> Text {
  match cell {
    :junk => "_"
    :value(operand) => operand.name(routine.source.variable_names)
  }
}

fn instruction_text(program: Program, routine: Routine, instruction: Instruction) -> Text {
  match instruction {
    :move(move) => move_text(move)
    :unary(operator) => operator.mnemonic
    :binary(operator) => operator.mnemonic
    :call(callee) => "call {program.routines[callee].source.name}"
    :jump(to) => "jump {label_at(routine, to)}"
    :jump_if(is_zero, to) => "{if is_zero { "jz" } else { "jnz" }} {label_at(routine, to)}"
    :finish => "ret"
    :label(name) => "{name}:"
    :rename => ";"
  }
}

table move_text(move: Move) -> Text {
  :push(number) => "push {number}"
  :dup(depth)   => "dup {depth}"
  :swap(depth)  => "swap {depth}"
  :drop         => "drop"
  :load(slot)   => "load m{slot}"
  :store(slot)  => "store m{slot}"
}

fn label_at(routine: Routine, line: Size) -> Text {
  :label(name) = routine.lines[line].instruction else panic("checked code only jumps to labels")
  name
}

// Describes the assignment that comes after this line, as a comment. It leaves out the unread
// variables, and returns none if that's all of it.
fn assignment(routine: Routine, above: Line) -> Text? {
  position = above.next else panic("checked code only renames at an assignment")
  step = routine.source.step_at(position) else panic("checked code only renames at an assignment")
  names = routine.source.variable_names
  var targets = List<Text>(), values = List<Text>()
  for at, target in step.targets {
    if routine.unread.get(position) is some(unread) and unread.has(target) { continue }
    targets.push(names[target])
    values.push(step.operands[at].name(names))
  }

  if targets.is_empty() { none } else { "; {targets.join(", ")} = {values.join(", ")}" }
}

fn summary(routine: Routine) -> Text {
  lines = routine.lines
  counts = [
    lines.count(line => line.instruction is :move(:dup(_))).with_noun("copy", "copies"),
    lines.count(line => line.instruction is :move(:swap(_))).with_noun("swap"),
    lines.count(line => line.instruction is :move(:store(_))).with_noun("store"),
    lines.count(line => line.instruction is :move(:load(_))).with_noun("load"),
  ]

  total = lines.count(line => line.instruction is not :label(_) | :rename).with_noun("instruction")
  "      ; {total}, with {counts.join(", ")}"
}
