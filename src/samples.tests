// Stack code that was written by hand, for testing the parts that read code.
import ./code { Cell, Instruction, Layout, Line, Program, Routine }
import ./flow { Position }
import ./stages { lowered }

// `stack` has a letter for each variable, a digit for a number and _ for junk.
pub fn cells(stack: Str) -> List<Cell> {
  stack.bytes.map(letter => match letter {
    '_' => :junk
    '0'..='9' => :value(:number(Int(letter - '0')))
    else => :value(:variable(Int(letter - 'a')))
  })
}

// `next` is the block and the step to do next.
pub fn line(instruction: Instruction, stack: Str, next: (Size, Size)) -> Line {
  Line {
    instruction,
    layout: Layout { stack: cells(stack), slots: [] },
    next: Position { block: next.0, step: next.1 },
    offset: 0,
  }
}

// Returns a / b, or 7 if a is zero. The quotient is variable c.
pub fn division() -> Program {
  script = "fn f(a, b) \{ if a \{ let c = a / b  return c }  return 7 }"
  lines: List<Line> = [
    line(:label("f"), "ab", (0, 0)),
    line(:move(:dup(2)), "aba", (0, 0)),
    line(:jump_if(true, 5), "ab", (1, 0)),
    line(:binary(:divide), "c", (1, 1)),
    line(:finish, "c", (1, 1)),
    line(:label("end1"), "__", (2, 0)),
    line(:move(:drop), "_", (2, 0)),
    line(:move(:drop), "", (2, 0)),
    line(:move(:push(7)), "7", (2, 0)),
    line(:finish, "7", (2, 0)),
  ]

  Program { reach: 2, routines: [Routine { source: lowered(script)[0], lines }] }
}

// Counts down to zero by calling itself. The next number is variable b, and the result is c.
pub fn countdown() -> Program {
  script = "fn f(a) \{ if a \{ let b = a - 1  let c = f(b)  return c }  return a }"
  lines: List<Line> = [
    line(:label("f"), "a", (0, 0)),
    line(:move(:dup(1)), "aa", (0, 0)),
    line(:jump_if(true, 7), "a", (1, 0)),
    line(:move(:push(1)), "a1", (1, 0)),
    line(:binary(:subtract), "b", (1, 1)),
    line(:call(0), "c", (1, 2)),
    line(:finish, "c", (1, 2)),
    line(:label("end1"), "a", (2, 0)),
    line(:finish, "a", (2, 0)),
  ]

  Program { reach: 2, routines: [Routine { source: lowered(script)[0], lines }] }
}
