// Makes a function's variables, each with the name that a listing shows for it.
import ./flow { Operand, Variable }

// An intermediate value is named after its expression, unless that's longer than this.
const max_expression_size = 16

pub type Naming {
  pub readonly names: List<Text> = [],
  pub readonly declared: Set<Variable> = Set(),
}

pub fn Naming.new() -> Naming { Naming {} }

// Adds one of the script's own variables.
pub fn Naming.declare(edit self, name: Str) -> Variable {
  // In a listing, a bare `_` is a value that won't be used again.
  variable = if name == "_" { @numbered(name) } else { @add(name) }
  @declared.add(variable)
  variable
}

// Adds a variable whose name no other has.
pub fn Naming.numbered(edit self, prefix: Str) -> Variable { @add("{prefix}${@names.size}") }

// Adds a variable for an operator's answer.
pub fn Naming.named_after(edit self, expression: Str) -> Variable {
  if expression.size <= max_expression_size { @add("({expression})") } else { @numbered("") }
}

fn Naming.add(edit self, take name: Text) -> Variable {
  @names.push(name)
  @names.size - 1
}

pub fn Naming.of(self, operand: Operand) -> Text { operand.name(@names) }
