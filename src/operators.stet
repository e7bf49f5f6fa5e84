// The arithmetic that scripts and the stack machine have in common.

pub type ArithmeticError = overflow | division_by_zero

ArithmeticError is Shown {
  fn text(self) -> LogLine {
    match self {
      :overflow => "the result doesn't fit in 64 bits"
      :division_by_zero => "division by zero"
    }
  }
}

// `symbol` goes into the names of intermediate values, which mustn't have spaces.
pub table Unary | symbol: Str | mnemonic: Str {
  negate        | "-"         | "neg"
  is_zero       | "!"         | "not"
}

pub table Binary | symbol: Str | mnemonic: Str {
  add            | "+"         | "add"
  subtract       | "-"         | "sub"
  multiply       | "*"         | "mul"
  divide         | "/"         | "div"
  remainder      | "%"         | "rem"
  equal          | "=="        | "eq"
  not_equal      | "!="        | "ne"
  less           | "<"         | "lt"
  at_most        | "<="        | "le"
  greater        | ">"         | "gt"
  at_least       | ">="        | "ge"
}

// Returns the operator that does the same job with its operands in the other order, if there is
// one.
pub table Binary.mirrored(self) -> Binary? {
  :add or :multiply or :equal or :not_equal => self
  :less                                     => :greater
  :at_most                                  => :at_least
  :greater                                  => :less
  :at_least                                 => :at_most
  :subtract or :divide or :remainder        => none
}

// The mathematical answer, however large it is. It's none for a division by zero.
pub spec fn Binary.exact(self, left: Int, right: Int) -> Int? {
  match self {
    :add => left + right
    :subtract => left - right
    :multiply => left * right
    :divide => if right == 0 { none } else { left / right }
    :remainder => if right == 0 { none } else { left % right }
    :equal => if left == right { 1 } else { 0 }
    :not_equal => if left != right { 1 } else { 0 }
    :less => if left < right { 1 } else { 0 }
    :at_most => if left <= right { 1 } else { 0 }
    :greater => if left > right { 1 } else { 0 }
    :at_least => if left >= right { 1 } else { 0 }
  }
}

pub spec fn Unary.exact(self, value: Int) -> Int {
  match self {
    :negate => -value
    :is_zero => if value == 0 { 1 } else { 0 }
  }
}

pub spec fn fits(number: Int) -> Bool { Int.min_value() <= number <= Int.max_value() }

fn truth(holds: Bool) -> Int {
  if holds { 1 } else { 0 }
}

pub fn Unary.apply(self, value: Int) -> Int {
  claim never panics
  claim if fits(@exact(value)) {
    succeeds and result == @exact(value)
  } else {
    fails ArithmeticError.overflow
  }

  match self {
    :negate => value.checked_mul(-1) else fail ArithmeticError.overflow
    :is_zero => truth(value == 0)
  }
}

pub fn Binary.apply(self, left: Int, right: Int) -> Int {
  claim never panics
  claim match @exact(left, right) {
    none => fails ArithmeticError.division_by_zero
    some(answer) if fits(answer) => succeeds and result == answer
    some(_) => fails ArithmeticError.overflow
  }

  if self is :divide | :remainder and right == 0 { fail ArithmeticError.division_by_zero }

  answer: Int? = match self {
    :add => left.checked_add(right)
    :subtract => left.checked_sub(right)
    :multiply => left.checked_mul(right)
    :divide => left.checked_div(right)
    // The remainder of the lowest number by -1 fits, though the quotient doesn't.
    :remainder => if right == -1 { 0 } else { left % right }
    :equal => truth(left == right)
    :not_equal => truth(left != right)
    :less => truth(left < right)
    :at_most => truth(left <= right)
    :greater => truth(left > right)
    :at_least => truth(left >= right)
  }

  answer else fail ArithmeticError.overflow
}

// Picking the other operand order never changes an answer.
pub proof fn mirroring_keeps_the_answer(operator: Binary, left: Int, right: Int) {
  claim if operator.mirrored() is some(mirror) {
    mirror.exact(right, left) == operator.exact(left, right)
  }
}

test "division rounds toward zero, and a remainder has the sign of its left operand" {
  expect Binary.divide.apply(-7, 2) == -3 and Binary.divide.apply(7, -2) == -3
  expect Binary.remainder.apply(-7, 2) == -1 and Binary.remainder.apply(7, -2) == 1
}

test "an answer that doesn't exist or doesn't fit is an error" {
  expect each(Binary.divide, Binary.remainder).apply(1, 0) fails :division_by_zero
  expect Binary.add.apply(Int.max_value(), 1) fails :overflow
  expect Binary.divide.apply(Int.min_value(), -1) fails :overflow
  expect Unary.negate.apply(Int.min_value()) fails :overflow
  expect Binary.remainder.apply(Int.min_value(), -1) == 0
}
