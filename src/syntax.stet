// A script as it was written. Each `offset` is a position in its text, in bytes.
import ./operators { Binary, Unary }

pub data ScriptError { offset: Size, message: Text }

pub data Name { text: Text, offset: Size }

// Runs of operators are lists, so that a long sum doesn't make a deep tree.
pub type Expression =
  | number(Int)
  | variable(Name)
  | call(Name, List<Expression>)
  | unary(Unary, offset: Size, Expression)
  | chain(Expression, List<Link>)  // worked out from left to right
  | all_of(List<Condition>)        // a and b and c
  | any_of(List<Condition>)        // a or b or c

pub data Link { operator: Binary, offset: Size, operand: Expression }

// An expression that decides which way to go. Any number but 0 counts as true.
pub data Condition { offset: Size, expression: Expression }

pub data Statement { offset: Size, kind: StatementKind }

pub type StatementKind =
  | declare(List<Name>, List<Expression>)
  | assign(List<Name>, List<Expression>)
  | choose(List<Guarded>, otherwise: List<Statement>)  // if, else if, else
  | repeat(Guarded)                                    // while
  | leave_loop
  | restart_loop
  | finish(List<Expression>)

pub data Guarded { condition: Condition, body: List<Statement> }

pub data Function {
  offset: Size,  // of the word `fn`
  name: Name,
  parameters: List<Name>,
  result_count: Size,
  body: List<Statement>,
}
