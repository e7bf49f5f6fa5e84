// An expression's short form, which shorten.stet makes from the one that was written.
import ./operators { Binary, Unary }
import ./syntax { Name }

pub type Form =
  | number(Int)
  | variable(Name)
  | call(Name, List<Form>)
  | unary(Unary, offset: Size, Form)
  | chain(Form, List<Link>)  // worked out from left to right
  | logical(Connective, List<Part>)
  // The value in the middle. The others are worked out too, since they could stop the run.
  | among(before: List<Form>, Form, after: List<Form>)

pub data Link { operator: Binary, offset: Size, operand: Form }

pub data Part { offset: Size, form: Form }

// Its parts are tested in turn, until one's truth is `stops_at`.
pub table Connective | word: Str | stops_at: Bool {
  all_of             | "and"     | false
  any_of             | "or"      | true
}
