// What each name means at one point in a function, and the mistakes that a script can make in using
// names. Expressions are looked over as they're written, since a short form may lack a mistake.
import ./flow { Variable }
import ./syntax { Expression, Function, Name, ScriptError }

pub data Signature { index: Size, parameter_count: Size, result_count: Size }

pub fn signatures(functions: [Function]) -> Map<Text, Signature> {
  var found = Map<Text, Signature>()
  for index, function in functions {
    if found.has(function.name.text) { fail misuse(function.name, "is already defined") }
    found[function.name.text] = Signature {
      index,
      parameter_count: function.parameters.size,
      result_count: function.result_count,
    }
  }

  found
}

pub fn misuse(name: Name, problem: Str) -> ScriptError {
  ScriptError { offset: name.offset, message: "`{name.text}` {problem}" }
}

pub type Scope { functions: read Map<Text, Signature>, variables: Map<Text, Variable> = Map() }

pub fn Scope.new(functions: Map<Text, Signature>) -> Scope { Scope { functions } }

pub fn Scope.declare(edit self, names: [Name], variables: [Variable]) {
  for index, name in names {
    if @variables.has(name.text) { fail misuse(name, "is already declared") }
    @variables[name.text] = variables[index]
  }
}

pub fn Scope.forget(edit self, names: [Name]) {
  for name in names { _ = @variables.swap_remove(name.text) }
}

// Returns the variables on the left of an assignment.
pub fn Scope.targets(self, names: [Name]) -> List<Variable> {
  var targets = Set<Variable>()
  for name in names {
    if not targets.add(@look_up(name)) { fail misuse(name, "is assigned twice at once") }
  }

  targets.keys()
}

fn Scope.look_up(self, name: Name) -> Variable {
  @variables.get(name.text) else fail misuse(name, "isn't declared here")
}

// Reports the first mistake on the right of the `let` or assignment at `offset`.
pub fn Scope.look_over_values(self, values: [Expression], target_count: Size, offset: Size) {
  if values is [:call(name, arguments)] { return @look_over_call(name, arguments, target_count) }
  if values.size != target_count {
    message = "this has {target_count.with_noun("name")} but {values.size.with_noun("value")}"
    fail ScriptError { offset, message }
  }

  for value in values { @look_over(value) }
}

// Reports the first mistake in an expression.
pub fn Scope.look_over(self, expression: Expression) {
  match expression {
    :number(_) => {}
    :variable(name) => _ = @look_up(name)
    :call(name, arguments) => @look_over_call(name, arguments, result_count: 1)
    :unary(_, _, inner) => @look_over(inner)
    :chain(first, links) => {
      @look_over(first)
      for link in links { @look_over(link.operand) }
    }
    :all_of(parts) | :any_of(parts) => for part in parts { @look_over(part.expression) }
  }
}

fn Scope.look_over_call(self, name: Name, arguments: [Expression], result_count: Size) {
  callee: Signature = @functions.get(name.text) else fail misuse(name, "isn't a function")
  if arguments.size != callee.parameter_count {
    fail misuse(name, "takes {callee.parameter_count.with_noun("value")}, not {arguments.size}")
  }

  if result_count != callee.result_count {
    fail misuse(name, "returns {callee.result_count.with_noun("value")}, not {result_count}")
  }

  for argument in arguments { @look_over(argument) }
}

pub fn Scope.variable(self, name: Name) -> Variable {
  @variables.get(name.text) else panic("its expression has been looked over")
}

pub fn Scope.function(self, name: Name) -> Size {
  @functions.get(name.text)?.index else panic("its expression has been looked over")
}
