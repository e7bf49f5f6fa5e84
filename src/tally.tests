// Adds up a printed listing's needs, as its reader would by hand. It shares nothing with
// needs.stet.

// `height` is the most values on any row. Each call has how many values are under its arguments.
data Function { height: Int, slots: Set<Text>, calls: List<(Text, Int)> }

// Returns the rows that `needs` should print.
pub fn needs_rows(listing: Str) -> List<Text> {
  functions = functions_in(listing)
  functions.keys().map(name => {
    // Calls that nest deeper than there are functions have gone round. If going further round
    // makes a figure larger, it always will.
    near = most_held(functions, name, functions.size)
    far = most_held(functions, name, functions.size * 100)
    figures = [0, 1, 2].map(at => if near[at] == far[at] { "{near[at]}" } else { "unbounded" })
    "{name} stack {figures[0]} slots {figures[1]} calls {figures[2]}"
  })
}

// The stack, slots and calls, if calls nest at most this many times.
fn most_held(functions: Map<Text, Function>, name: Str, nesting: Int) -> [Int; 3] {
  var most = Map<Text, [Int; 3]>()
  for _ in 0..=nesting {
    var deeper = Map<Text, [Int; 3]>()
    for caller, function in functions {
      var held = [function.height, function.slots.size, 1]
      for (callee, under) in function.calls {
        called = most.get(callee) else continue
        held[0] = max(held[0], under + called[0])
        held[1] = max(held[1], function.slots.size + called[1])
        held[2] = max(held[2], 1 + called[2])
      }

      deeper[caller] = held
    }

    most = deeper
  }

  most.get(name) else panic("no function {name}")
}

data Row { words: List<Text>, height: Int }

fn Row.function_name(self) -> Str? {
  if @words[0].starts_with(".") { none } else { @words[0].strip_suffix(":") }
}

fn functions_in(listing: Str) -> Map<Text, Function> {
  rows = listing.lines().filter_map(line => {
    (instruction, contents) = line.cut('[')
    (stack, _) = (try contents).cut(']')
    Row { words: instruction.words().map(word => "{word}")[1..], height: stack.words().count() }
  })

  var functions = Map<Text, Function>(), name = ""
  for at, row in rows {
    if row.function_name() is some(started) { name = started }
    edit function = functions.get_or_insert(name, Function { height: 0, slots: Set(), calls: [] })
    function.height = max(function.height, row.height)
    match row.words {
      ["store" | "load", slot] => _ = function.slots.add(slot)
      ["call", callee] => {
        entry = rows.first_where(other => other.words == ["{callee}:"]) else panic("no {callee}")
        function.calls.push((callee, rows[at - 1].height - entry.height))
      }
      else => {}
    }
  }

  functions
}
