// Plans an assignment one value at a time, so that its values needn't all be on the stack at once.
// The plan gives each target its name as it goes, but the code only renames them all at the end.
import ./code { Cell, holding }
import ./flow { Step, Variable }
import ./liveness { Endings }
import ./operands
import ./shuffle { Shuffle }

data Transfer { source: Cell, target: Variable }

type Assignment {
  pending: List<Transfer> = [],
  reads: Map<Cell, Int> = Map(),  // how many of the pending transfers have each source
  spent: Set<Variable>,           // those whose old values aren't needed afterward
}

// Gives each of the step's targets a place on the stack or in memory. `spare` is a variable that
// the function doesn't have, and `wait` says how long after the step a variable is next read.
pub fn assign(
  edit shuffle: Shuffle,
  step: Step,
  endings: Endings,
  spare: Variable,
  wait: fn(Variable) -> Int,
) {
  var assignment = Assignment.new(step, endings)
  shuffle.now.forget(assignment.spent.keys().filter(variable => not assignment.will_read(variable)))
  while not assignment.pending.is_empty() {
    assignment.transfer(edit shuffle, assignment.next(spare), wait)
  }
}

fn Assignment.new(step: Step, endings: Endings) -> Assignment {
  var assignment = Assignment { spent: Set.of(endings.last_uses) }
  for at, target in step.targets {
    if endings.unused.has(target) { continue }
    source = Cell.value(step.operands[at])
    if source == holding(target) {
      _ = assignment.spent.swap_remove(target)
    } else {
      assignment.pending.push(Transfer { source, target })
      assignment.reads.increment(source)
    }
  }

  assignment
}

fn Assignment.will_read(self, variable: Variable) -> Bool {
  @reads.get(holding(variable)) is some(count) and count > 0
}

// Returns a transfer that overwrites nothing that a later one reads.
fn Assignment.next(edit self, spare: Variable) -> Transfer {
  if @pending.find_where(transfer => not @will_read(transfer.target)) is some(at) {
    return @pending.remove(at)
  }

  // Only cycles are left, as in `a, b = b, a`. Setting one value aside opens its cycle, which is
  // then finished before the spare is needed again.
  source = replace(edit @pending[0].source, holding(spare))
  @reads.increment(holding(spare))
  @spent.add(spare)
  Transfer { source, target: spare }
}

fn Assignment.transfer(
  edit self,
  edit shuffle: Shuffle,
  transfer: Transfer,
  wait: fn(Variable) -> Int,
) {
  source = transfer.source
  var ending = List<Variable>()
  if source.variable() is some(variable) and @spent.has(variable) and @reads.get(source) == 1 {
    ending.push(variable)
  }

  // A value that's on the stack, and is being read for the last time, can stay where it is.
  if ending.is_empty() or not shuffle.now.stack.has(source) {
    operands.bring_up(
      edit shuffle,
      [source],
      ending,
      variable => if @will_read(variable) { 0 } else { 1 + wait(variable) },
      max_under: shuffle.max_height - 1,
    )
  }

  depth = shuffle.depth_of(source) else panic("it's on the stack by now")
  shuffle.now.forget(ending)
  shuffle.now.stack[shuffle.height() - depth] = holding(transfer.target)
  @reads.get_or_insert(source, 0) -= 1
}
