// Plans an assignment without having all of its values on top of the stack at once: by renaming
// them where they are, or piecemeal.
import ./code { Cell, holding }
import ./flow { Step, Variable }
import ./liveness { Endings }
import ./operands
import ./plan { StepPlan }
import ./shuffle { Arrangement, Shuffle }

// An assignment needs no moves if each of its values is on the stack and is used for the last time.
pub fn can_rename(now: Arrangement, step: Step, endings: Endings) -> Bool {
  endings.last_uses.size == step.operands.size
    and endings.last_uses.all(variable => now.stack.has(holding(variable)))
}

pub fn rename(take shuffle: Shuffle, step: Step, endings: Endings) -> StepPlan {
  places = step.operands.map(operand => {
    shuffle.now.stack.find(:value(operand)) else panic("`can_rename` found it")
  })

  var after = take shuffle.now
  after.forget(endings.last_uses)
  for index, target in step.targets { after.stack[places[index]] = holding(target) }
  StepPlan { moves: shuffle.moves, after }
}

data Transfer { source: Cell, target: Variable }

type Assignment {
  pending: List<Transfer> = [],
  reads: Map<Cell, Int> = Map(),  // how many of the pending transfers have each source
  spent: Set<Variable>,           // those whose old values aren't needed afterward
}

// Gives the step's targets places on the stack or in memory, one at a time. The plan names each as
// it goes, but the code only renames them all at the end. `spare` is a variable that the function
// doesn't have, and `wait` says how long after the step a variable is next read.
pub fn piecemeal(
  take shuffle: Shuffle,
  step: Step,
  endings: Endings,
  spare: Variable,
  wait: fn(Variable) -> Int,
) -> StepPlan {
  var assignment = Assignment.new(step, endings)
  shuffle.now.forget(assignment.spent.keys().filter(variable => not assignment.will_read(variable)))
  while not assignment.pending.is_empty() {
    assignment.transfer(edit shuffle, assignment.next(spare), wait)
  }

  frees = assignment.frees(shuffle)
  StepPlan { moves: shuffle.moves, frees, after: shuffle.now }
}

fn Assignment.new(step: Step, endings: Endings) -> Assignment {
  var assignment = Assignment { spent: Set.of(endings.last_uses) }
  for at, target in step.targets {
    // The only unread target that trimming leaves is the 1 or 0 of a dropped `and` or `or`.
    if endings.unread.has(target) { continue }
    source = Cell.value(step.operands[at])
    if source == holding(target) {
      _ = assignment.spent.swap_remove(target)
    } else {
      assignment.pending.push(Transfer { source, target })
      assignment.reads.increment(source)
    }
  }

  assignment
}

fn Assignment.will_read(self, variable: Variable) -> Bool {
  @reads.get(holding(variable)) is some(count) and count > 0
}

// Returns a transfer that overwrites nothing that a later one reads.
fn Assignment.next(edit self, spare: Variable) -> Transfer {
  if @pending.find_where(transfer => not @will_read(transfer.target)) is some(at) {
    return @pending.remove(at)
  }

  // Only cycles are left, as in `a, b = b, a`. Setting one value aside opens its cycle, which is
  // then finished before the spare is needed again.
  source = replace(edit @pending[0].source, holding(spare))
  @reads.increment(holding(spare))
  @spent.add(spare)
  Transfer { source, target: spare }
}

fn Assignment.transfer(
  edit self,
  edit shuffle: Shuffle,
  transfer: Transfer,
  wait: fn(Variable) -> Int,
) {
  source = transfer.source
  var ending = List<Variable>()
  if source.variable() is some(variable) and @spent.has(variable) and @reads.get(source) == 1 {
    ending.push(variable)
  }

  // A value that's on the stack, and is being read for the last time, can stay where it is.
  if ending.is_empty() or not shuffle.now.stack.has(source) {
    operands.bring_up(
      edit shuffle,
      [source],
      ending,
      variable => if @will_read(variable) { 0 } else { 1 + wait(variable) },
      max_under: shuffle.max_height - 1,
    )
  }

  depth = shuffle.depth_of(source) else panic("it's on the stack by now")
  shuffle.now.forget(ending)
  shuffle.now.stack[shuffle.height() - depth] = holding(transfer.target)
  @reads.get_or_insert(source, 0) -= 1
}

// A spent value's slot is free after its last load, so that a target can take it over.
fn Assignment.frees(self, finished: Shuffle) -> Map<Variable, Size> {
  var frees = Map<Variable, Size>()
  for variable in @spent {
    if not finished.now.saved.has(variable) { frees[variable] = 0 }
  }

  for at, move in finished.moves {
    if move is :load(variable) and frees.has(variable) { frees[variable] = at + 1 }
  }

  frees
}
