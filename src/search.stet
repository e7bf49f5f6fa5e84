// Improves a function's plan by trial: it changes one choice, plans the function again, and keeps
// the change if the plan is better. Every plan is right, so the search can stop anywhere.
import ./choices { Choices, Tweak }
import ./code { Reach }
import ./flow { Position, Variable }
import ./plan { Plan }
import ./planner { plan_for }
import ./problem { Problem, Room }
import ./shuffle { Arrangement }
import ./slots { Slots }
import ./unread { Trimmed }

// A search stops once its plans have this many steps and cells in all. That's a
// fraction of a second, and a function of a hundred steps rarely needs it all.
const max_effort = 1_000_000

// What else to plan for before settling for memory. Each takes a whole search, so they can't go on
// up to every reach that might be asked for.
const other_reaches: List<Reach> = [Int.max_value(), 8, 7, 6, 5, 4, 3, 2]

// A plan's use of memory, and then its cost. So nothing is stored just to save some swaps.
type Rank = (Int, Int)

type Search { problem: read Problem, choices: Choices, best: Plan, rank: Rank, effort: Int }

pub fn best_plan(function: flow.Function, reach: Reach, take room: Room? = none) -> Plan {
  trimmed = Trimmed.of(function)
  trimmed.restored(best_of_any_reach(Problem(trimmed, reach, room)))
}

fn best_of_any_reach(problem: Problem) -> Plan {
  plan = searched(problem)
  if not plan.uses_memory() { return plan }

  // A search can settle on a store that another order would have avoided. The search for another
  // reach tries other orders, and the plan that it finds may do for this one too.
  var other_problem = Problem { ..problem, reach: Int.max_value() }
  if problem.room is not none and plan_for(other_problem, Choices {}.toggled(:tidy)).uses_memory() {
    return plan  // No order can help, since there are more values than the stack holds.
  }

  for reach in other_reaches {
    if reach == problem.reach { continue }
    other_problem.reach = reach
    other = searched(other_problem)
    if not other.uses_memory() and other.is_within(problem.reach) { return other }
  }

  plan
}

fn searched(problem: Problem) -> Plan {
  first = plan_for(problem, Choices {})
  var search = Search {
    problem,
    choices: Choices {},
    rank: rank_of(first, problem),
    effort: size(first),
    best: first,
  }

  // A tidy plan needs no memory if the machine can reach all the values that are in play at once.
  // So it's tried whatever the effort.
  if search.best.uses_memory() { search.consider(search.choices.toggled(:tidy)) }

  loop {
    before = search.rank
    search.try_everything()
    if search.rank == before { return search.best }
  }
}

// In fitting a function to its room, each slot counts. Otherwise it only matters whether it has
// any.
fn rank_of(plan: Plan, problem: Problem) -> Rank {
  memory = if problem.room is not none {
    Slots.of(plan).count
  } else if plan.uses_memory() {
    1
  } else {
    0
  }

  (memory, plan.cost(problem))
}

fn size(plan: Plan) -> Int {
  plan.blocks.sum(
    block => block.steps.sum(step => 1 + step.after.stack.size + step.after.saved.size)
  )
}

fn Search.is_spent(self) -> Bool { @effort >= max_effort }

// The choices that tend to matter most come first, in case the effort runs out.
fn Search.try_everything(edit self) {
  function = @problem.function
  busiest_first = List
    .filled_by(function.blocks.size, block => Size(block))
    .sorted_by(block => -function.blocks[block].loop_depth)

  @park_the_best(@crowded_variables(busiest_first))

  for block in busiest_first {
    if function.blocks[block].successors() is [test] and test <= block {
      @rearrange_loop(test, block)
    }
  }

  for block in busiest_first {
    for at, step in function.blocks[block].steps {
      position = Position { block, step: at }
      if @problem.stagings.get(position) is some(stagings) {
        for staging in stagings { @toggle(:stage(staging)) }
      }

      if step.action is :binary(operator) and operator.mirrored() is not none {
        @toggle(:reorder(position))
      }

      if not @problem.liveness.endings(position).last_uses.is_empty() { @toggle(:keep(position)) }
    }
  }
}

// Parking almost any of them makes room, so each is priced on its own before any is parked.
fn Search.park_the_best(edit self, variables: [Variable]) {
  var priced = List<(Rank, Variable)>()
  for variable in variables {
    if @effort >= max_effort / 2 { break }
    priced.push((rank_of(@plan_with(@choices.toggled(:park(variable))), @problem), variable))
  }

  worthwhile = priced.filter(((rank, _)) => rank < @rank).sorted()
  for (_, variable) in worthwhile { @toggle(:park(variable)) }
}

// The variables that are in play wherever the plan stores one. A function that does without memory
// has none, so nothing is parked just to save a swap.
fn Search.crowded_variables(self, blocks: [Size]) -> List<Variable> {
  var crowded = Set<Variable>()
  for block in blocks {
    planned = @best.blocks[block]
    for at, step in planned.steps {
      if not step.moves.any(move => move is :store(_)) { continue }
      before = if at == 0 { planned.start.stack } else { planned.steps[at - 1].after.stack }
      crowded.extend(before.filter_map(cell => cell.variable()))
    }
  }

  crowded.keys()
}

// Tries starting a loop as its body leaves it at the end of `last`, and then with each of the
// values within reach on top.
fn Search.rearrange_loop(edit self, test: Size, last: Size) {
  if @is_spent() { return }
  @start_loop_with(test, @problem.narrowed(@best.blocks[last].end(), test))

  for depth in 2..=min(@best.blocks[test].start.stack.size, @problem.reach) {
    if @is_spent() { return }
    var start = copy @best.blocks[test].start
    start.stack.swap(start.stack.size - 1, start.stack.size - depth)
    @start_loop_with(test, start)
  }
}

fn Search.start_loop_with(edit self, test: Size, take start: Arrangement) {
  var choices = copy @choices
  choices.loop_starts[test] = start
  @consider(choices)
}

fn Search.toggle(edit self, tweak: Tweak) {
  if not @is_spent() { @consider(@choices.toggled(tweak)) }
}

fn Search.plan_with(edit self, choices: Choices) -> Plan {
  plan = plan_for(@problem, choices)
  @effort += size(plan)
  plan
}

fn Search.consider(edit self, take choices: Choices) {
  plan = @plan_with(choices)
  rank = rank_of(plan, @problem)
  if rank < @rank {
    @choices = choices
    @best = plan
    @rank = rank
  }
}
