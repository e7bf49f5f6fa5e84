// Works out where each value is used for the last time, and how long it has to wait between uses.
import ./flow { Block, Position, Variable }

// Leaving a loop counts as this many steps, since the loop is likely to go round again first.
const loop_exit_distance = 1000

// The variables that may still be read, and the fewest steps until each one is.
type Distances = Map<Variable, Int>

// The values that a step is done with.
pub data Endings {
  last_uses: List<Variable>,  // operands whose values are never read again
  unread: List<Variable>,     // targets whose new values are never read
}

data BlockLiveness {
  at_start: Distances,
  at_end: Distances,
  endings: List<Endings>,
  reads: Map<Variable, List<Size>>,  // the steps that read each variable, last first
}

pub type Liveness { blocks: List<BlockLiveness> }

pub fn Liveness.of(function: flow.Function) -> Liveness {
  var blocks = function.blocks.map(block => analyze(block, Map()))

  // Each pass can only add variables or bring their uses closer, so this settles.
  var is_settled = false
  while not is_settled {
    is_settled = true
    for index, block in reverse function.blocks {
      var at_end = Distances()
      for successor in block.successors() {
        leaves_loop = function.blocks[successor].loop_depth < block.loop_depth
        for variable, distance in blocks[successor].at_start {
          total = distance + if leaves_loop { loop_exit_distance } else { 0 }
          edit nearest = at_end.get_or_insert(variable, total)
          nearest = min(nearest, total)
        }
      }

      if at_end != blocks[index].at_end {
        blocks[index] = analyze(block, at_end)
        is_settled = false
      }
    }
  }

  Liveness { blocks }
}

fn analyze(block: Block, take at_end: Distances) -> BlockLiveness {
  var live = Distances(), endings = List<Endings>(), reads = Map<Variable, List<Size>>()
  for variable, distance in at_end { live[variable] = block.steps.size + distance }

  for index, step in reverse block.steps {
    var unread = List<Variable>(), last_uses = List<Variable>()
    for target in step.targets {
      if live.swap_remove(target) is none { unread.push(target) }
    }

    for operand in step.operands {
      :variable(variable) = operand else continue
      if not live.has(variable) { last_uses.push(variable) }
      live[variable] = index
      reads.get_or_insert(variable, []).push(index)
    }

    endings.push(Endings { last_uses, unread })
  }

  endings.reverse()
  BlockLiveness { at_start: live, at_end, endings, reads }
}

pub fn Liveness.is_live_into(self, block: Size, variable: Variable) -> Bool {
  @blocks[block].at_start.has(variable)
}

pub fn Liveness.endings(self, position: Position) -> read Endings {
  @blocks[position.block].endings[position.step]
}

// How many steps it is from this one until a live variable is read.
pub fn Liveness.wait(self, position: Position, variable: Variable) -> Int {
  block = @blocks[position.block]
  if block.reads.get(variable) is some(steps) {
    ahead = steps.partition_point(step => step >= position.step)
    if ahead > 0 { return steps[ahead - 1] - position.step }
  }

  beyond = block.at_end.get(variable) else panic("the variable is live")
  block.endings.size - position.step + beyond
}
