// One timer for each core, in a tournament tree. A heap would fill with the canceled timers of long
// reports, which are interrupted many times before they're due.

// The time of a timer that isn't set.
pub const unset = Int.max_value()

pub data Timer { due: Int, core: Size }

// The leaves are the second half of the nodes. Node n holds the earlier of nodes 2n and 2n + 1.
pub type Timers { nodes: List<Timer> }

pub fn Timers.new(core_count: Size) -> Timers {
  var leaves = 1
  while leaves < core_count { leaves *= 2 }
  Timers { nodes: List.filled(2 * leaves, Timer { due: unset, core: 0 }) }
}

// Of timers that are due together, this is the one on the lowest core.
pub fn Timers.earliest(self) -> Timer { @nodes[1] }

pub fn Timers.set(edit self, core: Size, due: Int) {
  var at = @nodes.size / 2 + core
  @nodes[at] = Timer { due, core }
  while at > 1 {
    at >>= 1
    @nodes[at] = @nodes[2 * at + Int(@nodes[2 * at + 1].due < @nodes[2 * at].due)]
  }
}
