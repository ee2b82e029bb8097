// What leaves a junction. Floats have to be added in the solver's order to give the same sum.
part of solver

// What the first `count` of the open taps let out at this junction, in lane k.
spec fn Solver.drawn_at(self, junction: Int, k: Int, count: Int) -> F32 {
  decreases count

  if count <= 0 or count > @open_taps.size or not 0 <= k < lane_count { return 0.0 }
  (index, so_far) = (@open_taps[count - 1], @drawn_at(junction, k, count - 1))
  if index >= @taps.size or index >= @network.taps.size { return so_far }
  tap = @network.taps[index]
  if tap.junction != junction { return so_far }
  so_far + if (@running[k] & tap.bit) != 0 { @taps[index].flow[k] } else { 0.0 }
}

// `drawn`, plus the flow of each branch that this junction feeds, from position `from` on.
spec fn with_branches(
  drawn: F32,
  network: Network,
  loads: [Load],
  junction: Int,
  k: Int,
  from: Int,
) -> F32 {
  decreases loads.size - from

  if from < 0 or from >= loads.size or from >= network.junctions.size or not 0 <= k < lane_count {
    return drawn
  }

  later = with_branches(drawn, network, loads, junction, k, from + 1)
  if network.junctions[from].upstream == junction { later + loads[from].flow[k] } else { later }
}

// Whether each load is what it was at the start, plus its branches from position `from` on.
spec fn has_branches(loads: [Load], start: [Load], network: Network, from: Int) -> Bool {
  loads.size == start.size and every junction in 0..loads.size {
    every k in 0..lane_count {
      identical(
        loads[junction].flow[k],
        with_branches(start[junction].flow[k], network, loads, junction, k, from),
      )
    }
  }
}

proof fn earlier_loads_are_ignored(
  drawn: F32,
  network: Network,
  one: [Load],
  other: [Load],
  junction: Int,
  k: Int,
  from: Int,
) {
  require one.size == other.size,
    from >= 0,
    every at in from..one.size { identical(one[at].flow, other[at].flow) }
  decreases one.size - from
  claim identical(
    with_branches(drawn, network, one, junction, k, from),
    with_branches(drawn, network, other, junction, k, from),
  )

  if from < one.size {
    earlier_loads_are_ignored(drawn, network, one, other, junction, k, from + 1)
  }
}

// A branch's flow is complete before it's added upstream, since its own branches come after it.
proof fn one_more_branch(
  before: [Load],
  after: [Load],
  start: [Load],
  network: Network,
  index: Int,
) {
  require 1 <= index < network.junctions.size, index < before.size == after.size
  require every at in 0..after.size {
    every k in 0..lane_count {
      identical(
        after[at].flow[k],
        if at == network.junctions[index].upstream {
          before[at].flow[k] + before[index].flow[k]
        } else {
          before[at].flow[k]
        },
      )
    }
  }

  require every at in 0..after.size {
    at == network.junctions[index].upstream or identical(after[at].flow, before[at].flow)
  }

  claim if network.is_well_formed() and has_branches(before, start, network, index + 1) {
    has_branches(after, start, network, index)
  }

  if network.is_well_formed() and has_branches(before, start, network, index + 1) {
    prove every junction in 0..after.size {
      every k in 0..lane_count {
        identical(
          with_branches(start[junction].flow[k], network, before, junction, k, index),
          with_branches(start[junction].flow[k], network, after, junction, k, index),
        )
      }
    } by {
      earlier_loads_are_ignored(start[junction].flow[k], network, before, after, junction, k, index)
    }
  }
}
