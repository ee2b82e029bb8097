// How the wiring follows the network, and what leaves a junction. Floats have to be added in the
// solver's order to give the same sum.
part of quick_solver

// Whether the wiring is this network's.
spec fn Wiring.follows(self, network: Network) -> Bool {
  @has_junctions(network, network.junctions.size)
    and @has_taps(network, network.taps.size)
    and has_bit(@used_by[shower_bit_index].taps, shower_cold)
    and has_bit(@used_by[shower_bit_index].taps, shower_hot)
    and every used in @used_by { used.is_whole(network) }
}

spec fn Wiring.has_junctions(self, network: Network, count: Int) -> Bool {
  count <= min(network.junctions.size, slot_count) and every index in 0..slot_count {
    every branch in 0..slot_count {
      has_bit(@fed_by[index].junctions, branch)
        == (0 < branch < count and network.junctions[branch].upstream == index)
    }
  }
}

spec fn Wiring.has_taps(self, network: Network, count: Int) -> Bool {
  count <= min(network.taps.size, slot_count)
    and (every tap in 0..count { @junction_of_tap[tap] == network.taps[tap].junction })
    and every index in 0..slot_count {
      every tap in 0..slot_count {
        has_bit(@fed_by[index].taps, tap) == (tap < count and network.taps[tap].junction == index)
      }
    }
}

// Whether this has every junction between its own taps and junctions and the supply. So a branch
// that isn't open leads to no open tap.
spec fn Reach.is_whole(self, network: Network) -> Bool {
  every at in 0..slot_count {
    (not has_bit(@taps, at)
        or (at < network.taps.size and is_reached(@junctions, network.taps[at].junction)))
      and (not has_bit(@junctions, at)
        or (0 < at < network.junctions.size
          and is_reached(@junctions, network.junctions[at].upstream)))
  }
}

spec fn is_reached(junctions: Slots, at: Int) -> Bool { at == 0 or has_bit(junctions, at) }

spec fn QuickSolver.tap_flows(self) -> [Row] { @taps.map(tap => tap.flow) }

spec fn QuickSolver.pipe_flows(self) -> [Row] { @junctions.map(junction => junction.load.flow) }

// `start`, plus lane k of each of these slots' rows.
spec fn added(start: F32, rows: [Row], slots: Slots, k: Int) -> F32 {
  decreases slots

  if slots == 0 or not 0 <= k < lane_count { return start }
  at = slots.trailing_zeros()
  added(if at < rows.size { start + rows[at][k] } else { start }, rows, slots & (slots - 1), k)
}

// What the shower takes from this junction directly.
spec fn QuickSolver.valves_at(self, index: Int, k: Int) -> F32 {
  if @taps.size < 2 or not 0 <= k < lane_count { return 0.0 }
  var sum: F32 = 0.0
  if @wiring.junction_of_tap[shower_cold] == index { sum += 0.0 + @tap_flows()[shower_cold][k] }
  if @wiring.junction_of_tap[shower_hot] == index { sum += 0.0 + @tap_flows()[shower_hot][k] }
  sum
}

// `start`, plus what the junction's other open taps and its open branches take.
spec fn QuickSolver.with_outlets(self, start: F32, index: Int, k: Int) -> F32 {
  if not 0 <= index < slot_count { return start }
  with_taps = added(start, @tap_flows(), @wiring.fed_by[index].taps & @open.taps & ~valves, k)
  added(with_taps, @pipe_flows(), @wiring.fed_by[index].junctions & @open.junctions, k)
}

spec fn QuickSolver.is_balanced(self, index: Int) -> Bool {
  0 <= index < @junctions.size and every k in 0..lane_count {
    identical(@pipe_flows()[index][k], @with_outlets(@valves_at(index, k), index, k))
  }
}

spec fn QuickSolver.is_aside(self, index: Int) -> Bool {
  has_bit(@open.junctions & ~@route(), index)
}

// Whether a junction's branches come after it, and the shower's water passes every junction on the
// way to its valves.
spec fn QuickSolver.is_wired(self) -> Bool {
  every index in 0..slot_count {
    (every branch in 0..slot_count {
      if has_bit(@wiring.fed_by[index].junctions, branch) {
        index < branch and not (@is_aside(index) and has_bit(@route(), branch))
      }
    })
      and not (@is_aside(index)
        and (@wiring.junction_of_tap[shower_cold] == index
          or @wiring.junction_of_tap[shower_hot] == index))
  }
}

proof fn other_rows_are_ignored(start: F32, one: [Row], other: [Row], slots: Slots, k: Int) {
  require one.size == other.size
  require every at in 0..one.size { not has_bit(slots, at) or identical(one[at], other[at]) }
  decreases slots
  claim identical(added(start, one, slots, k), added(start, other, slots, k))

  if slots != 0 and 0 <= k < lane_count {
    at = slots.trailing_zeros()
    other_rows_are_ignored(
      if at < one.size { start + one[at][k] } else { start },
      one,
      other,
      slots & (slots - 1),
      k,
    )
  }
}

// Setting one junction's flow only changes the sum of the junction that feeds it.
proof fn folding_keeps_balance(before: QuickSolver, after: QuickSolver, index: Int) {
  require 0 <= index < slot_count, identical(after.tap_flows(), before.tap_flows())
  require after.wiring == before.wiring, after.open == before.open
  require after.junctions.size == before.junctions.size
  require every at in 0..after.junctions.size {
    at == index or identical(after.pipe_flows()[at], before.pipe_flows()[at])
  }

  claim every at in 0..slot_count {
    every k in 0..lane_count {
      if not has_bit(after.wiring.fed_by[at].junctions, index) {
        identical(
          after.with_outlets(after.valves_at(at, k), at, k),
          before.with_outlets(before.valves_at(at, k), at, k),
        )
      }
    }
  } by {
    other_rows_are_ignored(
      added(
        before.valves_at(at, k),
        before.tap_flows(),
        before.wiring.fed_by[at].taps & before.open.taps & ~valves,
        k,
      ),
      before.pipe_flows(),
      after.pipe_flows(),
      before.wiring.fed_by[at].junctions & before.open.junctions,
      k,
    )
  }
}
