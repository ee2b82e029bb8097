// Balances a network's pressures and flows for several combinations at once, one in each SIMD lane.
//
// The unknowns are the taps' flows. A pipe carries the sum of those beyond it, so every junction is
// in balance after every pass. A pass is one step of Newton's method: it replaces each loss by its
// tangent at the present flow, and solves that linear network exactly, in one sweep from the taps
// in to the supply and one back out.
//
// The shower's two taps are tied by one more unknown, the *coupling*, which is found between the
// sweeps. With an ordinary mixer, that's the pressure behind the head. A thermostatic one takes
// fixed shares of cold and hot water, so there it's the shower's whole flow.
part proofs/solver

import ./mixer
import ./network { Combination, Drag, Network, Shares, Tap, shower_bit, shower_cold, shower_hot }

pub const lane_count = 16

// A lane has settled once a pass would move no tap's flow by more than this, in L/min.
const tolerance: F32 = 0.004

// Taps that are nearly dry can switch each other on and off for ever. So after this many passes,
// each one takes only half of its step.
const patience = 20

pub type Batch = [Combination; lane_count]

// A limit on the passes that a combination gets, which comes from the user's `--passes`.
pub type Passes = Int where it >= 1

type Row = [F32; lane_count]
const zeros: Row = [0.0; lane_count]

// All that's beyond a junction, as one tangent. Its next flow will be
// `demand - by_drop * drop - by_coupling * coupling`, where the drop is the pressure
// that's lost between the supply and here.
data Load { flow: Row, demand: Row, by_drop: Row, by_coupling: Row }
const no_load = Load { flow: zeros, demand: zeros, by_drop: zeros, by_coupling: zeros }

// A junction's drop will be `own + of_upstream * upstream_drop - relief * coupling`.
data DropRule { own: Row, of_upstream: Row, relief: Row }

// The shower's next flow will be `demand - by_coupling * coupling`, less a term for each
// junction that the inward sweep hasn't reached.
data ShowerLoad { flow: Row, demand: Row, by_coupling: Row }

// A closed tap keeps its last flow, as the first guess for when it's next open. So a batch that's
// like the one before it settles in few passes.
data TapState { flow: Row, conductance: Row }

pub type Solver {
  network: read Network,
  max_passes: Passes,
  taps: List<TapState>,
  loads: List<Load>,
  rules: List<DropRule>,
  drops: List<Row>,
  running: Batch,
  open_taps: List<Size>,  // Each of these is open in at least one lane.
  is_moving: [u32; lane_count],
}
  claim @network.is_well_formed() and @loads.size == @network.junctions.size

pub fn Solver.new(network: Network, max_passes: Passes) -> Solver {
  proved require network.is_well_formed()

  count = network.junctions.size
  Solver {
    network,
    max_passes,
    taps: network.taps.map(tap => TapState {
      flow: [tap.flow_alone; lane_count],
      conductance: zeros,
    }),
    loads: List.filled(count, no_load),
    rules: List.filled(count, DropRule { own: zeros, of_upstream: zeros, relief: zeros }),
    drops: List.filled(count, zeros),
    running: [0; lane_count],
    open_taps: [],
    is_moving: [1; lane_count],
  }
}

// Repeats passes until every lane has settled, or the passes run out.
pub simd fn Solver.solve(edit self, batch: Batch) {
  claim every k in 0..lane_count { @combination(k) == batch[k] & ~shower_bit }

  @open(batch)

  // Each branch gets its own copy of the code, so an ordinary mixer loses no time to a thermostat.
  if @network.thermostat is some(shares) { @settle(shares) } else { @settle(none) }
}

inline fn Solver.settle(edit self, thermostat: Shares?) {
  for pass in 0..@max_passes {
    shower = @gather(thermostat)
    coupling = if thermostat is some(shares) {
      @thermostatic_flow(shares, shower.flow)
    } else {
      back_pressure_of(@network.shower_head, shower)
    }

    @sweep_outward(coupling)
    @update_taps(thermostat, coupling, is_damped: pass >= patience)

    var any_moving: u32 = 0
    for k in 0..lane_count { any_moving |= @is_moving[k] }
    if any_moving == 0 { return }
  }
}

// The fixtures that this lane's flows are for.
pub fn Solver.combination(self, lane: Int) -> Combination { @running[lane] & ~shower_bit }

pub fn Solver.has_settled(self, lane: Int) -> Bool { @is_moving[lane] == 0 }

pub fn Solver.flow(self, tap: Int, lane: Int) -> F64 {
  if (@running[lane] & @network.taps[tap].bit) != 0 { @taps[tap].flow[lane] } else { 0.0 }
}

inline fn Solver.open(edit self, batch: Batch) {
  // A tap that's open in any lane is listed once.
  claim every index, tap in @network.taps {
    every k in 0..lane_count {
      (@running[k] & tap.bit) == 0 or @open_taps.count_of(index) == 1
    }
  }

  var anywhere: Combination = 0
  for k in 0..lane_count {
    invariant every earlier in 0..k {
      @running[earlier] == batch[earlier] | shower_bit and (@running[earlier] & ~anywhere) == 0
    }

    @running[k] = batch[k] | shower_bit
    anywhere |= batch[k] | shower_bit
  }

  @open_taps.clear()
  for index, tap in @network.taps {
    invariant every at: Size {
      @open_taps.count_of(at) == Int(at < index and (@network.taps[at].bit & anywhere) != 0)
    }

    if (tap.bit & anywhere) != 0 { @open_taps.push(index) }
  }
}

fn is_shower(tap: Size) -> Bool { tap == shower_cold or tap == shower_hot }

// Returns none unless this is one of a thermostatic mixer's taps.
inline fn share_of(thermostat: Shares?, tap: Size) -> F32? {
  if is_shower(tap) and thermostat is some(shares) { shares[tap] } else { none }
}

// Works out each junction's load from the taps' present flows.
inline fn Solver.gather(edit self, thermostat: Shares?) -> ShowerLoad {
  // In every lane, the water that enters a junction is the sum of what its taps and branches take.
  claim every junction in 0..@loads.size {
    every k in 0..lane_count {
      drawn = (old self).drawn_at(junction, k, @open_taps.size)
      identical(@loads[junction].flow[k], with_branches(drawn, @network, @loads, junction, k, 1))
    }
  }

  var shower = @gather_taps(thermostat)
  @sweep_inward(edit shower)
  shower
}

// Adds each tap's tangent to its junction's load. A dry tap adds nothing.
inline fn Solver.gather_taps(edit self, thermostat: Shares?) -> ShowerLoad {
  claim every junction in 0..@loads.size {
    every k in 0..lane_count {
      identical(@loads[junction].flow[k], (old self).drawn_at(junction, k, @open_taps.size))
    }
  }

  for edit load in @loads { load = no_load }
  var shower = ShowerLoad { flow: zeros, demand: zeros, by_coupling: zeros }
  running = @running
  for index in @open_taps {
    invariant @taps.size == (old @taps).size
      and every at, state in @taps { identical(state.flow, (old @taps)[at].flow) }

    (tap, thermostat_share) = (@network.taps[index], share_of(thermostat, index))
    edit state = @taps[index]
    var flow = copy state.flow, conductance = zeros, demand = zeros, by_drop = zeros
    for k in 0..lane_count {
      flow[k] = if (running[k] & tap.bit) != 0 { flow[k] } else { 0.0 }
      conductance[k] = 1.0 / tap.drag.slope(flow[k])
      by_drop[k] = if flow[k] > 0.0 { conductance[k] } else { 0.0 }
      demand[k] = by_drop[k] * (tap.still_pressure + tap.drag.offset(flow[k]))
    }

    state.conductance = conductance
    edit load = @loads[tap.junction]
    add(edit load.flow, flow)
    if thermostat_share is some(share) {
      // This takes its share of the shower's next flow, whatever the drop.
      add(edit load.by_coupling, [-share; lane_count])
      add(edit shower.flow, flow)
      continue
    }

    add(edit load.demand, demand)
    add(edit load.by_drop, by_drop)
    if is_shower(index) {
      add(edit load.by_coupling, by_drop)
      add(edit shower.flow, flow)
      add(edit shower.demand, demand)
      add(edit shower.by_coupling, by_drop)
    }
  }

  shower
}

// Folds each junction into the one upstream, and keeps the rule that will give its drop.
inline fn Solver.sweep_inward(edit self, edit shower: ShowerLoad) {
  claim has_branches(@loads, old @loads, @network, 1)

  for index in reverse 1..@loads.size {
    // Each junction that's been passed has been added to the one upstream.
    invariant has_branches(@loads, old @loads, @network, index)

    spec before = @loads
    junction = @network.junctions[index]
    var load = copy @loads[index]
    var own = zeros, of_upstream = zeros, relief = zeros
    for k in 0..lane_count {
      slope = junction.drag.slope(load.flow[k])
      offset = junction.drag.offset(load.flow[k])
      share = 1.0 / (1.0 + load.by_drop[k] * slope)
      own[k] = share * (slope * load.demand[k] - offset)
      of_upstream[k] = share
      relief[k] = share * slope * load.by_coupling[k]

      shower.demand[k] -= load.by_coupling[k] * own[k]
      shower.by_coupling[k] -= load.by_coupling[k] * relief[k]
      load.demand[k] = share * (load.demand[k] + load.by_drop[k] * offset)
      load.by_drop[k] *= share
      load.by_coupling[k] *= share
    }

    @rules[index] = DropRule { own, of_upstream, relief }
    edit upstream = @loads[junction.upstream]
    add(edit upstream.flow, load.flow)
    add(edit upstream.demand, load.demand)
    add(edit upstream.by_drop, load.by_drop)
    add(edit upstream.by_coupling, load.by_coupling)
    proof one_more_branch(before, @loads, old @loads, @network, index)
  }
}

inline fn back_pressure_of(head: Drag, shower: ShowerLoad) -> Row {
  var pressure = zeros
  for k in 0..lane_count {
    slope = head.slope(shower.flow[k])
    pressure[k] = (slope * shower.demand[k] - head.offset(shower.flow[k]))
      / (1.0 + slope * shower.by_coupling[k])
  }

  pressure
}

// Each side could give some flow with its valve wide open. The weaker decides, and the mixer turns
// the other down to match.
inline fn Solver.thermostatic_flow(self, shares: Shares, flow: Row) -> Row {
  cold = @most_flow(shower_cold, shares[shower_cold], flow)
  hot = @most_flow(shower_hot, shares[shower_hot], flow)
  var least = zeros
  for k in 0..lane_count { least[k] = mixer.weaker_side(cold[k], hot[k]) }
  least
}

// The shower's next flow, if this side's valve is the one that's wide open.
inline fn Solver.most_flow(self, side: Size, share: F32, flow: Row) -> Row {
  (tap, head, own_flow) = (@network.taps[side], @network.shower_head, @taps[side].flow)

  // By the tangents, a flow q leaves `pressure - slope * q` unused.
  var pressure = zeros, slope = zeros, weight: Row = [1.0; lane_count], at = tap.junction
  for k in 0..lane_count {
    pressure[k] = tap.still_pressure + tap.drag.offset(own_flow[k]) + head.offset(flow[k])
    slope[k] = share * tap.drag.slope(own_flow[k]) + head.slope(flow[k])
  }

  while at > 0 {
    rule = @rules[at]
    for k in 0..lane_count {
      pressure[k] -= weight[k] * rule.own[k]
      slope[k] -= weight[k] * rule.relief[k]
      weight[k] *= rule.of_upstream[k]
    }

    at = @network.junctions[at].upstream
  }

  var most = zeros
  for k in 0..lane_count { most[k] = pressure[k] / slope[k] }
  most
}

inline fn Solver.sweep_outward(edit self, coupling: Row) {
  for index in 1..@drops.size {
    rule = @rules[index]
    var drop = @drops[@network.junctions[index].upstream]
    for k in 0..lane_count {
      drop[k] = rule.own[k] + rule.of_upstream[k] * drop[k] - rule.relief[k] * coupling[k]
    }

    @drops[index] = drop
  }
}

// Moves each open tap to the flow that its new pressure gives, and notes the lanes that moved.
inline fn Solver.update_taps(edit self, thermostat: Shares?, coupling: Row, is_damped: Bool) {
  var is_moving = [u32(0); lane_count]
  running = @running
  for index in @open_taps {
    tap = @network.taps[index]
    var drop = copy @drops[tap.junction]
    if is_shower(index) { add(edit drop, coupling) }

    thermostat_share = share_of(thermostat, index)
    edit state = @taps[index]
    var flow = state.flow
    conductance = state.conductance
    for k in 0..lane_count {
      wanted = if thermostat_share is some(share) {
        share * coupling[k]
      } else {
        conductance[k] * (tap.still_pressure + tap.drag.offset(flow[k]) - drop[k])
      }

      // A NaN fails both tests, so it never counts as settled.
      stays_dry = (flow[k] == 0.0) & (wanted <= 0.0)
      is_still = stays_dry | ((wanted - flow[k]).abs() <= tolerance)
      is_open = (running[k] & tap.bit) != 0
      is_moving[k] |= if is_open & (not is_still) { u32(1) } else { 0 }
      aim = if is_damped { 0.5 * (flow[k] + wanted) } else { wanted }
      flow[k] = if is_open { limit_step(tap, flow[k], aim) } else { flow[k] }
    }

    state.flow = flow
  }

  @is_moving = is_moving
}

// Water can't run backward. And a tangent at a small flow promises far too much, so a flow that
// grows has to do it by stages.
inline fn limit_step(tap: Tap, flow: F32, wanted: F32) -> F32 {
  most = 2.0 * flow + 0.125 * tap.flow_alone
  if wanted > most { most } else if wanted > 0.0 { wanted } else { 0.0 }
}

inline fn add(edit total: Row, more: Row) {
  claim every k in 0..lane_count { identical(total[k], (old total)[k] + more[k]) }

  for k in 0..lane_count { total[k] += more[k] }
}
