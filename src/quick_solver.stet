// The solver for houses that are solved many times over. Like solver.stet, it takes steps of
// Newton's method, with one combination in each SIMD lane, but it needs far fewer of them:
// - Every loss is a quadratic, so a pass knows how much error it leaves. It takes no further pass
//   to find out that a lane has settled.
// - A fixture changes the flows about as it did the last time, which gives a close first guess.
//
// It takes no care over a poor guess, so if it doesn't settle, ask solver.stet.
part proofs/quick_solver

import ./mixer
import ./network {
  Combination, Drag, Network, Shares, shower_bit, shower_bit_index, shower_cold, shower_hot,
}

// That's two vectors, so that the processor has one to work on while the other waits.
pub const lane_bits = 5
pub const lane_count = 1 << lane_bits

pub type Batch = [Combination; lane_count]
pub type Row = [F32; lane_count]
pub const zeros: Row = [0.0; lane_count]

// A lane has settled once its error is no more than this, in L/min.
pub const tolerance: F32 = 0.007

// A lane that hasn't settled by now is unlikely to, so `--passes` can't raise this.
pub const quick_pass_limit = 25

// Thirty fixtures and a shower have up to 62 taps, and no more junctions than taps. So a set of
// either fits in a word.
const slot_count = 64
type Slot = u8 where it < slot_count
type Slots = u64

const valves: Slots = (1 << shower_cold) | (1 << shower_hot)

// A tap's loss is divided by its square term, which leaves `(flow + 2 * dribble) * flow`.
// `pressure` is in those units, and `per_bar` converts to them. By the tangent, its next flow will
// be `conductance * (flow * flow + pressure - per_bar * drop)`.
data Tap {
  dribble: Row = zeros,
  per_bar: Row = zeros,
  pressure: Row = zeros,
  flow: Row = zeros,  // A closed tap keeps its last flow, as the guess for when it's next open.
  conductance: Row = zeros,
}

// No drop is so far below zero that water would flow at this pressure.
const shut: F32 = -1.0e30

// All that's beyond some point, as one tangent. Its next flow will be `demand - by_drop * drop`.
data Load { flow: Row = zeros, demand: Row = zeros, by_drop: Row = zeros }

// The inward sweep leaves `drop` short of `of_upstream * upstream_drop - relief * coupling`,
// which the outward sweep adds. The last two fields are zero unless the shower's water passes here.
data Junction {
  linear: Row = zeros,
  square: Row = zeros,
  load: Load = Load {},
  drop: Row = zeros,
  of_upstream: Row = zeros,
  by_coupling: Row = zeros,
  relief: Row = zeros,
}

// A Drag for each lane.
pub data Drags { linear: Row, square: Row }

pub inline fn Drags.all(drag: Drag) -> Drags {
  Drags { linear: [drag.linear; lane_count], square: [drag.square; lane_count] }
}

// The lanes whose mixers are thermostatic, with a bit for each.
pub data Thermostats { lanes: u32, shares: Shares }

inline fn Thermostats.has(self, lane: Int) -> Bool { (@lanes & (u32(1) << lane)) != 0 }

// Some taps and junctions.
data Reach { taps: Slots = 0, junctions: Slots = 0 }

// Where the water can go, which is the same in every lane.
data Wiring {
  junction_of_tap: [Slot; slot_count] = [0; slot_count],
  upstream: [Slot; slot_count] = [0; slot_count],
  fed_by: [Reach; slot_count] = [Reach {}; slot_count],  // what each junction feeds directly
  used_by: [Reach; 32] = [Reach {}; 32],                 // where each bit's water passes
}

pub type QuickSolver {
  network: read Network,
  wiring: Wiring,
  taps: List<Tap>,
  junctions: List<Junction>,
  open: Reach = Reach {},
  pub thermostats: Thermostats?,

  // What was last run, what's shut off, and the error that the last pass left.
  pub readonly running: ProofOnly<Combination> = proof_only(0),
  pub readonly idle: ProofOnly<Batch> = proof_only([0; lane_count]),
  pub readonly error: ProofOnly<Row?> = proof_only(none),
}
  claim @network.is_well_formed() and @wiring.follows(@network) and @open.is_whole(@network)

// Whether there's been a pass since the combination changed, and it left every lane within
// tolerance.
pub spec fn QuickSolver.has_settled(self) -> Bool {
  @error is some(error) and every k in 0..lane_count { error[k] <= tolerance }
}

pub simd fn QuickSolver.new(network: Network) -> QuickSolver {
  proved require network.is_well_formed()

  var quick = QuickSolver {
    network,
    wiring: Wiring.new(network),
    taps: List.filled(network.taps.size, Tap {}),
    junctions: List.filled(network.junctions.size, Junction {}),
    thermostats: network.thermostat.map(shares => Thermostats { lanes: ~u32(0), shares }),
  }

  for index, junction in network.junctions {
    quick.set_junction_drags(index, Drags.all(junction.drag))
  }

  for index, tap in network.taps {
    quick.set_tap_drags(index, Drags.all(tap.drag))
    quick.taps[index].flow = [tap.flow_alone; lane_count]
  }

  quick
}

fn Wiring.new(network: Network) -> Wiring {
  proved require network.is_well_formed()
  claim result.follows(network)

  var wiring = Wiring {}
  for index, junction in network.junctions {
    // The junctions so far are wired, and no tap is yet.
    invariant index <= slot_count
      and wiring.has_junctions(network, index)
      and wiring.has_taps(network, 0)

    wiring.upstream[index] = u8(junction.upstream)
    if index > 0 {
      wiring.fed_by[junction.upstream].junctions |= u64(1) << index
    }
  }

  for index, tap in network.taps {
    // The taps so far are wired in, and the junctions stay as they were.
    invariant index <= slot_count
      and wiring.has_junctions(network, network.junctions.size)
      and wiring.has_taps(network, index)
    invariant every used in wiring.used_by { used.is_whole(network) }
    invariant every valve in 0..min(index, 2) {
      has_bit(wiring.used_by[shower_bit_index].taps, valve)
    }

    wiring.junction_of_tap[index] = u8(tap.junction)
    wiring.fed_by[tap.junction].taps |= u64(1) << index
    edit used = wiring.used_by[tap.bit.trailing_zeros()]
    used = used.joined(reach_of(network, index))
  }

  wiring
}

// A tap, and the junctions that its water passes.
fn reach_of(network: Network, tap: Size) -> Reach {
  claim result.is_whole(network) and has_bit(result.taps, tap)

  var junctions: Slots = 0, at = network.taps[tap].junction
  while at > 0 {
    invariant every passed in 0..slot_count {
      if has_bit(junctions, passed) {
        0 < passed < network.junctions.size
          and (network.junctions[passed].upstream == at
            or is_reached(junctions, network.junctions[passed].upstream))
      }
    }

    invariant at == network.taps[tap].junction or is_reached(junctions, network.taps[tap].junction)

    junctions |= u64(1) << at
    at = network.junctions[at].upstream
  }

  Reach { taps: u64(1) << tap, junctions }
}

inline fn Reach.joined(self, more: Reach) -> Reach {
  claim every at in 0..slot_count {
    has_bit(result.taps, at) == (has_bit(@taps, at) or has_bit(more.taps, at))
      and has_bit(result.junctions, at) == (has_bit(@junctions, at) or has_bit(more.junctions, at))
  }

  Reach { taps: @taps | more.taps, junctions: @junctions | more.junctions }
}

// Each lane can have pipes of its own, so long as they're laid out like the network's.
pub inline fn QuickSolver.set_junction_drags(edit self, index: Size, drags: Drags) {
  edit junction = @junctions[index]
  (junction.linear, junction.square) = (drags.linear, drags.square)
}

pub inline fn QuickSolver.set_tap_drags(edit self, index: Size, drags: Drags) {
  still_pressure = @network.taps[index].still_pressure
  edit tap = @taps[index]
  for k in 0..lane_count {
    tap.per_bar[k] = 1.0 / drags.square[k]
    tap.dribble[k] = 0.5 * drags.linear[k] * tap.per_bar[k]
    tap.pressure[k] = still_pressure * tap.per_bar[k]
  }
}

// Keeps these fixtures from ever running in each lane, whatever is opened.
pub fn QuickSolver.shut_off(edit self, fixtures: Batch) {
  claim @idle == fixtures

  @idle = proof_only(fixtures)
  for index, tap in @network.taps {
    edit state = @taps[index]
    for lane in 0..lane_count {
      if (fixtures[lane] & tap.bit) != 0 { (state.pressure[lane], state.flow[lane]) = (shut, 0.0) }
    }
  }
}

// Runs the shower and just these fixtures.
pub inline fn QuickSolver.run(edit self, running: Combination) {
  claim @running == running

  var open = Reach {}, left = running | shower_bit
  while left != 0 {
    invariant open.is_whole(@network)

    open = open.joined(@wiring.used_by[left.trailing_zeros()])
    left &= left - 1
  }

  @open = open
  @running = proof_only(running)
  @error = proof_only(none)
}

// A closed tap's flow is out of date.
pub inline fn QuickSolver.flows(self, tap: Size) -> Row { @taps[tap].flow }

// Takes one step. Returns each lane's error, which is about the most that any tap's flow is now
// off by, so long as it's small.
pub inline fn QuickSolver.pass(edit self) -> Row {
  claim identical(@error, result)

  // Each branch gets its own copy of the code, so ordinary mixers lose no time to thermostats.
  if @thermostats is some(held) { @pass_with(held) } else { @pass_with(none) }
}

inline fn QuickSolver.pass_with(edit self, thermostats: Thermostats?) -> Row {
  claim identical(@error, result)

  (coupling, route) = (@sweep_inward(thermostats), @route())
  each_forward(route, index => {
    upstream = @drop_at(@wiring.upstream[index])
    edit junction = @junctions[index]
    for k in 0..lane_count {
      relieved = (-junction.relief[k]).mul_add(coupling[k], junction.drop[k])
      junction.drop[k] = junction.of_upstream[k].mul_add(upstream[k], relieved)
    }
  })

  each_forward(@open.junctions & ~route, index => {
    upstream = @drop_at(@wiring.upstream[index])
    edit junction = @junctions[index]
    for k in 0..lane_count {
      junction.drop[k] = junction.of_upstream[k].mul_add(upstream[k], junction.drop[k])
    }
  })

  var error = zeros
  for index in [shower_cold, shower_hot] {
    var drop = @drop_at(@wiring.junction_of_tap[index])
    add(edit drop, coupling)
    var wanted = @taps[index].wanted_at(drop)
    if thermostats is some(held) {
      share = held.shares[index]
      for k in 0..lane_count {
        wanted[k] = if held.has(k) { share * coupling[k] } else { wanted[k] }
      }
    }

    @taps[index].move(wanted, edit error)
  }

  each_forward(@open.taps & ~valves, index => {
    wanted = @taps[index].wanted_at(@drop_at(@wiring.junction_of_tap[index]))
    @taps[index].move(wanted, edit error)
  })

  // A thermostat matches an error in one side's flow with its share of the other's.
  if thermostats is some(held) {
    factor = 1.0 / min(held.shares[shower_cold], held.shares[shower_hot])
    for k in 0..lane_count {
      error[k] *= if held.has(k) { factor } else { 1.0 }
    }
  }

  @error = proof_only(error)
  error
}

// The junctions that the shower's water passes.
inline fn QuickSolver.route(self) -> Slots { @wiring.used_by[shower_bit_index].junctions }

// Works out each junction's load from the taps' present flows, and returns the shower's coupling,
// which solver.stet explains.
inline fn QuickSolver.sweep_inward(edit self, thermostats: Thermostats?) -> Row {
  // In every lane, the water that enters a junction is the sum of what its taps and branches take.
  claim every index in 0..slot_count {
    if has_bit(@open.junctions | @route(), index) { @is_balanced(index) }
  }

  prove @is_wired()
  var left = @open.junctions & ~@route()
  spec var from = slot_count
  while left != 0 {
    invariant 0 <= from <= slot_count
      and every at in 0..slot_count { has_bit(left, at) == (at < from and @is_aside(at)) }
    invariant every at in from..slot_count {
      if @is_aside(at) { @is_balanced(at) }
    }

    index = take_highest(edit left)
    spec before = self
    var load = Load {}
    @gather(index, edit load)
    _ = @junctions[index].fold(load)
    proof folding_keeps_balance(before, self, index)
    spec from = index
  }

  @sweep_route_inward(thermostats)
}

// Adds up the open taps and the branches that a junction feeds, apart from the shower's valves.
inline fn QuickSolver.gather(edit self, index: Int, edit load: Load) {
  claim identical(@tap_flows(), (old self).tap_flows())
  claim every k in 0..lane_count {
    identical(load.flow[k], (old self).with_outlets((old load).flow[k], index, k))
  }

  fed = @wiring.fed_by[index]
  spec start = self
  spec var taps_left = fed.taps & @open.taps & ~valves
  each_forward(fed.taps & @open.taps & ~valves, tap => {
    invariant identical(@tap_flows(), start.tap_flows())
    invariant every k in 0..lane_count {
      identical(
        added(load.flow[k], start.tap_flows(), taps_left, k),
        added((old load).flow[k], start.tap_flows(), fed.taps & @open.taps & ~valves, k),
      )
    }

    prove taps_left != 0 and tap == taps_left.trailing_zeros()

    // Each tap adds just its own flow.
    spec so_far = load.flow
    @taps[tap].add_tangent(edit load)
    prove every k in 0..lane_count {
      identical(load.flow[k], so_far[k] + start.tap_flows()[tap][k])
    }

    spec taps_left &= taps_left - 1
  })

  spec var branches_left = fed.junctions & @open.junctions
  each_forward(fed.junctions & @open.junctions, branch => {
    invariant every k in 0..lane_count {
      identical(
        added(load.flow[k], @pipe_flows(), branches_left, k),
        start.with_outlets((old load).flow[k], index, k),
      )
    }

    load.add(@junctions[branch].load)
    spec branches_left &= branches_left - 1
  })
}

// Folds the junctions that the shower's water passes, and returns its coupling.
inline fn QuickSolver.sweep_route_inward(edit self, thermostats: Thermostats?) -> Row {
  proved require @is_wired()
  proved require every at in 0..slot_count { not @is_aside(at) or @is_balanced(at) }
  claim every at in 0..slot_count {
    if @is_aside(at) or has_bit(@route(), at) { @is_balanced(at) }
  }

  var cold = Load {}, hot = Load {}
  @taps[shower_cold].add_tangent(edit cold)
  @taps[shower_hot].add_tangent(edit hot)
  prove identical(@tap_flows(), (old self).tap_flows())
  var shower = copy cold
  shower.add(hot)

  route = @route()
  var left = route
  spec var from = slot_count
  while left != 0 {
    invariant identical(@tap_flows(), (old self).tap_flows())
    invariant 0 <= from <= slot_count
      and every at in 0..slot_count { has_bit(left, at) == (at < from and has_bit(route, at)) }
    invariant every at in 0..slot_count {
      if @is_aside(at) or (at >= from and has_bit(route, at)) { @is_balanced(at) }
    }

    index = take_highest(edit left)
    spec before = self
    var load = Load {}
    if @wiring.junction_of_tap[shower_cold] == index { load.add(cold) }
    if @wiring.junction_of_tap[shower_hot] == index { load.add(hot) }
    prove every k in 0..lane_count { identical(load.flow[k], @valves_at(index, k)) }
    var by_coupling = copy load.by_drop
    if thermostats is some(held) { @hold_valves(held, index, edit load, edit by_coupling) }
    each_forward(@wiring.fed_by[index].junctions & route, branch => {
      add(edit by_coupling, @junctions[branch].by_coupling)
    })

    @gather(index, edit load)
    edit junction = @junctions[index]
    slope = junction.fold(load)
    for k in 0..lane_count {
      passed_on = junction.of_upstream[k] * by_coupling[k]
      relief = passed_on * slope[k]
      shower.demand[k] = (-by_coupling[k]).mul_add(junction.drop[k], shower.demand[k])
      shower.by_drop[k] = (-by_coupling[k]).mul_add(relief, shower.by_drop[k])
      (junction.by_coupling[k], junction.relief[k]) = (passed_on, relief)
    }

    proof folding_keeps_balance(before, self, index)
    spec from = index
  }

  // Nothing changes the supply's pressure, so its taps' tangents are only for their own use.
  var unused = Load {}
  each_forward(@wiring.fed_by[0].taps & @open.taps & ~valves, tap => {
    @taps[tap].add_tangent(edit unused)
  })

  head = @network.shower_head
  var coupling = zeros
  for k in 0..lane_count {
    slope = head.slope(shower.flow[k])
    coupling[k] = slope.mul_add(shower.demand[k], -head.offset(shower.flow[k]))
      / slope.mul_add(shower.by_drop[k], 1.0)
  }

  if thermostats is some(held) {
    by_cold = @most_flow(shower_cold, held.shares[shower_cold], shower.flow)
    by_hot = @most_flow(shower_hot, held.shares[shower_hot], shower.flow)
    for k in 0..lane_count {
      flow = mixer.weaker_side(by_cold[k], by_hot[k])
      coupling[k] = if held.has(k) { flow } else { coupling[k] }
    }
  }

  coupling
}

// Behind a thermostat, the valves at this junction take their shares of the shower's next flow,
// whatever the drop.
inline fn QuickSolver.hold_valves(
  self,
  held: Thermostats,
  index: Int,
  edit load: Load,
  edit by_coupling: Row,
) {
  claim identical(load.flow, (old load).flow)

  var share: F32 = 0.0
  for side in [shower_cold, shower_hot] {
    if @wiring.junction_of_tap[side] == index { share += held.shares[side] }
  }

  for k in 0..lane_count {
    by_coupling[k] = if held.has(k) { -share } else { by_coupling[k] }
    load.demand[k] = if held.has(k) { 0.0 } else { load.demand[k] }
    load.by_drop[k] = if held.has(k) { 0.0 } else { load.by_drop[k] }
  }
}

// A thermostatic shower's next flow, if this side's valve is the one that's wide open.
inline fn QuickSolver.most_flow(self, side: Size, share: F32, flow: Row) -> Row {
  // By the tangents, a flow q loses `drop + slope * q` in the head and on the way to the valve.
  var drop = zeros, slope = zeros, weight: Row = [1.0; lane_count]
  head = @network.shower_head
  for k in 0..lane_count {
    (drop[k], slope[k]) = (-head.offset(flow[k]), head.slope(flow[k]))
  }

  var at = @wiring.junction_of_tap[side]
  while at > 0 {
    junction = @junctions[at]
    for k in 0..lane_count {
      drop[k] = weight[k].mul_add(junction.drop[k], drop[k])
      slope[k] = (-weight[k]).mul_add(junction.relief[k], slope[k])
      weight[k] *= junction.of_upstream[k]
    }

    at = @wiring.upstream[at]
  }

  tap = @taps[side]
  var most = tap.wanted_at(drop)
  for k in 0..lane_count {
    most[k] /= (tap.conductance[k] * tap.per_bar[k]).mul_add(slope[k], share)
  }

  most
}

// A dry tap adds nothing.
inline fn Tap.add_tangent(edit self, edit load: Load) {
  claim every k in 0..lane_count { identical(load.flow[k], (old load).flow[k] + @flow[k]) }

  for k in 0..lane_count {
    flow = @flow[k]
    conductance = 0.5 / (flow + @dribble[k])
    @conductance[k] = conductance
    wet = if flow > 0.0 { conductance } else { 0.0 }
    load.flow[k] += flow
    load.demand[k] = wet.mul_add(flow.mul_add(flow, @pressure[k]), load.demand[k])
    load.by_drop[k] = wet.mul_add(@per_bar[k], load.by_drop[k])
  }
}

// Keeps what this load looks like from the other end of the pipe. Returns the pipe's slope.
inline fn Junction.fold(edit self, load: Load) -> Row {
  claim identical(@load.flow, load.flow)

  var slope = zeros
  for k in 0..lane_count {
    rise = @square[k] * load.flow[k]
    slope[k] = rise.mul_add(2.0, @linear[k])
    offset = rise * load.flow[k]
    share = 1.0 / slope[k].mul_add(load.by_drop[k], 1.0)
    @drop[k] = share * slope[k].mul_add(load.demand[k], -offset)
    @of_upstream[k] = share
    @load.flow[k] = load.flow[k]
    @load.demand[k] = share * offset.mul_add(load.by_drop[k], load.demand[k])
    @load.by_drop[k] = share * load.by_drop[k]
  }

  slope
}

inline fn QuickSolver.drop_at(self, junction: Slot) -> Row { @junctions[junction].drop }

// The flow that this drop gives, by the tangent.
inline fn Tap.wanted_at(self, drop: Row) -> Row {
  var wanted = zeros
  for k in 0..lane_count {
    flow = @flow[k]
    wanted[k] = @conductance[k] * (-drop[k]).mul_add(@per_bar[k], flow.mul_add(flow, @pressure[k]))
  }

  wanted
}

// Moves to these flows, and adds what that leaves wrong to `error`.
inline fn Tap.move(edit self, flows: Row, edit error: Row) {
  for k in 0..lane_count {
    (flow, wanted) = (@flow[k], flows[k])
    next = if 0.0 > wanted { 0.0 } else { wanted }  // A NaN is kept, so that it never settles.

    // If the tap has just run dry or begun to flow, the sweeps counted on some other flow.
    foreseen = if flow > 0.0 { wanted } else { 0.0 }

    // A tangent misses its loss by the square of the step. That's worth this much flow at most, in
    // the tap or in its share of any pipe, however the losses compare.
    step = next - flow
    error[k] += (step / next.mul_add(2.0, tolerance)).mul_add(step, next - foreseen)
    @flow[k] = next
  }
}

inline fn Load.add(edit self, more: Load) {
  add(edit @flow, more.flow)
  add(edit @demand, more.demand)
  add(edit @by_drop, more.by_drop)
}

inline fn add(edit total: Row, more: Row) {
  claim every k in 0..lane_count { identical(total[k], (old total)[k] + more[k]) }

  for k in 0..lane_count { total[k] += more[k] }
}

inline fn each_forward(slots: Slots, visit: fn(Int)) {
  var left = slots
  while left != 0 {
    visit(left.trailing_zeros())
    left &= left - 1
  }
}

inline fn take_highest(edit slots: Slots) -> Int {
  proved require slots != 0
  claim 0 <= result < slot_count and has_bit(old slots, result)
  claim every at in 0..slot_count {
    has_bit(slots, at) == (at < result and has_bit(old slots, at))
  }

  claim every at in result + 1..slot_count { not has_bit(old slots, at) }

  slot = 63 - slots.leading_zeros()
  slots ^= u64(1) << slot
  slot
}

// What opening one fixture did to each tap's flow, the last time that it was opened or closed.
pub type Effect { by_tap: List<Row> }

pub fn Effect.new(network: Network) -> Effect {
  Effect { by_tap: List.filled(network.taps.size, zeros) }
}

// Opens or closes the one fixture that gives this combination, and guesses the flows from its
// effect. Once `settle` has corrected them, notes the effect that it really had.
pub inline fn QuickSolver.switch_to(
  edit self,
  running: Combination,
  edit effect: Effect,
  settle: fn(edit QuickSolver),
) {
  before = @open.taps
  @run(running)
  (others, sign) = (before & @open.taps, if @open.taps > before { F32(1) } else { -1.0 })
  each_forward(others, index => {
    edit flow = @taps[index].flow
    edit change = effect.by_tap[index]
    for k in 0..lane_count {
      guess = change[k].mul_add(sign, flow[k])
      change[k] = flow[k]
      flow[k] = if guess > 0.0 { guess } else { 0.0 }
    }
  })

  settle(edit self)
  each_forward(others, index => {
    edit change = effect.by_tap[index]
    for k in 0..lane_count { change[k] = sign * (@taps[index].flow[k] - change[k]) }
  })
}
