// The solver for houses that are solved many times over. Like solver.stet, it takes steps of
// Newton's method, with one combination in each SIMD lane, but it needs far fewer of them:
// - Every loss is a quadratic, so a pass knows how much error it leaves. It takes no further pass
//   to find out that a lane has settled.
// - A fixture changes the flows about as it did the last time, which gives a close first guess.
//
// It takes no care over a poor guess, so if it doesn't settle, ask solver.stet.
import ./network { Combination, Drag, Network, shower_bit, shower_cold, shower_hot }

// That's two vectors, so that the processor has one to work on while the other waits.
pub const lane_bits = 5
pub const lane_count = 1 << lane_bits

pub type Batch = [Combination; lane_count]
pub type Row = [F32; lane_count]
pub const zeros: Row = [0.0; lane_count]

// A lane has settled once its error is no more than this, in L/min.
pub const tolerance: F32 = 0.007

// A lane that hasn't settled by now is unlikely to.
pub const max_passes = 25

// Thirty fixtures and a shower have up to 62 taps, and no more junctions than taps. So a set of
// either fits in a word.
const slot_count = 64
type Slot = u8 where it < slot_count
type Slots = u64

const valves: Slots = (1 << shower_cold) | (1 << shower_hot)

// A tap's loss is divided by its square term, which leaves `(flow + 2 * dribble) * flow`.
// `pressure` is in those units, and `per_bar` converts to them. By the tangent, its next flow will
// be `conductance * (flow * flow + pressure - per_bar * drop)`.
data Tap {
  dribble: Row = zeros,
  per_bar: Row = zeros,
  pressure: Row = zeros,
  flow: Row = zeros,  // A closed tap keeps its last flow, as the guess for when it's next open.
  conductance: Row = zeros,
}

// No drop is so far below zero that water would flow at this pressure.
const shut: F32 = -1.0e30

// All that's beyond some point, as one tangent. Its next flow will be `demand - by_drop * drop`.
data Load { flow: Row = zeros, demand: Row = zeros, by_drop: Row = zeros }

// The inward sweep leaves `drop` short of `of_upstream * upstream_drop - relief * back_pressure`,
// which the outward sweep adds. The last two fields are zero unless the shower's water passes here.
data Junction {
  linear: Row = zeros,
  square: Row = zeros,
  load: Load = Load {},
  drop: Row = zeros,
  of_upstream: Row = zeros,
  by_back_pressure: Row = zeros,
  relief: Row = zeros,
}

// A Drag for each lane.
pub data Drags { linear: Row, square: Row }

pub inline fn Drags.all(drag: Drag) -> Drags {
  Drags { linear: [drag.linear; lane_count], square: [drag.square; lane_count] }
}

// Some taps and junctions.
data Reach { taps: Slots = 0, junctions: Slots = 0 }

pub type QuickSolver {
  network: read Network,
  taps: List<Tap>,
  junctions: List<Junction>,
  junction_of_tap: [Slot; slot_count] = [0; slot_count],
  upstream: [Slot; slot_count] = [0; slot_count],
  fed_by: [Reach; slot_count] = [Reach {}; slot_count],  // what each junction feeds directly
  used_by: [Reach; 32] = [Reach {}; 32],                 // where each bit's water passes
  open: Reach = Reach {},

  // What was last run, what's shut off, and the error that the last pass left.
  pub readonly running: ProofOnly<Combination> = proof_only(0),
  pub readonly idle: ProofOnly<Batch> = proof_only([0; lane_count]),
  pub readonly error: ProofOnly<Row?> = proof_only(none),
}

// Whether there's been a pass since the combination changed, and it left every lane within
// tolerance.
pub spec fn QuickSolver.has_settled(self) -> Bool {
  @error is some(error) and every k in 0..lane_count { error[k] <= tolerance }
}

pub simd fn QuickSolver.new(network: Network) -> QuickSolver {
  var quick = QuickSolver {
    network,
    taps: List.filled(network.taps.size, Tap {}),
    junctions: List.filled(network.junctions.size, Junction {}),
  }

  for index, junction in network.junctions {
    quick.set_junction_drags(index, Drags.all(junction.drag))
    quick.upstream[index] = u8(junction.upstream)
    if index > 0 { quick.fed_by[junction.upstream].junctions |= u64(1) << index }
  }

  for index, tap in network.taps {
    quick.set_tap_drags(index, Drags.all(tap.drag))
    quick.taps[index].flow = [tap.flow_alone; lane_count]
    quick.junction_of_tap[index] = u8(tap.junction)
    quick.fed_by[tap.junction].taps |= u64(1) << index

    edit used = quick.used_by[tap.bit.trailing_zeros()]
    used.taps |= u64(1) << index
    var at = tap.junction
    while at > 0 {
      used.junctions |= u64(1) << at
      at = network.junctions[at].upstream
    }
  }

  quick
}

// Each lane can have pipes of its own, so long as they're laid out like the network's.
pub inline fn QuickSolver.set_junction_drags(edit self, index: Size, drags: Drags) {
  edit junction = @junctions[index]
  (junction.linear, junction.square) = (drags.linear, drags.square)
}

pub inline fn QuickSolver.set_tap_drags(edit self, index: Size, drags: Drags) {
  still_pressure = @network.taps[index].still_pressure
  edit tap = @taps[index]
  for k in 0..lane_count {
    tap.per_bar[k] = 1.0 / drags.square[k]
    tap.dribble[k] = 0.5 * drags.linear[k] * tap.per_bar[k]
    tap.pressure[k] = still_pressure * tap.per_bar[k]
  }
}

// Keeps these fixtures from ever running in each lane, whatever is opened.
pub fn QuickSolver.shut_off(edit self, fixtures: Batch) {
  claim @idle == fixtures

  @idle = proof_only(fixtures)
  for index, tap in @network.taps {
    edit state = @taps[index]
    for lane in 0..lane_count {
      if (fixtures[lane] & tap.bit) != 0 { (state.pressure[lane], state.flow[lane]) = (shut, 0.0) }
    }
  }
}

// Runs the shower and just these fixtures.
pub inline fn QuickSolver.run(edit self, running: Combination) {
  claim @running == running

  var open = Reach {}, left = running | shower_bit
  while left != 0 {
    used = @used_by[left.trailing_zeros()]
    open = Reach { taps: open.taps | used.taps, junctions: open.junctions | used.junctions }
    left &= left - 1
  }

  @open = open
  @running = proof_only(running)
  @error = proof_only(none)
}

// A closed tap's flow is out of date.
pub inline fn QuickSolver.flows(self, tap: Size) -> Row { @taps[tap].flow }

// Takes one step. Returns each lane's error, which is about the most that any tap's flow is now
// off by, so long as it's small.
pub inline fn QuickSolver.pass(edit self) -> Row {
  claim identical(@error, result)

  route = @used_by[shower_bit.trailing_zeros()].junctions
  aside = @open.junctions & ~route
  each_backward(aside, index => {
    var load = Load {}
    @gather(index, edit load)
    _ = @junctions[index].fold(load)
  })

  back_pressure = @sweep_route_inward(route)
  each_forward(route, index => {
    upstream = @drop_at(@upstream[index])
    edit junction = @junctions[index]
    for k in 0..lane_count {
      relieved = (-junction.relief[k]).mul_add(back_pressure[k], junction.drop[k])
      junction.drop[k] = junction.of_upstream[k].mul_add(upstream[k], relieved)
    }
  })

  each_forward(aside, index => {
    upstream = @drop_at(@upstream[index])
    edit junction = @junctions[index]
    for k in 0..lane_count {
      junction.drop[k] = junction.of_upstream[k].mul_add(upstream[k], junction.drop[k])
    }
  })

  var error = zeros
  for index in [shower_cold, shower_hot] {
    var drop = @drop_at(@junction_of_tap[index])
    add(edit drop, back_pressure)
    @taps[index].move(drop, edit error)
  }

  each_forward(@open.taps & ~valves, index => {
    @taps[index].move(@drop_at(@junction_of_tap[index]), edit error)
  })

  @error = proof_only(error)
  error
}

// Adds up the open taps and the branches that a junction feeds, apart from the shower's valves.
inline fn QuickSolver.gather(edit self, index: Int, edit load: Load) {
  fed = @fed_by[index]
  each_forward(fed.taps & @open.taps & ~valves, tap => @taps[tap].add_tangent(edit load))
  each_forward(fed.junctions & @open.junctions, branch => load.add(@junctions[branch].load))
}

// Folds the junctions that the shower's water passes, and returns the pressure behind its head.
inline fn QuickSolver.sweep_route_inward(edit self, route: Slots) -> Row {
  var cold = Load {}, hot = Load {}
  @taps[shower_cold].add_tangent(edit cold)
  @taps[shower_hot].add_tangent(edit hot)
  var shower = copy cold
  shower.add(hot)

  each_backward(route, index => {
    var load = Load {}
    if @junction_of_tap[shower_cold] == index { load.add(cold) }
    if @junction_of_tap[shower_hot] == index { load.add(hot) }
    var by_back_pressure = copy load.by_drop
    each_forward(@fed_by[index].junctions & route, branch => {
      add(edit by_back_pressure, @junctions[branch].by_back_pressure)
    })

    @gather(index, edit load)
    edit junction = @junctions[index]
    slope = junction.fold(load)
    for k in 0..lane_count {
      passed_on = junction.of_upstream[k] * by_back_pressure[k]
      relief = passed_on * slope[k]
      shower.demand[k] = (-by_back_pressure[k]).mul_add(junction.drop[k], shower.demand[k])
      shower.by_drop[k] = (-by_back_pressure[k]).mul_add(relief, shower.by_drop[k])
      (junction.by_back_pressure[k], junction.relief[k]) = (passed_on, relief)
    }
  })

  // Nothing changes the supply's pressure, so its taps' tangents are only for their own use.
  var unused = Load {}
  each_forward(@fed_by[0].taps & @open.taps & ~valves, tap => {
    @taps[tap].add_tangent(edit unused)
  })

  head = @network.shower_head
  var pressure = zeros
  for k in 0..lane_count {
    slope = head.slope(shower.flow[k])
    pressure[k] = slope.mul_add(shower.demand[k], -head.offset(shower.flow[k]))
      / slope.mul_add(shower.by_drop[k], 1.0)
  }

  pressure
}

// A dry tap adds nothing.
inline fn Tap.add_tangent(edit self, edit load: Load) {
  for k in 0..lane_count {
    flow = @flow[k]
    conductance = 0.5 / (flow + @dribble[k])
    @conductance[k] = conductance
    wet = if flow > 0.0 { conductance } else { 0.0 }
    load.flow[k] += flow
    load.demand[k] = wet.mul_add(flow.mul_add(flow, @pressure[k]), load.demand[k])
    load.by_drop[k] = wet.mul_add(@per_bar[k], load.by_drop[k])
  }
}

// Keeps what this load looks like from the other end of the pipe. Returns the pipe's slope.
inline fn Junction.fold(edit self, load: Load) -> Row {
  var slope = zeros
  for k in 0..lane_count {
    rise = @square[k] * load.flow[k]
    slope[k] = rise.mul_add(2.0, @linear[k])
    offset = rise * load.flow[k]
    share = 1.0 / slope[k].mul_add(load.by_drop[k], 1.0)
    @drop[k] = share * slope[k].mul_add(load.demand[k], -offset)
    @of_upstream[k] = share
    @load.flow[k] = load.flow[k]
    @load.demand[k] = share * offset.mul_add(load.by_drop[k], load.demand[k])
    @load.by_drop[k] = share * load.by_drop[k]
  }

  slope
}

inline fn QuickSolver.drop_at(self, junction: Slot) -> Row { @junctions[junction].drop }

// Moves to the flow that this drop gives, and adds what that leaves wrong to `error`.
inline fn Tap.move(edit self, drop: Row, edit error: Row) {
  for k in 0..lane_count {
    (flow, conductance) = (@flow[k], @conductance[k])
    wanted = conductance * (-drop[k]).mul_add(@per_bar[k], flow.mul_add(flow, @pressure[k]))
    next = if 0.0 > wanted { 0.0 } else { wanted }  // A NaN is kept, so that it never settles.

    // If the tap has just run dry or begun to flow, the sweeps counted on some other flow.
    foreseen = if flow > 0.0 { wanted } else { 0.0 }

    // A tangent misses its loss by the square of the step. That's worth this much flow at most, in
    // the tap or in its share of any pipe, however the losses compare.
    step = next - flow
    error[k] += (step / next.mul_add(2.0, tolerance)).mul_add(step, next - foreseen)
    @flow[k] = next
  }
}

inline fn Load.add(edit self, more: Load) {
  add(edit @flow, more.flow)
  add(edit @demand, more.demand)
  add(edit @by_drop, more.by_drop)
}

inline fn add(edit total: Row, more: Row) {
  for k in 0..lane_count { total[k] += more[k] }
}

inline fn each_forward(slots: Slots, visit: fn(Int)) {
  var left = slots
  while left != 0 {
    visit(left.trailing_zeros())
    left &= left - 1
  }
}

inline fn each_backward(slots: Slots, visit: fn(Int)) {
  var left = slots
  while left != 0 {
    slot = 63 - left.leading_zeros()
    visit(slot)
    left ^= u64(1) << slot
  }
}

// What opening one fixture did to each tap's flow, the last time that it was opened or closed.
pub type Effect { by_tap: List<Row> }

pub fn Effect.new(network: Network) -> Effect {
  Effect { by_tap: List.filled(network.taps.size, zeros) }
}

// Opens or closes the one fixture that gives this combination, and guesses the flows from its
// effect. Once `settle` has corrected them, notes the effect that it really had.
pub inline fn QuickSolver.switch_to(
  edit self,
  running: Combination,
  edit effect: Effect,
  settle: fn(edit QuickSolver),
) {
  before = @open.taps
  @run(running)
  (others, sign) = (before & @open.taps, if @open.taps > before { F32(1) } else { -1.0 })
  each_forward(others, index => {
    edit flow = @taps[index].flow
    edit change = effect.by_tap[index]
    for k in 0..lane_count {
      guess = change[k].mul_add(sign, flow[k])
      change[k] = flow[k]
      flow[k] = if guess > 0.0 { guess } else { 0.0 }
    }
  })

  settle(edit self)
  each_forward(others, index => {
    edit change = effect.by_tap[index]
    for k in 0..lane_count { change[k] = sign * (@taps[index].flow[k] - change[k]) }
  })
}
