// Judges the sprays in the quick solver's lanes, by the rules of spray.stet. A temperature is kept
// as the share of the water that's hot.
import masks
import ./mixer
import ./network { Network, shower_cold, shower_hot }
import ./quick_solver { Row, lane_count, zeros }
import ./spray { Comfort, degrees_for_all_flow }

const trickle = F32(mixer.trickle)

// This is about as small as an error gets in single precision, in L/min.
const finest_error: F32 = 2.0e-5

pub type Gauge {
  cold: F64,
  span: F32,
  set_share: F32,
  scald_share: F32,
  dry_swing: F32,
  swing_per_flow: Row,

  // Rounding seldom moves the average swing by more than `noise`, or a strong spray's flows by
  // more than `flow_noise`.
  pub readonly noise: F64,
  flow_noise: F32,
}

// Each lane's figures, with every combination counted by its chance. A borderline one is so near to
// scalding or to running dry that rounding could decide it. `brink_share` is the highest hot share
// among those that are so near to running dry, since they may count as the hottest or not at all.
pub data Sums {
  swing: [F64; lane_count] = [0.0; lane_count],
  scald_chance: [F64; lane_count] = [0.0; lane_count],
  dry_chance: [F64; lane_count] = [0.0; lane_count],
  borderline_chance: [F64; lane_count] = [0.0; lane_count],
  brink_share: Row = zeros,
}

pub fn Gauge.new(network: Network, comfort: Comfort) -> Gauge {
  span = comfort.hot - comfort.cold
  flow_error = rounding_error(network, comfort.full_flow)

  // This is the coolest temperature that's shown as scalding.
  scald = ((10.0 * comfort.scald).ceil() - 0.5) / 10.0
  Gauge {
    cold: comfort.cold,
    span: F32(span),
    set_share: F32((comfort.set - comfort.cold) / span),
    scald_share: F32((scald - comfort.cold) / span),
    dry_swing: F32(comfort.dry_swing()),
    swing_per_flow: [F32(degrees_for_all_flow / comfort.full_flow); lane_count],
    noise: flow_error / comfort.full_flow * (span + degrees_for_all_flow),
    flow_noise: max(F32(8.0 * flow_error), finest_error),
  }
}

// A typical error in the shower's flow. It comes from the last bit of the pressure, across the
// wider of the valves, and from the last step that a solver leaves out. A thermostat lets no water
// shift from one valve to the other, so there the head resists too.
fn rounding_error(network: Network, flow: F64) -> F64 {
  (cold, hot) = (network.taps[shower_cold], network.taps[shower_hot])
  var slope = min(cold.drag.slope(F32(flow / 2.0)), hot.drag.slope(F32(flow / 2.0)))
  if network.thermostat is some(shares) {
    slope =
      slope * min(shares[shower_cold], shares[shower_hot]) + network.shower_head.slope(F32(flow))
  }

  4.0e-8 * F64(cold.still_pressure / slope) + 1.0e-5 / flow
}

// For lanes with pipes of their own. These are what their showers give by themselves, unless dry.
pub fn Gauge.set_full_flows(edit self, flows: [F64?]) {
  for lane, flow in flows {
    if flow is some(full) { @swing_per_flow[lane] = F32(degrees_for_all_flow / full) }
  }
}

pub fn Gauge.temperature(self, hot_share: F32) -> F64 { @cold + F64(@span) * F64(hot_share) }

// The step that a solver leaves out counts for more in a weak spray.
inline fn Gauge.noise_at(self, flow: F32) -> F32 {
  @flow_noise + 8.0e-5 / if flow > trickle { flow } else { trickle }
}

// Whether flows with this error need no more passes.
pub inline fn Gauge.can_judge(self, cold: F32, hot: F32, error: F32, allowed: F32) -> Bool {
  (@is_clear(cold, hot, error) & (error <= allowed)) | is_exact(error)
}

// Whether this error is too small to change whether the shower scalds, or whether it's dry.
inline fn Gauge.is_clear(self, cold: F32, hot: F32, error: F32) -> Bool {
  flow = cold + hot
  is_scald_clear = (flow < trickle) | (error < (hot - @scald_share * flow).abs())
  is_scald_clear & (2.0 * error < (flow - trickle).abs())
}

// Whether this spray scalds, with room to spare for its error and for either solver's rounding.
pub inline fn Gauge.surely_scalds(self, cold: F32, hot: F32, error: F32) -> Bool {
  flow = cold + hot
  room = error + 8.0 * @noise_at(flow)
  (flow - trickle > 2.0 * room) & (hot - @scald_share * flow > room)
}

pub inline fn is_exact(error: F32) -> Bool { error <= finest_error }

// Whether the spray could be hotter than this, if its flows are off by `error`.
pub inline fn may_exceed(cold: F32, hot: F32, error: F32, hot_share: F32) -> Bool {
  flow = cold + hot
  (hot_share < 1.0) & (flow >= trickle) & (hot + error > hot_share * flow)
}

// Counts one combination in each lane. Returns the sprays' hot shares, with zero for a dry one.
pub inline fn Gauge.add(self, cold: Row, hot: Row, chance: F64, edit sums: Sums) -> Row {
  var shares = zeros, swings = zeros, scalds = zeros, noises = zeros
  for k in 0..lane_count {
    flow = cold[k] + hot[k]
    share = hot[k] / flow
    weakening = (F32(degrees_for_all_flow) - @swing_per_flow[k] * flow).abs()
    swing = @span * (share - @set_share).abs() + weakening
    swings[k] = if flow < trickle { @dry_swing } else { swing }
    shares[k] = if flow < trickle { 0.0 } else { share }
    scalds[k] = if shares[k] >= @scald_share { 1.0 } else { 0.0 }
    noises[k] = @noise_at(flow)
  }

  for k in 0..lane_count {
    sums.swing[k] = chance.mul_add(F64(swings[k]), sums.swing[k])
    sums.scald_chance[k] = chance.mul_add(F64(scalds[k]), sums.scald_chance[k])
  }

  if masks.bitmask_x32(k => cold[k] + hot[k] < trickle) != 0 {
    for k in 0..lane_count {
      sums.dry_chance[k] += if cold[k] + hot[k] < trickle { chance } else { 0.0 }
    }
  }

  if masks.bitmask_x32(k => not @is_clear(cold[k], hot[k], noises[k])) != 0 {
    for k in 0..lane_count {
      sums.borderline_chance[k] += if @is_clear(cold[k], hot[k], noises[k]) { 0.0 } else { chance }
    }

    for k in 0..lane_count {
      flow = cold[k] + hot[k]
      share = if (flow - trickle).abs() <= 2.0 * noises[k] { hot[k] / flow } else { 0.0 }
      sums.brink_share[k] = if share > sums.brink_share[k] { share } else { sums.brink_share[k] }
    }
  }

  shares
}
