// Judges the sprays in the quick solver's lanes, by the rules of spray.stet. A temperature is kept
// as the share of the water that's hot.
import ./mixer
import ./quick_solver { Row, lane_count, zeros }
import ./spray { Comfort, degrees_for_all_flow }

const trickle = F32(mixer.trickle)

// This is about as small as an error gets in single precision, in L/min.
const finest_error: F32 = 2.0e-5

pub type Gauge {
  cold: F64,
  span: F32,
  set_share: F32,
  scald_share: F32,
  dry_swing: F32,
  swing_per_flow: Row,
}

// Each lane's figures, with every combination counted by its chance.
pub data Sums {
  swing: [F64; lane_count] = [0.0; lane_count],
  scald_chance: [F64; lane_count] = [0.0; lane_count],
}

pub fn Gauge.new(comfort: Comfort) -> Gauge {
  span = comfort.hot - comfort.cold

  // This is the coolest temperature that's shown as scalding.
  scald = ((10.0 * comfort.scald).ceil() - 0.5) / 10.0
  Gauge {
    cold: comfort.cold,
    span: F32(span),
    set_share: F32((comfort.set - comfort.cold) / span),
    scald_share: F32((scald - comfort.cold) / span),
    dry_swing: F32(comfort.dry_swing()),
    swing_per_flow: [F32(degrees_for_all_flow / comfort.full_flow); lane_count],
  }
}

// For a lane with pipes of its own. This is what its shower gives by itself.
pub fn Gauge.set_full_flow(edit self, lane: Size, flow: F64) {
  @swing_per_flow[lane] = F32(degrees_for_all_flow / flow)
}

pub fn Gauge.temperature(self, hot_share: F32) -> F64 { @cold + F64(@span) * F64(hot_share) }

// Whether flows with this error can be judged. It has to be within what's allowed, and too small
// to turn a scald or a dry shower into anything else.
pub inline fn Gauge.can_judge(self, cold: F32, hot: F32, error: F32, allowed: F32) -> Bool {
  flow = cold + hot
  is_clear = (error < (hot - @scald_share * flow).abs()) & (2.0 * error < (flow - trickle).abs())
  (is_clear & (error <= allowed)) | is_exact(error)
}

pub inline fn is_exact(error: F32) -> Bool { error <= finest_error }

// Whether the spray could be hotter than this, if its flows are off by `error`.
pub inline fn may_exceed(cold: F32, hot: F32, error: F32, hot_share: F32) -> Bool {
  flow = cold + hot
  (hot_share < 1.0) & (flow >= trickle) & (hot + error > hot_share * flow)
}

// Counts one combination in each lane. Returns the sprays' hot shares, with zero for a dry one.
pub inline fn Gauge.add(self, cold: Row, hot: Row, chance: F64, edit sums: Sums) -> Row {
  var shares = zeros, swings = zeros, scalds = zeros
  for k in 0..lane_count {
    flow = cold[k] + hot[k]
    share = hot[k] / flow
    weakening = (F32(degrees_for_all_flow) - @swing_per_flow[k] * flow).abs()
    swing = @span * (share - @set_share).abs() + weakening
    swings[k] = if flow < trickle { @dry_swing } else { swing }
    shares[k] = if flow < trickle { 0.0 } else { share }
    scalds[k] = if shares[k] >= @scald_share { 1.0 } else { 0.0 }
  }

  for k in 0..lane_count {
    sums.swing[k] = chance.mul_add(F64(swings[k]), sums.swing[k])
    sums.scald_chance[k] = chance.mul_add(F64(scalds[k]), sums.scald_chance[k])
  }

  shares
}
