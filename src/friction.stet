// How much pressure water loses in a pipe or an opening. Pressures are in bar, flows in L/min,
// lengths in meters and bores in millimeters.
import math { pi }

const density = 1000.0    // kg/m³
const viscosity = 1.0e-6  // m²/s, for water at 20 °C
const pascals_per_bar = 100_000.0

pub const bar_per_meter = density * 9.80665 / pascals_per_bar

// Makers rate a tap or a shower head by its flow at this pressure.
const rated_pressure = 3.0

// The roughness is the height of the bumps on the inside, in millimeters.
pub table Material | roughness: F64 {
  copper           | 0.0015
  plastic          | 0.007
  lead             | 0.02
  steel            | 0.15
  rusty            | 1.0
}

// A flow q loses `linear * q + square * q * q` of pressure. Everything in the house has this one
// form, which needs no powers or logarithms, and which adds up exactly for parts in a row.
pub data Loss { linear: F64 = 0.0, square: F64 = 0.0 }

pub fn Loss.at(self, flow: F64) -> F64 { (@linear + @square * flow) * flow }

pub fn Loss.plus(self, next: Loss) -> Loss {
  Loss { linear: @linear + next.linear, square: @square + next.square }
}

pub fn Loss.times(self, factor: F64) -> Loss {
  Loss { linear: @linear * factor, square: @square * factor }
}

// The loss in a branch that carries this share of some flow, in terms of the whole flow.
pub fn Loss.for_share(self, share: F64) -> Loss {
  Loss { linear: @linear * share, square: @square * share * share }
}

// The flow that this pressure drives. Water never runs backward, since an open tap lets in air.
pub fn Loss.flow_under(self, pressure: F64) -> F64 {
  if pressure <= 0.0 { return 0.0 }
  2.0 * pressure / (@linear + (@linear * @linear + 4.0 * @square * pressure).sqrt())
}

// A tap, a valve or a shower head. The small linear part is the drag on a dribble. Without it, the
// flow of a tap that's almost dry would be infinitely sensitive to its pressure.
pub fn opening(rated_flow: F64) -> Loss {
  dribble = 0.05 * rated_flow
  square = rated_pressure / (rated_flow * (rated_flow + dribble))
  Loss { linear: square * dribble, square }
}

// The Darcy-Weisbach loss, fitted at a slow and a fast household speed. Each bend costs one
// velocity head.
pub fn pipe(length: F64, bore: F64, material: Material, bends: Int) -> Loss {
  (slow, fast) = (0.7, 2.5)  // m/s
  diameter = bore / 1000.0
  at_slow = friction_factor(slow * diameter / viscosity, material.roughness / bore)
  at_fast = friction_factor(fast * diameter / viscosity, material.roughness / bore)

  // Between and around those speeds, the factor is close to `steady + fading / speed`.
  fading = (at_slow - at_fast) / (1.0 / slow - 1.0 / fast)
  steady = at_fast - fading / fast

  speed_per_flow = 1.0 / 60_000.0 / (pi * diameter * diameter / 4.0)
  by_speed = Loss {
    linear: fading * length / diameter,
    square: steady * length / diameter + F64(bends),
  }

  by_speed.for_share(speed_per_flow).times(density / 2.0 / pascals_per_bar)
}

// Haaland's formula.
fn friction_factor(reynolds: F64, relative_roughness: F64) -> F64 {
  root = -1.8 * ((relative_roughness / 3.7).pow(1.11) + 6.9 / reynolds).log10()
  1.0 / (root * root)
}
