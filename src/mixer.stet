// Sets the shower's valves as a person would: with nothing else running, they open both wide, and
// then turn one down until the temperature is right. They don't touch them again. A thermostatic
// mixer does the same in every combination, so the solvers have to find its setting.
import ./friction { Loss }
import ./house { House, Shower }

// With less flow than this, a shower counts as dry, and has no temperature.
pub const trickle = 0.5

// `flow` is what the shower gives by itself. A thermostatic mixer's valves are given wide open, and
// `thermostat` has the shares of cold and hot water that it keeps to.
pub data Mixer { cold_valve: Loss, hot_valve: Loss, flow: F64, thermostat: [F64; 2]? = none }

// What's lost in the pipes that carry all of the shower's water, and in those that carry one
// side's.
pub data Approaches { common: Loss, cold: Loss, hot: Loss }

// Returns none if the shower is dry even by itself.
pub fn adjust(house: House) -> Mixer? {
  cold_route = Set.of(house.route_to(house.shower.cold))
  hot_route = Set.of(house.route_to(house.shower.hot))
  adjust_for(house, house.shower, Approaches {
    common: loss_along(house, cold_route.intersection(hot_route)),
    cold: loss_along(house, cold_route.difference(hot_route)),
    hot: loss_along(house, hot_route.difference(cold_route)),
  })
}

// The same, with this shower and these losses in place of the house's own.
pub fn adjust_for(house: House, shower: Shower, pipes: Approaches) -> Mixer? {
  cold_temperature = house.supply.temperature
  hot_share = (shower.temperature - cold_temperature) / (house.hot_temperature - cold_temperature)
  cold_share = 1.0 - hot_share

  // Each loss here is in terms of the shower's whole flow.
  common = pipes.common.plus(friction.opening(shower.head_flow))
  cold = common.plus(pipes.cold.for_share(cold_share))
  hot = common.plus(pipes.hot.for_share(hot_share))

  // The weaker side stays wide open, and so decides the flow.
  wide_open = friction.opening(shower.valve_flow)
  pressure = house.pressure_at(shower.height)
  flow = min(
    cold.plus(wide_open.for_share(cold_share)).flow_under(pressure),
    hot.plus(wide_open.for_share(hot_share)).flow_under(pressure),
  )

  if flow < trickle { return none }
  if shower.mixer is :thermostatic {
    thermostat = [cold_share, hot_share]
    return Mixer { cold_valve: wide_open, hot_valve: wide_open, flow, thermostat }
  }

  // Each valve takes up all the pressure that the rest of its side leaves.
  Mixer {
    cold_valve: wide_open.times((pressure - cold.at(flow)) / wide_open.at(flow * cold_share)),
    hot_valve: wide_open.times((pressure - hot.at(flow)) / wide_open.at(flow * hot_share)),
    flow,
  }
}

// A thermostatic mixer's flow, from the most that each side allows. A side with no pressure shuts
// it off. A NaN is kept, so that it never settles.
pub inline fn weaker_side(cold: F32, hot: F32) -> F32 {
  least = if cold < hot { cold } else if hot <= cold { hot } else { F32.nan() }
  if least < 0.0 { 0.0 } else { least }
}

fn loss_along(house: House, pipes: Set<Size>) -> Loss {
  var total = Loss {}
  for position in pipes { total = total.plus(house.pipes[position].loss()) }
  total
}
