// A house, boiled down to what the solver needs. Only a place where water divides is a junction.
// Pipes in a row become one, and those that lead to no tap are dropped, so the time to solve a
// house depends on its taps and not on how many pipes it lists.
import ./friction { Loss }
import ./house { House }
import ./mixer { Mixer }

// A set of running fixtures, where bit i stands for the house's fixture i.
pub type Combination = u32

// Whether this has each combination of that many fixtures exactly once, and nothing else.
pub spec fn has_each_once(counted: [Combination], fixture_count: Int) -> Bool {
  every running: Combination {
    counted.count_of(running) == Int(running < 1 << fixture_count)
  }
}

// The shower is in every combination. The solver gives it a bit that no fixture has.
pub const shower_bit_index = 31
pub const shower_bit: Combination = 1 << shower_bit_index

// The shower's valves are the first two taps.
pub const shower_cold = 0
pub const shower_hot = 1

// A Loss, at the solver's precision.
pub data Drag { linear: F32, square: F32 }

// Near this flow, a flow q loses `slope * q - offset`.
pub inline fn Drag.slope(self, flow: F32) -> F32 { @linear + 2.0 * @square * flow }
pub inline fn Drag.offset(self, flow: F32) -> F32 { @square * flow * flow }

// A junction, and the pipes that lead to it from an earlier one. `pipe` is the last of those.
pub data Junction { upstream: Size, drag: Drag, pipe: Size? = none }

pub data Tap {
  bit: Combination,  // This tap is open in the combinations that have this bit.
  pipe: Size,        // This is the house's pipe that it's on.
  junction: Size,
  drag: Drag,  // This includes the pipes from the junction.
  still_pressure: F32,
  flow_alone: F32,  // This is roughly its flow when nothing else runs.
}

// The share of a thermostatic shower's water that comes through each of its two taps.
pub type Shares = [F32; 2]

// The first junction is the supply, whose pressure is steady.
pub data Network {
  junctions: List<Junction>,
  taps: List<Tap>,
  shower_head: Drag,
  thermostat: Shares?,
}

// Whether each junction comes after the one that feeds it, and the first two taps are the shower's.
pub spec fn Network.is_well_formed(self) -> Bool {
  @taps.size >= 2
    and @taps[shower_cold].bit == shower_bit
    and @taps[shower_hot].bit == shower_bit
    and every at in 1..@junctions.size { @junctions[at].upstream < at }
}

// How water gets to the end of a pipe.
data Approach { junction: Size = 0, from_junction: Loss = Loss {}, from_supply: Loss = Loss {} }

data Opening { bit: Combination, pipe: Size, height: F64, loss: Loss }

pub fn Network.new(house: House, setting: Mixer) -> Network {
  claim result.is_well_formed()

  openings = openings_of(house, setting)
  branch_counts = count_branches(house, openings)
  var junctions: List<Junction> = [Junction { upstream: 0, drag: drag_of(Loss {}) }]
  var approaches = List<Approach>()
  for position, pipe in house.pipes {
    invariant junctions.size > 0
      and every approach in approaches { approach.junction < junctions.size }

    before = if pipe.feed is some(feed) { approaches[feed] } else { Approach {} }
    loss = pipe.loss()
    from_junction = before.from_junction.plus(loss)
    from_supply = before.from_supply.plus(loss)
    if branch_counts[position] > 1 {
      approaches.push(Approach { junction: junctions.size, from_supply })
      junctions.push(Junction {
        upstream: before.junction,
        drag: drag_of(from_junction),
        pipe: position,
      })
    } else {
      approaches.push(Approach { junction: before.junction, from_junction, from_supply })
    }
  }

  taps = openings.map(opening => {
    approach = approaches[opening.pipe]
    pressure = house.pressure_at(opening.height)
    Tap {
      bit: opening.bit,
      pipe: opening.pipe,
      junction: approach.junction,
      drag: drag_of(approach.from_junction.plus(opening.loss)),
      still_pressure: F32(pressure),
      flow_alone: F32(approach.from_supply.plus(opening.loss).flow_under(pressure)),
    }
  })

  shower_head = drag_of(friction.opening(house.shower.head_flow))
  Network { junctions, taps, shower_head, thermostat: shares_of(setting) }
}

pub fn shares_of(setting: Mixer) -> Shares? {
  setting.thermostat.map(shares => [F32(shares[shower_cold]), F32(shares[shower_hot])])
}

fn openings_of(house: House, setting: Mixer) -> List<Opening> {
  claim result.size >= 2
    and result[shower_cold].bit == shower_bit
    and result[shower_hot].bit == shower_bit

  shower = house.shower
  var openings: List<Opening> = [
    Opening { bit: shower_bit, pipe: shower.cold, height: shower.height, loss: setting.cold_valve },
    Opening { bit: shower_bit, pipe: shower.hot, height: shower.height, loss: setting.hot_valve },
  ]

  for index, fixture in house.fixtures {
    bit = u32(1) << index
    for pipe in fixture.pipes {
      openings.push(Opening { bit, pipe, height: fixture.height, loss: fixture.tap_loss() })
    }
  }

  openings
}

// For each pipe, the number of ways that water can leave its far end and reach a tap.
fn count_branches(house: House, openings: [Opening]) -> List<Int> {
  var counts = List.filled(house.pipes.size, 0)
  for opening in openings { counts[opening.pipe] += 1 }
  for position, pipe in reverse house.pipes {
    if counts[position] > 0 and pipe.feed is some(feed) { counts[feed] += 1 }
  }

  counts
}

pub fn drag_of(loss: Loss) -> Drag { Drag { linear: F32(loss.linear), square: F32(loss.square) } }
