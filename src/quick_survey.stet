// Solves a large house for every combination with the quick solver, and adds up only what it takes
// to judge a replacement.
import masks
import parallel
import ./gauge { Gauge, Sums, is_exact, may_exceed }
import ./house { House }
import ./mixer
import ./network { Combination, Network, shower_cold, shower_hot }
import ./quick_solver { Batch, Effect, QuickSolver, lane_bits, lane_count }
import ./solver { Passes }
import ./spray { Comfort, degrees_for_all_flow }
import ./survey { chance_of }

pub const min_fixtures = 2 * lane_bits

// This many fixtures are switched often enough for their effects and chances to be worth keeping.
const fast_bits = 8

// The work is cut up the same way on every machine, so that the sums come out the same.
const max_parts = 64
const min_batches_per_part = 512

// A likely batch is held to less than the solver's tolerance: its error, times its chance, is at
// most this. That moves the average swing by about a millionth.
const max_likely_error = 1.0e-9

// `flow` is what the shower gives by itself. Nothing is rounded. The swing is usually well within
// `noise` of the one that survey.stet finds.
pub data Totals { flow: F64, hottest: F64, scald_chance: F64, swing: F64, noise: F64 }

// Returns none if the shower is dry by itself, or a combination doesn't settle.
pub fn totals(home: House, max_passes: Passes) -> Totals? {
  require home.fixtures.size >= min_fixtures

  // The smallest fixtures disturb the rest least, so they're switched most often. The next
  // smallest make the lanes differ.
  var arranged = copy home
  arranged.fixtures.sort_by(fixture => fixture.flow)
  for i in 0..lane_bits { arranged.fixtures.swap(i, i + lane_bits) }

  setting = try mixer.adjust(arranged)
  (network, comfort) = (Network.new(arranged, setting), Comfort.new(arranged, setting))
  (gauge, busy) = (Gauge.new(comfort), arranged.fixtures.map(fixture => fixture.busy))
  batches = 1 << (busy.size - lane_bits)
  part_size = max(batches / max_parts, min(batches, min_batches_per_part))
  parts = parallel.filled_by(batches / part_size, part => {
    solve_part(network, gauge, busy[lane_bits..], part * part_size, part_size, max_passes)
  })

  var all = Totals {
    flow: setting.flow,
    hottest: comfort.cold,
    scald_chance: 0.0,
    swing: 0.0,
    noise: noise_in(network, comfort),
  }

  lane_chances = chances_of(busy[..lane_bits])
  for attempt in parts {
    (sums, hottest) = try attempt
    all.hottest = max(all.hottest, gauge.temperature(hottest))
    for lane, chance in lane_chances {
      all.scald_chance += chance * sums.scald_chance[lane]
      all.swing += chance * sums.swing[lane]
    }
  }

  all
}

// How far rounding moves the swing. It comes from the last bit of the pressure, as a flow through
// the wider of the shower's valves, and from the last step that a solver leaves out.
pub fn noise_in(network: Network, comfort: Comfort) -> F64 {
  (cold, hot, flow) = (network.taps[shower_cold], network.taps[shower_hot], comfort.full_flow)
  slope = min(cold.drag.slope(F32(flow / 2.0)), hot.drag.slope(F32(flow / 2.0)))
  flow_error = 4.0e-8 * F64(cold.still_pressure / slope) + 1.0e-5 / flow
  flow_error / flow * (comfort.hot - comfort.cold + degrees_for_all_flow)
}

// Solves `count` batches from `first` on. `busy` is for the fixtures that the lanes share, so the
// sums leave out each lane's own chance. Also returns the highest hot share.
simd fn solve_part(
  network: Network,
  gauge: Gauge,
  busy: [F64],
  first: Size,
  count: Size,
  max_passes: Passes,
) -> (Sums, F32)? {
  // The lanes' own fixtures all run, except in the lanes that they're shut off from.
  in_lanes: Combination = lane_count - 1
  var quick = QuickSolver.new(network), idle: Batch = [0; lane_count]
  for lane in 0..lane_count { idle[lane] = in_lanes & ~u32(lane) }
  quick.shut_off(idle)

  var effects = List.filled_by(fast_bits + 1, _ => Effect.new())
  var sums = Sums {}, hottest: F32 = 0.0, slow_chance = 0.0
  (fast, slow) = (busy.first_items(fast_bits), busy[min(fast_bits, busy.size)..])
  fast_chances = chances_of(fast)
  for batch in first..first + count {
    running = u32(batch ^ (batch >> 1)) << lane_bits
    switched = min(u64(batch).trailing_zeros(), fast_bits)
    if switched == fast_bits {
      slow_chance = chance_of(slow, running >> (lane_bits + fast_bits))
    }

    chance = slow_chance * fast_chances[(running >> lane_bits) % (1 << fast_bits)]

    var has_settled = false
    quick.switch_to(running | in_lanes, edit effects[switched], (edit same) => {
      has_settled = settle(edit same, gauge, allowed_error(chance), hottest, max_passes)
    })

    if not has_settled { return none }
    shares = gauge.add(quick.flows(shower_cold), quick.flows(shower_hot), chance, edit sums)
    if masks.bitmask_x32(k => shares[k] > hottest) != 0 {
      for share in shares { hottest = max(hottest, share) }
    }
  }

  (sums, hottest)
}

inline fn allowed_error(chance: F64) -> F32 {
  min(quick_solver.tolerance, F32(max_likely_error / chance))
}

// A lane that may be the hottest yet is solved as closely as it can be.
inline fn settle(
  edit quick: QuickSolver,
  gauge: Gauge,
  allowed: F32,
  hottest: F32,
  max_passes: Passes,
) -> Bool {
  for _ in 0..max_passes {
    error = quick.pass()
    (cold, hot) = (quick.flows(shower_cold), quick.flows(shower_hot))
    unsettled = masks.bitmask_x32(k => {
      (not gauge.can_judge(cold[k], hot[k], error[k], allowed))
        | (may_exceed(cold[k], hot[k], error[k], hottest) & (not is_exact(error[k])))
    })

    if unsettled == 0 { return true }
  }

  false
}

// The chance of each combination of these fixtures.
fn chances_of(busy: [F64]) -> List<F64> {
  var chances: List<F64> = [1.0]
  for own in busy {
    chances = chances.map(chance => chance * (1.0 - own)) + chances.map(chance => chance * own)
  }

  chances
}
