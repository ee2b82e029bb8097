// Solves a large house for every combination with the quick solver, and adds up only what it takes
// to judge a set of replacements.
//
// Several sets go side by side in the lanes. If they differ only in pipes that are off the shower's
// route, their taps run dry at the same time, so the lanes settle sooner than different
// combinations' would.
import masks
import parallel
import ./gauge { Gauge, Sums, is_exact, may_exceed }
import ./house { House }
import ./mixer
import ./network { Combination, Network, shower_cold, shower_hot }
import ./quick_solver {
  Batch, Effect, QuickSolver, Row, lane_bits, lane_count, max_passes, tolerance, zeros,
}
import ./refit { Refitter }
import ./solver { Passes }
import ./spray { Comfort }
import ./survey { chance_of }

// This many of the smallest fixtures are switched most often, since they disturb the rest least.
// The next smallest make one set's lanes differ.
const fastest_bits = 4

pub const min_fixtures = fastest_bits + lane_bits

// This many fixtures are switched often enough for their effects and chances to be worth keeping.
const fast_bits = 8

// The work is cut up the same way on every machine, so that the sums come out the same.
const max_parts = 64
const min_batches_per_part = 512

// A likely batch is held to less than the solver's tolerance: its error, times its chance, is at
// most this. That moves the average swing by about a millionth.
const max_likely_error = 1.0e-9

// Rounding can make a valve that's nearly dry flicker. After this many passes, the solver's own
// tolerance has to do.
const patience = 16

// `flow` is what the shower gives by itself. Nothing is rounded. What survey.stet finds is usually
// within `borderline_chance` of this scald chance, and within `noise` of this swing.
pub data Totals {
  flow: F64,
  hottest: F64,
  scald_chance: F64 = 0.0,
  borderline_chance: F64 = 0.0,
  swing: F64 = 0.0,
  noise: F64,
}

// Each set has `1 << own_bits` lanes in a row, one for each combination of the first `own_bits`
// fixtures. `busy` is for the other fixtures, which all lanes share.
data Layout {
  refitter: read Refitter,
  gauge: Gauge,
  by_lane: [[Size]],
  own_bits: Size,
  busy: [F64],
}

// The sums leave out the chance of each lane's own fixtures. `hottest` is each set's highest hot
// share, in all of its lanes.
data Part { sums: Sums, hottest: Row, flows: List<F64?> }

// Has none for a set if its shower is dry by itself, or if a combination doesn't settle for it or
// for a set that was solved beside it.
pub fn totals(home: House, sets: [[Size]], passes: Passes) -> List<Totals?> {
  require home.fixtures.size >= min_fixtures

  var groups = List<[[Size]]>(), left = sets
  while not left.is_empty() {
    size = min(1 << (left.size.bit_width() - 1), lane_count)
    groups.push(left[..size])
    left = left[size..]
  }

  parallel.map(groups, group => side_by_side(home, group, passes)).flatten()
}

fn side_by_side(home: House, sets: [[Size]], passes: Passes) -> List<Totals?> {
  require home.fixtures.size >= min_fixtures
  require sets.size <= lane_count, sets.size.is_power_of_two()

  own_bits = lane_bits - sets.size.trailing_zeros()
  by_size = home.fixtures.sorted_by(fixture => fixture.flow)
  (fastest, others) = (by_size[..fastest_bits], by_size[fastest_bits..])
  arranged = House { ..home, fixtures: others[..own_bits] + fastest + others[own_bits..] }
  setting = mixer.adjust(arranged) else panic("today's shower has water")
  (refitter, comfort) = (Refitter.new(arranged, setting), Comfort.new(arranged, setting))
  busy = arranged.fixtures.map(fixture => fixture.busy)
  by_lane = List.filled_by(lane_count, lane => sets[lane >> own_bits])
  layout = Layout {
    refitter,
    gauge: Gauge.new(refitter.network, comfort),
    by_lane,
    own_bits,
    busy: busy[own_bits..],
  }

  batches = 1 << layout.busy.size
  part_size = max(batches / max_parts, min(batches, min_batches_per_part))
  parts = parallel.filled_by(batches / part_size, part => {
    layout.solve(part * part_size, part_size, min(passes, max_passes))
  })

  own_chances = chances_of(busy[..own_bits])
  List.filled_by(sets.size, set => {
    first_lane = set << own_bits
    flow = try parts[0]?.flows[first_lane]

    // The gauge's noise is for today's shower, and a weaker one has more.
    noise = layout.gauge.noise * max(setting.flow / flow, 1.0).powi(2)
    var all = Totals { flow, hottest: comfort.cold, noise }
    for attempt in parts {
      part = try attempt
      all.hottest = max(all.hottest, layout.gauge.temperature(part.hottest[first_lane]))
      for own, chance in own_chances {
        all.scald_chance += chance * part.sums.scald_chance[first_lane + own]
        all.borderline_chance += chance * part.sums.borderline_chance[first_lane + own]
        all.swing += chance * part.sums.swing[first_lane + own]
      }
    }

    all
  })
}

// The `noise` that this house's totals would have.
pub fn noise_in(home: House) -> F64 {
  setting = mixer.adjust(home) else panic("today's shower has water")
  Gauge.new(Network.new(home, setting), Comfort.new(home, setting)).noise
}

// Solves `count` batches from `first` on. They follow a Gray code, so each switches one fixture.
simd fn Layout.solve(self, first: Size, count: Size, passes: Passes) -> Part? {
  var quick = QuickSolver.new(@refitter.network), gauge = copy @gauge
  flows = @refitter.fit(edit quick, @by_lane)
  gauge.set_full_flows(flows)

  // The lanes' own fixtures all run, except in the lanes that they're shut off from.
  own_fixtures = (u32(1) << @own_bits) - 1
  var idle: Batch = [0; lane_count]
  for lane in 0..lane_count { idle[lane] = own_fixtures & ~u32(lane) }
  quick.shut_off(idle)

  var effects = List.filled_by(fast_bits + 1, _ => Effect.new(@refitter.network))
  var sums = Sums {}, hottest = zeros, slow_chance = 0.0
  (fast, slow) = (@busy.first_items(fast_bits), @busy[min(fast_bits, @busy.size)..])
  fast_chances = chances_of(fast)
  for batch in first..first + count {
    shared: Combination = u32(batch ^ (batch >> 1))
    switched = min(u64(batch).trailing_zeros(), fast_bits)
    if switched == fast_bits { slow_chance = chance_of(slow, shared >> fast_bits) }
    chance = slow_chance * fast_chances[shared % (1 << fast_bits)]
    allowed = min(tolerance, F32(max_likely_error / chance))

    var has_settled = false
    quick.switch_to((shared << @own_bits) | own_fixtures, edit effects[switched], (edit same) => {
      has_settled = settle(edit same, gauge, allowed, hottest, passes)
    })

    if not has_settled { return none }
    shares = gauge.add(quick.flows(shower_cold), quick.flows(shower_hot), chance, edit sums)
    if masks.bitmask_x32(k => shares[k] > hottest[k]) != 0 {
      hottest = highest_by_set(hottest, shares, 1 << @own_bits)
    }
  }

  Part { sums, hottest, flows }
}

// A lane that may be its set's hottest yet is solved as closely as it can be.
inline fn settle(
  edit quick: QuickSolver,
  gauge: Gauge,
  allowed: F32,
  hottest: Row,
  passes: Passes,
) -> Bool {
  for pass in 0..passes {
    error = quick.pass()
    (cold, hot) = (quick.flows(shower_cold), quick.flows(shower_hot))
    unsure = masks.bitmask_x32(k => {
      (not gauge.can_judge(cold[k], hot[k], error[k], allowed))
        | (may_exceed(cold[k], hot[k], error[k], hottest[k]) & (not is_exact(error[k])))
    })

    if unsure == 0 { return true }
    if pass >= patience and masks.bitmask_x32(k => not error[k] <= tolerance) == 0 { return true }
  }

  false
}

fn highest_by_set(before: Row, shares: Row, lanes_per_set: Size) -> Row {
  var highest = zeros
  for first in 0..lane_count by lanes_per_set {
    var most = before[first]
    for share in shares[first..first + lanes_per_set] { most = max(most, share) }
    highest[first..first + lanes_per_set].fill(most)
  }

  highest
}

// The chance of each combination of these fixtures.
fn chances_of(busy: [F64]) -> List<F64> {
  var chances: List<F64> = [1.0]
  for own in busy {
    chances = chances.map(chance => chance * (1.0 - own)) + chances.map(chance => chance * own)
  }

  chances
}
