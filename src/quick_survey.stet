// Solves a large house for every combination with the quick solver, and adds up only what it takes
// to judge a set of replacements.
//
// Several sets go side by side in the lanes. If they differ only in pipes that are off the shower's
// route, their taps run dry at the same time, so the lanes settle sooner than different
// combinations' would.
part proofs/quick_survey

import masks
import parallel
import ./gauge { Gauge, Sums, is_exact, may_exceed }
import ./gray
import ./house { Fixture, House, max_fixtures }
import ./mixer
import ./network { Combination, Network, has_each_once, shower_cold, shower_hot }
import ./quick_solver {
  Batch, Effect, QuickSolver, Row, lane_bits, lane_count, quick_pass_limit, tolerance, zeros,
}
import ./refit { Refitter }
import ./solver { Passes }
import ./spray { Comfort }
import ./survey { chance_of }

// This many of the smallest fixtures are switched most often, since they disturb the rest least.
// The next smallest make one set's lanes differ.
const fastest_bits = 4

pub const min_fixtures = fastest_bits + lane_bits

// This many fixtures are switched often enough for their effects and chances to be worth keeping.
const fast_bits = 8

// The work is cut up the same way on every machine, so that the sums come out the same.
const max_parts = 64
const min_batches_per_part = 512

// A likely batch is held to less than the solver's tolerance: its error, times its chance, is at
// most this. That moves the average swing by about a millionth.
const max_likely_error = 1.0e-9

// Rounding can make a valve that's nearly dry flicker. After this many passes, the solver's own
// tolerance has to do.
const patience = 16

// `flow` is what the shower gives by itself. Nothing is rounded. What survey.stet finds is usually
// within `borderline_chance` of these chances, and within `noise` of this swing.
// `hottest_at_brink` is that of the sprays that are within rounding of running dry.
pub data Totals {
  flow: F64,
  hottest: F64,
  hottest_at_brink: F64 = 0.0,
  scald_chance: F64 = 0.0,
  dry_chance: F64 = 0.0,
  borderline_chance: F64 = 0.0,
  swing: F64 = 0.0,
  noise: F64,

  // The set that was fitted in the lanes that these came from, and what those lanes ran.
  replaced: ProofOnly<List<Size>> = proof_only([]),
  counted: ProofOnly<List<Combination>> = proof_only([]),
}

// Whether these are this set's own figures, and count each of the house's combinations once.
pub spec fn Totals.are_for(self, home: House, set: [Size]) -> Bool {
  @replaced == set and has_each_once(@counted, home.fixtures.size)
}

// Each set has `1 << own_bits` lanes in a row, one for each combination of the first `own_bits`
// fixtures. `busy` is for the other fixtures, which all lanes share.
data Layout {
  refitter: read Refitter,
  gauge: Gauge,
  by_lane: [[Size]],
  own_bits: Size,
  busy: [F64],
}

// The sums leave out the chance of each lane's own fixtures. `hottest` is each set's highest hot
// share, in all of its lanes.
data Part {
  sums: Sums = Sums {},
  hottest: Row = zeros,
  flows: List<F64?>,
  runs: ProofOnly<List<Combination>> = proof_only([]),
  idle: ProofOnly<Batch>,
}

// The combinations that are in this lane's sums.
spec fn Part.counted(self, lane: Int) -> [Combination] {
  @runs.map(running => running & ~@idle[lane])
}

// Counts the combination that's in each lane. Returns the sprays' hot shares.
inline fn Part.count(edit self, gauge: Gauge, quick: QuickSolver, chance: F64) -> Row {
  // No figure comes from a combination that didn't settle.
  proved require quick.has_settled()
  proved require quick.idle == @idle

  @runs = proof_only(@runs + [quick.running])
  gauge.add(quick.flows(shower_cold), quick.flows(shower_hot), chance, edit @sums)
}

// Has none for a set if its shower is dry by itself, or if a combination doesn't settle for it or
// for a set that was solved beside it.
pub fn totals(home: House, sets: [[Size]], passes: Passes) -> List<Totals?> {
  require min_fixtures <= home.fixtures.size <= max_fixtures
  claim are_for_each(result, home, sets)

  var groups = List<(Size, Size)>(), done = 0
  while done < sets.size {
    invariant every at, group in groups {
      group.0 == if at == 0 { 0 } else { groups[at - 1].1 }
    }

    size = min(1 << ((sets.size - done).bit_width() - 1), lane_count)
    groups.push((done, done + size))
    done += size
  }

  by_group = parallel.map(groups, ((start, end)) => side_by_side(home, sets[start..end], passes))
  var found = List<Totals?>()
  for at, more in by_group {
    invariant found.size == if at == 0 { 0 } else { groups[at - 1].1 }
    invariant found.size <= sets.size and are_for_each(found, home, sets[..found.size])

    found.extend(more)
  }

  found
}

pub spec fn are_for_each(found: [Totals?], home: House, sets: [[Size]]) -> Bool {
  found.size == sets.size and every at, set in sets {
    if found[at] is some(own) { own.are_for(home, set) }
  }
}

fn side_by_side(home: House, sets: [[Size]], passes: Passes) -> List<Totals?> {
  require min_fixtures <= home.fixtures.size <= max_fixtures
  require sets.size <= lane_count, sets.size.is_power_of_two()
  claim are_for_each(result, home, sets)

  own_bits = lane_bits - sets.size.trailing_zeros()
  arranged = House { ..home, fixtures: in_solving_order(home.fixtures, own_bits) }
  refitter = Refitter.new(arranged)
  busy = arranged.fixtures.map(fixture => fixture.busy)
  by_lane = List.filled_by(lane_count, lane => sets[lane >> own_bits])
  layout = Layout { refitter, gauge: refitter.gauge(), by_lane, own_bits, busy: busy[own_bits..] }

  batches = 1 << layout.busy.size
  part_size = max(batches / max_parts, min(batches, min_batches_per_part))
  prove batches / part_size * part_size == batches
  parts = parallel.filled_by(batches / part_size, part => {
    layout.solve(part * part_size, part_size, min(passes, quick_pass_limit))
  })

  own_chances = chances_of(busy[..own_bits])
  prove every set in 0..sets.size {
    every lane in set << own_bits..(set + 1) << own_bits {
      lane < lane_count and by_lane[lane] == sets[set]
    }
  }

  List.filled_by(sets.size, set => {
    first_lane = set << own_bits
    flow = try parts[0]?.flows[first_lane]

    // The gauge's noise is for today's shower, and a weaker one has more.
    noise = layout.gauge.noise * max(refitter.comfort.full_flow / flow, 1.0).powi(2)
    start = Totals { flow, hottest: refitter.comfort.cold, noise }
    layout.add_up(start, parts, part_size, first_lane, own_chances)
  })
}

// The combinations' bits follow this order.
fn in_solving_order(fixtures: [Fixture], own_bits: Size) -> List<Fixture> {
  claim is_permutation(result, fixtures) and result.size == fixtures.size

  by_size = fixtures.sorted_by(fixture => fixture.flow)
  (fastest, others) = (by_size[..fastest_bits], by_size[fastest_bits..])
  others[..own_bits] + fastest + others[own_bits..]
}

// Adds up one set's lanes in every part. Returns none if a part didn't settle.
fn Layout.add_up(
  self,
  take all: Totals,
  parts: [Part?],
  part_size: Size,
  first_lane: Size,
  own_chances: [F64],
) -> Totals? {
  proved require @own_bits <= lane_bits and @busy.size + @own_bits <= max_fixtures
  proved require parts.size * part_size == 1 << @busy.size
  proved require own_chances.size == 1 << @own_bits and first_lane % (1 << @own_bits) == 0
  proved require first_lane + own_chances.size <= @by_lane.size == lane_count
  proved require every lane in first_lane..first_lane + own_chances.size {
    @by_lane[lane] == @by_lane[first_lane]
  }

  proved require all.counted.size == 0
  proved require every at, attempt in parts {
    if attempt is some(part) {
      part.has_batches(@own_bits, at * part_size, (at + 1) * part_size)
    }
  }

  claim if result is some(sum) {
    sum.replaced == @by_lane[first_lane] and has_each_once(sum.counted, @busy.size + @own_bits)
  }

  all.replaced = proof_only(@by_lane[first_lane])
  for at, attempt in parts {
    // The parts so far have each combination of their batches once.
    invariant every running: Combination {
      all.counted.count_of(running) == Int(batch_of(running, @own_bits) < at * part_size)
    }

    part = try attempt
    all.hottest = max(all.hottest, @gauge.temperature(part.hottest[first_lane]))
    for own, chance in own_chances {
      invariant every running: Combination {
        all.counted.count_of(running) == Int(
          batch_of(running, @own_bits)
            < if own_of(running, @own_bits) < own { (at + 1) * part_size } else { at * part_size }
        )
      }

      lane = first_lane + own
      prove own_of(u32(lane), @own_bits) == own
      all.hottest_at_brink =
        max(all.hottest_at_brink, @gauge.temperature(part.sums.brink_share[lane]))
      all.add_lane(part, lane, proof_only(@by_lane[lane]), chance)
    }
  }

  prove every running: Combination {
    (batch_of(running, @own_bits) < 1 << @busy.size) == (running < 1 << (@busy.size + @own_bits))
  } by {
    batch_is_in_range(running, @own_bits, @busy.size)
  }

  all
}

fn Totals.add_lane(edit self, part: Part, lane: Size, fitted: ProofOnly<List<Size>>, chance: F64) {
  proved require fitted == @replaced

  @scald_chance += chance * part.sums.scald_chance[lane]
  @dry_chance += chance * part.sums.dry_chance[lane]
  @borderline_chance += chance * part.sums.borderline_chance[lane]
  @swing += chance * part.sums.swing[lane]
  @counted = proof_only(@counted + part.counted(lane))
}

// The `noise` that this house's totals would have.
pub fn noise_in(home: House) -> F64 {
  setting = mixer.adjust(home) else panic("today's shower has water")
  Gauge.new(Network.new(home, setting), Comfort.new(home, setting)).noise
}

// Solves `count` batches from `first` on. They follow a Gray code, so each switches one fixture.
simd fn Layout.solve(self, first: Size, count: Size, passes: Passes) -> Part? {
  proved require @own_bits <= lane_bits and first + count <= 1 << (max_fixtures - @own_bits)
  claim if result is some(part) { part.has_batches(@own_bits, first, first + count) }

  var quick = QuickSolver.new(@refitter.network), gauge = copy @gauge
  flows = @refitter.fit(edit quick, @by_lane)
  gauge.set_full_flows(flows)

  // The lanes' own fixtures all run, except in the lanes that they're shut off from.
  own_fixtures = (u32(1) << @own_bits) - 1
  var idle: Batch = [0; lane_count]
  for lane in 0..lane_count { idle[lane] = own_fixtures & ~u32(lane) }
  quick.shut_off(idle)

  var effects = List.filled_by(fast_bits + 1, _ => Effect.new(@refitter.network))
  var part = Part { flows, idle: proof_only(idle) }, slow_chance = 0.0
  (fast, slow) = (@busy.first_items(fast_bits), @busy[min(fast_bits, @busy.size)..])
  fast_chances = chances_of(fast)
  for batch in first..first + count {
    invariant part.has_batches(@own_bits, first, batch)

    shared: Combination = u32(batch ^ (batch >> 1))
    switched = min(u64(batch).trailing_zeros(), fast_bits)
    if switched == fast_bits { slow_chance = chance_of(slow, shared >> fast_bits) }
    chance = slow_chance * fast_chances[shared % (1 << fast_bits)]
    allowed = min(tolerance, F32(max_likely_error / chance))

    var has_settled = false
    quick.switch_to((shared << @own_bits) | own_fixtures, edit effects[switched], (edit same) => {
      has_settled = settle(edit same, gauge, allowed, part.hottest, passes)
    })

    if not has_settled { return none }
    spec before = part
    shares = part.count(gauge, quick, chance)
    if masks.bitmask_x32(k => shares[k] > part.hottest[k]) != 0 {
      part.hottest = highest_by_set(part.hottest, shares, 1 << @own_bits)
    }

    proof batches_grow(before, part, @own_bits, first, u32(batch))
  }

  part
}

// A lane that may be its set's hottest yet is solved as closely as it can be.
inline fn settle(
  edit quick: QuickSolver,
  gauge: Gauge,
  allowed: F32,
  hottest: Row,
  passes: Passes,
) -> Bool {
  claim if result and not allowed > tolerance { quick.has_settled() }

  for pass in 0..passes {
    error = quick.pass()
    (cold, hot) = (quick.flows(shower_cold), quick.flows(shower_hot))
    unsure = masks.bitmask_x32(k => {
      (not gauge.can_judge(cold[k], hot[k], error[k], allowed))
        | (may_exceed(cold[k], hot[k], error[k], hottest[k]) & (not is_exact(error[k])))
    })

    if unsure == 0 { return true }
    if pass >= patience and masks.bitmask_x32(k => not error[k] <= tolerance) == 0 { return true }
  }

  false
}

fn highest_by_set(before: Row, shares: Row, lanes_per_set: Size) -> Row {
  var highest = zeros
  for first in 0..lane_count by lanes_per_set {
    var most = before[first]
    for share in shares[first..first + lanes_per_set] { most = max(most, share) }
    highest[first..first + lanes_per_set].fill(most)
  }

  highest
}

// The chance of each combination of these fixtures.
fn chances_of(busy: [F64]) -> List<F64> {
  claim result.size == 1 << busy.size

  var chances: List<F64> = [1.0]
  for own in busy {
    chances = chances.map(chance => chance * (1.0 - own)) + chances.map(chance => chance * own)
  }

  chances
}
