// Solves a house for every combination of its fixtures, on all cores.
import parallel
import ./gauge { Gauge }
import ./gray
import ./house { House, max_fixtures }
import ./mixer
import ./network { Combination, Network, has_each_once, shower_cold, shower_hot }
import ./solver { Batch, Passes, Solver, lane_count }
import ./spray { Comfort, Spray }
import ./tally { Case, Tally }
import ./water { Flows }

// A batch's lanes hold each combination of this many fixtures, and share the rest.
const lane_bits = 4

// The work is cut up the same way on every machine, so that the sums come out the same.
const max_parts = 256
const min_batches_per_part = 32

// A house that's ready to be solved.
pub type Survey {
  pub readonly home: House,
  network: Network,
  pub readonly comfort: Comfort,
  busy: List<F64>,
  max_passes: Passes,
} where busy.size == home.fixtures.size and busy.size <= max_fixtures
  claim @network.is_well_formed()
  claim @comfort.mixer == @home.shower.mixer and identical(@comfort.set, @home.shower.temperature)

// Returns none if the shower is dry even by itself.
pub fn Survey.new(home: House, max_passes: Passes) -> Survey? {
  claim if result is some(study) { identical(study.home, home) }

  setting = try mixer.adjust(home)
  Survey {
    home,
    network: Network.new(home, setting),
    comfort: Comfort.new(home, setting),
    busy: home.fixtures.map(fixture => fixture.busy),
    max_passes,
  }
}

pub fn Survey.combination_count(self) -> Int { 1 << @busy.size }

// About how far rounding can move the average swing.
pub fn Survey.noise(self) -> F64 { Gauge.new(@network, @comfort).noise }

// The order in which combinations are solved. The fixtures that a batch's lanes share follow a Gray
// code, so each batch differs from the last by one fixture, and starts close to its answer.
fn combination_at(position: u32) -> Combination {
  position ^ ((position >> (lane_bits + 1)) << lane_bits)
}

// No combination comes twice, and none has a fixture that the house lacks. There are as many
// positions as combinations, so each combination comes exactly once.
pub proof fn each_combination_comes_once(fixtures: Int, first: u32, second: u32) {
  require 0 <= fixtures <= max_fixtures
  claim if first != second { combination_at(first) != combination_at(second) } by bits
  claim (first < (u32(1) << fixtures)) == (combination_at(first) < (u32(1) << fixtures)) by bits
}

// Where a combination comes in that order.
spec fn position_of(running: Combination) -> u32 {
  opaque
  (gray.position_of(running >> lane_bits) <<% lane_bits) | (running % lane_count)
}

// Whether this has just the combinations at these positions, once each.
spec fn has_range(counted: [Combination], start: Int, end: Int) -> Bool {
  every running: Combination {
    counted.count_of(running) == Int(start <= position_of(running) < end)
  }
}

proof fn range_grows(counted: [Combination], start: Int, position: u32) {
  require start <= position, has_range(counted, start, position)
  claim has_range(counted + [combination_at(position)], start, position + 1)

  prove every running: Combination {
    (combination_at(position) == running) == (position_of(running) == position)
  }
}

pub fn Survey.tally_all(self) -> Tally {
  claim has_each_once(result.counted, @home.fixtures.size)
  claim result.settled + result.unsettled == 1 << @home.fixtures.size
  claim every spray in result.sprays { @comfort.is_held(spray) }

  count = @combination_count()
  part_size = max(count / max_parts, min_batches_per_part * lane_count)
  parts = parallel.filled_by(count.ceil_div(part_size), part => {
    @tally_range(part * part_size, min((part + 1) * part_size, count))
  })

  var total = Tally.new()
  for at, part in parts {
    invariant total.settled + total.unsettled == min(at * part_size, count)
    invariant has_range(total.counted, 0, min(at * part_size, count))

    total.merge(part)
  }

  total
}

fn Survey.tally_range(self, start: Int, end: Int) -> Tally {
  require start % lane_count == 0, 0 <= start <= end <= 1 << max_fixtures
  claim has_range(result.counted, start, end)
  claim every spray in result.sprays { @comfort.is_held(spray) }

  // A lane gives no figures unless it has settled.
  claim before Tally.add_settled(_, case) {
    any Solver.has_settled(asked, lane) returned settled {
      settled and asked.combination(lane) == case.running
    }
  }

  claim result.settled + result.unsettled == end - start

  (in_lanes, shared) = (@busy.first_items(lane_bits), @busy[min(lane_bits, @busy.size)..])
  lane_chances = List.filled_by(lane_count, lane => chance_of(in_lanes, u32(lane)))
  var solver = Solver.new(@network, @max_passes), total = Tally.new()
  for first in start..end by lane_count {
    var batch: Batch = [0; lane_count]
    for lane in 0..lane_count { batch[lane] = combination_at(u32(first + lane)) }
    solver.solve(batch)

    // A house with few fixtures leaves some lanes spare.
    shared_chance = chance_of(shared, batch[0] >> lane_bits)
    for lane in 0..min(lane_count, end - first) {
      invariant total.settled + total.unsettled == first - start + lane
      invariant has_range(total.counted, start, first + lane)
      invariant every spray in total.sprays { @comfort.is_held(spray) }

      running = solver.combination(lane)
      prove running == combination_at(u32(first + lane))
      proof range_grows(total.counted, start, u32(first + lane))
      if @spray_in(solver, lane) is some(spray) {
        chance = shared_chance * lane_chances[lane]
        total.add_settled(Case { running, chance, spray })
      } else {
        total.add_unsettled(running)
      }
    }
  }

  total
}

// Returns none if the combination doesn't settle.
pub fn Survey.spray_with(self, running: Combination) -> Spray? {
  claim if result is some(spray) { @comfort.is_held(spray) }

  @spray_in(@solve_one(running), 0)
}

// Returns none if the combination doesn't settle.
pub fn Survey.flows_with(self, running: Combination) -> Flows? {
  solver = @solve_one(running)
  if not solver.has_settled(0) { return none }
  taps = List.filled_by(@network.taps.size, tap => (@network.taps[tap].pipe, solver.flow(tap, 0)))
  Flows.new(@home.pipes, taps)
}

fn Survey.solve_one(self, running: Combination) -> Solver {
  var solver = Solver.new(@network, @max_passes)
  solver.solve([running; lane_count])
  solver
}

inline fn Survey.spray_in(self, solver: Solver, lane: Int) -> Spray? {
  claim (result is not none) == solver.has_settled(lane)
  claim if result is some(spray) { @comfort.is_held(spray) }

  if not solver.has_settled(lane) { return none }
  @comfort.judge(solver.flow(shower_cold, lane), solver.flow(shower_hot, lane))
}

// The chance that just these fixtures run, if each runs independently.
pub fn chance_of(busy: [F64], running: Combination) -> F64 {
  var chance = 1.0
  for index, own in busy {
    chance *= if ((running >> index) & 1) == 1 { own } else { 1.0 - own }
  }

  chance
}
