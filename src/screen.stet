// Spares solving sets whose harm lies in combinations that are too unlikely for a guess to include.
//
// Thousands of sets may do the same slight harm. So once a few have been solved in vain, this finds
// the combinations that show it, and tries those on a set before it's solved. It only rules out
// what solving would, so it changes how long the search takes, and not what it finds.
import masks
import parallel
import ./gauge { Gauge }
import ./harm { Objection }
import ./house { House }
import ./network { Combination, shower_cold, shower_hot }
import ./quick_solver { QuickSolver, lane_count, quick_pass_limit, tolerance }
import ./refit { Refitter }
import ./replacement { Outcome, tally_after }
import ./sample { likeliest }
import ./sets { PartSet }
import ./solver { Passes }
import ./spray { Comfort }
import ./survey { chance_of }

// With fewer fixtures, a set is about as quick to solve as to screen.
const min_fixtures = 14

// Learning takes about as long as solving this many sets. So it waits until that many have been
// solved in vain, and then until each doubling, in case it isn't helping.
const hotter_per_lesson = 4
const more_often_per_lesson = 16

// The first lesson looks for scalds in the likeliest quarter of the combinations, and each later
// one in twice as many, up to this.
const max_candidates = 1 << 21

// This many sets are screened together, to fill the lanes of several cores.
const batch_size = 8 * lane_count

// The scalds are tried a layer at a time, and each layer is shared among the cores.
const layer_size = 4096
const job_size = 1024

// The same chances add up a little differently in another order.
const rounding = 1.0e-9

data Scald { running: Combination, chance: F64 }

// The lanes that scald in one combination, with a bit for each.
type Lanes = u32

pub type Screen {
  home: read House,
  today: Outcome,
  max_passes: Passes,
  refitter: Refitter,

  // The sets that were solved in vain, because they scald hotter or more often.
  hotter: List<PartSet> = [],
  more_often: List<PartSet> = [],

  // What was learned from them: their hottest combinations, and their scalds, likeliest first.
  hottest: List<Combination> = [],
  scalds: List<Scald> = [],

  // Whether each set that's been screened was found to do harm.
  findings: Map<PartSet, Bool> = Map(),
}

pub fn Screen.new(home: House, today: Outcome, max_passes: Passes) -> Screen {
  Screen { home, today, max_passes, refitter: Refitter.new(home) }
}

// Notes what solving a set found against it.
pub fn Screen.note(edit self, parts: PartSet, objection: Objection) {
  if @home.fixtures.size < min_fixtures { return }
  if objection is :hotter {
    @hotter.push(parts)
    if is_lesson_due(@hotter.size, hotter_per_lesson) { @learn_hottest(parts) }
  } else if objection is :more_often {
    @more_often.push(parts)
    if is_lesson_due(@more_often.size, more_often_per_lesson) { @learn_scalds() }
  }
}

fn Screen.combination_count(self) -> Int { 1 << @home.fixtures.size }

fn is_lesson_due(in_vain: Size, first: Size) -> Bool {
  in_vain >= first and in_vain.is_power_of_two()
}

fn Screen.learn_hottest(edit self, parts: PartSet) {
  case = tally_after(@home, parts, @max_passes)?.hottest.case else return
  @hottest.push(case.running)
  @findings.retain((_, does_harm) => does_harm)
}

fn Screen.learn_scalds(edit self) {
  busy = @home.fixtures.map(fixture => fixture.busy)
  count = @combination_count() / 4 * @more_often.size / more_often_per_lesson
  var candidates = likeliest(busy, min(count, max_candidates)).map(draw => draw.running)
  candidates.sort()

  // No combination may be counted twice.
  known = Set.of(@scalds.map(scald => scald.running))
  for at, lanes in @scan(@refitter.comfort, @more_often.last_items(lane_count), candidates) {
    running = candidates[at]
    if lanes != 0 and not known.has(running) {
      @scalds.push(Scald { running, chance: chance_of(busy, running) })
    }
  }

  // Within a layer, each combination is like the one before it.
  @scalds.sort_by(scald => -scald.chance)
  for layer in 0..@scalds.size.ceil_div(layer_size) {
    @scalds.chunk_up_to(layer, layer_size).sort_by_int(scald => scald.running)
  }

  @findings.retain((_, does_harm) => does_harm)
}

// True only if solving this set would show that it scalds hotter or more often. `waiting` lists the
// sets that may be asked about next, soonest first.
pub fn Screen.finds_harm(edit self, parts: PartSet, waiting: fn() -> List<PartSet>) -> Bool {
  if @hottest.is_empty() and @scalds.is_empty() { return false }
  if @findings.get(parts) is some(does_harm) { return does_harm }

  others = waiting().filter(other => other != parts and not @findings.has(other))
  batch = [parts] + others.first_items(batch_size - 1)
  (hotter, more_often) = (@scalding_hotter(batch), @scalding_more_often(batch))
  for at, set in batch { @findings[set] = hotter[at] or more_often[at] }
  hotter[0] or more_often[0]
}

// Whether one of the hottest combinations scalds, and is hotter than today's, for each set.
fn Screen.scalding_hotter(self, sets: [PartSet]) -> List<Bool> {
  past_today = (F64(@today.hottest.units) + 0.5) / 10.0
  comfort = Comfort { ..@refitter.comfort, scald: max(@refitter.comfort.scald, past_today) }
  found = @scan_groups(comfort, sets, @hottest)
  List.filled_by(sets.size, at => found[at / lane_count].any(lanes => has_lane(lanes, at)))
}

// Whether the known scalds alone add up to more than all of today's, for each set.
fn Screen.scalding_more_often(self, sets: [PartSet]) -> List<Bool> {
  to_exceed = (1.0 + rounding) * @today.scald_chance
  var chances = List.filled(sets.size, 0.0), undecided = List.filled_by(sets.size, at => Size(at))
  var left = @scalds.sum(scald => scald.chance), tried = 0
  for layer in @scalds.chunks(layer_size) {
    undecided.retain(at => chances[at] <= to_exceed < chances[at] + left)

    // With too many lanes empty, it's quicker to solve the sets that remain.
    lanes_used = undecided.size.round_up(lane_count)
    if 2 * tried * lanes_used >= undecided.size * @combination_count() { break }
    combinations = layer.map(scald => scald.running)
    found = @scan_groups(@refitter.comfort, undecided.map(at => sets[at]), combinations)
    for place, at in undecided {
      for index, lanes in found[place / lane_count] {
        chances[at] += if has_lane(lanes, place) { layer[index].chance } else { 0.0 }
      }
    }

    left -= layer.sum(scald => scald.chance)
    tried += layer.size
  }

  chances.map(chance => chance > to_exceed)
}

fn has_lane(lanes: Lanes, place: Size) -> Bool { ((lanes >> (place % lane_count)) & 1) == 1 }

// Scans the sets, as many at a time as there are lanes.
fn Screen.scan_groups(
  self,
  comfort: Comfort,
  sets: [PartSet],
  combinations: [Combination],
) -> List<List<Lanes>> {
  parallel.filled_by(sets.size.ceil_div(lane_count), group => {
    @scan(comfort, sets.chunk_up_to(group, lane_count), combinations)
  })
}

// Fits a set in each lane. Returns the lanes that are sure to scald, for each combination.
fn Screen.scan(
  self,
  comfort: Comfort,
  sets: [PartSet],
  combinations: [Combination],
) -> List<Lanes> {
  (gauge, fitted) = (Gauge.new(@refitter.network, comfort), sets.map(parts => parts[..]))
  parallel
    .filled_by(combinations.size.ceil_div(job_size), job => {
      @run(gauge, fitted, combinations.chunk_up_to(job, job_size))
    })
    .join([])
}

simd fn Screen.run(self, gauge: Gauge, sets: [[Size]], combinations: [Combination]) -> List<Lanes> {
  var quick = QuickSolver.new(@refitter.network), found = List.filled(combinations.size, Lanes(0))
  _ = @refitter.fit(edit quick, sets)
  for at, running in combinations {
    quick.run(running)

    // A combination that doesn't settle shows nothing.
    for _ in 0..quick_pass_limit {
      error = quick.pass()
      (cold, hot) = (quick.flows(shower_cold), quick.flows(shower_hot))
      if masks.bitmask_x32(k => not gauge.can_judge(cold[k], hot[k], error[k], tolerance)) == 0 {
        found[at] =
          masks.bitmask_x32(k => (k < sets.size) & gauge.surely_scalds(cold[k], hot[k], error[k]))
        break
      }
    }
  }

  found
}
