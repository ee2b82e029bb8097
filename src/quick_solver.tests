import random
import /test/random_houses { Style, random_house, random_thermostatic_house, thermostatic }
import ./helpers { network_of }
import ./house { House }
import ./known_houses { bare_house_with, old_house }
import ./plain_solver { plain_flows }

const short = "length=0.5 bore=14 material=copper"

// Returns the number of passes that it took for every lane to settle.
fn settle(edit quick: QuickSolver) -> Int? {
  for passes in 1..=quick_pass_limit {
    if quick.pass().all(error => error <= tolerance) { return passes }
  }

  none
}

fn expect_plain_flows(quick: QuickSolver, home: House, running: Combination, lane: Int) {
  for tap, expected in plain_flows(home, running) {
    if (quick.network.taps[tap].bit & (running | shower_bit)) == 0 { continue }
    expect F64(quick.flows(tap)[lane]).is_near(expected, 0.01)
  }
}

// Checks each lane at the first pass that calls it settled.
fn expect_to_match_plain(home: House, seed: Int) {
  (merged, all) = (network_of(home), (u32(1) << home.fixtures.size) - 1)
  var quick = QuickSolver.new(merged), rng = random.new(seed), idle: Batch = [0; lane_count]
  for edit fixtures in idle { fixtures = u32(rng.below(all + 1)) }
  quick.shut_off(idle)

  // The second batch starts from the flows of the first.
  for running in [u32(rng.below(all + 1)), all] {
    quick.run(running)
    var unsettled = List.filled_by(lane_count, lane => lane)
    for _ in 0..quick_pass_limit {
      error = quick.pass()
      for lane in unsettled.filter(each => error[each] <= tolerance) {
        expect_plain_flows(quick, home, running & ~idle[lane], lane)
      }

      unsettled.retain(lane => not error[lane] <= tolerance)
    }

    expect unsettled.is_empty()
  }
}

test "a random house settles, at the plain solver's flows" (seed: u32, style: Style, size: u8) {
  set_time_limit(120s)
  expect_to_match_plain(random_house(seed, style, size % 7), seed)
}

test "a large house settles, at the plain solver's flows" (seed: u32, is_weak: Bool, size: u8) {
  set_time_limit(120s)
  expect_to_match_plain(
    random_house(seed, if is_weak { :weak } else { :ordinary }, 14 + size % 17),
    seed,
  )
}

test "a house with a thermostatic mixer settles, at the plain solver's flows" (
  seed: u32,
  style: Style,
  size: u8,
) {
  set_time_limit(120s)
  expect_to_match_plain(random_thermostatic_house(seed, style, size % 7), seed)
}

test "a large house with a thermostatic mixer settles, at the plain solver's flows" {
  set_time_limit(120s)
  (size, style) = (each(14, 22, 30), each(Style.ordinary, Style.weak))
  expect_to_match_plain(random_thermostatic_house(size, style, size), size)
}

test "a house with the most taps and junctions settles, at the plain solver's flows" {
  set_time_limit(120s)
  var lines = "pipe c0 from=cold {short}\npipe h0 from=hot {short}\n"
  for i in 1..=30 {
    lines.add("pipe c{i} from=c{i - 1} {short}\npipe h{i} from=h{i - 1} {short}\n")
    lines.add("fixture f{i} cold=c{i} hot=h{i} height={i % 5} flow=2\n")
  }

  home = bare_house_with(lines)
  expect network_of(home).taps.size == 62 and network_of(home).junctions.size == 62
  expect_to_match_plain(home, 1)
}

// This is how quick_survey.stet drives it, so each batch starts from a guess.
test "flows that start from a fixture's last effect settle at the plain solver's" (
  seed: u32,
  style: Style,
) {
  set_time_limit(120s)
  home = random_house(seed, style, if style is :wild { 6 } else { 14 })
  merged = network_of(home)
  var quick = QuickSolver.new(merged), effects = List.filled_by(9, _ => Effect.new(merged))
  first = u64(seed) % (1 << (home.fixtures.size - 5)) * 32
  for batch in first..first + 32 {
    running = u32(batch ^ (batch >> 1))
    var has_settled = false
    quick.switch_to(running, edit effects[min(batch.trailing_zeros(), 8)], (edit same) => {
      has_settled = settle(edit same) is not none
    })

    expect has_settled
    expect_plain_flows(quick, home, running, 0)
  }
}

// Judged by its own loss alone, a tap here seemed to have settled while it was 0.012 L/min off.
test "a wide tap on a narrow pipe doesn't settle too soon" {
  expect_to_match_plain(random_house(0, :wild, 5), 0)
}

test "a fixture's last effect gives a closer guess than the flows before" {
  home = old_house()
  merged = network_of(home)
  var quick = QuickSolver.new(merged), effects = [Effect.new(merged), Effect.new(merged)]
  var first_errors = List<F32>()
  quick.run(0)
  expect settle(edit quick) is not none

  // The basin opens, then the dishwasher, and then the basin closes.
  for step, running in [u32(0b0010), 0b1010, 0b1000] {
    quick.switch_to(running, edit effects[step % 2], (edit same) => {
      first_errors.push(same.pass()[0])
      expect settle(edit same) is not none
    })

    expect_plain_flows(quick, home, running, 0)
  }

  expect first_errors[2] < 0.1 * first_errors[0]
}

test "a hose in the cellar can starve the shower's cold side, which then recovers" {
  home = bare_house_with("fixture hose cold=cold height=-3 flow=60")
  merged = network_of(home)
  var quick = QuickSolver.new(merged)
  quick.run(1)
  expect settle(edit quick) is not none and quick.flows(shower_cold)[0] == 0.0

  quick.run(0)
  expect settle(edit quick) is not none
  expect_plain_flows(quick, home, 0, 0)
}

test "flows that aren't numbers never settle" {
  var merged = network_of(each(old_house(), thermostatic(old_house())))
  merged.junctions[1].drag.square = F32.nan()
  var quick = QuickSolver.new(merged)
  quick.run(5)
  expect settle(edit quick) is none
}
