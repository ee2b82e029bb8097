import random
import /test/random_houses { Style, random_house }
import ./house { House }
import ./mixer
import ./plain_solver { plain_flows }
import ./samples { bare_house_with, old_house }

fn network_of(home: House) -> Network {
  Network.new(home, mixer.adjust(home) else panic("this shower has water"))
}

// Returns the number of passes that it took for every lane to settle.
fn settle(edit quick: QuickSolver) -> Int? {
  for passes in 1..=25 {
    if quick.pass().all(error => error <= tolerance) { return passes }
  }

  none
}

fn expect_plain_flows(quick: QuickSolver, home: House, running: Combination, lane: Int) {
  for tap, expected in plain_flows(home, running) {
    if (quick.network.taps[tap].bit & (running | shower_bit)) == 0 { continue }
    expect F64(quick.flows(tap)[lane]).is_near(expected, 0.01)
  }
}

// Checks each lane at the first pass that calls it settled.
fn expect_to_match_plain(home: House, seed: Int) {
  (merged, all) = (network_of(home), (u32(1) << home.fixtures.size) - 1)
  var quick = QuickSolver.new(merged), rng = random.new(seed), idle: Batch = [0; lane_count]
  for edit fixtures in idle { fixtures = u32(rng.below(all + 1)) }
  quick.shut_off(idle)

  // The second batch starts from the flows of the first.
  for running in [u32(rng.below(all + 1)), all] {
    quick.run(running)
    var unsettled = List.filled_by(lane_count, lane => lane)
    for _ in 0..25 {
      error = quick.pass()
      for lane in unsettled.filter(each => error[each] <= tolerance) {
        expect_plain_flows(quick, home, running & ~idle[lane], lane)
      }

      unsettled.retain(lane => not error[lane] <= tolerance)
    }

    expect unsettled.is_empty()
  }
}

test "a random house settles, at the plain solver's flows" (seed: u32, style: Style, size: u8) {
  set_time_limit(120s)
  expect_to_match_plain(random_house(seed, style, size % 7), seed)
}

// Judged by its own loss alone, a tap here seemed to have settled while it was 0.012 L/min off.
test "a wide tap on a narrow pipe doesn't settle too soon" {
  expect_to_match_plain(random_house(0, :wild, 5), 0)
}

test "a fixture's last effect gives a closer guess than the flows before" {
  home = old_house()
  merged = network_of(home)
  var quick = QuickSolver.new(merged), effects = [Effect.new(merged), Effect.new(merged)]
  var first_errors = List<F32>()
  quick.run(0)
  expect settle(edit quick) is not none

  // The basin opens, then the dishwasher, and then the basin closes.
  for step, running in [u32(0b0010), 0b1010, 0b1000] {
    quick.switch_to(running, edit effects[step % 2], (edit same) => {
      first_errors.push(same.pass()[0])
      expect settle(edit same) is not none
    })

    expect_plain_flows(quick, home, running, 0)
  }

  expect first_errors[2] < 0.1 * first_errors[0]
}

test "a hose in the cellar can starve the shower's cold side, which then recovers" {
  home = bare_house_with("fixture hose cold=cold height=-3 flow=60")
  merged = network_of(home)
  var quick = QuickSolver.new(merged)
  quick.run(1)
  expect settle(edit quick) is not none and quick.flows(shower_cold)[0] == 0.0

  quick.run(0)
  expect settle(edit quick) is not none
  expect_plain_flows(quick, home, 0, 0)
}

test "flows that aren't numbers never settle" {
  var merged = network_of(old_house())
  merged.junctions[1].drag.square = F32.nan()
  var quick = QuickSolver.new(merged)
  quick.run(5)
  expect settle(edit quick) is none
}
