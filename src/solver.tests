import random
import /test/random_houses { Style, random_house, random_thermostatic_house, thermostatic }
import ./friction
import ./helpers { network_of }
import ./house { Fixture, House }
import ./known_houses { bare_house_with, old_house }
import ./plain_solver { plain_flows }

fn random_batch(edit rng: random.Rng, fixture_count: Int) -> Batch {
  var batch: Batch = [0; lane_count]
  for edit combination in batch { combination = u32(rng.below(1 << fixture_count)) }
  batch
}

// The largest gap between one of a lane's flows and the plain solver's.
fn error_in(solver: Solver, home: House, batch: Batch, lane: Int) -> F64 {
  var largest = 0.0
  for tap, expected in plain_flows(home, batch[lane]) {
    gap = (solver.flow(tap, lane) - expected).abs()
    if not gap <= largest { largest = gap }
    if gap.is_nan() { return gap }
  }

  largest
}

// Solves two batches in turn, so that the second starts from the flows of the first.
fn expect_to_match_plain(home: House, seed: Int) {
  merged = network_of(home)
  var solver = Solver.new(merged, 50), rng = random.new(seed)
  for _ in 0..2 {
    batch = random_batch(edit rng, home.fixtures.size)
    solver.solve(batch)
    for lane in 0..lane_count {
      expect solver.has_settled(lane)
      expect error_in(solver, home, batch, lane) <= 0.01
    }
  }
}

test "the example settles, at the plain solver's flows" { expect_to_match_plain(old_house(), 1) }

test "a random house settles, at the plain solver's flows" (seed: u32, style: Style, size: u8) {
  set_time_limit(120s)
  expect_to_match_plain(random_house(seed, style, size % 7), seed)
}

test "a large house settles, at the plain solver's flows, up to the most fixtures" (
  seed: u32,
  is_weak: Bool,
  size: u8,
) {
  set_time_limit(120s)
  expect_to_match_plain(
    random_house(seed, if is_weak { :weak } else { :ordinary }, 14 + size % 17),
    seed,
  )
}

test "a house with a thermostatic mixer settles, at the plain solver's flows" (
  seed: u32,
  style: Style,
  size: u8,
) {
  set_time_limit(120s)
  expect_to_match_plain(random_thermostatic_house(seed, style, size % 7), seed)
}

test "a large house with a thermostatic mixer settles, at the plain solver's flows" {
  set_time_limit(120s)
  (size, style) = (each(14, 22, 30), each(Style.ordinary, Style.weak))
  expect_to_match_plain(random_thermostatic_house(size, style, size), size)
}

test "a lane that settles before the passes run out is right" (seed: u32, passes: u8) {
  home = random_house(seed, :ordinary, 4)
  merged = network_of(home)
  var solver = Solver.new(merged, 1 + passes % 6), rng = random.new(seed)
  batch = random_batch(edit rng, 4)
  solver.solve(batch)
  for lane in 0..lane_count {
    expect not solver.has_settled(lane) or error_in(solver, home, batch, lane) <= 0.01
  }
}

test "a hose in the cellar can starve the shower's cold side, which then recovers" {
  home = bare_house_with("fixture hose cold=cold height=-3 flow=60")
  merged = network_of(home)
  var solver = Solver.new(merged, 50)
  solver.solve([1; lane_count])
  expect solver.has_settled(0) and solver.flow(shower_cold, 0) == 0.0
  expect solver.flow(shower_hot, 0) > 1.0

  solver.solve([0; lane_count])
  expect solver.has_settled(0) and error_in(solver, home, [0; lane_count], 0) <= 0.01
}

test "a thermostatic mixer gives nothing while one side is starved, and then recovers" {
  home =
    thermostatic(bare_house_with("fixture hose {each("cold=cold", "hot=hot")} height=-3 flow=60"))
  merged = network_of(home)
  var solver = Solver.new(merged, 50)
  solver.solve([1; lane_count])
  expect solver.has_settled(0)
  expect solver.flow(shower_cold, 0) == 0.0 and solver.flow(shower_hot, 0) == 0.0

  solver.solve([0; lane_count])
  expect solver.has_settled(0) and error_in(solver, home, [0; lane_count], 0) <= 0.01
}

test "flows that aren't numbers never settle" {
  var merged = network_of(each(old_house(), thermostatic(old_house())))
  merged.junctions[1].drag.square = F32.nan()
  var solver = Solver.new(merged, 50)
  solver.solve([5; lane_count])
  expect not solver.has_settled(0)
}

// The height to which the water at the end of a pipe would rise, in this combination.
fn reach_at(home: House, pipe: Size, running: Combination) -> F64 {
  tap_pipes = [home.shower.cold, home.shower.hot][..] + home.fixtures.flat_map(each => each.pipes)
  var carried = List.filled(home.pipes.size, 0.0)
  for tap, flow in plain_flows(home, running) {
    for passed in home.route_to(tap_pipes[tap]) { carried[passed] += flow }
  }

  lost = home.route_to(pipe).sum(passed => home.pipes[passed].loss().at(carried[passed]))
  (home.supply.pressure - lost) / friction.bar_per_meter
}

// In a large house, some combination is this close by chance.
// The wider the tap, the more that matters.
test "a tap that the water only just reaches, or only just doesn't, settles" (seed: u32) {
  set_time_limit(120s)
  var rng = random.new(seed), home = random_house(seed, :ordinary, 4)
  pipe = rng.below(home.pipes.size)
  reach = reach_at(home, pipe, 0b0011)
  home.fixtures.push(Fixture {
    name: "brink",
    pipes: [pipe],
    height: reach,
    flow: 200.0,
    busy: 0.1,
  })

  batch: Batch = [0b10011; lane_count]
  for step in -2..30 {
    home.fixtures[4].height = reach - 0.00001 * F64(step)
    merged = network_of(home)
    var solver = Solver.new(merged, 50)

    // This leaves the tap dry, for the next batch to start from.
    solver.solve([0b11111; lane_count])
    solver.solve(batch)
    expect solver.has_settled(0) and error_in(solver, home, batch, 0) <= 0.01
  }
}
