// A slow, obvious solver to check the fast one against. It works on the house's own pipes, in
// double precision, and adjusts one tap at a time until none needs it. It shares only the formulas
// for a single pipe or opening with the program, and those have tests of their own.
import /test/random_houses { random_house, thermostatic }
import ./friction { Loss }
import ./house { House }
import ./known_houses { bare_house_with }
import ./mixer

// Returns the shower's cold and hot flow, and then each fixture's taps in order.
pub fn plain_flows(home: House, running: u32) -> List<F64> {
  shower = home.shower
  wide_open = friction.opening(shower.valve_flow)
  (cold_valve, hot_valve) = match shower.mixer {
    :ordinary => set_valves(home)
    :thermostatic => (wide_open, wide_open)
  }

  // A part is anything that loses pressure: a pipe, the shower's head or a tap.
  var parts = home.pipes.map(pipe => pipe.loss())
  head = parts.size
  parts.extend([friction.opening(shower.head_flow), cold_valve, hot_valve])
  var routes: List<List<Size>> = [
    pipes_to(home, shower.cold) + [head, head + 1],
    pipes_to(home, shower.hot) + [head, head + 2],
  ]

  var pressures = List.filled(2, still_pressure(home, shower.height))
  for index, fixture in home.fixtures {
    for pipe in fixture.pipes {
      routes.push(pipes_to(home, pipe) + [parts.size])
      parts.push(friction.opening(fixture.flow / F64(fixture.pipes.size)))
      is_open = ((running >> index) & 1) == 1
      pressures.push(if is_open { still_pressure(home, fixture.height) } else { 0.0 })
    }
  }

  var flows = List.filled(routes.size, 0.0)
  if shower.mixer is :ordinary {
    balance(parts, routes, pressures, edit flows, held: 0)
    return flows
  }

  // A thermostat gives the most that leaves neither side short of pressure, with its valve wide
  // open and the fixtures balanced around that flow.
  var low = 0.0, high = friction.opening(shower.head_flow).flow_under(pressures[0])
  loop {
    flow = if high - low < 1.0e-7 { low } else { (low + high) / 2.0 }
    (flows[0], flows[1]) = (flow * (1.0 - hot_share_in(home)), flow * hot_share_in(home))
    balance(parts, routes, pressures, edit flows, held: 2)
    if flow == low { return flows }
    carried = carried_by(parts, routes, flows)
    is_short = routes[..2].any(route => {
      route.sum(part => parts[part].at(carried[part])) > pressures[0]
    })

    if is_short { high = flow } else { low = flow }
  }
}

fn hot_share_in(home: House) -> F64 {
  (home.shower.temperature - home.supply.temperature)
    / (home.hot_temperature - home.supply.temperature)
}

fn carried_by(parts: [Loss], routes: [List<Size>], flows: [F64]) -> List<F64> {
  var carried = List.filled(parts.size, 0.0)
  for tap, route in routes {
    for part in route { carried[part] += flows[tap] }
  }

  carried
}

// The counts of scalds are for a limit of 44 °C.
pub data PlainTally {
  swing: F64,
  hottest: F64,
  coldest: F64,
  weakest: F64,
  dry_chance: F64,
  surely_scalding: Int,
  maybe_scalding: Int,
}

// Solves each combination in turn with the plain solver, and applies README.md's definitions.
pub fn plain_tally(home: House) -> PlainTally {
  (cold, hot, set) = (home.supply.temperature, home.hot_temperature, home.shower.temperature)
  alone = plain_flows(home, 0)
  var swing = 0.0, hottest = set, coldest = set, weakest = F64.infinity()
  var surely_scalding = 0, maybe_scalding = 0, dry_chance = 0.0
  for running in 0..1 << home.fixtures.size {
    var chance = 1.0
    for index, fixture in home.fixtures {
      chance *= if running / (1 << index) % 2 == 1 { fixture.busy } else { 1.0 - fixture.busy }
    }

    flows = plain_flows(home, u32(running))
    flow = flows[0] + flows[1]
    weakest = min(weakest, flow)
    if flow < 0.5 {
      swing += chance * (max(hot - set, set - cold) + 10.0)
      dry_chance += chance
      continue
    }

    temperature = (flows[0] * cold + flows[1] * hot) / flow
    swing += chance * ((temperature - set).abs() + 10.0 * (1.0 - flow / (alone[0] + alone[1])))
    (hottest, coldest) = (max(hottest, temperature), min(coldest, temperature))
    if temperature >= 43.96 { surely_scalding += 1 }
    if temperature >= 43.94 { maybe_scalding += 1 }
  }

  PlainTally { swing, hottest, coldest, weakest, dry_chance, surely_scalding, maybe_scalding }
}

// Finds the flow along each route that uses up its pressure. The first `held` stay as they are.
fn balance(parts: [Loss], routes: [List<Size>], pressures: [F64], edit flows: [F64], held: Size) {
  var carried = carried_by(parts, routes, flows)
  loop {
    var largest_change = 0.0
    for tap, route in routes {
      if tap < held { continue }

      // With the other taps' flows held still, the loss is a quadratic in this one's.
      var a = 0.0, b = 0.0, c = -pressures[tap]
      for part in route {
        others = carried[part] - flows[tap]
        a += parts[part].square
        b += parts[part].linear + 2.0 * parts[part].square * others
        c += parts[part].linear * others + parts[part].square * others * others
      }

      flow = if c >= 0.0 { 0.0 } else { ((b * b - 4.0 * a * c).sqrt() - b) / (2.0 * a) }
      for part in route { carried[part] += flow - flows[tap] }
      largest_change = max(largest_change, (flow - flows[tap]).abs())
      flows[tap] = flow
    }

    if largest_change < 1.0e-9 { return }
  }
}

// Raises the flow until a wide-open valve can't pass its share, and turns the other down to match.
fn set_valves(home: House) -> (Loss, Loss) {
  valve = friction.opening(home.shower.valve_flow)
  hot_share = hot_share_in(home)
  var low = 0.0, high = 10_000.0, valves = (valve, valve)
  for _ in 0..60 {
    flow = (low + high) / 2.0
    (cold, hot) = (flow * (1.0 - hot_share), flow * hot_share)
    cold_factor = pressure_across_valve(home, home.shower.cold, cold, hot) / valve.at(cold)
    hot_factor = pressure_across_valve(home, home.shower.hot, cold, hot) / valve.at(hot)
    if min(cold_factor, hot_factor) < 1.0 { high = flow } else { low = flow }
    valves = (valve.times(cold_factor), valve.times(hot_factor))
  }

  valves
}

fn pressure_across_valve(home: House, last: Size, cold: F64, hot: F64) -> F64 {
  var left = still_pressure(home, home.shower.height)
  for pipe in pipes_to(home, last) {
    var flow = 0.0
    if pipes_to(home, home.shower.cold).has(pipe) { flow += cold }
    if pipes_to(home, home.shower.hot).has(pipe) { flow += hot }
    left -= home.pipes[pipe].loss().at(flow)
  }

  left - friction.opening(home.shower.head_flow).at(cold + hot)
}

fn pipes_to(home: House, last: Size) -> List<Size> {
  if home.pipes[last].feed is some(feed) { pipes_to(home, feed) + [last] } else { [last] }
}

fn still_pressure(home: House, height: F64) -> F64 { home.supply.pressure - 0.0980665 * height }

test "the plain solver gives the set mix by itself, and a flush takes cold water away" {
  home = bare_house_with("fixture toilet cold=cold height=3 flow=12")
  alone = plain_flows(home, 0)
  expect (alone[1] / (alone[0] + alone[1])).is_near(28.0 / 50.0, 1.0e-6) and alone[2] == 0.0

  flushing = plain_flows(home, 1)
  expect flushing[0] < alone[0] and flushing[1] > alone[1] and flushing[2] > 0.0
}

test "the plain solver and the mixer agree on the shower by itself" (seed: u32) {
  home = random_house(seed, :ordinary, 2)
  setting = mixer.adjust(home) else panic("this shower has water")
  flows = plain_flows(home, 0)
  expect (flows[0] + flows[1]).is_near(setting.flow, 1.0e-4)
}

test "by itself, a thermostatic shower gives what an ordinary one does" (seed: u32) {
  home = random_house(seed, :ordinary, 2)
  (ordinary, held) = (plain_flows(home, 0), plain_flows(thermostatic(home), 0))
  expect held[0].is_near(ordinary[0], 1.0e-4) and held[1].is_near(ordinary[1], 1.0e-4)
}
