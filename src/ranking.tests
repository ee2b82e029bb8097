import random
import /test/random_houses { Style, random_house, random_thermostatic_house, thermostatic }
import ./helpers { today_in }
import ./known_houses { bare_house_with, large_house }
import ./plain_solver { plain_tally }
import ./replacement { renewed }
import ./steady { has_negligible_swing }
import ./trust { min_fixtures_for_quick }

test "the shared pipe ranks first, and one that feeds only the toilet makes things worse" {
  home = bare_house_with("""
    pipe to-toilet from=cold length=3 bore=7 material=rusty new_bore=13 cost=10
    fixture toilet cold=to-toilet height=3 flow=6
    """)
  var quoted = copy home
  quoted.pipes[1].quote = house.Quote { bore: 20.0, cost: 900 }
  today = today_in(quoted)
  ranking = rank(quoted, today, 100)
  expect ranking.map(each => each.part) == [1, 3]
  expect ranking[0].outcome is some(helped) and gain(today, helped) > 30.0
  expect ranking[1].outcome is some(harmed) and gain(today, harmed) < 0.0
}

test "every quote is ranked once, and the helpful ones by gain for the money" (seed: u32) {
  home = random_house(seed, :ordinary, 4)
  today = today_in(home)
  ranking = rank(home, today, 100)
  expect ranking.size == home.pipes.count(pipe => pipe.quote is not none)
  expect Set.of(ranking.map(each => each.part)).size == ranking.size

  var last_value = F64.infinity()
  for entry in ranking {
    expect home.pipes[entry.part].quote?.cost == entry.cost
    var value = 0.0
    if entry.outcome is some(after) and objection(today, after) is none {
      value = (today.swing - after.swing) / F64(entry.cost.units)
    }

    expect value <= last_value
    last_value = value
  }
}

test "the mixer comes after a pipe that ties with it" {
  var home = thermostatic(bare_house_with("""
    pipe capped from=hot length=1 bore=10 material=lead new_bore=20 cost=900
    fixture toilet cold=cold height=3 flow=6
    """))
  home.shower.quote = house.MixerQuote { valve_flow: 25.0, cost: 100 }
  ranking = rank(home, today_in(home), 100)
  expect ranking.map(row => row.part) == [3, home.mixer_part()]
  expect ranking.all(row => row.outcome?.swing == today_in(home).swing)
}

test "a mixer's quote changes no bit of the pipes' rows" {
  set_time_limit(120s)
  var home = large_house(min_fixtures_for_quick)
  (today, mixer) = (today_in(home), home.mixer_part())
  pipes_alone = rank(home, today, 100)
  home.shower.quote = house.MixerQuote { valve_flow: 25.0, cost: 500 }
  expect rank(home, today, 100).filter(row => row.part != mixer) == pipes_alone
}

// Rounding counts for most where the valves are wide, the swing is slight and a pipe hardly
// changes.
fn expect_real_help(take home: House, seed: Int) {
  var rng = random.new(seed)
  home.shower.valve_flow = 200.0
  for edit pipe in home.pipes {
    bore = pipe.bore * if rng.chance(0.7) { 1.001 } else { 1.2 }
    (pipe.material, pipe.quote) = (:copper, house.Quote { bore, cost: 100 })
  }

  swing = outcome_after(home, [], 100)?.swing else return
  for edit fixture in home.fixtures { fixture.busy *= min(0.01 / swing, 1.0) }
  today = today_in(home)
  if has_negligible_swing(today) { return }
  for row in rank(home, today, 100) {
    if row.outcome is some(after) and objection(today, after) is none {
      expect plain_tally(renewed(home, [row.part])).swing < plain_tally(home).swing
    }
  }
}

test "a pipe that's said to help does so by the plain solver too" (seed: u32, style: Style) {
  set_time_limit(120s)
  expect_real_help(random_house(seed, style, 2), seed)
}

test "a pipe that's said to help a thermostatic shower does so by the plain solver too" (
  seed: u32,
  style: Style,
) {
  set_time_limit(120s)
  expect_real_help(random_thermostatic_house(seed, style, 2), seed)
}
