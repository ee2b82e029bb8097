import /test/random_houses { Style, random_house, thermostatic }
import /test/rivals
import ./harm { before, better }
import ./helpers { today_in }
import ./house_file
import ./known_houses { attic_shower_text, large_house }
import ./ranking { Replacement }
import ./report

// Whether the quick figures for one pipe make the same row and recommendation as the full ones.
fn expect_same_words(home: House, pipe: Size, max_passes: Passes = 100) {
  today = today_in(home)
  cost = home.pipes[pipe].quote?.cost else panic("it has a quote")
  words = [
    trusted_outcome_after(home, today, [pipe], max_passes),
    outcome_after(home, [pipe], max_passes),
  ].map(outcome => {
    row = report.ranking(home, today, [Replacement { part: pipe, cost, outcome }])
    "{row} {outcome?.swing.to_fixed(2) else "none"}"
  })

  expect words[0] == words[1]
}

test "a large house's quick figures read the same as the full ones" {
  set_time_limit(120s)
  home = large_house(min_fixtures_for_quick)
  pipe = each(4, 11, 15)
  expect_same_words(home, pipe)
  expect trusted_outcome_after(home, today_in(home), [pipe], 100)
    != outcome_after(home, [pipe], 100)
}

test "a random house's quick figures read the same as the full ones" (seed: u32, is_weak: Bool) {
  set_time_limit(120s)
  home = random_house(seed, if is_weak { :weak } else { :ordinary }, min_fixtures_for_quick)
  if home.pipes.find_where(pipe => pipe.quote is not none) is some(pipe) {
    expect_same_words(home, pipe)
  }
}

test "the first solver's figures are within the allowance for rounding" (seed: u32, style: Style) {
  set_time_limit(120s)
  expect rivals.check_allowance(random_house(seed, style, min_fixtures_for_quick), seed) succeeds
}

// The first has a scalding spray of just half a liter, which the quick solver took for dry. In the
// second, its hottest spray was a little too cool. In the last, its swing was six noises out.
test "the allowance for rounding holds in the houses where the solvers have differed most" {
  set_time_limit(120s)
  (seed, style) = each((2262, Style.wild), (2430, Style.weak), (1324, Style.weak))
  expect rivals.check_allowance(random_house(seed, style, min_fixtures_for_quick), seed) succeeds
}

// One spray of 1.5 L/min scalds by the first solver, and just doesn't by the quick one.
test "the allowance for rounding holds where a weak spray is on the edge of scalding" {
  set_time_limit(120s)
  expect rivals.check_allowance(random_house(4161, :ordinary, 15), 4161) succeeds
}

test "a set that only just helps goes to the first solver" {
  set_time_limit(120s)
  home = large_house(min_fixtures_for_quick)
  real = outcome_after(home, [4], 100) else panic("this settles")
  for (points, is_close) in [(1.03, true), (5.03, false)] {
    today = Outcome { ..real, swing: real.swing / (1.0 - points / 100.0), scald_chance: 0.9 }
    expect (trusted_outcome_after(home, today, [4], 100) == real) == is_close
  }
}

test "the quick solver also finds that a pipe would make the shower cut out" {
  set_time_limit(120s)
  drips = List.filled_by(11, i => "fixture drip{i} cold=main height=0 flow=0.5 busy=1")
  home = house_file.parse("{attic_shower_text}\n{drips.join("\n")}")
  today = today_in(home)
  quick = trusted_outcome_after(home, today, [1], 100, :objection) else panic("this settles")
  expect objection(today, quick) == :drier and quick != outcome_after(home, [1], 100)
}

test "a large house with a thermostatic mixer gets just the first solver's figures" {
  set_time_limit(120s)
  home = thermostatic(large_house(min_fixtures_for_quick))
  expect trusted_outcome_after(home, today_in(home), [4], 100) == outcome_after(home, [4], 100)
}

test "with few passes, a replacement is unsettled just when the first solver says so" {
  set_time_limit(120s)
  expect_same_words(large_house(min_fixtures_for_quick), 4, each(3, 6, 12))
}

test "a pipe that changes nothing gives exactly today's figures" {
  set_time_limit(120s)
  home = large_house(min_fixtures_for_quick)
  today = today_in(home)
  expect home.pipes[2].name == "garden" and trusted_outcome_after(home, today, [2], 100) == today
}

test "figures on either side of a rule or a printed digit don't read alike" {
  expect read_alike(before, better, Outcome { ..better, swing: 3.00001 }, 500)
  (low, high) = each(
    (Outcome { ..better, scald_chance: 0.099999 }, Outcome { ..better, scald_chance: 0.100001 }),
    (Outcome { ..better, scald_chance: 0.050499 }, Outcome { ..better, scald_chance: 0.050501 }),
    (Outcome { ..better, scald_chance: 0.000999 }, Outcome { ..better, scald_chance: 0.001001 }),
    (Outcome { ..better, hottest: 45.0 }, Outcome { ..better, hottest: 45.1 }),
    (Outcome { ..better, swing: 3.00099 }, Outcome { ..better, swing: 3.00101 }),
    (Outcome { ..better, swing: 3.00199 }, Outcome { ..better, swing: 3.00201 }),
    (Outcome { ..better, swing: 3.99999 }, Outcome { ..better, swing: 4.00001 }),
  )

  expect not read_alike(before, low, high, 500)
}

// These swings are from a random house, in which the quick solver swapped the first two rows.
test "pipes that are nearly equal value are a close call" {
  found: List<Totals?> = [4.000211, 4.000123, 3.999943].map(swing => {
    Totals { flow: 19.2, hottest: 38.0, swing, noise: 4.0e-6 }
  })

  costs: List<Money> = [600, 350, 500]
  expect not has_own_place(before, found, costs, each(0, 1))
  expect has_own_place(before, found, costs, 2)
}
