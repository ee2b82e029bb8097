import random
import /test/random_houses { Style, quoted_in, random_house, random_house_with_mixer_quote }
import ./harm { objection }
import ./helpers { today_in }
import ./known_houses { large_house }
import ./replacement { outcome_after }
import ./trust { trusted_outcome_after }

fn random_sets(home: House, count: Size, seed: Int) -> List<PartSet> {
  var rng = random.new(seed)
  List.filled_by(count, _ => quoted_in(home).filter(_ => rng.chance(0.3)))
}

// Puts the scald limit this far above the hottest that the shower gets today.
fn with_limit_above(take home: House, degrees: F64) -> House {
  today = outcome_after(home, [], 100) else return home
  home.shower.scald_temperature =
    max(F64(today.hottest.units) / 10.0 + degrees, home.shower.temperature + 1.0)
  home
}

// The screen learns all that it can, from the very sets that it's then asked about. Returns how
// many it rules out.
fn expect_only_real_harm(home: House, seed: Int) -> Int {
  today = outcome_after(home, [], 100) else return 0
  sets = random_sets(home, lane_count + 2, seed)
  var screen = Screen.new(home, today, 100)
  for parts in sets[..4] { screen.learn_hottest(parts) }
  for _ in 0..2 {
    screen.more_often += sets
    screen.learn_scalds()
  }

  ruled_out = sets.filter(parts => screen.finds_harm(parts, () => sets))
  for parts in ruled_out {
    after = outcome_after(home, parts, 100) else continue
    expect after.scald_chance > today.scald_chance
      or (after.can_scald and after.hottest > today.hottest)
  }

  ruled_out.size
}

test "a set that's screened out really scalds hotter or more often" {
  set_time_limit(120s)
  style = each(Style.all)
  var ruled_out = 0
  for seed in 0..200 {
    home = if seed % 4 == 0 {
      random_house_with_mixer_quote(seed, style, 2 + seed % 7)
    } else {
      random_house(seed, style, 2 + seed % 7)
    }

    ruled_out += expect_only_real_harm(home, seed)
    ruled_out += expect_only_real_harm(with_limit_above(home, [0.1, 0.0, -1.0][seed % 3]), seed)
  }

  expect ruled_out > 100
}

test "a set that changes nothing isn't screened out by rounding" {
  var home = large_house(10)
  home.fixtures[0].busy = each(0.0, 0.04, 1.0)
  today = today_in(home)
  var screen = Screen.new(home, today, 100)
  screen.learn_hottest([])
  screen.more_often = List.filled(4 * more_often_per_lesson, [])
  screen.learn_scalds()
  expect screen.scalds.sum(scald => scald.chance).is_near(today.scald_chance, 1.0e-3)
  expect not screen.finds_harm([], () => [])
}

// Goes through some sets as the search does. Returns how many scald hotter or more often, and how
// many of those had to be solved.
fn harmful_and_solved(home: House) -> (Int, Int) {
  today = today_in(home)
  sets = random_sets(home, 300, 1)
  var screen = Screen.new(home, today, 100), harmful = 0, solved = 0
  for at, parts in sets {
    is_screened_out = screen.finds_harm(parts, () => sets[at..])
    after = trusted_outcome_after(home, today, parts, 100, :objection) else panic("this settles")
    if objection(today, after) is some(reason) and reason is :hotter | :more_often {
      harmful += 1
      if not is_screened_out {
        solved += 1
        screen.note(parts, reason)
      }
    } else {
      expect not is_screened_out
    }
  }

  (harmful, solved)
}

test "once a few harmful sets have been solved, most of the rest are spared" {
  set_time_limit(120s)
  var home = large_house(14)
  if each(false, true) {
    home.supply.pressure = 1.5
    for edit pipe in home.pipes {
      if not pipe.is_hot and pipe.bore < 20.0 { pipe.bore = 20.0 }
    }

    home = with_limit_above(home, 0.1)
  }

  (harmful, solved) = harmful_and_solved(home)
  expect harmful > 100 and 3 * solved < harmful
}
