import ./guess { made_up }
import ./helpers { today_in }
import ./house { Money }
import ./known_houses { two_baths }
import ./ranking { rank }
import ./replacement { outcome_after }
import ./terms { Terms }

const today = Outcome { flow: 7.0, hottest: 50.0, scald_chance: 0.1, can_scald: true, swing: 4.0 }

fn swinging(swing: F64) -> Outcome { Outcome { ..today, swing } }

// Guess i is of pipe i by itself, and they're in order of cost.
fn guesses_of(estimates: [Outcome]) -> List<Guess> {
  List.filled_by(estimates.size, i => made_up([i], Money.units(i), estimates[i], 1))
}

// The leaders, if each set turns out to have these figures.
fn harmless_among(guesses: [Guess], real: [Outcome]) -> List<PartSet> {
  var race = Race.new(today, 0.0)
  for at, guess in guesses {
    if not race.is_open_to(guess) { continue }
    var tried = copy guess
    tried.record(presumption(today, real[at]))
    race.enter(tried)
  }

  race.leaders
}

test "harm that the estimate missed doesn't hide a dearer set" {
  guesses = guesses_of([swinging(1.0), swinging(2.0), swinging(3.0)])
  real = [Outcome { ..swinging(1.0), hottest: 55.0 }, swinging(2.0), swinging(3.0)]
  expect harmless_among(guesses, real) == [[1]]
  expect leaders(guesses) == [[0]]
}

test "a slightly hopeful estimate doesn't hide a set that's really steadier" {
  guesses = guesses_of([swinging(1.97), swinging(1.98)])
  real = [swinging(2.0), swinging(1.99)]
  expect harmless_among(guesses, real) == [[0], [1]]
}

test "the harmless leaders get steadier, and the last is within a point of the best set" {
  (home, terms) = (two_baths(), Terms { budget: 3000 })
  now = today_in(home)
  var guesser = Guesser.new(home, now), examiner = Examiner.new(home, now, terms, 100)
  route = core_parts(home, now, rank(home, now, 100)).filter(part => home.shower_route().has(part))
  var guesses = sets.subsets(route[..7]).map(parts => Guess.new(home, parts))
  guesses.retain(guess => guess.cost <= terms.budget)
  guesses.sort_by_int(guess => guess.cost.units)

  var least_swing = now.swing
  for leader in harmless_leaders(edit guesses, none, edit guesser, edit examiner) {
    real = outcome_after(home, leader, 100) else panic("this settles")
    expect objection(now, real) is none and real.swing < least_swing
    least_swing = real.swing
  }

  for guess in guesses {
    real = outcome_after(home, guess.parts, 100) else panic("this settles")
    expect objection(now, real) is not none or real.swing > least_swing - 0.01 * now.swing
  }
}

test "a set that scalds just as often as today isn't lost to rounding" {
  guesses = guesses_of([
    Outcome { ..swinging(2.0), scald_chance: 0.1 + 1.0e-15 },
    Outcome { ..swinging(2.0), scald_chance: 0.101 },
  ])

  expect guesses[0].might_help(today) and not guesses[1].might_help(today)
}

test "a set is presumed harmless only if what its guess leaves out could hardly matter" {
  home = two_baths()
  (at_limit, left_out) = (
    Outcome { ..today, hottest: 60.0 },
    LeftOut { chance: 0.01, scald_chance: 0.005, swing_factor: 1.0625 },
  )

  safer = Outcome { ..swinging(2.0), scald_chance: 0.05 }
  expect presume(home, at_limit, safer, left_out)?.swing == 2.125
  expect presume(home, today, safer, left_out) is none
  expect presume(home, at_limit, Outcome { ..safer, scald_chance: 0.0945 }, left_out) is none
  expect presume(home, at_limit, safer, LeftOut { ..left_out, swing_factor: 2.0 }) is none
  expect presume(home, at_limit, Outcome { ..safer, dry_chance: 0.0009 }, left_out) is none
}

test "a set that only seems steadier for what its guess leaves out needn't be solved" {
  left_out = LeftOut { chance: 0.01, scald_chance: 0.005, swing_factor: 1.0625 }
  expect presume(two_baths(), today, swinging(3.76), left_out) is some(likely)
    and objection(today, likely) is not none
}

test "the core has every pipe that carries the shower's water" {
  home = two_baths()
  now = today_in(home)
  core = core_parts(home, now, rank(home, now, 100))
  route = home.route_to(home.shower.cold) + home.route_to(home.shower.hot)
  expect core.size == core_size and route.all(pipe => core.has(pipe))
}
