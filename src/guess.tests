import random
import /test/plain_estimate { estimate_after, likeliest }
import /test/random_houses {
  Style, quoted_in, random_house, random_house_with_mixer_quote, random_thermostatic_house,
}
import /test/rivals
import ./helpers { today_in }
import ./known_houses { three_baths, two_baths }
import ./replacement { outcome_after }

fn random_guesses(home: House, count: Size, seed: Int) -> List<Guess> {
  quoted = quoted_in(home)
  var rng = random.new(seed)
  List.filled_by(count, _ => Guess.new(home, quoted.filter(_ => rng.chance(0.3))))
}

// For other modules' tests.
pub fn made_up(take pipes: PartSet, cost: Money, floor: Outcome, depth: u8) -> Guess {
  Guess { parts: pipes, cost, floor, depth }
}

fn all_of(guesses: [Guess]) -> List<Size> { List.filled_by(guesses.size, at => Size(at)) }

fn expect_hopeful_guesses(home: House, seed: Int) {
  today = outcome_after(home, [], 100) else return
  var guesser = Guesser.new(home, today), guesses = random_guesses(home, lane_count + 2, seed)
  outcomes = guesses.map(guess => outcome_after(home, guess.parts, 100))
  for _ in 0..guesser.sample.max_depth() {
    guesser.deepen(edit guesses, all_of(guesses))
    for at, guess in guesses {
      real = outcomes[at] else continue
      expect guess.floor.swing <= real.swing and guess.floor.hottest <= real.hottest
      expect guess.floor.flow == real.flow and 0.999 * guess.floor.scald_chance <= real.scald_chance
      expect 0.999 * guess.floor.dry_chance <= real.dry_chance
      expect guess.might_help(today) or objection(today, real) is not none
    }
  }
}

test "a set is never better than its guess, at any depth" (seed: u32, style: Style, size: u8) {
  set_time_limit(120s)
  expect_hopeful_guesses(random_house(seed, style, size % 10), seed)
}

test "a set is never better than its guess, with a thermostatic mixer fitted" (
  seed: u32,
  style: Style,
  size: u8,
) {
  set_time_limit(120s)
  expect_hopeful_guesses(random_thermostatic_house(seed, style, size % 10), seed)
}

test "a set is never better than its guess, with a new mixer quoted" (
  seed: u32,
  style: Style,
  size: u8,
) {
  set_time_limit(120s)
  expect_hopeful_guesses(random_house_with_mixer_quote(seed, style, size % 10), seed)
}

test "a set is never better than its guess, in a large house" (seed: u32, style: Style, size: u8) {
  set_time_limit(120s)
  expect rivals.check_guesses(random_house(seed, style, 10 + size % 6), seed) succeeds
}

test "a full guess is what the plain estimate gives" {
  home = three_baths()
  var guesser = Guesser.new(home, today_in(home)), guesses = random_guesses(home, 5, 1)
  while not guesser.is_full(guesses[0]) { guesser.deepen(edit guesses, all_of(guesses)) }
  for guess in guesses {
    plain = estimate_after(home, guess.parts, likeliest(home, 512), 100) else panic("this settles")
    expect (guess.floor.swing + guesser.margin).is_near(plain.swing, 0.001)
    expect guess.floor.scald_chance.is_near(plain.scald_chance, 0.0001)
    expect plain.hottest - guess.floor.hottest <= 0.1 and guesser.margin < 0.01
  }
}

// The cheapest `head_start` of 150 guesses are sharpened first, as in the search's earlier rounds.
// Returns how many were made full.
fn expect_every_leader_full(home: House, head_start: Size) -> Int {
  today = today_in(home)
  var guesser = Guesser.new(home, today), guesses = random_guesses(home, 150, 2)
  guesses.sort_by_int(guess => guess.cost.units)
  var full = copy guesses
  while not guesser.is_full(full[0]) { guesser.deepen(edit full, all_of(full)) }

  guesser.sharpen(edit guesses[..head_start], guess => guess.might_help(today))
  guesser.sharpen(edit guesses, guess => guess.might_help(today))
  for at, guess in full {
    steadier = full[..at].filter(cheaper => cheaper.floor.swing < guess.floor.swing + 0.001)
    leads = steadier.is_empty()
      or (guess.might_help(today) and not steadier.any(cheaper => cheaper.might_help(today)))
    expect not leads or guesser.is_full(guesses[at])
  }

  guesses.count(guess => guesser.is_full(guess))
}

test "sharpening makes every leader full, and leaves most other guesses shallow" {
  set_time_limit(120s)
  expect expect_every_leader_full(two_baths(), 0) < 75
}

test "sharpening makes every leader full however little of the time a full guess covers" {
  set_time_limit(120s)
  var home = three_baths()
  busy = each(0.2, 0.3, 0.4, 0.5, 0.7, 0.9)
  for edit fixture in home.fixtures { fixture.busy = busy }
  _ = expect_every_leader_full(home, 5)
}
