// Checks plans, guesses and the allowance for rounding in many houses that are large enough for the
// quick solver to judge the replacements. It takes about three minutes on four cores:
//
//     stet build slow/large_plans.stet -o tmp/large_plans && tmp/large_plans
import random
import /src/house { Budget, Money }
import /test/drawn
import /test/random_houses { Style, random_house, random_house_with_mixer_quote }
import /test/rivals { check_allowance, check_guesses, check_plan, with_quotes }

fn main() {
  var from_quick = 0
  for seed in 0..120 {
    Log.line("plans, seed {seed}")
    var rng = random.new(seed)
    home = if seed % 2 == 0 {
      drawn.house_with(seed, 4, 24)
    } else {
      random_house(seed, :ordinary, 14)
    }

    budget = Budget.of(Money.units(100 * rng.between(800, 4000))) else panic("that's in range")
    for quotes in [10, 30] {
      from_quick += Int(check_plan(with_quotes(home, quotes, edit rng), budget))
    }

    quoted = drawn.with_mixer_quote(with_quotes(home, [9, 10, 30][seed % 3], edit rng), seed)
    _ = check_plan(quoted, budget)
  }

  if from_quick < 80 { panic("only {from_quick} plans came from the quick solver") }
  for seed in 0..1500 {
    Log.line("guesses, seed {seed}")
    fixture_count = if seed % 50 == 0 { 20 } else { 10 + seed % 8 }
    check_guesses(random_house(seed, Style.all[seed % 3], fixture_count), seed)
    check_guesses(random_house_with_mixer_quote(seed, Style.all[seed % 3], fixture_count), seed)
  }

  for seed in 0..9000 {
    Log.line("allowance, seed {seed}")
    check_allowance(random_house(seed, Style.all[seed % 3], 14 + seed % 2), seed)
  }

  Console.print("All passed, and {from_quick} of 240 plans came from the quick solver.")
}
