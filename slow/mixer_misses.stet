// Measures how often the budget search misses when one of the quotes is for a mixer, rated at 8 to
// 30 L/min. It takes about ten minutes on four cores:
//
//     stet build slow/mixer_misses.stet -o tmp/mixer_misses && tmp/mixer_misses
//
// This is what it found, counting the mixer among the quotes, with budgets up to every part:
//
//     Quotes     Houses  Budgets tried  Misses  Most points short
//     11 to 20      240         15,545       1  1.05
//     21 and 22      16          1,353       0  under 1
//
// Three more recommendations weren't the one that trying every set gives, but were within a point
// of the best. A mixer in a house with busy fixtures wasn't measured.
import random
import /src/house { House }
import /test/drawn
import /test/random_houses { thermostatic }
import /test/rivals
import ./misses { Score, measure }

// It has this many quotes, counting the mixer's. One in four is thermostatic already, and one in
// four can't scald, so that its new mixer gets no allowances.
fn house_for(quotes: Int, index: Int) -> House {
  seed = 1000 * quotes + index
  var rng = random.new(seed)
  drawn_quotes = max(quotes - 1, 15 + 2 * (index / 4 % 2))
  var home =
    drawn.house_with(seed, if drawn_quotes < 17 { 2 } else { 2 + index / 4 % 2 }, drawn_quotes)
  home = drawn.with_mixer_quote(rivals.with_quotes(home, quotes - 1, edit rng), seed)
  if index % 4 == 2 { home.shower.scald_temperature = 70.0 }
  if index % 4 == 3 { thermostatic(home) } else { home }
}

fn main() {
  for quotes in 11..=22 {
    houses = if quotes <= 20 { 24 } else { 8 }
    var score = Score {}
    for index in 0..houses { _ = measure(house_for(quotes, index), edit score) }
    Console.print("{quotes} quotes, {houses} houses: {score}")
    _ = Stdout.flush()
  }
}
