// Measures how often the budget search misses when some parts are named, against every set that has
// them. It takes about five minutes on four cores:
//
//     stet build slow/named_misses.stet -o tmp/named_misses && tmp/named_misses
//
// It found no miss in 13,056 budgets, in 240 houses with 11 to 21 quotes besides the named ones.
import random
import /test/drawn
import /test/random_houses { quoted_in }
import /test/rivals
import ./misses { Score, measure }

// One to four parts are named at random, and there are this many quotes besides. One house in three
// has a quote for a mixer, and in half of those it's named.
fn measure_house(others: Int, index: Int, edit score: Score) {
  (seed, count, has_mixer) = (1000 * others + index, 1 + index % 4, index % 3 == 0)
  var rng = random.new(seed)
  pipe_count = others + count - Int(has_mixer)
  drawn_quotes = max(pipe_count, 17)
  bathrooms = if drawn_quotes <= 22 { 2 + index / 4 % 2 } else { 3 }
  var home =
    rivals.with_quotes(drawn.house_with(seed, bathrooms, drawn_quotes), pipe_count, edit rng)
  var named = rng.sample(quoted_in(home), count)
  if has_mixer { home = drawn.with_mixer_quote(home, seed) }
  if index % 6 == 0 { named[0] = home.mixer_part() }
  _ = measure(home, edit score, named)
}

fn main() {
  for others in 11..=21 {
    houses = if others <= 19 { 24 } else { 12 }
    var score = Score {}
    for index in 0..houses { measure_house(others, index, edit score) }
    Console.print("{others} other quotes, {houses} houses: {score}")
    _ = Stdout.flush()
  }
}
