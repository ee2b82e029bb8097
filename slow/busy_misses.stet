// Measures the search against every affordable set, in houses whose fixtures run much of the time.
// It takes about three minutes on four cores:
//
//     stet build slow/busy_misses.stet -o tmp/busy_misses && tmp/busy_misses
//
// With twelve quotes and every `busy` at 20 to 90, it found 4 misses in 1,152 budgets, and none
// over 3 points. With two more quotes whose pipes are named, it found 2 in as many.
import parallel
import random
import /src/harm { gain, objection }
import /src/house { Budget, House, Money }
import /src/plan
import /src/ranking { rank }
import /src/replacement { cost_of, outcome_after }
import /src/sets
import /src/steady { has_negligible_swing }
import /src/terms { Terms }
import /test/drawn
import /test/random_houses { quoted_in }
import /test/rivals

const budgets: List<Budget> = [500, 1000, 1500, 2000, 2500, 3000, 3500, 4000]

// It has up to 13 fixtures.
fn busy_house(seed: Int, busy: F64, quotes: Size) -> House {
  var rng = random.new(seed)
  var home = rivals.with_quotes(drawn.house_with(seed, 3 + seed % 2, 22), quotes, edit rng)
  home.fixtures = rng.sample(home.fixtures, min(home.fixtures.size, 11 + seed % 3))
  for edit fixture in home.fixtures { fixture.busy = busy }
  home
}

// For each budget, how many points the plan is short of the best set that has the named parts. What
// they cost is added to the budget.
fn shortfalls(home: House, named: [Size]) -> List<F64> {
  today = outcome_after(home, [], 100) else panic("an ordinary house settles")
  if has_negligible_swing(today) { return [] }
  ranked = rank(home, today, 100)
  extra = cost_of(home, named)
  all = sets.subsets(ranked.map(each => each.part), named)
    .filter(set => cost_of(home, set) <= extra + 4000)
  offers: List<(Money, F64)> = parallel.map(all, set => {
    after = outcome_after(home, set, 100) else panic("an ordinary house settles")
    (cost_of(home, set), if objection(today, after) is none { gain(today, after) } else { 0.0 })
  })

  budgets.map(spare => {
    budget = Budget.of(spare + extra) else panic("that's in range")
    best = offers.filter(offer => offer.0 <= budget).map(offer => offer.1).max() else 0.0
    best - gain(
      today,
      plan.best_within(home, today, ranked, Terms { budget, named: copy named }, 100).plan.outcome,
    )
  })
}

// Each house has twelve quotes, besides those for the parts that are named.
fn measure(percent: Int, named_count: Size) {
  var all = List<F64>()
  for seed in 0..24 {
    var rng = random.new(seed)
    home = busy_house(seed, F64(percent) / 100.0, 12 + named_count)
    all += shortfalls(home, rng.sample(quoted_in(home), named_count))
  }

  (misses, most) = (all.count(short => short >= 1.0), all.max() else 0.0)
  label = "busy={percent}, {named_count} named"
  Console.print("{label}: {misses} misses in {all.size}, at most {most.round_to(1)} points")
  _ = Stdout.flush()
  if most > 3.0 {
    panic("README.md says that no plan here is over 3 points short")
  }
}

fn main() {
  for named_count in [0, 2] {
    for percent in [20, 30, 40, 50, 70, 90] { measure(percent, named_count) }
  }
}
