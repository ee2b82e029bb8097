// Measures how often the budget search misses, against every set in drawn houses. It takes about
// forty minutes on four cores:
//
//     stet build slow/misses.stet -o tmp/misses && tmp/misses
//
// A *miss* is a recommendation that's a whole point or more short of the best set. The houses have
// two to four bathrooms, and about 93% of their pipes quoted. This is what it found:
//
//     Quotes     Houses  Highest budget  Budgets tried  Misses  Most points short
//     15 to 20      144  every pipe              8,334       1  1.9
//     21 and 22      16  every pipe              1,201       2  1.1
//     23 to 30       24  2,600 to 5,400            964       0  under 1
//
// Every other recommendation was as steady as the one that trying every set gives. Houses with over
// 30 quotes weren't measured. One with 19 that was tuned by hand was 7 points short.
import parallel
import /src/harm { gain, objection }
import /src/house { Budget, House, Money }
import /src/plan
import /src/ranking { Replacement }
import /src/replacement { Outcome, outcome_after }
import /src/steady { has_negligible_swing }
import /src/terms { Terms }
import /test/drawn
import /test/plain_estimate { estimate_after, likeliest }

// That's every set of 22 quotes. With more, budgets stop where this many are affordable.
const max_sets = 1 << 22

// Bit i stands for place i in the ranking.
data Mask { cost: Money, bits: Int }

// A harmless set that's steadier than all the cheaper ones.
data Record { cost: Money, gain: F64 }

// `different` counts the plans that aren't the one that trying every set gives. `missed` counts
// those that are a whole point short of the best set, and `worst` is the most that any was short.
pub data Score { budgets: Int = 0, different: Int = 0, missed: Int = 0, worst: F64 = 0.0 }

fn main() {
  for quotes in 15..=30 {
    houses = if quotes <= 20 { 24 } else if quotes <= 22 { 8 } else { 3 }
    fewest_bathrooms = if quotes <= 22 { 2 } else if quotes <= 26 { 3 } else { 4 }
    var score = Score {}, limits = List<Money>()
    for i in 0..houses {
      bathrooms = if 18 <= quotes <= 26 { fewest_bathrooms + i % 2 } else { fewest_bathrooms }
      limits.push(measure(drawn.house_with(1000 * quotes + i, bathrooms, quotes), edit score))
    }

    limits.sort()
    reach = "budgets up to between {limits[0]} and {limits[houses - 1]}"
    Console.print("{quotes} quotes, {houses} houses, {reach}: {score}")
    _ = Stdout.flush()
  }
}

// Tries each multiple of 250 that covers the named parts, and the exact cost of each record.
// Returns the highest budget.
pub fn measure(home: House, edit score: Score, named: [Size] = []) -> Money {
  today = outcome_after(home, [], 100) else panic("an ordinary house settles")
  if has_negligible_swing(today) { panic("an ordinary house swings") }
  ranked = ranking.rank(home, today, 100)
  (masks, limit) = cheapest_sets(ranked, named)
  records = records_among(home, today, ranked, masks)
  var amounts = records.map(record => record.cost) + [limit]
  for units in 25_000..limit.units by 25_000 { amounts.push(Money.units(units)) }
  amounts.retain(amount => amount >= masks[0].cost)

  for amount in amounts {
    var best = 0.0, expected = 0.0
    for record in records.filter(each => each.cost <= amount) {
      best = record.gain
      if best >= expected + 1.0 { expected = best }
    }

    budget = Budget.of(amount) else panic("that's in range")
    found = gain(
      today,
      plan.best_within(home, today, ranked, Terms { budget, named: copy named }, 100).plan.outcome,
    )
    score.budgets += 1

    // A large house's plan may come from the quick solver, whose last bits differ.
    if not found.is_near(expected, 0.01) { score.different += 1 }
    if best >= found + 1.0 { score.missed += 1 }
    score.worst = max(score.worst, best - found)
  }

  limit
}

// Every set that has the named parts and costs up to some limit, cheapest first, and that limit.
fn cheapest_sets(ranked: [Replacement], named: [Size]) -> (List<Mask>, Money) {
  var masks: List<Mask> = [Mask { cost: 0, bits: 0 }]
  var limit = Money.units(ranked.sum(each => each.cost.units))
  for place, each in ranked {
    masks += masks.map(mask => Mask { cost: mask.cost + each.cost, bits: mask.bits | (1 << place) })
    if named.has(each.part) { masks.retain(mask => (mask.bits >> place) == 1) }
    masks.sort_by_int(mask => mask.cost.units)
    if masks.size > max_sets { limit = min(limit, masks[max_sets].cost - 0.01) }
    masks.retain(mask => mask.cost <= limit)
  }

  (masks, limit)
}

// A set is solved in full, unless some of its combinations already rule it out.
fn records_among(
  home: House,
  today: Outcome,
  ranked: [Replacement],
  masks: [Mask],
) -> List<Record> {
  sizes = [16, 64, 256, 2048].filter(size => 4 * size <= (1 << home.fixtures.size))
  samples = sizes.map(size => likeliest(home, size))
  var records = List<Record>(), least_swing = today.swing
  for chunk in masks.chunks(2048) {
    outcomes = parallel.map(chunk, mask => {
      var pipes = List<Size>()
      for place, each in ranked {
        if ((mask.bits >> place) & 1) == 1 { pipes.push(each.part) }
      }

      for sample in samples {
        part = estimate_after(home, pipes, sample, 100) else continue
        if is_hopeless(today, part, least_swing) { return none }
      }

      outcome_after(home, pipes, 100)
    })

    for at, outcome in outcomes {
      after = outcome else continue
      if after.swing >= least_swing or objection(today, after) is not none { continue }
      least_swing = after.swing

      // Of two sets that cost the same, only the steadier counts.
      if records.last()?.cost == chunk[at].cost { _ = records.pop() }
      records.push(Record { cost: chunk[at].cost, gain: gain(today, after) })
    }
  }

  records
}

// The other combinations can only make these figures worse. The margins allow for rounding.
fn is_hopeless(today: Outcome, part: Outcome, least_swing: F64) -> Bool {
  part.swing > 1.001 * least_swing
    or objection(today, part) == :weaker
    or (part.can_scald and part.hottest > today.hottest + 0.1)
    or part.scald_chance > 1.01 * today.scald_chance
}
