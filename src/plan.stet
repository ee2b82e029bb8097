// Chooses a set of replacements within a budget.
//
// Gains don't add up, since one narrow pipe can hide another, so each set is solved as a whole. And
// there are too many sets to solve them all. So the search keeps a shortlist of sets that are each
// steadier than all the cheaper ones, and tries adding each pipe in turn to every set on it.
import parallel
import ./house { Budget, House, Money }
import ./replacement { Outcome, Replacement, gain, objection, outcome_after }
import ./solver { Passes }

pub data Plan { pipes: List<Size>, cost: Money, outcome: Outcome }

// The plan is empty if nothing that's affordable is worth doing.
pub fn best_within(
  home: House,
  today: Outcome,
  ranked: [Replacement],
  budget: Budget,
  max_passes: Passes,
) -> Plan {
  var shortlist: List<Plan> = [Plan { pipes: [], cost: 0, outcome: today }]
  for next in ranked {
    extended = parallel.map(shortlist, base => extend(home, today, base, next, budget, max_passes))
    for attempt in extended {
      if attempt is some(plan) { shortlist.push(plan) }
    }

    shortlist = worth_their_cost(today, shortlist)
  }

  shortlist[shortlist.size - 1]
}

// Returns none if the larger set costs too much, or isn't worth doing.
fn extend(
  home: House,
  today: Outcome,
  base: Plan,
  next: Replacement,
  budget: Budget,
  max_passes: Passes,
) -> Plan? {
  cost = base.cost + next.cost
  if cost > budget { return none }
  pipes = base.pipes + [next.pipe]
  outcome = try if base.pipes.is_empty() {
    next.outcome
  } else {
    outcome_after(home, pipes, max_passes)
  }

  if objection(today, outcome) is not none { return none }
  Plan { pipes, cost, outcome }
}

// Keeps the plans that gain a whole percent more than any cheaper one that's kept, from the
// cheapest up. So nobody opens a wall for a sliver, and the shortlist never has more than 101
// plans.
fn worth_their_cost(today: Outcome, plans: [Plan]) -> List<Plan> {
  var kept = List<Plan>()
  for plan in plans.sorted_by(each => (each.cost, each.outcome.swing)) {
    if kept.last() is some(cheaper) {
      if gain(today, plan.outcome) < gain(today, cheaper.outcome) + 1.0 { continue }
    }

    kept.push(plan)
  }

  kept
}
