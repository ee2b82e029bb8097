// Chooses a set of replacements within a budget.
//
// Gains don't add up, since one narrow pipe can hide another, so each set is solved as a whole. The
// search tries adding each pipe in turn to every set that it has so far. That doubles their number,
// so when there are many, it keeps just those that are steadier than all the cheaper ones.
import parallel
import ./house { Budget, House, Money }
import ./replacement { Outcome, Replacement, gain, objection, outcome_after }
import ./solver { Passes }

const max_unpruned = 64

pub data Plan { pipes: List<Size>, cost: Money, outcome: Outcome }

// The plan is empty if nothing that's affordable is worth doing.
pub fn best_within(
  home: House,
  today: Outcome,
  ranked: [Replacement],
  budget: Budget,
  max_passes: Passes,
) -> Plan {
  require every each in ranked { is_quoted(home, each.pipe, each.cost) }

  // The quotes for the plan's pipes add up to what it says, and that's within the budget.
  claim bill(home, result.pipes) == result.cost.units and result.cost <= budget

  // Nobody pays to make their shower worse.
  claim result.pipes.is_empty() or is_improvement(today, result.outcome)

  var plans: List<Plan> = [Plan { pipes: [], cost: 0, outcome: today }]
  for next in ranked {
    invariant every plan in plans {
      bill(home, plan.pipes) == plan.cost.units and plan.cost <= budget
    }

    if plans.size > max_unpruned {
      // A set that does harm may stop doing it with one more pipe, so the best of those stay too.
      plans = worth_their_cost(today, plans.filter(plan => is_advisable(today, plan)))
        + worth_their_cost(today, plans.filter(plan => not is_advisable(today, plan)))
    }

    extended = parallel.map(plans, base => extend(home, base, next, budget, max_passes))
    for attempt in extended {
      if attempt is some(plan) { plans.push(plan) }
    }
  }

  finalists = worth_their_cost(today, plans.filter(plan => is_advisable(today, plan)))
  finalists.last() else panic("doing nothing is always advisable")
}

// The total of the quotes for these pipes, in hundredths.
spec fn bill(home: House, pipes: [Size]) -> Int {
  pipes.sum(pipe => home.pipes.get(pipe)?.quote?.cost.units else 0)
}

spec fn is_improvement(today: Outcome, after: Outcome) -> Bool {
  after.swing < today.swing
    and after.flow >= today.flow
    and after.scald_chance <= today.scald_chance
    and (after.hottest <= today.hottest or not after.can_scald)
}

fn is_quoted(home: House, pipe: Size, cost: Money) -> Bool {
  pipe < home.pipes.size and home.pipes[pipe].quote is some(quote) and quote.cost == cost
}

fn is_advisable(today: Outcome, plan: Plan) -> Bool {
  plan.pipes.is_empty() or objection(today, plan.outcome) is none
}

// Returns none if the larger set costs too much, or its outcome isn't known.
fn extend(home: House, base: Plan, next: Replacement, budget: Budget, max_passes: Passes) -> Plan? {
  cost = base.cost + next.cost
  if cost > budget { return none }
  pipes = base.pipes + [next.pipe]
  if base.pipes.is_empty() { return Plan { pipes, cost, outcome: try next.outcome } }
  Plan { pipes, cost, outcome: try outcome_after(home, pipes, max_passes) }
}

// Keeps the plans that gain a whole percent more than any cheaper one that's kept, cheapest first.
// So nobody opens a wall for a sliver, and few plans remain.
fn worth_their_cost(today: Outcome, plans: [Plan]) -> List<Plan> {
  claim every plan in result {
    any given in plans { identical(plan, given) }
  }

  var kept = List<Plan>()
  for plan in plans.sorted_by(each => (each.cost, each.outcome.swing)) {
    if kept.last() is some(cheaper) {
      if gain(today, plan.outcome) < gain(today, cheaper.outcome) + 1.0 { continue }
    }

    kept.push(plan)
  }

  kept
}
