// Chooses a set of replacements within a budget.
//
// Gains don't add up, since one narrow pipe can hide another, and a hot pipe may do harm until a
// cold one is wide too. So each set is solved as a whole, and none is ruled out by how its parts
// do.
import parallel
import ./house { Budget, House, Money }
import ./replacement { Outcome, Replacement, gain, objection, outcome_after }
import ./scout
import ./sets { PipeSet }
import ./solver { Passes }

// With up to this many quotes, every affordable set is solved.
const max_exhaustive = 10

pub data Plan { pipes: PipeSet, cost: Money, outcome: Outcome }

// The plan is empty if nothing that's affordable is worth doing.
pub fn best_within(
  home: House,
  today: Outcome,
  ranked: [Replacement],
  budget: Budget,
  max_passes: Passes,
) -> Plan {
  // The quotes for the plan's pipes add up to what it says, and that's within the budget.
  claim bill(home, result.pipes) == result.cost.units and result.cost <= budget

  // Nobody pays to make their shower worse.
  claim result.pipes.is_empty() or is_improvement(today, result.outcome)

  quoted = ranked.map(each => each.pipe)
  var fresh = if quoted.size <= max_exhaustive {
    sets.subsets(quoted)
  } else {
    scout.promising_sets(home, today, ranked, budget, max_passes)
  }

  var tried = Set<PipeSet>(), helpful = List<Plan>()
  loop {
    tried.extend(fresh)
    attempts =
      parallel.map(fresh, pipes => appraise(home, today, ranked, pipes, budget, max_passes))
    for attempt in attempts {
      if attempt is some(plan) { helpful.push(plan) }
    }

    // A plan stands once every set that's one pipe away from it has been tried too.
    best = worth_its_cost(today, helpful)
    fresh = sets.neighbors(quoted, best.pipes).filter(pipes => not tried.has(pipes))
    if fresh.is_empty() { return best }
  }
}

// The total of the quotes for these pipes, in hundredths.
spec fn bill(home: House, pipes: [Size]) -> Int {
  pipes.sum(pipe => home.pipes.get(pipe)?.quote?.cost.units else 0)
}

spec fn is_improvement(today: Outcome, after: Outcome) -> Bool {
  after.swing < today.swing
    and after.flow >= today.flow
    and after.scald_chance <= today.scald_chance
    and (after.hottest <= today.hottest or not after.can_scald)
}

// Solves a set for every combination. Returns none unless it's affordable, helps and does no harm.
fn appraise(
  home: House,
  today: Outcome,
  ranked: [Replacement],
  pipes: PipeSet,
  budget: Budget,
  max_passes: Passes,
) -> Plan? {
  cost = replacement.cost_of(home, pipes)
  if pipes.is_empty() or cost > budget { return none }

  // The ranking has solved each pipe by itself.
  outcome = try if ranked.first_where(each => pipes == [each.pipe]) is some(single) {
    single.outcome
  } else {
    outcome_after(home, pipes, max_passes)
  }

  if objection(today, outcome) is not none { return none }
  Plan { pipes, cost, outcome }
}

// Starts from doing nothing, and moves on to a dearer plan only if that gains a whole percent more.
// So nobody opens a wall for a sliver.
fn worth_its_cost(today: Outcome, plans: [Plan]) -> Plan {
  var best = Plan { pipes: [], cost: 0, outcome: today }
  for plan in plans.sorted_by(each => (each.cost, each.outcome.swing)) {
    if gain(today, plan.outcome) >= gain(today, best.outcome) + 1.0 { best = plan }
  }

  best
}
