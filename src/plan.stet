// Chooses a set of replacements within a budget.
//
// Gains don't add up, since one narrow pipe can hide another, and a hot pipe may do harm until a
// cold one is wide too. So each set is solved as a whole, however badly its parts do.
import parallel
import ./house { Budget, House, Money }
import ./replacement { Outcome, Replacement, bill, gain, objection, quick_outcome_after }
import ./scout
import ./sets { PipeSet }
import ./solver { Passes }

// With up to this many quotes, every affordable set is solved.
const max_exhaustive = 10

pub data Plan { pipes: PipeSet, cost: Money, outcome: Outcome }

// The plan is empty if nothing that's affordable is worth doing.
pub fn best_within(
  home: House,
  today: Outcome,
  ranked: [Replacement],
  budget: Budget,
  max_passes: Passes,
) -> Plan {
  proved require every each in ranked {
    identical(each.outcome, quick_outcome_after(home, today, [each.pipe], max_passes))
  }

  // The quotes for the plan's pipes add up to what it says, and that's within the budget.
  claim bill(home, result.pipes) == result.cost.units and result.cost <= budget

  // Nobody pays to make their shower worse.
  claim result.pipes.is_empty() or is_improvement(today, result.outcome)

  // Those figures come from solving every combination, and not from an estimate.
  claim result.pipes.is_empty()
    or identical(quick_outcome_after(home, today, result.pipes, max_passes), result.outcome)

  // No rival that's affordable and harmless is a whole point steadier.
  claim every rival: PipeSet {
    if is_rival(rival, result.pipes, ranked.map(each => each.pipe)) {
      if appraise(home, today, ranked, rival, budget, max_passes) is some(plan) {
        not is_point_steadier(today, plan.outcome, result.outcome)
      }
    }
  }

  quoted = ranked.map(each => each.pipe)
  var fresh = if quoted.size <= max_exhaustive {
    sets.subsets(quoted)
  } else {
    scout.promising_sets(home, today, ranked, budget, max_passes)
  }

  var tried = Map<PipeSet, Plan?>()
  loop {
    invariant every pipes, attempt in tried {
      identical(attempt, appraise(home, today, ranked, pipes, budget, max_passes))
    }

    invariant every pipes: PipeSet {
      if quoted.size <= 10 and sets.is_subset(pipes, quoted) {
        tried.has(pipes) or fresh.has(pipes)
      }
    }

    attempts =
      parallel.map(fresh, pipes => appraise(home, today, ranked, pipes, budget, max_passes))
    spec before = tried
    for at, pipes in fresh {
      invariant every key, attempt in tried {
        identical(attempt, appraise(home, today, ranked, key, budget, max_passes))
      }

      invariant every key: PipeSet {
        if before.has(key) or fresh[..at].has(key) { tried.has(key) }
      }

      tried[pipes] = attempts[at]
    }

    // A plan stands once every set that's one pipe away from it has been tried too.
    best = worth_its_cost(today, tried.filter_map((_, attempt) => attempt))
    fresh = sets.neighbors(quoted, best.pipes).filter(pipes => not tried.has(pipes))
    if fresh.is_empty() {
      prove every rival: PipeSet {
        if is_rival(rival, best.pipes, quoted) { tried.has(rival) }
      }

      prove every _, attempt in tried {
        if attempt is some(plan) { not is_point_steadier(today, plan.outcome, best.outcome) }
      }

      prove every _, attempt in tried {
        if attempt is some(plan) {
          identical(quick_outcome_after(home, today, plan.pipes, max_passes), plan.outcome)
        }
      }

      return best
    }
  }
}

// With up to ten quotes, every set is a rival. With more, those that are one pipe away are.
spec fn is_rival(other: [Size], chosen: [Size], quoted: [Size]) -> Bool {
  (quoted.size <= 10 and sets.is_subset(other, quoted)) or sets.is_neighbor(other, chosen, quoted)
}

spec fn is_improvement(today: Outcome, after: Outcome) -> Bool {
  after.swing < today.swing
    and after.flow >= today.flow
    and after.scald_chance <= today.scald_chance
    and (after.hottest <= today.hottest or not after.can_scald)
}

// Solves a set for every combination. Returns none unless it's affordable, helps and does no harm.
fn appraise(
  home: House,
  today: Outcome,
  ranked: [Replacement],
  pipes: PipeSet,
  budget: Budget,
  max_passes: Passes,
) -> Plan? {
  proved require every each in ranked {
    identical(each.outcome, quick_outcome_after(home, today, [each.pipe], max_passes))
  }

  claim if result is some(plan) {
    identical(quick_outcome_after(home, today, plan.pipes, max_passes), plan.outcome)
  }

  // Nothing is passed over for any other reason.
  claim if not pipes.is_empty() and bill(home, pipes) <= budget.units {
    if quick_outcome_after(home, today, pipes, max_passes) is some(after)
        and objection(today, after) is none {
      result is some(plan) and identical(plan.outcome, after)
    }
  }

  cost = replacement.cost_of(home, pipes)
  if pipes.is_empty() or cost > budget { return none }

  // The ranking has solved each pipe by itself.
  outcome = try if ranked.first_where(each => pipes == [each.pipe]) is some(single) {
    single.outcome
  } else {
    quick_outcome_after(home, today, pipes, max_passes)
  }

  if objection(today, outcome) is not none { return none }
  Plan { pipes, cost, outcome }
}

// Starts from doing nothing, and moves on to a dearer plan only if that gains a whole percent more.
// So nobody opens a wall for a sliver.
fn worth_its_cost(today: Outcome, plans: [Plan]) -> Plan {
  claim (result.pipes.is_empty() and result.cost == 0)
    or any plan in plans { identical(plan, result) }
  claim every plan in plans { not is_point_steadier(today, plan.outcome, result.outcome) }

  var best = Plan { pipes: [], cost: 0, outcome: today }
  by_cost = plans.sorted_by(each => (each.cost, each.outcome.swing))
  for at, plan in by_cost {
    invariant every cheaper in by_cost[..at] {
      not is_point_steadier(today, cheaper.outcome, best.outcome)
    }

    if is_point_steadier(today, plan.outcome, best.outcome) { best = plan }
  }

  best
}

// The first test only matters for a gain that's infinite.
fn is_point_steadier(today: Outcome, one: Outcome, other: Outcome) -> Bool {
  gain(today, one) > gain(today, other) and gain(today, one) >= gain(today, other) + 1.0
}
