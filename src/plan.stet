// Chooses a set of replacements within a budget.
//
// Gains don't add up, since one narrow pipe can hide another, and a hot pipe may do harm until a
// cold one is wide too. So each set is judged as a whole, however badly its parts do.
import parallel
import ./guess { Guess, Guesser }
import ./house { Budget, House, Money }
import ./replacement {
  Outcome, Replacement, bill, cost_of, has_each_quote_once, is_improvement, objection,
  quick_outcome_after,
}
import ./scout
import ./sets { PipeSet }
import ./shortlist { Shortlist }
import ./solver { Passes }

// With up to this many quotes, every affordable set is listed.
const max_exhaustive = 10

pub data Plan { pipes: PipeSet, cost: Money, outcome: Outcome }

// The plan is empty if nothing that's affordable is worth doing.
pub fn best_within(
  home: House,
  today: Outcome,
  ranked: [Replacement],
  budget: Budget,
  max_passes: Passes,
) -> Plan {
  proved require has_each_quote_once(home, ranked)

  // The quotes for the plan's pipes add up to what it says, and that's within the budget.
  claim bill(home, result.pipes) == result.cost.units and result.cost <= budget

  // Nobody pays to make their shower worse.
  claim result.pipes.is_empty() or is_improvement(today, result.outcome)

  // Those figures come from solving every combination, and not from an estimate.
  claim result.pipes.is_empty()
    or identical(quick_outcome_after(home, today, result.pipes, max_passes), result.outcome)

  quoted = ranked.map(each => each.pipe)
  var guesser = Guesser.new(home, today), shortlist = Shortlist.new(today)
  var fresh = if quoted.size <= max_exhaustive {
    affordable(home, sets.subsets(quoted), budget)
  } else {
    scout.promising_sets(home, today, ranked, budget, max_passes, edit guesser)
  }

  loop {
    shortlist.add(edit guesser, fresh)
    best = decide(edit shortlist, edit guesser, home, budget, max_passes)

    // A plan stands once every set that's one pipe away from it has been listed too.
    listed = Set.of(shortlist.guesses.map(guess => guess.pipes))
    unlisted = sets.neighbors(quoted, best.pipes).filter(pipes => not listed.has(pipes))
    fresh = affordable(home, unlisted, budget)
    if fresh.is_empty() { return best }
  }
}

// Solves the sets that the shortlist asks for, until it can choose.
fn decide(
  edit shortlist: Shortlist,
  edit guesser: Guesser,
  home: House,
  budget: Budget,
  max_passes: Passes,
) -> Plan {
  today = shortlist.today
  loop {
    due = match shortlist.next_step(edit guesser) {
      :choose(best) => return best
      :solve(due) => due
    }

    attempts = parallel.map(due, pipes => appraise(home, today, pipes, budget, max_passes))
    for at, pipes in due { shortlist.record(pipes, attempts[at]) }
  }
}

fn affordable(home: House, all: [PipeSet], budget: Budget) -> List<Guess> {
  all.filter(pipes => cost_of(home, pipes) <= budget).map(pipes => Guess.new(home, pipes))
}

spec fn is_sound(
  home: House,
  today: Outcome,
  plan: Plan,
  budget: Budget,
  max_passes: Passes,
) -> Bool {
  bill(home, plan.pipes) == plan.cost.units
    and plan.cost <= budget
    and is_improvement(today, plan.outcome)
    and identical(quick_outcome_after(home, today, plan.pipes, max_passes), plan.outcome)
}

// Solves a set for every combination. Returns none unless it's affordable, helps and does no harm.
fn appraise(
  home: House,
  today: Outcome,
  pipes: PipeSet,
  budget: Budget,
  max_passes: Passes,
) -> Plan? {
  claim if result is some(plan) { is_sound(home, today, plan, budget, max_passes) }

  // Nothing is passed over for any other reason.
  claim if not pipes.is_empty() and bill(home, pipes) <= budget.units {
    if quick_outcome_after(home, today, pipes, max_passes) is some(after)
        and is_improvement(today, after) {
      result is some(plan) and identical(plan.outcome, after)
    }
  }

  cost = cost_of(home, pipes)
  if pipes.is_empty() or cost > budget { return none }

  outcome = try quick_outcome_after(home, today, pipes, max_passes)
  if objection(today, outcome) is not none { return none }
  Plan { pipes, cost, outcome }
}
