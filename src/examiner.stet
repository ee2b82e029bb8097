// Finds out what a set of replacements is really worth, by screening it and then solving it. The
// scout and the search both ask here, so the screen learns from all that either has solved.
import parallel
import ./guess { Guess, Verdict }
import ./harm { is_improvement, objection }
import ./house { House }
import ./mixer
import ./plan { Plan, fails_to_settle, is_sound }
import ./replacement { Outcome, cost_of, renewed }
import ./screen { Screen }
import ./sets { PartSet, has_no_repeats }
import ./solver { Passes }
import ./terms { Terms }
import ./trust { Need, trusted_outcome_after }

pub type Examiner {
  pub readonly home: read House,
  pub readonly today: Outcome,
  pub readonly terms: read Terms,
  pub readonly max_passes: Passes,
  screen: Screen,
}

pub fn Examiner.new(home: House, today: Outcome, terms: Terms, max_passes: Passes) -> Examiner {
  Examiner { home, today, terms, max_passes, screen: Screen.new(home, today, max_passes) }
}

// Returns a verdict on each set. If the screen rules any out, the rest are left untried, since they
// may no longer be the ones to solve. `waiting` lists the sets that may be due next, soonest first.
pub fn Examiner.examine(
  edit self,
  due: [PartSet],
  need: Need,
  waiting: fn() -> List<PartSet>,
) -> List<Verdict> {
  claim result.size == due.size
  claim if need is :every_digit {
    every at, parts in due { @is_faithful(result[at], parts) }
  }

  harms = due.map(parts => @screen.finds_harm(parts, waiting))
  if harms.has(true) {
    return harms.map(does_harm => if does_harm { Verdict.screened_out } else { :untried })
  }

  verdicts = parallel.map(due, parts => appraise(@home, @today, parts, @terms, @max_passes, need))
  for at, parts in due {
    if verdicts[at] is :worthless(some(reason)) { @screen.note(parts, reason) }
  }

  verdicts
}

// Solves a set for every combination.
fn appraise(
  home: House,
  today: Outcome,
  parts: PartSet,
  terms: Terms,
  max_passes: Passes,
  need: Need,
) -> Verdict {
  claim if need is :every_digit { is_fair(result, parts, home, today, terms, max_passes) }

  // Every set that's solved gets an answer.
  claim result is :worthwhile(_) | :worthless(_) | :unsettled

  if parts.is_empty() or not terms.allow(home, parts) { return :worthless(none) }

  outcome = trusted_outcome_after(home, today, parts, max_passes, need) else {
    is_dry_by_itself = mixer.adjust(renewed(home, parts)) is none
    return if is_dry_by_itself { :worthless(:weaker) } else { :unsettled }
  }

  if objection(today, outcome) is some(reason) { return :worthless(reason) }
  :worthwhile(Frozen.of(Plan { parts, cost: cost_of(home, parts), outcome }))
}

// Whether a plan may rest on this verdict, which it can't if that's only presumed. A set that's
// been solved has a sound plan if it meets the terms, helps and does no harm. If it doesn't settle,
// the verdict has to say so.
spec fn is_fair(
  verdict: Verdict,
  parts: PartSet,
  home: House,
  today: Outcome,
  terms: Terms,
  max_passes: Passes,
) -> Bool {
  if verdict is :untried | :screened_out { return true }
  if verdict is :presumed_worthwhile(_) | :presumed_worthless { return false }
  if verdict is :worthwhile(plan)
      and has_no_repeats(parts)
      and not is_sound(home, today, plan, terms, max_passes) {
    return false
  }

  if parts.is_empty() or not terms.are_met(home, parts) { return true }
  if trusted_outcome_after(home, today, parts, max_passes) is some(after) {
    not is_improvement(today, after)
      or (verdict is :worthwhile(plan) and identical(plan.outcome, after))
  } else {
    (verdict is :unsettled) == fails_to_settle(home, today, parts, max_passes)
      and verdict is not :worthwhile(_)
  }
}

// Whether this verdict is fair, and is what appraising that set gives if it's been solved.
spec fn Examiner.is_faithful(self, verdict: Verdict, parts: PartSet) -> Bool {
  is_fair(verdict, parts, @home, @today, @terms, @max_passes)
    and (verdict is :untried | :screened_out
      or identical(verdict, appraise(@home, @today, parts, @terms, @max_passes, :every_digit)))
}

pub spec fn Examiner.stands_by(self, guesses: [Guess]) -> Bool {
  every guess in guesses { @is_faithful(guess.verdict, guess.parts) }
}
