// Why a set that the shortlist passes over isn't really a point ahead.
part of search

proof fn choice_stands(shortlist: Shortlist, examiner: Examiner, best: Plan) {
  require identical(shortlist.today, examiner.today), not has_negligible_swing(examiner.today)
  require examiner.stands_by(shortlist.guesses)
  require every guess in shortlist.guesses { shortlist.rules_out(guess, best.outcome) }
  claim has_no_winner(
    shortlist.guesses, best.outcome, examiner.home, examiner.today, examiner.terms,
    examiner.max_passes,
  )

  (home, today, max_passes) = (examiner.home, examiner.today, examiner.max_passes)
  if are_hopeful(shortlist.guesses, home, today, max_passes) {
    prove every guess in shortlist.guesses {
      if examiner.terms.are_met(home, guess.parts) {
        not beats(guess.parts, best.outcome, home, today, max_passes)
      }
    } by {
      // If the set really were a point ahead, its guess would be too.
      if trusted_outcome_after(home, today, guess.parts, max_passes) is some(real)
          and is_improvement(today, real) {
        hides_nothing(guess, real, today, best.outcome)
      }
    }
  }
}
