// Decides what to advise for a house that's been surveyed. report.stet puts it into words.
import ./plan { Plan }
import ./ranking { Replacement, rank }
import ./replacement { Outcome, tally_after }
import ./solver { Passes }
import ./steady { is_steady, is_unfelt }
import ./survey { Survey }
import ./tally { Tally }
import ./terms { Terms }

// The first three are the reasons why nothing is ranked. There's no `spending` without a budget.
pub type Advice =
  | unsettled
  | steady
  | unquoted
  | ranked(today: Outcome, rows: List<Replacement>, spending: Spending?)

// `after` is the house's tally with the plan's work done, if there's any to do. The plan is
// doubtful if a set that could have changed it didn't settle.
pub data Spending { terms: Terms, plan: Plan, after: Tally?, is_doubtful: Bool }

pub fn Advice.is_doubtful(self) -> Bool {
  self is :ranked(_, _, some(spending)) and spending.is_doubtful
}

// `terms` is none if there's no budget.
pub fn advise(study: Survey, total: Tally, terms: Terms?, max_passes: Passes) -> Advice {
  // A shower that's steady already gets nothing to buy.
  claim if Outcome.of(study, total) is not none
      and (total.average_swing < 0.005 or is_unfelt(total, study.comfort)) {
    result is :steady
  }

  // No doubt about a plan is dropped.
  claim every plan.best_within(_, _, _, _, _) returned choice {
    result.is_doubtful() != choice.doubts.is_empty()
  }

  today = Outcome.of(study, total) else return :unsettled
  if is_steady(today, total, study.comfort) { return :steady }

  home = study.home
  rows = rank(home, today, max_passes)
  if rows.is_empty() { return :unquoted }

  asked = terms else return :ranked(today, rows, none)
  choice = plan.best_within(home, today, rows, asked, max_passes)
  work = choice.plan.parts
  after = if work.is_empty() { none } else { tally_after(home, work, max_passes) }
  is_doubtful = not choice.doubts.is_empty()
  :ranked(today, rows, Spending { terms: asked, plan: choice.plan, after, is_doubtful })
}
