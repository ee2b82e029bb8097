// What counts as help, and what counts as harm. Nobody is told to buy work that meets an objection
// here, which is rule 5 in NOTES.md.
part proofs/harm

import ./replacement { Outcome }

// A replacement may leave the shower dry for this much more of the time. A large house runs dry in
// a few very unlikely combinations, and nearly any pipe moves those.
pub const negligible_dry_chance = 0.001

// Two swings are compared, and either may be out by about four `noise`s.
const min_gain_in_noises = 8.0

pub table Objection | reason: Str {
  weaker            | "weakens the shower"
  hotter            | "scalds hotter"
  more_often        | "scalds more often"
  drier             | "runs dry more often"
  no_gain           | "doesn't help"
  too_slight        | "could be just rounding"
}

// Why this change isn't worth paying for, or none if it is.
pub fn objection(today: Outcome, after: Outcome) -> Objection? {
  claim (result is none) == is_improvement(today, after)

  if after.flow < today.flow and not is_flow_excused(today, after) { return :weaker }
  if after.can_scald and after.hottest > today.hottest { return :hotter }
  if not after.scald_chance <= today.scald_chance { return :more_often }
  if not after.dry_chance <= most_dry_chance(today, after) { return :drier }
  if not (after.swing < today.swing and gain(today, after) >= 1.0) { return :no_gain }
  if not after.swing <= today.swing - min_gain_in_noises * today.noise { return :too_slight }
  none
}

// Ending scalds is worth a little flow.
fn has_allowances(today: Outcome, after: Outcome) -> Bool {
  today.can_scald and after.has_new_mixer
}

fn is_flow_excused(today: Outcome, after: Outcome) -> Bool {
  has_allowances(today, after) and 10 * after.flow.units >= 9 * today.flow.units
}

// The most of the time for which this work may leave the shower dry. A new mixer may cut the water
// off for as long as it scalds today.
fn most_dry_chance(today: Outcome, after: Outcome) -> F64 {
  usual = today.dry_chance + negligible_dry_chance
  with_scalds = usual + today.scald_chance
  if has_allowances(today, after) and with_scalds > usual { with_scalds } else { usual }
}

// The percentage of today's swing that would go. It's negative if the swing would grow.
pub fn gain(today: Outcome, after: Outcome) -> F64 { 100.0 * (1.0 - after.swing / today.swing) }

// The first test only matters for a gain that's infinite.
pub fn is_point_steadier(today: Outcome, one: Outcome, other: Outcome) -> Bool {
  claim result == is_point_ahead(today, one, other)

  // In plain degrees, that's a hundredth of today's swing. No swing can be over 110.
  claim if 0.005 <= today.swing <= 110.0
      and 0.0 <= one.swing <= 110.0
      and 0.0 <= other.swing <= 110.0 {
    if result {
      other.swing - one.swing > 0.00999 * today.swing
    } else {
      other.swing - one.swing < 0.01001 * today.swing
    }
  }

  gain(today, one) > gain(today, other) and gain(today, one) >= gain(today, other) + 1.0
}

// These state rules 5 and 7 for the claims. They share nothing with the code above, so that a slip
// in one can't change the other.
pub spec fn percent_steadier(today: Outcome, after: Outcome) -> F64 {
  100.0 * (1.0 - after.swing / today.swing)
}

pub spec fn is_improvement(today: Outcome, after: Outcome) -> Bool {
  ends_scalds = today.can_scald and after.has_new_mixer
  after.swing < today.swing
    and percent_steadier(today, after) >= 1.0
    and after.swing <= today.swing - 8.0 * today.noise
    and (after.flow >= today.flow
      or (ends_scalds and 10 * after.flow.units >= 9 * today.flow.units))
    and after.scald_chance <= today.scald_chance
    and (after.dry_chance <= today.dry_chance + 0.001
      or (ends_scalds and after.dry_chance <= today.dry_chance + 0.001 + today.scald_chance))
    and (after.hottest <= today.hottest or not after.can_scald)
}

pub spec fn is_point_ahead(today: Outcome, one: Outcome, other: Outcome) -> Bool {
  (ahead, behind) = (percent_steadier(today, one), percent_steadier(today, other))
  ahead > behind and ahead >= behind + 1.0
}
