// How gains compare, despite rounding.
part of harm

// Rounding never turns this round.
pub proof fn less_swing_gains_more(today: Outcome, one: Outcome, other: Outcome) {
  about percent_steadier(today, one), percent_steadier(today, other)

  require today.swing > 0.0, one.swing.is_finite(), one.swing <= other.swing < today.swing

  claim percent_steadier(today, one) >= percent_steadier(today, other)

  prove other.swing.is_finite()
  prove one.swing / today.swing <= other.swing / today.swing
  prove 1.0 - one.swing / today.swing >= 1.0 - other.swing / today.swing
}

pub proof fn doing_nothing_is_not_ahead(today: Outcome, after: Outcome) {
  require identical(after, today) or is_improvement(today, after)
  claim not is_point_ahead(today, today, after)

  prove not today.swing / today.swing < 1.0
}
