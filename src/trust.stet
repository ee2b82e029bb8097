// Decides which solver's figures to trust for a set of replacements.
//
// The first solver, solver.stet, is the authority. In a large house, the quick one takes about a
// third of its time, but their last bits differ. So the quick figures stand only if rounding looks
// unable to change an objection, a printed digit or the ranking's order. The two still lead to
// different reports about once in 1,000, in a last digit or in the order of rows that show 0.00%.
import parallel
import ./harm { gain, is_improvement, objection }
import ./house { House, Money }
import ./quick_survey { Totals, are_for_each }
import ./replacement { Outcome, cost_of, outcome_after }
import ./solver { Passes }
import ./spray { degrees_for_all_flow, is_scalding, to_tenths }
import ./steady { has_negligible_swing }

// With fewer fixtures, the quick solver has no time to make up for its start.
pub const min_fixtures_for_quick = 14

// The quick solver is allowed only this fraction of the passes. So if they're scarce, it's
// solver.stet that decides what settles.
const passes_per_quick_pass = 4

// If rounding can move the swing by more than this share of it, most digits would be close calls.
const max_noise = 1.0e-4

// A printed digit only gets one `noise` of room, or most rows would be close calls. But a set isn't
// called worth paying for unless it would be with this much more swing, in `noise`s, and this many
// more degrees at its hottest. In 48,000 random sets, the gaps were at most 137 and about 0.1.
const safe_noises = 200.0
const safe_degrees = 0.3

// What has to come out as it would from `outcome_after`.
pub type Need = objection | every_digit

// Stands in for `outcome_after`, and also solves every combination. It gives the quick solver's
// figures if the house is large and they're no close call, and otherwise the first solver's.
pub fn trusted_outcome_after(
  home: House,
  today: Outcome,
  replaced: [Size],
  max_passes: Passes,
  need: Need = :every_digit,
) -> Outcome? {
  claim is_solved_in_full(
    result,
    home,
    replaced,
    quick_totals_for(home, today, replaced, max_passes, need),
    max_passes,
  )

  claim if need is :every_digit {
    is_confirmed(
      result,
      home,
      today,
      replaced,
      quick_totals_for(home, today, replaced, max_passes, need),
      max_passes,
    )
  }

  claim if replaced.has(home.mixer_part()) {
    identical(result, outcome_after(home, replaced, max_passes))
  }

  trusted_outcomes_after(home, today, [replaced], max_passes, need)[0]
}

// Judges several sets at once, which is quicker if those that are alike come together.
pub fn trusted_outcomes_after(
  home: House,
  today: Outcome,
  sets: [[Size]],
  max_passes: Passes,
  need: Need,
) -> List<Outcome?> {
  claim result.size == sets.size and every at, set in sets {
    is_solved_in_full(
      result[at],
      home,
      set,
      quick_totals(home, today, sets, max_passes, need)[at],
      max_passes,
    )
  }

  claim if need is :every_digit {
    every at, set in sets {
      is_confirmed(
        result[at],
        home,
        today,
        set,
        quick_totals(home, today, sets, max_passes, need)[at],
        max_passes,
      )
    }
  }

  found = quick_totals(home, today, sets, max_passes, need)
  costs = sets.map(set => cost_of(home, set))
  parallel.filled_by(sets.size, at => {
    if found[at] is some(totals) {
      (low, high) = (outcome_from(home, totals, -1.0), outcome_from(home, totals, 1.0))
      best = outcome_from(home, totals, 0.0)
      is_plain = match need {
        :objection => objection(today, low) == objection(today, high)
        :every_digit => read_alike(today, low, high, costs[at])
          and has_own_place(today, found, costs, at)
          and (objection(today, best) is not none
            or objection(today, worst_case(home, totals)) is none)
      }

      if is_plain { return best }
    }

    outcome_after(home, sets[at], max_passes)
  })
}

// What `trusted_outcome_after` gets from the quick solver.
pub fn quick_totals_for(
  home: House,
  today: Outcome,
  set: [Size],
  max_passes: Passes,
  need: Need = :every_digit,
) -> Totals? {
  quick_totals(home, today, [set], max_passes, need)[0]
}

// Has none for each set if they're better left to the first solver. They are if any has a
// thermostatic mixer. Its figures are then just those of that house's own report, and the quick
// survey would be no quicker, since every spray ties for hottest.
pub fn quick_totals(
  home: House,
  today: Outcome,
  sets: [[Size]],
  max_passes: Passes,
  need: Need,
) -> List<Totals?> {
  claim are_for_each(result, home, sets)

  if home.fixtures.size >= min_fixtures_for_quick
      and home.shower.mixer is :ordinary
      and not sets.any(set => set.has(home.mixer_part()))
      and Passes.of(max_passes / passes_per_quick_pass) is some(passes)
      and (need is :objection or quick_survey.noise_in(home) < max_noise * today.swing) {
    return quick_survey.totals(home, sets, passes)
  }

  List.filled(sets.size, none)
}

// `lean` is -1 for the least that the figures could be, 0 for their best values, and 1 for the
// most. Rounding counts for far more in one weak spray than it does in an average.
fn outcome_from(home: House, totals: Totals, lean: F64) -> Outcome {
  at_brink = if lean > 0.0 { totals.hottest_at_brink } else { 0.0 }
  hottest = to_tenths(max(totals.hottest + lean * 100.0 * totals.noise, at_brink))

  // The same chances add up a little differently in another order.
  scald_doubt = totals.borderline_chance + 1.0e-12 * totals.scald_chance
  dry_doubt = totals.borderline_chance + 1.0e-12 * totals.dry_chance
  Outcome {
    flow: to_tenths(totals.flow),
    hottest,
    scald_chance: totals.scald_chance + lean * scald_doubt,
    can_scald: is_scalding(hottest, home.shower.scald_temperature),
    dry_chance: totals.dry_chance + lean * dry_doubt,
    swing: totals.swing + lean * totals.noise,
    noise: totals.noise,
  }
}

// The worst that the first solver could make of a set with these totals. A borderline spray may
// really be dry, which is as far as any spray can swing.
pub fn worst_case(home: House, totals: Totals) -> Outcome {
  high = outcome_from(home, totals, 1.0)
  warmest = max(totals.hottest, totals.hottest_at_brink) + safe_degrees + safe_noises * totals.noise
  hottest = to_tenths(min(warmest, home.hot_temperature))
  widest_swing = home.hot_temperature - home.supply.temperature + degrees_for_all_flow
  Outcome {
    flow: to_tenths(totals.flow - 1.0e-9),
    hottest,
    scald_chance: high.scald_chance,
    can_scald: is_scalding(hottest, home.shower.scald_temperature),
    dry_chance: high.dry_chance,
    swing: totals.swing + safe_noises * totals.noise + widest_swing * totals.borderline_chance,
  }
}

// Whether the report would say the same of both outcomes, and of any between them.
fn read_alike(today: Outcome, low: Outcome, high: Outcome, cost: Money) -> Bool {
  (least, most) = (gain(today, high), gain(today, low))
  per_100 = 10_000.0 / F64(cost.units)
  objection(today, low) == objection(today, high)
    and low.hottest == high.hottest
    and (least > 0.0 or most < 0.0)
    and round_alike(least, most, 1)
    and round_alike(least * per_100, most * per_100, 2)
    and round_alike(low.swing, high.swing, 2)
    and (low.scald_chance < 0.001) == (high.scald_chance < 0.001)
    and round_alike(low.scald_chance, high.scald_chance, 3)
}

// Whether no other set is such similar value for money that rounding could decide their order.
fn has_own_place(today: Outcome, found: [Totals?], costs: [Money], at: Size) -> Bool {
  own = found[at] else return false
  for other, rival in found {
    totals = rival else continue
    (own_cost, rival_cost) = (F64(costs[at].units), F64(costs[other].units))
    gap = (today.swing - own.swing) / own_cost - (today.swing - totals.swing) / rival_cost
    if other != at and gap.abs() <= own.noise / own_cost + totals.noise / rival_cost {
      return false
    }
  }

  true
}

fn round_alike(one: F64, other: F64, places: Int) -> Bool {
  one.round_to(places) == other.round_to(places)
}

// Whether these are the first solver's figures for this set, or else are read from totals that
// count each combination once with this set fitted.
pub spec fn is_solved_in_full(
  outcome: Outcome?,
  home: House,
  set: [Size],
  found: Totals?,
  max_passes: Passes,
) -> Bool {
  identical(outcome, outcome_after(home, set, max_passes))
    or (found is some(totals)
      and totals.are_for(home, set)
      and identical(outcome, outcome_from(home, totals, 0.0)))
}

// If these figures call a set an improvement, so do the first solver's, so long as the allowance
// for rounding holds.
pub spec fn is_confirmed(
  outcome: Outcome?,
  home: House,
  today: Outcome,
  set: [Size],
  found: Totals?,
  max_passes: Passes,
) -> Bool {
  if outcome is some(after) and is_improvement(today, after) and not has_negligible_swing(today) {
    if outcome_after(home, set, max_passes) is some(first) and is_allowed_for(first, home, found) {
      is_improvement(today, first)
    }
  }
}

// Whether the first solver's figures are no worse than the quick one's totals allow for. That rests
// on floating point, so it's only tested, and the claims for rule 5 suppose it.
pub fn is_allowed_for(first: Outcome, home: House, found: Totals?) -> Bool {
  worst = worst_case(home, found else return true)
  first.swing.is_finite()
    and first.swing <= worst.swing
    and first.flow >= worst.flow
    and first.scald_chance <= worst.scald_chance
    and first.dry_chance <= worst.dry_chance
    and first.hottest <= worst.hottest
    and (worst.can_scald or not first.can_scald)
}
