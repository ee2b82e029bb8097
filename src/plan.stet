// Chooses a set of replacements within a budget. The claims on `best_within` are what's promised
// of that choice, by the rules in NOTES.md, and search.stet finds it.
import ./guess { Guess }
import ./harm { is_improvement, is_point_ahead, is_point_steadier }
import ./house { House, Money }
import ./mixer
import ./ranking { Replacement, has_each_quote_once }
import ./replacement { Outcome, bill, outcome_after, renewed }
import ./search { search }
import ./sets { PartSet, has_no_repeats }
import ./solver { Passes }
import ./steady { has_negligible_swing }
import ./terms { Terms }
import ./trust { is_allowed_for, is_solved_in_full, quick_totals_for, trusted_outcome_after }

pub data Plan { parts: PartSet, cost: Money, outcome: Outcome }

// What a search came to. `doubts` has the sets that didn't settle, if any of them could have
// changed the plan. `guesses` has the last guess at each set that was listed.
pub data Choice { plan: Plan, doubts: List<PartSet>, guesses: List<Guess> }

// The plan is empty if no set that meets the terms is worth doing.
pub fn best_within(
  home: House,
  today: Outcome,
  ranked: [Replacement],
  terms: Terms,
  max_passes: Passes,
) -> Choice {
  proved require has_each_quote_once(home, ranked)
  proved require not has_negligible_swing(today)

  // Rules 4, 5 and 13: the plan is within the budget, helps without harm, and has the named parts.
  claim is_sound(home, today, result.plan, terms, max_passes)

  // Its figures come from solving every combination, and rounding doesn't hide any harm.
  claim result.plan.parts.is_empty() or has_true_figures(home, today, result.plan, max_passes)

  // Rule 7: so long as no set is really better than the guess that was made at it, no rival is a
  // whole point steadier.
  claim if are_hopeful(result.guesses, home, today, max_passes) {
    every rival: PartSet {
      if is_rival(rival, result.plan.parts, ranked, home, terms) {
        not beats(rival, result.plan.outcome, home, today, max_passes)
      }
    }
  }

  // Unless there are doubts, a rival that didn't settle wouldn't beat it with more passes either.
  claim if result.doubts.is_empty() and are_hopeful(result.guesses, home, today, max_passes) {
    every more: Passes, rival: PartSet {
      if are_hopeful(result.guesses, home, today, more)
          and is_rival(rival, result.plan.parts, ranked, home, terms)
          and fails_to_settle(home, today, rival, max_passes) {
        not beats(rival, result.plan.outcome, home, today, more)
      }
    }
  }

  // Rule 12: a quote for a mixer never leaves the plan a whole point behind the one for the pipes
  // alone. There's no such plan if the mixer is named.
  claim if home.shower.quote is not none and not terms.named.has(home.mixer_part()) {
    not is_point_ahead(
      today,
      best_of_pipes(home, today, ranked, terms, max_passes).plan.outcome,
      result.plan.outcome,
    )
  }

  if home.shower.quote is none or terms.named.has(home.mixer_part()) {
    return search(home, today, ranked, terms, max_passes, [])
  }

  // A mixer's quote changes where the search looks, so it could miss what it finds without one. So
  // that plan is found first, and is then listed with the rest, as are its doubts.
  without = best_of_pipes(home, today, ranked, terms, max_passes)
  var found = search(home, today, ranked, terms, max_passes, [without.plan.parts] + without.doubts)

  prove if are_hopeful(found.guesses, home, today, max_passes) {
    not beats(without.plan.parts, found.plan.outcome, home, today, max_passes)
  }

  proof harm.doing_nothing_is_not_ahead(today, found.plan.outcome)

  // Only a guess that's worse than the truth could have kept it from being chosen.
  if is_point_steadier(today, without.plan.outcome, found.plan.outcome) {
    found.plan = without.plan
    found.doubts = without.doubts + found.doubts
  }

  found
}

// The choice that this house would get if it had no quote for a mixer.
fn best_of_pipes(
  home: House,
  today: Outcome,
  ranked: [Replacement],
  terms: Terms,
  max_passes: Passes,
) -> Choice {
  proved require has_each_quote_once(home, ranked)
  proved require not has_negligible_swing(today)
  claim is_sound(home, today, result.plan, terms, max_passes)
  claim every parts in result.doubts { has_no_repeats(parts) }

  pipes = ranked.filter(each => each.part != home.mixer_part())
  search(home, today, pipes, terms, max_passes, [])
}

pub spec fn is_sound(
  home: House,
  today: Outcome,
  plan: Plan,
  terms: Terms,
  max_passes: Passes,
) -> Bool {
  // The plan names no part twice. Their quotes add up to what it says, and that's within the
  // budget.
  is_affordable = has_no_repeats(plan.parts)
    and bill(home, plan.parts) == plan.cost.units
    and plan.cost <= terms.budget

  // If there's anything to buy, it has every part that was named, and nobody pays to make their
  // shower worse.
  is_affordable
    and if plan.parts.is_empty() {
      identical(plan.outcome, today)
    } else {
      sets.has_each(plan.parts, terms.named)
        and is_improvement(today, plan.outcome)
        and identical(trusted_outcome_after(home, today, plan.parts, max_passes), plan.outcome)
    }
}

spec fn has_true_figures(home: House, today: Outcome, plan: Plan, max_passes: Passes) -> Bool {
  quick = quick_totals_for(home, today, plan.parts, max_passes)
  first = outcome_after(home, plan.parts, max_passes)
  has_mixer = plan.parts.has(home.mixer_part())

  // Only work that includes the mixer gets its allowances, and its figures are the first solver's.
  is_mixer_right =
    plan.outcome.has_new_mixer == has_mixer and (not has_mixer or identical(first, plan.outcome))

  // So long as the allowance for rounding holds, the first solver finds no harm in the plan either.
  is_confirmed = first is not some(after)
    or not is_allowed_for(after, home, quick)
    or is_improvement(today, after)

  is_solved_in_full(plan.outcome, home, plan.parts, quick, max_passes)
    and is_mixer_right
    and is_confirmed
}

// A rival is affordable and has the named parts. With up to ten other quotes, every such set is
// one. With more, only those near the chosen set are.
pub spec fn is_rival(
  other: [Size],
  chosen: [Size],
  ranked: [Replacement],
  home: House,
  terms: Terms,
) -> Bool {
  quoted = ranked.map(each => each.part)
  terms.are_met(home, other)
    and (is_among_few(other, quoted, terms.named) or is_near(other, chosen, quoted, terms.named))
}

pub spec fn is_among_few(other: [Size], quoted: [Size], named: [Size]) -> Bool {
  quoted.filter(part => not named.has(part)).size <= 10 and sets.is_subset(other, quoted)
}

// Whether this is one part away. If nothing is chosen, the named parts count too, by themselves or
// with one more.
pub spec fn is_near(other: [Size], chosen: [Size], quoted: [Size], named: [Size]) -> Bool {
  just_named = quoted.filter(part => named.has(part))
  sets.is_neighbor(other, chosen, quoted)
    or (chosen.is_empty()
      and not named.is_empty()
      and (other == just_named or sets.is_neighbor(other, just_named, quoted)))
}

// Whether solving this set for every combination shows it to be harmless, and a point ahead.
pub spec fn beats(
  parts: PartSet,
  best: Outcome,
  home: House,
  today: Outcome,
  max_passes: Passes,
) -> Bool {
  not parts.is_empty()
    and trusted_outcome_after(home, today, parts, max_passes) is some(after)
    and is_improvement(today, after)
    and is_point_ahead(today, after, best)
}

// Whether this set leaves the shower with water, but some combination of it doesn't settle.
pub spec fn fails_to_settle(
  home: House,
  today: Outcome,
  parts: PartSet,
  max_passes: Passes,
) -> Bool {
  trusted_outcome_after(home, today, parts, max_passes) is none
    and mixer.adjust(renewed(home, parts)) is not none
}

// Whether no set is really better than the guess at it. That's only tested.
pub spec fn are_hopeful(guesses: [Guess], home: House, today: Outcome, max_passes: Passes) -> Bool {
  every guess in guesses {
    if trusted_outcome_after(home, today, guess.parts, max_passes) is some(real) {
      guess.is_hopeful(today, real)
    }
  }
}
