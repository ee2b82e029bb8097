// Chooses a set of replacements within a budget.
//
// Gains don't add up, since one narrow pipe can hide another, and a hot pipe may do harm until a
// cold one is wide too. So each set is judged as a whole, however badly its parts do.
import ./examiner { Examiner, is_fair }
import ./guess { Guess, Guesser, hides_nothing }
import ./harm { is_improvement, is_point_ahead, is_point_steadier }
import ./house { House, Money }
import ./mixer
import ./ranking { Replacement, has_each_quote_once }
import ./replacement { Outcome, bill, outcome_after, renewed }
import ./scout
import ./sets { PartSet, has_no_repeats }
import ./shortlist { Shortlist, falls_short, lists }
import ./solver { Passes }
import ./terms { Terms }
import ./trust { is_allowed_for, is_solved_in_full, quick_totals_for, trusted_outcome_after }

// With up to this many quotes besides those for the named parts, every affordable set is listed.
const max_exhaustive = 10

pub data Plan { parts: PartSet, cost: Money, outcome: Outcome }

// What a search came to. `doubts` has the sets that didn't settle, if any of them could have
// changed the plan. `guesses` has every set that was listed, with the last guess that was made at
// it.
pub data Choice { plan: Plan, doubts: List<PartSet>, guesses: List<Guess> }

// The plan is empty if no set that meets the terms is worth doing.
pub fn best_within(
  home: House,
  today: Outcome,
  ranked: [Replacement],
  terms: Terms,
  max_passes: Passes,
) -> Choice {
  proved require has_each_quote_once(home, ranked)
  proved require not today.has_negligible_swing()

  // The plan is within the budget, has the named parts, and helps without doing harm.
  claim is_sound(home, today, result.plan, terms, max_passes)

  // Its figures come from solving every combination, and rounding doesn't hide any harm.
  claim result.plan.parts.is_empty() or has_true_figures(home, today, result.plan, max_passes)

  // So long as no set is really better than the guess that was made at it, no rival is a whole
  // point steadier.
  claim if are_hopeful(result.guesses, home, today, max_passes) {
    every rival: PartSet {
      if is_rival(rival, result.plan.parts, ranked, home, terms) {
        not beats(rival, result.plan.outcome, home, today, max_passes)
      }
    }
  }

  // Unless there are doubts, a rival that didn't settle wouldn't be with more passes either.
  claim if result.doubts.is_empty() and are_hopeful(result.guesses, home, today, max_passes) {
    every more: Passes, rival: PartSet {
      if are_hopeful(result.guesses, home, today, more)
          and is_rival(rival, result.plan.parts, ranked, home, terms)
          and fails_to_settle(home, today, rival, max_passes) {
        not beats(rival, result.plan.outcome, home, today, more)
      }
    }
  }

  // A quote for a mixer never leaves the plan a whole point behind the one for the pipes alone.
  // There's no such plan if the mixer is named.
  claim if home.shower.quote is not none and not terms.named.has(home.mixer_part()) {
    not is_point_ahead(
      today,
      best_of_pipes(home, today, ranked, terms, max_passes).plan.outcome,
      result.plan.outcome,
    )
  }

  if home.shower.quote is none or terms.named.has(home.mixer_part()) {
    return search(home, today, ranked, terms, max_passes, [])
  }

  // A mixer's quote changes where the search looks, so it could miss what it finds without one. So
  // that plan is found first, and is then listed with the rest, as are its doubts.
  without = best_of_pipes(home, today, ranked, terms, max_passes)
  var found = search(home, today, ranked, terms, max_passes, [without.plan.parts] + without.doubts)

  prove if are_hopeful(found.guesses, home, today, max_passes) {
    not beats(without.plan.parts, found.plan.outcome, home, today, max_passes)
  }

  proof harm.doing_nothing_is_not_ahead(today, found.plan.outcome)

  // Only a guess that's worse than the truth could have kept it from being chosen.
  if is_point_steadier(today, without.plan.outcome, found.plan.outcome) {
    found.plan = without.plan
    found.doubts = without.doubts + found.doubts
  }

  found
}

// The choice that this house would get if it had no quote for a mixer.
fn best_of_pipes(
  home: House,
  today: Outcome,
  ranked: [Replacement],
  terms: Terms,
  max_passes: Passes,
) -> Choice {
  proved require has_each_quote_once(home, ranked)
  proved require not today.has_negligible_swing()
  claim is_sound(home, today, result.plan, terms, max_passes)
  claim every parts in result.doubts { has_no_repeats(parts) }

  pipes = ranked.filter(each => each.part != home.mixer_part())
  search(home, today, pipes, terms, max_passes, [])
}

pub spec fn is_sound(
  home: House,
  today: Outcome,
  plan: Plan,
  terms: Terms,
  max_passes: Passes,
) -> Bool {
  // The plan names no part twice. Their quotes add up to what it says, and that's within the
  // budget.
  is_affordable = has_no_repeats(plan.parts)
    and bill(home, plan.parts) == plan.cost.units
    and plan.cost <= terms.budget

  // If there's anything to buy, it has every part that was named, and nobody pays to make their
  // shower worse.
  is_affordable
    and if plan.parts.is_empty() {
      identical(plan.outcome, today)
    } else {
      sets.has_each(plan.parts, terms.named)
        and is_improvement(today, plan.outcome)
        and identical(trusted_outcome_after(home, today, plan.parts, max_passes), plan.outcome)
    }
}

spec fn has_true_figures(home: House, today: Outcome, plan: Plan, max_passes: Passes) -> Bool {
  quick = quick_totals_for(home, today, plan.parts, max_passes)
  first = outcome_after(home, plan.parts, max_passes)
  has_mixer = plan.parts.has(home.mixer_part())

  // Only work that includes the mixer gets its allowances, and its figures are the first solver's.
  is_mixer_right =
    plan.outcome.has_new_mixer == has_mixer and (not has_mixer or identical(first, plan.outcome))

  // So long as the allowance for rounding holds, the first solver finds no harm in the plan either.
  is_confirmed = first is not some(after)
    or not is_allowed_for(after, home, quick)
    or is_improvement(today, after)

  is_solved_in_full(plan.outcome, home, plan.parts, quick, max_passes)
    and is_mixer_right
    and is_confirmed
}

// A rival is affordable and has the named parts. With up to ten other quotes, every such set is
// one. With more, those that are one part away are. If nothing is chosen, so are the named parts by
// themselves, or with one more.
spec fn is_rival(
  other: [Size],
  chosen: [Size],
  ranked: [Replacement],
  home: House,
  terms: Terms,
) -> Bool {
  (quoted, named) = (ranked.map(each => each.part), terms.named)
  just_named = quoted.filter(part => named.has(part))
  terms.are_met(home, other)
    and ((quoted.filter(part => not named.has(part)).size <= 10 and sets.is_subset(other, quoted))
      or sets.is_neighbor(other, chosen, quoted)
      or (chosen.is_empty()
        and not named.is_empty()
        and (other == just_named or sets.is_neighbor(other, just_named, quoted))))
}

// Whether solving this set for every combination shows it to be harmless, and a point ahead.
spec fn beats(
  parts: PartSet,
  best: Outcome,
  home: House,
  today: Outcome,
  max_passes: Passes,
) -> Bool {
  not parts.is_empty()
    and trusted_outcome_after(home, today, parts, max_passes) is some(after)
    and is_improvement(today, after)
    and is_point_ahead(today, after, best)
}

// Whether this set leaves the shower with water, but some combination of it doesn't settle.
pub spec fn fails_to_settle(
  home: House,
  today: Outcome,
  parts: PartSet,
  max_passes: Passes,
) -> Bool {
  trusted_outcome_after(home, today, parts, max_passes) is none
    and mixer.adjust(renewed(home, parts)) is not none
}

spec fn are_hopeful(guesses: [Guess], home: House, today: Outcome, max_passes: Passes) -> Bool {
  every guess in guesses {
    if trusted_outcome_after(home, today, guess.parts, max_passes) is some(real) {
      guess.is_hopeful(today, real)
    }
  }
}

// Looks among the sets of the ranked parts, and lists the `known` ones whatever else it finds.
fn search(
  home: House,
  today: Outcome,
  ranked: [Replacement],
  terms: Terms,
  max_passes: Passes,
  known: [PartSet],
) -> Choice {
  proved require ranked.all_distinct(each => each.part)
  proved require every parts in known { has_no_repeats(parts) }
  proved require not today.has_negligible_swing()
  claim is_sound(home, today, result.plan, terms, max_passes)
  claim every rival: PartSet {
    if is_rival(rival, result.plan.parts, ranked, home, terms) { lists(result.guesses, rival) }
  }

  claim every parts in known {
    if terms.are_met(home, parts) { lists(result.guesses, parts) }
  }

  claim if are_hopeful(result.guesses, home, today, max_passes) {
    every guess in result.guesses {
      if terms.are_met(home, guess.parts) {
        not beats(guess.parts, result.plan.outcome, home, today, max_passes)
      }
    }
  }

  claim every parts in result.doubts { has_no_repeats(parts) }
  claim if result.doubts.is_empty() {
    every guess in result.guesses {
      if terms.are_met(home, guess.parts)
          and not guess.parts.is_empty()
          and fails_to_settle(home, today, guess.parts, max_passes) {
        falls_short(guess, today, result.plan.outcome)
      }
    }
  }

  quoted = ranked.map(each => each.part)
  var guesser = Guesser.new(home, today), shortlist = Shortlist.new(today)
  var examiner = Examiner.new(home, today, terms, max_passes)
  is_exhaustive = terms.optional(quoted).size <= max_exhaustive
  var fresh = if is_exhaustive {
    allowed(home, sets.subsets(quoted, terms.named), terms)
  } else {
    scout.promising_sets(ranked, edit guesser, edit examiner)
  }

  loop {
    invariant identical(shortlist.today, today) and examiner.stands_by(shortlist.guesses)
    invariant every guess in fresh { guess.verdict is :untried }
    invariant every parts: PartSet {
      if is_exhaustive and sets.is_subset(parts, quoted) and terms.are_met(home, parts) {
        lists(shortlist.guesses, parts) or lists(fresh, parts)
      }
    }

    shortlist.add(edit guesser, fresh)
    best = decide(edit shortlist, edit guesser, edit examiner)
    prove every parts: PartSet {
      if is_exhaustive and sets.is_subset(parts, quoted) and terms.are_met(home, parts) {
        lists(shortlist.guesses, parts)
      }
    }

    // A plan stands once every set that's one part away from it has been listed too.
    wanted = near(best.parts, quoted, terms) + known
    fresh = unlisted_among(wanted, shortlist.guesses, home, terms)
    if fresh.is_empty() {
      prove every guess in shortlist.guesses {
        if are_hopeful(shortlist.guesses, home, today, max_passes)
            and terms.are_met(home, guess.parts) {
          not beats(guess.parts, best.outcome, home, today, max_passes)
        }
      } by {
        if are_hopeful(shortlist.guesses, home, today, max_passes)
            and terms.are_met(home, guess.parts) {
          no_winner_is_ruled_out(shortlist, guess, best.outcome, home, terms, max_passes)
        }
      }

      prove is_sound(home, today, best, terms, max_passes)

      // Each kind of rival has been listed.
      prove is_exhaustive == (quoted.filter(part => not terms.named.has(part)).size <= 10)
      prove every rival: PartSet {
        if sets.is_neighbor(rival, best.parts, quoted) { wanted.has(rival) }
      }

      spec just_named = quoted.filter(part => terms.named.has(part))
      prove every rival: PartSet {
        if best.parts.is_empty()
            and not terms.named.is_empty()
            and (rival == just_named or sets.is_neighbor(rival, just_named, quoted)) {
          wanted.has(rival)
        }
      }

      prove every rival: PartSet {
        if is_rival(rival, best.parts, ranked, home, terms) { lists(shortlist.guesses, rival) }
      }

      doubts = shortlist.doubts(guesser, best)
      return Choice { plan: best, doubts, guesses: shortlist.guesses }
    }
  }
}

// The sets that are one part away from a plan. If it's empty, those may all lack a named part, so
// the named parts stand in for it too.
fn near(chosen: [Size], quoted: [Size], terms: Terms) -> List<PartSet> {
  var found = sets.neighbors(quoted, chosen)
  if chosen.is_empty() and not terms.named.is_empty() {
    least = terms.least_set(quoted)
    found += sets.neighbors(quoted, least)
    found.push(least)
  }

  found
}

// A set that the shortlist passes over isn't really a point ahead, so long as its guess is hopeful.
proof fn no_winner_is_ruled_out(
  shortlist: Shortlist,
  guess: Guess,
  best: Outcome,
  home: House,
  terms: Terms,
  max_passes: Passes,
) {
  require not shortlist.today.has_negligible_swing(), shortlist.rules_out(guess, best)
  require is_fair(guess.verdict, guess.parts, home, shortlist.today, terms, max_passes)
  require terms.are_met(home, guess.parts)
  require if trusted_outcome_after(home, shortlist.today, guess.parts, max_passes) is some(real) {
    guess.is_hopeful(shortlist.today, real)
  }

  claim not beats(guess.parts, best, home, shortlist.today, max_passes)

  if trusted_outcome_after(home, shortlist.today, guess.parts, max_passes) is some(real)
      and is_improvement(shortlist.today, real) {
    // If the set really were a point ahead, its guess would be too.
    hides_nothing(guess, real, shortlist.today, best)
  }
}

// Examines the sets that the shortlist asks for, until it can choose.
fn decide(edit shortlist: Shortlist, edit guesser: Guesser, edit examiner: Examiner) -> Plan {
  proved require examiner.stands_by(shortlist.guesses)
  claim examiner.stands_by(shortlist.guesses)
  claim every parts: PartSet {
    if lists(old shortlist.guesses, parts) { lists(shortlist.guesses, parts) }
  }

  claim shortlist.offers(result)
    and every guess in shortlist.guesses { shortlist.rules_out(guess, result.outcome) }

  loop {
    invariant examiner.stands_by(shortlist.guesses)
    invariant every parts: PartSet {
      if lists(old shortlist.guesses, parts) { lists(shortlist.guesses, parts) }
    }

    due = match shortlist.next_step(edit guesser) {
      :choose(best) => return best
      :solve(due) => due
    }

    for at, verdict in examiner.examine(due, :every_digit, () => shortlist.waiting()) {
      invariant examiner.stands_by(shortlist.guesses)

      if verdict is not :untried { shortlist.record(due[at], verdict) }
    }
  }
}

// A new guess at each of these sets that meets the terms, and has none yet.
fn unlisted_among(wanted: [PartSet], guesses: [Guess], home: House, terms: Terms) -> List<Guess> {
  proved require every parts in wanted { has_no_repeats(parts) }
  claim if result.is_empty() {
    every parts in wanted {
      if terms.are_met(home, parts) { lists(guesses, parts) }
    }
  }

  listed = Set.of(guesses.map(guess => guess.parts))
  allowed(home, wanted.filter(parts => not listed.has(parts)), terms)
}

fn allowed(home: House, all: [PartSet], terms: Terms) -> List<Guess> {
  proved require every parts in all { has_no_repeats(parts) }
  claim every parts in all {
    if terms.are_met(home, parts) { lists(result, parts) }
  }

  all.filter(parts => terms.allow(home, parts)).map(parts => Guess.new(home, parts))
}
