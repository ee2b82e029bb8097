// Searches the sets of parts for the one to buy.
//
// Gains don't add up, since one narrow pipe can hide another, and a hot pipe may do harm until a
// cold one is wide too. So each set is judged as a whole, however badly its parts do.
//
// With few quotes, the search lists every affordable set. With more, it lists those that scout.stet
// proposes. The shortlist guesses at each, and has the examiner solve the few that the choice could
// depend on. The sets that are one part away from that choice are then listed too, and it chooses
// again, until there are no more to list.
part proofs/search

import ./examiner { Examiner }
import ./guess { Guess, Guesser, hides_nothing }
import ./harm { is_improvement }
import ./house { House }
import ./plan {
  Choice, Plan, are_hopeful, beats, fails_to_settle, is_among_few, is_near, is_rival, is_sound,
}
import ./ranking { Replacement }
import ./replacement { Outcome }
import ./scout
import ./sets { PartSet, has_no_repeats }
import ./shortlist { Shortlist, falls_short, lists }
import ./solver { Passes }
import ./steady { has_negligible_swing }
import ./terms { Terms }
import ./trust { trusted_outcome_after }

// With up to this many quotes besides those for the named parts, every affordable set is listed.
const max_exhaustive = 10

// Looks among the sets of the ranked parts, and lists the `known` ones whatever else it finds.
pub fn search(
  home: House,
  today: Outcome,
  ranked: [Replacement],
  terms: Terms,
  max_passes: Passes,
  known: [PartSet],
) -> Choice {
  proved require ranked.all_distinct(each => each.part)
  proved require every parts in known { has_no_repeats(parts) }
  proved require not has_negligible_swing(today)
  claim is_sound(home, today, result.plan, terms, max_passes)
  claim every parts in result.doubts { has_no_repeats(parts) }

  // Each rival is listed, and no set that's listed is wrongly passed over.
  claim lists_each_rival(result.guesses, result.plan.parts, ranked, home, terms)
  claim lists_each(result.guesses, known, home, terms)
  claim has_no_winner(result.guesses, result.plan.outcome, home, today, terms, max_passes)
  claim result.doubts.size > 0
    or has_no_unsettled_hope(result.guesses, result.plan.outcome, home, today, terms, max_passes)

  quoted = ranked.map(each => each.part)
  var guesser = Guesser.new(home, today), examiner = Examiner.new(home, today, terms, max_passes)
  var shortlist = Shortlist.new(today)
  first = first_sets(ranked, edit guesser, edit examiner)
  shortlist.add(edit guesser, first)
  loop {
    invariant identical(shortlist.today, today) and examiner.stands_by(shortlist.guesses)
    invariant lists_each_if_few(shortlist.guesses, quoted, home, terms)

    best = decide(edit shortlist, edit guesser, edit examiner)
    fresh = unlisted_among(near(best.parts, quoted, terms) + known, shortlist.guesses, home, terms)
    if fresh.is_empty() {
      proof choice_stands(shortlist, examiner, best)
      doubts = shortlist.doubts(guesser, best)
      return Choice { plan: best, doubts, guesses: shortlist.guesses }
    }

    shortlist.add(edit guesser, fresh)
  }
}

fn first_sets(
  ranked: [Replacement],
  edit guesser: Guesser,
  edit examiner: Examiner,
) -> List<Guess> {
  proved require ranked.all_distinct(each => each.part)
  claim every guess in result { guess.verdict is :untried }
  claim lists_each_if_few(result, ranked.map(each => each.part), examiner.home, examiner.terms)

  quoted = ranked.map(each => each.part)
  if examiner.terms.optional(quoted).size > max_exhaustive {
    return scout.promising_sets(ranked, edit guesser, edit examiner)
  }

  allowed(examiner.home, sets.subsets(quoted, examiner.terms.named), examiner.terms)
}

// Examines the sets that the shortlist asks for, until it can choose.
fn decide(edit shortlist: Shortlist, edit guesser: Guesser, edit examiner: Examiner) -> Plan {
  proved require examiner.stands_by(shortlist.guesses)
  claim examiner.stands_by(shortlist.guesses)
  claim every parts: PartSet {
    if lists(old shortlist.guesses, parts) { lists(shortlist.guesses, parts) }
  }

  claim shortlist.offers(result)
    and every guess in shortlist.guesses { shortlist.rules_out(guess, result.outcome) }

  loop {
    invariant examiner.stands_by(shortlist.guesses)
    invariant every parts: PartSet {
      if lists(old shortlist.guesses, parts) { lists(shortlist.guesses, parts) }
    }

    due = match shortlist.next_step(edit guesser) {
      :choose(best) => return best
      :solve(due) => due
    }

    for at, verdict in examiner.examine(due, :every_digit, () => shortlist.waiting()) {
      if verdict is not :untried { shortlist.record(due[at], verdict) }
    }
  }
}

// The sets that are one part away from a plan. If it's empty, those may all lack a named part, so
// the named parts stand in for it too.
fn near(chosen: [Size], quoted: [Size], terms: Terms) -> List<PartSet> {
  claim every other: PartSet {
    if is_near(other, chosen, quoted, terms.named) { result.has(other) }
  }

  claim if has_no_repeats(quoted) {
    every other in result { has_no_repeats(other) }
  }

  var found = sets.neighbors(quoted, chosen)
  if chosen.is_empty() and not terms.named.is_empty() {
    least = terms.least_set(quoted)
    found += sets.neighbors(quoted, least)
    found.push(least)
  }

  found
}

// A new guess at each of these sets that meets the terms, and has none yet.
fn unlisted_among(wanted: [PartSet], guesses: [Guess], home: House, terms: Terms) -> List<Guess> {
  proved require every parts in wanted { has_no_repeats(parts) }
  claim every guess in result { guess.verdict is :untried }
  claim if result.is_empty() { lists_each(guesses, wanted, home, terms) }

  listed = Set.of(guesses.map(guess => guess.parts))
  allowed(home, wanted.filter(parts => not listed.has(parts)), terms)
}

fn allowed(home: House, all: [PartSet], terms: Terms) -> List<Guess> {
  proved require every parts in all { has_no_repeats(parts) }
  claim every guess in result { guess.verdict is :untried }
  claim lists_each(result, all, home, terms)

  all.filter(parts => terms.allow(home, parts)).map(parts => Guess.new(home, parts))
}

spec fn lists_each(guesses: [Guess], wanted: [PartSet], home: House, terms: Terms) -> Bool {
  every parts in wanted {
    if terms.are_met(home, parts) { lists(guesses, parts) }
  }
}

spec fn lists_each_if_few(guesses: [Guess], quoted: [Size], home: House, terms: Terms) -> Bool {
  every parts: PartSet {
    if is_among_few(parts, quoted, terms.named) and terms.are_met(home, parts) {
      lists(guesses, parts)
    }
  }
}

spec fn lists_each_rival(
  guesses: [Guess],
  chosen: [Size],
  ranked: [Replacement],
  home: House,
  terms: Terms,
) -> Bool {
  every rival: PartSet {
    if is_rival(rival, chosen, ranked, home, terms) { lists(guesses, rival) }
  }
}

// Whether none of these sets beats `best`, so long as the guesses at them are hopeful.
spec fn has_no_winner(
  guesses: [Guess],
  best: Outcome,
  home: House,
  today: Outcome,
  terms: Terms,
  max_passes: Passes,
) -> Bool {
  if are_hopeful(guesses, home, today, max_passes) {
    every guess in guesses {
      if terms.are_met(home, guess.parts) { not beats(guess.parts, best, home, today, max_passes) }
    }
  }
}

// Whether each of these sets that doesn't settle falls short of `best` by its guess alone.
spec fn has_no_unsettled_hope(
  guesses: [Guess],
  best: Outcome,
  home: House,
  today: Outcome,
  terms: Terms,
  max_passes: Passes,
) -> Bool {
  every guess in guesses {
    if terms.are_met(home, guess.parts)
        and not guess.parts.is_empty()
        and fails_to_settle(home, today, guess.parts, max_passes) {
      falls_short(guess, today, best)
    }
  }
}
