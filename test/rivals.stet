// Sets a plan beside its rivals, guesses beside their sets, and the quick solver beside the first.
// The tests make these checks in a few large houses, and slow/large_plans.stet makes them in many.
import parallel
import random
import /src/guess { Guess, Guesser }
import /src/house { Budget, House }
import /src/plan
import /src/quick_solver { quick_pass_limit }
import /src/quick_survey
import /src/ranking { rank }
import /src/replacement { Outcome, outcome_after }
import /src/steady { has_negligible_swing }
import /src/terms { Terms }
import /src/trust { is_allowed_for, trusted_outcome_after, worst_case }
import ./random_houses { quoted_in }

// The two solvers' gains may differ by this many points.
const rounding = 0.02

pub data Broken { why: Text }

// Keeps this many pipes' quotes, and those on the shower's route for as long as it can.
pub fn with_quotes(take home: House, count: Size, edit rng: random.Rng) -> House {
  var quoted = quoted_in(home).filter(part => part != home.mixer_part())
  rng.shuffle(edit quoted)
  route = home.shower_route()
  quoted.sort_by(pipe => not route.has(pipe))
  for pipe in quoted[min(count, quoted.size)..] { home.pipes[pipe].quote = none }
  home
}

// Checks rules 4, 5, 7 and 13. Returns whether the plan's figures came from the quick solver.
pub fn check_plan(home: House, budget: Budget, named: [Size] = []) -> Bool {
  today = outcome_after(home, [], 100) else panic("an ordinary house settles")
  if has_negligible_swing(today) { return false }
  chosen = plan.best_within(home, today, rank(home, today, 100), Terms { budget, named }, 100).plan
  real = outcome_after(home, chosen.parts, 100) else fail Broken { why: "the plan doesn't settle" }
  if cents_for(home, chosen.parts) > budget.units or not is_harmless(today, real) {
    fail Broken { why: "{chosen.parts} is too dear, or does harm" }
  }

  if not chosen.parts.is_empty() and named.any(part => not chosen.parts.has(part)) {
    fail Broken { why: "{chosen.parts} lacks one of {named}" }
  }

  extras = chosen.parts.filter(part => not named.has(part))
  rivals = rivals_of(extras, quoted_in(home).filter(part => not named.has(part)))
    .map(set => set + named)
    .filter(set => cents_for(home, set) <= budget.units)
  for at, outcome in parallel.map(rivals, set => outcome_after(home, set, 100)) {
    after = outcome else continue
    points = 100.0 * (real.swing - after.swing) / today.swing
    if is_harmless(today, after) and points >= 1.0 + rounding {
      fail Broken { why: "{rivals[at]} is {points} points steadier than {chosen.parts}" }
    }
  }

  chosen.outcome != real
}

fn rivals_of(chosen: [Size], quoted: [Size]) -> List<List<Size>> {
  if quoted.size <= 10 {
    var all: List<List<Size>> = [[]]
    for pipe in quoted { all += all.map(set => set + [pipe]) }
    return all
  }

  var kept: List<List<Size>> = [chosen]
  for dropped in chosen { kept.push(chosen.filter(pipe => pipe != dropped)) }
  unused = quoted.filter(pipe => not chosen.has(pipe))
  kept + kept.flat_map(set => unused.map(added => set + [added]))
}

fn cents_for(home: House, parts: [Size]) -> Int {
  parts.sum(part => home.price_of(part)?.units else panic("it has a quote"))
}

fn is_harmless(today: Outcome, after: Outcome) -> Bool {
  (tenths, spare) = if today.can_scald and after.has_new_mixer {
    (9, today.scald_chance)
  } else {
    (10, 0.0)
  }

  after.swing <= today.swing
    and 10 * after.flow.units >= tenths * today.flow.units
    and after.scald_chance <= today.scald_chance
    and after.dry_chance <= today.dry_chance + 0.001 + spare
    and (after.hottest <= today.hottest or not after.can_scald)
}

// Checks what the claim for rule 7 supposes, at every depth.
pub fn check_guesses(home: House, seed: Int) {
  today = outcome_after(home, [], 100) else return
  var rng = random.new(seed), guesser = Guesser.new(home, today), guesses = List<Guess>()
  for _ in 0..8 {
    picks = home.pipes.map(_ => rng.chance(0.4)) + [guesses.size % 2 == 0]
    guesses.push(Guess.new(home, quoted_in(home).filter(part => picks[part])))
  }

  outcomes = parallel.map(guesses, guess => trusted_outcome_after(home, today, guess.parts, 100))
  for _ in 0..guesser.sample.max_depth() {
    guesser.deepen(edit guesses, List.filled_by(guesses.size, at => Size(at)))
    for at, guess in guesses {
      if outcomes[at] is some(real) and not guess.is_hopeful(today, real) {
        fail Broken { why: "{guess.parts} gives {real}, but its guess was {guess.floor}" }
      }
    }
  }
}

// Checks what the claims for rule 5 suppose, for each quote and for two sets of them.
pub fn check_allowance(home: House, seed: Int) {
  var rng = random.new(seed), sets = quoted_in(home).map(pipe => List.filled(1, pipe))
  for _ in 0..2 { sets.push(quoted_in(home).filter(_ => rng.chance(0.5))) }
  for at, found in quick_survey.totals(home, sets.map(set => set[..]), quick_pass_limit) {
    first = outcome_after(home, sets[at], 100) else continue
    if found is some(totals) and not is_allowed_for(first, home, totals) {
      fail Broken {
        why: "{sets[at]} gives {first}, but the allowance was {worst_case(home, totals)}",
      }
    }
  }
}
