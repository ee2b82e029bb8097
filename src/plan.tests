import random
import /test/drawn
import /test/random_houses {
  Style, quoted_in, random_house, random_house_with_mixer_quote, thermostatic,
}
import /test/rivals
import ./harm { gain, objection }
import ./helpers { budget_of, today_in }
import ./house { Budget }
import ./known_houses { large_house, old_house, one_toilet_house, three_baths, two_baths }
import ./ranking { rank }
import ./replacement { cost_of }
import ./steady { has_negligible_swing }

fn choice_for(home: House, budget: Budget, named: [Size] = []) -> Choice {
  today = today_in(home)
  best_within(home, today, rank(home, today, 100), Terms { budget, named }, 100)
}

// An ordinary house leaves no doubts.
fn plan_for(home: House, budget: Budget, named: [Size] = []) -> Plan {
  choice = choice_for(home, budget, named)
  expect choice.doubts.is_empty()
  choice.plan
}

// Keeps a few of a house's fixtures, so that it's quick to solve many times.
fn with_fixtures(home: House, count: Size, seed: Int) -> House {
  var rng = random.new(seed)
  House { ..home, fixtures: rng.sample(home.fixtures, count) }
}

// What the named parts cost, and this much more.
fn budget_beyond(home: House, named: [Size], spare: Int) -> Budget {
  budget_of(cost_of(home, named).units.ceil_div(100) + spare)
}

// Solves every affordable set that has the named parts, and returns those that help and do no harm.
fn every_helpful_plan(home: House, budget: Budget, named: [Size] = []) -> List<Plan> {
  today = today_in(home)
  var sets: List<(List<Size>, Money)> = [([], 0)]
  for next in rank(home, today, 100) {
    for (pipes, cost) in copy sets {
      if cost + next.cost <= budget { sets.push((pipes + [next.part], cost + next.cost)) }
    }

    if named.has(next.part) { sets.retain(set => set.0.has(next.part)) }
  }

  sets.filter_map(((pipes, cost)) => {
    outcome = try outcome_after(home, pipes, 100)
    if objection(today, outcome) is not none { return none }
    Plan { parts: pipes, cost, outcome }
  })
}

// The most that any affordable set gains.
fn best_gain(home: House, budget: Budget, named: [Size] = []) -> F64 {
  today = today_in(home)
  every_helpful_plan(home, budget, named).map(plan => gain(today, plan.outcome)).max() else 0.0
}

// The examples.

fn names_for(budget: Budget) -> Text {
  home = old_house()
  plan_for(home, budget).parts.map(pipe => home.pipes[pipe].name).join(" ")
}

test names_for {
  0       => ""
  259.99  => ""
  260     => "cellar"
  320     => "cold-trunk"
  1099.99 => "cold-trunk cellar hot-trunk"
  1100    => "cold-trunk cold-riser"
}

fn advice_for(home: House, budget: Budget) -> Text {
  chosen = plan_for(home, budget)
  names = chosen.parts.map(pipe => home.pipes[pipe].name).join(" ")
  "{names}: {chosen.cost}, {gain(today_in(home), chosen.outcome).to_fixed(1)}%"
}

test "the example's nine quotes get the best set" {
  expect advice_for(old_house(), 2200)
    == "cold-trunk cold-riser hot-riser hot-trunk: 2140.00, 82.6%"
}

test "two bathrooms' seventeen quotes get the best set" {
  expect advice_for(two_baths(), 2200)
    == "cold-bath1 cold-riser cellar cold-trunk heater-feed hot-trunk: 2110.00, 59.8%"
}

test "three bathrooms' twenty-two quotes get the best set" {
  set_time_limit(120s)
  cold = "cold-bath1 cold-riser cold-trunk"
  cases: List<(Budget, Text)> = [
    (1000, "cold-bath1 cold-trunk hot-trunk: 920.00, 26.4%"),
    (2000, "{cold} heater-feed hot-trunk: 1830.00, 50.6%"),
    (2839.99, "{cold} hot-riser heater-feed hot-bath1 hot-trunk: 2835.00, 69.2%"),
    (3000, "{cold} cellar hot-riser heater-feed hot-trunk: 2840.00, 72.1%"),
    (5000, "{cold} cellar hot-riser heater-feed hot-bath1 hot-trunk: 3115.00, 75.8%"),
  ]

  (budget, expected) = cases[each(0..5)]
  expect advice_for(three_baths(), budget) == expected
}

test "the example's plan is within a percent of the best of all sets" {
  set_time_limit(120s)
  budget: Budget = each(600, 1099.99, 1500, 2500)
  found = gain(today_in(old_house()), plan_for(old_house(), budget).outcome)
  expect found >= best_gain(old_house(), budget) - 1.0
}

// A plan is sound.

test "a plan is affordable, and does what it says without harm" (seed: u32, fifties: u8) {
  home = random_house(seed, :ordinary, 3)
  today = today_in(home)
  budget = budget_of(50 * Int(fifties % 40))
  chosen = plan_for(home, budget)
  var bill: Money = 0
  for pipe in chosen.parts {
    bill += home.pipes[pipe].quote?.cost else panic("it has a quote")
  }

  expect bill == chosen.cost and bill <= budget
  expect Set.of(chosen.parts).size == chosen.parts.size

  after = outcome_after(home, chosen.parts, 100) else panic("a plan has settled")
  expect after == chosen.outcome
  expect chosen.parts.is_empty() or after.swing < today.swing
  expect after.flow >= today.flow and after.scald_chance <= today.scald_chance
  expect after.hottest <= today.hottest or after.hottest < 44
}

test "a large house's plan with a new mixer has the figures of the house with that work done" {
  set_time_limit(120s)
  var rng = random.new(1), home = rivals.with_quotes(large_house(14), 4, edit rng)
  home.shower.quote = house.MixerQuote { valve_flow: 16.0, cost: 500 }
  chosen = plan_for(home, 1500)
  expect chosen.parts.size > 1 and chosen.parts.has(home.mixer_part())

  var rebuilt = thermostatic(home)
  (rebuilt.shower.valve_flow, rebuilt.shower.quote) = (16.0, none)
  for position, edit pipe in rebuilt.pipes {
    if chosen.parts.has(position) { pipe = pipe.renewed() }
  }

  expect chosen.outcome == Outcome { ..today_in(rebuilt), has_new_mixer: true }
}

fn pipes_called(home: House, names: Str) -> List<Size> {
  names.words().map(name => {
    Size(home.pipes.find_where(pipe => pipe.name == name) else panic("the house has this pipe"))
  })
}

test "named parts aren't bought if they cost too much, do harm or don't help" {
  home = each(old_house(), two_baths())
  cases: List<(Str, Budget)> = [
    ("cellar service", 2659.99),
    ("hot-trunk hot-riser", 1100),
    (if home.fixtures.size == 7 { "shower-cold" } else { "hot-bath2" }, 350),
  ]

  (names, budget) = cases[each(0..3)]
  expect not plan_for(home, budget).parts.is_empty()
  expect plan_for(home, budget, pipes_called(home, names))
    == Plan { parts: [], cost: 0, outcome: today_in(home) }
}

test "a named part that would choke the shower isn't bought" {
  var home = each(old_house(), two_baths())
  (home.pipes[0].length, home.pipes[0].quote) = (40.0, house.Quote { bore: 2.0, cost: 100 })
  expect outcome_after(home, [0], 100) is none
  expect plan_for(home, 1500, [0]).parts.is_empty()
}

test "every part may be named, in any order and more than once" {
  home = three_baths()
  named = quoted_in(home).reversed() + quoted_in(home)
  expect plan_for(home, budget_beyond(home, quoted_in(home), 0), named).parts
    == rank(home, today_in(home), 100).map(each => each.part)
}

// With few quotes, it's what trying every set gives.

fn expect_same_as_every_set(home: House, budget: Budget, named: [Size]) {
  today = today_in(home)
  helpful = every_helpful_plan(home, budget, named)
  var expected = Plan { parts: [], cost: 0, outcome: today }
  for plan in helpful.sorted_by(plan => (plan.cost, plan.outcome.swing)) {
    if gain(today, plan.outcome) >= gain(today, expected.outcome) + 1.0 { expected = plan }
  }

  chosen = plan_for(home, budget, named)
  expect chosen == expected
  expect helpful.all(plan => gain(today, plan.outcome) < gain(today, chosen.outcome) + 1.0)
}

// Drops quotes at random until there are this many, and draws a budget.
fn expect_what_every_set_gives(take home: House, quotes: Int, edit rng: random.Rng) {
  while home.pipes.count(pipe => pipe.quote is not none) > quotes {
    home.pipes[rng.below(home.pipes.size)].quote = none
  }

  expect_same_as_every_set(home, budget_of(rng.between(1000, 6000)), [])
}

test "with up to ten quotes, the plan is the one that trying every set gives" (seed: u32) {
  set_time_limit(120s)
  var rng = random.new(seed)
  home = with_fixtures(drawn.house_with(seed, 2, 16), 5, seed)
  expect_what_every_set_gives(home, 10 - rng.below(3), edit rng)
}

// With nine fixtures, a guess has a third of the combinations. The busier they are, the more it
// misses.
test "the plan is the one that every set gives, even if the guesses leave a lot out" (
  seed: u32,
  busier: u8,
) {
  set_time_limit(120s)
  var rng = random.new(seed), home = drawn.house_with(seed, 3, 22)
  home = with_fixtures(home, 9, seed)
  for edit fixture in home.fixtures { fixture.busy *= F64(1 + busier % 5) }
  route = home.shower_route()
  for position, edit pipe in home.pipes {
    if not route.has(position) { pipe.quote = none }
  }

  expect_what_every_set_gives(home, 6, edit rng)
}

test "the plan is the one that every set gives, with a mixer among the quotes" (
  seed: u32,
  is_fitted: Bool,
) {
  set_time_limit(120s)
  var rng = random.new(seed), home = with_fixtures(drawn.house_with(seed, 2, 16), 5, seed)
  if is_fitted { home = thermostatic(home) }
  expect_what_every_set_gives(drawn.with_mixer_quote(home, seed), 9 - rng.below(3), edit rng)
}

test "with ten quotes besides the named parts, the plan is the one that every set gives" (
  seed: u32,
) {
  set_time_limit(120s)
  var rng = random.new(seed), home = with_fixtures(drawn.house_with(seed, 2, 16), 5, seed)
  count = rng.between(1, 4)
  home = drawn.with_mixer_quote(rivals.with_quotes(home, count + 9 - rng.below(3), edit rng), seed)
  if rng.chance(0.5) { home.shower.quote = none }
  named = rng.sample(quoted_in(home), count)
  expect_same_as_every_set(home, budget_beyond(home, named, rng.between(0, 3000)), named)
}

test "in a large house with few quotes, no set at all gains a whole point" {
  set_time_limit(120s)
  seed = each(1, 2)
  var rng = random.new(seed)
  home = with_fixtures(drawn.house_with(seed, 4, 24), 14, seed)
  expect rivals.check_plan(rivals.with_quotes(home, 6, edit rng), 1500)
}

// With many, it's near the best.

test "with many quotes, no pipe added, dropped or swapped gains a whole point" (seed: u32) {
  set_time_limit(120s)
  var rng = random.new(seed)
  home = with_fixtures(drawn.house_with(seed, 3, rng.between(18, 26)), 4, seed)
  (today, budget) = (today_in(home), budget_of(rng.between(500, 3500)))
  chosen = plan_for(home, budget)
  quoted = rank(home, today, 100).map(each => each.part)
  expect chosen.parts == quoted.filter(pipe => chosen.parts.has(pipe))
  expect chosen.cost <= budget and chosen.outcome == outcome_after(home, chosen.parts, 100)

  var smaller: List<List<Size>> = [chosen.parts]
  for dropped in chosen.parts { smaller.push(chosen.parts.filter(pipe => pipe != dropped)) }
  unused = quoted.filter(pipe => not chosen.parts.has(pipe))
  for pipes in smaller + smaller.flat_map(kept => unused.map(added => kept + [added])) {
    bill = pipes.sum(pipe => home.pipes[pipe].quote?.cost.units else panic("it has a quote"))
    after = outcome_after(home, pipes, 100) else continue
    if bill <= budget.units and objection(today, after) is none {
      expect gain(today, after) < gain(today, chosen.outcome) + 1.0
    }
  }
}

test "in a large house with many quotes, no pipe added, dropped or swapped gains a whole point" {
  set_time_limit(120s)
  var rng = random.new(1)
  expect rivals.check_plan(rivals.with_quotes(large_house(14), 13, edit rng), 1500)
}

test "with many quotes, no rival that has the named parts gains a whole point" (seed: u32) {
  set_time_limit(120s)
  var rng = random.new(seed), home = with_fixtures(drawn.house_with(seed, 3, 22), 4, seed)
  if rng.chance(0.5) { home = drawn.with_mixer_quote(home, seed) }
  named = rng.sample(quoted_in(home), rng.between(1, 5))
  _ = rivals.check_plan(home, budget_beyond(home, named, rng.between(0, 2000)), named)
}

// The seeds are fixed, since the search is allowed a rare miss.
test "in ordinary houses with many quotes, no set at all gains a whole point" {
  set_time_limit(120s)
  seed = each(0..8)
  home = with_fixtures(drawn.house_with(seed, 2, 15 + seed % 4), 7, seed)
  found = gain(today_in(home), plan_for(home, 2000).outcome)
  expect best_gain(home, 2000) < found + 1.0
}

// The seeds are fixed, since the search is allowed a rare miss.
test "in ordinary houses, no set at all that has the named parts gains a whole point" {
  set_time_limit(120s)
  seed = each(0..8)
  var rng = random.new(seed)
  home = with_fixtures(drawn.house_with(seed, 2, 17 + seed % 4), 7, seed)
  named = rng.sample(quoted_in(home), 1 + seed % 3)
  budget = budget_beyond(home, named, 1800)
  found = gain(today_in(home), plan_for(home, budget, named).outcome)
  expect best_gain(home, budget, named) < found + 1.0
}

// In each of these houses, a pipe of the best set does harm or nothing by itself.
test "finds pipes that only help together" {
  home = random_house(each(390, 774, 816, 951, 1858), :ordinary, 5)
  found = gain(today_in(home), plan_for(home, 2100).outcome)
  expect found >= best_gain(home, 2100) - 1.0 and found > 40.0
}

// The full guesses cover only an eighth of the time here. No affordable set is steadier than 44.6%.
test "a house whose taps run half of the time gets the best set" {
  set_time_limit(120s)
  var rng = random.new(1), home = rivals.with_quotes(drawn.house_with(1, 4, 22), 12, edit rng)
  home.fixtures = rng.sample(home.fixtures, 12)
  for edit fixture in home.fixtures { fixture.busy = 0.5 }
  expect gain(today_in(home), plan_for(home, 1500).outcome) > 43.7
}

// The best set is 1.15 points ahead of the plan before it, and only 0.17 ahead of a cheaper set.
test "a very steady set with a mixer doesn't hide one that's slightly steadier" {
  set_time_limit(120s)
  var rng = random.new(11009)
  pipes_quoted = rivals.with_quotes(drawn.house_with(11009, 2, 15), 10, edit rng)
  home = drawn.with_mixer_quote(pipes_quoted, 11009)
  expect gain(today_in(home), plan_for(home, 3290).outcome) > 93.7
}

// A mixer's quote does no harm.

fn expect_no_loss_from_quote(home: House, seed: Int, budget: Budget, named: [Size] = []) {
  (today, quoted) = (today_in(home), drawn.with_mixer_quote(home, seed))
  if has_negligible_swing(today) { return }
  without = plan_for(home, budget, named)
  of_pipes = best_of_pipes(quoted, today, rank(quoted, today, 100), Terms { budget, named }, 100)
  expect of_pipes.plan == without and of_pipes.doubts.is_empty()
  expect gain(today, plan_for(quoted, budget, named).outcome) > gain(today, without.outcome) - 1.0
}

test "a quote for a mixer never costs the plan a whole point" (seed: u32) {
  set_time_limit(120s)
  var rng = random.new(seed), home = with_fixtures(drawn.house_with(seed, 3, 20), 4, seed)
  home = rivals.with_quotes(home, each(10, rng.between(1, 20)), edit rng)
  expect_no_loss_from_quote(home, seed, budget_of(rng.between(300, 2500)))
}

// One search of all the parts falls 6.7 points short of the pipes' own plan here.
test "a quote for a mixer costs no whole point, even where it leads the search astray" {
  set_time_limit(120s)
  var home = with_fixtures(drawn.house_with(6, 3, 24), 10, 6)
  for edit fixture in home.fixtures { fixture.busy = 0.4 }
  expect_no_loss_from_quote(home, 6, 2750)
}

test "with named pipes, a quote for a mixer still never costs a whole point" (seed: u32) {
  set_time_limit(120s)
  var rng = random.new(seed), home = with_fixtures(drawn.house_with(seed, 3, 20), 4, seed)
  home = rivals.with_quotes(home, each(12, rng.between(2, 20)), edit rng)
  named = rng.sample(quoted_in(home), 2)
  expect_no_loss_from_quote(home, seed, budget_beyond(home, named, rng.between(0, 1500)), named)
}

// The search's guesses are hopeful.

// This is what the claim for rule 7 supposes.
fn expect_hopeful_search(home: House, budget: Budget, named: [Size] = []) {
  today = outcome_after(home, [], 100) else return
  if has_negligible_swing(today) { return }
  for guess in choice_for(home, budget, named).guesses {
    real = trusted_outcome_after(home, today, guess.parts, 100) else continue
    expect guess.is_hopeful(today, real)
  }
}

test "no set is better than the guess that the search made at it" (seed: u32, style: Style) {
  set_time_limit(120s)
  expect_hopeful_search(random_house(seed, style, 7), 1200)
}

test "no set with a new mixer is better than the search's guess at it" (seed: u32, style: Style) {
  set_time_limit(120s)
  expect_hopeful_search(random_house_with_mixer_quote(seed, style, 7), 1200)
}

test "no set with named parts is better than the guess at it" (seed: u32, style: Style) {
  set_time_limit(120s)
  var rng = random.new(seed)
  home = random_house_with_mixer_quote(seed, style, 7)
  named = quoted_in(home).filter(_ => rng.chance(0.2))
  expect_hopeful_search(home, budget_beyond(home, named, 800), named)
}

test "no set is better than the search's guess when the quick solver judges the sets" {
  set_time_limit(120s)
  var home = large_house(14)
  for edit pipe in home.pipes {
    if pipe.name is not "cold-trunk" | "cold-bath1" | "hot-trunk" { pipe.quote = none }
  }

  expect_hopeful_search(home, 700)
  chosen = plan_for(home, 700)
  expect chosen.parts.size == 2 and chosen.outcome != outcome_after(home, chosen.parts, 100)
}

test "no set is better than the search's guess when the screen rules sets out" {
  set_time_limit(120s)
  var rng = random.new(1)
  home = rivals.with_quotes(one_toilet_house(14), 8, edit rng)
  expect choice_for(home, 2000).guesses.any(guess => guess.verdict is :screened_out)
  expect_hopeful_search(home, 2000)
  _ = rivals.check_plan(home, 2000)
}
