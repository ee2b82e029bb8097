import ./replacement { rank }
import ./samples { old_house, random_house, three_baths, two_baths }

fn today_in(home: House) -> Outcome { outcome_after(home, [], 100) else panic("this settles") }

fn plan_for(home: House, budget: Budget) -> Plan {
  today = today_in(home)
  best_within(home, today, rank(home, today, 100), budget, 100)
}

fn names_for(budget: Budget) -> Text {
  home = old_house()
  plan_for(home, budget).pipes.map(pipe => home.pipes[pipe].name).join(" ")
}

test names_for {
  0       => ""
  259.99  => ""
  260     => "cellar"
  320     => "cold-trunk"
  1099.99 => "cold-trunk cellar hot-trunk"
  1100    => "cold-trunk cold-riser"
}

fn advice_for(home: House, budget: Budget) -> Text {
  chosen = plan_for(home, budget)
  names = chosen.pipes.map(pipe => home.pipes[pipe].name).join(" ")
  "{names}: {chosen.cost}, {gain(today_in(home), chosen.outcome).to_fixed(1)}%"
}

test "the example's nine quotes get the best set" {
  expect advice_for(old_house(), 2200)
    == "cold-trunk cold-riser hot-riser hot-trunk: 2140.00, 82.6%"
}

test "two bathrooms' seventeen quotes get the best set" {
  expect advice_for(two_baths(), 2200)
    == "cold-bath1 cold-riser cellar cold-trunk heater-feed hot-trunk: 2110.00, 59.8%"
}

test "three bathrooms' twenty-two quotes get the best set" {
  set_time_limit(120s)
  cold = "cold-bath1 cold-riser cold-trunk"
  cases: List<(Budget, Text)> = [
    (1000, "cold-bath1 cold-trunk hot-trunk: 920.00, 26.4%"),
    (2000, "{cold} heater-feed hot-trunk: 1830.00, 50.6%"),
    (2839.99, "{cold} hot-riser heater-feed hot-bath1 hot-trunk: 2835.00, 69.2%"),
    (3000, "{cold} cellar hot-riser heater-feed hot-trunk: 2840.00, 72.1%"),
    (5000, "{cold} cellar hot-riser heater-feed hot-bath1 hot-trunk: 3115.00, 75.8%"),
  ]

  (budget, expected) = cases[each(0..5)]
  expect advice_for(three_baths(), budget) == expected
}

// The most that any affordable set gains, by trying them all.
fn best_gain(home: House, budget: Budget) -> F64 {
  var sets: List<(List<Size>, Money)> = [([], 0)]
  for position, pipe in home.pipes {
    quote = pipe.quote else continue
    for (pipes, cost) in copy sets {
      if cost + quote.cost <= budget { sets.push((pipes + [position], cost + quote.cost)) }
    }
  }

  today = today_in(home)
  var best = 0.0
  for (pipes, _) in sets {
    after = outcome_after(home, pipes, 100) else continue
    if objection(today, after) is none { best = max(best, gain(today, after)) }
  }

  best
}

test "the example's plan is within a percent of the best of all sets" {
  set_time_limit(120s)
  budget: Budget = each(600, 1099.99, 1500, 2500)
  found = gain(today_in(old_house()), plan_for(old_house(), budget).outcome)
  expect found >= best_gain(old_house(), budget) - 1.0
}

test "a plan is affordable, and does what it says without harm" (seed: u32, fifties: u8) {
  home = random_house(seed, :ordinary, 3)
  today = today_in(home)
  budget = Budget.of(Money.units(5000 * (fifties % 40))) else panic("that's in range")
  chosen = plan_for(home, budget)
  var bill: Money = 0
  for pipe in chosen.pipes {
    bill += home.pipes[pipe].quote?.cost else panic("it has a quote")
  }

  expect bill == chosen.cost and bill <= budget
  expect Set.of(chosen.pipes).size == chosen.pipes.size

  after = outcome_after(home, chosen.pipes, 100) else panic("a plan has settled")
  expect after == chosen.outcome
  expect chosen.pipes.is_empty() or after.swing < today.swing
  expect after.flow >= today.flow and after.scald_chance <= today.scald_chance
  expect after.hottest <= today.hottest or after.hottest < 44
}

// In each of these houses, a pipe of the best set does harm or nothing by itself.
test "finds pipes that only help together" {
  home = random_house(each(390, 774, 816, 951, 1858), :ordinary, 5)
  found = gain(today_in(home), plan_for(home, 2100).outcome)
  expect found >= best_gain(home, 2100) - 1.0 and found > 40.0
}
