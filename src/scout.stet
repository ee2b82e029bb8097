// Finds the sets that are worth a close look, when there are too many quotes to solve every set.
//
// It estimates every set of the pipes that matter most. A set *leads* if it's steadier than all the
// cheaper ones, and the sets that are one pipe away from each leader are estimated in turn, until
// there are no new leaders. Nothing here is trusted: plan.stet judges whatever is proposed.
import parallel
import ./house { Budget, House, Money }
import ./replacement {
  Outcome, Replacement, cost_of, estimate_after, gain, objection, quick_outcome_after,
}
import ./sets { PipeSet }
import ./solver { Passes }
import ./survey

// Each extra pipe doubles the first round. With 10, a long route to the shower led to misses.
const core_size = 13

// Thirty quotes stay well under this. A hundred have millions of swaps, so most have to be skipped.
const max_seen_for_swaps = 50_000

data Guess { pipes: PipeSet, cost: Money, estimate: Outcome }

pub fn promising_sets(
  home: House,
  today: Outcome,
  ranked: [Replacement],
  budget: Budget,
  max_passes: Passes,
) -> List<PipeSet> {
  quoted = ranked.map(each => each.pipe)

  // That's 512 of 4,096 combinations, or 8,192 of a million, which cover about 99% of the time.
  sample = survey.likeliest(home, 8 * (1 << home.fixtures.size).isqrt())
  var fresh = sets.subsets(core_pipes(home, today, ranked)), seen = Set.of(fresh)
  var guesses = List<Guess>(), solved = Map<PipeSet, Outcome?>(), explored = Set<PipeSet>()
  loop {
    attempts = parallel.map(fresh.filter(pipes => cost_of(home, pipes) <= budget), pipes => {
      estimate_after(home, pipes, sample, max_passes)
        .map(estimate => Guess { pipes, cost: cost_of(home, pipes), estimate })
    })

    guesses += attempts.filter_map(attempt => attempt)
    guesses.sort_by(guess => (guess.cost, guess.estimate.swing))
    harmless = harmless_leaders(today, guesses, pipes => {
      solved.get_or_insert_by(pipes, () => quick_outcome_after(home, today, pipes, max_passes))
    })

    // A set that does harm may stop doing it with one more pipe, so those leaders are explored too.
    fresh.clear()
    for leader in harmless + leaders(guesses) {
      if not explored.add(leader) { continue }
      nearby = if seen.size < max_seen_for_swaps {
        sets.neighbors(quoted, leader)
      } else {
        sets.added_or_dropped(quoted, leader)
      }

      for pipes in nearby {
        if seen.add(pipes) { fresh.push(pipes) }
      }
    }

    if fresh.is_empty() { return harmless }
  }
}

// The pipes that carry the shower's water matter most, even those that do harm or nothing by
// themselves. After that, it goes by how far each one moves the swing, up or down.
fn core_pipes(home: House, today: Outcome, ranked: [Replacement]) -> List<Size> {
  route = Set.of(home.route_to(home.shower.cold) + home.route_to(home.shower.hot))
  by_weight = ranked.sorted_by(each => {
    (not route.has(each.pipe), -(each.outcome.map(after => gain(today, after).abs()) else 0.0))
  })

  core = by_weight.first_items(core_size).map(each => each.pipe)
  ranked.map(each => each.pipe).filter(pipe => core.has(pipe))
}

// The leaders by estimate alone, of guesses that are in order of cost.
fn leaders(guesses: [Guess]) -> List<PipeSet> {
  var found = List<PipeSet>(), least_swing = F64.infinity()
  for guess in guesses {
    if guess.estimate.swing < least_swing {
      least_swing = guess.estimate.swing
      found.push(guess.pipes)
    }
  }

  found
}

// The leaders among the sets that do no harm. A rare combination can do harm that no estimate
// shows, so a set has to be solved before it may stand in the way of dearer ones.
fn harmless_leaders(
  today: Outcome,
  guesses: [Guess],
  solve: fn(PipeSet) -> Outcome?,
) -> List<PipeSet> {
  var found = List<PipeSet>(), least_swing = today.swing, to_beat = today.swing
  for guess in guesses {
    if guess.estimate.swing >= to_beat or not might_help(today, guess.estimate) { continue }
    after = solve(guess.pipes) else continue
    if after.swing < least_swing and objection(today, after) is none {
      least_swing = after.swing
      found.push(guess.pipes)

      // Where estimates are far too hopeful, nearly all would beat the real swing, and be solved.
      to_beat = min(after.swing, guess.estimate.swing + 0.01 * today.swing)
    }
  }

  found
}

// An estimate adds up its chances in another order, so one that equals today's may seem higher.
fn might_help(today: Outcome, estimate: Outcome) -> Bool {
  objection(today, Outcome { ..estimate, scald_chance: 0.999 * estimate.scald_chance }) is none
}
