// Finds the sets that are worth a close look, when there are too many quotes to list every set.
//
// It guesses at every set of the pipes that matter most. A set *leads* if it's steadier than all
// the cheaper ones, and the sets that are one pipe away from each leader are guessed at in turn,
// until there are no new leaders. Nothing here is trusted: plan.stet judges whatever is proposed.
import ./guess { Guess, Guesser }
import ./house { Budget, House }
import ./replacement { Outcome, Replacement, cost_of, gain, objection, quick_outcome_after }
import ./sets { PipeSet }
import ./solver { Passes }

// Each extra pipe doubles the first round. With 10, a long route to the shower led to misses.
const core_size = 13

// Thirty quotes stay well under this. A hundred have millions of swaps, so most have to be skipped.
const max_seen_for_swaps = 50_000

// With this many passes, a set is all but sure to settle if today's house has.
const ample_passes = 50

// Returns the sets that lead or nearly do, in order of cost.
pub fn promising_sets(
  home: House,
  today: Outcome,
  ranked: [Replacement],
  budget: Budget,
  max_passes: Passes,
  edit guesser: Guesser,
) -> List<Guess> {
  quoted = ranked.map(each => each.pipe)
  var fresh = sets.subsets(core_pipes(home, today, ranked)), seen = Set.of(fresh)
  var guesses = List<Guess>(), solved = Map<PipeSet, Outcome?>(), explored = Set<PipeSet>()
  loop {
    for pipes in take fresh {
      if cost_of(home, pipes) <= budget { guesses.push(Guess.new(home, pipes)) }
    }

    guesses.sort_by_int(guess => guess.cost.units)
    var full = List<Guess>(), harmless = List<PipeSet>()
    loop {
      guesser.sharpen(edit guesses)
      full = guesses.filter(guess => guesser.is_full(guess))
      full.sort_by(guess => (guess.cost, guess.floor.swing))
      solved_before = solved.size
      harmless = harmless_leaders(today, full, guess => {
        if max_passes >= ample_passes and guesser.is_surely_harmless(guess) { return guess.floor }
        solved.get_or_insert_by(guess.pipes, () => {
          quick_outcome_after(home, today, guess.pipes, max_passes)
        })
      })

      // A set that turns out to do harm may have been hiding dearer ones.
      if solved.size == solved_before { break }
      for edit guess in guesses {
        if guesser.is_full(guess) and solved.get(guess.pipes) is some(outcome) {
          guess.is_ruled_out = outcome is not some(after) or objection(today, after) is not none
        }
      }
    }

    // A set that does harm may stop doing it with one more pipe, so those leaders are explored too.
    fresh = []
    for leader in harmless + leaders(full) {
      if not explored.add(leader) { continue }
      nearby = if seen.size < max_seen_for_swaps {
        sets.neighbors(quoted, leader)
      } else {
        sets.added_or_dropped(quoted, leader)
      }

      for pipes in nearby {
        if seen.add(pipes) { fresh.push(pipes) }
      }
    }

    guesses.retain(guess => guesser.is_full(guess))
    if fresh.is_empty() { return guesses }
  }
}

// The pipes that carry the shower's water matter most, even those that do harm or nothing by
// themselves. After that, it goes by how far each one moves the swing, up or down.
fn core_pipes(home: House, today: Outcome, ranked: [Replacement]) -> List<Size> {
  route = home.shower_route()
  by_weight = ranked.sorted_by(each => {
    (not route.has(each.pipe), -(each.outcome.map(after => gain(today, after).abs()) else 0.0))
  })

  core = by_weight.first_items(core_size).map(each => each.pipe)
  ranked.map(each => each.pipe).filter(pipe => core.has(pipe))
}

// The leaders by estimate alone, of guesses that are in order of cost.
fn leaders(guesses: [Guess]) -> List<PipeSet> {
  var found = List<PipeSet>(), least_swing = F64.infinity()
  for guess in guesses {
    if guess.floor.swing < least_swing {
      least_swing = guess.floor.swing
      found.push(guess.pipes)
    }
  }

  found
}

// The leaders among the sets that do no harm. A rare combination can do harm that no estimate
// shows, so a set has to be solved before it may stand in the way of dearer ones.
fn harmless_leaders(
  today: Outcome,
  guesses: [Guess],
  solve: fn(Guess) -> Outcome?,
) -> List<PipeSet> {
  var found = List<PipeSet>(), least_swing = today.swing, to_beat = today.swing
  for guess in guesses {
    if guess.floor.swing >= to_beat or not guess.might_help(today) { continue }
    after = solve(guess) else continue
    if after.swing < least_swing and objection(today, after) is none {
      least_swing = after.swing
      found.push(guess.pipes)

      // Where estimates are far too hopeful, nearly all would beat the real swing, and be solved.
      to_beat = min(after.swing, guess.floor.swing + 0.01 * today.swing)
    }
  }

  found
}
