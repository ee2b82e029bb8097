// Ranks the quoted parts, each replaced by itself, by what they gain for the money.
import ./harm { gain, objection }
import ./house { House, Price }
import ./quick_survey { Totals }
import ./replacement { Outcome, outcome_after, quoted_for }
import ./solver { Passes }
import ./trust { is_confirmed, is_solved_in_full, quick_totals, trusted_outcomes_after }

// One part, replaced by itself.
pub data Replacement { part: Size, cost: Price, outcome: Outcome? }

// The gain for each 100 that's spent.
pub fn value_for_money(today: Outcome, after: Outcome, cost: Price) -> F64 {
  gain(today, after) * 10_000.0 / F64(cost.units)
}

// Those that are worth replacing come first, with the best value at the top.
pub fn rank(home: House, today: Outcome, max_passes: Passes) -> List<Replacement> {
  claim has_each_quote_once(home, result)

  // A row's figures are those of its own part, and rounding doesn't pass harm off as help.
  claim every row in result {
    if row.part == home.mixer_part() {
      identical(row.outcome, outcome_after(home, [row.part], max_passes))
    } else {
      any found in totals_of_each_pipe(home, today, max_passes) {
        is_solved_in_full(row.outcome, home, [row.part], found, max_passes)
          and is_confirmed(row.outcome, home, today, [row.part], found, max_passes)
      }
    }
  }

  claim every row in result {
    if row.outcome is some(after) { after.has_new_mixer == (row.part == home.mixer_part()) }
  }

  // The pipes are solved apart from the mixer, so that its quote changes nothing in their rows.
  var ranking = each_pipe_by_itself(home, today, max_passes)
  if home.shower.quote is some(quote) {
    mixer = home.mixer_part()
    outcome = outcome_after(home, [mixer], max_passes)
    ranking.push(Replacement { part: mixer, cost: quote.cost, outcome })
  }

  ranking.sort_by(each => {
    after = each.outcome else return (2, 0.0, each.part)
    (Int(objection(today, after) is not none), -value_for_money(today, after, each.cost), each.part)
  })

  ranking
}

fn each_pipe_by_itself(home: House, today: Outcome, max_passes: Passes) -> List<Replacement> {
  claim has_each_pipe_once(home, result)
  claim result.size == totals_of_each_pipe(home, today, max_passes).size
    and every at, row in result {
      is_solved_in_full(
        row.outcome,
        home,
        [row.part],
        totals_of_each_pipe(home, today, max_passes)[at],
        max_passes,
      )
    }

  claim every at, row in result {
    is_confirmed(
      row.outcome,
      home,
      today,
      [row.part],
      totals_of_each_pipe(home, today, max_passes)[at],
      max_passes,
    )
  }

  rows = unsolved_rows(home)
  sets = rows.map(row => [row.part])
  outcomes = trusted_outcomes_after(home, today, sets.map(set => set[..]), max_passes, :every_digit)
  List.filled_by(rows.size, at => Replacement { ..rows[at], outcome: outcomes[at] })
}

// What the ranking gets from the quick solver.
fn totals_of_each_pipe(home: House, today: Outcome, max_passes: Passes) -> List<Totals?> {
  sets = unsolved_rows(home).map(row => [row.part])
  quick_totals(home, today, sets.map(set => set[..]), max_passes, :every_digit)
}

// The pipes that are off the shower's route come first, since they solve best together.
fn unsolved_rows(home: House) -> List<Replacement> {
  claim has_each_pipe_once(home, result)

  var rows = List<Replacement>()
  for position, pipe in home.pipes {
    invariant rows.all_distinct(row => row.part)

    // Each quoted pipe so far has its row.
    invariant every earlier in 0..position {
      if home.pipes[earlier].quote is not none {
        any row in rows { row.part == earlier }
      }
    }

    if pipe.quote is some(quote) {
      rows.push(Replacement { part: position, cost: quote.cost, outcome: none })
    }
  }

  route = home.shower_route()
  rows.sort_by(row => route.has(row.part))
  rows
}

// Whether there's one row for each part that has a quote, at that price, and no other row.
pub spec fn has_each_quote_once(home: House, rows: [Replacement]) -> Bool {
  rows.all_distinct(row => row.part)
    and (every row in rows { quoted_for(home, row.part) == row.cost })
    and every part in 0..=home.pipes.size {
      if quoted_for(home, part) is not none {
        any row in rows { row.part == part }
      }
    }
}

// The same, for just the pipes.
spec fn has_each_pipe_once(home: House, rows: [Replacement]) -> Bool {
  rows.all_distinct(row => row.part)
    and (every row in rows { home.pipes.get(row.part)?.quote?.cost == row.cost })
    and every position, pipe in home.pipes {
      if pipe.quote is not none {
        any row in rows { row.part == position }
      }
    }
}
