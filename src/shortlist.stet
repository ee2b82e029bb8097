// Works out which of the listed sets have to be solved, to find the plan that solving them all
// gives.
//
// That plan comes from going through the sets from the cheapest, and taking each one that's a whole
// point steadier than the last one taken. So nobody opens a wall for a sliver. A set whose guess
// isn't that steady can't be taken. And one that's a point steadier than every cheaper guess is
// taken whatever came before it, so nothing cheaper has to be solved.
import ./guess { Guess, Guesser, Verdict }
import ./harm { gain, is_point_ahead, is_point_steadier }
import ./plan { Plan }
import ./quick_solver { lane_count }
import ./replacement { Outcome }
import ./sets { PartSet, has_no_repeats }

// `guesses` has every set that's been listed, in order of cost.
pub type Shortlist { pub readonly today: Outcome, pub readonly guesses: List<Guess> = [] }

pub type Step = solve(List<PartSet>) | choose(Plan)

// `open` has the positions of the unsolved sets that the plan could depend on. If there are none,
// the plan is `best`.
data Review { open: List<Size>, best: Plan }

pub fn Shortlist.new(today: Outcome) -> Shortlist { Shortlist { today } }

pub spec fn lists(guesses: [Guess], parts: [Size]) -> Bool {
  any guess in guesses { guess.parts == parts }
}

// Whether each of these guesses is untried, or has a verdict that its set had earlier.
pub spec fn has_no_new_verdict(guesses: [Guess], earlier: [Guess]) -> Bool {
  every guess in guesses {
    guess.verdict is :untried or any was in earlier {
      was.parts == guess.parts and identical(was.verdict, guess.verdict)
    }
  }
}

// Whether this is to do nothing, or is one of the solved sets' plans.
pub spec fn Shortlist.offers(self, plan: Plan) -> Bool {
  (plan.parts.is_empty() and plan.cost == 0 and identical(plan.outcome, @today))
    or any guess in @guesses { guess.verdict is :worthwhile(own) and identical(own, plan) }
}

// Whether this guess shows, by itself, that its set isn't a point ahead of `best`.
pub spec fn falls_short(guess: Guess, today: Outcome, best: Outcome) -> Bool {
  not guess.might_help(today) or not is_point_ahead(today, guess.floor, best)
}

// Whether this set's guess falls short, or solving it gave no plan that's a point ahead of `best`.
pub spec fn Shortlist.rules_out(self, guess: Guess, best: Outcome) -> Bool {
  falls_short(guess, @today, best)
    or (guess.verdict is not :untried
      and (guess.verdict is not :worthwhile(plan)
        or not is_point_ahead(@today, plan.outcome, best)))
}

pub fn Shortlist.add(edit self, edit guesser: Guesser, take more: List<Guess>) {
  proved require every guess in more { guess.verdict is :untried }
  claim has_no_new_verdict(@guesses, old @guesses)
  claim every parts: PartSet {
    if lists(old @guesses, parts) or lists(old more, parts) { lists(@guesses, parts) }
  }

  today = @today
  @guesses.append(more)
  @guesses.sort_by_int(guess => guess.cost.units)
  guesser.sharpen(edit @guesses, guess => guess.might_help(today))
}

pub fn Shortlist.record(edit self, parts: PartSet, verdict: Verdict) {
  claim @guesses.size == (old @guesses).size and every at, was in old @guesses {
    @guesses[at].parts == was.parts
      and identical(@guesses[at].verdict, if was.parts == parts { verdict } else { was.verdict })
  }

  for edit guess in @guesses {
    if guess.parts == parts { guess.record(verdict) }
  }
}

// The sets that may yet have to be solved. The steadiest are usually asked for first.
pub fn Shortlist.waiting(self) -> List<PartSet> {
  @guesses
    .filter(guess => guess.verdict is :untried and guess.might_help(@today))
    .sorted_by(guess => guess.floor.swing)
    .map(guess => guess.parts)
}

// Deepens guesses until some sets have to be solved, or those that have been decide the plan.
pub fn Shortlist.next_step(edit self, edit guesser: Guesser) -> Step {
  // No set is forgotten, and no verdict is made up.
  claim has_no_new_verdict(@guesses, old @guesses)
  claim every parts: PartSet {
    if lists(old @guesses, parts) { lists(@guesses, parts) }
  }

  claim if result is :solve(due) {
    every parts in due { has_no_repeats(parts) }
  }

  // There's a reason for passing over each of the others.
  claim if result is :choose(best) {
    @offers(best) and every guess in @guesses { @rules_out(guess, best.outcome) }
  }

  loop {
    invariant has_no_new_verdict(@guesses, old @guesses)
    invariant every parts: PartSet {
      if lists(old @guesses, parts) { lists(@guesses, parts) }
    }

    @guesses.sort_by(guess => {
      hope = best_case(@today, guess) else guess.floor
      (guess.cost, hope.swing, guess.parts[..])
    })

    Review { open, best } = @review(guesser)
    least_depth = open.map(at => @guesses[at].depth).min() else return :choose(best)
    if least_depth == guesser.sample.max_depth() {
      return :solve(open.map(at => @guesses[at].parts))
    }

    due = open.filter(at => @guesses[at].depth == least_depth)
    guesser.deepen(edit @guesses, @with_spare_lanes_filled(due))
  }
}

// The sets that didn't settle, or none if the plan would be `best` whatever they might have given.
pub fn Shortlist.doubts(self, guesser: Guesser, best: Plan) -> List<PartSet> {
  claim every parts in result { has_no_repeats(parts) }
  claim if result.is_empty() {
    every guess in @guesses {
      if guess.verdict is :unsettled { falls_short(guess, @today, best.outcome) }
    }
  }

  unsettled = @guesses.filter(guess => guess.verdict is :unsettled)
  if unsettled.is_empty() { return [] }

  // All that's known of them is their guesses, as if they'd never been tried.
  var untried = copy self
  for edit guess in untried.guesses {
    if guess.verdict is :unsettled { guess.record(:untried) }
  }

  again = untried.review(guesser)
  if again.open.is_empty() and again.best == best {
    prove every at, guess in @guesses {
      if guess.verdict is :unsettled {
        identical(untried.guesses[at].floor, guess.floor)
          and untried.guesses[at].depth == guess.depth
          and untried.guesses[at].verdict is :untried
      }
    }

    prove every guess in @guesses {
      if guess.verdict is :unsettled { falls_short(guess, @today, again.best.outcome) }
    }

    return []
  }

  unsettled.map(guess => guess.parts)
}

// A set's real figures, or its guess until it's solved. Returns none if it can't be chosen.
fn best_case(today: Outcome, guess: Guess) -> Outcome? {
  if guess.verdict is :worthwhile(plan) { return plan.outcome }
  if guess.verdict is :untried and guess.might_help(today) { guess.floor } else { none }
}

// A spare lane is free. It goes to a guess that's about as steady, and so may well be due next.
fn Shortlist.with_spare_lanes_filled(self, due: [Size]) -> List<Size> {
  first = @guesses[due[0]]
  var peers = List<Size>()
  for at, guess in @guesses {
    if guess.depth == first.depth and guess.might_help(@today) and not due.has(at) {
      peers.push(at)
    }
  }

  peers.sort_by(at => (@guesses[at].floor.swing - first.floor.swing).abs())
  due + peers.first_items(due.size.round_up(lane_count) - due.size)
}

fn Shortlist.review(self, guesser: Guesser) -> Review {
  claim @offers(result.best)
  claim if result.open.is_empty() {
    every guess in @guesses { @rules_out(guess, result.best.outcome) }
  }

  var open = List<Size>(), passed_over = List<Size>(), taken = @today, steadiest = @today
  var best = Plan { parts: [], cost: 0, outcome: @today }
  for at, guess in @guesses {
    // While no set is open, the last one taken is solved, and no cheaper one is a point ahead of
    // it.
    invariant if open.is_empty() { identical(taken, best.outcome) }
    invariant every cheaper in @guesses[..at] {
      if best_case(@today, cheaper) is some(hope) {
        not gain(@today, hope) > gain(@today, steadiest)
      }
    }

    invariant if open.is_empty() {
      every cheaper in @guesses[..at] {
        if best_case(@today, cheaper) is some(hope) { not is_point_ahead(@today, hope, taken) }
      }
    }

    hope = best_case(@today, guess) else continue
    if is_point_steadier(@today, hope, taken) {
      // A shallow guess is too hopeful to stand in the way of dearer sets.
      if guess.verdict is :worthwhile(_) or guesser.is_full(guess) {
        if is_point_steadier(@today, hope, steadiest) { open.clear() }

        // With a closer look, those that seem nearly as steady as this one may not be.
        open.extend(passed_over.filter(earlier => {
          not is_point_steadier(@today, hope, @guesses[earlier].floor)
        }))

        passed_over.clear()
        taken = hope
      }

      if guess.verdict is :worthwhile(plan) { best = plan } else { open.push(at) }
    } else if guess.verdict is :untried and guess.depth < guesser.sample.max_depth() {
      passed_over.push(at)
    }

    if gain(@today, hope) > gain(@today, steadiest) { steadiest = hope }
  }

  Review { open, best }
}
