// Works out which of the listed sets have to be solved, to find the plan that solving them all
// gives.
//
// That plan comes from going through the sets from the cheapest, and taking each one that's a whole
// point steadier than the last one taken. A set whose guess isn't that steady can't be taken. And
// one that's a point steadier than every cheaper guess is taken whatever came before it, so nothing
// cheaper has to be solved.
import ./guess { Guess, Guesser }
import ./quick_solver { lane_count }
import ./replacement { Outcome, is_point_steadier }
import ./sets { PipeSet }

// `guesses` is in order of cost. The guess for a set that's been solved is its real outcome.
pub type Shortlist { today: Outcome, guesses: List<Guess> = [], solved: Set<PipeSet> = Set() }

pub fn Shortlist.new(today: Outcome) -> Shortlist { Shortlist { today } }

pub fn Shortlist.add(edit self, edit guesser: Guesser, take more: List<Guess>) {
  @guesses.append(more)
  @guesses.sort_by_int(guess => guess.cost.units)
  guesser.sharpen(edit @guesses)
}

// `outcome` is none if the set isn't worth paying for.
pub fn Shortlist.record(edit self, pipes: PipeSet, outcome: Outcome?) {
  edit guess = @guesses.first_where(each => each.pipes == pipes) else panic("it was listed")
  if outcome is some(real) { guess.floor = real } else { guess.is_ruled_out = true }
  @solved.add(pipes)
}

// Returns no sets once the sets that have been solved decide the plan.
pub fn Shortlist.next_to_solve(edit self, edit guesser: Guesser) -> List<PipeSet> {
  loop {
    @guesses.retain(guess => guess.might_help(@today))
    @guesses.sort_by(guess => (guess.cost, guess.floor.swing))
    open = @undecided(guesser)
    least_depth = open.map(at => @guesses[at].depth).min() else return []
    if least_depth == guesser.sample.max_depth() { return open.map(at => @guesses[at].pipes) }
    due = open.filter(at => @guesses[at].depth == least_depth)
    guesser.deepen(edit @guesses, @with_spare_lanes_filled(due))
  }
}

// A spare lane is free. It goes to a guess that's about as steady, and so may well be due next.
fn Shortlist.with_spare_lanes_filled(self, due: [Size]) -> List<Size> {
  first = @guesses[due[0]]
  var peers = List<Size>()
  for at, guess in @guesses {
    if guess.depth == first.depth and not due.has(at) { peers.push(at) }
  }

  peers.sort_by(at => (@guesses[at].floor.swing - first.floor.swing).abs())
  due + peers.first_items(due.size.round_up(lane_count) - due.size)
}

// The positions of the unsolved sets that the plan could depend on.
fn Shortlist.undecided(self, guesser: Guesser) -> List<Size> {
  var open = List<Size>(), passed_over = List<Size>(), taken = @today, steadiest = @today
  for at, guess in @guesses {
    is_solved = @solved.has(guess.pipes)
    if is_point_steadier(@today, guess.floor, taken) {
      // A shallow guess is too hopeful to stand in the way of dearer sets.
      if guesser.is_full(guess) {
        if is_point_steadier(@today, guess.floor, steadiest) { open.clear() }

        // With a closer look, those that seem nearly as steady as this one may not be.
        open.extend(passed_over.filter(earlier => {
          not is_point_steadier(@today, guess.floor, @guesses[earlier].floor)
        }))

        passed_over.clear()
        taken = guess.floor
      }

      if not is_solved { open.push(at) }
    } else if not is_solved and guess.depth < guesser.sample.max_depth() {
      passed_over.push(at)
    }

    if guess.floor.swing < steadiest.swing { steadiest = guess.floor }
  }

  open
}
