import random
import ./guess { made_up }
import ./house { Money }
import ./known_houses { large_house }

const today = Outcome { flow: 7.0, hottest: 50.0, scald_chance: 0.1, can_scald: true, swing: 100.0 }

// Today's swing is 100, so each degree is a point.
fn gaining(points: F64) -> Outcome { Outcome { ..today, swing: 100.0 - points } }

// A made-up set. `real` is none if it turns out to do harm.
data Offer { cost: Int, hope: F64, real: F64?, settles: Bool = true }

// `asked` has the sets that had to be solved.
data Found { plan: Plan, doubts: List<PartSet>, asked: List<Size> }

// Set i is pipe i by itself.
fn plan_among(offers: [Offer]) -> Found {
  home = large_house(0)
  var guesser = Guesser.new(home, today), shortlist = Shortlist.new(today), asked = List<Size>()
  shortlist.guesses = List.filled_by(offers.size, at => {
    made_up([at], Money.units(offers[at].cost), gaining(offers[at].hope), 1)
  })

  loop {
    match shortlist.next_step(edit guesser) {
      :choose(plan) => {
        return Found { plan, doubts: shortlist.doubts(guesser, plan), asked: asked.sorted() }
      }
      :solve(due) => for pipes in due {
        offer = offers[pipes[0]]
        expect not asked.has(pipes[0])
        asked.push(pipes[0])
        shortlist.record(pipes, offer.verdict(pipes))
      }
    }
  }
}

fn choose_among(offers: [Offer]) -> (PartSet, List<Size>) {
  found = plan_among(offers)
  (found.plan.parts, found.asked)
}

fn Offer.verdict(self, take parts: PartSet) -> Verdict {
  if not @settles { return :unsettled }
  points = @real else return :worthless(:hotter)
  :worthwhile(Frozen.of(Plan { parts, cost: Money.units(@cost), outcome: gaining(points) }))
}

fn offer(cost: Int, hope: F64, real: F64?) -> Offer { Offer { cost, hope, real } }

test "with nothing that could help, nothing is solved or bought" {
  expect choose_among([]) == ([], [])
  expect choose_among([offer(1, 0.9, 0.9), offer(2, -5.0, none)]) == ([], [])
}

test "a set that's far ahead spares solving the cheaper ones, and a sliver more isn't solved" {
  expect choose_among([offer(1, 5.0, 5.0), offer(2, 20.0, 19.9), offer(3, 20.5, 20.5)])
    == ([1], [1])
}

test "a set that does harm, or falls short of its guess, hides no other" {
  expect choose_among([offer(1, 5.0, 5.0), offer(2, 20.0, each(none, 5.5))]) == ([0], [0, 1])
  expect choose_among([offer(1, 20.0, each(none, 3.0)), offer(2, 5.0, 5.0)]) == ([1], [0, 1])
}

test "a cheaper set is solved if it decides whether a dearer one is worth it" {
  expect choose_among([offer(1, 5.0, 5.0), offer(2, 5.7, 5.7), offer(3, 6.2, 6.2)]) == ([2], [0, 2])
  expect choose_among([offer(1, 5.0, 4.0), offer(2, 5.7, 5.7), offer(3, 6.2, 6.2)]).0 == [1]
}

test "of two sets with the same cost, the steadier is bought, and otherwise the first" {
  expect choose_among([offer(1, 5.8, 5.0), offer(1, 5.5, 5.5)]).0 == [1]
  expect choose_among([offer(1, each(5.1, 5.3), 5.0), offer(1, 5.2, 5.0)]).0 == [0]
}

// The costs and gains are close together, so that ties and near misses are common.
fn random_offers(edit rng: random.Rng, count: Size) -> List<Offer> {
  List.filled_by(count, _ => {
    real = 1.1 + 0.3 * F64(rng.below(15))
    offer(rng.below(8), real + 0.4 * F64(rng.below(5)), if rng.chance(0.8) { real } else { none })
  })
}

test "the plan is the one that solving every set gives" (seed: u32, count: u8) {
  var rng = random.new(seed)
  offers = random_offers(edit rng, count % 16)
  var expected = List<Size>(), points = 0.0
  in_order = List
    .filled_by(offers.size, at => Size(at))
    .sorted_by(at => (offers[at].cost, -(offers[at].real else 0.0)))
  for at in in_order {
    if offers[at].real is some(real) and real >= points + 1.0 { (expected, points) = ([at], real) }
  }

  expect choose_among(offers).0 == expected
}

fn unsettled(cost: Int, hope: F64) -> Offer { Offer { cost, hope, real: hope, settles: false } }

fn doubts_among(offers: [Offer]) -> List<PartSet> { plan_among(offers).doubts }

test "an unsettled set is a doubt if it might be a point ahead, or as good for less" {
  expect doubts_among([unsettled(1, 5.0)]) == [[0]]
  expect doubts_among([offer(1, 5.0, 5.0), unsettled(2, 6.1)]) == [[1]]
  expect doubts_among([unsettled(1, 5.0), offer(2, 5.5, 5.5)]) == [[0]]
}

test "an unsettled set is no doubt if it's far behind, or dearer and only a sliver ahead" {
  expect doubts_among([unsettled(1, 5.0), offer(2, 20.0, 20.0)]).is_empty()
  expect doubts_among([offer(1, 5.0, 5.0), unsettled(2, 5.9)]).is_empty()
}

test "an unsettled set is no doubt if it was tried, and only then turned out not to matter" {
  found = plan_among([offer(1, 5.0, 4.0), offer(2, 5.7, 5.7), unsettled(3, 6.2)])
  expect found.asked == [0, 1, 2] and found.plan.parts == [1] and found.doubts.is_empty()
}

test "a plan with no doubts is the one that it would be if every set settled" (
  seed: u32,
  count: u8,
) {
  var rng = random.new(seed)
  offers = random_offers(edit rng, count % 16)
  hurried = plan_among(offers.map(each => Offer { ..each, settles: rng.chance(0.8) }))
  patient = plan_among(offers)
  expect patient.doubts.is_empty()
    and (not hurried.doubts.is_empty() or hurried.plan == patient.plan)
}

// In this house, a guess is full at depth 5, and can go on to 6.
fn open_among(hopes: [(F64, u8)]) -> List<Size> {
  guesses = List.filled_by(hopes.size, at => {
    made_up([at], Money.units(at), gaining(hopes[at].0), hopes[at].1)
  })

  Shortlist { today, guesses }.review(Guesser.new(large_house(20), today)).open.sorted()
}

test "a shallow guess hides no dearer set, and a near one is looked at again" {
  expect open_among([(20.0, 1), (10.0, 5)]) == [0, 1]
  expect open_among([(10.0, 5), (20.0, 1)]) == [0, 1]
  expect open_among([(10.0, 1), (20.0, 5)]) == [1]
  expect open_among([(10.0, 5), (10.8, 5), (11.2, 5)]) == [0, 1, 2]
  expect open_among([(10.0, 5), (10.8, 6), (11.2, 5)]) == [0, 2]
}
