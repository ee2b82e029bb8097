import random
import /test/random_houses { Style, quoted_in, random_house, random_house_with_mixer_quote }
import ./house { Quote }
import ./known_houses { large_house }
import ./plain_solver { plain_flows }
import ./quick_solver { tolerance }
import ./replacement { renewed }

// Fits random sets of a house's quotes, and runs its first four fixtures.
fn expect_to_match_plain(home: House, seed: Int) {
  refitter = Refitter.new(home)
  quoted = quoted_in(home)
  var rng = random.new(seed), quick = QuickSolver.new(refitter.network)
  sets = List.filled_by(rng.between(1, lane_count), _ => quoted.filter(_ => rng.chance(0.5)))
  flows = refitter.fit(edit quick, sets.map(set => set[..]))
  quick.run(0b1111)
  for _ in 0..40 { _ = quick.pass() }

  errors = quick.pass()
  for lane, set in sets {
    after = renewed(home, set)
    setting = mixer.adjust(after) else {
      expect flows[lane] is none
      continue
    }

    expect flows[lane] is some(flow) and flow.is_near(setting.flow, 1.0e-9)
    expect errors[lane] <= tolerance
    for tap, expected in plain_flows(after, 0b1111) {
      expect F64(quick.flows(tap)[lane]).is_near(expected, 0.01)
    }
  }
}

test "each lane has the flows of the house with its own set replaced" (seed: u32, style: Style) {
  set_time_limit(120s)
  expect_to_match_plain(random_house(seed, style, 4), seed)
}

test "each lane has its own house's flows when only some have a new mixer" (
  seed: u32,
  style: Style,
) {
  set_time_limit(120s)
  expect_to_match_plain(random_house_with_mixer_quote(seed, style, 4), seed)
}

test "a set that chokes the shower has no flow, and doesn't disturb the other lanes" {
  var home = large_house(4)
  (home.pipes[0].length, home.pipes[0].quote) = (200.0, Quote { bore: 2.0, cost: 100 })
  expect_to_match_plain(home, 1)
}
