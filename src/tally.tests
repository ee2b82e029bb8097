import ./spray { Comfort }

pub const comfort = Comfort { cold: 10.0, hot: 60.0, set: 35.0, scald: 44.0, full_flow: 8.0 }

pub fn case_of(running: Combination, chance: F64, cold_flow: F64, hot_flow: F64) -> Case {
  Case { running, chance, spray: comfort.judge(cold_flow, hot_flow) }
}

fn cases() -> List<Case> {
  [
    case_of(0b000, 0.5, 4.0, 4.0),
    case_of(0b011, 0.0625, 0.0, 2.0),
    case_of(0b001, 0.25, 1.0, 3.0),
    case_of(0b100, 0.0625, 0.0, 4.0),
    case_of(0b010, 0.0625, 6.0, 0.0),
    case_of(0b111, 0.0625, 0.0, 0.0),
  ]
}

pub fn tally_of(settled: [Case], unsettled: Int) -> Tally {
  var total = Tally.new()
  for case in settled { total.add_settled(case) }
  for _ in 0..unsettled { total.add_unsettled(0) }
  total
}

test "counts the cases, and finds the worst with the fewest fixtures" {
  total = tally_of(cases(), 2)
  expect (total.settled, total.unsettled, total.scalding, total.dry) == (6, 2, 3, 1)
  expect total.settled_chance == 1.0 and total.scald_chance == 0.375 and total.dry_chance == 0.0625
  expect total.average_swing == 0.25 * 17.5 + 0.0625 * (32.5 + 30.0 + 27.5 + 35.0)
  expect total.hottest.case?.running == 0b100 and total.coldest.case?.running == 0b010
  expect total.weakest.case?.running == 0b111 and total.likeliest_scald.case?.running == 0b001
  expect total.singles.map(case => case.running) == [0b001, 0b100, 0b010]
}

test "two parts merge into the whole, wherever it's cut" {
  cut = each(0..=6)
  var total = tally_of(cases()[..cut], 1)
  total.merge(tally_of(cases()[cut..], 2))
  expect figures_of(total) == figures_of(tally_of(cases(), 3))
}

// A Tally has no `==`, since one of its fields is only for proofs.
fn figures_of(total: Tally) -> (List<Int>, List<F64>, List<Worst>, List<Case>) {
  (
    [total.settled, total.unsettled, total.scalding, total.dry],
    [total.settled_chance, total.scald_chance, total.dry_chance, total.average_swing],
    [total.hottest, total.coldest, total.weakest, total.likeliest_scald],
    total.singles,
  )
}
