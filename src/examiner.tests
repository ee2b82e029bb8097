import ./helpers { today_in }
import ./house { Quote }
import ./known_houses { old_house }
import ./replacement { outcome_after }

fn verdicts_on(home: House, due: [PartSet], max_passes: Passes = 100) -> List<Verdict> {
  terms = Terms { budget: 1500 }
  var examiner = Examiner.new(home, today_in(home), terms, max_passes)
  examiner.examine(due, each(Need.all), () => [])
}

test "each set gets its own verdict, whichever figures are needed" {
  (cold_trunk, hot_riser, service) = (2, 11, 0)
  [:worthwhile(plan), :worthless(some(:more_often)), :worthless(none), :worthless(none)] =
    verdicts_on(old_house(), [[cold_trunk], [hot_riser], [service], []])
      else panic("wrong verdicts")
  expect plan.cost == 320 and plan.outcome == outcome_after(old_house(), [cold_trunk], 100)
}

test "a set that chokes the shower is worthless, and one that runs out of passes is unsettled" {
  var home = old_house()
  (home.pipes[0].length, home.pipes[0].quote) = (40.0, Quote { bore: 2.0, cost: 100 })
  expect verdicts_on(home, [[0], [2]], 1) is [:worthless(some(:weaker)), :unsettled]
}
