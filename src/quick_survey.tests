import ./samples { bare_house_with, random_house, three_baths }
import ./survey { Survey }

fn expect_to_match_survey(home: House, quick: Totals) {
  study = Survey.new(home, 100) else panic("this shower has water")
  total = study.tally_all()
  hottest = total.hottest.case?.spray.temperature else panic("the shower runs by itself")
  expect total.unsettled == 0 and quick.flow == study.comfort.full_flow
  expect quick.hottest.is_near(F64(hottest.units) / 10.0, 0.051)
  expect quick.swing.is_near(total.average_swing, 20.0 * quick.noise)
  expect quick.scald_chance.is_near(total.scald_chance, 1.0e-9)
}

test "the example's totals are the survey's" {
  expect_to_match_survey(three_baths(), totals(three_baths(), 25) else panic("this settles"))
}

test "a random house's totals are the survey's" (seed: u32, is_weak: Bool, size: u8) {
  set_time_limit(120s)
  home = random_house(seed, if is_weak { :weak } else { :ordinary }, min_fixtures + size % 2)
  expect_to_match_survey(home, totals(home, 25) else panic("this settles"))
}

// The shower scalds unless nothing runs. No two combinations have the same chance, so one that was
// missed or repeated would show.
test "every combination is counted once, however the work is cut" {
  set_time_limit(120s)
  busy = List.filled_by(each(10, 13, 14, 15), i => 20.0 + F64(i).sqrt())
  lines = List.filled_by(busy.size, i => "fixture f{i} cold=cold height=4 flow=12 busy={busy[i]}")
  home = bare_house_with(lines.join("\n"))
  var idle_chance = 1.0
  for percent in busy { idle_chance *= 1.0 - percent / 100.0 }
  expect totals(home, 25) is some(quick) and quick.scald_chance.is_near(1.0 - idle_chance, 1.0e-12)
}

test "there are no totals if a combination runs out of passes" {
  expect totals(three_baths(), each(1, 2, 3)) is none
}
