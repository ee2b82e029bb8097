import /test/random_houses { random_house }
import ./house { Quote }
import ./known_houses { bare_house_with, large_house, three_baths }
import ./replacement { renewed }
import ./survey { Survey }

fn expect_to_match_survey(home: House, sets: [List<Size>]) {
  for at, found in totals(home, sets.map(set => set[..]), quick_pass_limit) {
    study = Survey.new(renewed(home, sets[at]), 100) else {
      expect found is none
      continue
    }

    (quick, total) = (found else panic("this settles"), study.tally_all())
    hottest = total.hottest.case?.spray.temperature else panic("the shower runs by itself")
    expect total.unsettled == 0 and quick.flow.is_near(study.comfort.full_flow, 1.0e-12)
    expect quick.hottest.is_near(F64(hottest.units) / 10.0, 0.051)
    expect quick.swing.is_near(total.average_swing, 20.0 * quick.noise)
    expect quick.scald_chance.is_near(total.scald_chance, quick.borderline_chance + 1.0e-12)
    expect quick.dry_chance.is_near(total.dry_chance, quick.borderline_chance + 1.0e-12)
  }
}

fn each_quote(home: House) -> List<List<Size>> {
  var sets = List<List<Size>>()
  for position, pipe in home.pipes {
    if pipe.quote is not none { sets.push([position]) }
  }

  sets
}

test "the example's totals are the survey's" { expect_to_match_survey(three_baths(), [[], [3, 4]]) }

test "each set's totals are the survey's, however the sets share the lanes" {
  set_time_limit(120s)
  home = large_house(min_fixtures)
  sets = each_quote(home) + each_quote(home)[2..].map(set => set + [1])
  expect_to_match_survey(home, sets[..each(0, 15, 48)])
}

test "a random house's totals are the survey's" (seed: u32, is_weak: Bool, size: u8) {
  set_time_limit(120s)
  home = random_house(seed, if is_weak { :weak } else { :ordinary }, min_fixtures + size % 2)
  expect_to_match_survey(home, each_quote(home).first_items(3))
}

// The shower scalds unless nothing runs. No two combinations have the same chance, so one that was
// missed or repeated would show.
test "every combination is counted once, however the work is cut" {
  set_time_limit(120s)
  (fixture_count, set_count) = each((9, 1), (13, 1), (15, 1), (10, 32), (13, 4))
  busy = List.filled_by(fixture_count, i => 20.0 + F64(i).sqrt())
  lines = List.filled_by(busy.size, i => "fixture f{i} cold=cold height=4 flow=12 busy={busy[i]}")
  var idle_chance = 1.0
  for percent in busy { idle_chance *= 1.0 - percent / 100.0 }
  nothing = List<Size>()
  found =
    totals(bare_house_with(lines.join("\n")), List.filled(set_count, nothing[..]), quick_pass_limit)
  expect found.size == set_count
  for one in found {
    expect one is some(quick) and quick.scald_chance.is_near(1.0 - idle_chance, 1.0e-12)
  }
}

test "there are no totals if a combination runs out of passes" {
  expect totals(three_baths(), [[3]], each(1, 2, 3)) is [none]
}

test "a set that chokes the shower has no totals, and the one beside it does" {
  var home = large_house(min_fixtures)
  home.pipes[0].quote = Quote { bore: 2.0, cost: 100 }
  home.pipes[0].length = 200.0
  expect totals(home, [[0]], quick_pass_limit) is [none]
  expect_to_match_survey(home, [[0], [1]])
}
