import /test/random_houses { Style, random_house, random_thermostatic_house, thermostatic }
import ./helpers { survey_of }
import ./known_houses { bare_house_with, old_house }
import ./plain_solver { plain_flows, plain_tally }
import ./replacement

// These houses have to settle in half of the default passes.
const ample_passes = 50

fn expect_to_match_plain(home: House) {
  plain = plain_tally(home)
  total = survey_of(home, ample_passes).tally_all()
  expect total.settled == 1 << home.fixtures.size and total.unsettled == 0
  expect total.average_swing.is_near(plain.swing, 0.01)
  expect total.dry_chance.is_near(plain.dry_chance, 1.0e-12)
  expect plain.surely_scalding <= total.scalding <= plain.maybe_scalding
  expect rounds_to(plain.hottest, total.hottest.case?.spray.temperature)
  expect rounds_to(plain.coldest, total.coldest.case?.spray.temperature)
  expect rounds_to(plain.weakest, total.weakest.case?.spray.flow)
}

fn rounds_to(exact: F64, shown: spray.Tenths?) -> Bool {
  shown is some(tenths) and (F64(tenths.units) / 10.0).is_near(exact, 0.06)
}

test "the example's tally is the plain one" { expect_to_match_plain(old_house()) }

test "a random house's tally is the plain one" (seed: u32, is_weak: Bool, size: u8) {
  set_time_limit(120s)
  expect_to_match_plain(random_house(seed, if is_weak { :weak } else { :ordinary }, size % 7))
}

test "a thermostatic shower's tally is the plain one, and it never leaves the set temperature" (
  seed: u32,
  is_weak: Bool,
) {
  set_time_limit(120s)
  home = random_thermostatic_house(seed, if is_weak { :weak } else { :ordinary }, 4)
  (plain, total) = (plain_tally(home), survey_of(home, ample_passes).tally_all())
  expect total.settled == 16 and total.scalding == 0
  expect total.average_swing.is_near(plain.swing, 0.01)
  expect total.dry_chance.is_near(plain.dry_chance, 1.0e-12)
  expect rounds_to(plain.weakest, total.weakest.case?.spray.flow)
  for worst in [total.hottest, total.coldest] {
    expect worst.case?.spray.temperature == spray.to_tenths(home.shower.temperature)
    expect worst.case?.running == 0
  }
}

// No two of these combinations have the same chance, so one that was missed or repeated would show.
test "the chances of all combinations add up to one, however the work is cut" {
  count = each(0, 1, 3, 4, 5, 9, 10, 12)
  lines =
    List.filled_by(count, i => "fixture f{i} cold=cold height=0 flow=2 busy={20.0 + F64(i).sqrt()}")
  total = survey_of(bare_house_with(lines.join("\n")), ample_passes).tally_all()
  expect total.settled == 1 << count and total.settled_chance.is_near(1.0, 1.0e-12)
}

test "a combination that runs out of passes is counted, and adds no figures" {
  total = survey_of(old_house(), each(1, 2, 3)).tally_all()
  expect total.settled + total.unsettled == 128 and total.unsettled > 0
  expect total.settled_chance < 1.0 and total.scalding <= total.settled
  expect survey_of(old_house(), 1).spray_with(1) is none
}

test "a fixture above the water's reach changes nothing" {
  attic = survey_of(bare_house_with("fixture attic cold=cold height=40 flow=20"), ample_passes)
  expect attic.spray_with(1)?.temperature == 38.0
  expect attic.tally_all().hottest.case?.running == 0
}

test "the water that enters a junction leaves it" (seed: u32, style: Style, running: u8) {
  home = random_house(seed, style, 8)
  flows = survey_of(home, ample_passes).flows_with(running) else panic("this settles")
  tap_pipes = [home.shower.cold, home.shower.hot][..] + home.fixtures.flat_map(each => each.pipes)
  for junction, entering in flows.by_pipe {
    var leaving = 0
    for tap, pipe in tap_pipes {
      if pipe == junction { leaving += flows.by_tap[tap].units }
    }

    for position, pipe in home.pipes {
      if pipe.feed == junction { leaving += flows.by_pipe[position].units }
    }

    expect entering.units == leaving
  }
}

test "the flows that are shown are the plain solver's" {
  running = u32(each(0, 1, 6, 127))
  flows = survey_of(old_house(), ample_passes).flows_with(running) else panic("this settles")
  for tap, expected in plain_flows(old_house(), running) {
    expect (F64(flows.by_tap[tap].units) / 100.0).is_near(expected, 0.006)
  }
}

// In one combination, one of this house's taps has all but run dry.
test "an ordinary house settles, even with a tap on the brink of running dry" {
  set_time_limit(120s)
  expect survey_of(replacement.renewed(random_house(8587, :ordinary, 15), [1]), 100)
      .tally_all().unsettled
    == 0
}
