import ./known_houses { old_house }

// The example's water is at 10 and 60 °C, and it scalds from 43.95.
fn example() -> (Gauge, Comfort) {
  home = old_house()
  setting = mixer.adjust(home) else panic("this shower has water")
  comfort = Comfort.new(home, setting)
  (Gauge.new(Network.new(home, setting), comfort), comfort)
}

fn sums_for(gauge: Gauge, cold: F32, hot: F32) -> Sums {
  var sums = Sums {}
  _ = gauge.add([cold; lane_count], [hot; lane_count], 0.5, edit sums)
  sums
}

test "a lane is judged as a spray is, unless it's borderline" (cold_units: u8, hot_units: u8) {
  (gauge, comfort) = example()
  (cold, hot) = (F32(cold_units) / 40.0, F32(hot_units) / 40.0)
  (sums, spray) = (sums_for(gauge, cold, hot), comfort.judge(cold, hot))
  if sums.borderline_chance[0] > 0.0 { return }
  expect sums.swing[0].is_near(0.5 * spray.swing, 1.0e-5)
  expect sums.scald_chance[0] == if spray.scalds { 0.5 } else { 0.0 }
  expect sums.dry_chance[0] == if spray.temperature is none { 0.5 } else { 0.0 }
}

// One such combination, in a million, once decided whether a replacement scalded more often.
test "a spray within rounding of a scald or a trickle is borderline" {
  (gauge, _) = example()
  expect sums_for(gauge, 3.21, each(6.78999, 6.79001)).borderline_chance[0] == 0.5
  expect sums_for(gauge, 0.0, each(0.49999, 0.50001)).borderline_chance[0] == 0.5
  expect sums_for(gauge, 3.21, each(6.789, 6.791)).borderline_chance[0] == 0.0
}

test "a shower with no water at all is plainly dry" {
  (gauge, _) = example()
  sums = sums_for(gauge, 0.0, 0.0)
  expect sums.dry_chance[0] == 0.5 and sums.borderline_chance[0] == 0.0
}

test "a spray that's all but dry is kept as one that could be the hottest" {
  (gauge, _) = example()
  expect sums_for(gauge, 0.0, each(0.49999, 0.50001)).brink_share[0] == 1.0
  expect sums_for(gauge, 0.0, each(0.0, 0.49, 0.51)).brink_share[0] == 0.0
}
