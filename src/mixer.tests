import ./known_houses { bare_house_with }

test "one valve stays wide open, and both sides use up the pressure at the right mix" {
  var bare = bare_house_with("")
  bare.shower.temperature = each(11.0, 30.0, 38.0, 59.0)
  setting = adjust(bare) else panic("this shower has water")

  hot_flow = setting.flow * (bare.shower.temperature - 10.0) / 50.0
  cold_flow = setting.flow - hot_flow
  common = 0.392266 + bare.pipes[0].loss().at(setting.flow) + friction.opening(9.0).at(setting.flow)
  cold = bare.pipes[1].loss().at(cold_flow) + setting.cold_valve.at(cold_flow)
  hot = bare.pipes[2].loss().at(hot_flow) + setting.hot_valve.at(hot_flow)
  expect (common + cold).is_near(3.0, 1.0e-9) and (common + hot).is_near(3.0, 1.0e-9)
  expect min(setting.cold_valve.at(25.0), setting.hot_valve.at(25.0)).is_near(3.0, 1.0e-9)
}

test "a shower that's too high for the supply can't be set" {
  var bare = bare_house_with("")
  bare.shower.height = each(30.5, 31.0, 100.0)
  expect adjust(bare) is none
}
