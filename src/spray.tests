const comfort = Comfort { cold: 10.0, hot: 60.0, set: 35.0, scald: 44.0, full_flow: 8.0 }

fn judged(cold_flow: F64, hot_flow: F64) -> Spray { comfort.judge(cold_flow, hot_flow) }

test "a spray's swing counts degrees and lost flow" {
  expect judged(4.0, 4.0) == Spray { flow: 8.0, temperature: 35.0, scalds: false, swing: 0.0 }
  expect judged(2.0, 2.0) == Spray { flow: 4.0, temperature: 35.0, scalds: false, swing: 5.0 }
  expect judged(1.0, 3.0) == Spray { flow: 4.0, temperature: 47.5, scalds: true, swing: 17.5 }
  expect judged(6.0, 0.0) == Spray { flow: 6.0, temperature: 10.0, scalds: false, swing: 27.5 }
  expect judged(0.0, 0.375) == Spray { flow: 0.4, temperature: none, scalds: false, swing: 35.0 }
}

test "a spray scalds once the temperature that's shown reaches the limit" {
  expect judged(3.208, 6.792).temperature == 44.0 and judged(3.208, 6.792).scalds
  expect judged(3.212, 6.788).temperature == 43.9 and not judged(3.212, 6.788).scalds
}

test "no spray is as bad as a dry shower" {
  expect judged(each(0.0, 0.5, 4.0), each(0.5, 4.0)).swing < judged(0.0, 0.0).swing
}
