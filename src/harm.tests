pub const before = Outcome {
  flow: 7.0,
  hottest: 50.0,
  scald_chance: 0.1,
  can_scald: true,
  swing: 4.0,
}

pub const better = Outcome { ..before, swing: 3.0 }

test "a change has to steady the shower, and harm it in no way" {
  expect objection(before, better) is none and gain(before, better) == 25.0
  expect objection(before, Outcome { ..better, flow: 6.9 }) == :weaker
  expect objection(before, Outcome { ..better, hottest: 50.1 }) == :hotter
  expect objection(before, Outcome { ..better, scald_chance: 0.11 }) == :more_often
  expect objection(before, Outcome { ..better, dry_chance: 0.0011 }) == :drier
  expect objection(before, Outcome { ..better, dry_chance: 0.0009 }) is none
  expect objection(before, Outcome { ..better, swing: each(3.97, 4.0, 9.0, F64.nan()) }) == :no_gain
  expect objection(Outcome { ..before, noise: 0.2 }, better) == :too_slight
}

test "a new mixer may cost a tenth of the flow, and as much dry time as the scalds that it ends" {
  today = Outcome { ..before, dry_chance: 0.02 }
  fitted = Outcome {
    ..better,
    hottest: 38.0,
    scald_chance: 0.0,
    can_scald: false,
    has_new_mixer: true,
  }

  expect objection(today, Outcome { ..fitted, flow: 6.3, dry_chance: 0.1209 }) is none
  expect objection(today, Outcome { ..fitted, flow: 6.2 }) == :weaker
  expect objection(today, Outcome { ..fitted, dry_chance: 0.1211 }) == :drier
  expect objection(today, Outcome { ..fitted, swing: 3.97 }) == :no_gain
}

test "pipes get neither allowance, and nor does a mixer for a shower that can't scald" {
  safe = Outcome { ..before, hottest: 38.0, scald_chance: 0.0, can_scald: false }
  (today, has_new_mixer) = each((before, false), (safe, true))
  after = Outcome { ..safe, swing: 3.0, has_new_mixer }
  expect objection(today, after) is none
  expect objection(today, Outcome { ..after, flow: 6.9 }) == :weaker
  expect objection(today, Outcome { ..after, dry_chance: 0.0011 }) == :drier
}

test "a little more warmth is allowed if it never scalds" {
  mild = Outcome { ..before, hottest: 39.0, scald_chance: 0.0, can_scald: false }
  expect objection(mild, Outcome { ..mild, hottest: 39.5, swing: 2.0 }) is none
}
