import /src/helpers { survey_of }
import /src/known_houses { old_house }
import /src/replacement { outcome_after }
import ./random_houses { random_house }

test "no combination outside a sample is likelier than one in it" (seed: u32, size: u8) {
  home = random_house(seed, :ordinary, 7)
  busy = home.fixtures.map(fixture => fixture.busy)
  sample = likeliest(home, size)
  expect Set.of(sample).size == sample.size and sample.size == min(size, 128)

  least = sample.map(running => chance_of(busy, running)).min() else 1.0
  for running in 0..128 {
    expect sample.has(u32(running)) or chance_of(busy, u32(running)) <= least
  }
}

test "a sample's tally counts just its combinations, and owns up to unsettled ones" {
  size = each(1, 16, 21, 128)
  sample = likeliest(old_house(), size)
  study = survey_of(old_house(), 50)
  expect tally_some(study, sample, 50).settled == size
  expect tally_some(study, sample, 1).unsettled > 0
}

test "an estimate is hopeful, and is right once its sample has every combination" {
  home = old_house()
  real = outcome_after(home, [2], 100) else panic("this settles")
  rough = estimate_after(home, [2], likeliest(home, 40), 100) else panic("this settles")
  expect rough.flow == real.flow and rough.hottest <= real.hottest
  expect 0.8 * real.swing < rough.swing < real.swing and rough.scald_chance < real.scald_chance

  whole = estimate_after(home, [2], likeliest(home, 128), 100) else panic("this settles")
  expect whole.swing.is_near(real.swing, 0.001) and whole.hottest == real.hottest
}
