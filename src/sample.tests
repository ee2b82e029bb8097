import ./known_houses { large_house }
import ./survey { chance_of }

test "the layers have the likeliest combinations, once each" (percents: [u8; 9], size: u8) {
  var home = large_house(size % 10)
  for at, edit fixture in home.fixtures { fixture.busy = F64(percents[at] % 11) / 10.0 }
  var sample = Sample.new(home), seen = Set<Combination>(), covered = 0.0
  sample.extend_to(sample.max_depth())
  for layer in sample.layers {
    for draw in layer.draws {
      expect seen.add(draw.running)
        and F64(draw.chance).is_near(chance_of(sample.busy, draw.running), 1.0e-6)
      covered += F64(draw.chance)
    }

    expect layer.chance.is_near(covered, 1.0e-12) and 0.0 < layer.use_share < 1.000001
    least = layer.draws.map(draw => draw.chance).min() else panic("no layer is empty")
    for running in 0..1 << home.fixtures.size {
      expect seen.has(u32(running)) or chance_of(sample.busy, u32(running)) <= 1.00001 * F64(least)
    }
  }
}

fn ends_for(fixture_count: Size) -> (List<Size>, Size) {
  sample = Sample.new(large_house(fixture_count))
  (sample.ends, sample.full_depth)
}

test ends_for {
  0  => ([1], 1)
  5  => ([32], 1)
  12 => ([32, 128, 512], 3)
  20 => ([32, 128, 512, 2048, 8192, 32_768], 5)
}
