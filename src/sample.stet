// A house's likeliest combinations, in layers. The first few cover most of a shower's time, and
// each layer after that is about four times the size of the one before.
import ./house { House }
import ./network { Combination }

pub data Draw { running: Combination, chance: F32 }

// `chance` and `use_share` count the layers before this one too. The second is the share of the
// fixtures' running time that they cover, which is roughly their share of the swing.
pub data Layer { draws: List<Draw>, chance: F64, use_share: F64 }

// A layer isn't worked out until it's needed.
pub type Sample {
  busy: List<F64>,
  ends: List<Size>,
  pub readonly layers: List<Layer> = [],

  // This many layers make an estimate that's good enough to compare sets by.
  pub readonly full_depth: Size,
}

pub fn Sample.new(home: House) -> Sample {
  count = 1 << home.fixtures.size

  // That's 512 of 4,096 combinations, or 8,192 of a million, which cover about 99% of the time.
  full_size = min(8 * count.isqrt(), count)
  var ends: List<Size> = [full_size]
  while ends[0] >= 64 { ends.insert(0, ends[0] / 4) }
  full_depth = ends.size

  // One more can spare solving a set, if it's still a small part of the whole.
  if 32 * full_size <= count { ends.push(4 * full_size) }
  Sample { busy: home.fixtures.map(fixture => fixture.busy), ends, full_depth }
}

pub fn Sample.max_depth(self) -> Size { @ends.size }

pub fn Sample.extend_to(edit self, depth: Size) {
  for at in @layers.size..depth {
    var draws = likeliest(@busy, @ends[at])
    chance = draws.sum(draw => F64(draw.chance))
    running_time = draws.sum(draw => F64(draw.chance) * F64(draw.running.count_ones()))

    // In this order, each combination is like the one before it.
    if at > 0 { draws.remove_range(0, @ends[at - 1]) }
    draws.sort_by_int(draw => draw.running)
    @layers.push(Layer {
      draws,
      chance,
      use_share: if running_time > 0.0 { running_time / @busy.sum() } else { 1.0 },
    })
  }
}

// Up to this many combinations, likeliest first. A larger count only adds to the end.
pub fn likeliest(busy: [F64], count: Size) -> List<Draw> {
  var kept: List<Draw> = [Draw { running: 0, chance: 1.0 }], merged = List<Draw>()
  kept.reserve(count)
  merged.reserve(count)
  for index, share in busy {
    (own, idle) = (F32(share), F32(1.0 - share))

    // Both are in order: `kept` with this fixture off, and `kept` with it on.
    var off = 0, on = 0
    for _ in 0..min(2 * kept.size, count) {
      if on == kept.size or (off < kept.size and kept[off].chance * idle >= kept[on].chance * own) {
        merged.push(Draw { running: kept[off].running, chance: kept[off].chance * idle })
        off += 1
      } else {
        running = kept[on].running | (u32(1) << index)
        merged.push(Draw { running, chance: kept[on].chance * own })
        on += 1
      }
    }

    swap(edit kept, edit merged)
    merged.clear()
  }

  kept
}
