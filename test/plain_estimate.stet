// Estimates an outcome from a house's likeliest combinations, one set at a time and with the first
// solver. It's what src/guess.stet is tested against, and what slow/misses.stet prunes by.
import /src/house { House }
import /src/mixer
import /src/network { Combination, Network, shower_cold, shower_hot }
import /src/replacement { Outcome, renewed }
import /src/solver { Batch, Passes, Solver, lane_count }
import /src/survey { Survey, chance_of }
import /src/tally { Case, Tally }

// A hopeful guess at `outcome_after`, since the combinations outside the sample can only add to the
// swing and the scalds.
pub fn estimate_after(
  home: House,
  replaced: [Size],
  sample: [Combination],
  max_passes: Passes,
) -> Outcome? {
  study = try Survey.new(renewed(home, replaced), max_passes)
  outcome = try Outcome.of(study, tally_some(study, sample, max_passes))
  Outcome { ..outcome, has_new_mixer: replaced.has(home.mixer_part()) }
}

pub fn tally_some(study: Survey, sample: [Combination], max_passes: Passes) -> Tally {
  network = Network.new(study.home, mixer.adjust(study.home) else panic("a survey has water"))
  busy = study.home.fixtures.map(fixture => fixture.busy)
  var solver = Solver.new(network, max_passes), total = Tally.new()
  for chunk in sample.chunks(lane_count) {
    var batch: Batch = [0; lane_count]
    for lane, running in chunk { batch[lane] = running }
    solver.solve(batch)
    for lane, running in chunk {
      if solver.has_settled(lane) {
        spray = study.comfort.judge(solver.flow(shower_cold, lane), solver.flow(shower_hot, lane))
        total.add_settled(Case { running, chance: chance_of(busy, running), spray })
      } else {
        total.add_unsettled(running)
      }
    }
  }

  total
}

// Up to this many of a house's likeliest combinations. They're sorted, so that each batch is like
// the one before it.
pub fn likeliest(home: House, count: Size) -> List<Combination> {
  busy = home.fixtures.map(fixture => fixture.busy)
  var kept: List<Combination> = [0]
  for index in 0..busy.size {
    kept += kept.map(running => running | (u32(1) << index))
    kept.sort_by(running => -chance_of(busy[..index + 1], running))
    kept.truncate(count)
  }

  kept.sorted()
}
