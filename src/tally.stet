// Adds up what happens to the shower over many combinations.
import ./network { Combination }
import ./spray { Spray }

// A settled combination, and the chance that it's the one running at any moment.
pub data Case { running: Combination, chance: F64, spray: Spray }

// The worst case so far, by some measure.
pub type Worst { pub readonly case: Case? = none, severity: F64 = -F64.infinity() }

// Of two that are equally bad, this keeps the one that takes fewer fixtures.
inline fn Worst.offer(edit self, case: Case, severity: F64) {
  if severity < @severity { return }
  if severity == @severity and @case is some(held) {
    if held.running.count_ones() <= case.running.count_ones() { return }
  }

  (@case, @severity) = (case, severity)
}

fn Worst.merge(edit self, other: Worst) {
  if other.case is some(case) { @offer(case, other.severity) }
}

// Whether this has the least of these sprays' flows. An F64 holds any real flow's tenths exactly.
spec fn Worst.is_weakest_of(self, sprays: [Spray]) -> Bool {
  held = @case else return sprays.is_empty() and @severity == -F64.infinity()
  @severity == -F64(held.spray.flow.units)
    and (any spray in sprays { spray.flow == held.spray.flow })
    and every spray in sprays { F64(held.spray.flow.units) <= F64(spray.flow.units) }
}

// Every field but `unsettled` and `counted` is about settled combinations alone.
pub type Tally {
  pub readonly settled: Int = 0,
  pub readonly unsettled: Int = 0,
  pub readonly scalding: Int = 0,
  pub readonly dry: Int = 0,
  pub readonly settled_chance: F64 = 0.0,
  pub readonly scald_chance: F64 = 0.0,
  pub readonly dry_chance: F64 = 0.0,
  pub readonly average_swing: F64 = 0.0,  // This is the whole average only if all have settled.
  pub readonly hottest: Worst = Worst {},
  pub readonly coldest: Worst = Worst {},
  pub readonly weakest: Worst = Worst {},
  pub readonly likeliest_scald: Worst = Worst {},
  pub readonly singles: List<Case> = [],  // These have just one fixture running.
  pub readonly counted: ProofOnly<List<Combination>> = proof_only([]),
  pub readonly sprays: ProofOnly<List<Spray>> = proof_only([]),
}
  claim @unsettled >= 0 and @settled + @unsettled == @counted.size
  claim @settled == @sprays.size
  claim @scalding == @sprays.count(spray => spray.scalds)
  claim @dry == @sprays.count(spray => spray.temperature is none)
  claim @weakest.is_weakest_of(@sprays)

pub fn Tally.new() -> Tally { Tally {} }

pub fn Tally.add_unsettled(edit self, running: Combination) {
  @unsettled += 1
  @counted = proof_only(@counted + [running])
}

pub inline fn Tally.add_settled(edit self, case: Case) {
  @settled += 1
  @counted = proof_only(@counted + [case.running])
  @sprays = proof_only(@sprays + [case.spray])
  @settled_chance += case.chance
  @average_swing += case.chance * case.spray.swing
  if case.running.is_power_of_two() { @singles.push(case) }
  @weakest.offer(case, -F64(case.spray.flow.units))
  prove @weakest.is_weakest_of(@sprays)
  if case.spray.temperature is some(temperature) {
    @hottest.offer(case, F64(temperature.units))
    @coldest.offer(case, -F64(temperature.units))
  } else {
    @dry += 1
    @dry_chance += case.chance
  }

  if case.spray.scalds {
    @scalding += 1
    @scald_chance += case.chance
    @likeliest_scald.offer(case, case.chance)
  }
}

pub fn Tally.merge(edit self, other: Tally) {
  @settled += other.settled
  @unsettled += other.unsettled
  @counted = proof_only(@counted + other.counted)
  @sprays = proof_only(@sprays + other.sprays)
  @scalding += other.scalding
  @dry += other.dry
  @settled_chance += other.settled_chance
  @scald_chance += other.scald_chance
  @dry_chance += other.dry_chance
  @average_swing += other.average_swing
  @singles.extend(other.singles)
  @hottest.merge(other.hottest)
  @coldest.merge(other.coldest)
  @weakest.merge(other.weakest)
  @likeliest_scald.merge(other.likeliest_scald)
}
