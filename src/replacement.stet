// What replacing some parts would cost, and what it would do for the shower.
import ./house { House, Money, Price, Shower }
import ./network { has_each_once }
import ./solver { Passes }
import ./spray { Tenths, to_tenths }
import ./survey { Survey }
import ./tally { Tally }

// How a shower behaves over all combinations. `flow` is what it gives by itself, and `noise` is
// about how far rounding can move its swing. `has_new_mixer` means that it comes from work that
// includes the mixer.
pub data Outcome {
  flow: Tenths,
  hottest: Tenths,
  scald_chance: F64,
  can_scald: Bool,
  dry_chance: F64 = 0.0,
  swing: F64,
  noise: F64 = 0.0,
  has_new_mixer: Bool = false,
}

// Returns none unless every combination has settled, since the worst could be among the rest.
pub fn Outcome.of(study: Survey, total: Tally) -> Outcome? {
  claim if total.unsettled > 0 { result is none }

  if total.unsettled > 0 { return none }
  Outcome {
    flow: to_tenths(study.comfort.full_flow),
    hottest: try total.hottest.case?.spray.temperature,
    scald_chance: total.scald_chance,
    can_scald: total.scalding > 0,
    dry_chance: total.dry_chance,
    swing: total.average_swing,
    noise: study.noise(),
  }
}

// The shower's valves are set afresh for the new pipes. Returns none if the shower would be dry by
// itself, or a combination doesn't settle.
pub fn outcome_after(home: House, replaced: [Size], max_passes: Passes) -> Outcome? {
  claim if result is not none and Survey.new(renewed(home, replaced), max_passes) is some(study) {
    if study.tally_all() returns total {
      total.unsettled == 0 and has_each_once(total.counted, home.fixtures.size)
    }
  }

  claim if result is some(after) { after.has_new_mixer == replaced.has(home.pipes.size) }

  study = try Survey.new(renewed(home, replaced), max_passes)
  outcome = try Outcome.of(study, study.tally_all())
  Outcome { ..outcome, has_new_mixer: replaced.has(home.mixer_part()) }
}

// What the report on the house with these parts replaced would go by. The quick solver has no such
// tally, since it solves an unlikely combination only roughly, and the weakest is usually one.
// Returns none if the shower would be dry by itself.
pub fn tally_after(home: House, replaced: [Size], max_passes: Passes) -> Tally? {
  claim if result is some(total) { has_each_once(total.counted, home.fixtures.size) }

  Survey.new(renewed(home, replaced), max_passes)?.tally_all()
}

pub fn renewed(home: House, replaced: [Size]) -> House {
  claim identical(result.fixtures, home.fixtures)

  // Work that includes the mixer leaves a thermostatic one of the quoted rating.
  claim if replaced.has(home.pipes.size) {
    home.shower.quote is some(quote) and identical(result.shower, Shower {
      ..home.shower,
      mixer: :thermostatic,
      valve_flow: quote.valve_flow,
    })
  } else {
    identical(result.shower, home.shower)
  }

  var after = copy home
  for part in replaced {
    if part == home.mixer_part() {
      after.shower = home.shower.renewed()
    } else {
      after.pipes[part] = home.pipes[part].renewed()
    }
  }

  after
}

// The total of the quotes for these parts, in hundredths.
pub spec fn bill(home: House, parts: [Size]) -> Int {
  parts.sum(part => quoted_for(home, part)?.units else 0)
}

pub spec fn quoted_for(home: House, part: Size) -> Price? {
  if part == home.pipes.size { home.shower.quote?.cost } else { home.pipes.get(part)?.quote?.cost }
}

pub fn cost_of(home: House, replaced: [Size]) -> Money {
  claim result.units == bill(home, replaced)

  var total: Money = 0
  for part in replaced {
    total += home.price_of(part) else panic("only a part with a quote is replaced")
  }

  total
}
