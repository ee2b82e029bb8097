// Finds the sets that are worth a close look, when there are too many quotes to list every set.
//
// It guesses at every set of the parts that matter most, each with the named parts added. A set
// *leads* if it's steadier than all the cheaper ones, and the sets that are one part away from each
// leader are guessed at in turn, until there are no new leaders. Nothing here is trusted: plan.stet
// judges whatever is proposed.
import ./guess { Guess, Guesser }
import ./harm { gain, negligible_dry_chance, objection }
import ./house { House }
import ./ranking { Replacement }
import ./replacement { Outcome }
import ./screen { Screen }
import ./sets { PartSet, has_no_repeats }
import ./solver { Passes }
import ./spray { to_tenths }
import ./terms { Terms }
import ./trust { trusted_outcome_after }

// Each extra part doubles the first round. With 10, a long route to the shower led to misses.
const core_size = 13

// Thirty quotes stay well under this. A hundred have millions of swaps, so most have to be skipped.
const max_seen_for_swaps = 50_000

// With this many passes, a set is all but sure to settle if today's house has.
const ample_passes = 50

// Nothing is presumed unless a full guess has four fifths of the real swing. It can't have more
// than all of it, but for rounding.
const min_swing_factor = 0.999
const max_swing_factor = 1.25

// A set has to gain 1%, so it plainly doesn't help if it seems to gain under half of that.
const plainly_no_gain = 0.5

// The combinations that a guess leaves out may start or stop scalding for about this share of their
// time. A guess's chances have single precision, so their sum may also be this far out.
const left_out_scald_doubt = 0.1
const chance_rounding = 1.0e-6

// Returns the sets that lead or nearly do, in order of cost.
pub fn promising_sets(
  home: House,
  today: Outcome,
  ranked: [Replacement],
  terms: Terms,
  max_passes: Passes,
  edit guesser: Guesser,
  edit screen: Screen,
) -> List<Guess> {
  proved require ranked.all_distinct(each => each.part)

  quoted = ranked.map(each => each.part)
  least = terms.least_set(quoted)
  if not terms.allow(home, least) { return [] }
  start = if least.is_empty() {
    some(today)
  } else {
    trusted_outcome_after(home, today, least, max_passes, :objection)
  }

  core = core_parts(home, today, ranked, terms.named)
  core_set_count = 1 << terms.optional(core).size

  // `seen` leaves out the core's own sets, which all come in the first round.
  var fresh = sets.subsets(core, terms.named), seen = Set<u64>()
  var guesses = List<Guess>(), solved = Map<PartSet, Outcome?>(), explored = Set<PartSet>()
  var contenders = Set<PartSet>()
  loop {
    invariant every parts in fresh { has_no_repeats(parts) }

    fresh.retain(parts => terms.allow(home, parts))
    guesses.reserve(fresh.size)
    for parts in take fresh { guesses.push(Guess.new(home, parts)) }
    guesses.sort_by_int(guess => guess.cost.units)
    harmless = harmless_among(today, start, edit guesser, edit guesses, (guess, left_out, full) => {
      contenders.add(guess.parts)
      if max_passes >= ample_passes
          and left_out is some(rest)
          and presume(home, today, guess.floor, rest) is some(after) {
        return after
      }

      if solved.get(guess.parts) is some(known) { return known }
      does_harm = screen.finds_harm(guess.parts, () => {
        full
          .filter(
            next => next.cost >= guess.cost
              and next.might_help(today)
              and not solved.has(next.parts)
          )
          .map(next => next.parts)
      })

      if does_harm {
        _ = contenders.swap_remove(guess.parts)
        return none
      }

      outcome = trusted_outcome_after(home, today, guess.parts, max_passes, :objection)
      if outcome is some(after) and objection(today, after) is some(reason) {
        screen.note(guess.parts, reason)
      }

      solved[guess.parts] = outcome
      outcome
    })

    guesses.retain(guess => guesser.is_full(guess))
    guesses.sort_by(guess => (guess.cost, guess.floor.swing))

    // A set that does harm may stop doing it with one more part, so those leaders are explored too.
    fresh = []
    for leader in harmless + leaders(guesses) {
      if not explored.add(leader) { continue }
      nearby = if seen.size + core_set_count < max_seen_for_swaps {
        sets.neighbors(quoted, leader)
      } else {
        sets.added_or_dropped(quoted, leader)
      }

      for parts in nearby {
        if least.all(part => parts.has(part))
            and parts.any(part => not core.has(part))
            and seen.add(fingerprint(parts)) {
          fresh.push(parts)
        }
      }
    }

    if fresh.is_empty() { break }
  }

  // What was only presumed mustn't keep a set from the plan, which also has to know of any that
  // didn't settle.
  guesses.retain(guess => {
    contenders.has(guess.parts)
      and not (guess.is_ruled_out and solved.get(guess.parts) is some(some(_)))
  })

  for edit guess in guesses { guess.is_ruled_out = false }
  guesses
}

// This is far smaller than a long set. If two ever share one, the second just isn't scouted.
fn fingerprint(parts: PartSet) -> u64 {
  var mixed: u64 = 0
  for part in parts {
    mixed = ((mixed ^ u64(part + 1)) *% 0x9e37_79b9_7f4a_7c15).rotate_left(29)
  }

  mixed
}

// What a full guess leaves out of the figures for just the named parts, which are today's if none
// is named. `swing_factor` scales its swing up to them, and `margin` is what's been taken off its
// swing for rounding.
data LeftOut {
  chance: F64,
  scald_chance: F64,
  dry_chance: F64 = 0.0,
  swing_factor: F64,
  margin: F64 = 0.0,
}

fn LeftOut.of(guesser: Guesser, floor: Outcome, real: Outcome) -> LeftOut {
  LeftOut {
    chance: guesser.chance_left_out(),
    scald_chance: real.scald_chance - floor.scald_chance,
    dry_chance: real.dry_chance - floor.dry_chance,
    swing_factor: real.swing / floor.swing,
    margin: guesser.margin,
  }
}

// The harmless leaders of guesses that are in order of cost. The first is of just the named parts,
// and `start` has its real figures. It has none if those parts leave the shower dry, or unsettled.
// `solve` is also given all of the full guesses, in the order that it may be asked about them.
fn harmless_among(
  today: Outcome,
  start: Outcome?,
  edit guesser: Guesser,
  edit guesses: [Guess],
  solve: fn(Guess, LeftOut?, [Guess]) -> Outcome?,
) -> List<PartSet> {
  loop {
    guesser.sharpen(edit guesses)
    left_out = start.map(real => LeftOut.of(guesser, guesses[0].floor, real))

    var full = guesses.filter(guess => guesser.is_full(guess)), rejected = Set<PartSet>()
    full.sort_by(guess => (guess.cost, guess.floor.swing))
    harmless = harmless_leaders(today, full, guesser.margin, guess => {
      outcome = solve(guess, left_out, full)
      if outcome is not some(after) or objection(today, after) is not none {
        rejected.add(guess.parts)
      }

      outcome
    })

    // A set that's rejected may have been hiding dearer ones.
    if rejected.is_empty() { return harmless }
    for edit guess in guesses {
      if guesser.is_full(guess) and rejected.has(guess.parts) { guess.is_ruled_out = true }
    }
  }
}

// What solving a set would probably give, if the combinations that its guess leaves out go about as
// they do with just the named parts. Returns none if that's no guide to whether the set helps and
// does no harm.
fn presume(home: House, today: Outcome, floor: Outcome, left_out: LeftOut) -> Outcome? {
  if not min_swing_factor <= left_out.swing_factor <= max_swing_factor { return none }

  // A new mixer leaves so little swing that scaling it up wouldn't put the margin back, and the set
  // would hide those that are slightly steadier.
  swing = if floor.has_new_mixer { floor.swing + left_out.margin } else { floor.swing }
  likely = Outcome {
    ..floor,
    scald_chance: floor.scald_chance + left_out.scald_chance,
    dry_chance: floor.dry_chance + left_out.dry_chance,
    swing: swing * left_out.swing_factor,
  }

  if gain(today, likely) < plainly_no_gain { return likely }

  // One rare combination can be the hottest, unless today's is as hot as the water gets.
  is_heat_plain = today.hottest == to_tenths(home.hot_temperature)
  are_scalds_plain = (likely.scald_chance - today.scald_chance).abs()
    > left_out_scald_doubt * left_out.chance + chance_rounding

  // Even if the dry spells that are left out double, they use under half of what's allowed.
  is_dryness_plain =
    likely.dry_chance + left_out.dry_chance < today.dry_chance + 0.5 * negligible_dry_chance
  if is_heat_plain and are_scalds_plain and is_dryness_plain { likely } else { none }
}

// The parts that carry the shower's water matter most, even those that do harm or nothing by
// themselves. After that, it goes by how far each one moves the swing, up or down. The named parts
// are in the core too, but take up none of its places.
fn core_parts(
  home: House,
  today: Outcome,
  ranked: [Replacement],
  named: [Size] = [],
) -> List<Size> {
  route = home.shower_route()
  by_weight = ranked.filter(each => not named.has(each.part)).sorted_by(each => {
    (not route.has(each.part), -(each.outcome.map(after => gain(today, after).abs()) else 0.0))
  })

  core = by_weight.first_items(core_size).map(each => each.part)
  ranked.map(each => each.part).filter(part => core.has(part) or named.has(part))
}

// The leaders by estimate alone, of guesses that are in order of cost.
fn leaders(guesses: [Guess]) -> List<PartSet> {
  var found = List<PartSet>(), least_swing = F64.infinity()
  for guess in guesses {
    if guess.floor.swing < least_swing {
      least_swing = guess.floor.swing
      found.push(guess.parts)
    }
  }

  found
}

// The leaders among the sets that do no harm. A rare combination can do harm that no estimate
// shows, so a set has to be solved before it may stand in the way of dearer ones.
fn harmless_leaders(
  today: Outcome,
  guesses: [Guess],
  margin: F64,
  solve: fn(Guess) -> Outcome?,
) -> List<PartSet> {
  var found = List<PartSet>(), least_swing = today.swing, to_beat = today.swing
  for guess in guesses {
    if guess.floor.swing >= to_beat or not guess.might_help(today) { continue }
    after = solve(guess) else continue
    if after.swing < least_swing and objection(today, after) is none {
      least_swing = after.swing
      found.push(guess.parts)

      // Where estimates are far too hopeful, nearly all would beat the real swing, and be solved.
      to_beat = min(after.swing - margin, guess.floor.swing + 0.01 * today.swing)
    }
  }

  found
}
