// Finds the sets that are worth a close look, when there are too many quotes to list every set.
//
// It guesses at every set of the parts that matter most, each with the named parts added. A set
// *leads* if it's steadier than all the cheaper ones, and the sets that are one part away from each
// leader are guessed at in turn, until there are no new leaders. Nothing here is trusted, so the
// scout's verdicts stay here, and search.stet judges afresh whatever is proposed.
import ./examiner { Examiner }
import ./guess { Guess, Guesser, Verdict }
import ./harm { gain, negligible_dry_chance, objection }
import ./house { House }
import ./ranking { Replacement }
import ./replacement { Outcome }
import ./sets { PartSet, has_no_repeats }
import ./solver { Passes }
import ./spray { to_tenths }
import ./trust { trusted_outcome_after }

// Each extra part doubles the first round. With 10, a long route to the shower led to misses.
const core_size = 13

// Thirty quotes stay well under this. A hundred have millions of swaps, so most have to be skipped.
const max_seen_for_swaps = 50_000

// With this many passes, a set is all but sure to settle if today's house has.
const ample_passes = 50

// Nothing is presumed unless a full guess has four fifths of the real swing. It can't have more
// than all of it, but for rounding.
const min_swing_factor = 0.999
const max_swing_factor = 1.25

// A set has to gain 1%, so it plainly doesn't help if it seems to gain under half of that.
const plainly_no_gain = 0.5

// The combinations that a guess leaves out may start or stop scalding for about this share of their
// time. A guess's chances have single precision, so their sum may also be this far out.
const left_out_scald_doubt = 0.1
const chance_rounding = 1.0e-6

// Returns an untried guess at each set that leads or nearly does, in order of cost.
pub fn promising_sets(
  ranked: [Replacement],
  edit guesser: Guesser,
  edit examiner: Examiner,
) -> List<Guess> {
  proved require ranked.all_distinct(each => each.part)
  claim every guess in result { guess.verdict is :untried }

  (home, today, terms) = (examiner.home, examiner.today, examiner.terms)
  quoted = ranked.map(each => each.part)
  least = terms.least_set(quoted)
  if not terms.allow(home, least) { return [] }
  start = starting_figures(home, today, least, examiner.max_passes)

  core = core_parts(home, today, ranked, terms.named)
  var frontier = Frontier { quoted, core, least }, guesses = List<Guess>()
  var fresh = sets.subsets(core, terms.named)
  while not fresh.is_empty() {
    invariant every parts in fresh { has_no_repeats(parts) }

    fresh.retain(parts => terms.allow(home, parts))
    guesses.reserve(fresh.size)
    for parts in take fresh { guesses.push(Guess.new(home, parts)) }
    guesses.sort_by_int(guess => guess.cost.units)
    harmless = harmless_leaders(edit guesses, start, edit guesser, edit examiner)

    // A set that does harm may stop doing it with one more part, so those leaders are explored too.
    guesses.retain(guess => guesser.is_full(guess))
    guesses.sort_by(guess => (guess.cost, guess.floor.swing))
    fresh = frontier.explore(harmless + leaders(guesses))
  }

  guesses.filter(guess => is_proposed(guess.verdict)).map(guess => guess.untried())
}

// A set that was never tried never led. What was only presumed mustn't keep a set from the plan,
// which also has to know of any that didn't settle.
fn is_proposed(verdict: Verdict) -> Bool {
  match verdict {
    :presumed_worthwhile(_) | :presumed_worthless | :worthwhile(_) | :unsettled => true
    :untried | :screened_out | :worthless(_) => false
  }
}

// The parts that carry the shower's water matter most, even those that do harm or nothing by
// themselves. After that, it goes by how far each one moves the swing, up or down. The named parts
// are in the core too, but take up none of its places.
fn core_parts(
  home: House,
  today: Outcome,
  ranked: [Replacement],
  named: [Size] = [],
) -> List<Size> {
  route = home.shower_route()
  by_weight = ranked.filter(each => not named.has(each.part)).sorted_by(each => {
    (not route.has(each.part), -(each.outcome.map(after => gain(today, after).abs()) else 0.0))
  })

  core = by_weight.first_items(core_size).map(each => each.part)
  ranked.map(each => each.part).filter(part => core.has(part) or named.has(part))
}

// The sets that have been listed so far. `explored` has the leaders whose neighbors have been.
// `seen` leaves out the core's own sets, which all come in the first round.
data Frontier {
  quoted: List<Size>,
  core: List<Size>,
  least: PartSet,
  explored: Set<PartSet> = Set(),
  seen: Set<u64> = Set(),
}

// Returns the new sets that are one part away from these, and have the named parts.
fn Frontier.explore(edit self, leading: [PartSet]) -> List<PartSet> {
  proved require has_no_repeats(@quoted)
  claim every parts in result { has_no_repeats(parts) }

  core_set_count = 1 << (@core.size - @least.size)
  var fresh = List<PartSet>()
  for leader in leading {
    if not @explored.add(leader) { continue }
    nearby = if @seen.size + core_set_count < max_seen_for_swaps {
      sets.neighbors(@quoted, leader)
    } else {
      sets.added_or_dropped(@quoted, leader)
    }

    for parts in nearby {
      if @least.all(part => parts.has(part))
          and parts.any(part => not @core.has(part))
          and @seen.add(fingerprint(parts)) {
        fresh.push(parts)
      }
    }
  }

  fresh
}

// This is far smaller than a long set. If two ever share one, the second just isn't scouted.
fn fingerprint(parts: PartSet) -> u64 {
  var mixed: u64 = 0
  for part in parts {
    mixed = ((mixed ^ u64(part + 1)) *% 0x9e37_79b9_7f4a_7c15).rotate_left(29)
  }

  mixed
}

// The leaders by estimate alone, of guesses that are in order of cost.
fn leaders(guesses: [Guess]) -> List<PartSet> {
  var found = List<PartSet>(), least_swing = F64.infinity()
  for guess in guesses {
    if guess.floor.swing < least_swing {
      least_swing = guess.floor.swing
      found.push(guess.parts)
    }
  }

  found
}

// The leaders among the sets that do no harm, of guesses that are in order of cost. The first is of
// just the named parts, and `start` has its real figures.
//
// A rare combination can do harm that no guess shows, so a set needs a verdict before it may stand
// in the way of dearer ones.
fn harmless_leaders(
  edit guesses: [Guess],
  start: Outcome?,
  edit guesser: Guesser,
  edit examiner: Examiner,
) -> List<PartSet> {
  today = examiner.today
  loop {
    guesser.sharpen(edit guesses, guess => is_in_the_running(today, guess))
    left_out = start.map(real => LeftOut.of(guesser, guesses[0].floor, real))
    runners = running_order(today, guesser, guesses)

    var race = Race.new(today, guesser.margin), has_lost_one = false
    for at in runners {
      if not race.is_open_to(guesses[at]) { continue }
      if guesses[at].verdict is :untried {
        verdict = verdict_on(guesses[at], left_out, edit examiner, guesses, runners)
        guesses[at].record(verdict)
      }

      race.enter(guesses[at])
      has_lost_one |= not is_in_the_running(today, guesses[at])
    }

    // A set that's dropped out may have been hiding dearer ones.
    if not has_lost_one { return race.leaders }
  }
}

fn is_in_the_running(today: Outcome, guess: Guess) -> Bool {
  if guess.verdict is :untried {
    guess.might_help(today)
  } else {
    harmless_swing(guess) is not none
  }
}

// The swing that a set is known or presumed to have, if it helps and does no harm.
fn harmless_swing(guess: Guess) -> F64? {
  match guess.verdict {
    :presumed_worthwhile(swing) => swing
    :worthwhile(plan) => plan.outcome.swing
    :untried | :presumed_worthless | :screened_out | :worthless(_) | :unsettled => none
  }
}

// The positions of the full guesses that are in the running, by cost and then by swing.
fn running_order(today: Outcome, guesser: Guesser, guesses: [Guess]) -> List<Size> {
  var runners = List<Size>()
  for at, guess in guesses {
    if guesser.is_full(guess) and is_in_the_running(today, guess) { runners.push(at) }
  }

  runners.sort_by(at => (guesses[at].cost, guesses[at].floor.swing))
  runners
}

// A set is only examined if nothing can be presumed. The dearer `runners` may be due next.
fn verdict_on(
  guess: Guess,
  left_out: LeftOut?,
  edit examiner: Examiner,
  guesses: [Guess],
  runners: [Size],
) -> Verdict {
  if left_out is some(rest)
      and presume(examiner.home, examiner.today, guess.floor, rest) is some(likely) {
    return presumption(examiner.today, likely)
  }

  verdicts = examiner.examine([guess.parts], :objection, () => {
    runners.filter_map(at => {
      next = guesses[at]
      is_unsolved = next.verdict is :untried | :presumed_worthwhile(_) | :presumed_worthless
      if is_unsolved and next.cost >= guess.cost { next.parts } else { none }
    })
  })

  verdicts[0]
}

// Picks out the harmless leaders, from sets that are entered in order of cost. `least_swing` is the
// last leader's, and a guess has to be under `to_beat` for its set to be worth a verdict.
data Race {
  today: Outcome,
  margin: F64,
  least_swing: F64,
  to_beat: F64,
  leaders: List<PartSet> = [],
}

fn Race.new(today: Outcome, margin: F64) -> Race {
  Race { today, margin, least_swing: today.swing, to_beat: today.swing }
}

fn Race.is_open_to(self, guess: Guess) -> Bool { guess.floor.swing < @to_beat }

fn Race.enter(edit self, guess: Guess) {
  if harmless_swing(guess) is some(swing) and swing < @least_swing {
    @least_swing = swing
    @leaders.push(guess.parts)

    // Where guesses are far too hopeful, nearly all would beat the real swing, and be solved. So
    // they also have to come within a point of this leader's own guess.
    @to_beat = min(swing - @margin, guess.floor.swing + 0.01 * @today.swing)
  }
}

// The real figures for just the named parts, which other sets are presumed from. There are none if
// those parts leave the shower dry or unsettled, or if a set that's presumed mightn't settle.
fn starting_figures(home: House, today: Outcome, least: PartSet, max_passes: Passes) -> Outcome? {
  if max_passes < ample_passes { return none }
  if least.is_empty() { return today }
  trusted_outcome_after(home, today, least, max_passes, :objection)
}

// What a full guess leaves out of the figures for just the named parts, which are today's if none
// is named. `swing_factor` scales its swing up to them, and `margin` is what's been taken off its
// swing for rounding.
data LeftOut {
  chance: F64,
  scald_chance: F64,
  dry_chance: F64 = 0.0,
  swing_factor: F64,
  margin: F64 = 0.0,
}

fn LeftOut.of(guesser: Guesser, floor: Outcome, real: Outcome) -> LeftOut {
  LeftOut {
    chance: guesser.chance_left_out(),
    scald_chance: real.scald_chance - floor.scald_chance,
    dry_chance: real.dry_chance - floor.dry_chance,
    swing_factor: real.swing / floor.swing,
    margin: guesser.margin,
  }
}

// What solving a set would probably give, if the combinations that its guess leaves out go about as
// they do with just the named parts. Returns none if that's no guide to whether the set helps and
// does no harm.
fn presume(home: House, today: Outcome, floor: Outcome, left_out: LeftOut) -> Outcome? {
  if not min_swing_factor <= left_out.swing_factor <= max_swing_factor { return none }

  // A new mixer leaves so little swing that scaling it up wouldn't put the margin back, and the set
  // would hide those that are slightly steadier.
  swing = if floor.has_new_mixer { floor.swing + left_out.margin } else { floor.swing }
  likely = Outcome {
    ..floor,
    scald_chance: floor.scald_chance + left_out.scald_chance,
    dry_chance: floor.dry_chance + left_out.dry_chance,
    swing: swing * left_out.swing_factor,
  }

  if gain(today, likely) < plainly_no_gain { return likely }

  // One rare combination can be the hottest, unless today's is as hot as the water gets.
  is_heat_plain = today.hottest == to_tenths(home.hot_temperature)
  are_scalds_plain = (likely.scald_chance - today.scald_chance).abs()
    > left_out_scald_doubt * left_out.chance + chance_rounding

  // Even if the dry spells that are left out double, they use under half of what's allowed.
  is_dryness_plain =
    likely.dry_chance + left_out.dry_chance < today.dry_chance + 0.5 * negligible_dry_chance
  if is_heat_plain and are_scalds_plain and is_dryness_plain { likely } else { none }
}

fn presumption(today: Outcome, likely: Outcome) -> Verdict {
  if objection(today, likely) is none {
    :presumed_worthwhile(likely.swing)
  } else {
    :presumed_worthless
  }
}
