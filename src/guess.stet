// Sizes up sets of replacements from a house's likeliest combinations, one set in each lane.
//
// The other combinations can only add to the swing, the scalds and the dry spells. So a guess is
// the best that its set could be, and a few dozen combinations are enough to rule out most sets. A
// guess is for choosing what to solve, and is never shown. It also keeps the verdict on its set.
import masks
import parallel
import ./gauge { Gauge, Sums }
import ./harm { Objection, is_improvement, is_point_ahead, objection }
import ./house { House, Money }
import ./network { shower_cold, shower_hot }
import ./plan { Plan }
import ./quick_solver { QuickSolver, lane_count, quick_pass_limit, zeros }
import ./refit { Refitter }
import ./replacement { Outcome, cost_of }
import ./sample { Draw, Sample }
import ./sets { PartSet, has_no_repeats }
import ./spray { is_scalding, to_tenths }
import ./steady { has_negligible_swing }

// The errors in a layer's flows, each times its chance, add up to no more than this many L/min.
const max_layer_error = 2.0e-5

// A shallow guess is deepened if it would lead with this much less added than seems likely.
const benefit_of_doubt = 0.4

// A larger layer is shared among the cores.
const draws_per_job = 256

// What a closer look at a set has shown.
pub type Verdict =
  | untried

  // The scout has gone by the guess, to spare solving the set. No plan rests on these.
  | presumed_worthwhile(swing: F64)
  | presumed_worthless

  // The screen has found a scald that the guess leaves out.
  | screened_out

  // These come from solving every combination. A worthless set has an objection, unless it's empty
  // or doesn't meet the terms. An unsettled one can't be bought, but may have been the best.
  | worthwhile(Frozen<Plan>)
  | worthless(Objection?)
  | unsettled

// All that's known about a set. `depth` is the number of layers that `floor` has counted.
pub type Guess {
  pub readonly parts: PartSet,
  pub readonly cost: Money,
  pub readonly floor: Outcome,
  pub readonly depth: u8,
  pub readonly verdict: Verdict = :untried,
}
  claim has_no_repeats(@parts)

pub fn Guess.new(home: House, take parts: PartSet) -> Guess {
  proved require has_no_repeats(parts)
  claim result.parts == old parts and result.verdict is :untried

  floor = Outcome {
    flow: 0,
    hottest: 0,
    scald_chance: 0.0,
    can_scald: false,
    swing: 0.0,
    has_new_mixer: parts.has(home.mixer_part()),
  }

  Guess { cost: cost_of(home, parts), parts, floor, depth: 0 }
}

// The same guess, with no verdict.
pub fn Guess.untried(self) -> Guess { Guess { ..self, verdict: :untried } }

pub fn Guess.record(edit self, take verdict: Verdict) { @verdict = verdict }

// False if the set is known to meet an objection without solving it. A guess adds up its chances in
// another order, so one that equals today's may seem higher.
pub fn Guess.might_help(self, today: Outcome) -> Bool {
  hopeful = Outcome {
    ..@floor,
    scald_chance: 0.999 * @floor.scald_chance,
    dry_chance: 0.999 * @floor.dry_chance,
  }

  @verdict is not :screened_out and (@depth == 0 or objection(today, hopeful) is none)
}

// Whether a set's real figures are no better than this guess at them. That rests on floating point,
// so it's only tested, and the plan's claim for rule 7 supposes it.
pub fn Guess.is_hopeful(self, today: Outcome, real: Outcome) -> Bool {
  @floor.swing.is_finite()
    and @floor.swing <= real.swing
    and not (@verdict is :screened_out and objection(today, real) is none)
    and @floor.has_new_mixer == real.has_new_mixer
    and (@depth == 0
      or (@floor.flow >= real.flow
        and @floor.hottest <= real.hottest
        and (real.can_scald or not @floor.can_scald)
        and 0.999 * @floor.scald_chance <= real.scald_chance
        and 0.999 * @floor.dry_chance <= real.dry_chance))
}

// A hopeful guess never hides a set's worth.
pub proof fn hides_nothing(guess: Guess, real: Outcome, today: Outcome, best: Outcome) {
  require not has_negligible_swing(today),
    guess.is_hopeful(today, real),
    is_improvement(today, real)
  claim guess.might_help(today)
  claim if is_point_ahead(today, real, best) { is_point_ahead(today, guess.floor, best) }
}

// Whether these are guesses at the same sets, in the same order and with the same verdicts.
pub spec fn are_same_sets(one: [Guess], other: [Guess]) -> Bool {
  one.size == other.size and every at, guess in one {
    guess.parts == other[at].parts and identical(guess.verdict, other[at].verdict)
  }
}

pub type Guesser {
  home: read House,
  today: Outcome,
  refitter: Refitter,
  gauge: Gauge,
  pub readonly sample: Sample,

  // This many degrees are taken off a guess, so that rounding can't lift it above the truth.
  pub readonly margin: F64,
}

pub fn Guesser.new(home: House, today: Outcome) -> Guesser {
  refitter = Refitter.new(home)
  gauge = refitter.gauge()
  Guesser { home, today, refitter, gauge, sample: Sample.new(home), margin: 100.0 * gauge.noise }
}

pub fn Guesser.is_full(self, guess: Guess) -> Bool { guess.depth >= @sample.full_depth }

// The share of a shower's time that a full guess leaves out.
pub fn Guesser.chance_left_out(self) -> F64 { 1.0 - @sample.layers[@sample.full_depth - 1].chance }

// Of guesses that are in order of cost, one *leads* if it's steadier than all those before it, or
// than all of those that are in the running. This deepens guesses until each is full or is very
// unlikely to lead.
pub fn Guesser.sharpen(edit self, edit guesses: [Guess], is_in_the_running: fn(Guess) -> Bool) {
  claim are_same_sets(guesses, old guesses)

  @sample.extend_to(@sample.full_depth)
  loop {
    var due = List<Size>(), to_beat = F64.infinity(), helpful_to_beat = @today.swing
    for at, guess in guesses {
      if guess.floor.swing >= max(to_beat, helpful_to_beat) { continue }
      (is_helpful, likely) = (is_in_the_running(guess), @likely_swing(guess))
      hopeful = if guess.depth == 0 {
        0.0
      } else {
        likely - benefit_of_doubt * (likely - guess.floor.swing)
      }

      if not @is_full(guess) and (hopeful < to_beat or (is_helpful and hopeful < helpful_to_beat)) {
        due.push(at)
      }

      // A shallow guess holds the dearer ones back for now, by the swing that it's likely to reach.
      to_beat = min(to_beat, likely)
      if is_helpful { helpful_to_beat = min(helpful_to_beat, likely) }
    }

    if due.is_empty() { return }
    @deepen(edit guesses, due)
  }
}

// What this guess's swing will probably be once it's full, since that's what it's compared with.
// It's never less than its swing now.
fn Guesser.likely_swing(self, guess: Guess) -> F64 {
  if guess.depth == 0 { return F64.infinity() }
  if @is_full(guess) { return guess.floor.swing }
  (so_far, full) = (@sample.layers[guess.depth - 1], @sample.layers[@sample.full_depth - 1])
  max(guess.floor.swing, guess.floor.swing * full.use_share / so_far.use_share)
}

// A guess for each lane, by their positions, and some of the combinations of their next layer.
data Job { positions: [Size], draws: [Draw], layer_size: Size }

// What a job found for one set. `flow` is none if its shower is dry by itself.
data Finding { flow: F64?, hottest: F64, scald_chance: F64, dry_chance: F64, swing: F64 }

// Adds one more layer to each of the guesses at these positions.
pub fn Guesser.deepen(edit self, edit guesses: [Guess], positions: [Size]) {
  claim are_same_sets(guesses, old guesses)

  for depth, group in positions.group_by(at => guesses[at].depth) {
    @sample.extend_to(depth + 1)
    layer = @sample.layers[depth].draws
    var jobs = List<Job>()
    for few in group.chunks(lane_count) {
      for draws in layer.chunks(draws_per_job) {
        jobs.push(Job { positions: few, draws, layer_size: layer.size })
      }
    }

    findings = parallel.map(jobs, job => @run(job, job.positions.map(at => guesses[at].parts[..])))
    for index, job in jobs {
      for lane, at in job.positions { @add_finding(edit guesses[at].floor, findings[index][lane]) }
    }

    for at in group {
      if depth == 0 { guesses[at].floor.swing -= @margin }
      guesses[at].depth += 1
    }
  }
}

fn Guesser.add_finding(self, edit floor: Outcome, finding: Finding) {
  flow = finding.flow else {
    floor.swing = F64.infinity()
    return
  }

  floor.flow = to_tenths(flow + 1.0e-9)
  floor.hottest = max(floor.hottest, to_tenths(max(finding.hottest - @margin, 0.0)))
  floor.can_scald = is_scalding(floor.hottest, @home.shower.scald_temperature)
  floor.scald_chance += finding.scald_chance
  floor.dry_chance += finding.dry_chance
  floor.swing += finding.swing
}

simd fn Guesser.run(self, job: Job, sets: [[Size]]) -> List<Finding> {
  var quick = QuickSolver.new(@refitter.network), gauge = copy @gauge
  flows = @refitter.fit(edit quick, sets)
  gauge.set_full_flows(flows)

  var sums = Sums {}, hottest = zeros
  for draw in job.draws {
    allowed = min(quick_solver.tolerance, F32(max_layer_error / F64(job.layer_size)) / draw.chance)
    quick.run(draw.running)

    // A combination that doesn't settle is left out, which only makes a guess more hopeful.
    for _ in 0..quick_pass_limit {
      error = quick.pass()
      (cold, hot) = (quick.flows(shower_cold), quick.flows(shower_hot))
      if masks.bitmask_x32(k => not gauge.can_judge(cold[k], hot[k], error[k], allowed)) == 0 {
        shares = gauge.add(cold, hot, F64(draw.chance), edit sums)
        for k in 0..lane_count {
          least = shares[k] - error[k] / (cold[k] + hot[k])
          hottest[k] = if least > hottest[k] { least } else { hottest[k] }
        }

        break
      }
    }
  }

  List.filled_by(sets.size, lane => Finding {
    flow: flows[lane],
    hottest: gauge.temperature(hottest[lane]),
    scald_chance: sums.scald_chance[lane] - sums.borderline_chance[lane],
    dry_chance: sums.dry_chance[lane] - sums.borderline_chance[lane],
    swing: sums.swing[lane],
  })
}
