// Puts the results into words and tables.
import unicode { Align }
import ./advice { Advice, Spending }
import ./harm
import ./house { Budget, House, MixerKind }
import ./network { Combination, shower_cold, shower_hot }
import ./plan { Plan }
import ./ranking { Replacement }
import ./replacement { Outcome }
import ./spray { Comfort, Spray, to_tenths }
import ./survey { Survey }
import ./tally { Tally }
import ./terms { Terms }
import ./water { Flow }

const spray_headings: List<Text> = ["L/min", "change", "°C", "change", ""]
const spray_alignments: List<Align> = [:left, :right, :right, :right, :right]

// How the shower behaves with the pipes that it has.
pub fn behavior(study: Survey, total: Tally) -> Text {
  (home, comfort) = (study.home, study.comfort)
  var text = "By itself, the shower gives {to_tenths(comfort.full_flow)} L/min"
  text.add(" at {to_tenths(comfort.set)} °C.\n")
  text.add("Combinations of {home.fixtures.size.with_noun("other fixture", "other fixtures")}: ")
  text.add("{total.settled.with_commas()} settled, {total.unsettled.with_commas()} unsettled.\n")
  if not home.fixtures.is_empty() and total.settled > 0 {
    text.add("\n{one_at_a_time(home, comfort, total)}\n{worst_cases(home, comfort, total)}")
  }

  text.add("\n{verdict(comfort, total)}")
  text
}

fn one_at_a_time(home: House, comfort: Comfort, total: Tally) -> Text {
  var rows: List<List<Text>> = [row("With just this running", spray_headings)]
  for index, fixture in home.fixtures {
    cells = if total.singles.first_where(single => single.running == u32(1) << index)
        is some(case) {
      spray_cells(comfort, case.spray)
    } else {
      ["-", "-", "-", "-", "unsettled"]
    }

    rows.push(row("  {fixture.name}", cells))
  }

  unicode.format_table(rows, spray_alignments)
}

fn worst_cases(home: House, comfort: Comfort, total: Tally) -> Text {
  var rows: List<List<Text>> = [row("Of all that settled", spray_headings + ["with"])]
  for (label, worst) in [
    ("hottest", total.hottest),
    ("coldest", total.coldest),
    ("weakest", total.weakest),
    ("likeliest scald", total.likeliest_scald),
  ] {
    case = worst.case else continue
    rows.push(row("  {label}", spray_cells(comfort, case.spray) + [names_in(home, case.running)]))
  }

  unicode.format_table(rows, spray_alignments)
}

fn verdict(comfort: Comfort, total: Tally) -> Text {
  // People will act on the first word.
  claim result.starts_with("No")
    == (total.unsettled == 0 and every spray in total.sprays {
      not spray.scalds and (spray.temperature is not none or comfort.mixer is :thermostatic)
    })

  limit = "{comfort.scald} °C"
  var text = if total.scalding > 0 {
    "Yes, it can scald: it reaches {limit} in {combinations(total.scalding)}.\n"
  } else if total.unsettled > 0 {
    "It may scald: no settled combination reaches {limit}, but the rest are unknown.\n"
  } else if has_unsafe_trickle(comfort.mixer, total) {
    "It may scald: its spray stays under {limit}, but a trickle may not.\n"
  } else {
    "No, it won't scald: its spray stays under {limit} in every combination.\n"
  }

  if total.dry > 0 {
    text.add("It runs dry in {combinations(total.dry)}, ")
    text.add(match comfort.mixer {
      :ordinary => "and what trickles out then may be any temperature.\n"
      :thermostatic => "but the mixer keeps a trickle from scalding.\n"
    })
  }

  if total.unsettled == 0 {
    text.add("It scalds {share_of_time(total.scalding > 0, total.scald_chance)} of the time, ")
    text.add("and its average swing is {total.average_swing.to_fixed(2)}.\n")
  }

  text
}

fn has_unsafe_trickle(mixer: MixerKind, total: Tally) -> Bool {
  total.dry > 0 and mixer is :ordinary
}

// A scald or a dry spell that's possible is never shown as 0.0%.
fn share_of_time(is_possible: Bool, chance: F64) -> Text {
  if not is_possible { return "0%" }
  if chance < 0.001 { "<0.1%" } else { "{to_tenths(100.0 * chance)}%" }
}

// What follows the shower's behavior. `total` is the house's tally as it is today.
pub fn advice(home: House, total: Tally, advised: Advice) -> Text {
  claim if advised is :steady {
    result == "The shower is steady already, so no replacements are ranked.\n"
  }

  match advised {
    :unsettled => "No replacements are ranked until every combination settles.\n"
    :steady => "The shower is steady already, so no replacements are ranked.\n"
    :unquoted => "To rank replacements, give some pipes new_bore= and cost=.\n"
    :ranked(today, rows, none) => ranking(home, today, rows)
    :ranked(today, rows, some(spending)) => {
      "{ranking(home, today, rows)}\n{conclusion(home, total, today, rows, spending)}"
    }
  }
}

fn conclusion(
  home: House,
  total: Tally,
  today: Outcome,
  ranked: [Replacement],
  spending: Spending,
) -> Text {
  var text = if spending.plan.parts.is_empty() {
    no_recommendation(home, ranked, spending.terms)
  } else {
    recommendation(home, today, spending.terms.budget, spending.plan, total, spending.after)
  }

  if spending.is_doubtful {
    text.add("Some sets didn't settle, so a better one may have been missed. Try more --passes.\n")
  }

  text
}

pub fn ranking(home: House, today: Outcome, ranked: [Replacement]) -> Text {
  heading = if home.shower.quote is none { "Replacing one pipe" } else { "Replacing one part" }
  var rows: List<List<Text>> = [
    [heading, "cost", "steadier", "per 100", "L/min", "hottest", "scalds"],
  ]

  for each in ranked {
    var cells = row("  {home.name_of(each.part)}", ["{each.cost}"])
    if each.outcome is some(after) {
      cells.extend([
        "{signless_zero(harm.gain(today, after), 1)}%",
        "{signless_zero(ranking.value_for_money(today, after, each.cost), 2)}%",
        "{after.flow}",
        "{after.hottest}",
        share_of_time(after.can_scald, after.scald_chance),
        harm.objection(today, after)?.reason else "",
      ])
    } else {
      cells.extend(["-", "-", "-", "-", "-", "dry by itself, or unsettled"])
    }

    rows.push(cells)
  }

  unicode.format_table(rows, [:left, :right, :right, :right, :right, :right, :right])
}

// Why there's nothing to buy.
pub fn no_recommendation(home: House, ranked: [Replacement], terms: Terms) -> Text {
  // Something may well help without the named parts.
  claim result.starts_with("Nothing that helps was") == terms.named.is_empty()

  if terms.named.is_empty() {
    return "Nothing that helps was found within {terms.budget}.\n"
  }

  named = terms.least_set(ranked.map(each => each.part))
  (names, cost) = (names_of(home, named), replacement.cost_of(home, named))
  if cost > terms.budget {
    "Nothing within {terms.budget} can include {names}. That costs {cost}.\n"
  } else {
    line = "Nothing that helps and includes {names} was found within {terms.budget}.\n"

    // For the claim, this is where the two lines part. The plain one goes on with "was".
    prove line["Nothing that helps ".size] == 'a'
    line
  }
}

fn names_of(home: House, parts: [Size]) -> Text { parts.map(part => home.name_of(part)).join(", ") }

// `before` and `after` are the house's tallies without and with the chosen parts replaced.
pub fn recommendation(
  home: House,
  today: Outcome,
  budget: Budget,
  chosen: Plan,
  before: Tally,
  after: Tally?,
) -> Text {
  names = names_of(home, chosen.parts)
  steadier = harm.gain(today, chosen.outcome).to_fixed(1)
  rows: List<List<Text>> = [
    ["", "swing", "L/min", "hottest", "scalds", "weakest", "dry"],
    row("  today", outcome_cells(today) + low_flow_cells(before)),
    row("  after", outcome_cells(chosen.outcome) + low_flow_cells(after)),
  ]

  "Within {budget}, replace {names}. That costs {chosen.cost}, and is {steadier}% steadier.\n"
    + unicode.format_table(rows, [:left, :right, :right, :right, :right, :right, :right])
    + trickle_warning(replacement.renewed(home, chosen.parts).shower.mixer, after)
}

// A trickle isn't counted under "scalds", so without this, 0% there would pass for "No".
fn trickle_warning(mixer: MixerKind, after: Tally?) -> Text {
  claim result.is_empty()
    != (after is some(total)
      and mixer is :ordinary
      and (every spray in total.sprays { not spray.scalds })
      and any spray in total.sprays { spray.temperature is none })

  total = after else return ""
  if total.scalding > 0 or not has_unsafe_trickle(mixer, total) { return "" }
  "With that done, it may scald: it runs dry in {combinations(total.dry)}, "
    + "and a trickle may be any temperature.\n"
}

fn outcome_cells(outcome: Outcome) -> List<Text> {
  scalds = share_of_time(outcome.can_scald, outcome.scald_chance)
  [outcome.swing.to_fixed(2), "{outcome.flow}", "{outcome.hottest}", scalds]
}

// There are no figures unless every combination has settled, since the weakest could be among the
// rest.
fn low_flow_cells(found: Tally?) -> List<Text> {
  claim if found?.unsettled != 0 { result == ["-", "-", "unsettled"] }

  if found is some(total) and total.unsettled == 0 and total.weakest.case is some(weakest) {
    return ["{weakest.spray.flow}", share_of_time(total.dry > 0, total.dry_chance)]
  }

  ["-", "-", "unsettled"]
}

// Adding zero turns -0.0 into 0.0.
fn signless_zero(number: F64, places: Int) -> Text {
  (number.round_to(places) + 0.0).to_fixed(places)
}

// Every tap's and pipe's flow in one combination. Returns none if it doesn't settle.
pub fn combination(study: Survey, running: Combination) -> Text? {
  flows = try study.flows_with(running)
  cells = spray_cells(study.comfort, try study.spray_with(running))
  summary = unicode.format_table(
    [row("With", spray_headings), row("  {names_in(study.home, running)}", cells)],
    spray_alignments,
  )

  "{summary}\n{tap_flows(study.home, flows.by_tap)}\n{pipe_flows(study.home, flows.by_pipe)}"
}

fn tap_flows(home: House, flows: [Flow]) -> Text {
  var rows: List<List<Text>> = [
    ["Tap", "on", "L/min"],
    ["  shower", home.pipes[home.shower.cold].name, "{flows[shower_cold]}"],
    ["  shower", home.pipes[home.shower.hot].name, "{flows[shower_hot]}"],
  ]

  var tap = shower_hot
  for fixture in home.fixtures {
    for pipe in fixture.pipes {
      tap += 1
      if flows[tap] > 0 {
        rows.push(["  {fixture.name}", home.pipes[pipe].name, "{flows[tap]}"])
      }
    }
  }

  unicode.format_table(rows, [:left, :left, :right])
}

fn pipe_flows(home: House, flows: [Flow]) -> Text {
  var rows: List<List<Text>> = [["Pipe", "fed by", "L/min", "bar lost"]]
  for position, pipe in home.pipes {
    if flows[position] == 0 { continue }
    source = if pipe.feed is some(feed) { home.pipes[feed].name[..] } else { "supply" }
    lost = pipe.loss().at(F64(flows[position].units) / 100.0)
    rows.push(["  {pipe.name}", source, "{flows[position]}", lost.to_fixed(2)])
  }

  unicode.format_table(rows, [:left, :left, :right, :right])
}

fn spray_cells(comfort: Comfort, spray: Spray) -> List<Text> {
  (flow, weakening) = ("{spray.flow}", "{comfort.flow_change(spray)}%")
  (some(temperature), some(warming)) =
    (spray.temperature, comfort.warming(spray)) else return [flow, weakening, "-", "-", "dry"]
  sign = if warming > 0 { "+" } else { "" }
  [flow, weakening, "{temperature}", "{sign}{warming}", if spray.scalds { "scalds" } else { "" }]
}

fn names_in(home: House, running: Combination) -> Text {
  if running == 0 { return "nothing" }
  var names = List<Str>()
  for index, fixture in home.fixtures {
    if ((running >> index) & 1) == 1 { names.push(fixture.name) }
  }

  names.join(", ")
}

fn combinations(count: Int) -> Text {
  "{count.with_commas()} {if count == 1 { "combination" } else { "combinations" }}"
}

fn row(label: Str, cells: [Text]) -> List<Text> {
  var all: List<Text> = [label]
  all.extend(cells)
  all
}
