// These tests run the real main on a simulated machine.
import random
import server/scenarios { CommandResult, run_command }
import /test/drawn
import /test/random_houses { quoted_in, random_house, random_house_with_mixer_quote }
import ./helpers { budget_of, survey_of }
import ./house { House, Money }
import ./known_houses { attic_shower_text, bare_house_text, old_house_text, two_baths_text }

const example_report: [u8] = embed "../examples/old-house.report.txt"
const mixer_report: [u8] = embed "../examples/old-house.mixer.report.txt"
const houses = embed "../test/houses/"

fn with_tool(scene: fn()) {
  scenarios.run(main, autostart: false, files: [("house", old_house_text())], scene)
}

fn refusal(message: Str) -> CommandResult {
  CommandResult { exit_code: 2, stderr: "scald: {message}\n" }
}

test "reads a file or standard input" with scenarios {
  with_tool(() => {
    expect run_command("house --budget 1500")
      == CommandResult { stdout: example_report.utf8_lossy() }
    expect run_command("", input: old_house_text()) == run_command("house")
  })
}

test "refuses what it can't work with" with scenarios {
  with_tool(() => {
    expect run_command("x") == refusal("\"x\": no such file or folder")
    expect run_command("", input: "") == refusal("the house needs a supply")
    expect run_command("", input: "\nsupply") == refusal("line 2: this supply needs pressure=")
    expect run_command("", input: bare_house_text.replace("pressure=3", "pressure=0.3"))
      == refusal("the shower is dry even with nothing else running")
  })
}

fn report_on(lines: Str, arguments: Str = "") -> CommandResult {
  run_command(arguments, input: "{bare_house_text}\n{lines}")
}

test "a house with only a shower has one combination" with scenarios {
  with_tool(() => {
    expect report_on("").stdout.contains("0 other fixtures: 1 settled, 0 unsettled.\n")
  })
}

test "says when the shower is safe, when it rarely scalds, and when it runs dry" with scenarios {
  with_tool(() => {
    expect report_on("fixture drip cold=main height=0 flow=1").stdout.contains("No, it won't scald")
    expect report_on("fixture hose cold=cold height=0 flow=30 busy=0.01").stdout
      .contains("reaches 44 °C in 1 combination.\nIt scalds <0.1% of the time")
    expect report_on("fixture hydrant cold=main height=-9 flow=200").stdout
      .contains("It runs dry in 1 combination, and what trickles out then may be any temperature.")
  })
}

test "unsettled combinations are owned up to, and the shower isn't called safe" with scenarios {
  with_tool(() => {
    hurried = run_command("house --passes 3")
    expect hurried.exit_code == 1 and hurried.stdout.contains("19 settled, 109 unsettled")
    expect not hurried.stdout.contains("average swing")

    unknown = report_on("fixture hose cold=cold height=0 flow=30", "--passes 3")
    expect unknown.exit_code == 1 and unknown.stdout.contains("It may scald")
  })
}

test "shows the flows of one combination" with scenarios {
  with_tool(() => {
    shown = run_command("house --running toilet --running kitchen-sink").stdout
    expect shown.contains("  toilet, kitchen-sink    5.5    -29%  60.0   +22.0  scalds\n")
    expect shown.contains("  kitchen-sink  kitchen-hot    3.69\n")
    expect shown.contains("  cellar        service      18.07      0.51\n")
    expect run_command("house --running shower").stdout.contains("  nothing    7.8      0%  38.0")
    expect run_command("house --running sauna") == refusal("the house has no fixture \"sauna\"")
    expect run_command("house --running toilet --passes 1")
      == CommandResult { exit_code: 1, stderr: "scald: that combination didn't settle\n" }
  })
}

test "says why there's no ranking" with scenarios {
  with_tool(() => {
    expect run_command("house --passes 3").stdout.ends_with("until every combination settles.\n")
    expect report_on("").stdout.ends_with("steady already, so no replacements are ranked.\n")
    expect report_on("fixture hose cold=cold height=0 flow=30").stdout
      .ends_with("give some pipes new_bore= and cost=.\n")
  })
}

test "a replacement that would choke the shower gets no figures" with scenarios {
  choked = old_house_text().replace("length=14", "length=40").replace("new_bore=25", "new_bore=2")
  with_tool(() => {
    expect run_command("", input: choked).stdout.ends_with("-  dry by itself, or unsettled\n")
  })
}

test "says when the budget buys nothing, and refuses one that makes no sense" with scenarios {
  with_tool(() => {
    expect run_command("house --budget 200").stdout
      .ends_with("\nNothing that helps was found within 200.00.\n")
    expect run_command("house --budget={each("-1", "1000000000.01")}")
      == refusal("--budget must be 0 to 1000000000 (see --help)")
    expect run_command("house --budget 500 --running toilet").stderr.contains("can't be used with")
  })
}

const cost_refusal = "cost= has to be an amount from 0.01 to 1000000000"
const budget_refusal = "--budget has to be a number with at most 2 decimal places (see --help)"

test "a dot for thousands is refused, as a comma is" with scenarios {
  mark = each(",", ".")
  dotted = old_house_text().replace("cost=2400", "cost=2{mark}400")
  with_tool(() => {
    expect run_command("--budget 3000", input: dotted) == refusal("line 5: {cost_refusal}")
    expect run_command("house --budget 1{mark}500") == refusal(budget_refusal)
  })
}

type Places = u8 where it <= 5

// An amount can be written in three places. Its digits after the cents are all zeros.
test "an amount is read as it's written, unless it has over two decimal places" (
  whole: u16,
  cents: u8,
  places: Places,
) with scenarios {
  digits = "{Int(cents % 100).zero_pad(2)}000"[..places]
  written = "{Int(whole) + 1}.{digits}{each("", "e0", "E+0")}"
  meant = "{Int(whole) + 1}.{digits.pad_end(2, '0')}"
  with_tool(() => {
    for (shown, refused) in [
      (
        run_command("", input: old_house_text().replace("cost=2400", "cost={written}")),
        "line 5: {cost_refusal}",
      ),
      (
        run_command("", input: old_house_with("new_valve=25 cost={written}")),
        "line 22: {cost_refusal}",
      ),
      (run_command("house --budget {written}"), budget_refusal),
    ] {
      if places > 2 {
        expect shown == refusal(refused)
      } else {
        expect shown.exit_code == 0 and shown.stdout.contains(" {meant}")
      }
    }
  })
}

test "a pipe that would make the shower cut out isn't recommended" with scenarios {
  with_tool(() => {
    shown = run_command("--budget 1000", input: attic_shower_text).stdout
    expect shown.ends_with("\nNothing that helps was found within 1000.00.\n")
    expect shown.contains("18.8%    3.13%    6.3     38.0      0%  runs dry more often\n")
  })
}

// Replacing both of these pipes really makes the shower 1.9% less steady.
test "nobody is told to pay for a gain that's only rounding" with scenarios {
  wide_valves = """
    supply pressure=4.1
    pipe main from=supply length=1.95 bore=26 material=plastic bends=1
    pipe cold from=main length=2.73 bore=22 material=copper bends=3 new_bore=16 cost=100
    heater from=main
    pipe hot from=heater length=5.8 bore=28 material=copper bends=2 new_bore=18 cost=200
    pipe riser from=hot length=2.88 bore=26 material=lead
    shower cold=cold hot=riser valve=200 height=-0.8 flow=7.7
    fixture basin cold=cold hot=hot busy=0 height=-1.2 flow=6.1
    fixture hose cold=main busy=100 height=1.6 flow=10.3
    """
  with_tool(() => {
    expect run_command("--budget 1500", input: wide_valves).stdout
      .ends_with("\nNothing that helps was found within 1500.00.\n")
  })
}

test "a report that counts none as unsettled shows none" with scenarios {
  drips = List.filled_by(4, i => "fixture drip{i} cold=main height=0 flow=1\n").join("")
  with_tool(() => {
    shown = report_on("{drips}fixture hose cold=cold height=0 flow=12", "--passes 5")
    expect shown.exit_code == 0 and shown.stdout.contains("32 settled, 0 unsettled")
    expect not shown.stdout.contains("-  unsettled")
  })
}

fn from_houses(name: Str) -> Text {
  file = houses.first_where(each => each.0 == name) else panic("test/houses has this file")
  file.1.utf8_lossy()
}

// Runs a house in test/houses, and expects the report that's beside it.
fn expect_report(name: Str, arguments: Str = "") {
  expect run_command(arguments, input: from_houses("{name}.txt"))
    == CommandResult { stdout: from_houses("{name}.report.txt") }
}

test "a trickle rules out a plain no" with scenarios {
  with_tool(() => expect_report("hot-trickle"))
}

test "so it does however unlikely it is, with the house's own limit" with scenarios {
  unused_washer = from_houses("hot-trickle.txt")
    .replace("busy=10", "busy=0")
    .replace("valve=", "scald=60.5 valve=")
  with_tool(() => {
    shown = run_command("", input: unused_washer)
    expect shown.exit_code == 0
    expect shown.stdout.contains(
      "\nIt may scald: its spray stays under 60.5 °C, but a trickle may not.\n"
    )
  })
}

const steady_line = "\nThe shower is steady already, so no replacements are ranked.\n"

test "a shower whose changes nobody could feel gets no advice" with scenarios {
  steady = from_houses("just-steady.txt")
  unquoted = steady.lines().map(line => line.cut_text(" new_bore").0).join("\n")
  with_tool(() => {
    expect_report("just-steady", "--budget 4000")
    expect_report("just-steady")
    for text in [unquoted, steady.replace("busy=10", "busy=90")] {
      expect run_command("--budget 4000", input: text).stdout.ends_with(steady_line)
    }
  })
}

test "one that's just past any of the three limits still does" with scenarios {
  with_tool(() => {
    expect_report("a-degree-hotter", "--budget 4000")
    expect_report("a-degree-colder")
    expect_report("a-tenth-weaker", "--budget 1000")
  })
}

test "a negligible average swing is steady, whatever the worst cases" with scenarios {
  with_tool(() => {
    shown = report_on("fixture hose cold=cold height=0 flow=30 busy=0.01").stdout
    expect shown.contains("Yes, it can scald") and shown.ends_with(steady_line)
  })
}

test "a shower isn't called steady from just the combinations that settled" with scenarios {
  with_tool(() => {
    shown = report_on("fixture hose cold=cold height=0 flow=30", "--passes 5").stdout
    expect shown.contains("1 settled, 1 unsettled")
    expect shown.ends_with("until every combination settles.\n")
  })
}

test "a recommendation shows the weakest spray and the dry spells" with scenarios {
  with_tool(() => {
    expect_report("weaker-after", "--budget 1000")
    expect_report("dry-after", "--budget 1000")
    expect_report("dry-today", "--budget 500")
  })
}

test "a dry spell that has no chance of happening still isn't shown as 0%" with scenarios {
  unused_washer = from_houses("dry-after.txt").replace("busy=8", "busy=0")
  with_tool(() => {
    expect run_command("--budget 1000", input: unused_washer).stdout
      .ends_with("  0.1  <0.1%\n{trickle_warning("1 combination")}")
  })
}

fn trickle_warning(count: Str) -> Text {
  "With that done, it may scald: it runs dry in {count}, and a trickle may be any temperature.\n"
}

test "advice warns if the work leaves a trickle, whatever today's verdict is" with scenarios {
  low_pressure = old_house_with("scald=48").replace("pressure=3.2", "pressure=2")
  with_tool(() => {
    expect_report("trickle-after", "--budget 500")
    expect run_command("--budget 1200", input: low_pressure) == report_of("low-pressure")
  })
}

data Advised { text: Text, is_doubtful: Bool }

fn advice_on(home: House, budget: Budget, named: [Size] = [], passes: Passes = 100) -> Advised {
  study = survey_of(home, passes)
  total = study.tally_all()
  advised = advise(study, total, Terms { budget, named }, passes)
  Advised { text: report.advice(home, total, advised), is_doubtful: advised.is_doubtful() }
}

// The parts that this advice says to replace.
fn parts_in(shown: Str, home: House) -> List<Size> {
  (_, some(rest)) = shown.cut_text(", replace ") else return []
  rest.cut_text(". That").0.split_text(", ").map(name => {
    home.quoted_part(name) else panic("only a quoted part is recommended")
  })
}

// Little pressure makes trickles common, and a high limit keeps most of them from being scalds.
test "advice warns of a trickle just when the finished house's own report would" {
  set_time_limit(120s)
  var warned = 0, held_by_mixer = 0
  for seed in 0..400 {
    var home = if seed % 2 == 0 {
      random_house(seed, :weak, 4)
    } else {
      random_house_with_mixer_quote(seed, :weak, 4)
    }

    if seed % 3 > 0 { home.shower.scald_temperature = 70.0 }
    shown = advice_on(home, 1000).text
    parts = parts_in(shown, home)
    finished = survey_of(replacement.renewed(home, parts), 100)
    own = report.behavior(finished, finished.tally_all())
    dry_count = own.cut_text("It runs dry in ").1?.cut_text(", ").0
    if not parts.is_empty() and own.contains("It may scald") and dry_count is some(count) {
      warned += 1
      expect shown.ends_with("%\n{trickle_warning(count)}")
    } else {
      held_by_mixer += Int(not parts.is_empty() and own.contains("the mixer keeps a trickle"))
      expect not shown.contains("may scald")
    }
  }

  expect warned >= 10 and held_by_mixer >= 10
}

test "a thermostatic shower holds its temperature, and runs dry without scalding" with scenarios {
  with_tool(() => {
    expect_report("thermostatic-dry", "--budget 800")
    expect_report("thermostatic-running", "--running toilet --running dishwasher")
  })
}

fn old_house_with(shower_settings: Str) -> Text {
  old_house_text().replace("temperature=38", "temperature=38 {shower_settings}")
}

test "a quoted mixer is ranked, and recommended with the pipes that suit it" with scenarios {
  with_tool(() => {
    expect run_command("--budget 1500", input: old_house_with("new_valve=25 cost=500"))
      == CommandResult { stdout: mixer_report.utf8_lossy() }
    expect_report("pipe-named-mixer", "--budget 1400")
    expect_report("mixer-too-weak", "--budget 1000")
  })
}

test "a mixer that ends scalds may cost a little flow, and run dry a little more" with scenarios {
  with_tool(() => {
    expect run_command("--budget 500", input: old_house_with("new_valve=16 cost=500"))
      == CommandResult { stdout: from_houses("narrow-mixer.report.txt") }
    expect_report("mixer-runs-dry", "--budget 480")
  })
}

test "half a quote for a mixer is refused" with scenarios {
  half = from_houses("thermostatic-dry.txt").replace("thermostatic", "thermostatic cost=500")
  with_tool(() => {
    expect run_command("", input: half) == refusal("line 6: this shower needs new_valve=")
  })
}

test "a mixer's quote doesn't change today's flows, or sell to a steady shower" with scenarios {
  steady = from_houses("just-steady.txt").replace("\nshower ", "\nshower new_valve=25 cost=5 ")
  with_tool(() => {
    expect run_command("--running toilet", input: old_house_with("new_valve=9 cost=500"))
      == run_command("house --running toilet")
    expect steady.contains("new_valve")
    expect run_command("--budget 4000", input: steady).stdout
      == from_houses("just-steady.report.txt")
  })
}

test "a mixer may be the only quote, and may cost just the budget" with scenarios {
  only = "{bare_house_text} new_valve=25 cost=500\nfixture toilet cold=cold height=4 flow=8"
  with_tool(() => {
    expect run_command("--budget 500", input: only).stdout
      .contains("\nWithin 500.00, replace the mixer. That costs 500.00,")
    expect run_command("--budget 499.99", input: only).stdout
      .ends_with("\nNothing that helps was found within 499.99.\n")
  })
}

fn report_of(name: Str) -> CommandResult {
  CommandResult { stdout: from_houses("{name}.report.txt") }
}

test "the recommendation has the named pipes, and whichever go best with them" with scenarios {
  with_tool(() => {
    expect run_command("house --budget 2200 --include shower-cold --include shower-hot")
      == report_of("include-tiled")
    expect run_command("house --budget 3600 --include service") == report_of("include-service")
    expect run_command("house --budget 780 --include cold-riser --include cold-riser")
      == report_of("include-twice")
    expect run_command(
      "--budget 2500 --include hot-shower --include cold-shower",
      input: two_baths_text(),
    ) == report_of("include-two-baths")
  })
}

test "the mixer may be named, or may go best with a named pipe" with scenarios {
  (cheap, dear) =
    (old_house_with("new_valve=25 cost=500"), old_house_with("new_valve=25 cost=1900"))
  with_tool(() => {
    expect run_command("--budget 1500 --include shower-cold", input: cheap)
      == report_of("include-beside-mixer")
    expect run_command("--budget 2200 --include 'the mixer'", input: dear)
      == report_of("include-mixer")
  })
}

test "a pipe that's called mixer isn't the mixer" with scenarios {
  renamed = old_house_with("new_valve=25 cost=260").replace("cellar", "mixer")
  with_tool(() => {
    expect run_command("--budget 260 --include mixer", input: renamed).stdout
      .contains("replace mixer. That")
    expect run_command("--budget 260 --include 'the mixer'", input: renamed).stdout
      .contains("replace the mixer. That")
  })
}

test "a name that isn't a quoted part's is refused before anything is printed" with scenarios {
  name = each("kitchen-cold", "the mixer", "toilet", "Cellar", "")
  refused = refusal("the house has no part \"{name}\" with a quote")
  with_tool(() => {
    expect run_command("house --budget 1500 --include cold-trunk --include '{name}'") == refused
    expect run_command("house --budget 1500 --include '{name}' --passes 3") == refused
    expect report_on("", "--budget 1500 --include '{name}'") == refused
  })
}

test "naming a part needs a budget" with scenarios {
  with_tool(() => {
    shown = run_command("house --include cold-trunk {each("", "--running toilet")}")
    expect shown.exit_code == 2 and shown.stdout == ""
    expect shown.stderr.contains("--include can't be used without --budget")
  })
}

test "naming a part doesn't get past the budget, harm or a steady shower" with scenarios {
  with_tool(() => {
    expect_no_work(
      "--budget 740 --include service",
      "Nothing within 740.00 can include service. That costs 2400.00.",
    )
    expect_no_work(
      "--budget 740 --include hot-riser",
      "Nothing that helps and includes hot-riser was found within 740.00.",
    )
    expect_report("just-steady", "--budget 4000 --include service")
  })
}

// Expects the report that the house gets with no budget, and then just this line.
fn expect_no_work(arguments: Str, line: Str, input: Text = old_house_text()) {
  expect run_command(arguments, input: input)
    == CommandResult { stdout: "{run_command("", input: input).stdout}\n{line}\n" }
}

test "named parts that cost too much are given as the reason" with scenarios {
  with_tool(() => {
    expect_no_work(
      "--budget 1500 --include service",
      "Nothing within 1500.00 can include service. That costs 2400.00.",
    )
    expect_no_work(
      "--budget 849.99 --include shower-cold --include 'the mixer'",
      "Nothing within 849.99 can include the mixer, shower-cold. That costs 850.00.",
      old_house_with("new_valve=25 cost=500"),
    )
  })
}

test "so are affordable ones that nothing helpful includes" with scenarios {
  with_tool(() => {
    expect_no_work(
      "--budget 1000 --include shower-hot --include shower-cold --include shower-hot",
      "Nothing that helps and includes shower-cold, shower-hot was found within 1000.00.",
    )
    expect_no_work(
      "--budget 350 --include shower-cold",
      "Nothing that helps and includes shower-cold was found within 350.00.",
    )
  })
}

test "if parts are named, the advice is never simply that nothing helps" (
  seed: u32,
  picks: [u8; 4],
  fifties: u8,
) {
  home = random_house_with_mixer_quote(seed, :ordinary, 3)
  quoted = quoted_in(home)
  named = picks[..1 + seed % 4].map(pick => quoted[pick % quoted.size])
  budget = budget_of(50 * Int(fifties % 30))
  shown = advice_on(home, budget, named).text
  if shown.contains("steady already") { return }

  // Going down the ranking as it's printed.
  var names = List<Text>(), cents = 0
  for row in shown.lines() {
    part = named.first_where(part => row.starts_with("  {home.name_of(part)} ")) else continue
    names.push(home.name_of(part))
    cents += home.price_of(part)?.units else panic("it has a quote")
  }

  (listed, bought) = (names.join(", "), parts_in(shown, home))
  if cents > budget.units {
    expect shown.ends_with(
      "\n\nNothing within {budget} can include {listed}. That costs {Money.units(cents)}.\n"
    )
  } else if bought.is_empty() {
    expect shown.ends_with(
      "\n\nNothing that helps and includes {listed} was found within {budget}.\n"
    )
  } else {
    expect named.all(part => bought.has(part)) and not shown.contains("Nothing")
  }
}

const unsettled_line =
  "Some sets didn't settle, so a better one may have been missed. Try more --passes.\n"

// With six passes, two sets don't settle. One costs 1140, and the best costs 1635.
fn hurried(arguments: Str) -> CommandResult {
  run_command("--passes 6 {arguments}", input: from_houses("slow-to-settle.txt"))
}

test "a better set that didn't settle isn't passed over in silence" with scenarios {
  with_tool(() => {
    shown = hurried("--budget 2000")
    expect shown.exit_code == 1 and shown.stdout.contains("765.00, and is 56.5% steadier.\n")
    expect shown.stdout.ends_with("%\n{unsettled_line}")
    expect shown == CommandResult { ..report_of("slow-to-settle"), exit_code: 1 }

    nothing = hurried("--budget 2000 --include main --include cold --include hot")
    expect nothing.exit_code == 1
    expect nothing.stdout.ends_with(" was found within 2000.00.\n{unsettled_line}")
  })
}

test "there's no such warning with enough passes, or if those sets are too dear" with scenarios {
  with_tool(() => {
    patient = run_command("--budget 2000", input: from_houses("slow-to-settle.txt"))
    expect patient.stdout.contains("1635.00, and is 89.6% steadier.\n")
    for shown in [patient, hurried("--budget 1139.99"), hurried("")] {
      expect shown.exit_code == 0 and not shown.stdout.contains(unsettled_line)
    }
  })
}

test "nor is a set that would choke the shower taken for an unsettled one" with scenarios {
  choked = old_house_text().replace("length=14", "length=40").replace("new_bore=25", "new_bore=2")
  with_tool(() => {
    shown = run_command("--budget 9000 {each("", "--include service")}", input: choked)
    expect shown.exit_code == 0 and not shown.stdout.contains(unsettled_line)
  })
}

// Gives the house as few passes as it settles in today, which leaves its sets none to spare.
// Returns whether that brought the warning.
fn expect_same_advice_or_warning(home: House, budget: Budget) -> Bool {
  var passes: Passes = 1
  while survey_of(home, passes).tally_all().unsettled > 0 { passes += 1 }
  (patient, hasty) = (advice_on(home, budget), advice_on(home, budget, passes: passes))
  expect not patient.is_doubtful
  if hasty.is_doubtful { return true }

  // An unsettled row goes to the foot of the ranking, which changes the order of the names.
  expect parts_in(hasty.text, home).sorted() == parts_in(patient.text, home).sorted()
  false
}

test "however few the passes, the advice is the same, or says that a set didn't settle" {
  set_time_limit(120s)
  var warned = 0
  for seed in 0..600 {
    home = if seed % 2 == 0 {
      random_house(seed, :ordinary, 1 + seed % 3)
    } else {
      random_house_with_mixer_quote(seed, :ordinary, 1 + seed % 3)
    }

    warned += Int(expect_same_advice_or_warning(home, 1500))
  }

  expect 10 <= warned <= 150
}

test "so it is with too many quotes to list every set" {
  set_time_limit(120s)
  var warned = 0
  for seed in 0..240 {
    var rng = random.new(seed), home = drawn.house_with(seed, 2, 15)
    home.fixtures = rng.sample(home.fixtures, 3)
    if seed % 2 == 1 { home = drawn.with_mixer_quote(home, seed) }
    warned += Int(expect_same_advice_or_warning(home, 2000))
  }

  expect 2 <= warned <= 60
}

test "a budget that's just short of the cheapest helpful part buys nothing" with scenarios {
  ranking = example_report.utf8_lossy().cut_text("Within").0
  with_tool(() => {
    expect run_command("--budget 259.9", input: old_house_text())
      == CommandResult { stdout: "{ranking}Nothing that helps was found within 259.90.\n" }
  })
}

test "a shower with no other fixtures is steady, whatever is quoted" with scenarios {
  with_tool(() => expect_report("shower-alone", "--budget 1000"))
}

test "a row with no figures comes after one that does harm, and neither is bought" with scenarios {
  with_tool(() => expect_report("choked-attic", "--budget 1500"))
}

test "running fixtures may be named in any order, and more than once" with scenarios {
  with_tool(() => {
    expect run_command("house --running hose --running basin --running shower --running basin")
      == report_of("running-twice")
  })
}

test "a house in which nothing settles gets no tables and no advice" with scenarios {
  with_tool(() => {
    expect run_command("house --budget 1500 --passes 1")
      == CommandResult { ..report_of("one-pass"), exit_code: 1 }
  })
}

test "a large house's shower may get a little hotter, so long as it doesn't scald" with scenarios {
  set_time_limit(120s)
  with_tool(() => expect_report("hotter-when-renewed", "--budget 470"))
}

test "a fixture on the wrong kind of pipe is refused, with its line" with scenarios {
  with_tool(() => {
    expect report_on("fixture basin cold=hot height=1 flow=8")
      == refusal("line 7: cold= needs a cold pipe, unlike \"hot\"")
  })
}
