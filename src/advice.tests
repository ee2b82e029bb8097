import random
import server/scenarios { CommandResult, run_command }
import /test/drawn
import /test/random_houses { random_house, random_house_with_mixer_quote }
import ./helpers { survey_of }
import ./house { Budget, House }
import ./known_houses { attic_shower_text, bare_house_text, old_house_text, old_house_with }
import ./main {
  example_report, expect_report, from_houses, mixer_report, report_of, report_on, with_tool,
}
import ./replacement
import ./report

pub data Advised { text: Text, is_doubtful: Bool }

pub fn advice_on(home: House, budget: Budget, named: [Size] = [], passes: Passes = 100) -> Advised {
  study = survey_of(home, passes)
  total = study.tally_all()
  advised = advise(study, total, Terms { budget, named }, passes)
  Advised { text: report.advice(home, total, advised), is_doubtful: advised.is_doubtful() }
}

// The parts that this advice says to replace.
pub fn parts_in(shown: Str, home: House) -> List<Size> {
  (_, some(rest)) = shown.cut_text(", replace ") else return []
  rest.cut_text(". That").0.split_text(", ").map(name => {
    home.quoted_part(name) else panic("only a quoted part is recommended")
  })
}

// What is recommended.

test "says why there's no ranking" with scenarios {
  with_tool(() => {
    expect run_command("house --passes 3").stdout.ends_with("until every combination settles.\n")
    expect report_on("").stdout.ends_with("steady already, so no replacements are ranked.\n")
    expect report_on("fixture hose cold=cold height=0 flow=30").stdout
      .ends_with("give some pipes new_bore= and cost=.\n")
  })
}

test "a budget that's just short of the cheapest helpful part buys nothing" with scenarios {
  ranking = example_report.utf8_lossy().cut_text("Within").0
  with_tool(() => {
    expect run_command("--budget 259.9", input: old_house_text())
      == CommandResult { stdout: "{ranking}Nothing that helps was found within 259.90.\n" }
  })
}

test "a pipe that would make the shower cut out isn't recommended" with scenarios {
  with_tool(() => {
    shown = run_command("--budget 1000", input: attic_shower_text).stdout
    expect shown.ends_with("\nNothing that helps was found within 1000.00.\n")
    expect shown.contains("18.8%    3.13%    6.3     38.0      0%  runs dry more often\n")
  })
}

// Replacing both of these pipes really makes the shower 1.9% less steady.
test "nobody is told to pay for a gain that's only rounding" with scenarios {
  wide_valves = """
    supply pressure=4.1
    pipe main from=supply length=1.95 bore=26 material=plastic bends=1
    pipe cold from=main length=2.73 bore=22 material=copper bends=3 new_bore=16 cost=100
    heater from=main
    pipe hot from=heater length=5.8 bore=28 material=copper bends=2 new_bore=18 cost=200
    pipe riser from=hot length=2.88 bore=26 material=lead
    shower cold=cold hot=riser valve=200 height=-0.8 flow=7.7
    fixture basin cold=cold hot=hot busy=0 height=-1.2 flow=6.1
    fixture hose cold=main busy=100 height=1.6 flow=10.3
    """
  with_tool(() => {
    expect run_command("--budget 1500", input: wide_valves).stdout
      .ends_with("\nNothing that helps was found within 1500.00.\n")
  })
}

test "a large house's shower may get a little hotter, so long as it doesn't scald" with scenarios {
  set_time_limit(120s)
  with_tool(() => expect_report("hotter-when-renewed", "--budget 470"))
}

test "a recommendation shows the weakest spray and the dry spells" with scenarios {
  with_tool(() => {
    expect_report("weaker-after", "--budget 1000")
    expect_report("dry-after", "--budget 1000")
    expect_report("dry-today", "--budget 500")
  })
}

// The warning of a trickle.

fn trickle_warning(count: Str) -> Text {
  "With that done, it may scald: it runs dry in {count}, and a trickle may be any temperature.\n"
}

test "a dry spell that has no chance of happening still isn't shown as 0%" with scenarios {
  unused_washer = from_houses("dry-after.txt").replace("busy=8", "busy=0")
  with_tool(() => {
    expect run_command("--budget 1000", input: unused_washer).stdout
      .ends_with("  0.1  <0.1%\n{trickle_warning("1 combination")}")
  })
}

test "advice warns if the work leaves a trickle, whatever today's verdict is" with scenarios {
  low_pressure = old_house_with("scald=48").replace("pressure=3.2", "pressure=2")
  with_tool(() => {
    expect_report("trickle-after", "--budget 500")
    expect run_command("--budget 1200", input: low_pressure) == report_of("low-pressure")
  })
}

// Little pressure makes trickles common, and a high limit keeps most of them from being scalds.
test "advice warns of a trickle just when the finished house's own report would" {
  set_time_limit(120s)
  var warned = 0, held_by_mixer = 0
  for seed in 0..400 {
    var home = if seed % 2 == 0 {
      random_house(seed, :weak, 4)
    } else {
      random_house_with_mixer_quote(seed, :weak, 4)
    }

    if seed % 3 > 0 { home.shower.scald_temperature = 70.0 }
    shown = advice_on(home, 1000).text
    parts = parts_in(shown, home)
    finished = survey_of(replacement.renewed(home, parts), 100)
    own = report.behavior(finished, finished.tally_all())
    dry_count = own.cut_text("It runs dry in ").1?.cut_text(", ").0
    if not parts.is_empty() and own.contains("It may scald") and dry_count is some(count) {
      warned += 1
      expect shown.ends_with("%\n{trickle_warning(count)}")
    } else {
      held_by_mixer += Int(not parts.is_empty() and own.contains("the mixer keeps a trickle"))
      expect not shown.contains("may scald")
    }
  }

  expect warned >= 10 and held_by_mixer >= 10
}

// A new mixer.

test "a quoted mixer is ranked, and recommended with the pipes that suit it" with scenarios {
  with_tool(() => {
    expect run_command("--budget 1500", input: old_house_with("new_valve=25 cost=500"))
      == CommandResult { stdout: mixer_report.utf8_lossy() }
    expect_report("pipe-named-mixer", "--budget 1400")
    expect_report("mixer-too-weak", "--budget 1000")
  })
}

test "a mixer that ends scalds may cost a little flow, and run dry a little more" with scenarios {
  with_tool(() => {
    expect run_command("--budget 500", input: old_house_with("new_valve=16 cost=500"))
      == CommandResult { stdout: from_houses("narrow-mixer.report.txt") }
    expect_report("mixer-runs-dry", "--budget 480")
  })
}

test "a mixer may be the only quote, and may cost just the budget" with scenarios {
  only = "{bare_house_text} new_valve=25 cost=500\nfixture toilet cold=cold height=4 flow=8"
  with_tool(() => {
    expect run_command("--budget 500", input: only).stdout
      .contains("\nWithin 500.00, replace the mixer. That costs 500.00,")
    expect run_command("--budget 499.99", input: only).stdout
      .ends_with("\nNothing that helps was found within 499.99.\n")
  })
}

// Sets that don't settle.

const unsettled_line =
  "Some sets didn't settle, so a better one may have been missed. Try more --passes.\n"

// With six passes, two sets don't settle. One costs 1140, and the best costs 1635.
fn hurried(arguments: Str) -> CommandResult {
  run_command("--passes 6 {arguments}", input: from_houses("slow-to-settle.txt"))
}

test "a better set that didn't settle isn't passed over in silence" with scenarios {
  with_tool(() => {
    shown = hurried("--budget 2000")
    expect shown.exit_code == 1 and shown.stdout.contains("765.00, and is 56.5% steadier.\n")
    expect shown.stdout.ends_with("%\n{unsettled_line}")
    expect shown == CommandResult { ..report_of("slow-to-settle"), exit_code: 1 }

    nothing = hurried("--budget 2000 --include main --include cold --include hot")
    expect nothing.exit_code == 1
    expect nothing.stdout.ends_with(" was found within 2000.00.\n{unsettled_line}")
  })
}

test "unsettled sets bring no warning if they're too dear, or with enough passes" with scenarios {
  with_tool(() => {
    patient = run_command("--budget 2000", input: from_houses("slow-to-settle.txt"))
    expect patient.stdout.contains("1635.00, and is 89.6% steadier.\n")
    for shown in [patient, hurried("--budget 1139.99"), hurried("")] {
      expect shown.exit_code == 0 and not shown.stdout.contains(unsettled_line)
    }
  })
}

test "a set that would choke the shower isn't taken for an unsettled one" with scenarios {
  choked = old_house_text().replace("length=14", "length=40").replace("new_bore=25", "new_bore=2")
  with_tool(() => {
    shown = run_command("--budget 9000 {each("", "--include service")}", input: choked)
    expect shown.exit_code == 0 and not shown.stdout.contains(unsettled_line)
  })
}

// Gives the house as few passes as it settles in today, which leaves its sets none to spare.
// Returns whether that brought the warning.
fn expect_same_advice_or_warning(home: House, budget: Budget) -> Bool {
  var passes: Passes = 1
  while survey_of(home, passes).tally_all().unsettled > 0 { passes += 1 }
  (patient, hasty) = (advice_on(home, budget), advice_on(home, budget, passes: passes))
  expect not patient.is_doubtful
  if hasty.is_doubtful { return true }

  // An unsettled row goes to the foot of the ranking, which changes the order of the names.
  expect parts_in(hasty.text, home).sorted() == parts_in(patient.text, home).sorted()
  false
}

test "however few the passes, the advice is the same, or says that a set didn't settle" {
  set_time_limit(120s)
  var warned = 0
  for seed in 0..600 {
    home = if seed % 2 == 0 {
      random_house(seed, :ordinary, 1 + seed % 3)
    } else {
      random_house_with_mixer_quote(seed, :ordinary, 1 + seed % 3)
    }

    warned += Int(expect_same_advice_or_warning(home, 1500))
  }

  expect 10 <= warned <= 150
}

test "with many quotes and few passes, the advice is the same, or says that a set didn't settle" {
  set_time_limit(120s)
  var warned = 0
  for seed in 0..240 {
    var rng = random.new(seed), home = drawn.house_with(seed, 2, 15)
    home.fixtures = rng.sample(home.fixtures, 3)
    if seed % 2 == 1 { home = drawn.with_mixer_quote(home, seed) }
    warned += Int(expect_same_advice_or_warning(home, 2000))
  }

  expect 2 <= warned <= 60
}
