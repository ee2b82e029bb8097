// These tests run the real main on a simulated machine, and try its input, options and exit codes.
// Other modules' tests use the helpers at the top to try what it reports.
import server/scenarios { CommandResult, run_command }
import ./known_houses { bare_house_text, old_house_text, old_house_with }

pub const example_report: [u8] = embed "../examples/old-house.report.txt"
pub const mixer_report: [u8] = embed "../examples/old-house.mixer.report.txt"
const houses = embed "../test/houses/"

pub fn with_tool(scene: fn()) {
  scenarios.run(main, autostart: false, files: [("house", old_house_text())], scene)
}

pub fn refusal(message: Str) -> CommandResult {
  CommandResult { exit_code: 2, stderr: "scald: {message}\n" }
}

pub fn report_on(lines: Str, arguments: Str = "") -> CommandResult {
  run_command(arguments, input: "{bare_house_text}\n{lines}")
}

pub fn from_houses(name: Str) -> Text {
  file = houses.first_where(each => each.0 == name) else panic("test/houses has this file")
  file.1.utf8_lossy()
}

pub fn report_of(name: Str) -> CommandResult {
  CommandResult { stdout: from_houses("{name}.report.txt") }
}

// Runs a house in test/houses, and expects the report that's beside it.
pub fn expect_report(name: Str, arguments: Str = "") {
  expect run_command(arguments, input: from_houses("{name}.txt"))
    == CommandResult { stdout: from_houses("{name}.report.txt") }
}

// Reading a house.

test "reads a file or standard input" with scenarios {
  with_tool(() => {
    expect run_command("house --budget 1500")
      == CommandResult { stdout: example_report.utf8_lossy() }
    expect run_command("", input: old_house_text()) == run_command("house")
  })
}

test "refuses what it can't work with" with scenarios {
  with_tool(() => {
    expect run_command("x") == refusal("\"x\": no such file or folder")
    expect run_command("", input: "") == refusal("the house needs a supply")
    expect run_command("", input: "\nsupply") == refusal("line 2: this supply needs pressure=")
    expect run_command("", input: bare_house_text.replace("pressure=3", "pressure=0.3"))
      == refusal("the shower is dry even with nothing else running")
  })
}

test "a fixture on the wrong kind of pipe is refused, with its line" with scenarios {
  with_tool(() => {
    expect report_on("fixture basin cold=hot height=1 flow=8")
      == refusal("line 7: cold= needs a cold pipe, unlike \"hot\"")
  })
}

test "half a quote for a mixer is refused" with scenarios {
  half = from_houses("thermostatic-dry.txt").replace("thermostatic", "thermostatic cost=500")
  with_tool(() => {
    expect run_command("", input: half) == refusal("line 6: this shower needs new_valve=")
  })
}

// Amounts of money.

test "says when the budget buys nothing, and refuses one that makes no sense" with scenarios {
  with_tool(() => {
    expect run_command("house --budget 200").stdout
      .ends_with("\nNothing that helps was found within 200.00.\n")
    expect run_command("house --budget={each("-1", "1000000000.01")}")
      == refusal("--budget must be 0 to 1000000000 (see --help)")
    expect run_command("house --budget 500 --running toilet").stderr.contains("can't be used with")
  })
}

const cost_refusal = "cost= has to be an amount from 0.01 to 1000000000"
const budget_refusal = "--budget has to be a number with at most 2 decimal places (see --help)"

test "a dot for thousands is refused, as a comma is" with scenarios {
  mark = each(",", ".")
  dotted = old_house_text().replace("cost=2400", "cost=2{mark}400")
  with_tool(() => {
    expect run_command("--budget 3000", input: dotted) == refusal("line 5: {cost_refusal}")
    expect run_command("house --budget 1{mark}500") == refusal(budget_refusal)
  })
}

type Places = u8 where it <= 5

// An amount can be written in three places. Its digits after the cents are all zeros.
test "an amount is read as it's written, unless it has over two decimal places" (
  whole: u16,
  cents: u8,
  places: Places,
) with scenarios {
  digits = "{Int(cents % 100).zero_pad(2)}000"[..places]
  written = "{Int(whole) + 1}.{digits}{each("", "e0", "E+0")}"
  meant = "{Int(whole) + 1}.{digits.pad_end(2, '0')}"
  with_tool(() => {
    for (shown, refused) in [
      (
        run_command("", input: old_house_text().replace("cost=2400", "cost={written}")),
        "line 5: {cost_refusal}",
      ),
      (
        run_command("", input: old_house_with("new_valve=25 cost={written}")),
        "line 22: {cost_refusal}",
      ),
      (run_command("house --budget {written}"), budget_refusal),
    ] {
      if places > 2 {
        expect shown == refusal(refused)
      } else {
        expect shown.exit_code == 0 and shown.stdout.contains(" {meant}")
      }
    }
  })
}

// The flows of one combination.

test "shows the flows of one combination" with scenarios {
  with_tool(() => {
    shown = run_command("house --running toilet --running kitchen-sink").stdout
    expect shown.contains("  toilet, kitchen-sink    5.5    -29%  60.0   +22.0  scalds\n")
    expect shown.contains("  kitchen-sink  kitchen-hot    3.69\n")
    expect shown.contains("  cellar        service      18.07      0.51\n")
    expect run_command("house --running shower").stdout.contains("  nothing    7.8      0%  38.0")
    expect run_command("house --running sauna") == refusal("the house has no fixture \"sauna\"")
    expect run_command("house --running toilet --passes 1")
      == CommandResult { exit_code: 1, stderr: "scald: that combination didn't settle\n" }
  })
}

test "running fixtures may be named in any order, and more than once" with scenarios {
  with_tool(() => {
    expect run_command("house --running hose --running basin --running shower --running basin")
      == report_of("running-twice")
  })
}

test "a thermostatic shower holds its temperature, and runs dry without scalding" with scenarios {
  with_tool(() => {
    expect_report("thermostatic-dry", "--budget 800")
    expect_report("thermostatic-running", "--running toilet --running dishwasher")
  })
}

test "a mixer's quote doesn't change today's flows, or sell to a steady shower" with scenarios {
  steady = from_houses("just-steady.txt").replace("\nshower ", "\nshower new_valve=25 cost=5 ")
  with_tool(() => {
    expect run_command("--running toilet", input: old_house_with("new_valve=9 cost=500"))
      == run_command("house --running toilet")
    expect steady.contains("new_valve")
    expect run_command("--budget 4000", input: steady).stdout
      == from_houses("just-steady.report.txt")
  })
}

// Combinations that don't settle.

test "unsettled combinations are owned up to, and the shower isn't called safe" with scenarios {
  with_tool(() => {
    hurried = run_command("house --passes 3")
    expect hurried.exit_code == 1 and hurried.stdout.contains("19 settled, 109 unsettled")
    expect not hurried.stdout.contains("average swing")

    unknown = report_on("fixture hose cold=cold height=0 flow=30", "--passes 3")
    expect unknown.exit_code == 1 and unknown.stdout.contains("It may scald")
  })
}

test "a house in which nothing settles gets no tables and no advice" with scenarios {
  with_tool(() => {
    expect run_command("house --budget 1500 --passes 1")
      == CommandResult { ..report_of("one-pass"), exit_code: 1 }
  })
}

test "a report that counts none as unsettled shows none" with scenarios {
  drips = List.filled_by(4, i => "fixture drip{i} cold=main height=0 flow=1\n").join("")
  with_tool(() => {
    shown = report_on("{drips}fixture hose cold=cold height=0 flow=12", "--passes 5")
    expect shown.exit_code == 0 and shown.stdout.contains("32 settled, 0 unsettled")
    expect not shown.stdout.contains("-  unsettled")
  })
}
