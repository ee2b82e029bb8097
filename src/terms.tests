// Tries `--include`, from the command line to the report.
import server/scenarios { CommandResult, run_command }
import /test/random_houses { quoted_in, random_house_with_mixer_quote }
import ./advice { advice_on, parts_in }
import ./helpers { budget_of }
import ./house { Money }
import ./known_houses { old_house_text, old_house_with, two_baths_text }
import ./main { expect_report, refusal, report_of, report_on, with_tool }

// Expects the report that the house gets with no budget, and then just this line.
fn expect_no_work(arguments: Str, line: Str, input: Text = old_house_text()) {
  expect run_command(arguments, input: input)
    == CommandResult { stdout: "{run_command("", input: input).stdout}\n{line}\n" }
}

// Naming a part.

test "a name that isn't a quoted part's is refused before anything is printed" with scenarios {
  name = each("kitchen-cold", "the mixer", "toilet", "Cellar", "")
  refused = refusal("the house has no part \"{name}\" with a quote")
  with_tool(() => {
    expect run_command("house --budget 1500 --include cold-trunk --include '{name}'") == refused
    expect run_command("house --budget 1500 --include '{name}' --passes 3") == refused
    expect report_on("", "--budget 1500 --include '{name}'") == refused
  })
}

test "naming a part needs a budget" with scenarios {
  with_tool(() => {
    shown = run_command("house --include cold-trunk {each("", "--running toilet")}")
    expect shown.exit_code == 2 and shown.stdout == ""
    expect shown.stderr.contains("--include can't be used without --budget")
  })
}

test "a pipe that's called mixer isn't the mixer" with scenarios {
  renamed = old_house_with("new_valve=25 cost=260").replace("cellar", "mixer")
  with_tool(() => {
    expect run_command("--budget 260 --include mixer", input: renamed).stdout
      .contains("replace mixer. That")
    expect run_command("--budget 260 --include 'the mixer'", input: renamed).stdout
      .contains("replace the mixer. That")
  })
}

// What is recommended.

test "the recommendation has the named pipes, and whichever go best with them" with scenarios {
  with_tool(() => {
    expect run_command("house --budget 2200 --include shower-cold --include shower-hot")
      == report_of("include-tiled")
    expect run_command("house --budget 3600 --include service") == report_of("include-service")
    expect run_command("house --budget 780 --include cold-riser --include cold-riser")
      == report_of("include-twice")
    expect run_command(
      "--budget 2500 --include hot-shower --include cold-shower",
      input: two_baths_text(),
    ) == report_of("include-two-baths")
  })
}

test "the mixer may be named, or may go best with a named pipe" with scenarios {
  (cheap, dear) =
    (old_house_with("new_valve=25 cost=500"), old_house_with("new_valve=25 cost=1900"))
  with_tool(() => {
    expect run_command("--budget 1500 --include shower-cold", input: cheap)
      == report_of("include-beside-mixer")
    expect run_command("--budget 2200 --include 'the mixer'", input: dear)
      == report_of("include-mixer")
  })
}

test "naming a part doesn't get past the budget, harm or a steady shower" with scenarios {
  with_tool(() => {
    expect_no_work(
      "--budget 740 --include service",
      "Nothing within 740.00 can include service. That costs 2400.00.",
    )
    expect_no_work(
      "--budget 740 --include hot-riser",
      "Nothing that helps and includes hot-riser was found within 740.00.",
    )
    expect_report("just-steady", "--budget 4000 --include service")
  })
}

// Why there's nothing to buy.

test "named parts that cost too much are given as the reason" with scenarios {
  with_tool(() => {
    expect_no_work(
      "--budget 1500 --include service",
      "Nothing within 1500.00 can include service. That costs 2400.00.",
    )
    expect_no_work(
      "--budget 849.99 --include shower-cold --include 'the mixer'",
      "Nothing within 849.99 can include the mixer, shower-cold. That costs 850.00.",
      old_house_with("new_valve=25 cost=500"),
    )
  })
}

test "affordable named parts that nothing helpful includes are given as the reason" with scenarios {
  with_tool(() => {
    expect_no_work(
      "--budget 1000 --include shower-hot --include shower-cold --include shower-hot",
      "Nothing that helps and includes shower-cold, shower-hot was found within 1000.00.",
    )
    expect_no_work(
      "--budget 350 --include shower-cold",
      "Nothing that helps and includes shower-cold was found within 350.00.",
    )
  })
}

test "if parts are named, the advice is never simply that nothing helps" (
  seed: u32,
  picks: [u8; 4],
  fifties: u8,
) {
  home = random_house_with_mixer_quote(seed, :ordinary, 3)
  quoted = quoted_in(home)
  named = picks[..1 + seed % 4].map(pick => quoted[pick % quoted.size])
  budget = budget_of(50 * Int(fifties % 30))
  shown = advice_on(home, budget, named).text
  if shown.contains("steady already") { return }

  // Going down the ranking as it's printed.
  var names = List<Text>(), cents = 0
  for row in shown.lines() {
    part = named.first_where(part => row.starts_with("  {home.name_of(part)} ")) else continue
    names.push(home.name_of(part))
    cents += home.price_of(part)?.units else panic("it has a quote")
  }

  (listed, bought) = (names.join(", "), parts_in(shown, home))
  if cents > budget.units {
    expect shown.ends_with(
      "\n\nNothing within {budget} can include {listed}. That costs {Money.units(cents)}.\n"
    )
  } else if bought.is_empty() {
    expect shown.ends_with(
      "\n\nNothing that helps and includes {listed} was found within {budget}.\n"
    )
  } else {
    expect named.all(part => bought.has(part)) and not shown.contains("Nothing")
  }
}
