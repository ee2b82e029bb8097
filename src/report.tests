import server/scenarios { run_command }
import /test/random_houses { random_house }
import ./helpers { survey_of }
import ./known_houses { old_house, old_house_text }
import ./main { expect_report, from_houses, report_on, with_tool }
import ./tally { Case }

test "no table shows a combination as unsettled that was counted as settled" (seed: u32, size: u8) {
  set_time_limit(120s)
  home = random_house(seed, :ordinary, 5 + size % 3)
  for passes in 3..=7 {
    study = survey_of(home, passes)
    total = study.tally_all()
    rows = behavior(study, total).lines().filter(line => line.starts_with("  f"))
    expect rows.count(row => row.ends_with("unsettled")) <= total.unsettled
    expect rows.count(row => row.ends_with("scalds")) <= total.scalding
  }
}

fn verdict_with(
  has_scald: Bool,
  has_unsettled: Bool,
  has_dry: Bool,
  mixer: MixerKind = :ordinary,
) -> Text {
  comfort = Comfort { cold: 10.0, hot: 60.0, set: 35.0, scald: 44.0, full_flow: 8.0, mixer }
  var total = Tally.new()
  total.add_settled(Case { running: 0, chance: 1.0, spray: comfort.judge(4.0, 4.0) })
  if has_scald {
    total.add_settled(Case { running: 1, chance: 0.0, spray: comfort.judge(0.0, 4.0) })
  }

  if has_dry {
    total.add_settled(Case { running: 2, chance: 0.0, spray: comfort.judge(0.4, 0.0) })
  }

  if has_unsettled { total.add_unsettled(3) }
  verdict(comfort, total)
}

test "a scald decides the verdict, or else an unsettled combination, or else a dry one" {
  expect verdict_with(true, each(false, true), each(false, true)).starts_with("Yes, it can scald")
  expect verdict_with(false, true, each(false, true)).starts_with("It may scald: no settled")
  expect verdict_with(false, false, true).starts_with("It may scald: its spray")
  expect verdict_with(false, false, false).starts_with("No, it won't scald")
}

test "with a thermostatic mixer, only an unsettled combination rules out a plain no" {
  expect verdict_with(false, false, each(false, true), :thermostatic).starts_with("No, it won't")
  expect verdict_with(false, true, each(false, true), :thermostatic).starts_with("It may scald: no")
  expect verdict_with(false, each(false, true), true, :thermostatic)
    .contains("\nIt runs dry in 1 combination, but the mixer keeps a trickle from scalding.\n")
}

test "there's no weakest spray or dry spell to show while a combination is unsettled" {
  expect low_flow_cells(replacement.tally_after(old_house(), [], 100)) == ["2.4", "0%"]
  expect low_flow_cells(replacement.tally_after(old_house(), [], 3)) == ["-", "-", "unsettled"]
}

test "a house with only a shower has one combination" with scenarios {
  with_tool(() => {
    expect report_on("").stdout.contains("0 other fixtures: 1 settled, 0 unsettled.\n")
  })
}

test "says when the shower is safe, when it rarely scalds, and when it runs dry" with scenarios {
  with_tool(() => {
    expect report_on("fixture drip cold=main height=0 flow=1").stdout.contains("No, it won't scald")
    expect report_on("fixture hose cold=cold height=0 flow=30 busy=0.01").stdout
      .contains("reaches 44 °C in 1 combination.\nIt scalds <0.1% of the time")
    expect report_on("fixture hydrant cold=main height=-9 flow=200").stdout
      .contains("It runs dry in 1 combination, and what trickles out then may be any temperature.")
  })
}

test "a trickle rules out a plain no" with scenarios {
  with_tool(() => expect_report("hot-trickle"))
}

test "even an unlikely trickle rules out a plain no, and the house's own limit is shown"
    with scenarios {
  unused_washer = from_houses("hot-trickle.txt")
    .replace("busy=10", "busy=0")
    .replace("valve=", "scald=60.5 valve=")
  with_tool(() => {
    shown = run_command("", input: unused_washer)
    expect shown.exit_code == 0
    expect shown.stdout.contains(
      "\nIt may scald: its spray stays under 60.5 °C, but a trickle may not.\n"
    )
  })
}

test "a replacement that would choke the shower gets no figures" with scenarios {
  choked = old_house_text().replace("length=14", "length=40").replace("new_bore=25", "new_bore=2")
  with_tool(() => {
    expect run_command("", input: choked).stdout.ends_with("-  dry by itself, or unsettled\n")
  })
}

test "a row with no figures comes after one that does harm, and neither is bought" with scenarios {
  with_tool(() => expect_report("choked-attic", "--budget 1500"))
}
