import server/scenarios { run_command }
import ./main { expect_report, from_houses, report_on, with_tool }
import ./tally { Case, case_of, comfort, tally_of }

const steady_line = "\nThe shower is steady already, so no replacements are ranked.\n"

fn is_unfelt_with(full_flow: F64, flow: F64, temperature: F64) -> Bool {
  (own, hot_share) = (Comfort { ..comfort, full_flow }, (temperature - 10.0) / 50.0)
  alone = Case { running: 0, chance: 1.0, spray: own.judge(full_flow / 2.0, full_flow / 2.0) }
  spray = own.judge(flow * (1.0 - hot_share), flow * hot_share)
  is_unfelt(tally_of([alone, Case { running: 1, chance: 0.0, spray }], 0), own)
}

// The limits go by the figures as they're shown. In the last row, the dry spray only ties for
// weakest.
test is_unfelt_with {
  8.0, 8.0, 35.94   => true
  8.0, 8.0, 35.96   => false
  8.0, 8.0, 34.06   => true
  8.0, 8.0, 34.04   => false
  10.04, 9.06, 35.0 => true
  9.96, 9.04, 35.0  => false
  20.1, 18.2, 35.0  => true
  20.0, 18.1, 35.0  => false
  0.56, 0.49, 35.0  => false
  0.52, 0.49, 35.0  => true
}

test "a weakest spray that's dry is felt, however little flow it has lost" {
  total = tally_of([case_of(0, 0.5, 0.249, 0.249), case_of(1, 0.5, 0.25, 0.25)], 0)
  expect not is_unfelt(total, Comfort { ..comfort, full_flow: 0.5 })
  expect not is_unfelt(Tally.new(), comfort)
}

test "a shower with no other fixtures is steady, whatever is quoted" with scenarios {
  with_tool(() => expect_report("shower-alone", "--budget 1000"))
}

test "a shower whose changes nobody could feel gets no advice" with scenarios {
  steady = from_houses("just-steady.txt")
  unquoted = steady.lines().map(line => line.cut_text(" new_bore").0).join("\n")
  with_tool(() => {
    expect_report("just-steady", "--budget 4000")
    expect_report("just-steady")
    for text in [unquoted, steady.replace("busy=10", "busy=90")] {
      expect run_command("--budget 4000", input: text).stdout.ends_with(steady_line)
    }
  })
}

test "a shower that's just past any of the three limits gets advice" with scenarios {
  with_tool(() => {
    expect_report("a-degree-hotter", "--budget 4000")
    expect_report("a-degree-colder")
    expect_report("a-tenth-weaker", "--budget 1000")
  })
}

test "a negligible average swing is steady, whatever the worst cases" with scenarios {
  with_tool(() => {
    shown = report_on("fixture hose cold=cold height=0 flow=30 busy=0.01").stdout
    expect shown.contains("Yes, it can scald") and shown.ends_with(steady_line)
  })
}

test "a shower isn't called steady from just the combinations that settled" with scenarios {
  with_tool(() => {
    shown = report_on("fixture hose cold=cold height=0 flow=30", "--passes 5").stdout
    expect shown.contains("1 settled, 1 unsettled")
    expect shown.ends_with("until every combination settles.\n")
  })
}
