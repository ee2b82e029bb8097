// These tests run the real main on a simulated machine.
import server/scenarios { CommandResult, run_command }
import ./samples { bare_house_text, old_house_text }

fn with_tool(scene: fn()) {
  scenarios.run(main, autostart: false, files: [("house", old_house_text())], scene)
}

fn refusal(message: Str) -> CommandResult {
  CommandResult { exit_code: 2, stderr: "scald: {message}\n" }
}

test "reads a file or standard input" with scenarios {
  with_tool(() => {
    expect run_command("house").stdout.starts_with("By itself, the shower gives 7.8 L/min")
    expect run_command("", input: old_house_text()) == run_command("house")
  })
}

test "refuses what it can't work with" with scenarios {
  with_tool(() => {
    expect run_command("x") == refusal("\"x\": no such file or folder")
    expect run_command("", input: "") == refusal("the house needs a supply")
    expect run_command("", input: "\nsupply") == refusal("line 2: this supply needs pressure=")
    expect run_command("", input: bare_house_text.replace("pressure=3", "pressure=0.3"))
      == refusal("the shower is dry even with nothing else running")
  })
}
