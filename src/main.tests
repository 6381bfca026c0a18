// These tests run the real main, with the real C module, on a simulated machine.
import server/scenarios { CommandResult, run_command }

const city_journal: [u8] = embed "../examples/city.journal"
const city_balances: [u8] = embed "../examples/city.balances"

fn with_tool(scene: fn()) {
  scenarios.run(main, autostart: false, files: [("city", city_journal.utf8_lossy())], scene)
}

fn stops_with(message: Str) -> CommandResult {
  CommandResult { exit_code: 2, stderr: "spoken-for: {message}\n" }
}

test "the example's balances" with scenarios {
  with_tool(() => {
    expect run_command("balances city") == CommandResult { stdout: city_balances.utf8_lossy() }
  })
}

test "a mistake in the journal is reported by its row, with no figures" with scenarios {
  (rows, message) = each(
    ("year 2028", "the next year is 2027"),
    ("year 2026", "the next year is 2027"),
    ("line A Water Utilities", "there's already a budget line A"),
    ("budget B 5", "there's no budget line B"),
    ("order 1 A 5 B 5", "there's no budget line B"),
    ("amend 1 B 5", "there's no budget line B"),
    ("budget A -0.01", "the budget of A would be below zero"),
    ("bill 1", "expected bill ORDER AMOUNT"),
  )

  with_tool(() => {
    expect run_command("balances -", input: "year 2026\r\n\r\nline A General Fire\r\n{rows}")
      == stops_with("row 4: {message}")
  })
}

test "a journal has to exist, and start with a year" with scenarios {
  with_tool(() => {
    expect run_command("balances x") == stops_with("\"x\": no such file or folder")
    expect run_command("balances -", input: "") == stops_with("the journal is empty")
    expect run_command("balances -", input: "cancel 1")
      == stops_with("row 1: a row such as year 2026 has to come first")
  })
}
