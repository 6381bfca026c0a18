// These tests run the real main, with the real C module, on a simulated machine. So do those in
// command/, which use the helpers here.
import server/scenarios { CommandResult, run_command }

pub const city_journal: [u8] = embed "../examples/city.journal"
const city_balances: [u8] = embed "../examples/city.balances"
const city_comparison: [u8] = embed "../examples/city.comparison"

// Openings for a journal, of three, five and four rows.
pub const two_lines = "year 2026\nline PAVING General Streets\nline MAINS Water Utilities\n"
pub const two_funds = two_lines + "budget PAVING 1,000\nbudget MAINS 1,000\n"
pub const small_year = "year 2026\nline A General Fire\nbudget A 100\norder 1 A 60\n"

pub fn with_tool(files: [(Str, [u8])] = [], scene: fn()) {
  scenarios.run(main, autostart: false, files: files, scene)
}

pub fn run_tool(arguments: Str, input: Str = "", files: [(Str, [u8])] = []) -> CommandResult {
  var outcome: CommandResult? = none
  with_tool(files, () => { outcome = run_command(arguments, input) })
  outcome else panic("the command has run")
}

pub fn run_balances(input: Str) -> CommandResult { run_tool("balances -", input) }
pub fn run_compare(input: Str) -> CommandResult { run_tool("compare -", input) }

test "the example's balances" with scenarios {
  expect run_tool("balances city", files: [("city", city_journal)])
    == CommandResult { stdout: city_balances.utf8_lossy() }
}

test "the example's comparison" with scenarios {
  expect run_tool("compare city", files: [("city", city_journal)])
    == CommandResult { exit_code: 1, stdout: city_comparison.utf8_lossy() }
}
