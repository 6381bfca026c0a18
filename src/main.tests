// These tests run the real main, with the real C module, on a simulated machine. So do those in
// command/, which use the helpers here.
import server/scenarios { CommandResult, run_command }

pub const city_journal: [u8] = embed "../examples/city.journal"
const city_balances: [u8] = embed "../examples/city.balances"
const city_comparison: [u8] = embed "../examples/city.comparison"
const short_journal: [u8] = embed "../examples/short.journal"
const readme: [u8] = embed "../README.md"

// Openings for a journal, of three, five and four rows.
pub const two_lines = "year 2026\nline PAVING General Streets\nline MAINS Water Utilities\n"
pub const two_funds = two_lines + "budget PAVING 1,000\nbudget MAINS 1,000\n"
pub const small_year = "year 2026\nline A General Fire\nbudget A 100\norder 1 A 60\n"

pub fn with_tool(files: [(Str, [u8])] = [], scene: fn()) {
  scenarios.run(main, autostart: false, files: files, scene)
}

pub fn run_tool(arguments: Str, input: Str = "", files: [(Str, [u8])] = []) -> CommandResult {
  var outcome: CommandResult? = none
  with_tool(files, () => { outcome = run_command(arguments, input) })
  outcome else panic("the command has run")
}

pub fn run_balances(input: Str) -> CommandResult { run_tool("balances -", input) }
pub fn run_compare(input: Str) -> CommandResult { run_tool("compare -", input) }

test "the example's balances" with scenarios {
  expect run_tool("balances city", files: [("city", city_journal)])
    == CommandResult { stdout: city_balances.utf8_lossy() }
}

test "the example's comparison" with scenarios {
  expect run_tool("compare city", files: [("city", city_journal)])
    == CommandResult { exit_code: 1, stdout: city_comparison.utf8_lossy() }
}

test "README.md shows its journal and both of its reports whole" with scenarios {
  arguments = "{each("balances", "compare")} examples/short.journal"
  outcome = run_tool(arguments, files: [("examples/short.journal", short_journal)])
  expect readme.contains("```\n{short_journal.utf8_lossy()}```")
  expect readme.contains("```\n$ out/spoken-for {arguments}\n{outcome.stdout}```")
}

test "a journal may have CRLF, tabs, extra spaces and no last line ending" with scenarios {
  rows = [
    "# Saved on another kind of machine.",
    "",
    "year 2026",
    "line\tPAVING\tGeneral\tPublic   Works",
    "budget PAVING 1,250.5",
    "  order PO-9 PAVING 200",
    "order PO-10 PAVING 50",
    "amend PO-9 PAVING -200.01",
    "bill PO-9 75.25 INV-1",
  ]

  stdout = """
    Balances for 2026

    Department and line  Fund       Budget  Carried  Spent  Committed  Available  Lapsed
    Public Works                  1,250.50     0.00  75.25     174.75   1,000.50    0.00
      PAVING             General  1,250.50     0.00  75.25     174.75   1,000.50    0.00
    All departments               1,250.50     0.00  75.25     174.75   1,000.50    0.00

    Still committed  Order  Amount  Of which carried
      PAVING         PO-10   50.00              0.00
      PAVING         PO-9   124.75              0.00

    Refused
      row 8, PO-9: the decrease is more than the order has left on PAVING

    """

  input = rows.join("\r\n")
  expect run_tool("balances city.journal", files: [("city.journal", input)])
    == CommandResult { stdout }
}
