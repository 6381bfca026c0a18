// The command's answers for generated journals, compared with the models'.
import server/scenarios
import ../both_models { events_of }
import ../expected as reports
import ../main { run_balances, run_compare }
import ../model { without_reused_numbers }
import ../steps { Step, each_journal, journal_text }
import ./failures { stops_with }

with scenarios

test "balances prints what the model has" (steps: List<Step>, seed: u32) {
  entries = without_reused_numbers(each_journal(steps, seed))
  outcome = run_balances(journal_text(entries))
  expect (outcome.exit_code, outcome.stderr) == (0, "")
  expect reports.rows_of(outcome.stdout) == reports.balances(entries)
}

test "compare prints what the two models have" (steps: List<Step>, seed: u32) {
  entries = without_reused_numbers(each_journal(steps, seed))
  exit_code = if reports.has_differences(entries) { 1 } else { 0 }
  outcome = run_compare(journal_text(entries))
  expect (outcome.exit_code, outcome.stderr) == (exit_code, "")
  expect reports.rows_of(outcome.stdout) == reports.comparison(entries)
}

// This goes by the money that the models spent, and not by which requests they accepted.
test "the listed bills are all that differs in spending" (steps: List<Step>, seed: u32) {
  entries = without_reused_numbers(each_journal(steps, seed))
  uneven = events_of(entries).filter(event => event.extra_spending() != 0)
  outcome = run_compare(journal_text(entries))
  expect outcome.stderr == ""
  if not uneven.is_empty() { expect outcome.exit_code == 1 }

  for page in outcome.stdout.split_text("Available money in ").list()[1..] {
    this_year = uneven.filter(event => page.starts_with("{event.year}"))
    expect listed_bills(page) == this_year.map(event => (event.row, event.extra_spending()))
    if not this_year.is_empty() { expect not page.contains("never differed") }
  }
}

// The row and the cents of each bill that a year's comparison lists. The ledger's are negative.
fn listed_bills(page: Str) -> List<(Int, Int)> {
  section = page.cut_text("Bills that only one side paid\n").1 else return []
  section.cut_text("\n\n").0.trim().lines().map(text => {
    ["row", number, _, amount, verdict, ..] = text.words().list() else panic("expected a bill")
    row = number.to_int() else panic("expected a row number")
    cents = amount.replace(".", "").to_int() else panic("expected an amount")
    (row, if verdict == "refused," or text.ends_with("a credit") { cents } else { -cents })
  })
}

test "the replay ends at the first order that reuses a number" (steps: List<Step>, seed: u32) {
  entries = each_journal(steps, seed)
  reuse = events_of(entries).first_where(event => event.refusal == :number_in_use) else return
  expect run_balances(journal_text(entries))
    == stops_with("row {reuse.row}: there's already an order {reuse.order}")
}
