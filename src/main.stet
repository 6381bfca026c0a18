// spoken-for COMMAND JOURNAL
//
// Replays a journal of budgets, orders and bills, and prints a report on each of its years.
import cli
import io
import system
import ./findings { Untraced, UntracedSpending }
import ./journal { BadRow, Parser }
import ./replay { EmptyJournal, Mistake, Replay }
import ./report
import ./year { Year }

// Tracks the money that a city has set aside for its orders. A JOURNAL of - is standard input.
type Command =
  | balances(journal: cli.FileOrDash)  // show what each department can still spend
  | compare(journal: cli.FileOrDash)   // trace each difference from the old module to an order

Command is cli.Cli

type Failure { exit_code: u8, message: Text }

fn replay_journal(file: cli.FileOrDash) -> List<Year> {
  var parser = Parser.new(), replay = Replay.new(), row = 0
  {
    io.reader_or_stdin(file.path()).each_line(text => {
      row += 1
      if parser.parse(text) is some(entry) { replay.add(row, entry) }
    })

    replay.finish()
  } catch e {
    fail match e {
      BadRow(problem) => Failure { exit_code: 2, message: "row {row}: {problem.message()}" }
      Mistake(mistake) => Failure { exit_code: 2, message: "row {row}: {mistake.message()}" }
      EmptyJournal(_) => Failure { exit_code: 2, message: "the journal is empty" }
      io.Error(error) => Failure { exit_code: 2, message: "{error}" }
      Untraced(line) => Failure {
        exit_code: 3,
        message: "no order explains the old module's figure for {line.code} in {line.year}",
      }
      UntracedSpending(spending) => Failure {
        exit_code: 3,
        message: "no bill explains the old module's spending in {spending.year}",
      }
    }
  }
}

fn print_reports(reports: [Text]) {
  io.write_stdout(reports.join("\n")) catch e {
    fail Failure { exit_code: 3, message: "the output is incomplete: {e}" }
  }
}

fn run(command: Command) -> u8 {
  match command {
    :balances(file) => print_reports(replay_journal(file).map(report.balances))
    :compare(file) => {
      years = replay_journal(file)
      print_reports(years.map(report.comparison))
      if years.any(year => year.has_differences()) { return 1 }
    }
  }

  0
}

fn main() -> u8 {
  command = cli.read<Command>("spoken-for") catch e { return cli.report(e) }
  run(command) catch failure {
    io.report(failure.exit_code, "spoken-for: {system.unquoted_line(failure.message)}")
  }
}
