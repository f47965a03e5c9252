// lowpoint BUDGET
//
// Reads a household's budget, and prints its outlook.
import cli
import io
import system
import ./budget_file
import ./outlook { Outlook }
import ./payments
import ./phrases
import ./report

// Finds the month's lowest balance.
data Options {
  budget: cli.FileOrDash,  // the cash, paydays and bills, or - for standard input
}

Options is cli.Cli { budget as "BUDGET" }

// The ways that a run can fail. Each one holds the message for the user.
type Failure = bad_budget(Text) | read_failed(Text) | write_failed(Text)

fn read_outlook(file: cli.FileOrDash) -> Outlook {
  bytes = io.reader_or_stdin(file.path()).read_all() catch e { fail Failure.read_failed("{e}") }
  text = bytes.utf8() else fail Failure.bad_budget("the budget isn't UTF-8 text")
  Outlook.of(budget_file.parse(text)) catch e {
    fail Failure.bad_budget(match e {
      phrases.Mistake(mistake) => mistake.message
      payments.TooMuchMoney(_) => "the payments add up to more than can be counted"
    })
  }
}

fn run(options: Options) {
  outlook = read_outlook(options.budget)
  io.with_stdout(add => add(report.render(outlook))) catch e { fail Failure.write_failed("{e}") }
}

// Prints the message on standard error, with any control characters escaped, and returns the code.
fn report_error(exit_code: u8, message: Str) -> u8 {
  io.report(exit_code, "lowpoint: {system.unquoted_line(message)}")
}

fn main() -> u8 {
  options = cli.read<Options>("lowpoint") catch e { return cli.report(e) }
  run(options) catch failure {
    return match failure {
      :bad_budget(message) => report_error(1, message)
      :read_failed(message) => report_error(2, message)
      :write_failed(message) => report_error(3, message)
    }
  }

  0
}
