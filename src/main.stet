// lowpoint BUDGET [--svg FILE] [--plan]
//
// Reads a household's budget, and prints its outlook, and saves it as a chart if asked to.
import cli
import io
import system
import ./budget_file
import ./chart
import ./outlook { Outlook }
import ./payments
import ./phrases
import ./plan
import ./report

// Finds a household's lowest balance, what's safe to spend, and a bill to move.
data Options {
  budget: cli.FileOrDash,  // the cash, paydays and bills, or - for standard input
  svg: cli.FileOrDash?,    // where to write the chart
  plan: Bool,              // move up to three bills, and say what's still short
}

Options is cli.Cli { budget as "BUDGET", svg as "--svg FILE" }

// The ways that a run can fail. Each one holds the message for the user.
type Failure = bad_budget(Text) | would_overwrite | read_failed(Text) | write_failed(Text)

fn read_budget(file: cli.FileOrDash) -> List<u8> {
  io.reader_or_stdin(file.path()).read_all() catch e { fail Failure.read_failed("{e}") }
}

fn outlook_of(bytes: [u8], wants_plan: Bool) -> Outlook {
  text = bytes.utf8() else fail Failure.bad_budget("the budget isn't UTF-8 text")
  {
    budget = budget_file.parse(text)
    if wants_plan { Outlook.planned(budget) } else { Outlook.of(budget) }
  } catch e {
    fail Failure.bad_budget(match e {
      phrases.Mistake(mistake) => mistake.message
      payments.TooMuchMoney(_) => "the payments add up to more than can be counted"
      plan.TooManyMovable(bills) =>
        "--plan takes at most {plan.max_movable} movable bills, but the budget has {bills.count}"
    })
  }
}

// A budget that's piped in has no name, so its file is also known by what it holds.
fn is_budget_file(output: Path, input: Path?, bytes: [u8]) -> Bool {
  if input is some(named) and io.is_same_file(named, output) { return true }
  io.stat(output) is some(stat)
    and stat.kind is :file
    and stat.size == bytes.size
    and io.read(output) == bytes
}

fn write_outputs(outlook: Outlook, options: Options, budget_bytes: [u8]) {
  if options.svg is some(svg) {
    if svg.path() is some(output) and is_budget_file(output, options.budget.path(), budget_bytes) {
      fail Failure.would_overwrite
    }

    io.save_or_print(svg.path(), add => add(chart.render(outlook)))
    if svg.path() is none { return }
  }

  io.with_stdout(add => add(report.render(outlook)))
}

fn run(options: Options) {
  bytes = read_budget(options.budget)
  outlook = outlook_of(bytes, options.plan)
  write_outputs(outlook, options, bytes) catch io.Error(e) { fail Failure.write_failed("{e}") }
}

// Prints the message on standard error, with any control characters escaped, and returns the code.
fn report_error(exit_code: u8, message: Str) -> u8 {
  io.report(exit_code, "lowpoint: {system.unquoted_line(message)}")
}

fn main() -> u8 {
  options = cli.read<Options>("lowpoint") catch e { return cli.report(e) }
  run(options) catch failure {
    return match failure {
      :bad_budget(message) => report_error(1, message)
      :would_overwrite => report_error(2, "the chart would overwrite the budget")
      :read_failed(message) => report_error(2, message)
      :write_failed(message) => report_error(3, message)
    }
  }

  0
}
