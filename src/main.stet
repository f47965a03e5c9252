// lowpoint BUDGET [--svg FILE] [--plan [--save FILE]]
//
// Reads a household's budget, and prints its outlook, and saves it as a chart if asked to. With a
// plan, it can save the budget with the plan's dates too.
import cli
import file_details
import io
import system
import ./budget_file
import ./chart
import ./outlook { Outlook }
import ./payments
import ./phrases
import ./plan
import ./report
import ./saved_budget

// Finds a household's lowest balance, what's safe to spend, and a bill to move.
data Options {
  budget: cli.FileOrDash,  // the cash, paydays and bills, or - for standard input
  svg: cli.FileOrDash?,    // where to write the chart
  plan: Bool,              // move up to three bills, and say what's still short
  save: cli.FileOrDash?,   // where to write the budget with the plan's dates
} where plan or save is none, "--save needs --plan"

Options is cli.Cli {
  budget as "BUDGET", svg as "--svg FILE", save as "--save FILE"
}

// The ways that a run can fail. Each one holds the message for the user.
type Failure = bad_budget(Text) | clash(Text) | read_failed(Text) | write_failed(Text)

fn read_budget(file: cli.FileOrDash) -> List<u8> {
  io.reader_or_stdin(file.path()).read_all() catch e { fail Failure.read_failed("{e}") }
}

fn outlook_of(text: Str, wants_plan: Bool) -> Outlook {
  {
    budget = budget_file.parse(text)
    if wants_plan { Outlook.planned(budget) } else { Outlook.of(budget) }
  } catch e {
    fail Failure.bad_budget(match e {
      phrases.Mistake(mistake) => mistake.message
      payments.TooMuchMoney(_) => "the payments add up to more than can be counted"
      plan.TooManyMovable(bills) =>
        "--plan takes at most {plan.max_movable} movable bills, but the budget has {bills.count}"
    })
  }
}

// Fails if an output would take the place of something that has to be kept. It runs before anything
// is written. `text` is the budget as it was read.
fn refuse_clashes(options: Options, text: Str, has_new_dates: Bool) {
  input = options.budget.path()
  if options.svg?.path() is some(output) {
    // The first test protects the budget that was read, even as a pipe or behind a redirected
    // stream, which the second lets through. The second protects every other file, such as another
    // budget.
    if is_budget_file(output, input, text) {
      fail Failure.clash("the chart would overwrite the budget")
    }

    if file_to_be_replaced(output) is some(file) and not is_known_chart(file) {
      fail Failure.clash("the chart would overwrite a file that isn't a chart")
    }
  }

  save = options.save else return
  if options.svg is some(svg) and is_same_place(save, svg) {
    fail Failure.clash("--save and --svg name the same place")
  }

  // A plan that moves nothing saves the very text that was read, which can't harm the budget.
  if has_new_dates and save.path() is some(output) and is_budget_file(output, input, text) {
    fail Failure.clash("--save would overwrite the budget")
  }
}

// A budget that's piped in has no name, so its file is also known by what it holds.
fn is_budget_file(output: Path, input: Path?, bytes: [u8]) -> Bool {
  if input is some(named) and io.is_same_file(named, output) { return true }
  io.stat(output) is some(stat)
    and stat.kind is :file
    and stat.size == bytes.size
    and io.read(output) == bytes
}

// The file whose contents would be lost by saving to `output`. There's none for a new or an empty
// file, a device or a pipe. A standard stream is only added to, even if it's redirected to a file.
fn file_to_be_replaced(output: Path) -> Path? {
  // This is denied for a link that a save wouldn't follow to a file either, such as one that leads
  // to /dev/stdout. The save then adds to the stream or fails, so nothing is replaced.
  target = file_details.resolve_link(output) catch io.Error { reason: :denied, .. } { return none }

  // /dev/stdout itself comes back unresolved, and counts here as a link, and not as a file.
  details = try file_details.metadata(target, follow: false)
  if details.kind is :file and details.size > 0 { target } else { none }
}

// A file that we may not read might be a budget, so it isn't known to be a chart.
fn is_known_chart(path: Path) -> Bool {
  file = io.open(path) catch io.Error { reason: :denied, .. } { return false }
  file.read_exact(0, "<svg".size) is some(opening) and opening.starts_with("<svg")
}

fn is_stdout(output: cli.FileOrDash) -> Bool { output.text() is "-" | "/dev/stdout" | "/dev/fd/1" }

fn is_same_place(first: cli.FileOrDash, second: cli.FileOrDash) -> Bool {
  if is_stdout(first) and is_stdout(second) { return true }
  (some(one), some(other)) = (first.path(), second.path()) else return false
  if io.stat(one) is not none or io.stat(other) is not none { return io.is_same_file(one, other) }

  // Neither is there yet, so compare the names that saving would create, at the end of any link.
  (name, other_name) = (file_details.resolve_link(one), file_details.resolve_link(other))
  io.is_within(name, other_name) and io.is_within(other_name, name)
}

// A chart or a budget to write. Without a path, it's printed in place of the report.
data Output { path: Path?, text: Text }

// Lists what the options ask for. `text` is the budget as it was read.
fn outputs_of(outlook: Outlook, options: Options, text: Str) -> List<Output> {
  var outputs = List<Output>()
  if options.svg is some(svg) {
    outputs.push(Output { path: svg.path(), text: chart.render(outlook) })
  }

  if options.save is some(save) and outlook.advice is :plan(chosen) {
    saved = saved_budget.write(text, chosen.moves, outlook.budget)
    outputs.push(Output { path: save.path(), text: saved })
  }

  outputs
}

// Files come first, so that nothing is printed if one can't be saved.
fn write_outputs(outlook: Outlook, outputs: [Output]) {
  for output in outputs {
    if output.path is not none { io.save_or_print(output.path, add => add(output.text)) }
  }

  printed = outputs.first_where(output => output.path is none)?.text else report.render(outlook)
  io.with_stdout(add => add(printed))
}

fn run(options: Options) {
  bytes = read_budget(options.budget)
  text = bytes.utf8() else fail Failure.bad_budget("the budget isn't UTF-8 text")
  outlook = outlook_of(text, options.plan)
  {
    refuse_clashes(options, text, outlook.has_new_dates())
    write_outputs(outlook, outputs_of(outlook, options, text))
  } catch io.Error(e) {
    fail Failure.write_failed("{e}")
  }
}

// Prints the message on standard error, with any control characters escaped, and returns the code.
fn report_error(exit_code: u8, message: Str) -> u8 {
  io.report(exit_code, "lowpoint: {system.unquoted_line(message)}")
}

fn main() -> u8 {
  options = cli.read<Options>("lowpoint") catch e { return cli.report(e) }
  run(options) catch failure {
    return match failure {
      :bad_budget(message) => report_error(1, message)
      :clash(message) | :read_failed(message) => report_error(2, message)
      :write_failed(message) => report_error(3, message)
    }
  }

  0
}
