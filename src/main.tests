// Runs the real main on a simulated machine. The tests here are about reading a budget, and those
// in command/ take the other subjects, each in a file of its own.
import server/scenarios { CommandResult, run_command }
import ./command/budgets { small_budget, twins }

pub fn with_files(files: [(Str, [u8])], scene: fn()) {
  scenarios.run(main, autostart: false, files: files, scene)
}

pub fn with_tool(scene: fn()) { with_files([("budget.txt", small_budget)], scene) }

pub fn with_twins(scene: fn()) {
  with_files([("twin.txt", twins), ("copy.txt", twins)], scene)
}

const reports = embed "command/reports/"

pub fn report_named(name: Str) -> Text {
  (_, contents) = reports.first_where(file => file.0 == "{name}.txt") else panic("it's in reports/")
  contents.utf8() else panic("a report is text")
}

// The whole output has to be the report with this name. `key_lines` are the lines of it that the
// test is about, in order and without their indents.
fn expect_output(arguments: Str, budget: Str, name: Str, key_lines: [Str]) {
  stdout = report_named(name)
  with_tool(() => {
    expect run_command(arguments, input: budget) == CommandResult { stdout }
  })

  expect stdout.lines().map(line => line.trim()).filter(line => key_lines.has(line)) == key_lines
}

pub fn expect_report(budget: Str, name: Str, key_lines: [Str]) {
  expect_output("-", budget, name, key_lines)
}

pub fn expect_plan(budget: Str, name: Str, key_lines: [Str]) {
  expect_output("- --plan", budget, name, key_lines)
}

test "it prints the report for a file or for standard input" with scenarios {
  with_tool(() => {
    expect run_command("budget.txt") == CommandResult { stdout: report_named("small") }
    expect run_command("-", input: small_budget) == CommandResult { stdout: report_named("small") }
  })
}

test "a bad budget exits with 1, and one that can't be read with 2" with scenarios {
  with_tool(() => {
    expect run_command("-", input: "cash 1\ncash 2")
      == CommandResult { exit_code: 1, stderr: "lowpoint: line 2: 'cash' is given twice\n" }
    expect run_command("x")
      == CommandResult { exit_code: 2, stderr: "lowpoint: \"x\": no such file or folder\n" }
  })
}

// Changes one byte of a valid budget, or cuts it off there.
test "a damaged budget is either refused or reported on" (position: u16, new_byte: u8?) {
  var input = copy small_budget.bytes
  index = Int(position) % input.size
  if new_byte is some(byte) { input[index] = byte } else { input.truncate(index) }
  budget = budget_file.parse(input.utf8_lossy()) catch _ { return }

  // A damaged year can ask for centuries, which are left to test/run.sh.
  if budget.days() < 4000 {
    expect report.render(Outlook.of(budget)).contains("Lowest point")
  }
}
