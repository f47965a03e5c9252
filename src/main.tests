// These tests run the real main on a simulated machine.
import server/scenarios { CommandResult, read_file, read_file_bytes, run_command }

const small_budget = """
  start 2027-02-25
  end 2027-03-02
  cash 500
  income Pay: 1,000, monthly on 1..2
  bill Car: 400, monthly on 31, weekend before
  bill Gas: 80..120.01, monthly on 27..28, movable
  """

fn with_tool(scene: fn()) {
  scenarios.run(main, autostart: false, files: [("budget.txt", small_budget)], scene)
}

test "it prints the report for a file or for standard input" with scenarios {
  with_tool(() => {
    expect run_command("budget.txt") == CommandResult { stdout: report_named("small") }
    expect run_command("-", input: small_budget) == CommandResult { stdout: report_named("small") }
  })
}

test "moving a bill that's marked paid starts with its next payment" with scenarios {
  budget = "start 2027-01-07\nend 2027-02-20\ncash 0\nincome Pay: 9, once on 2027-02-10\nbill Gas: 5, monthly on 6..8, paid, movable"
  with_tool(() => {
    expect run_command("-", input: budget).stdout.contains(
      "remove 'movable' and 'paid', and change its dates to: every month from 2027-02-11..2027-02-13\n"
    )
  })
}

test "--svg saves the chart, or prints it in place of the report" with scenarios {
  with_tool(() => {
    expect run_command("budget.txt --svg chart.svg")
      == CommandResult { stdout: report_named("small") }
    printed = run_command("budget.txt --svg -").stdout
    expect printed.starts_with("<svg ") and read_file("chart.svg") == printed
  })
}

test "the chart never replaces the budget" with scenarios {
  with_tool(() => {
    expect run_command("budget.txt --svg ./budget.txt")
      == CommandResult { exit_code: 2, stderr: "lowpoint: the chart would overwrite the budget\n" }
    expect read_file("budget.txt") == small_budget
  })
}

test "the chart never replaces a budget that was read from standard input" with scenarios {
  with_tool(() => {
    expect run_command("- --svg budget.txt", input: small_budget)
      == CommandResult { exit_code: 2, stderr: "lowpoint: the chart would overwrite the budget\n" }
    expect read_file("budget.txt") == small_budget
  })
}

test "a chart that can't be saved exits with 3" with scenarios {
  with_tool(() => {
    expect run_command("budget.txt --svg missing/chart.svg").exit_code == 3
  })
}

test "a bad budget exits with 1, and one that can't be read with 2" with scenarios {
  with_tool(() => {
    expect run_command("-", input: "cash 1\ncash 2")
      == CommandResult { exit_code: 1, stderr: "lowpoint: line 2: 'cash' is given twice\n" }
    expect run_command("x")
      == CommandResult { exit_code: 2, stderr: "lowpoint: \"x\": no such file or folder\n" }
  })
}

// Changes one byte of a valid budget, or cuts it off there.
test "a damaged budget is either refused or reported on" (position: u16, new_byte: u8?) {
  var input = copy small_budget.bytes
  index = Int(position) % input.size
  if new_byte is some(byte) { input[index] = byte } else { input.truncate(index) }
  budget = budget_file.parse(input.utf8_lossy()) catch _ { return }

  // A damaged year can ask for centuries, which are left to test/run.sh.
  if budget.days() < 4000 {
    expect report.render(Outlook.of(budget)).contains("Lowest point")
  }
}

const reports = embed "command/reports/"

fn report_named(name: Str) -> Text {
  (_, contents) = reports.first_where(file => file.0 == "{name}.txt") else panic("it's in reports/")
  contents.utf8() else panic("a report is text")
}

// The whole output has to be the report with this name. `key_lines` are the lines of it that the
// test is about, in order and without their indents.
fn expect_output(arguments: Str, budget: Str, name: Str, key_lines: [Str]) {
  stdout = report_named(name)
  with_tool(() => {
    expect run_command(arguments, input: budget) == CommandResult { stdout }
  })

  expect stdout.lines().map(line => line.trim()).filter(line => key_lines.has(line)) == key_lines
}

fn expect_report(budget: Str, name: Str, key_lines: [Str]) {
  expect_output("-", budget, name, key_lines)
}

fn expect_plan(budget: Str, name: Str, key_lines: [Str]) {
  expect_output("- --plan", budget, name, key_lines)
}

test "a bill with last year's date gets a note" with scenarios {
  budget = """
    start 2027-01-07
    end 2027-01-10
    cash 1000
    bill Tax: 900, once on 2026-01-20
    """
  expect_report(budget, "last_years_bill", [
    "Note: Tax was due by 20 Jan 2026, so it's taken to be in the cash already.",
  ])
}

test "a one-off is before the start by its last day, after its weekend rule" with scenarios {
  budget = """
    start 2027-01-10
    end 2027-01-12
    cash 500
    income Refund: 80, once on 2027-01-04..2027-01-06
    bill Vet: 120, once on 2027-01-09, weekend after
    bill Gift: 40, once on 2027-01-10, weekend before
    bill Gas: 30, once on 2027-01-08..2027-01-11
    """
  expect_report(budget, "one_offs_before_start", [
    "Note: Gas may have been paid before the start, so the band covers both. Mark it 'paid' or 'unpaid'.",
    "Note: Refund was due by 6 Jan 2027, so it's taken to be in the cash already.",
    "Note: Gift was due by 8 Jan 2027, so it's taken to be in the cash already.",
  ])
}

test "a yearly bill just past the five weeks gets a note" with scenarios {
  budget = """
    start 2027-01-07
    end 2027-01-10
    cash 1000
    bill Tax: 900..1000, every year from 2026-02-15..2026-02-20
    """
  expect_report(budget, "yearly_bill", [
    "Note: What's safe to spend doesn't allow for Tax, $1,000.00 on 15 Feb 2027.",
  ])
}

test "only a bill's first payment after the chart can get a note" with scenarios {
  budget = """
    start 2027-01-07
    end 2027-01-10
    cash 1000
    bill Water: 90, every 3 months from 2027-01-08
    bill Dues: 100, once on 2027-02-14
    bill Permit: 50, once on 2027-02-14, weekend after
    income Bonus: 700, once on 2027-06-01
    bill Phone: 40, monthly on 9
    """
  expect_report(budget, "first_payment_after_chart", [
    "Note: After Sun 10 Jan, the worst case falls further, to $730.00 on Sun 14 Feb. What's safe to spend allows for that.",
    "Note: What's safe to spend doesn't allow for Water, $90.00 on 8 Apr 2027.",
    "Note: What's safe to spend doesn't allow for Permit, $50.00 on 15 Feb 2027.",
  ])
}

test "a shortfall after the chart that's shallower than the chart's gets a note" with scenarios {
  budget = """
    start 2027-01-07
    end 2027-01-10
    cash 100
    bill Car: 600, once on 2027-01-08
    income Pay: 2000, once on 2027-01-09
    bill Rent: 1600, once on 2027-02-01
    """
  expect_report(budget, "shallower_shortfall", [
    "Note: Nothing is safe to spend, because after Sun 10 Jan the worst case is down to -$100.00 on Mon 1 Feb.",
  ])
}

test "a balance that's just at the cushion gets a note, between the other two kinds"
    with scenarios {
  budget = """
    start 2027-01-07
    end 2027-01-10
    cash 50
    cushion 100
    bill Tax: 400, once on 2027-04-15
    income Pay: 1000, once on 2027-01-08
    bill Rent: 950, once on 2027-02-01
    bill Vet: 60, once on 2027-01-06
    """
  expect_report(budget, "at_the_cushion", [
    "Note: Vet was due by 6 Jan 2027, so it's taken to be in the cash already.",
    "Note: Nothing is safe to spend, because after Sun 10 Jan the worst case is down to $100.00 on Mon 1 Feb.",
    "Note: What's safe to spend doesn't allow for Tax, $400.00 on 15 Apr 2027.",
  ])
}

test "a report keeps the whole of a name that the chart shortens" with scenarios {
  budget = """
    start 2027-03-01
    cash 2000
    income Ana: 900, monthly on 14
    income Sam: 1200, monthly on 15 and last
    bill COMMONWEALTH HOME WARRANTY COMPANY: 1250, monthly on 3
    bill Food: 150, weekly on sat
    """
  expect_report(budget, "long_name", [
    "1.  Sat 13 Mar    $450.00  after COMMONWEALTH HOME WARRANTY COMPANY $1,250.00, Food ×2 $300.00",
  ])
}

test "a lowest point a cent below the cushion needs no note" with scenarios {
  budget = """
    start 2027-01-07
    end 2027-01-10
    cash 300
    cushion 100
    bill Car: 200.01, once on 2027-01-08
    income Pay: 500, once on 2027-01-10
    """
  expect_report(budget, "cent_below_cushion", [
    "Lowest point: $99.99 on Fri 8 Jan, in the worst case. That's $0.01 below your $100.00 cushion.",
  ])
}

const okafors: Str = embed "../examples/okafors.txt"

test "a plan moves three bills, and brings in what's still short" with scenarios {
  budget = okafors.replace("1,050.00", "650.00")
  expect_plan(budget, "three_moves_plan", [
    "Plan, up to Sat 13 Mar:",
    "Move Car loan from Mon 11 Jan to Sat 16 Jan.",
    "Move Electric from Tue 12 Jan to Sat 16 Jan.",
    "Move Phones from Tue 19 Jan to Sat 30 Jan.",
    "The lowest point rises from -$515.18 to -$59.18.",
    "Bring in $77.00 by Sat 9 Jan. You can pay it back on Fri 15 Jan.",
    "Bring in $159.18 by Mon 25 Jan. You can pay it back on Fri 29 Jan.",
  ])
}

test "a budget that just keeps its cushion needs no plan" with scenarios {
  budget = """
    start 2027-03-01
    end 2027-03-07
    cash 250
    cushion 100
    income Pay: 500, every 2 weeks from 2027-03-05
    bill Phone: 150, monthly on 3, movable
    """
  expect_plan(budget, "no_plan_needed", [
    "Lowest point: $100.00 on Wed 3 Mar, in the worst case. That's $0.00 above your $100.00 cushion.",
    "Plan, up to Sun 11 Apr:",
    "Nothing needs to change.",
  ])
}

test "a plan looks past the chart, and hides no bill by pushing it further" with scenarios {
  budget = """
    start 2027-03-01
    end 2027-03-07
    cash 300
    income Pay: 1,000, once on 2027-03-19
    bill Tax: 600, once on 2027-03-15, movable
    bill Roof: 800, once on 2027-04-08, movable
    """
  expect_plan(budget, "plan_past_chart", [
    "Plan, up to Sun 11 Apr:",
    "Move Tax from Mon 15 Mar to Sat 20 Mar.",
    "The lowest point rises from -$300.00 to -$100.00.",
    "Bring in $100.00 by Thu 8 Apr. You can't pay it all back by Sun 11 Apr.",
  ])
}

test "--plan takes 20 movable bills, and refuses 21" with scenarios {
  bills = List.filled_by(21, index => "bill B{index}: 1, once on 2030-01-01, movable\n")
  opening = "start 2027-01-07\ncash 0\nbill Fixed: 1, monthly on 9\n"
  with_tool(() => {
    expect run_command("- --plan", input: opening + bills[..20].join("")).exit_code == 0
    expect run_command("-", input: opening + bills.join("")).exit_code == 0
    expect run_command("- --plan", input: opening + bills.join("")) == CommandResult {
      exit_code: 1,
      stderr: "lowpoint: --plan takes at most 20 movable bills, but the budget has 21\n",
    }
  })
}

const twins = """
  start 2027-03-01
  end 2027-03-21
  cash 100
  income Pay: 500, every 2 weeks from 2027-03-05
  bill Phone: 150, monthly on 3, movable 5 days
  bill Loan: 500, monthly on 17, movable 5 days

  """

fn with_twins(scene: fn()) {
  scenarios.run(main, autostart: false, files: [("twin.txt", twins), ("copy.txt", twins)], scene)
}

test "--save writes a budget that gives the plan's figures, and has nothing left to move"
    with scenarios {
  sections = report_named("twins_plan").split_text("\n\n").list()
  again = report_named("twins_plan")
    .replace(", with the plan's dates", "")
    .replace(
      sections[2],
      "No bill can move. Mark a bill 'movable' to see if a later date would help.",
    )
  with_twins(() => {
    expect run_command("twin.txt --plan --save new.txt")
      == CommandResult { stdout: report_named("twins_plan") }
    expect run_command("new.txt") == CommandResult { stdout: again }
    expect read_file("twin.txt") == twins
  })
}

test "--save - prints the budget in place of the report" with scenarios {
  budget = """
    # Either move would keep the cushion, and the loan's does more.
    start    2027-03-02
    cash     270
    cushion  50

    income Pay: 900, monthly on 5
    bill Card: 120, once on 2027-04-04, movable
    bill Rent: 900, once on 2027-03-20
    bill Loan:  200, monthly on 1..3, paid, movable 10 days, weekend after

    """
  stdout = """
    # Either move would keep the cushion, and the loan's does more.
    start    2027-03-02
    cash     270
    cushion  50

    income Pay: 900, monthly on 5
    bill Card: 120, once on 2027-04-04, movable
    bill Rent: 900, once on 2027-03-20
    bill Loan:  200, every month from 2027-04-06..2027-04-08, weekend after

    """
  with_tool(() => {
    expect run_command("- --plan --save -", input: budget) == CommandResult { stdout }
  })
}

test "the chart and the budget can both be written, and either can be printed" with scenarios {
  with_twins(() => {
    expect run_command("twin.txt --plan --save a.txt --svg a.svg").stdout
      == report_named("twins_plan")
    expect run_command("twin.txt --plan --save - --svg b.svg").stdout == read_file("a.txt")
    expect run_command("twin.txt --plan --save b.txt --svg -").stdout == read_file("a.svg")
    expect read_file("b.txt") == read_file("a.txt") and read_file("b.svg") == read_file("a.svg")
  })
}

test "a --save that's refused exits with 2, and writes nothing" with scenarios {
  (arguments, message) = each(
    ("- --save -", "--save needs --plan (see --help)"),
    ("twin.txt --save new --svg other", "--save needs --plan (see --help)"),
    ("twin.txt --plan --save - --svg -", "--save and --svg name the same place"),
    ("twin.txt --plan --save new --svg ./new", "--save and --svg name the same place"),
    ("twin.txt --plan --save twin.txt", "--save would overwrite the budget"),
    ("twin.txt --plan --save copy.txt --svg new", "--save would overwrite the budget"),
    ("- --plan --save twin.txt --svg -", "--save would overwrite the budget"),
    ("twin.txt --plan --save new --svg twin.txt", "the chart would overwrite the budget"),
  )
  with_twins(() => {
    expect run_command(arguments, input: twins)
      == CommandResult { exit_code: 2, stderr: "lowpoint: {message}\n" }
    expect read_file("twin.txt") == twins and read_file("copy.txt") == twins
    expect read_file("new") is none and read_file("other") is none
  })
}

test "a plan with no moves can be saved over its budget, which stays the same" with scenarios {
  budget = "start 2027-01-07\r\ncash -5\r\nbill Gas: 1, monthly on 9, movable"
  scenarios.run(main, autostart: false, files: [("budget.txt", budget)], () => {
    expect run_command("budget.txt --plan --save budget.txt").exit_code == 0
    expect read_file("budget.txt") == budget
  })
}

test "a budget that can't be saved exits with 3, and prints nothing" with scenarios {
  with_twins(() => {
    outcome = run_command("twin.txt --plan --save missing/new.txt --svg -")
    expect outcome.exit_code == 3 and outcome.stdout == ""
  })
}

test "pay and bills stop at their until dates" with scenarios {
  budget = """
    start 2027-03-01
    end 2027-03-10
    cash 500
    income Temp job: 200, weekly on tuesday, until 2027-03-08
    bill Sofa: 150, weekly on wednesday, until 2027-03-10
    """
  expect_report(budget, "until_stops_payments", [
    "Tue 2 Mar   $700.00   $700.00  $700.00      $40.00      $400.00  Temp job +$200.00",
    "Wed 3 Mar   $550.00   $550.00  $550.00      $40.00      $400.00  Sofa -$150.00",
    "Wed 10 Mar  $400.00   $400.00  $400.00      $40.00      $400.00  Sofa -$150.00",
  ])
}

test "days joined by 'and' stop one by one, and a payment after until gets no note" with scenarios {
  budget = """
    start 2027-02-24
    end 2027-03-02
    cash 900
    bill Daycare: 400, monthly on 15 and 31, until 2027-02-28
    bill Water: 90, every 3 months from 2027-02-25, until 2027-05-24
    bill Tax: 60, every 3 months from 2027-02-26, until 2027-05-26
    """
  expect_report(budget, "until_joined_days", [
    "Note: What's safe to spend doesn't allow for Tax, $60.00 on 26 May 2027.",
    "1.  Sun 28 Feb  $350.00  after Daycare $400.00, Water $90.00, Tax $60.00",
  ])
}

test "a bill that stops can move, if its last payment is still in time" with scenarios {
  budget = """
    start 2027-03-08
    end 2027-03-17
    cash 100
    income Pay: 400, monthly on 15
    bill Car loan: 250, monthly on 11, movable 7 days, until 2027-04-30
    """
  expect_report(budget, "until_stays", [
    "Move Car loan from Thu 11 Mar to Tue 16 Mar. The lowest point rises by $250.00, to $100.00.",
    "To try it, remove 'movable', and change its dates to: every month from 2027-03-16",
  ])
}

test "a saved plan keeps a line that stops" with scenarios {
  budget = """
    start 2027-03-08
    end 2027-03-17
    cash 100
    income Pay: 400, monthly on 15
    bill Sofa: 80, monthly on 9, until 2027-03-09
    bill Car loan: 250, monthly on 11, movable 7 days

    """
  stdout = """
    start 2027-03-08
    end 2027-03-17
    cash 100
    income Pay: 400, monthly on 15
    bill Sofa: 80, monthly on 9, until 2027-03-09
    bill Car loan: 250, every month from 2027-03-16

    """
  with_tool(() => {
    expect run_command("- --plan --save -", input: budget) == CommandResult { stdout }
  })
}

test "until on a one-off, or before the first date, exits with 1" with scenarios {
  (lines, message) = each(
    (
      "bill Vet: 75, once on 2027-03-02, until 2027-03-31",
      "line 3: only a payment that repeats can have 'until'",
    ),
    (
      "income Pay: 400, monthly on 15\nbill Loan: 75, every month from 2027-04-02, until 2027-04-01",
      "line 4: 'until 2027-04-01' is before the first date, 2027-04-02",
    ),
  )
  with_tool(() => {
    expect run_command("-", input: "start 2027-03-01\ncash 100\n{lines}\n")
      == CommandResult { exit_code: 1, stderr: "lowpoint: {message}\n" }
  })
}

test "a payment that's due in time keeps its range and its weekend rule" with scenarios {
  budget = """
    start 2027-03-01
    end 2027-03-09
    cash 1,000
    bill Loan: 300, monthly on 6, weekend after, until 2027-03-06
    bill Gym: 40, weekly on sunday, until 2027-03-05, weekend before
    bill Gas: 80..120, monthly on 2..4, UNTIL 2027-03-02
    """
  expect_report(budget, "until_keeps_range", [
    "Note: Gym has no payments left, since it only runs until 5 Mar 2027.",
    "Tue 2 Mar     $880.00  $1,000.00  $1,000.00      $64.44      $580.00  Gas -$120.00",
    "Mon 8 Mar     $580.00    $600.00    $620.00      $64.44      $580.00  Loan -$300.00",
  ])
}

test "lines with no payments left get notes among the one-offs before the start" with scenarios {
  budget = """
    start 2027-03-08
    end 2027-03-12
    cash 300
    income Grant: 500, monthly on 1, until 2026-12-31
    bill Vet: 75, once on 2027-03-02
    bill Phone: 50, monthly on 5, until 2027-03-31
    bill Gas: 100, monthly on 6..10, until 2027-03-06
    """
  expect_report(budget, "no_payments_left", [
    "Note: Gas may have been paid before the start, so the band covers both. Mark it 'paid' or 'unpaid'.",
    "Note: Grant has no payments left, since it only runs until 31 Dec 2026.",
    "Note: Vet was due by 2 Mar 2027, so it's taken to be in the cash already.",
    "Note: Phone has no payments left, since it only runs until 31 Mar 2027.",
  ])
}

const grant_budget = """
  start 2027-01-07
  cash 0
  income Grant: 2,700, once on 2027-01-15
  bill Rent: 900, monthly on 10, movable

  """

test "rent that a plan pushes past its last day gets a note" with scenarios {
  expect_plan(grant_budget, "grant_plan", [
    "Note: What's safe to spend doesn't allow for Rent, $900.00 on 16 Mar 2027.",
    "Plan, up to Sat 13 Mar:",
    "Move Rent from Sun 10 Jan to Sat 16 Jan.",
  ])
}

const rent_budget = """
  start 2027-01-07
  cash 0
  income Pay: 900, monthly on 15
  bill Rent: 900, monthly on 10, movable

  """

test "the chart never replaces another budget" with scenarios {
  files = [("feb.txt", grant_budget), ("jan.txt", rent_budget)]
  scenarios.run(main, autostart: false, files: files.map(x => (x.0, x.1.bytes)), () => {
    expect run_command("--svg feb.txt jan.txt") == CommandResult {
      exit_code: 2,
      stderr: "lowpoint: the chart would overwrite a file that isn't a chart\n",
    }

    expect read_file("feb.txt") == grant_budget
    expect run_command("feb.txt") == CommandResult { stdout: report_named("grant") }
  })
}

// The file is any bytes, and then the first part of a budget, of a chart or of something like one.
test "the chart only replaces an empty file or a chart, or else nothing is written" (
  lead: List<u8>?,
  size: u8?,
) with scenarios {
  set_time_limit(120s)
  rest = each(twins, grant_budget, "<svg></svg>", "<SVG>", "<?xml?><svg>", "# <svg>\n{twins}").bytes
  contents = concat([lead else [], rest.first_items(Int(size else 255))])
  scenarios.run(main, autostart: false, files: [("old", contents)], () => {
    outcome = run_command("- --plan --save new.txt --svg old", input: twins)
    if contents.is_empty() or contents.starts_with("<svg") {
      expect outcome == CommandResult { stdout: report_named("twins_plan") }
      expect read_file("old") == run_command("- --plan --svg -", input: twins).stdout
    } else {
      expect outcome.exit_code == 2 and outcome.stderr.contains("overwrite")
      expect read_file_bytes("old") == contents
      expect read_file("new.txt") is none and outcome.stdout == ""
    }
  })
}

test "the chart doesn't replace a file that it can't read" with scenarios {
  with_twins(() => {
    scenarios.main_host().run_function(() => file_details.chmod("copy.txt", 0o200))
    outcome = run_command("- --svg copy.txt", input: small_budget)
    expect outcome.exit_code == 2 and outcome.stderr.contains("overwrite")
  })
}

test "a plan moves the rent past its last day, if the pay that covers it comes first"
    with scenarios {
  expect_plan(rent_budget, "rent_plan", [
    "Note: What's safe to spend doesn't allow for Rent, $900.00 on 16 Mar 2027.",
    "Plan, up to Sat 13 Mar:",
    "Move Rent from Sun 10 Jan to Sat 16 Jan.",
    "The lowest point rises from -$900.00 to $0.00.",
  ])
}

test "pay that could be a cent short doesn't cover a pushed payment" with scenarios {
  budget = """
    start 2027-01-07
    end 2027-01-20
    cash 0
    income Pay: 899.99..950, once on 2027-02-26
    bill Tax: 900, once on 2027-02-22, movable
    """
  expect_plan(budget, "cent_short_plan", [
    "Plan, up to Wed 24 Feb:",
    "Bring in $900.00 by Mon 22 Feb. You can't pay it all back by Wed 24 Feb.",
  ])
}

test "the advice says to remove 'movable', so that the tax is only put off once" with scenarios {
  opening = "start 2027-01-07\ncash 0\nincome Pay: 200, weekly on friday\nbill Tax: 900, once on"
  with_tool(() => {
    expect run_command("-", input: "{opening} 2027-01-08, movable 10 days").stdout
      .contains("\nTo try it, remove 'movable', and change its dates to: once on 2027-01-16\n\n")
    expect run_command("-", input: "{opening} 2027-01-16").stdout.contains("\nNo bill can move.")
  })
}

const sofa_budget = """
  start 2027-01-07
  cash 0
  income Pay: 500, monthly on 12
  bill Sofa: 150, monthly on 10, movable, until 2027-03-10

  """

test "a plan takes a bill's until date along" with scenarios {
  expect_plan(sofa_budget, "until_plan", [
    "Plan, up to Sat 13 Mar:",
    "Move Sofa from Sun 10 Jan to Wed 13 Jan. Change its 'until' to 2027-03-13.",
    "The lowest point rises from -$150.00 to $0.00.",
  ])
}

test "--save writes the new until date in place of the old" with scenarios {
  stdout = """
    start 2027-01-07
    cash 0
    income Pay: 500, monthly on 12
    bill Sofa: 150, every month from 2027-01-13, until 2027-03-13

    """
  with_tool(() => {
    expect run_command("- --plan --save -", input: sofa_budget) == CommandResult { stdout }
  })
}

test "a single move takes an until date along, even one that's years off" with scenarios {
  budget = """
    start 2027-03-08
    end 2027-03-17
    cash 100
    income Pay: 400, monthly on 15
    bill Car loan: 250, monthly on 11, movable 7 days, until 2029-06-11
    """
  expect_report(budget, "until_years_off", [
    "Move Car loan from Thu 11 Mar to Tue 16 Mar. The lowest point rises by $250.00, to $100.00.",
    "To try it, remove 'movable', and change its dates to: every month from 2027-03-16",
    "Change its 'until' to 2029-06-16.",
  ])
}
