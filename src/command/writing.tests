// What --svg and --save write, and where.
import server/scenarios { CommandResult, read_file, run_command }
import ../main { report_named, with_files, with_tool, with_twins }
import ./budgets { twins }

test "--svg saves the chart, or prints it in place of the report" with scenarios {
  with_tool(() => {
    expect run_command("budget.txt --svg chart.svg")
      == CommandResult { stdout: report_named("small") }
    printed = run_command("budget.txt --svg -").stdout
    expect printed.starts_with("<svg ") and read_file("chart.svg") == printed
  })
}

test "--save writes a budget that gives the plan's figures, and has nothing left to move"
    with scenarios {
  planned = report_named("twins_plan")
  sections = planned.split_text("\n\n").list()
  again = planned
    .replace(", with the plan's dates", "")
    .replace(
      sections[2],
      "No bill can move. Mark a bill 'movable' to see if a later date would help.",
    )
  with_twins(() => {
    expect run_command("twin.txt --plan --save new.txt") == CommandResult { stdout: planned }
    expect run_command("new.txt") == CommandResult { stdout: again }
    expect read_file("twin.txt") == twins
  })
}

test "--save - prints the budget in place of the report" with scenarios {
  budget = """
    # Either move would keep the cushion, and the loan's does more.
    start    2027-03-02
    cash     270
    cushion  50

    income Pay: 900, monthly on 5
    bill Card: 120, once on 2027-04-04, movable
    bill Rent: 900, once on 2027-03-20
    bill Loan:  200, monthly on 1..3, paid, movable 10 days, weekend after

    """
  stdout = """
    # Either move would keep the cushion, and the loan's does more.
    start    2027-03-02
    cash     270
    cushion  50

    income Pay: 900, monthly on 5
    bill Card: 120, once on 2027-04-04, movable
    bill Rent: 900, once on 2027-03-20
    bill Loan:  200, every month from 2027-04-06..2027-04-08, weekend after

    """
  with_tool(() => {
    expect run_command("- --plan --save -", input: budget) == CommandResult { stdout }
  })
}

test "the chart and the budget can both be written, and either can be printed" with scenarios {
  with_twins(() => {
    expect run_command("twin.txt --plan --save a.txt --svg a.svg").stdout
      == report_named("twins_plan")
    expect run_command("twin.txt --plan --save - --svg b.svg").stdout == read_file("a.txt")
    expect run_command("twin.txt --plan --save b.txt --svg -").stdout == read_file("a.svg")
    expect read_file("b.txt") == read_file("a.txt") and read_file("b.svg") == read_file("a.svg")
  })
}

test "a plan with no moves can be saved over its budget, which stays the same" with scenarios {
  budget = "start 2027-01-07\r\ncash -5\r\nbill Gas: 1, monthly on 9, movable"
  with_files([("budget.txt", budget)], () => {
    expect run_command("budget.txt --plan --save budget.txt").exit_code == 0
    expect read_file("budget.txt") == budget
  })
}

test "a chart that can't be saved exits with 3" with scenarios {
  with_tool(() => {
    expect run_command("budget.txt --svg missing/chart.svg").exit_code == 3
  })
}

test "a budget that can't be saved exits with 3, and prints nothing" with scenarios {
  with_twins(() => {
    outcome = run_command("twin.txt --plan --save missing/new.txt --svg -")
    expect outcome.exit_code == 3 and outcome.stdout == ""
  })
}
