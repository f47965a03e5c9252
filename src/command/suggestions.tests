// The single move that a report suggests.
import server/scenarios { run_command }
import ../main { expect_report, with_tool }

test "the advice says to remove 'movable', so that the tax is only put off once" with scenarios {
  opening = "start 2027-01-07\ncash 0\nincome Pay: 200, weekly on friday\nbill Tax: 900, once on"
  with_tool(() => {
    expect run_command("-", input: "{opening} 2027-01-08, movable 10 days").stdout
      .contains("\nTo try it, remove 'movable', and change its dates to: once on 2027-01-16\n\n")
    expect run_command("-", input: "{opening} 2027-01-16").stdout.contains("\nNo bill can move.")
  })
}

test "moving a bill that's marked paid starts with its next payment" with scenarios {
  budget = "start 2027-01-07\nend 2027-02-20\ncash 0\nincome Pay: 9, once on 2027-02-10\nbill Gas: 5, monthly on 6..8, paid, movable"
  with_tool(() => {
    expect run_command("-", input: budget).stdout.contains(
      "remove 'movable' and 'paid', and change its dates to: every month from 2027-02-11..2027-02-13\n"
    )
  })
}

test "a weekly bill that's marked paid moves with its whole range" with scenarios {
  budget = """
    start 2027-01-07
    end 2027-01-18
    cash 50
    income Pay: 500, every 2 weeks from 2027-01-15
    bill Gas: 100, weekly on wed..thu, paid, movable 5 days
    bill Water: 20, monthly on 5..8, unpaid
    """
  expect_report(budget, "weekly_move", [
    "Note: Gas is marked as paid before the start.",
    "Note: Water is marked as still to come.",
    "Move Gas from Wed 13 Jan to Sat 16 Jan. The lowest point rises by $100.00, to $30.00.",
    "To try it, remove 'movable' and 'paid', and change its dates to: every week from 2027-01-16..2027-01-17",
  ])
}

test "a move off the chart gives its figures up to the day that it's paid" with scenarios {
  budget = """
    start 2027-01-07
    end 2027-01-12
    cash 500
    income Pay: 2,000, once on 2027-01-15
    bill Car: 600, once on 2027-01-11, movable
    """
  expect_report(budget, "move_off_chart", [
    "Move Car from Mon 11 Jan to Sat 16 Jan. Up to Sat 16 Jan, the lowest point rises by $600.00, to $500.00.",
    "To try it, remove 'movable', and change its dates to: once on 2027-01-16",
  ])
}

test "no move is suggested into the year 3000" with scenarios {
  budget = """
    start 2999-12-27
    end 2999-12-31
    cash 0
    income Pay: 900, monthly on 1
    bill Tax: 900, once on 2999-12-28, movable
    """
  expect_report(budget, "last_year", [
    "Keep your dates. No single move that's allowed raises the lowest point.",
  ])
}
