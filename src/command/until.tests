// Payments that stop at an until date, and what a move does to that date.
import server/scenarios { CommandResult, run_command }
import ../main { expect_plan, expect_report, with_tool }

test "pay and bills stop at their until dates" with scenarios {
  budget = """
    start 2027-03-01
    end 2027-03-10
    cash 500
    income Temp job: 200, weekly on tuesday, until 2027-03-08
    bill Sofa: 150, weekly on wednesday, until 2027-03-10
    """
  expect_report(budget, "until_stops_payments", [
    "Tue 2 Mar   $700.00   $700.00  $700.00      $40.00      $400.00  Temp job +$200.00",
    "Wed 3 Mar   $550.00   $550.00  $550.00      $40.00      $400.00  Sofa -$150.00",
    "Wed 10 Mar  $400.00   $400.00  $400.00      $40.00      $400.00  Sofa -$150.00",
  ])
}

test "days joined by 'and' stop one by one, and a payment after until gets no note" with scenarios {
  budget = """
    start 2027-02-24
    end 2027-03-02
    cash 900
    bill Daycare: 400, monthly on 15 and 31, until 2027-02-28
    bill Water: 90, every 3 months from 2027-02-25, until 2027-05-24
    bill Tax: 60, every 3 months from 2027-02-26, until 2027-05-26
    """
  expect_report(budget, "until_joined_days", [
    "Note: What's safe to spend doesn't allow for Tax, $60.00 on 26 May 2027.",
    "1.  Sun 28 Feb  $350.00  after Daycare $400.00, Water $90.00, Tax $60.00",
  ])
}

test "a payment that's due in time keeps its range and its weekend rule" with scenarios {
  budget = """
    start 2027-03-01
    end 2027-03-09
    cash 1,000
    bill Loan: 300, monthly on 6, weekend after, until 2027-03-06
    bill Gym: 40, weekly on sunday, until 2027-03-05, weekend before
    bill Gas: 80..120, monthly on 2..4, UNTIL 2027-03-02
    """
  expect_report(budget, "until_keeps_range", [
    "Note: Gym has no payments left, since it only runs until 5 Mar 2027.",
    "Tue 2 Mar     $880.00  $1,000.00  $1,000.00      $64.44      $580.00  Gas -$120.00",
    "Mon 8 Mar     $580.00    $600.00    $620.00      $64.44      $580.00  Loan -$300.00",
  ])
}

test "lines with no payments left get notes among the one-offs before the start" with scenarios {
  budget = """
    start 2027-03-08
    end 2027-03-12
    cash 300
    income Grant: 500, monthly on 1, until 2026-12-31
    bill Vet: 75, once on 2027-03-02
    bill Phone: 50, monthly on 5, until 2027-03-31
    bill Gas: 100, monthly on 6..10, until 2027-03-06
    """
  expect_report(budget, "no_payments_left", [
    "Note: Gas may have been paid before the start, so the band covers both. Mark it 'paid' or 'unpaid'.",
    "Note: Grant has no payments left, since it only runs until 31 Dec 2026.",
    "Note: Vet was due by 2 Mar 2027, so it's taken to be in the cash already.",
    "Note: Phone has no payments left, since it only runs until 31 Mar 2027.",
  ])
}

test "until on a one-off, or before the first date, exits with 1" with scenarios {
  (lines, message) = each(
    (
      "bill Vet: 75, once on 2027-03-02, until 2027-03-31",
      "line 3: only a payment that repeats can have 'until'",
    ),
    (
      "income Pay: 400, monthly on 15\nbill Loan: 75, every month from 2027-04-02, until 2027-04-01",
      "line 4: 'until 2027-04-01' is before the first date, 2027-04-02",
    ),
  )
  with_tool(() => {
    expect run_command("-", input: "start 2027-03-01\ncash 100\n{lines}\n")
      == CommandResult { exit_code: 1, stderr: "lowpoint: {message}\n" }
  })
}

test "a move leaves until as it is, if the last payment is still in time" with scenarios {
  budget = """
    start 2027-03-08
    end 2027-03-17
    cash 100
    income Pay: 400, monthly on 15
    bill Car loan: 250, monthly on 11, movable 7 days, until 2027-04-30
    """
  expect_report(budget, "until_stays", [
    "Move Car loan from Thu 11 Mar to Tue 16 Mar. The lowest point rises by $250.00, to $100.00.",
    "To try it, remove 'movable', and change its dates to: every month from 2027-03-16",
  ])
}

test "a single move takes an until date along, even one that's years off" with scenarios {
  budget = """
    start 2027-03-08
    end 2027-03-17
    cash 100
    income Pay: 400, monthly on 15
    bill Car loan: 250, monthly on 11, movable 7 days, until 2029-06-11
    """
  expect_report(budget, "until_years_off", [
    "Move Car loan from Thu 11 Mar to Tue 16 Mar. The lowest point rises by $250.00, to $100.00.",
    "To try it, remove 'movable', and change its dates to: every month from 2027-03-16",
    "Change its 'until' to 2029-06-16.",
  ])
}

const sofa_budget = """
  start 2027-01-07
  cash 0
  income Pay: 500, monthly on 12
  bill Sofa: 150, monthly on 10, movable, until 2027-03-10

  """

test "a plan takes a bill's until date along" with scenarios {
  expect_plan(sofa_budget, "until_plan", [
    "Plan, up to Sat 13 Mar:",
    "Move Sofa from Sun 10 Jan to Wed 13 Jan. Change its 'until' to 2027-03-13.",
    "The lowest point rises from -$150.00 to $0.00.",
  ])
}

test "--save writes the new until date in place of the old" with scenarios {
  stdout = """
    start 2027-01-07
    cash 0
    income Pay: 500, monthly on 12
    bill Sofa: 150, every month from 2027-01-13, until 2027-03-13

    """
  with_tool(() => {
    expect run_command("- --plan --save -", input: sofa_budget) == CommandResult { stdout }
  })
}

test "a saved plan keeps a line that stops" with scenarios {
  budget = """
    start 2027-03-08
    end 2027-03-17
    cash 100
    income Pay: 400, monthly on 15
    bill Sofa: 80, monthly on 9, until 2027-03-09
    bill Car loan: 250, monthly on 11, movable 7 days

    """
  stdout = """
    start 2027-03-08
    end 2027-03-17
    cash 100
    income Pay: 400, monthly on 15
    bill Sofa: 80, monthly on 9, until 2027-03-09
    bill Car loan: 250, every month from 2027-03-16

    """
  with_tool(() => {
    expect run_command("- --plan --save -", input: budget) == CommandResult { stdout }
  })
}
