// What --plan moves, brings in and pushes past its last day.
import server/scenarios { CommandResult, run_command }
import ../main { expect_plan, with_tool }
import ./budgets { grant_budget, rent_budget }

const okafors: Str = embed "../../examples/okafors.txt"

test "a plan moves three bills, and brings in what's still short" with scenarios {
  budget = okafors.replace("1,050.00", "650.00")
  expect_plan(budget, "three_moves_plan", [
    "Plan, up to Sat 13 Mar:",
    "Move Car loan from Mon 11 Jan to Sat 16 Jan.",
    "Move Electric from Tue 12 Jan to Sat 16 Jan.",
    "Move Phones from Tue 19 Jan to Sat 30 Jan.",
    "The lowest point rises from -$515.18 to -$59.18.",
    "Bring in $77.00 by Sat 9 Jan. You can pay it back on Fri 15 Jan.",
    "Bring in $159.18 by Mon 25 Jan. You can pay it back on Fri 29 Jan.",
  ])
}

test "a budget that just keeps its cushion needs no plan" with scenarios {
  budget = """
    start 2027-03-01
    end 2027-03-07
    cash 250
    cushion 100
    income Pay: 500, every 2 weeks from 2027-03-05
    bill Phone: 150, monthly on 3, movable
    """
  expect_plan(budget, "no_plan_needed", [
    "Lowest point: $100.00 on Wed 3 Mar, in the worst case. That's $0.00 above your $100.00 cushion.",
    "Plan, up to Sun 11 Apr:",
    "Nothing needs to change.",
  ])
}

const too_many = CommandResult {
  exit_code: 1,
  stderr: "lowpoint: --plan takes at most 20 movable bills, but the budget has 21\n",
}

test "--plan takes 20 movable bills, and refuses 21" with scenarios {
  bills = List.filled_by(21, index => "bill B{index}: 1, once on 2030-01-01, movable\n")
  opening = "start 2027-01-07\ncash 0\nbill Fixed: 1, monthly on 9\n"
  with_tool(() => {
    expect run_command("- --plan", input: opening + bills[..20].join("")).exit_code == 0
    expect run_command("-", input: opening + bills.join("")).exit_code == 0
    expect run_command("- --plan", input: opening + bills.join("")) == too_many
  })
}

test "21 movable bills are refused when they're all due on the plan's days too" with scenarios {
  bills = List.filled_by(21, index => "bill B{index + 1}: 10, monthly on {index + 1}, movable\n")
  with_tool(() => {
    expect run_command("- --plan", input: "start 2027-01-07\ncash 0\n{bills.join("")}") == too_many
  })
}

test "a plan looks past the chart, and hides no bill by pushing it further" with scenarios {
  budget = """
    start 2027-03-01
    end 2027-03-07
    cash 300
    income Pay: 1,000, once on 2027-03-19
    bill Tax: 600, once on 2027-03-15, movable
    bill Roof: 800, once on 2027-04-08, movable
    """
  expect_plan(budget, "plan_past_chart", [
    "Plan, up to Sun 11 Apr:",
    "Move Tax from Mon 15 Mar to Sat 20 Mar.",
    "The lowest point rises from -$300.00 to -$100.00.",
    "Bring in $100.00 by Thu 8 Apr. You can't pay it all back by Sun 11 Apr.",
  ])
}

test "rent that a plan pushes past its last day gets a note" with scenarios {
  expect_plan(grant_budget, "grant_plan", [
    "Note: What's safe to spend doesn't allow for Rent, $900.00 on 16 Mar 2027.",
    "Plan, up to Sat 13 Mar:",
    "Move Rent from Sun 10 Jan to Sat 16 Jan.",
  ])
}

test "a plan moves the rent past its last day, if the pay that covers it comes first"
    with scenarios {
  expect_plan(rent_budget, "rent_plan", [
    "Note: What's safe to spend doesn't allow for Rent, $900.00 on 16 Mar 2027.",
    "Plan, up to Sat 13 Mar:",
    "Move Rent from Sun 10 Jan to Sat 16 Jan.",
    "The lowest point rises from -$900.00 to $0.00.",
  ])
}

test "pay that could be a cent short doesn't cover a pushed payment" with scenarios {
  budget = """
    start 2027-01-07
    end 2027-01-20
    cash 0
    income Pay: 899.99..950, once on 2027-02-26
    bill Tax: 900, once on 2027-02-22, movable
    """
  expect_plan(budget, "cent_short_plan", [
    "Plan, up to Wed 24 Feb:",
    "Bring in $900.00 by Mon 22 Feb. You can't pay it all back by Wed 24 Feb.",
  ])
}

test "one payday covers two pushed bills, each judged alone, and both get notes" with scenarios {
  budget = """
    start 2027-02-01
    end 2027-02-06
    cash 0
    income Pay: 600, once on 2027-03-14
    bill Tax: 600, once on 2027-03-10, movable
    bill Vet: 600, once on 2027-03-11, movable
    """
  expect_plan(budget, "two_pushed_plan", [
    "Note: What's safe to spend doesn't allow for Tax, $600.00 on 14 Mar 2027.",
    "Note: What's safe to spend doesn't allow for Vet, $600.00 on 14 Mar 2027.",
    "Plan, up to Sat 13 Mar:",
    "Move Tax from Wed 10 Mar to Sun 14 Mar.",
    "Move Vet from Thu 11 Mar to Sun 14 Mar.",
  ])
}
