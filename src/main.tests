// These tests run the real main on a simulated machine.
import server/scenarios { CommandResult, read_file, read_file_bytes, run_command }

const small_budget = """
  start 2027-02-25
  end 2027-03-02
  cash 500
  income Pay: 1,000, monthly on 1..2
  bill Car: 400, monthly on 31, weekend before
  bill Gas: 80..120.01, monthly on 27..28, movable
  """

const small_report = """
  The month's low point, 25 Feb 2027 to 2 Mar 2027

  Lowest point: -$20.01 on Sat 27 Feb, in the worst case. You could run short by $20.01.

  Move Gas from Sat 27 Feb to Wed 3 Mar. Up to Wed 3 Mar, the lowest point rises by $120.01, to $100.00.
  To try it, remove 'movable', and change its dates to: every month from 2027-03-03..2027-03-04

  Safe to spend, on top of what's listed:
      $0.00 a day  Thu 25 Feb to Mon 1 Mar
    $459.98 a day  Tue 2 Mar

  Dips in the worst case:
    1.  Sat 27 Feb  -$20.01  after Car $400.00, Gas $120.01

  End of day    Worst  Expected       Best  Safe a day  Safe in all  In the worst case
  Thu 25 Feb  $500.00   $500.00    $500.00       $0.00        $0.00
  Fri 26 Feb  $100.00   $100.00    $100.00       $0.00        $0.00  Car -$400.00
  Sat 27 Feb  -$20.01    -$0.01    $100.00       $0.00        $0.00  Gas -$120.01
  Sun 28 Feb  -$20.01    -$0.01     $20.00       $0.00        $0.00
  Mon 1 Mar   -$20.01    -$0.01  $1,020.00       $0.00        $0.00
  Tue 2 Mar   $979.99   $999.99  $1,020.00     $459.98      $459.98  Pay +$1,000.00

  'Safe in all' is the most you can have spent by that day, in place of the daily amounts.

  """

fn with_tool(scene: fn()) {
  scenarios.run(main, autostart: false, files: [("budget.txt", small_budget)], scene)
}

test "it prints the report for a file or for standard input" with scenarios {
  with_tool(() => {
    expect run_command("budget.txt") == CommandResult { stdout: small_report }
    expect run_command("-", input: small_budget) == CommandResult { stdout: small_report }
  })
}

test "moving a bill that's marked paid starts with its next payment" with scenarios {
  budget = "start 2027-01-07\nend 2027-02-20\ncash 0\nincome Pay: 9, once on 2027-02-10\nbill Gas: 5, monthly on 6..8, paid, movable"
  with_tool(() => {
    expect run_command("-", input: budget).stdout.contains(
      "remove 'movable' and 'paid', and change its dates to: every month from 2027-02-11..2027-02-13\n"
    )
  })
}

test "--svg saves the chart, or prints it in place of the report" with scenarios {
  with_tool(() => {
    expect run_command("budget.txt --svg chart.svg") == CommandResult { stdout: small_report }
    printed = run_command("budget.txt --svg -").stdout
    expect printed.starts_with("<svg ") and read_file("chart.svg") == printed
  })
}

test "the chart never replaces the budget" with scenarios {
  with_tool(() => {
    expect run_command("budget.txt --svg ./budget.txt")
      == CommandResult { exit_code: 2, stderr: "lowpoint: the chart would overwrite the budget\n" }
    expect read_file("budget.txt") == small_budget
  })
}

test "the chart never replaces a budget that was read from standard input" with scenarios {
  with_tool(() => {
    expect run_command("- --svg budget.txt", input: small_budget)
      == CommandResult { exit_code: 2, stderr: "lowpoint: the chart would overwrite the budget\n" }
    expect read_file("budget.txt") == small_budget
  })
}

test "a chart that can't be saved exits with 3" with scenarios {
  with_tool(() => {
    expect run_command("budget.txt --svg missing/chart.svg").exit_code == 3
  })
}

test "a bad budget exits with 1, and one that can't be read with 2" with scenarios {
  with_tool(() => {
    expect run_command("-", input: "cash 1\ncash 2")
      == CommandResult { exit_code: 1, stderr: "lowpoint: line 2: 'cash' is given twice\n" }
    expect run_command("x")
      == CommandResult { exit_code: 2, stderr: "lowpoint: \"x\": no such file or folder\n" }
  })
}

// Changes one byte of a valid budget, or cuts it off there.
test "a damaged budget is either refused or reported on" (position: u16, new_byte: u8?) {
  var input = copy small_budget.bytes
  index = Int(position) % input.size
  if new_byte is some(byte) { input[index] = byte } else { input.truncate(index) }
  budget = budget_file.parse(input.utf8_lossy()) catch _ { return }

  // A damaged year can ask for centuries, which are left to test/run.sh.
  if budget.days() < 4000 {
    expect report.render(Outlook.of(budget)).contains("Lowest point")
  }
}

fn expect_report(budget: Str, stdout: Str) {
  with_tool(() => {
    expect run_command("-", input: budget) == CommandResult { stdout }
  })
}

test "a bill with last year's date gets a note" with scenarios {
  budget = """
    start 2027-01-07
    end 2027-01-10
    cash 1000
    bill Tax: 900, once on 2026-01-20
    """
  expect_report(budget, """
    The month's low point, 7 Jan 2027 to 10 Jan 2027

    Lowest point: $1,000.00 on Thu 7 Jan, in the worst case. Every bill in these dates is covered.
    Note: Tax was due by 20 Jan 2026, so it's taken to be in the cash already.

    No bill can move. Mark a bill 'movable' to see if a later date would help.

    Safe to spend, on top of what's listed:
      $250.00 a day  Thu 7 Jan to Sun 10 Jan

    End of day      Worst   Expected       Best  Safe a day  Safe in all  In the worst case
    Thu 7 Jan   $1,000.00  $1,000.00  $1,000.00     $250.00    $1,000.00
    Fri 8 Jan   $1,000.00  $1,000.00  $1,000.00     $250.00    $1,000.00
    Sat 9 Jan   $1,000.00  $1,000.00  $1,000.00     $250.00    $1,000.00
    Sun 10 Jan  $1,000.00  $1,000.00  $1,000.00     $250.00    $1,000.00

    'Safe in all' is the most you can have spent by that day, in place of the daily amounts.

    """)
}

test "a one-off is before the start by its last day, after its weekend rule" with scenarios {
  budget = """
    start 2027-01-10
    end 2027-01-12
    cash 500
    income Refund: 80, once on 2027-01-04..2027-01-06
    bill Vet: 120, once on 2027-01-09, weekend after
    bill Gift: 40, once on 2027-01-10, weekend before
    bill Gas: 30, once on 2027-01-08..2027-01-11
    """
  expect_report(budget, """
    The month's low point, 10 Jan 2027 to 12 Jan 2027

    Lowest point: $350.00 on Mon 11 Jan, in the worst case. Every bill in these dates is covered.
    Note: Gas may have been paid before the start, so the band covers both. Mark it 'paid' or 'unpaid'.
    Note: Refund was due by 6 Jan 2027, so it's taken to be in the cash already.
    Note: Gift was due by 8 Jan 2027, so it's taken to be in the cash already.

    No bill can move. Mark a bill 'movable' to see if a later date would help.

    Safe to spend, on top of what's listed:
      $116.66 a day  Sun 10 Jan to Tue 12 Jan

    Dips in the worst case:
      1.  Mon 11 Jan  $350.00  after Vet $120.00, Gas $30.00

    End of day    Worst  Expected     Best  Safe a day  Safe in all  In the worst case
    Sun 10 Jan  $470.00   $500.00  $500.00     $116.66      $350.00  Gas -$30.00
    Mon 11 Jan  $350.00   $380.00  $380.00     $116.66      $350.00  Vet -$120.00
    Tue 12 Jan  $350.00   $380.00  $380.00     $116.66      $350.00

    'Safe in all' is the most you can have spent by that day, in place of the daily amounts.

    """)
}

test "a yearly bill just past the five weeks gets a note" with scenarios {
  budget = """
    start 2027-01-07
    end 2027-01-10
    cash 1000
    bill Tax: 900..1000, every year from 2026-02-15..2026-02-20
    """
  expect_report(budget, """
    The month's low point, 7 Jan 2027 to 10 Jan 2027

    Lowest point: $1,000.00 on Thu 7 Jan, in the worst case. Every bill in these dates is covered.
    Note: What's safe to spend doesn't allow for Tax, $1,000.00 on 15 Feb 2027.

    No bill can move. Mark a bill 'movable' to see if a later date would help.

    Safe to spend, on top of what's listed:
      $250.00 a day  Thu 7 Jan to Sun 10 Jan

    End of day      Worst   Expected       Best  Safe a day  Safe in all  In the worst case
    Thu 7 Jan   $1,000.00  $1,000.00  $1,000.00     $250.00    $1,000.00
    Fri 8 Jan   $1,000.00  $1,000.00  $1,000.00     $250.00    $1,000.00
    Sat 9 Jan   $1,000.00  $1,000.00  $1,000.00     $250.00    $1,000.00
    Sun 10 Jan  $1,000.00  $1,000.00  $1,000.00     $250.00    $1,000.00

    'Safe in all' is the most you can have spent by that day, in place of the daily amounts.

    """)
}

test "only a bill's first payment after the chart can get a note" with scenarios {
  budget = """
    start 2027-01-07
    end 2027-01-10
    cash 1000
    bill Water: 90, every 3 months from 2027-01-08
    bill Dues: 100, once on 2027-02-14
    bill Permit: 50, once on 2027-02-14, weekend after
    income Bonus: 700, once on 2027-06-01
    bill Phone: 40, monthly on 9
    """
  expect_report(budget, """
    The month's low point, 7 Jan 2027 to 10 Jan 2027

    Lowest point: $870.00 on Sat 9 Jan, in the worst case. Every bill in these dates is covered.
    Note: After Sun 10 Jan, the worst case falls further, to $730.00 on Sun 14 Feb. What's safe to spend allows for that.
    Note: What's safe to spend doesn't allow for Water, $90.00 on 8 Apr 2027.
    Note: What's safe to spend doesn't allow for Permit, $50.00 on 15 Feb 2027.

    No bill can move. Mark a bill 'movable' to see if a later date would help.

    Safe to spend, on top of what's listed:
      $182.50 a day  Thu 7 Jan to Sun 10 Jan

    Dips in the worst case:
      1.  Sat 9 Jan  $870.00  after Water $90.00, Phone $40.00

    End of day      Worst   Expected       Best  Safe a day  Safe in all  In the worst case
    Thu 7 Jan   $1,000.00  $1,000.00  $1,000.00     $182.50      $730.00
    Fri 8 Jan     $910.00    $910.00    $910.00     $182.50      $730.00  Water -$90.00
    Sat 9 Jan     $870.00    $870.00    $870.00     $182.50      $730.00  Phone -$40.00
    Sun 10 Jan    $870.00    $870.00    $870.00     $182.50      $730.00

    'Safe in all' is the most you can have spent by that day, in place of the daily amounts.

    """)
}

test "a shortfall after the chart that's shallower than the chart's gets a note" with scenarios {
  budget = """
    start 2027-01-07
    end 2027-01-10
    cash 100
    bill Car: 600, once on 2027-01-08
    income Pay: 2000, once on 2027-01-09
    bill Rent: 1600, once on 2027-02-01
    """
  expect_report(budget, """
    The month's low point, 7 Jan 2027 to 10 Jan 2027

    Lowest point: -$500.00 on Fri 8 Jan, in the worst case. You could run short by $500.00.
    Note: Nothing is safe to spend, because after Sun 10 Jan the worst case is down to -$100.00 on Mon 1 Feb.

    No bill can move. Mark a bill 'movable' to see if a later date would help.

    Safe to spend, on top of what's listed:
      $0.00 a day  Thu 7 Jan to Sun 10 Jan

    Dips in the worst case:
      1.  Fri 8 Jan  -$500.00  after Car $600.00

    End of day      Worst   Expected       Best  Safe a day  Safe in all  In the worst case
    Thu 7 Jan     $100.00    $100.00    $100.00       $0.00        $0.00
    Fri 8 Jan    -$500.00   -$500.00   -$500.00       $0.00        $0.00  Car -$600.00
    Sat 9 Jan   $1,500.00  $1,500.00  $1,500.00       $0.00        $0.00  Pay +$2,000.00
    Sun 10 Jan  $1,500.00  $1,500.00  $1,500.00       $0.00        $0.00

    'Safe in all' is the most you can have spent by that day, in place of the daily amounts.

    """)
}

test "a balance that's just at the cushion gets a note, between the other two kinds"
    with scenarios {
  budget = """
    start 2027-01-07
    end 2027-01-10
    cash 50
    cushion 100
    bill Tax: 400, once on 2027-04-15
    income Pay: 1000, once on 2027-01-08
    bill Rent: 950, once on 2027-02-01
    bill Vet: 60, once on 2027-01-06
    """
  expect_report(budget, """
    The month's low point, 7 Jan 2027 to 10 Jan 2027

    Lowest point: $50.00 on Thu 7 Jan, in the worst case. That's $50.00 below your $100.00 cushion.
    Note: Vet was due by 6 Jan 2027, so it's taken to be in the cash already.
    Note: Nothing is safe to spend, because after Sun 10 Jan the worst case is down to $100.00 on Mon 1 Feb.
    Note: What's safe to spend doesn't allow for Tax, $400.00 on 15 Apr 2027.

    No bill can move. Mark a bill 'movable' to see if a later date would help.

    Safe to spend, on top of what's listed:
      $0.00 a day  Thu 7 Jan to Sun 10 Jan

    End of day      Worst   Expected       Best  Safe a day  Safe in all  In the worst case
    Thu 7 Jan      $50.00     $50.00     $50.00       $0.00        $0.00
    Fri 8 Jan   $1,050.00  $1,050.00  $1,050.00       $0.00        $0.00  Pay +$1,000.00
    Sat 9 Jan   $1,050.00  $1,050.00  $1,050.00       $0.00        $0.00
    Sun 10 Jan  $1,050.00  $1,050.00  $1,050.00       $0.00        $0.00

    'Safe in all' is the most you can have spent by that day, in place of the daily amounts.

    """)
}

test "a report keeps the whole of a name that the chart shortens" with scenarios {
  budget = """
    start 2027-03-01
    cash 2000
    income Ana: 900, monthly on 14
    income Sam: 1200, monthly on 15 and last
    bill COMMONWEALTH HOME WARRANTY COMPANY: 1250, monthly on 3
    bill Food: 150, weekly on sat
    """
  expect_report(budget, """
    The month's low point, 1 Mar 2027 to 31 Mar 2027

    Lowest point: $450.00 on Sat 13 Mar, in the worst case. Every bill in these dates is covered.

    No bill can move. Mark a bill 'movable' to see if a later date would help.

    Safe to spend, on top of what's listed:
      $34.61 a day  Mon 1 Mar to Sat 13 Mar
      $80.55 a day  Sun 14 Mar to Wed 31 Mar

    Dips in the worst case:
      1.  Sat 13 Mar    $450.00  after COMMONWEALTH HOME WARRANTY COMPANY $1,250.00, Food ×2 $300.00
      2.  Sat 27 Mar  $2,250.00  after Food ×2 $300.00

    End of day      Worst   Expected       Best  Safe a day  Safe in all  In the worst case
    Mon 1 Mar   $2,000.00  $2,000.00  $2,000.00      $34.61      $450.00
    Tue 2 Mar   $2,000.00  $2,000.00  $2,000.00      $34.61      $450.00
    Wed 3 Mar     $750.00    $750.00    $750.00      $34.61      $450.00  COMMONWEALTH HOME WARRANTY COMPANY -$1,250.00
    Thu 4 Mar     $750.00    $750.00    $750.00      $34.61      $450.00
    Fri 5 Mar     $750.00    $750.00    $750.00      $34.61      $450.00
    Sat 6 Mar     $600.00    $600.00    $600.00      $34.61      $450.00  Food -$150.00
    Sun 7 Mar     $600.00    $600.00    $600.00      $34.61      $450.00
    Mon 8 Mar     $600.00    $600.00    $600.00      $34.61      $450.00
    Tue 9 Mar     $600.00    $600.00    $600.00      $34.61      $450.00
    Wed 10 Mar    $600.00    $600.00    $600.00      $34.61      $450.00
    Thu 11 Mar    $600.00    $600.00    $600.00      $34.61      $450.00
    Fri 12 Mar    $600.00    $600.00    $600.00      $34.61      $450.00
    Sat 13 Mar    $450.00    $450.00    $450.00      $34.61      $450.00  Food -$150.00
    Sun 14 Mar  $1,350.00  $1,350.00  $1,350.00      $80.55    $1,350.00  Ana +$900.00
    Mon 15 Mar  $2,550.00  $2,550.00  $2,550.00      $80.55    $1,900.00  Sam +$1,200.00
    Tue 16 Mar  $2,550.00  $2,550.00  $2,550.00      $80.55    $1,900.00
    Wed 17 Mar  $2,550.00  $2,550.00  $2,550.00      $80.55    $1,900.00
    Thu 18 Mar  $2,550.00  $2,550.00  $2,550.00      $80.55    $1,900.00
    Fri 19 Mar  $2,550.00  $2,550.00  $2,550.00      $80.55    $1,900.00
    Sat 20 Mar  $2,400.00  $2,400.00  $2,400.00      $80.55    $1,900.00  Food -$150.00
    Sun 21 Mar  $2,400.00  $2,400.00  $2,400.00      $80.55    $1,900.00
    Mon 22 Mar  $2,400.00  $2,400.00  $2,400.00      $80.55    $1,900.00
    Tue 23 Mar  $2,400.00  $2,400.00  $2,400.00      $80.55    $1,900.00
    Wed 24 Mar  $2,400.00  $2,400.00  $2,400.00      $80.55    $1,900.00
    Thu 25 Mar  $2,400.00  $2,400.00  $2,400.00      $80.55    $1,900.00
    Fri 26 Mar  $2,400.00  $2,400.00  $2,400.00      $80.55    $1,900.00
    Sat 27 Mar  $2,250.00  $2,250.00  $2,250.00      $80.55    $1,900.00  Food -$150.00
    Sun 28 Mar  $2,250.00  $2,250.00  $2,250.00      $80.55    $1,900.00
    Mon 29 Mar  $2,250.00  $2,250.00  $2,250.00      $80.55    $1,900.00
    Tue 30 Mar  $2,250.00  $2,250.00  $2,250.00      $80.55    $1,900.00
    Wed 31 Mar  $3,450.00  $3,450.00  $3,450.00      $80.55    $1,900.00  Sam +$1,200.00

    'Safe in all' is the most you can have spent by that day, in place of the daily amounts.

    """)
}

test "a lowest point a cent below the cushion needs no note" with scenarios {
  budget = """
    start 2027-01-07
    end 2027-01-10
    cash 300
    cushion 100
    bill Car: 200.01, once on 2027-01-08
    income Pay: 500, once on 2027-01-10
    """
  expect_report(budget, """
    The month's low point, 7 Jan 2027 to 10 Jan 2027

    Lowest point: $99.99 on Fri 8 Jan, in the worst case. That's $0.01 below your $100.00 cushion.

    No bill can move. Mark a bill 'movable' to see if a later date would help.

    Safe to spend, on top of what's listed:
        $0.00 a day  Thu 7 Jan to Sat 9 Jan
      $499.99 a day  Sun 10 Jan

    Dips in the worst case:
      1.  Fri 8 Jan  $99.99  after Car $200.01

    End of day    Worst  Expected     Best  Safe a day  Safe in all  In the worst case
    Thu 7 Jan   $300.00   $300.00  $300.00       $0.00        $0.00
    Fri 8 Jan    $99.99    $99.99   $99.99       $0.00        $0.00  Car -$200.01
    Sat 9 Jan    $99.99    $99.99   $99.99       $0.00        $0.00
    Sun 10 Jan  $599.99   $599.99  $599.99     $499.99      $499.99  Pay +$500.00

    'Safe in all' is the most you can have spent by that day, in place of the daily amounts.

    """)
}

const okafors: Str = embed "../examples/okafors.txt"

fn expect_plan(budget: Str, stdout: Str) {
  with_tool(() => {
    expect run_command("- --plan", input: budget) == CommandResult { stdout }
  })
}

test "a plan moves three bills, and brings in what's still short" with scenarios {
  budget = okafors.replace("1,050.00", "650.00")
  expect_plan(budget, """
    The Okafors, 7 Jan 2027 to 6 Feb 2027, with the plan's dates

    Lowest point: -$59.18 on Tue 26 Jan, in the worst case. You could run short by $59.18.
    Note: What's safe to spend doesn't allow for Car loan, $342.18 on 16 Mar 2027.
    Note: What's safe to spend doesn't allow for Electric, $196.00 on 16 Mar 2027.

    Plan, up to Sat 13 Mar:
      Move Car loan from Mon 11 Jan to Sat 16 Jan.
      Move Electric from Tue 12 Jan to Sat 16 Jan.
      Move Phones from Tue 19 Jan to Sat 30 Jan.
      The lowest point rises from -$515.18 to -$59.18.
      Bring in $77.00 by Sat 9 Jan. You can pay it back on Fri 15 Jan.
      Bring in $159.18 by Mon 25 Jan. You can pay it back on Fri 29 Jan.

    Safe to spend, on top of what's listed:
       $0.00 a day  Thu 7 Jan to Thu 28 Jan
      $28.88 a day  Fri 29 Jan to Sat 6 Feb

    Dips in the worst case:
      1.  Tue 12 Jan   $23.00  after Daycare $410.00, Groceries $165.00, Fuel $52.00
      2.  Tue 26 Jan  -$59.18  after Daycare $410.00, Car loan $342.18, Groceries ×2 $330.00, Electric $196.00, Dentist $120.00, Fuel ×2 $104.00
      3.  Sat 6 Feb   $411.97  after Rent $1,525.00, Daycare $410.00, Groceries ×2 $330.00, Insurance $187.25, Phones $94.60, Fuel $52.00

    End of day      Worst   Expected       Best  Safe a day  Safe in all  In the worst case
    Thu 7 Jan     $650.00    $650.00    $650.00       $0.00        $0.00
    Fri 8 Jan     $240.00    $240.00    $240.00       $0.00        $0.00  Daycare -$410.00
    Sat 9 Jan      $75.00     $92.50    $240.00       $0.00        $0.00  Groceries -$165.00
    Sun 10 Jan     $75.00     $92.50    $110.00       $0.00        $0.00
    Mon 11 Jan     $75.00     $92.50    $110.00       $0.00        $0.00
    Tue 12 Jan     $23.00     $47.50     $72.00       $0.00        $0.00  Fuel -$52.00
    Wed 13 Jan     $23.00     $47.50     $72.00       $0.00        $0.00
    Thu 14 Jan     $23.00     $47.50     $72.00       $0.00        $0.00
    Fri 15 Jan  $1,443.00  $1,512.50  $1,582.00       $0.00        $0.00  Ana's pay +$1,420.00
    Sat 16 Jan  $1,082.00  $1,365.00  $1,582.00       $0.00        $0.00  Groceries -$165.00, Electric -$196.00
    Sun 17 Jan  $1,082.00  $1,208.00  $1,452.00       $0.00        $0.00
    Mon 18 Jan    $739.82    $865.82    $991.82       $0.00        $0.00  Car loan -$342.18
    Tue 19 Jan    $687.82    $820.82    $953.82       $0.00        $0.00  Fuel -$52.00
    Wed 20 Jan    $687.82    $820.82    $953.82       $0.00        $0.00
    Thu 21 Jan    $687.82    $820.82    $953.82       $0.00        $0.00
    Fri 22 Jan    $277.82    $410.82    $543.82       $0.00        $0.00  Daycare -$410.00
    Sat 23 Jan    $112.82    $263.32    $543.82       $0.00        $0.00  Groceries -$165.00
    Sun 24 Jan    $112.82    $263.32    $413.82       $0.00        $0.00
    Mon 25 Jan     -$7.18    $263.32    $413.82       $0.00        $0.00  Dentist -$120.00
    Tue 26 Jan    -$59.18    $128.32    $375.82       $0.00        $0.00  Fuel -$52.00
    Wed 27 Jan    -$59.18    $128.32    $315.82       $0.00        $0.00
    Thu 28 Jan    -$59.18    $128.32    $315.82       $0.00        $0.00
    Fri 29 Jan  $3,010.82  $3,243.32  $3,475.82      $28.88      $259.97  Ana's pay +$1,420.00, Sam's pay +$1,650.00
    Sat 30 Jan  $2,751.22  $3,001.22  $3,381.22      $28.88      $259.97  Groceries -$165.00, Phones -$94.60
    Sun 31 Jan  $2,563.97  $2,813.97  $3,063.97      $28.88      $259.97  Insurance -$187.25
    Mon 1 Feb   $1,038.97  $1,288.97  $1,538.97      $28.88      $259.97  Rent -$1,525.00
    Tue 2 Feb     $986.97  $1,243.97  $1,500.97      $28.88      $259.97  Fuel -$52.00
    Wed 3 Feb     $986.97  $1,243.97  $1,500.97      $28.88      $259.97
    Thu 4 Feb     $986.97  $1,243.97  $1,500.97      $28.88      $259.97
    Fri 5 Feb     $576.97    $833.97  $1,090.97      $28.88      $259.97  Daycare -$410.00
    Sat 6 Feb     $411.97    $686.47  $1,090.97      $28.88      $259.97  Groceries -$165.00

    'Safe in all' is the most you can have spent by that day, in place of the daily amounts.

    """)
}

test "a budget that just keeps its cushion needs no plan" with scenarios {
  budget = """
    start 2027-03-01
    end 2027-03-07
    cash 250
    cushion 100
    income Pay: 500, every 2 weeks from 2027-03-05
    bill Phone: 150, monthly on 3, movable
    """
  expect_plan(budget, """
    The month's low point, 1 Mar 2027 to 7 Mar 2027

    Lowest point: $100.00 on Wed 3 Mar, in the worst case. That's $0.00 above your $100.00 cushion.

    Plan, up to Sun 11 Apr:
      Nothing needs to change.

    Safe to spend, on top of what's listed:
        $0.00 a day  Mon 1 Mar to Thu 4 Mar
      $166.66 a day  Fri 5 Mar to Sun 7 Mar

    Dips in the worst case:
      1.  Wed 3 Mar  $100.00  after Phone $150.00

    End of day    Worst  Expected     Best  Safe a day  Safe in all  In the worst case
    Mon 1 Mar   $250.00   $250.00  $250.00       $0.00        $0.00
    Tue 2 Mar   $250.00   $250.00  $250.00       $0.00        $0.00
    Wed 3 Mar   $100.00   $100.00  $100.00       $0.00        $0.00  Phone -$150.00
    Thu 4 Mar   $100.00   $100.00  $100.00       $0.00        $0.00
    Fri 5 Mar   $600.00   $600.00  $600.00     $166.66      $500.00  Pay +$500.00
    Sat 6 Mar   $600.00   $600.00  $600.00     $166.66      $500.00
    Sun 7 Mar   $600.00   $600.00  $600.00     $166.66      $500.00

    'Safe in all' is the most you can have spent by that day, in place of the daily amounts.

    """)
}

test "a plan looks past the chart, and hides no bill by pushing it further" with scenarios {
  budget = """
    start 2027-03-01
    end 2027-03-07
    cash 300
    income Pay: 1,000, once on 2027-03-19
    bill Tax: 600, once on 2027-03-15, movable
    bill Roof: 800, once on 2027-04-08, movable
    """
  expect_plan(budget, """
    The month's low point, 1 Mar 2027 to 7 Mar 2027, with the plan's dates

    Lowest point: $300.00 on Mon 1 Mar, in the worst case. Every bill in these dates is covered.
    Note: After Sun 7 Mar, the worst case falls further, to -$100.00 on Thu 8 Apr. What's safe to spend allows for that.

    Plan, up to Sun 11 Apr:
      Move Tax from Mon 15 Mar to Sat 20 Mar.
      The lowest point rises from -$300.00 to -$100.00.
      Bring in $100.00 by Thu 8 Apr. You can't pay it all back by Sun 11 Apr.

    Safe to spend, on top of what's listed:
      $0.00 a day  Mon 1 Mar to Sun 7 Mar

    End of day    Worst  Expected     Best  Safe a day  Safe in all  In the worst case
    Mon 1 Mar   $300.00   $300.00  $300.00       $0.00        $0.00
    Tue 2 Mar   $300.00   $300.00  $300.00       $0.00        $0.00
    Wed 3 Mar   $300.00   $300.00  $300.00       $0.00        $0.00
    Thu 4 Mar   $300.00   $300.00  $300.00       $0.00        $0.00
    Fri 5 Mar   $300.00   $300.00  $300.00       $0.00        $0.00
    Sat 6 Mar   $300.00   $300.00  $300.00       $0.00        $0.00
    Sun 7 Mar   $300.00   $300.00  $300.00       $0.00        $0.00

    'Safe in all' is the most you can have spent by that day, in place of the daily amounts.

    """)
}

test "--plan takes 20 movable bills, and refuses 21" with scenarios {
  bills = List.filled_by(21, index => "bill B{index}: 1, once on 2030-01-01, movable\n")
  opening = "start 2027-01-07\ncash 0\nbill Fixed: 1, monthly on 9\n"
  with_tool(() => {
    expect run_command("- --plan", input: opening + bills[..20].join("")).exit_code == 0
    expect run_command("-", input: opening + bills.join("")).exit_code == 0
    expect run_command("- --plan", input: opening + bills.join("")) == CommandResult {
      exit_code: 1,
      stderr: "lowpoint: --plan takes at most 20 movable bills, but the budget has 21\n",
    }
  })
}

const twins = """
  start 2027-03-01
  end 2027-03-21
  cash 100
  income Pay: 500, every 2 weeks from 2027-03-05
  bill Phone: 150, monthly on 3, movable 5 days
  bill Loan: 500, monthly on 17, movable 5 days

  """

const twins_report = """
  The month's low point, 1 Mar 2027 to 21 Mar 2027, with the plan's dates

  Lowest point: $100.00 on Mon 1 Mar, in the worst case. Every bill in these dates is covered.

  Plan, up to Sun 25 Apr:
    Move Phone from Wed 3 Mar to Sat 6 Mar.
    Move Loan from Wed 17 Mar to Sat 20 Mar.
    The lowest point rises from -$50.00 to $100.00.

  Safe to spend, on top of what's listed:
    $21.42 a day  Mon 1 Mar to Sun 21 Mar

  Dips in the worst case:
    1.  Sat 6 Mar   $450.00  after Phone $150.00
    2.  Sat 20 Mar  $450.00  after Loan $500.00

  End of day    Worst  Expected     Best  Safe a day  Safe in all  In the worst case
  Mon 1 Mar   $100.00   $100.00  $100.00      $21.42      $100.00
  Tue 2 Mar   $100.00   $100.00  $100.00      $21.42      $100.00
  Wed 3 Mar   $100.00   $100.00  $100.00      $21.42      $100.00
  Thu 4 Mar   $100.00   $100.00  $100.00      $21.42      $100.00
  Fri 5 Mar   $600.00   $600.00  $600.00      $21.42      $450.00  Pay +$500.00
  Sat 6 Mar   $450.00   $450.00  $450.00      $21.42      $450.00  Phone -$150.00
  Sun 7 Mar   $450.00   $450.00  $450.00      $21.42      $450.00
  Mon 8 Mar   $450.00   $450.00  $450.00      $21.42      $450.00
  Tue 9 Mar   $450.00   $450.00  $450.00      $21.42      $450.00
  Wed 10 Mar  $450.00   $450.00  $450.00      $21.42      $450.00
  Thu 11 Mar  $450.00   $450.00  $450.00      $21.42      $450.00
  Fri 12 Mar  $450.00   $450.00  $450.00      $21.42      $450.00
  Sat 13 Mar  $450.00   $450.00  $450.00      $21.42      $450.00
  Sun 14 Mar  $450.00   $450.00  $450.00      $21.42      $450.00
  Mon 15 Mar  $450.00   $450.00  $450.00      $21.42      $450.00
  Tue 16 Mar  $450.00   $450.00  $450.00      $21.42      $450.00
  Wed 17 Mar  $450.00   $450.00  $450.00      $21.42      $450.00
  Thu 18 Mar  $450.00   $450.00  $450.00      $21.42      $450.00
  Fri 19 Mar  $950.00   $950.00  $950.00      $21.42      $450.00  Pay +$500.00
  Sat 20 Mar  $450.00   $450.00  $450.00      $21.42      $450.00  Loan -$500.00
  Sun 21 Mar  $450.00   $450.00  $450.00      $21.42      $450.00

  'Safe in all' is the most you can have spent by that day, in place of the daily amounts.

  """

fn with_twins(scene: fn()) {
  scenarios.run(main, autostart: false, files: [("twin.txt", twins), ("copy.txt", twins)], scene)
}

test "--save writes a budget that gives the plan's figures, and has nothing left to move"
    with scenarios {
  sections = twins_report.split_text("\n\n").list()
  again = twins_report
    .replace(", with the plan's dates", "")
    .replace(
      sections[2],
      "No bill can move. Mark a bill 'movable' to see if a later date would help.",
    )
  with_twins(() => {
    expect run_command("twin.txt --plan --save new.txt") == CommandResult { stdout: twins_report }
    expect run_command("new.txt") == CommandResult { stdout: again }
    expect read_file("twin.txt") == twins
  })
}

test "--save - prints the budget in place of the report" with scenarios {
  budget = """
    # Either move would keep the cushion, and the loan's does more.
    start    2027-03-02
    cash     270
    cushion  50

    income Pay: 900, monthly on 5
    bill Card: 120, once on 2027-04-04, movable
    bill Rent: 900, once on 2027-03-20
    bill Loan:  200, monthly on 1..3, paid, movable 10 days, weekend after

    """
  stdout = """
    # Either move would keep the cushion, and the loan's does more.
    start    2027-03-02
    cash     270
    cushion  50

    income Pay: 900, monthly on 5
    bill Card: 120, once on 2027-04-04, movable
    bill Rent: 900, once on 2027-03-20
    bill Loan:  200, every month from 2027-04-06..2027-04-08, weekend after

    """
  with_tool(() => {
    expect run_command("- --plan --save -", input: budget) == CommandResult { stdout }
  })
}

test "the chart and the budget can both be written, and either can be printed" with scenarios {
  with_twins(() => {
    expect run_command("twin.txt --plan --save a.txt --svg a.svg").stdout == twins_report
    expect run_command("twin.txt --plan --save - --svg b.svg").stdout == read_file("a.txt")
    expect run_command("twin.txt --plan --save b.txt --svg -").stdout == read_file("a.svg")
    expect read_file("b.txt") == read_file("a.txt") and read_file("b.svg") == read_file("a.svg")
  })
}

test "a --save that's refused exits with 2, and writes nothing" with scenarios {
  (arguments, message) = each(
    ("- --save -", "--save needs --plan (see --help)"),
    ("twin.txt --save new --svg other", "--save needs --plan (see --help)"),
    ("twin.txt --plan --save - --svg -", "--save and --svg name the same place"),
    ("twin.txt --plan --save new --svg ./new", "--save and --svg name the same place"),
    ("twin.txt --plan --save twin.txt", "--save would overwrite the budget"),
    ("twin.txt --plan --save copy.txt --svg new", "--save would overwrite the budget"),
    ("- --plan --save twin.txt --svg -", "--save would overwrite the budget"),
    ("twin.txt --plan --save new --svg twin.txt", "the chart would overwrite the budget"),
  )
  with_twins(() => {
    expect run_command(arguments, input: twins)
      == CommandResult { exit_code: 2, stderr: "lowpoint: {message}\n" }
    expect read_file("twin.txt") == twins and read_file("copy.txt") == twins
    expect read_file("new") is none and read_file("other") is none
  })
}

test "a plan with no moves can be saved over its budget, which stays the same" with scenarios {
  budget = "start 2027-01-07\r\ncash -5\r\nbill Gas: 1, monthly on 9, movable"
  scenarios.run(main, autostart: false, files: [("budget.txt", budget)], () => {
    expect run_command("budget.txt --plan --save budget.txt").exit_code == 0
    expect read_file("budget.txt") == budget
  })
}

test "a budget that can't be saved exits with 3, and prints nothing" with scenarios {
  with_twins(() => {
    outcome = run_command("twin.txt --plan --save missing/new.txt --svg -")
    expect outcome.exit_code == 3 and outcome.stdout == ""
  })
}

test "pay and bills stop at their until dates" with scenarios {
  budget = """
    start 2027-03-01
    end 2027-03-10
    cash 500
    income Temp job: 200, weekly on tuesday, until 2027-03-08
    bill Sofa: 150, weekly on wednesday, until 2027-03-10
    """
  expect_report(budget, """
    The month's low point, 1 Mar 2027 to 10 Mar 2027

    Lowest point: $400.00 on Wed 10 Mar, in the worst case. Every bill in these dates is covered.

    No bill can move. Mark a bill 'movable' to see if a later date would help.

    Safe to spend, on top of what's listed:
      $40.00 a day  Mon 1 Mar to Wed 10 Mar

    Dips in the worst case:
      1.  Wed 10 Mar  $400.00  after Sofa ×2 $300.00

    End of day    Worst  Expected     Best  Safe a day  Safe in all  In the worst case
    Mon 1 Mar   $500.00   $500.00  $500.00      $40.00      $400.00
    Tue 2 Mar   $700.00   $700.00  $700.00      $40.00      $400.00  Temp job +$200.00
    Wed 3 Mar   $550.00   $550.00  $550.00      $40.00      $400.00  Sofa -$150.00
    Thu 4 Mar   $550.00   $550.00  $550.00      $40.00      $400.00
    Fri 5 Mar   $550.00   $550.00  $550.00      $40.00      $400.00
    Sat 6 Mar   $550.00   $550.00  $550.00      $40.00      $400.00
    Sun 7 Mar   $550.00   $550.00  $550.00      $40.00      $400.00
    Mon 8 Mar   $550.00   $550.00  $550.00      $40.00      $400.00
    Tue 9 Mar   $550.00   $550.00  $550.00      $40.00      $400.00
    Wed 10 Mar  $400.00   $400.00  $400.00      $40.00      $400.00  Sofa -$150.00

    'Safe in all' is the most you can have spent by that day, in place of the daily amounts.

    """)
}

test "days joined by 'and' stop one by one, and a payment after until gets no note" with scenarios {
  budget = """
    start 2027-02-24
    end 2027-03-02
    cash 900
    bill Daycare: 400, monthly on 15 and 31, until 2027-02-28
    bill Water: 90, every 3 months from 2027-02-25, until 2027-05-24
    bill Tax: 60, every 3 months from 2027-02-26, until 2027-05-26
    """
  expect_report(budget, """
    The month's low point, 24 Feb 2027 to 2 Mar 2027

    Lowest point: $350.00 on Sun 28 Feb, in the worst case. Every bill in these dates is covered.
    Note: What's safe to spend doesn't allow for Tax, $60.00 on 26 May 2027.

    No bill can move. Mark a bill 'movable' to see if a later date would help.

    Safe to spend, on top of what's listed:
      $50.00 a day  Wed 24 Feb to Tue 2 Mar

    Dips in the worst case:
      1.  Sun 28 Feb  $350.00  after Daycare $400.00, Water $90.00, Tax $60.00

    End of day    Worst  Expected     Best  Safe a day  Safe in all  In the worst case
    Wed 24 Feb  $900.00   $900.00  $900.00      $50.00      $350.00
    Thu 25 Feb  $810.00   $810.00  $810.00      $50.00      $350.00  Water -$90.00
    Fri 26 Feb  $750.00   $750.00  $750.00      $50.00      $350.00  Tax -$60.00
    Sat 27 Feb  $750.00   $750.00  $750.00      $50.00      $350.00
    Sun 28 Feb  $350.00   $350.00  $350.00      $50.00      $350.00  Daycare -$400.00
    Mon 1 Mar   $350.00   $350.00  $350.00      $50.00      $350.00
    Tue 2 Mar   $350.00   $350.00  $350.00      $50.00      $350.00

    'Safe in all' is the most you can have spent by that day, in place of the daily amounts.

    """)
}

test "a bill that stops can move, if its last payment is still in time" with scenarios {
  budget = """
    start 2027-03-08
    end 2027-03-17
    cash 100
    income Pay: 400, monthly on 15
    bill Car loan: 250, monthly on 11, movable 7 days, until 2027-04-30
    """
  expect_report(budget, """
    The month's low point, 8 Mar 2027 to 17 Mar 2027

    Lowest point: -$150.00 on Thu 11 Mar, in the worst case. You could run short by $150.00.
    Note: Nothing is safe to spend, because after Wed 17 Mar the worst case is down to $0.00 on Sun 11 Apr.

    Move Car loan from Thu 11 Mar to Tue 16 Mar. The lowest point rises by $250.00, to $100.00.
    To try it, remove 'movable', and change its dates to: every month from 2027-03-16

    Safe to spend, on top of what's listed:
      $0.00 a day  Mon 8 Mar to Wed 17 Mar

    Dips in the worst case:
      1.  Thu 11 Mar  -$150.00  after Car loan $250.00

    End of day     Worst  Expected      Best  Safe a day  Safe in all  In the worst case
    Mon 8 Mar    $100.00   $100.00   $100.00       $0.00        $0.00
    Tue 9 Mar    $100.00   $100.00   $100.00       $0.00        $0.00
    Wed 10 Mar   $100.00   $100.00   $100.00       $0.00        $0.00
    Thu 11 Mar  -$150.00  -$150.00  -$150.00       $0.00        $0.00  Car loan -$250.00
    Fri 12 Mar  -$150.00  -$150.00  -$150.00       $0.00        $0.00
    Sat 13 Mar  -$150.00  -$150.00  -$150.00       $0.00        $0.00
    Sun 14 Mar  -$150.00  -$150.00  -$150.00       $0.00        $0.00
    Mon 15 Mar   $250.00   $250.00   $250.00       $0.00        $0.00  Pay +$400.00
    Tue 16 Mar   $250.00   $250.00   $250.00       $0.00        $0.00
    Wed 17 Mar   $250.00   $250.00   $250.00       $0.00        $0.00

    'Safe in all' is the most you can have spent by that day, in place of the daily amounts.

    """)
}

test "a saved plan keeps a line that stops" with scenarios {
  budget = """
    start 2027-03-08
    end 2027-03-17
    cash 100
    income Pay: 400, monthly on 15
    bill Sofa: 80, monthly on 9, until 2027-03-09
    bill Car loan: 250, monthly on 11, movable 7 days

    """
  stdout = """
    start 2027-03-08
    end 2027-03-17
    cash 100
    income Pay: 400, monthly on 15
    bill Sofa: 80, monthly on 9, until 2027-03-09
    bill Car loan: 250, every month from 2027-03-16

    """
  with_tool(() => {
    expect run_command("- --plan --save -", input: budget) == CommandResult { stdout }
  })
}

test "until on a one-off, or before the first date, exits with 1" with scenarios {
  (lines, message) = each(
    (
      "bill Vet: 75, once on 2027-03-02, until 2027-03-31",
      "line 3: only a payment that repeats can have 'until'",
    ),
    (
      "income Pay: 400, monthly on 15\nbill Loan: 75, every month from 2027-04-02, until 2027-04-01",
      "line 4: 'until 2027-04-01' is before the first date, 2027-04-02",
    ),
  )
  with_tool(() => {
    expect run_command("-", input: "start 2027-03-01\ncash 100\n{lines}\n")
      == CommandResult { exit_code: 1, stderr: "lowpoint: {message}\n" }
  })
}

test "a payment that's due in time keeps its range and its weekend rule" with scenarios {
  budget = """
    start 2027-03-01
    end 2027-03-09
    cash 1,000
    bill Loan: 300, monthly on 6, weekend after, until 2027-03-06
    bill Gym: 40, weekly on sunday, until 2027-03-05, weekend before
    bill Gas: 80..120, monthly on 2..4, UNTIL 2027-03-02
    """
  expect_report(budget, """
    The month's low point, 1 Mar 2027 to 9 Mar 2027

    Lowest point: $580.00 on Mon 8 Mar, in the worst case. Every bill in these dates is covered.
    Note: Gym has no payments left, since it only runs until 5 Mar 2027.

    No bill can move. Mark a bill 'movable' to see if a later date would help.

    Safe to spend, on top of what's listed:
      $64.44 a day  Mon 1 Mar to Tue 9 Mar

    Dips in the worst case:
      1.  Mon 8 Mar  $580.00  after Loan $300.00, Gas $120.00

    End of day      Worst   Expected       Best  Safe a day  Safe in all  In the worst case
    Mon 1 Mar   $1,000.00  $1,000.00  $1,000.00      $64.44      $580.00
    Tue 2 Mar     $880.00  $1,000.00  $1,000.00      $64.44      $580.00  Gas -$120.00
    Wed 3 Mar     $880.00    $900.00  $1,000.00      $64.44      $580.00
    Thu 4 Mar     $880.00    $900.00    $920.00      $64.44      $580.00
    Fri 5 Mar     $880.00    $900.00    $920.00      $64.44      $580.00
    Sat 6 Mar     $880.00    $900.00    $920.00      $64.44      $580.00
    Sun 7 Mar     $880.00    $900.00    $920.00      $64.44      $580.00
    Mon 8 Mar     $580.00    $600.00    $620.00      $64.44      $580.00  Loan -$300.00
    Tue 9 Mar     $580.00    $600.00    $620.00      $64.44      $580.00

    'Safe in all' is the most you can have spent by that day, in place of the daily amounts.

    """)
}

test "lines with no payments left get notes among the one-offs before the start" with scenarios {
  budget = """
    start 2027-03-08
    end 2027-03-12
    cash 300
    income Grant: 500, monthly on 1, until 2026-12-31
    bill Vet: 75, once on 2027-03-02
    bill Phone: 50, monthly on 5, until 2027-03-31
    bill Gas: 100, monthly on 6..10, until 2027-03-06
    """
  expect_report(budget, """
    The month's low point, 8 Mar 2027 to 12 Mar 2027

    Lowest point: $200.00 on Mon 8 Mar, in the worst case. Every bill in these dates is covered.
    Note: Gas may have been paid before the start, so the band covers both. Mark it 'paid' or 'unpaid'.
    Note: Grant has no payments left, since it only runs until 31 Dec 2026.
    Note: Vet was due by 2 Mar 2027, so it's taken to be in the cash already.
    Note: Phone has no payments left, since it only runs until 31 Mar 2027.

    No bill can move. Mark a bill 'movable' to see if a later date would help.

    Safe to spend, on top of what's listed:
      $40.00 a day  Mon 8 Mar to Fri 12 Mar

    Dips in the worst case:
      1.  Mon 8 Mar  $200.00  after Gas $100.00

    End of day    Worst  Expected     Best  Safe a day  Safe in all  In the worst case
    Mon 8 Mar   $200.00   $200.00  $300.00      $40.00      $200.00  Gas -$100.00
    Tue 9 Mar   $200.00   $200.00  $300.00      $40.00      $200.00
    Wed 10 Mar  $200.00   $200.00  $300.00      $40.00      $200.00
    Thu 11 Mar  $200.00   $200.00  $300.00      $40.00      $200.00
    Fri 12 Mar  $200.00   $200.00  $300.00      $40.00      $200.00

    'Safe in all' is the most you can have spent by that day, in place of the daily amounts.

    """)
}

const grant_budget = """
  start 2027-01-07
  cash 0
  income Grant: 2,700, once on 2027-01-15
  bill Rent: 900, monthly on 10, movable

  """

test "rent that a plan pushes past its last day gets a note" with scenarios {
  expect_plan(grant_budget, """
    The month's low point, 7 Jan 2027 to 6 Feb 2027, with the plan's dates

    Lowest point: $0.00 on Thu 7 Jan, in the worst case. Every bill in these dates is covered.
    Note: What's safe to spend doesn't allow for Rent, $900.00 on 16 Mar 2027.

    Plan, up to Sat 13 Mar:
      Move Rent from Sun 10 Jan to Sat 16 Jan.
      The lowest point rises from -$900.00 to $0.00.

    Safe to spend, on top of what's listed:
       $0.00 a day  Thu 7 Jan to Thu 14 Jan
      $39.13 a day  Fri 15 Jan to Sat 6 Feb

    Dips in the worst case:
      1.  Sat 16 Jan  $1,800.00  after Rent $900.00

    End of day      Worst   Expected       Best  Safe a day  Safe in all  In the worst case
    Thu 7 Jan       $0.00      $0.00      $0.00       $0.00        $0.00
    Fri 8 Jan       $0.00      $0.00      $0.00       $0.00        $0.00
    Sat 9 Jan       $0.00      $0.00      $0.00       $0.00        $0.00
    Sun 10 Jan      $0.00      $0.00      $0.00       $0.00        $0.00
    Mon 11 Jan      $0.00      $0.00      $0.00       $0.00        $0.00
    Tue 12 Jan      $0.00      $0.00      $0.00       $0.00        $0.00
    Wed 13 Jan      $0.00      $0.00      $0.00       $0.00        $0.00
    Thu 14 Jan      $0.00      $0.00      $0.00       $0.00        $0.00
    Fri 15 Jan  $2,700.00  $2,700.00  $2,700.00      $39.13      $900.00  Grant +$2,700.00
    Sat 16 Jan  $1,800.00  $1,800.00  $1,800.00      $39.13      $900.00  Rent -$900.00
    Sun 17 Jan  $1,800.00  $1,800.00  $1,800.00      $39.13      $900.00
    Mon 18 Jan  $1,800.00  $1,800.00  $1,800.00      $39.13      $900.00
    Tue 19 Jan  $1,800.00  $1,800.00  $1,800.00      $39.13      $900.00
    Wed 20 Jan  $1,800.00  $1,800.00  $1,800.00      $39.13      $900.00
    Thu 21 Jan  $1,800.00  $1,800.00  $1,800.00      $39.13      $900.00
    Fri 22 Jan  $1,800.00  $1,800.00  $1,800.00      $39.13      $900.00
    Sat 23 Jan  $1,800.00  $1,800.00  $1,800.00      $39.13      $900.00
    Sun 24 Jan  $1,800.00  $1,800.00  $1,800.00      $39.13      $900.00
    Mon 25 Jan  $1,800.00  $1,800.00  $1,800.00      $39.13      $900.00
    Tue 26 Jan  $1,800.00  $1,800.00  $1,800.00      $39.13      $900.00
    Wed 27 Jan  $1,800.00  $1,800.00  $1,800.00      $39.13      $900.00
    Thu 28 Jan  $1,800.00  $1,800.00  $1,800.00      $39.13      $900.00
    Fri 29 Jan  $1,800.00  $1,800.00  $1,800.00      $39.13      $900.00
    Sat 30 Jan  $1,800.00  $1,800.00  $1,800.00      $39.13      $900.00
    Sun 31 Jan  $1,800.00  $1,800.00  $1,800.00      $39.13      $900.00
    Mon 1 Feb   $1,800.00  $1,800.00  $1,800.00      $39.13      $900.00
    Tue 2 Feb   $1,800.00  $1,800.00  $1,800.00      $39.13      $900.00
    Wed 3 Feb   $1,800.00  $1,800.00  $1,800.00      $39.13      $900.00
    Thu 4 Feb   $1,800.00  $1,800.00  $1,800.00      $39.13      $900.00
    Fri 5 Feb   $1,800.00  $1,800.00  $1,800.00      $39.13      $900.00
    Sat 6 Feb   $1,800.00  $1,800.00  $1,800.00      $39.13      $900.00

    'Safe in all' is the most you can have spent by that day, in place of the daily amounts.

    """)
}

const grant_report = """
  The month's low point, 7 Jan 2027 to 6 Feb 2027

  Lowest point: -$900.00 on Sun 10 Jan, in the worst case. You could run short by $900.00.
  Note: Nothing is safe to spend, because after Sat 6 Feb the worst case is down to $0.00 on Wed 10 Mar.

  Move Rent from Sun 10 Jan to Sat 16 Jan. The lowest point rises by $900.00, to $0.00.
  To try it, remove 'movable', and change its dates to: every month from 2027-01-16

  Safe to spend, on top of what's listed:
    $0.00 a day  Thu 7 Jan to Sat 6 Feb

  Dips in the worst case:
    1.  Sun 10 Jan  -$900.00  after Rent $900.00

  End of day      Worst   Expected       Best  Safe a day  Safe in all  In the worst case
  Thu 7 Jan       $0.00      $0.00      $0.00       $0.00        $0.00
  Fri 8 Jan       $0.00      $0.00      $0.00       $0.00        $0.00
  Sat 9 Jan       $0.00      $0.00      $0.00       $0.00        $0.00
  Sun 10 Jan   -$900.00   -$900.00   -$900.00       $0.00        $0.00  Rent -$900.00
  Mon 11 Jan   -$900.00   -$900.00   -$900.00       $0.00        $0.00
  Tue 12 Jan   -$900.00   -$900.00   -$900.00       $0.00        $0.00
  Wed 13 Jan   -$900.00   -$900.00   -$900.00       $0.00        $0.00
  Thu 14 Jan   -$900.00   -$900.00   -$900.00       $0.00        $0.00
  Fri 15 Jan  $1,800.00  $1,800.00  $1,800.00       $0.00        $0.00  Grant +$2,700.00
  Sat 16 Jan  $1,800.00  $1,800.00  $1,800.00       $0.00        $0.00
  Sun 17 Jan  $1,800.00  $1,800.00  $1,800.00       $0.00        $0.00
  Mon 18 Jan  $1,800.00  $1,800.00  $1,800.00       $0.00        $0.00
  Tue 19 Jan  $1,800.00  $1,800.00  $1,800.00       $0.00        $0.00
  Wed 20 Jan  $1,800.00  $1,800.00  $1,800.00       $0.00        $0.00
  Thu 21 Jan  $1,800.00  $1,800.00  $1,800.00       $0.00        $0.00
  Fri 22 Jan  $1,800.00  $1,800.00  $1,800.00       $0.00        $0.00
  Sat 23 Jan  $1,800.00  $1,800.00  $1,800.00       $0.00        $0.00
  Sun 24 Jan  $1,800.00  $1,800.00  $1,800.00       $0.00        $0.00
  Mon 25 Jan  $1,800.00  $1,800.00  $1,800.00       $0.00        $0.00
  Tue 26 Jan  $1,800.00  $1,800.00  $1,800.00       $0.00        $0.00
  Wed 27 Jan  $1,800.00  $1,800.00  $1,800.00       $0.00        $0.00
  Thu 28 Jan  $1,800.00  $1,800.00  $1,800.00       $0.00        $0.00
  Fri 29 Jan  $1,800.00  $1,800.00  $1,800.00       $0.00        $0.00
  Sat 30 Jan  $1,800.00  $1,800.00  $1,800.00       $0.00        $0.00
  Sun 31 Jan  $1,800.00  $1,800.00  $1,800.00       $0.00        $0.00
  Mon 1 Feb   $1,800.00  $1,800.00  $1,800.00       $0.00        $0.00
  Tue 2 Feb   $1,800.00  $1,800.00  $1,800.00       $0.00        $0.00
  Wed 3 Feb   $1,800.00  $1,800.00  $1,800.00       $0.00        $0.00
  Thu 4 Feb   $1,800.00  $1,800.00  $1,800.00       $0.00        $0.00
  Fri 5 Feb   $1,800.00  $1,800.00  $1,800.00       $0.00        $0.00
  Sat 6 Feb   $1,800.00  $1,800.00  $1,800.00       $0.00        $0.00

  'Safe in all' is the most you can have spent by that day, in place of the daily amounts.

  """

const rent_budget = """
  start 2027-01-07
  cash 0
  income Pay: 900, monthly on 15
  bill Rent: 900, monthly on 10, movable

  """

test "the chart never replaces another budget" with scenarios {
  files = [("feb.txt", grant_budget), ("jan.txt", rent_budget)]
  scenarios.run(main, autostart: false, files: files.map(x => (x.0, x.1.bytes)), () => {
    expect run_command("--svg feb.txt jan.txt") == CommandResult {
      exit_code: 2,
      stderr: "lowpoint: the chart would overwrite a file that isn't a chart\n",
    }

    expect read_file("feb.txt") == grant_budget
    expect run_command("feb.txt") == CommandResult { stdout: grant_report }
  })
}

// The file is any bytes, and then the first part of a budget, of a chart or of something like one.
test "the chart only replaces an empty file or a chart, or else nothing is written" (
  lead: List<u8>?,
  size: u8?,
) with scenarios {
  set_time_limit(120s)
  rest = each(twins, grant_budget, "<svg></svg>", "<SVG>", "<?xml?><svg>", "# <svg>\n{twins}").bytes
  contents = concat([lead else [], rest.first_items(Int(size else 255))])
  scenarios.run(main, autostart: false, files: [("old", contents)], () => {
    outcome = run_command("- --plan --save new.txt --svg old", input: twins)
    if contents.is_empty() or contents.starts_with("<svg") {
      expect outcome == CommandResult { stdout: twins_report }
      expect read_file("old") == run_command("- --plan --svg -", input: twins).stdout
    } else {
      expect outcome.exit_code == 2 and outcome.stderr.contains("overwrite")
      expect read_file_bytes("old") == contents
      expect read_file("new.txt") is none and outcome.stdout == ""
    }
  })
}

test "the chart doesn't replace a file that it can't read" with scenarios {
  with_twins(() => {
    scenarios.main_host().run_function(() => file_details.chmod("copy.txt", 0o200))
    outcome = run_command("- --svg copy.txt", input: small_budget)
    expect outcome.exit_code == 2 and outcome.stderr.contains("overwrite")
  })
}

test "a plan moves the rent past its last day, if the pay that covers it comes first"
    with scenarios {
  expect_plan(rent_budget, """
    The month's low point, 7 Jan 2027 to 6 Feb 2027, with the plan's dates

    Lowest point: $0.00 on Thu 7 Jan, in the worst case. Every bill in these dates is covered.
    Note: Nothing is safe to spend, because after Sat 6 Feb the worst case is down to $0.00 on Sun 7 Feb.
    Note: What's safe to spend doesn't allow for Rent, $900.00 on 16 Mar 2027.

    Plan, up to Sat 13 Mar:
      Move Rent from Sun 10 Jan to Sat 16 Jan.
      The lowest point rises from -$900.00 to $0.00.

    Safe to spend, on top of what's listed:
      $0.00 a day  Thu 7 Jan to Sat 6 Feb

    Dips in the worst case:
      1.  Sat 16 Jan  $0.00  after Rent $900.00

    End of day    Worst  Expected     Best  Safe a day  Safe in all  In the worst case
    Thu 7 Jan     $0.00     $0.00    $0.00       $0.00        $0.00
    Fri 8 Jan     $0.00     $0.00    $0.00       $0.00        $0.00
    Sat 9 Jan     $0.00     $0.00    $0.00       $0.00        $0.00
    Sun 10 Jan    $0.00     $0.00    $0.00       $0.00        $0.00
    Mon 11 Jan    $0.00     $0.00    $0.00       $0.00        $0.00
    Tue 12 Jan    $0.00     $0.00    $0.00       $0.00        $0.00
    Wed 13 Jan    $0.00     $0.00    $0.00       $0.00        $0.00
    Thu 14 Jan    $0.00     $0.00    $0.00       $0.00        $0.00
    Fri 15 Jan  $900.00   $900.00  $900.00       $0.00        $0.00  Pay +$900.00
    Sat 16 Jan    $0.00     $0.00    $0.00       $0.00        $0.00  Rent -$900.00
    Sun 17 Jan    $0.00     $0.00    $0.00       $0.00        $0.00
    Mon 18 Jan    $0.00     $0.00    $0.00       $0.00        $0.00
    Tue 19 Jan    $0.00     $0.00    $0.00       $0.00        $0.00
    Wed 20 Jan    $0.00     $0.00    $0.00       $0.00        $0.00
    Thu 21 Jan    $0.00     $0.00    $0.00       $0.00        $0.00
    Fri 22 Jan    $0.00     $0.00    $0.00       $0.00        $0.00
    Sat 23 Jan    $0.00     $0.00    $0.00       $0.00        $0.00
    Sun 24 Jan    $0.00     $0.00    $0.00       $0.00        $0.00
    Mon 25 Jan    $0.00     $0.00    $0.00       $0.00        $0.00
    Tue 26 Jan    $0.00     $0.00    $0.00       $0.00        $0.00
    Wed 27 Jan    $0.00     $0.00    $0.00       $0.00        $0.00
    Thu 28 Jan    $0.00     $0.00    $0.00       $0.00        $0.00
    Fri 29 Jan    $0.00     $0.00    $0.00       $0.00        $0.00
    Sat 30 Jan    $0.00     $0.00    $0.00       $0.00        $0.00
    Sun 31 Jan    $0.00     $0.00    $0.00       $0.00        $0.00
    Mon 1 Feb     $0.00     $0.00    $0.00       $0.00        $0.00
    Tue 2 Feb     $0.00     $0.00    $0.00       $0.00        $0.00
    Wed 3 Feb     $0.00     $0.00    $0.00       $0.00        $0.00
    Thu 4 Feb     $0.00     $0.00    $0.00       $0.00        $0.00
    Fri 5 Feb     $0.00     $0.00    $0.00       $0.00        $0.00
    Sat 6 Feb     $0.00     $0.00    $0.00       $0.00        $0.00

    'Safe in all' is the most you can have spent by that day, in place of the daily amounts.

    """)
}

test "pay that could be a cent short doesn't cover a pushed payment" with scenarios {
  budget = """
    start 2027-01-07
    end 2027-01-20
    cash 0
    income Pay: 899.99..950, once on 2027-02-26
    bill Tax: 900, once on 2027-02-22, movable
    """
  expect_plan(budget, """
    The month's low point, 7 Jan 2027 to 20 Jan 2027

    Lowest point: $0.00 on Thu 7 Jan, in the worst case. Every bill in these dates is covered.
    Note: After Wed 20 Jan, the worst case falls further, to -$900.00 on Mon 22 Feb. What's safe to spend allows for that.

    Plan, up to Wed 24 Feb:
      Bring in $900.00 by Mon 22 Feb. You can't pay it all back by Wed 24 Feb.

    Safe to spend, on top of what's listed:
      $0.00 a day  Thu 7 Jan to Wed 20 Jan

    End of day  Worst  Expected   Best  Safe a day  Safe in all  In the worst case
    Thu 7 Jan   $0.00     $0.00  $0.00       $0.00        $0.00
    Fri 8 Jan   $0.00     $0.00  $0.00       $0.00        $0.00
    Sat 9 Jan   $0.00     $0.00  $0.00       $0.00        $0.00
    Sun 10 Jan  $0.00     $0.00  $0.00       $0.00        $0.00
    Mon 11 Jan  $0.00     $0.00  $0.00       $0.00        $0.00
    Tue 12 Jan  $0.00     $0.00  $0.00       $0.00        $0.00
    Wed 13 Jan  $0.00     $0.00  $0.00       $0.00        $0.00
    Thu 14 Jan  $0.00     $0.00  $0.00       $0.00        $0.00
    Fri 15 Jan  $0.00     $0.00  $0.00       $0.00        $0.00
    Sat 16 Jan  $0.00     $0.00  $0.00       $0.00        $0.00
    Sun 17 Jan  $0.00     $0.00  $0.00       $0.00        $0.00
    Mon 18 Jan  $0.00     $0.00  $0.00       $0.00        $0.00
    Tue 19 Jan  $0.00     $0.00  $0.00       $0.00        $0.00
    Wed 20 Jan  $0.00     $0.00  $0.00       $0.00        $0.00

    'Safe in all' is the most you can have spent by that day, in place of the daily amounts.

    """)
}

test "the advice says to remove 'movable', so that the tax is only put off once" with scenarios {
  opening = "start 2027-01-07\ncash 0\nincome Pay: 200, weekly on friday\nbill Tax: 900, once on"
  with_tool(() => {
    expect run_command("-", input: "{opening} 2027-01-08, movable 10 days").stdout
      .contains("\nTo try it, remove 'movable', and change its dates to: once on 2027-01-16\n\n")
    expect run_command("-", input: "{opening} 2027-01-16").stdout.contains("\nNo bill can move.")
  })
}

const sofa_budget = """
  start 2027-01-07
  cash 0
  income Pay: 500, monthly on 12
  bill Sofa: 150, monthly on 10, movable, until 2027-03-10

  """

test "a plan takes a bill's until date along" with scenarios {
  expect_plan(sofa_budget, """
    The month's low point, 7 Jan 2027 to 6 Feb 2027, with the plan's dates

    Lowest point: $0.00 on Thu 7 Jan, in the worst case. Every bill in these dates is covered.

    Plan, up to Sat 13 Mar:
      Move Sofa from Sun 10 Jan to Wed 13 Jan. Change its 'until' to 2027-03-13.
      The lowest point rises from -$150.00 to $0.00.

    Safe to spend, on top of what's listed:
       $0.00 a day  Thu 7 Jan to Mon 11 Jan
      $13.46 a day  Tue 12 Jan to Sat 6 Feb

    Dips in the worst case:
      1.  Wed 13 Jan  $350.00  after Sofa $150.00

    End of day    Worst  Expected     Best  Safe a day  Safe in all  In the worst case
    Thu 7 Jan     $0.00     $0.00    $0.00       $0.00        $0.00
    Fri 8 Jan     $0.00     $0.00    $0.00       $0.00        $0.00
    Sat 9 Jan     $0.00     $0.00    $0.00       $0.00        $0.00
    Sun 10 Jan    $0.00     $0.00    $0.00       $0.00        $0.00
    Mon 11 Jan    $0.00     $0.00    $0.00       $0.00        $0.00
    Tue 12 Jan  $500.00   $500.00  $500.00      $13.46      $350.00  Pay +$500.00
    Wed 13 Jan  $350.00   $350.00  $350.00      $13.46      $350.00  Sofa -$150.00
    Thu 14 Jan  $350.00   $350.00  $350.00      $13.46      $350.00
    Fri 15 Jan  $350.00   $350.00  $350.00      $13.46      $350.00
    Sat 16 Jan  $350.00   $350.00  $350.00      $13.46      $350.00
    Sun 17 Jan  $350.00   $350.00  $350.00      $13.46      $350.00
    Mon 18 Jan  $350.00   $350.00  $350.00      $13.46      $350.00
    Tue 19 Jan  $350.00   $350.00  $350.00      $13.46      $350.00
    Wed 20 Jan  $350.00   $350.00  $350.00      $13.46      $350.00
    Thu 21 Jan  $350.00   $350.00  $350.00      $13.46      $350.00
    Fri 22 Jan  $350.00   $350.00  $350.00      $13.46      $350.00
    Sat 23 Jan  $350.00   $350.00  $350.00      $13.46      $350.00
    Sun 24 Jan  $350.00   $350.00  $350.00      $13.46      $350.00
    Mon 25 Jan  $350.00   $350.00  $350.00      $13.46      $350.00
    Tue 26 Jan  $350.00   $350.00  $350.00      $13.46      $350.00
    Wed 27 Jan  $350.00   $350.00  $350.00      $13.46      $350.00
    Thu 28 Jan  $350.00   $350.00  $350.00      $13.46      $350.00
    Fri 29 Jan  $350.00   $350.00  $350.00      $13.46      $350.00
    Sat 30 Jan  $350.00   $350.00  $350.00      $13.46      $350.00
    Sun 31 Jan  $350.00   $350.00  $350.00      $13.46      $350.00
    Mon 1 Feb   $350.00   $350.00  $350.00      $13.46      $350.00
    Tue 2 Feb   $350.00   $350.00  $350.00      $13.46      $350.00
    Wed 3 Feb   $350.00   $350.00  $350.00      $13.46      $350.00
    Thu 4 Feb   $350.00   $350.00  $350.00      $13.46      $350.00
    Fri 5 Feb   $350.00   $350.00  $350.00      $13.46      $350.00
    Sat 6 Feb   $350.00   $350.00  $350.00      $13.46      $350.00

    'Safe in all' is the most you can have spent by that day, in place of the daily amounts.

    """)
}

test "--save writes the new until date in place of the old" with scenarios {
  stdout = """
    start 2027-01-07
    cash 0
    income Pay: 500, monthly on 12
    bill Sofa: 150, every month from 2027-01-13, until 2027-03-13

    """
  with_tool(() => {
    expect run_command("- --plan --save -", input: sofa_budget) == CommandResult { stdout }
  })
}

test "a single move takes an until date along, even one that's years off" with scenarios {
  budget = """
    start 2027-03-08
    end 2027-03-17
    cash 100
    income Pay: 400, monthly on 15
    bill Car loan: 250, monthly on 11, movable 7 days, until 2029-06-11
    """
  expect_report(budget, """
    The month's low point, 8 Mar 2027 to 17 Mar 2027

    Lowest point: -$150.00 on Thu 11 Mar, in the worst case. You could run short by $150.00.
    Note: Nothing is safe to spend, because after Wed 17 Mar the worst case is down to $0.00 on Sun 11 Apr.

    Move Car loan from Thu 11 Mar to Tue 16 Mar. The lowest point rises by $250.00, to $100.00.
    To try it, remove 'movable', and change its dates to: every month from 2027-03-16
    Change its 'until' to 2029-06-16.

    Safe to spend, on top of what's listed:
      $0.00 a day  Mon 8 Mar to Wed 17 Mar

    Dips in the worst case:
      1.  Thu 11 Mar  -$150.00  after Car loan $250.00

    End of day     Worst  Expected      Best  Safe a day  Safe in all  In the worst case
    Mon 8 Mar    $100.00   $100.00   $100.00       $0.00        $0.00
    Tue 9 Mar    $100.00   $100.00   $100.00       $0.00        $0.00
    Wed 10 Mar   $100.00   $100.00   $100.00       $0.00        $0.00
    Thu 11 Mar  -$150.00  -$150.00  -$150.00       $0.00        $0.00  Car loan -$250.00
    Fri 12 Mar  -$150.00  -$150.00  -$150.00       $0.00        $0.00
    Sat 13 Mar  -$150.00  -$150.00  -$150.00       $0.00        $0.00
    Sun 14 Mar  -$150.00  -$150.00  -$150.00       $0.00        $0.00
    Mon 15 Mar   $250.00   $250.00   $250.00       $0.00        $0.00  Pay +$400.00
    Tue 16 Mar   $250.00   $250.00   $250.00       $0.00        $0.00
    Wed 17 Mar   $250.00   $250.00   $250.00       $0.00        $0.00

    'Safe in all' is the most you can have spent by that day, in place of the daily amounts.

    """)
}
