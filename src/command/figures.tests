// The figures in a report.
import server/scenarios
import ../main { expect_report }

test "a lowest point a cent below the cushion needs no note" with scenarios {
  budget = """
    start 2027-01-07
    end 2027-01-10
    cash 300
    cushion 100
    bill Car: 200.01, once on 2027-01-08
    income Pay: 500, once on 2027-01-10
    """
  expect_report(budget, "cent_below_cushion", [
    "Lowest point: $99.99 on Fri 8 Jan, in the worst case. That's $0.01 below your $100.00 cushion.",
  ])
}

test "a report keeps the whole of a name that the chart shortens" with scenarios {
  budget = """
    start 2027-03-01
    cash 2000
    income Ana: 900, monthly on 14
    income Sam: 1200, monthly on 15 and last
    bill COMMONWEALTH HOME WARRANTY COMPANY: 1250, monthly on 3
    bill Food: 150, weekly on sat
    """
  expect_report(budget, "long_name", [
    "1.  Sat 13 Mar    $450.00  after COMMONWEALTH HOME WARRANTY COMPANY $1,250.00, Food ×2 $300.00",
  ])
}

test "a report has the budget's title and currency, and each payment's nearest weekday"
    with scenarios {
  budget = """
    title The Lees
    currency £
    start 2027-01-07
    end 2027-01-13
    cash -20.50
    income Wages: 400, monthly on 9, weekend nearest
    bill Phone: 30, once on 2027-01-10, weekend nearest
    bill Bus: 5..6.01, weekly on tue and thu
    """
  expect_report(budget, "the_lees", [
    "The Lees, 7 Jan 2027 to 13 Jan 2027",
    "Lowest point: -£26.51 on Thu 7 Jan, in the worst case. You could run short by £26.51.",
    "Fri 8 Jan   £373.49   £373.99  £374.50      £49.23      £295.41  Wages +£400.00",
    "Mon 11 Jan  £343.49   £343.99  £344.50      £49.23      £295.41  Phone -£30.00",
  ])
}

test "a bill that's due on the 31st is paid on a leap day" with scenarios {
  budget = """
    start 2028-02-26
    end 2028-03-02
    cash 700
    income Pay: 1,000, monthly on 1
    bill Rent: 650, monthly on 31
    bill Gym: 30, monthly on 2, movable
    """
  expect_report(budget, "leap_day", [
    "Tue 29 Feb     $50.00     $50.00     $50.00      $12.50       $50.00  Rent -$650.00",
  ])
}
