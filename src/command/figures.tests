// The figures in a report.
import server/scenarios
import ../main { expect_report }

test "a lowest point a cent below the cushion needs no note" with scenarios {
  budget = """
    start 2027-01-07
    end 2027-01-10
    cash 300
    cushion 100
    bill Car: 200.01, once on 2027-01-08
    income Pay: 500, once on 2027-01-10
    """
  expect_report(budget, "cent_below_cushion", [
    "Lowest point: $99.99 on Fri 8 Jan, in the worst case. That's $0.01 below your $100.00 cushion.",
  ])
}

test "a report keeps the whole of a name that the chart shortens" with scenarios {
  budget = """
    start 2027-03-01
    cash 2000
    income Ana: 900, monthly on 14
    income Sam: 1200, monthly on 15 and last
    bill COMMONWEALTH HOME WARRANTY COMPANY: 1250, monthly on 3
    bill Food: 150, weekly on sat
    """
  expect_report(budget, "long_name", [
    "1.  Sat 13 Mar    $450.00  after COMMONWEALTH HOME WARRANTY COMPANY $1,250.00, Food ×2 $300.00",
  ])
}
