// The notes on what a report leaves out, from before the start to past the five weeks.
import server/scenarios
import ../main { expect_report }

test "a bill with last year's date gets a note" with scenarios {
  budget = """
    start 2027-01-07
    end 2027-01-10
    cash 1000
    bill Tax: 900, once on 2026-01-20
    """
  expect_report(budget, "last_years_bill", [
    "Note: Tax was due by 20 Jan 2026, so it's taken to be in the cash already.",
  ])
}

test "a one-off is before the start by its last day, after its weekend rule" with scenarios {
  budget = """
    start 2027-01-10
    end 2027-01-12
    cash 500
    income Refund: 80, once on 2027-01-04..2027-01-06
    bill Vet: 120, once on 2027-01-09, weekend after
    bill Gift: 40, once on 2027-01-10, weekend before
    bill Gas: 30, once on 2027-01-08..2027-01-11
    """
  expect_report(budget, "one_offs_before_start", [
    "Note: Gas may have been paid before the start, so the band covers both. Mark it 'paid' or 'unpaid'.",
    "Note: Refund was due by 6 Jan 2027, so it's taken to be in the cash already.",
    "Note: Gift was due by 8 Jan 2027, so it's taken to be in the cash already.",
  ])
}

test "a shortfall after the chart that's shallower than the chart's gets a note" with scenarios {
  budget = """
    start 2027-01-07
    end 2027-01-10
    cash 100
    bill Car: 600, once on 2027-01-08
    income Pay: 2000, once on 2027-01-09
    bill Rent: 1600, once on 2027-02-01
    """
  expect_report(budget, "shallower_shortfall", [
    "Note: Nothing is safe to spend, because after Sun 10 Jan the worst case is down to -$100.00 on Mon 1 Feb.",
  ])
}

test "a balance that's just at the cushion gets a note, between the other two kinds"
    with scenarios {
  budget = """
    start 2027-01-07
    end 2027-01-10
    cash 50
    cushion 100
    bill Tax: 400, once on 2027-04-15
    income Pay: 1000, once on 2027-01-08
    bill Rent: 950, once on 2027-02-01
    bill Vet: 60, once on 2027-01-06
    """
  expect_report(budget, "at_the_cushion", [
    "Note: Vet was due by 6 Jan 2027, so it's taken to be in the cash already.",
    "Note: Nothing is safe to spend, because after Sun 10 Jan the worst case is down to $100.00 on Mon 1 Feb.",
    "Note: What's safe to spend doesn't allow for Tax, $400.00 on 15 Apr 2027.",
  ])
}

test "a yearly bill just past the five weeks gets a note" with scenarios {
  budget = """
    start 2027-01-07
    end 2027-01-10
    cash 1000
    bill Tax: 900..1000, every year from 2026-02-15..2026-02-20
    """
  expect_report(budget, "yearly_bill", [
    "Note: What's safe to spend doesn't allow for Tax, $1,000.00 on 15 Feb 2027.",
  ])
}

test "a bill gets a note if its first payment after the chart is past the five weeks"
    with scenarios {
  budget = """
    start 2027-01-07
    end 2027-01-10
    cash 1000
    bill Water: 90, every 3 months from 2027-01-08
    bill Dues: 100, once on 2027-02-14
    bill Permit: 50, once on 2027-02-14, weekend after
    income Bonus: 700, once on 2027-06-01
    bill Phone: 40, monthly on 9
    """
  expect_report(budget, "first_payment_after_chart", [
    "Note: After Sun 10 Jan, the worst case falls further, to $730.00 on Sun 14 Feb. What's safe to spend allows for that.",
    "Note: What's safe to spend doesn't allow for Water, $90.00 on 8 Apr 2027.",
    "Note: What's safe to spend doesn't allow for Permit, $50.00 on 15 Feb 2027.",
  ])
}
