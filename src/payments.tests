import ./samples { budget_of, date }

// Returns the worst, expected and best case of the line's only payment, as days and amounts.
fn cases(line: Str) -> Text {
  budget = budget_of(0, [line])
  [payment] = expand(budget, date("2027-01-31"))[..] else return "not one payment"
  [payment.worst(), payment.expected(), payment.best()]
    .map(change => "{change.day}: {change.amount}")
    .join(", ")
}

test "the worst case has bills early and large, and income late and small" {
  expect cases("bill Gas: 10..20.01, monthly on 11..14") == "4: -20.01, 5: -15.01, 7: -10.00"
  expect cases("income Tips: 10..20.01, monthly on 11..14") == "7: 10.00, 6: 15.00, 4: 20.01"
}

test "a weekend rule applies to each end of a range" {
  expect cases("bill Gas: 10, monthly on 9..16, weekend after")
    == "4: -10.00, 5: -10.00, 11: -10.00"
  expect cases("income Pay: 10, monthly on 10, weekend before") == "1: 10.00, 1: 10.00, 1: 10.00"
}

test "a payment that may be in the cash already is counted both ways" {
  expect cases("bill Gas: 10, once on 2027-01-06..2027-01-12") == "0: -10.00, 2: -10.00, 5: 0.00"
  expect cases("income Pay: 10, once on 2027-01-03..2027-01-08") == "1: 0.00, 0: 0.00, 0: 10.00"
}

test "a total that can't be counted is refused" {
  budget = budget_of(0, ["bill Moon: 999,999,999,999.99, every day from 2027-01-07"])
  expect expand(budget, date("2099-01-01")) fails TooMuchMoney {}
}

test "a range that's open on a Saturday start still keeps its weekend rule" {
  budget = Budget {
    ..budget_of(0, ["bill Gas: 10, monthly on 1..12, weekend after"]),
    start: date("2027-01-09"),
  }

  expect expand(budget, date("2027-01-31")).map(payment => payment.worst().day) == [2]
}

test "marking a payment paid or unpaid settles the doubt, for that payment alone" {
  expect cases("income Pay: 10, monthly on 3..8, unpaid") == "1: 10.00, 0: 10.00, 0: 10.00"
  expect cases("bill Gas: 10, every 2 weeks from 2027-01-06..2027-01-08, paid")
    == "13: -10.00, 14: -10.00, 15: -10.00"
}
