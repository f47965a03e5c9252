import ./samples { budget_of }

test "ten cents a day is exactly a dollar in ten days" {
  budget = budget_of(1, ["bill Gum: 0.10, every day from 2027-01-07"])
  forecast = Forecast.of(budget.cash, payments.expand(budget, budget.end), 11)
  expect forecast.worst[9..] == [0.00, -0.10]
}

test "the band opens where a date or an amount is uncertain" {
  budget =
    budget_of(100, ["bill Gas: 20..40, monthly on 8..10", "income Pay: 50, monthly on 10..11"])
  expect Forecast.of(budget.cash, payments.expand(budget, budget.end), 5) == Forecast {
    worst: [100, 60, 60, 60, 110],
    expected: [100, 100, 70, 70, 120],
    best: [100, 100, 100, 130, 130],
  }
}

expect low_point([5, -2, 3, -2]) == LowPoint { day: 1, balance: -2 }
