test "each run below the cushion needs its deepest shortfall" {
  expect find([99, 100, 60, -23, 80, 500, 99.99], 100) == [
    Loan { first: 0, last: 0, amount: 1 },
    Loan { first: 2, last: 4, amount: 123 },
    Loan { first: 6, last: 6, amount: 0.01 },
  ]
}

test "a day at the cushion needs nothing" { expect find([100, 100.01], 100) == [] }
