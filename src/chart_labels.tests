import ./samples { budget_of }

expect spread([-5, 0, 50], 20, 0, 100) == [0, 20, 50]
expect spread([85, 90, 95], 20, 0, 100) == [40, 60, 80]

test "a card's rows add up to all of its bills" {
  lines = List.filled_by(8, index => "bill Bill {index + 1}: {index + 1}, monthly on 9")
  budget = budget_of(0, lines.map(line => line[..]))
  rows = cause_rows(Outlook.of(budget).dips[0], budget).map(((name, amount)) => "{name} {amount}")
  expect rows.join(", ")
    == "Bill 8 $8.00, Bill 7 $7.00, Bill 6 $6.00, Bill 5 $5.00, Bill 4 $4.00, 3 other bills $6.00"
}
