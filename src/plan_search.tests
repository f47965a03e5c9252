import ./budget_file
import ./households { Household }
import ./model { Model }
import ./plan_model
import ./samples { budget_for, budget_of }

const pay = "income Pay: 2,000, monthly on 15"

fn moves_in(budget: Budget) -> Text {
  best_moves(budget)
    .map(move => "{budget.items[move.item].name} {move.series.opening.first}")
    .join(", ")
}

// The plan runs from Thu 7 Jan to Sat 13 Mar.
fn plan_for(cash: Money, lines: [Str]) -> Text { moves_in(budget_of(cash, lines)) }

test "bills move together when neither helps alone" {
  expect plan_for(0, [
    pay,
    "bill Car: 600, once on 2027-01-10, movable",
    "bill Tax: 2,000, once on 2027-02-05, movable",
  ]) == "Car 2027-01-16, Tax 2027-02-16"
}

test "no more bills move than the cushion needs, and never more than three" {
  bills = [100, 400, 200, 300].map(amount => "bill B{amount}: {amount}, monthly on 10, movable")
  lines = [pay, bills.join("\n")]
  expect plan_for(1000, lines) == ""
  expect plan_for(999.99, lines) == "B400 2027-01-16"
  expect plan_for(599.99, lines) == "B400 2027-01-16, B300 2027-01-16"
  expect plan_for(0, lines) == "B400 2027-01-16, B200 2027-01-16, B300 2027-01-16"
}

test "pushing a bill past the plan's days gains nothing, unless pay comes first" {
  tax = "bill Tax: 600, once on 2027-03-10, movable"
  expect plan_for(0, [tax]) == ""
  expect plan_for(0, [tax, "income Pay: 600, once on 2027-03-25"]) == ""
  expect plan_for(0, [tax, "income Pay: 600, once on 2027-03-24"]) == "Tax 2027-03-24"
  expect plan_for(0, [tax, "income Pay: 600, once on 2027-03-14"]) == "Tax 2027-03-14"
  expect plan_for(0, [tax, "income Pay: 600, once on 2027-03-13"]) == "Tax 2027-03-14"
}

test "each pushed payment is judged alone, and one that isn't covered holds them all back" {
  lines = [
    "income Pay: 600, once on 2027-03-15",
    "bill Tax: 600, once on 2027-03-10, movable",
    "bill Vet: 600, once on 2027-03-10, movable",
  ].join("\n")
  expect plan_for(0, [lines]) == "Tax 2027-03-15, Vet 2027-03-15"
  expect plan_for(0, [lines + " 4 days"]) == "Tax 2027-03-15"
}

test "a bill whose longest move isn't covered can make a shorter one beside a covered bill" {
  expect plan_for(0, [
    "income Tips: 300, once on 2027-03-12",
    "income Pay: 600, once on 2027-03-20",
    "bill Tax: 600, once on 2027-03-11, movable",
    "bill Vet: 300, once on 2027-03-10, movable 5 days",
  ]) == "Tax 2027-03-20, Vet 2027-03-13"
}

test "pay after the plan's days can be more than a budget's total may be" {
  gifts =
    List.filled_by(3000, index => "income G{index}: 999,999,999,999, every day from 2027-03-14")
  expect plan_for(0, ["bill Tax: 600, once on 2027-03-13, movable 31 days", gifts.join("\n")])
    == "Tax 2027-03-14"
}

test "a later payment keeps off a payday too, even one whose pay could be nothing" {
  tips = "income Tips: {each("5", "0..5")}, once on 2027-02-16"
  expect plan_for(0, [pay, tips, "bill Car: 600, monthly on 10, movable"]) == "Car 2027-01-17"
}

test "among equal plans, the least delay wins, and then the earliest bills" {
  bills = [("A", 10), ("B", 12), ("C", 10), ("D", 10)].map(
    ((name, day)) => "bill {name}: 100, monthly on {day}, movable"
  )
  expect plan_for(200, [pay, bills.join("\n")]) == "A 2027-01-16, B 2027-01-16"
}

// One of the two has to wait for the second pay, and it costs the same whichever does.
test "where delays can be traded, the earlier bill gets the shorter" {
  expect plan_for(0, [
    "income Pay: 100, every 5 days from 2027-01-12",
    "bill A: 100, once on 2027-01-10, movable",
    "bill B: 100, once on 2027-01-10, movable",
  ]) == "A 2027-01-13, B 2027-01-18"
}

test "no bill moves to a date that a budget can't have" {
  (payday, expected) = each((30, "Tax 2999-12-31"), (31, "Tax 2999-12-31"), (1, ""))
  expect moves_in(budget_file.parse("""
    start 2999-12-20
    cash 0
    income Pay: 9, monthly on {payday}
    bill Tax: 9, once on 2999-12-28, movable
    """))
    == expected
}

fn expect_best_plan(model: Model) -> Size {
  found = best_moves(budget_for(model))
  expect found.map(move => (move.item, move.was_due, Int(move.delay)))
    == plan_model.best_moves(model).map(move => (move.line, move.was_due, move.delay))
  found.size
}

// The model tries 31 × 31 × 31 plans for each three bills, so only the first four can move.
test "the plan is the best of all that the calendar allows" (household: Household) {
  set_time_limit(120s)
  var model = household.model(), movable = 0
  for edit line in model.lines {
    if line.max_delay > 0 { movable += 1 }
    if movable > 4 { line.max_delay = 0 }
  }

  _ = expect_best_plan(model)
}

test "the plan is the best for households that are stretched, whatever its number of moves" {
  set_time_limit(120s)
  sizes = List.filled_by(300, seed => expect_best_plan(households.stretched(u16(seed))))
  for size in 0..=3 { expect sizes.count(each => each == size) >= 20 }
}

test "the plan is the best for households whose payments stop, whatever its number of moves" {
  set_time_limit(120s)
  sizes = List.filled_by(300, seed => expect_best_plan(households.winding_down(u16(seed))))
  for size in 0..=3 { expect sizes.count(each => each == size) >= 10 }
}

test "the plan is the best for households that are short at its end, whatever its number of moves" {
  set_time_limit(120s)
  sizes = List.filled_by(400, seed => expect_best_plan(households.short_at_the_end(u16(seed))))
  for size in 0..=3 { expect sizes.count(each => each == size) >= 10 }
}
