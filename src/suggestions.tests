import ./budget_file
import ./households { Household, Length }
import ./model { Line, Model, due_on, plus }
import ./move_model
import ./phrases
import ./samples { budget_for, budget_of, date }
import ./schedule

const pay = "income Pay: 2,000, monthly on 15"

// Returns the bill, its new dates and the new lowest point, for a household that has 500.
fn advice(lines: [Str]) -> Text {
  budget = budget_of(500, lines)
  Suggestion { move, rise, .. } = suggest(budget) else return "none"
  "{budget.items[move.item].name} {phrases.describe(move.series)}: {rise.after}"
}

test "the bill that helps most moves to the day after payday" {
  lines = [
    pay,
    "bill Gas: 90, monthly on 9, movable",
    "bill Car: 200..300, monthly on 10..12, movable",
    "bill Rent: 400, monthly on 8",
  ]
  expect advice(lines) == "Car every month from 2027-01-16..2027-01-18: 10.00"
}

test "a bill moves to payday itself only if it can't go further" {
  expect advice([pay, "bill Car: 600, monthly on 10, movable 5 days"])
    == "Car every month from 2027-01-15: 500.00"
  expect advice([pay, "bill Car: 600, monthly on 10, movable 4 days"]) == "none"
}

test "a move allows for late pay and for the weekend rule" {
  expect advice(["income Pay: 2,000, monthly on 15..19", "bill Car: 600, monthly on 10, movable"])
    == "Car every month from 2027-01-20: 500.00"
  expect advice([pay, "bill Car: 600, monthly on 11, weekend before, movable"])
    == "Car every month from 2027-01-18: 500.00"
}

test "a bill can move into the next month" {
  expect advice(["income Pay: 2,000, monthly on 1", "bill Car: 600, monthly on 31, movable"])
    == "Car every month from 2027-02-02: 500.00"
}

test "nothing is suggested unless it raises the lowest point" {
  expect advice([pay, "bill Car: 600, monthly on 10"]) == "none"
  expect advice([pay, "bill Car: 600, monthly on 10", "bill Gas: 90, monthly on 20, movable"])
    == "none"

  // The second dip is just as deep, and the move doesn't reach it.
  expect advice([
    pay,
    "bill Car: 600, once on 2027-01-10, movable",
    "bill Tax: 2,000, once on 2027-02-05",
  ]) == "none"
}

test "pushing a bill off the chart doesn't count, unless pay comes first" {
  expect advice(["bill Car: 600, monthly on 5, movable"]) == "none"
  expect advice(["income Pay: 700, once on 2027-02-10", "bill Car: 600, monthly on 5, movable"])
    == "Car every month from 2027-02-11: 500.00"
}

test "a payment that may be under way isn't moved" {
  expect advice([pay, "bill Car: 600, monthly on 6..8, movable"]) == "none"
  expect advice([pay, "bill Car: 600, monthly on 6..8, movable, unpaid"]) == "none"
}

test "a weekly bill isn't put off by a whole week" {
  expect advice([pay, "bill Food: 600, weekly on friday, movable"]) == "none"
}

test "every delay up to 31 days is tried, and none past the bill's limit" {
  wait = each(1..=31)
  payday = "income Pay: 900, once on {schedule.add_days(date("2027-01-08"), wait)}"
  for limit in 1..=31 {
    budget = budget_of(0, [payday, "bill Tax: 600, once on 2027-01-08, movable {limit} days"])
    expect suggest(budget)?.move.delay == if limit < wait { none } else { min(wait + 1, limit) }
  }
}

test "among moves that help equally, the shortest wins, and then the first" {
  expect advice([
    pay,
    "bill Car: 300, monthly on 10, movable",
    "bill Gas: 300, monthly on 12, movable",
  ]) == "Gas every month from 2027-01-16: 200.00"
  expect advice([
    pay,
    "bill Car: 300, monthly on 10, movable",
    "bill Gas: 300, monthly on 10, movable",
  ]) == "Car every month from 2027-01-16: 200.00"
}

fn expect_best_move(model: Model) {
  found = suggest(budget_for(model)).map(suggestion => {
    Move { item, was_due, delay, .. } = suggestion.move
    Rise { days, before, after } = suggestion.rise
    steps = suggestion.worst.map(balance => balance.units)
    (item, was_due, Int(delay), steps, (Int(days), before.units, after.units))
  })

  expect found == move_model.best_move(model).map(best => {
    days = best.reach(model) else panic("the best move is paid")
    lows = (days, move_model.lowest(model.worst(days)), move_model.lowest(best.after.worst(days)))
    (best.line, best.was_due, best.delay, best.after.worst(model.days), lows)
  })
}

test "the suggested move is the best of all that the calendar allows" (household: Household) {
  set_time_limit(120s)
  expect_best_move(household.model())
}

// In most generated households no move helps, so these get pay that's worth waiting for.
test "the suggested move is the best, when pay is on its way" (household: Household, wait: Length) {
  set_time_limit(120s)
  var model = household.model()
  paydays = due_on(plus(model.start, wait), :weeks(2))
  model.lines.retain(line => line.is_bill)
  model.lines.push(Line.income("Pay", 90_000_000, 90_000_000, paydays))
  expect_best_move(model)
}

// 25 February to 7 March is ten days, but 25 March to 7 April is thirteen.
test "a short month doesn't let later payments be put off past the bill's limit" {
  lines = [
    "end 2027-04-10",
    "income Pay: 600, every month from 2027-03-07",
    "bill Loan: 600, every month from 2027-02-25, movable",
  ].join("\n")
  expect advice([lines + " 10 days"]) == "none"
  expect advice([lines + " 13 days"]) == "Loan every month from 2027-03-07: 500.00"
}

test "the suggested move is the best for households whose payments stop" {
  set_time_limit(120s)
  expect_best_move(households.winding_down(u16(each(0..200))))
}

test "a bill isn't moved out of existence" {
  sofa = "bill Sofa: 600, monthly on 10, movable, until"
  expect advice(["{sofa} 2027-01-10"]) == "none"
  expect advice([pay, "{sofa} 2027-03-{each(10, 14, 15)}"])
    == "Sofa every month from 2027-01-16: 500.00"
}

test "no bill is advised to move to a date that a budget can't have" {
  (payday, delay) = each((29, 2), (30, 3), (31, 3), (1, 0))
  budget = budget_file.parse("""
    start 2999-12-20
    cash 0
    income Pay: 9, monthly on {payday}
    bill Tax: 9, once on 2999-12-28, movable
    """)
  expect (suggest(budget)?.move.delay else 0) == delay
}
