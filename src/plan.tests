import ./households { Household }
import ./model { Model, plus }
import ./move_model { lowest }
import ./outlook { Outlook }
import ./plan_model
import ./samples { budget_of, date, plan_in, planned_for }

test "the rise has a payment that's pushed past the plan's days on its real day" {
  budget = budget_of(0, [
    "income Pay: 100, once on 2027-03-13",
    "bill Tax: 600, once on 2027-03-10, movable",
  ])
  expect make(budget).0.lines(budget)
    == ["Move Tax from Wed 10 Mar to Sun 14 Mar.", "The lowest point rises from -$600.00 to $0.00."]
}

test "money can be paid back on the plan's last day, but not after it" {
  (payday, repayment) = each((13, "can pay it back on"), (14, "can't pay it all back by"))
  budget = budget_of(-5, ["income Pay: 5, once on 2027-03-{payday}"])
  expect make(budget).0.lines(budget)
    == ["Bring in $5.00 by Thu 7 Jan. You {repayment} Sat 13 Mar."]
}

// The plan's last day is Sat 13 Mar.
test "a pushed bill gets one note, for its earliest day after its weekend rule" {
  (dates, day) = each(
    ("monthly on 10..11", "16 Mar 2027"),
    ("every 3 days from 2027-01-14", "14 Mar 2027"),
    ("every 8 weeks from 2027-01-11, weekend after", "15 Mar 2027"),
    ("every 2 months from 2027-01-10", "16 Mar 2027"),
    ("monthly on 14", ""),
    ("every 8 weeks from 2027-01-11", ""),
  )
  outlook = Outlook.planned(budget_of(0, [
    "income Grant: 90,000, once on 2027-01-15",
    "bill Tax: 1, once on 2027-06-01",
    "bill Rent: 800..900, {dates}, movable",
    "bill Vet: 2, once on 2027-04-01",
  ]))
  expect plan_in(outlook).moves.size == 1

  var bills: List<Text> = ["Tax, $1.00 on 1 Jun 2027", "Vet, $2.00 on 1 Apr 2027"]
  if not day.is_empty() { bills.insert(1, "Rent, $900.00 on {day}") }
  expect outlook.describe_notes()
    == bills.map(bill => "What's safe to spend doesn't allow for {bill}.")
}

// Follows the program's plan through the model's calendar, without asking which plan is best.
fn expect_no_harm(model: Model) {
  outlook = planned_for(model)
  (chosen, days) = (plan_in(outlook), model.forecast_days())
  made = chosen.moves.map(move => {
    move_model.allowed_moves(Model { ..model, days }, move.item)
        .first_where(allowed => allowed.was_due == move.was_due and allowed.delay == move.delay)
      else panic("a move isn't allowed")
  })

  after = plan_model.with_moves(model, made)
  worst = after.worst(days)
  for day, least in worst {
    spent = outlook.allowances.first_items(day + 1).sum()
    owed = chosen.loans.filter(loan => loan.first <= day <= loan.last).sum(loan => loan.amount)
    expect least + owed.units - spent.units >= model.cushion
  }

  for move in made {
    others = made.filter(other => other.line != move.line)
    expect lowest(plan_model.with_moves(model, others).worst(days)) < lowest(worst)
  }

  // A bill that takes less on the plan's days than it did is named, once.
  (was, now) = (model.worst_payments(days), after.worst_payments(days))
  for index, line in model.lines {
    if now.count(due => due.line == index) < was.count(due => due.line == index) {
      expect outlook.describe_notes().count(note => note.contains("doesn't allow for {line.name},"))
        == 1
    }
  }
}

test "a plan keeps the cushion, and each move is allowed and needed" (household: Household) {
  set_time_limit(120s)
  model = household.model()
  expect_no_harm(Model { ..model, lines: model.lines.first_items(max_movable) })
}

test "a stretched household's plan keeps the cushion, and each move is needed" (seed: u16) {
  set_time_limit(120s)
  expect_no_harm(households.stretched(seed))
}

test "the plan of a household that's short at its end does no harm" (seed: u16) {
  set_time_limit(120s)
  expect_no_harm(households.short_at_the_end(seed))
}

type Wait = Int where 1 <= it <= 13

// This doesn't ask how plans are ranked.
test "nobody borrows if one move lets each month's pay meet its rent, wherever the plan ends" (
  wait: Wait,
) {
  set_time_limit(120s)
  end = plus(date("2027-01-07"), each(0..62))
  budget = budget_of(0, [
    "end {end}",
    "income Pay: 900, monthly on {10 + wait}",
    "bill Rent: 900, monthly on 10, movable",
  ])
  expect make(budget).0.loans == []
}
