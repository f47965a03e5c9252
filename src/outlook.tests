import ./households { Household }
import ./model { Dates, Line, Mark, Model, Rule, Step, due_on, five_weeks, plus }
import ./note_model
import ./samples { budget_of, date, outlook_for }

// The forecast runs on for five weeks after the chart.
fn expect_same_balances(model: Model) {
  forecast = outlook_for(model).forecast
  band = List.filled_by(
    forecast.worst.size,
    day => (forecast.worst[day].units, forecast.best[day].units),
  )
  expect band == model.band(model.forecast_days())
  expect forecast.expected.map(balance => balance.units) == model.expected(model.forecast_days())
  for day, (least, greatest) in band { expect least <= forecast.expected[day].units <= greatest }
}

test "the band matches a walk through the calendar, to the cent" (household: Household) {
  set_time_limit(120s)
  expect_same_balances(household.model())
}

// Generated households seldom start inside a short range, or have a date that short months lack.
test "a range around a leap day matches the calendar, from each start and with each mark" {
  set_time_limit(120s)
  dates = each(
    Dates.from(date("2024-02-29"), date("2024-03-03"), :years(1)),
    Dates.from(date("2026-08-31"), date("2026-09-02"), :months(3)),
    Dates.from(date("2026-12-27"), date("2026-12-31"), :months(2)),
  )
  rule = each(Rule.all)
  for start in date("2027-02-25").through(date("2027-03-04"))
      + date("2028-02-26").through(date("2028-03-04")) {
    for is_bill in [true, false] {
      line = Line { name: "Due", is_bill, least: 100, most: 201, dates: [dates], rule }
      marks: List<Mark> = if line.dues(start, 0).any(due => due.is_open()) {
        Mark.all
      } else {
        [:unmarked]
      }

      for mark in marks {
        expect_same_balances(Model {
          start,
          days: 7,
          cash: 0,
          cushion: 0,
          lines: [Line { ..line, mark }],
        })
      }
    }
  }
}

test "a payment that's in doubt at the start is pointed out" {
  budget = budget_of(0, [
    "bill Gas: 1, once on 2027-01-06..2027-01-07",
    "bill Oil: 1, once on 2027-01-07..2027-01-08",
  ])
  expect Outlook.of(budget).describe_notes() == [
    "Gas may have been paid before the start, so the band covers both. Mark it 'paid' or 'unpaid'.",
    "Nothing is safe to spend, because after Sat 6 Feb the worst case is down to -$2.00 on Sun 7 Feb.",
  ]
}

fn expect_true_notes(model: Model) {
  outlook = outlook_for(model)
  described = outlook.describe_notes()
  counted = model.worst_payments(model.forecast_days()).map(payment => payment.line)
  for index, line in model.lines {
    is_named = described.any(note => note.replace(",", "").words().has(line.name))
    expect not line.is_bill or counted.has(index) or is_named
  }

  // If the chart's last day has money over that can't be spent, a note has a later day that hasn't.
  (worst, last) = (model.worst(model.forecast_days()), model.days - 1)
  if outlook.spare[last] == 0 and worst[last] > model.cushion {
    later = List.filled_by(five_weeks, index => model.days + index)
    expect later.any(
      day => worst[day] <= model.cushion
        and described.any(note => note.contains(" on {model.day_name(day)}."))
    )
  }

  expect described == note_model.notes(model)
}

test "every bill is counted or named, and the notes are the model's" (household: Household) {
  set_time_limit(120s)
  expect_true_notes(household.model())
}

// The start, the chart's end and the five weeks' end are all on or beside a weekend.
test "the notes are the model's for a payment on each day around each edge" {
  set_time_limit(120s)
  (start, rule) = (plus(date("2027-01-09"), each(0..3)), each(Rule.all))
  step = each(Step.once, :years(1))
  var lines = List<Line>()
  for day in [-3, -2, -1, 0, 1, 5, 6, 7, 8, 9, 40, 41, 42, 43, 44] {
    for spread in [0, 2] {
      dates: List<Dates> = [:from(plus(start, day), plus(start, day + spread), step)]
      for is_bill in [true, false] {
        lines.push(Line { name: "item{lines.size}", is_bill, least: 1, most: 2, dates, rule })
      }
    }
  }

  expect_true_notes(Model { start, days: 7, cash: 1000, cushion: 0, lines })
}

test "the balances and notes are the model's for an until date on each day around a weekend start" {
  set_time_limit(120s)
  (start, rule, mark) = (plus(date("2027-01-08"), each(0..4)), each(Rule.all), each(Mark.all))
  var lines = List<Line>()
  for until in plus(start, -4).through(plus(start, 3)) {
    for weekday in 4..=7 {
      for last in [weekday, 1] {
        dates: List<Dates> = [:weekdays(weekday, last)]
        is_bill = lines.size % 3 > 0
        var line = Line { name: "item{lines.size}", is_bill, least: 1, most: 2, dates, rule, until }
        if line.dues(start, 0).any(due => due.is_open()) { line.mark = mark }
        lines.push(line)
      }
    }
  }

  model = Model { start, days: 7, cash: 1000, cushion: 0, lines }
  expect_same_balances(model)
  expect_true_notes(model)
}

// The chart's lowest point and the five weeks' are each below the cushion, at it and above it.
test "the notes are the model's however the two lowest balances compare" {
  (start, cushion) = (date("2027-01-07"), 500)
  (on_chart, later) = (each(499, 500, 501), each(498, 499, 500, 501, 502))
  due = plus(start, each(3, 20, 37, 38))
  pay = Line.income("Pay", 900, 900, due_on(plus(start, 1)))
  rent = Line.bill("Rent", 0, on_chart + 900 - later, due_on(due))
  expect_true_notes(Model { start, days: 3, cash: on_chart, cushion, lines: [pay, rent] })
}

test "a bill whose next payment is centuries off, or past the calendar's end, is still named" {
  budget = budget_of(0, [
    "bill Roof: 1, every 7974 years from 2025-12-26, weekend after",
    "bill Wall: 2, every 7974 years from 2026-12-26, weekend after",
    "bill Well: 3, every 7973 years from 2026-12-31, weekend after",
  ])
  expect Outlook.of(budget).describe_notes() == [
    "Wall was due by 28 Dec 2026, so it's taken to be in the cash already.",
    "Nothing is safe to spend, because after Sat 6 Feb the worst case is down to $0.00 on Sun 7 Feb.",
    "What's safe to spend doesn't allow for Roof, $1.00 on 27 Dec 9999.",
    "What's safe to spend doesn't allow for Well, $3.00 on 31 Dec 9999.",
  ]
}

test "a line has no payments left once the last can't be made on or after the start" {
  (dates, has_ended) = each(
    ("monthly on 7", false),
    ("monthly on 6", true),
    ("monthly on 8", true),
    ("monthly on 6 and 7", false),
    ("monthly on 5..7", false),
    ("monthly on 5..7, unpaid", false),
    ("monthly on 5..7, paid", true),
    ("monthly on 3..7 and 8, paid", true),
    ("every 7974 years from 2026-12-26", true),
  )
  budget = budget_of(9, ["{each("bill", "income")} Due: 1, {dates}, until 2027-01-07"])
  note = "Due has no payments left, since it only runs until 7 Jan 2027."
  expect Outlook.of(budget).describe_notes().has(note) == has_ended
}

test "rent that's due the day after the chart isn't spent" {
  outlook = Outlook.of(budget_of(1000, [
    "end 2027-01-31",
    "cushion 50",
    "bill Rent: 900, once on 2027-02-01",
  ]))
  expect outlook.spells() == [Spell { first: 0, last: 24, allowance: 2 }]
  expect outlook.spare[0] == 50
  expect outlook.describe_notes() == [
    "After Sun 31 Jan, the worst case falls further, to $100.00 on Mon 1 Feb. What's safe to spend allows for that.",
  ]
}

test "spending every allowance never causes or deepens a shortfall" (household: Household) {
  set_time_limit(120s)
  model = household.model()
  outlook = outlook_for(model)
  var spent = 0
  for day, least in model.worst(model.forecast_days()) {
    if day < household.days { spent += outlook.allowances[day].units }
    expect least - spent >= min(least, household.cushion)
  }
}

test "the verdict compares the low point with zero and the cushion" {
  balances: List<Money> = [-0.01, 0, 60]
  verdicts = balances.map(cash => Outlook.of(budget_of(cash, ["cushion 50"])).verdict())
  expect verdicts == [
    "You could run short by $0.01.",
    "That's $50.00 below your $50.00 cushion.",
    "That's $10.00 above your $50.00 cushion.",
  ]
  expect Outlook.of(budget_of(0, [])).verdict() == "Every bill in these dates is covered."
}
