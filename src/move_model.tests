// Finds the best move slowly, by the rules in NOTES.md. It tries each delay of each bill in a whole
// new walk through the calendar.
import time { Date }
import ./model { Dates, Due, Line, Model, Step, plus }

// `after` is the budget with the move written into it.
pub data ModelMove { line: Size, was_due: Date, delay: Int, after: Model }

pub fn lowest(balances: [Int]) -> Int { balances.min() else panic("a chart has a day") }

fn step_of(dates: Dates) -> Step {
  match dates {
    :month_days(_, _) => :months(1)
    :weekdays(_, _) => :weeks(1)
    :from(_, _, step) => step
  }
}

// The payments that can't have happened yet, and might happen in the first `days` days.
fn coming(line: Line, start: Date, days: Size) -> List<Due> {
  line.dues(start, days).filter(due => 0 <= due.paid_on[0] < days)
}

// A day of the month that's `months` after the date's, or that month's last.
fn day_in(date: Date, months: Int, day: Int) -> Date {
  month = date.with_day(1).plus_months(months) else panic("it's near 2027")
  month.with_day(min(day, time.days_in_month(month.year, month.month)))
}

// The most that any payment is put off, if `next` is put off by `delay`. It tries a hundred, or all
// of them if the line stops.
fn longest_delay(line: Line, start: Date, next: Due, delay: Int) -> Int {
  (first_day, last_day, months) = match line.dates[0] {
    :month_days(first, last) => (first, last, 1)
    :from(first, last, :months(count)) => (Int(first.day), Int(last.day), count)
    :from(first, last, :years(count)) => (Int(first.day), Int(last.day), 12 * count)
    else => return delay
  }

  payments = line.dues_left(start)?.size else 100
  var longest = delay
  for (due, day) in [(next.first, first_day), (next.last, last_day)] {
    moved = plus(due, delay)
    for count in 1..payments {
      (was, now) = (day_in(due, count * months, day), day_in(moved, count * months, moved.day))
      longest = max(longest, time.days_between(was, now))
    }
  }

  longest
}

// Walks a moved line's dates to the last of its payments, and returns the day that's first due on.
fn last_due(moved: Line, from: Date, payments: Size) -> Date {
  var date = plus(from, -1), left = payments
  while left > 0 {
    date = plus(date, 1)
    if moved.dates[0].closing(date) is not none { left -= 1 }
  }

  date
}

pub fn allowed_moves(model: Model, index: Size) -> List<ModelMove> {
  line = model.lines[index]
  if line.max_delay == 0 or coming(line, model.start, model.days).is_empty() { return [] }
  if line.mark is not :paid and line.dues(model.start, 0).any(due => due.is_open()) { return [] }

  dues = coming(line, model.start, model.days + 70)
  var moves = List<ModelMove>()
  for delay in 1..=line.max_delay {
    (first, last) = (plus(dues[0].first, delay), plus(dues[0].last, delay))
    var moved = Line {
      ..line,
      dates: [:from(first, last, step_of(line.dates[0]))],
      mark: :unmarked,
    }

    if longest_delay(line, model.start, dues[0], delay) > line.max_delay { continue }
    if dues.size > 1 and first >= dues[1].first { continue }
    if Line { ..moved, until: none }.dues(first, 40).count(due => due.first <= last) > 1 {
      continue
    }

    if line.until is some(until) and line.dues_left(model.start) is some(left) {
      moved.until = max(until, last_due(moved, first, left.size))
    }

    var after = copy model
    after.lines[index] = moved
    moves.push(ModelMove { line: index, was_due: dues[0].first, delay, after })
  }

  moves
}

// The days on which the payments that were on the chart now land, or none if one is too far off.
fn ModelMove.landings(self, model: Model) -> List<Int>? {
  charted = coming(model.lines[@line], model.start, model.days).size
  dues = coming(@after.lines[@line], model.start, model.forecast_days())
  if dues.size < charted { return none }
  dues[..charted].map(due => due.paid_on[0])
}

// How many days it takes for the chart to end and for those payments to land.
pub fn ModelMove.reach(self, model: Model) -> Int? {
  max(model.days, try (try @landings(model)).last() + 1)
}

// The new days of the payments that the move takes from the first `days` days to beyond them.
pub fn ModelMove.pushed(self, model: Model, days: Size) -> List<Int> {
  were_due = coming(model.lines[@line], model.start, days).size
  dues = coming(@after.lines[@line], model.start, days + 40)
  dues[..were_due].map(due => due.paid_on[0]).filter(day => day >= days)
}

pub fn paydays_of(model: Model, days: Size) -> List<Int> {
  model.lines
    .filter(line => not line.is_bill)
    .flat_map(line => line.dues(model.start, days).filter_map(due => line.possible_days(due).max()))
}

// Returns a rank that's smaller for a better move, or none if the move doesn't help.
fn rank(model: Model, worst: [Int], move: ModelMove) -> (Int, Int, Int, Int)? {
  (landings, reach) = (try move.landings(model), try move.reach(model))
  moved = move.after.worst(reach)
  gain = lowest([model.days, reach].map(days => lowest(moved[..days]) - lowest(worst[..days])))
  if gain <= 0 { return none }

  paydays = paydays_of(model, worst.size)
  (-gain, landings.count(day => paydays.has(day)), move.delay, move.line)
}

pub fn best_move(model: Model) -> ModelMove? {
  worst = model.worst(model.forecast_days())
  var ranked = List<((Int, Int, Int, Int), ModelMove)>()
  for index in 0..model.lines.size {
    for move in allowed_moves(model, index) {
      if rank(model, worst, move) is some(key) { ranked.push((key, move)) }
    }
  }

  (_, best) = try ranked.min_by(((key, _)) => key)
  best
}
