// A slow model of a budget. It writes its own budget file, and works out its own balances by
// walking the calendar, without any of the program's code. Amounts are in cents, and day 0 is the
// start.
import time { Date }
import zone

pub type Rule = stay | before | after | nearest
pub type Mark = unmarked | paid | unpaid
pub type Step = once | days(Int) | weeks(Int) | months(Int) | years(Int)

// Each case has the two ends of a range. Monday is weekday 1.
pub type Dates = month_days(Int, Int) | weekdays(Int, Int) | from(Date, Date, Step)

pub data Line {
  name: Text,
  is_bill: Bool,
  least: Int,
  most: Int,
  dates: List<Dates>,  // joined by "and"
  rule: Rule = :stay,
  mark: Mark = :unmarked,
  max_delay: Int = 0,
  until: Date? = none,
  pushed_to: Int? = none,  // the day of the first payment that a plan pushed past its days
}

pub fn Line.bill(name: Str, least: Int, most: Int, dates: Dates) -> Line {
  Line { name, is_bill: true, least, most, dates: [dates] }
}

pub fn Line.income(name: Str, least: Int, most: Int, dates: Dates) -> Line {
  Line { name, is_bill: false, least, most, dates: [dates] }
}

// A payment that has no range of dates, and is first due on `date`.
pub fn due_on(date: Date, step: Step = :once) -> Dates { :from(date, date, step) }

pub data Model { start: Date, days: Size, cash: Int, cushion: Int, lines: List<Line> }

// The days after the chart that what's safe to spend, and any plan, must allow for.
pub const five_weeks = 35

// The chart's days, and the five weeks after them.
pub fn Model.forecast_days(self) -> Size { @days + five_weeks }

pub fn plus(date: Date, days: Int) -> Date { date.plus_days(days) else panic("it's near 2027") }

fn dollars(cents: Int) -> Text { shown(cents).replace("$", "") }

const weekday_names: [Str; 7] = ["mon", "tue", "wed", "thu", "fri", "sat", "sun"]

fn Dates.lead(self) -> Text {
  match self {
    :month_days(_, _) => "monthly on"
    :weekdays(_, _) => "weekly on"
    :from(_, _, :once) => "once on"
    :from(_, _, :days(count)) => "every {count} days from"
    :from(_, _, :weeks(count)) => "every {count} weeks from"
    :from(_, _, :months(count)) => "every {count} months from"
    :from(_, _, :years(count)) => "every {count} years from"
  }
}

fn Dates.range(self) -> Text {
  match self {
    :month_days(first, last) => "{first}..{last}"
    :weekdays(first, last) => "{weekday_names[first - 1]}..{weekday_names[last - 1]}"
    :from(first, last, _) => "{first}..{last}"
  }
}

fn Line.text(self) -> Text {
  var clauses: List<Text> = [
    "{dollars(@least)}..{dollars(@most)}",
    "{@dates[0].lead()} {@dates.map(dates => dates.range()).join(" and ")}",
    "weekend {@rule.name}",
  ]
  if @until is some(until) { clauses.push("until {until}") }
  if @mark is not :unmarked { clauses.push(@mark.name) }
  if @max_delay > 0 { clauses.push("movable {@max_delay} days") }
  "{if @is_bill { "bill" } else { "income" }} {@name}: {clauses.join(", ")}\n"
}

pub fn Model.text(self) -> Text {
  "start {@start}\nend {plus(@start, @days - 1)}\ncash {dollars(@cash)}\ncushion {dollars(@cushion)}\n"
    + @lines.map(line => line.text()).join("")
}

fn is_due(date: Date, day: Int) -> Bool {
  date.day == day or (date.day < day and plus(date, 1).day == 1)
}

fn months_apart(first: Date, last: Date) -> Int {
  (last.year - first.year) * 12 + last.month - first.month
}

// Walks to a day of the month that's `months` after the date's.
pub fn walk_to(date: Date, months: Int, day: Int) -> Date {
  var found = date
  while months_apart(date, found) < months or not is_due(found, day) { found = plus(found, 1) }
  found
}

// If a payment's range opens on `date`, returns the date on which it closes.
pub fn Dates.closing(self, date: Date) -> Date? {
  match self {
    :month_days(first, last) => if is_due(date, first) {
      walk_to(date, if last < first { 1 } else { 0 }, last)
    } else {
      none
    }
    :weekdays(first, last) => if date.weekday() == first {
      plus(date, (last + 7 - first) % 7)
    } else {
      none
    }
    :from(first, last, step) => {
      (days, months) = (time.days_between(first, date), months_apart(first, date))
      is_opening = match step {
        :once => days == 0
        :days(count) => days % count == 0
        :weeks(count) => days % (7 * count) == 0
        :months(count) => months % count == 0 and is_due(date, first.day)
        :years(count) => months % (12 * count) == 0 and is_due(date, first.day)
      }

      if date < first or not is_opening { return none }
      if step is :months(_) | :years(_) {
        return walk_to(date, months_apart(first, last), last.day)
      }

      plus(last, days)
    }
  }
}

pub fn Rule.settle(self, due: Date) -> Date {
  if self is :stay { return due }
  step = if self is :before or (self is :nearest and due.weekday() == 6) { -1 } else { 1 }
  var date = due
  while date.weekday() >= 6 { date = plus(date, step) }
  date
}

// One payment. `paid_on` has the day on which the money would move, for each date in its range.
pub data Due { first: Date, last: Date, paid_on: List<Int> }

pub fn Due.is_open(self) -> Bool {
  @paid_on.any(day => day < 0) and @paid_on.any(day => day >= 0)
}

// Lists the payments from well before the start until a little after the first `days` days.
pub fn Line.dues(self, start: Date, days: Size) -> List<Due> {
  var dues = List<Due>()
  for first in plus(start, -40).through(plus(start, days + 5)) {
    if @until is some(until) and first > until { break }
    for dates in @dates {
      last = dates.closing(first) else continue
      paid_on = first.through(last).map(due => time.days_between(start, @rule.settle(due)))
      dues.push(Due { first, last, paid_on })
    }
  }

  dues
}

// Lists the payments that could be made on or after the start, for a line that stops.
pub fn Line.dues_left(self, start: Date) -> List<Due>? {
  days = max(time.days_between(start, try @until), 0)
  @dues(start, days).filter(due => @possible_days(due).any(day => day >= 0))
}

// The days that are still possible, given what the household has said about an open payment.
pub fn Line.possible_days(self, due: Due) -> List<Int> {
  due.paid_on.filter(
    day => not due.is_open() or @mark is :unmarked or (day < 0) == (@mark is :paid)
  )
}

fn Line.signed(self, cents: Int) -> Int {
  if @is_bill { -cents } else { cents }
}

// Returns the least and the most that the line has added by each day, by trying every date and both
// amounts of every payment.
fn Line.band(self, start: Date, days: Size) -> List<(Int, Int)> {
  var band = List.filled(days, (0, 0))
  for due in @dues(start, days) {
    paid_on = @possible_days(due)
    for day in 0..days {
      var effects = List<Int>()
      if paid_on.any(paid => paid < 0 or paid > day) { effects.push(0) }
      if paid_on.any(paid => 0 <= paid <= day) { effects.extend([@signed(@least), @signed(@most)]) }

      effects.sort()
      band[day] = (band[day].0 + effects[0], band[day].1 + effects[effects.size - 1])
    }
  }

  band
}

// Returns each day's least and greatest balance.
pub fn Model.band(self, days: Size) -> List<(Int, Int)> {
  bands = @lines.map(line => line.band(@start, days))
  List.filled_by(
    days,
    day => (@cash + bands.sum(band => band[day].0), @cash + bands.sum(band => band[day].1)),
  )
}

pub fn Model.worst(self, days: Size) -> List<Int> { @band(days).map(((least, _)) => least) }

// Each payment takes the middle of its ranges, or the worse of two middles. One that's overdue by
// then, and is marked unpaid, comes as soon as it can.
pub fn Model.expected(self, days: Size) -> List<Int> {
  var balances = List.filled(days, @cash)
  for line in @lines {
    cents = (line.signed(line.least) + line.signed(line.most)).floor_div(2)
    for due in line.dues(@start, days) {
      middle = due.paid_on[(due.paid_on.size - if line.is_bill { 1 } else { 0 }) / 2]
      paid = line.possible_days(due).min_by(day => (day - middle).abs()) else panic("there's one")
      if paid < 0 { continue }
      for day in paid..days { balances[day] += cents }
    }
  }

  balances
}

// A payment on the day and at the amount that the worst case has for it. A bill's is negative.
pub data WorstPayment { line: Size, day: Size, cents: Int }

// Lists the worst case's payments in the order of their lines. Pay that may be in the cash already
// comes to nothing.
pub fn Model.worst_payments(self, days: Size) -> List<WorstPayment> {
  var found = List<WorstPayment>()
  for index, line in @lines {
    for due in line.dues(@start, days) {
      possible = line.possible_days(due)
      ahead = possible.filter(day => day >= 0)
      day = (if line.is_bill { ahead.min() } else { ahead.max() }) else continue
      cents = if line.is_bill { -line.most } else if ahead == possible { line.least } else { 0 }
      if day < days { found.push(WorstPayment { line: index, day, cents }) }
    }
  }

  found
}

// `bills` has each bill's label and total, largest first.
pub data ModelDip { day: Size, cents: Int, bills: List<(Text, Int)> }

// A dip ends on a day that falls, if the next change after it isn't another fall.
pub fn Model.dips(self) -> List<ModelDip> {
  (worst, payments) = (@worst(@days), @worst_payments(@days))
  changes = List.filled_by(@days, day => worst[day] - if day == 0 { @cash } else { worst[day - 1] })
  var dips = List<ModelDip>()
  for day, change in changes {
    if change >= 0 or (changes[day + 1..].first_where(later => later != 0) else 0) < 0 { continue }
    since = changes[..day].find_last_where(earlier => earlier > 0) else 0
    behind = payments.filter(payment => payment.cents < 0 and since <= payment.day <= day)
    var bills = List<(Text, Int)>()
    for payment in behind.sorted_by(payment => payment.day) {
      same = behind.filter(other => other.line == payment.line)
      label = @lines[payment.line].name + if same.size > 1 { " ×{same.size}" } else { "" }
      bills.push_unique((label, -same.sum(other => other.cents)))
    }

    dips.push(ModelDip { day, cents: worst[day], bills: bills.sorted_by(((_, cents)) => -cents) })
  }

  dips
}

pub fn Model.day_name(self, day: Int) -> Text {
  zone.format("%a %-d %b", plus(@start, day).start_of_day())
}

// Writes cents as the program shows them.
pub fn shown(cents: Int) -> Text {
  "{if cents < 0 { "-" } else { "" }}${(cents.abs() / 100).with_commas()}.{(cents.abs() % 100).zero_pad(2)}"
}

pub fn ModelDip.causes(self) -> Text {
  @bills.map(((label, cents)) => "{label} {shown(cents)}").join(", ")
}
