// Generated households. Each can write its own budget file, and work out its own balances slowly,
// by walking the calendar, without any of the program's code.
import time { Date }

pub type Cents = Int where 0 <= it <= 200_000
pub type Offset = Int where 0 <= it <= 800
pub type Length = Int where 1 <= it <= 70
pub type Small = Int where 0 <= it <= 4
pub type MonthDay = Int where 1 <= it <= 31

pub type Rule = stay | before | after | nearest
pub type Timing = monthly(MonthDay, MonthDay) | weekly(Small) | fortnightly(Length) | once(Length)

// `spread` is how many days late it may be, unless it's monthly.
pub data Entry {
  is_bill: Bool,
  cents: Cents,
  extra: Cents,
  timing: Timing,
  spread: Small,
  rule: Rule,
}

pub data Household { offset: Offset, days: Length, cash: Cents, entries: List<Entry> }

fn plus(date: Date, days: Int) -> Date { date.plus_days(days) else panic("it's near 2027") }

fn dollars(cents: Int) -> Text { "{cents / 100}.{(cents % 100).zero_pad(2)}" }

pub fn Household.start(self) -> Date { plus(Date { year: 2027, month: 1, day: 1 }, @offset) }

const weekday_names: [Str; 7] = ["mon", "tue", "wed", "thu", "fri", "sat", "sun"]

// Dated entries open up to ten days before the start.
fn opening(start: Date, day: Length) -> Date { plus(start, day - 11) }

fn Entry.phrase(self, start: Date) -> Text {
  match @timing {
    :monthly(first, last) => "monthly on {first}..{last}"
    :weekly(day) => "weekly on {weekday_names[day + 2]}..{weekday_names[(day + 2 + @spread) % 7]}"
    :fortnightly(day) => "every 2 weeks from {@dates(opening(start, day))}"
    :once(day) => "once on {@dates(opening(start, day))}"
  }
}

fn Entry.dates(self, first: Date) -> Text { "{first}..{plus(first, @spread)}" }

pub fn Household.text(self) -> Text {
  var text = "start {@start()}\nend {plus(@start(), @days - 1)}\ncash {dollars(@cash)}\n"
  for index, entry in @entries {
    text += if entry.is_bill { "bill" } else { "income" }
    text += " item{index}: {dollars(entry.cents)}..{dollars(entry.cents + entry.extra)}"
    text += ", {entry.phrase(@start())}, weekend {entry.rule.name}\n"
  }

  text
}

fn is_due(date: Date, day: MonthDay) -> Bool {
  date.day == day or (date.day < day and plus(date, 1).day == 1)
}

// If a payment's range opens on `date`, returns the date on which it closes.
fn Entry.closing(self, date: Date, start: Date) -> Date? {
  is_opening = match @timing {
    :monthly(first, last) => {
      if not is_due(date, first) { return none }
      var closing = date
      while not is_due(closing, last) or (last < first and closing.month == date.month) {
        closing = plus(closing, 1)
      }

      return closing
    }
    :weekly(day) => date.weekday() == day + 3
    :fortnightly(day) =>
      date >= opening(start, day) and time.days_between(opening(start, day), date) % 14 == 0
    :once(day) => date == opening(start, day)
  }

  if is_opening { plus(date, @spread) } else { none }
}

fn Rule.settle(self, due: Date) -> Date {
  if self is :stay { return due }
  step = if self is :before or (self is :nearest and due.weekday() == 6) { -1 } else { 1 }
  var date = due
  while date.weekday() >= 6 { date = plus(date, step) }
  date
}

// Returns each day's least and greatest balance in cents, by trying every date and both amounts of
// every payment.
pub fn Household.band(self, days: Size) -> List<(Int, Int)> {
  start = @start()
  var band = List.filled(days, (Int(@cash), Int(@cash)))
  for entry in @entries {
    sign = if entry.is_bill { -1 } else { 1 }
    for first in plus(start, -40).through(plus(start, days + 5)) {
      last = entry.closing(first, start) else continue
      paid_on = first.through(last).map(due => time.days_between(start, entry.rule.settle(due)))
      for day in 0..days {
        var effects = List<Int>()
        if paid_on.any(paid => paid < 0 or paid > day) { effects.push(0) }
        if paid_on.any(paid => 0 <= paid <= day) {
          effects.extend([sign * entry.cents, sign * (entry.cents + entry.extra)])
        }

        effects.sort()
        band[day] = (band[day].0 + effects[0], band[day].1 + effects[effects.size - 1])
      }
    }
  }

  band
}
