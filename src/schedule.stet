// When a bill or a payday comes round.
import time { Date }

// A budget's dates are in these years, which keeps every date worked out from them on the calendar.
pub const first_year = 1900
pub const last_year = 2999

pub type Interval = Int where 1 <= it <= 1_000_000
pub type Repeat = once | days(Interval) | months(Interval)
pub type DayOfMonth = Int where 1 <= it <= 31

// The dates on which one payment might be due, including both ends.
pub data Window { first: Date, last: Date } where first <= last

// A payment that's first due in `opening`, and then repeats.
pub data Series { opening: Window, repeat: Repeat }

// Where a payment goes if it's due on a Saturday or a Sunday.
pub type WeekendRule = stay | before | after | nearest

table weekend_shift(rule: WeekendRule, weekday: Int) -> Int {
  :before            | 6 => -1
  :before            | 7 => -2
  :after             | 6 => 2
  :after or :nearest | 7 => 1
  :nearest           | 6 => -1
  _                  | _ => 0
}

// Returns the date on which the money moves.
pub fn WeekendRule.apply(self, due: Date) -> Date {
  add_days(due, weekend_shift(self, due.weekday()))
}

pub fn add_days(date: Date, days: Int) -> Date {
  date.plus_days(days) else panic("a budget's dates are far from the ends of the calendar")
}

// Returns the due date that's `count` repeats after `opening`, or none if there's no such repeat.
// It always counts from the opening date, so that February can't turn every later 31st into a 28th.
fn Repeat.advance(self, opening: Date, count: Size) -> Date? {
  // A monthly date never skips a month or spills into the next. It keeps its day if the month has
  // one, and otherwise takes the month's last.
  claim if self is :months(interval) {
    month = opening.year * 12 + opening.month + interval * count
    if result is some(due) {
      due.year * 12 + due.month == month
        and due.day == min(opening.day, time.days_in_month(due.year, due.month))
    } else {
      month > 9999 * 12 + 12
    }
  }

  match self {
    :once => if count == 0 { opening } else { none }
    :days(interval) => opening.plus_days(interval * count)
    :months(interval) => opening.plus_months(interval * count)
  }
}

// Returns the window of the payment that's `count` repeats after the first.
pub fn Series.window(self, count: Size) -> Window? {
  Window {
    first: try @repeat.advance(@opening.first, count),
    last: try @repeat.advance(@opening.last, count),
  }
}

// Whether the first payment's range of dates runs into the second's.
pub fn Series.overlaps(self) -> Bool {
  @window(1) is some(second) and second.first <= @opening.last
}

// Whether two series that both come from `monthly`, or both from `weekly`, can be due on one day of
// a full month or week.
pub fn Series.meets(self, other: Series) -> Bool {
  @reaches(other.opening) or other.reaches(@opening)
}

fn Series.reaches(self, other: Window) -> Bool {
  [0, 1].any(
    count => @window(count) is some(window)
      and window.first <= other.last
      and other.first <= window.last
  )
}

// Lists the windows of the payments whose money might move from `start` to `end`. That includes a
// payment which is due outside those dates, if the weekend rule brings it inside.
pub fn Series.windows_between(self, start: Date, end: Date, rule: WeekendRule) -> List<Window> {
  var windows = List<Window>(), count = 0
  while @window(count) is some(window) {
    // A long interval can jump to the very end of the calendar, where a date can't be shifted.
    if window.first.year > end.year + 1 or rule.apply(window.first) > end { break }
    if rule.apply(window.last) >= start { windows.push(window) }
    count += 1
  }

  windows
}

// A series with no first date opens before any budget starts. July and August both have a 31st.
fn long_ago(month: Int, day: DayOfMonth) -> Date {
  Date.of(first_year - 1, month, day) else panic("July and August have 31 days")
}

// A payment that's due each month between two days. From 28 to 3 runs into the next month.
pub fn monthly(first: DayOfMonth, last: DayOfMonth) -> Series {
  opening = Window {
    first: long_ago(7, first),
    last: long_ago(if last < first { 8 } else { 7 }, last),
  }

  Series { opening, repeat: :months(1) }
}

// A payment that's due each week between two weekdays, where 1 is Monday.
pub fn weekly(first_weekday: Int, last_weekday: Int) -> Series {
  first = add_days(long_ago(7, 1).monday(), first_weekday - 1)
  last = add_days(first, (last_weekday - first_weekday).floor_mod(7))
  Series { opening: Window { first, last }, repeat: :days(7) }
}
