// When a bill or a payday comes round.
import time { Date }

part proofs/schedule

// A budget's dates are in these years, which keeps every date worked out from them on the calendar.
pub const first_year = 1900
pub const last_year = 2999

pub type Interval = Int where 1 <= it <= 1_000_000
pub type Repeat = once | days(Interval) | months(Interval)
pub type DayOfMonth = Int where 1 <= it <= 31

// The dates on which one payment might be due, including both ends.
pub data Window { first: Date, last: Date } where first <= last

// A payment that's first due in `opening`, and then repeats. It has no payment whose window opens
// after `until`.
pub data Series { opening: Window, repeat: Repeat, until: Date? = none }
  where opening.first <= (until else opening.first)

// Where a payment goes if it's due on a Saturday or a Sunday.
pub type WeekendRule = stay | before | after | nearest

table weekend_shift(rule: WeekendRule, weekday: Int) -> Int {
  :before            | 6 => -1
  :before            | 7 => -2
  :after             | 6 => 2
  :after or :nearest | 7 => 1
  :nearest           | 6 => -1
  _                  | _ => 0
}

// The day on which the money moves. Claims count days from Thursday 1 January 1970, as
// `time.epoch_day` does.
pub spec fn WeekendRule.paid_day(self, due: Int) -> Int {
  since_friday = (due + 3).floor_mod(7) - 4
  if self is :stay or since_friday <= 0 { return due }
  friday = due - since_friday
  if self is :before or (self is :nearest and since_friday == 1) { friday } else { friday + 3 }
}

// Returns the date on which the money moves.
pub fn WeekendRule.apply(self, due: Date) -> Date {
  claim time.epoch_day(result) == @paid_day(time.epoch_day(due))
  claim if self is :stay or due.weekday() <= 5 {
    time.days_between(due, result) == 0
  } else {
    result.weekday() is 1 | 5
  }

  add_days(due, weekend_shift(self, due.weekday()))
}

pub fn add_days(date: Date, days: Int) -> Date {
  claim time.epoch_day(result) == time.epoch_day(date) + days

  date.plus_days(days) else panic("a budget's dates are far from the ends of the calendar")
}

// The day after 31 December 9999, which stands for a repeat that never comes.
const past_calendar = 2_932_897

// The calendar has this many days, so no series has more payments.
pub const max_repeats = 3_652_425

// The day that's `count` repeats after `opening`.
pub spec fn Repeat.due_day(self, opening: Date, count: Int) -> Int {
  match self {
    :once => if count == 0 { time.epoch_day(opening) } else { past_calendar }
    :days(interval) => min(time.epoch_day(opening) + interval * count, past_calendar)
    :months(interval) =>
      day_in_month(opening.year * 12 + opening.month - 1 + interval * count, opening.day)
  }
}

// A day of a month that's counted from January of the year 0, or that month's last if it's shorter.
spec fn day_in_month(months: Int, day: DayOfMonth) -> Int {
  if 0 <= months < 10_000 * 12 { time.epoch_day(date_in_month(months, day)) } else { past_calendar }
}

spec fn date_in_month(months: Int, day: DayOfMonth) -> Date {
  require 0 <= months < 10_000 * 12

  (year, month) = (months / 12, months % 12 + 1)
  Date { year, month, day: min(day, time.month_length(year, month)) }
}

// Returns the due date that's `count` repeats after `opening`, or none if there's no such repeat.
// It always counts from the opening date, so that February can't turn every later 31st into a 28th.
fn Repeat.advance(self, opening: Date, count: Size) -> Date? {
  // A monthly date never skips a month or spills into the next. It keeps its day if the month has
  // one, and otherwise takes the month's last.
  claim if self is :months(interval) {
    month = opening.year * 12 + opening.month + interval * count
    if result is some(due) {
      due.year * 12 + due.month == month
        and due.day == min(opening.day, time.days_in_month(due.year, due.month))
    } else {
      month > 9999 * 12 + 12
    }
  }

  claim @due_day(opening, count)
    == if result is some(due) { time.epoch_day(due) } else { past_calendar }

  match self {
    :once => if count == 0 { opening } else { none }
    :days(interval) => opening.plus_days(interval * count)
    :months(interval) => opening.plus_months(interval * count)
  }
}

// Payments are numbered from 0. These are the two ends of one's range of due dates.
pub spec fn Series.first_day(self, count: Int) -> Int { @repeat.due_day(@opening.first, count) }
pub spec fn Series.last_day(self, count: Int) -> Int { @repeat.due_day(@opening.last, count) }

pub spec fn Series.has_payment(self, count: Int) -> Bool {
  count >= 0
    and @first_day(count) < past_calendar
    and @last_day(count) < past_calendar
    and if @until is some(until) { @first_day(count) <= time.epoch_day(until) }
}

pub spec fn Series.is_window(self, count: Int, window: Window) -> Bool {
  time.epoch_day(window.first) == @first_day(count)
    and time.epoch_day(window.last) == @last_day(count)
}

// Returns the window of the payment that's `count` repeats after the first.
pub fn Series.window(self, count: Size) -> Window? {
  claim (result is not none) == @has_payment(count)
  claim if result is some(window) { @is_window(count, window) }

  first = try @repeat.advance(@opening.first, count)
  if @until is some(until) and first > until { return none }
  Window { first, last: try @repeat.advance(@opening.last, count) }
}

// Whether the first payment's range of dates runs into the second's, even if it stops before that.
pub fn Series.overlaps(self) -> Bool {
  endless = Series { ..self, until: none }
  endless.window(1) is some(second) and second.first <= @opening.last
}

// Whether two series that both come from `monthly`, or both from `weekly`, can be due on one day of
// a full month or week.
pub fn Series.meets(self, other: Series) -> Bool {
  @reaches(other.opening) or other.reaches(@opening)
}

fn Series.reaches(self, other: Window) -> Bool {
  [0, 1].any(
    count => @window(count) is some(window)
      and window.first <= other.last
      and other.first <= window.last
  )
}

pub spec fn Series.might_move(self, count: Int, start: Date, end: Date, rule: WeekendRule) -> Bool {
  @has_payment(count)
    and rule.paid_day(@first_day(count)) <= time.epoch_day(end)
    and rule.paid_day(@last_day(count)) >= time.epoch_day(start)
}

// The numbers of the payments whose money might move from `start` to `end`, each once and in order.
pub spec fn Series.counts_between(self, start: Date, end: Date, rule: WeekendRule) -> [Int] {
  range_list(0, max_repeats).filter(count => @might_move(count, start, end, rule))
}

// Lists the windows of the payments whose money might move from `start` to `end`. That includes a
// payment which is due outside those dates, if the weekend rule brings it inside.
pub fn Series.windows_between(self, start: Date, end: Date, rule: WeekendRule) -> List<Window> {
  // No payment goes missing, none is listed twice, and none is made up.
  spec counts = @counts_between(start, end, rule)
  claim result.size == counts.size
  claim every index, window in result { @is_window(counts[index], window) }

  var windows = List<Window>(), count = 0
  while @window(count) is some(window) {
    invariant 0 <= count <= max_repeats
      and lists(
        self,
        range_list(0, count).filter(done => @might_move(done, start, end, rule)),
        windows,
      )

    proof repeats_fit(self, count)

    // This step spares the prover a long search.
    proof whole_year_between(end, window.first)

    // A long interval can jump to the very end of the calendar, where a date can't be shifted.
    if window.first.year > end.year + 1 or rule.apply(window.first) > end { break }
    if rule.apply(window.last) >= start { windows.push(window) }
    count += 1
  }

  proof none_is_left(self, count, start, end, rule)
  windows
}

// Counts the payments that might have come before `start`, but might still be to come.
pub fn Series.count_open(self, start: Date, rule: WeekendRule) -> Size {
  claim every count: Size {
    if @might_move(count, start, start, rule)
        and rule.paid_day(@first_day(count)) < time.epoch_day(start) {
      result > 0
    }
  }

  windows = @windows_between(start, start, rule)
  spec counts = @counts_between(start, start, rule)
  prove every count: Size {
    if @might_move(count, start, start, rule) { counts.has(count) }
  } by {
    repeats_fit(self, count)
  }

  windows.count(window => rule.apply(window.first) < start)
}

// Whether a payment's money might have moved by the end of `date`.
pub spec fn Series.has_opened(self, count: Int, date: Date, rule: WeekendRule) -> Bool {
  @has_payment(count) and rule.paid_day(@first_day(count)) <= time.epoch_day(date)
}

// Counts the payments that have opened, by a binary search.
pub fn Series.count_by(self, date: Date, rule: WeekendRule) -> Size {
  claim every count: Size { @has_opened(count, date, rule) == (count < result) }

  var low = 0, high = max_repeats
  proof repeats_fit(self, high)
  while low < high {
    invariant 0 <= low <= high <= max_repeats and not @has_opened(high, date, rule)
    invariant low == 0 or @has_opened(low - 1, date, rule)

    middle = (low + high) / 2
    if @window(middle) is some(window) and rule.apply(window.first) <= date {
      low = middle + 1
    } else {
      high = middle
    }
  }

  prove every count: Size { @has_opened(count, date, rule) == (count < low) } by {
    opened_in_order(self, count, low - 1, date, rule)
  }

  low
}

// The earliest day of the first payment whose money can't move until after `date`.
pub fn Series.next_after(self, date: Date, rule: WeekendRule) -> Date? {
  claim if result is some(day) {
    day > date and any count: Size {
      @has_payment(count) and rule.paid_day(@first_day(count)) == time.epoch_day(day)
    }
  }

  claim every count: Size {
    if @has_payment(count) and not @has_opened(count, date, rule) {
      result is some(day) and time.epoch_day(day) <= rule.paid_day(@first_day(count))
    }
  }

  next = @count_by(date, rule)
  prove every count: Size {
    if count >= next and @has_payment(count) {
      @has_payment(next) and rule.paid_day(@first_day(next)) <= rule.paid_day(@first_day(count))
    }
  } by {
    payments_in_order(self, next, count, rule)
  }

  rule.apply((try @window(next)).first)
}

// Counts all its payments. Without `until`, those are as many as the calendar has room for.
pub fn Series.payment_count(self) -> Size {
  claim every count: Size { @has_payment(count) == (count < result) }

  @count_by(Date { year: 9999, month: 12, day: 31 }, :stay)
}

pub fn Series.final_window(self) -> Window {
  claim any count: Size {
    @has_payment(count) and @is_window(count, result) and not @has_payment(count + 1)
  }

  claim every count: Size {
    if @has_payment(count) {
      @first_day(count) <= time.epoch_day(result.first)
        and @last_day(count) <= time.epoch_day(result.last)
    }
  }

  last = @payment_count() - 1
  prove every count in 0..=last {
    @first_day(count) <= @first_day(last) and @last_day(count) <= @last_day(last)
  }

  @window(last) else panic("a series has a first payment")
}

// A series with no first date opens before any budget starts. July and August both have a 31st.
fn long_ago(month: Int, day: DayOfMonth) -> Date {
  Date.of(first_year - 1, month, day) else panic("July and August have 31 days")
}

// A payment that's due each month between two days. From 28 to 3 runs into the next month.
pub fn monthly(first: DayOfMonth, last: DayOfMonth) -> Series {
  claim result.repeat == :months(1) and result.opening.last.year < first_year
  claim result.opening.first.day == first and result.opening.last.day == last

  opening = Window {
    first: long_ago(7, first),
    last: long_ago(if last < first { 8 } else { 7 }, last),
  }

  Series { opening, repeat: :months(1) }
}

// A payment that's due each week between two weekdays, where 1 is Monday.
pub fn weekly(first_weekday: Int, last_weekday: Int) -> Series {
  first = add_days(long_ago(7, 1).monday(), first_weekday - 1)
  last = add_days(first, (last_weekday - first_weekday).floor_mod(7))
  Series { opening: Window { first, last }, repeat: :days(7) }
}
