// The phrases in a budget that say when something is due, such as "monthly on 15 and last".
import time { Date }
import ./schedule { DayOfMonth, Interval, Repeat, Series, Window }

// Text that can't be understood, with what to tell the person who wrote it.
pub data Mistake { message: Text }

pub fn mistake(message: Str) -> Mistake { Mistake { message } }

// Splits "18..21" into its ends. A single value is both ends.
pub fn range_ends(text: Str) -> (Str, Str) {
  (first, last) = text.cut_text("..")
  (first.trim(), (last else first).trim())
}

pub fn parse_date(text: Str) -> Date {
  date =
    Date.parse(text) else fail mistake("expected a date such as 2027-01-31, but found '{text}'")
  if not (schedule.first_year <= date.year <= schedule.last_year) {
    fail mistake("{date} isn't in the years {schedule.first_year} to {schedule.last_year}")
  }

  date
}

pub fn parse_count(text: Str) -> Interval {
  count = text.parse_digits(10) else fail mistake("expected a whole number, but found '{text}'")
  Interval.of(count) else fail mistake("{text} isn't from 1 to 1,000,000")
}

fn parse_window(text: Str) -> Window {
  (first_text, last_text) = range_ends(text)
  (first, last) = (parse_date(first_text), parse_date(last_text))
  if last < first { fail mistake("the range {text} ends before it begins") }
  Window { first, last }
}

fn parse_day_of_month(text: Str) -> DayOfMonth {
  if text == "last" { return 31 }
  digits =
    ["st", "nd", "rd", "th"].filter_map(ending => text.strip_suffix(ending)).first() else text
  if digits.parse_digits(10) is some(number) and DayOfMonth.of(number) is some(day) { return day }
  fail mistake("expected a day from 1 to 31, or 'last', but found '{text}'")
}

const weekdays: [Str; 7] = [
  "monday", "tuesday", "wednesday", "thursday", "friday", "saturday", "sunday",
]

fn parse_weekday(text: Str) -> Int {
  index = weekdays.find_where(name => text == name or text == name[..3])
    else fail mistake("expected a day of the week, but found '{text}'")
  index + 1
}

fn parse_repeat(count: Interval, unit: Str) -> Repeat {
  too_long = mistake("every {count} {unit} is too far apart")
  match unit.trim_suffix("s") {
    "day" => :days(count)
    "week" => :days(Interval.of(count * 7) else fail too_long)
    "month" => :months(count)
    "year" => :months(Interval.of(count * 12) else fail too_long)
    else => fail mistake("expected days, weeks, months or years, but found '{unit}'")
  }
}

fn parse_repeating(count: Interval, unit: Str, dates: Str) -> Series {
  series = Series { opening: parse_window(dates), repeat: parse_repeat(count, unit) }
  if series.overlaps() { fail mistake("the range {dates} runs into the next payment") }

  series
}

// Reads days such as "1..3 and 15". A day that's named twice would be charged twice.
fn parse_joined(text: Str, parse_range: fn(Str, Str) -> Series fails Mistake) -> List<Series> {
  var joined = List<Series>()
  for days in text.split_text(" and ") {
    (first, last) = range_ends(days)
    series = parse_range(first, last)
    if joined.any(earlier => earlier.meets(series)) { fail mistake("'{text}' names a day twice") }

    joined.push(series)
  }

  joined
}

// Reads a phrase in lower case. It returns a series for each day that's joined by "and".
pub fn parse_schedule(phrase: Str) -> List<Series> {
  words = phrase.words().list()
  match words[..] {
    ["monthly", "on", _, ..] => parse_joined(
      words[2..].join(" "),
      (first, last) => schedule.monthly(parse_day_of_month(first), parse_day_of_month(last)),
    )
    ["weekly", "on", _, ..] => parse_joined(
      words[2..].join(" "),
      (first, last) => schedule.weekly(parse_weekday(first), parse_weekday(last)),
    )
    ["once", "on", dates] => [Series { opening: parse_window(dates), repeat: :once }]
    ["every", unit, "from", dates] => [parse_repeating(1, unit, dates)]
    ["every", count, unit, "from", dates] => [parse_repeating(parse_count(count), unit, dates)]
    else => fail mistake(
      "expected 'monthly on 1', 'weekly on friday', 'every 2 weeks from DATE' or 'once on DATE', but found '{phrase}'"
    )
  }
}

// Whether a phrase in lower case opens as a schedule does, whatever follows.
pub fn begins_as_schedule(phrase: Str) -> Bool {
  match phrase.words().list()[..] {
    ["monthly" | "weekly" | "once", "on", _, ..] => true
    ["every", _, "from", _, ..] | ["every", _, _, "from", _, ..] => true
    else => false
  }
}

// Writes a series as a phrase that `parse_schedule` reads back. Its `until` is an option of its
// own.
pub fn describe(series: Series) -> Text {
  Window { first, last } = series.opening
  dates = if first == last { "{first}" } else { "{first}..{last}" }
  match series.repeat {
    :once => "once on {dates}"
    :days(days) if days % 7 == 0 => "every {interval_text(days / 7, "week")} from {dates}"
    :days(days) => "every {interval_text(days, "day")} from {dates}"
    :months(months) => "every {interval_text(months, "month")} from {dates}"
  }
}

fn interval_text(count: Int, unit: Str) -> Text {
  if count == 1 { unit } else { "{count} {unit}s" }
}
