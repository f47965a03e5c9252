import ./samples { date }

test "days of the month and of the week" {
  expect parse_schedule("monthly on 31st") == [schedule.monthly(31, 31)]
  expect parse_schedule("monthly  on 18 .. 21") == [schedule.monthly(18, 21)]
  expect parse_schedule("monthly on 15 and last")
    == [schedule.monthly(15, 15), schedule.monthly(31, 31)]
  expect parse_schedule("weekly on tuesday and sat..mon")
    == [schedule.weekly(2, 2), schedule.weekly(6, 1)]
}

test "a series from a first date" {
  opening = Window { first: date("2027-01-15"), last: date("2027-01-17") }
  (words, repeat) = each(
    ("once on", Repeat.once),
    ("every 10 days from", Repeat.days(10)),
    ("every 2 weeks from", Repeat.days(14)),
    ("every month from", Repeat.months(1)),
    ("every year from", Repeat.months(12)),
  )
  expect parse_schedule("{words} 2027-01-15..2027-01-17") == [Series { opening, repeat }]
}

test "a phrase that would need a guess is refused" {
  phrase = each(
    "",
    "monthly",
    "monthly on 0",
    "monthly on 32",
    "monthly on 1 15",
    "monthly on 1 and",
    "monthly on 1..",
    "weekly on s",
    "once on 2027-02-29",
    "once on 0227-01-15",
    "once on 2027-01-15..2027-01-14",
    "every 0 days from 2027-01-15",
    "every 2 fortnights from 2027-01-15",
    "every 999999 years from 2027-01-15",
    "every week from 2027-01-15..2027-01-22",
  )
  expect parse_schedule(phrase) fails Mistake { .. }
}

test "days that are joined by 'and' can't name a day twice" {
  phrase = each(
    "monthly on 31 and last",
    "monthly on 1..10 and 10..15",
    "monthly on 2 and 15 and 28..2",
    "monthly on 28..2 and 1",
    "weekly on fri and friday",
    "weekly on sat..mon and mon",
    "weekly on tue and sun..wed",
  )
  expect parse_schedule(phrase) fails Mistake { .. }
}

test "days that are joined by 'and' can be next to each other" {
  phrase =
    each("monthly on 30 and 31", "monthly on 28..2 and 3..27", "weekly on sat..mon and tue..fri")
  expect parse_schedule(phrase).size == 2
}

test "a series reads back as it was described" (offset: u16, repeat: Repeat) {
  first = schedule.add_days(date("2000-01-01"), offset)
  series = Series { opening: Window { first, last: first }, repeat }
  expect parse_schedule(describe(series)) == [series]
}
