import ./samples { date }

fn due(series: Series, start: Str, end: Str, rule: WeekendRule = :stay) -> Text {
  series.windows_between(date(start), date(end), rule)
    .map(window => if window.first == window.last {
      "{window.first}"
    } else {
      "{window.first}..{window.last}"
    })
    .join(" ")
}

fn series_from(first: Str, repeat: Repeat) -> Series {
  Series { opening: Window { first: date(first), last: date(first) }, repeat }
}

test "the 31st falls on the last day of a shorter month, and then comes back" {
  expect due(monthly(31, 31), "2027-01-01", "2027-04-30")
    == "2027-01-31 2027-02-28 2027-03-31 2027-04-30"
  expect due(monthly(30, 30), "2028-02-01", "2028-03-31") == "2028-02-29 2028-03-30"
  expect due(series_from("2027-08-31", :months(3)), "2027-01-01", "2028-06-01")
    == "2027-08-31 2027-11-30 2028-02-29 2028-05-31"
}

test "every month has a monthly bill exactly once" {
  day = each(1, 28, 29, 30, 31)
  windows = monthly(day, day).windows_between(date("1900-01-01"), date("2999-12-31"), :stay)
  expect windows.size == 1100 * 12
  for index, window in windows {
    expect (window.first.year, window.first.month) == (1900 + index / 12, index % 12 + 1)
    expect window.first.day == min(day, time.days_in_month(window.first.year, window.first.month))
  }
}

test "a range of days can run into the next month or week" {
  expect due(monthly(30, 2), "2027-02-01", "2027-02-28")
    == "2027-01-30..2027-02-02 2027-02-28..2027-03-02"
  expect due(weekly(6, 1), "2027-01-05", "2027-01-10") == "2027-01-09..2027-01-11"
}

test "nothing is due before a series opens" {
  expect due(series_from("2027-01-22", :days(14)), "2027-01-01", "2027-02-05")
    == "2027-01-22 2027-02-05"
  expect due(series_from("2027-01-22", :once), "2027-01-01", "2028-01-01") == "2027-01-22"
  expect due(series_from("2027-01-22", :once), "2027-01-23", "2028-01-01") == ""
}

test "each weekend rule moves Saturday and Sunday, and no other day" {
  friday_to_monday = date("2027-01-08").through(date("2027-01-11"))
  expect friday_to_monday.map(day => WeekendRule.stay.apply(day).day) == [8, 9, 10, 11]
  expect friday_to_monday.map(day => WeekendRule.before.apply(day).day) == [8, 8, 8, 11]
  expect friday_to_monday.map(day => WeekendRule.after.apply(day).day) == [8, 11, 11, 11]
  expect friday_to_monday.map(day => WeekendRule.nearest.apply(day).day) == [8, 8, 11, 11]
}

test "a weekend rule carries a payment across either end of the dates" {
  // 1 May 2027 is a Saturday.
  expect due(monthly(1, 1), "2027-04-02", "2027-04-30", :before) == "2027-05-01"
  expect due(monthly(1, 1), "2027-05-01", "2027-05-31", :before) == ""
  expect due(monthly(1, 1), "2027-05-03", "2027-05-31", :after) == "2027-05-01"
  expect due(monthly(1, 1), "2027-04-02", "2027-05-02", :after) == ""
}

fn ending(series: Series, until: Str) -> Series { Series { ..series, until: date(until) } }

test "a payment is made on its until date, and none after it" {
  expect due(ending(monthly(10, 10), "2027-03-10"), "2027-02-01", "2028-01-01")
    == "2027-02-10 2027-03-10"
  expect due(ending(monthly(10, 10), "2027-03-09"), "2027-02-01", "2028-01-01") == "2027-02-10"
  expect due(ending(monthly(31, 31), "2027-02-28"), "2027-02-01", "2028-01-01") == "2027-02-28"
}

test "until goes by the first day of a range, before any weekend rule" {
  expect due(ending(monthly(30, 2), "2027-01-30"), "2027-02-01", "2028-01-01")
    == "2027-01-30..2027-02-02"

  // 1 May 2027 is a Saturday.
  expect due(ending(monthly(1, 1), "2027-05-01"), "2027-05-03", "2028-01-01", :after)
    == "2027-05-01"
  expect due(ending(monthly(1, 1), "2027-04-30"), "2027-04-02", "2028-01-01", :before) == ""
}

test "a series that stops has a last payment, and no next one after that" {
  series = ending(series_from("2027-01-22", :days(14)), "2027-02-18")
  expect series.final_window().first == date("2027-02-05")
  expect series.next_after(date("2027-02-04"), :stay) == date("2027-02-05")
  expect series.next_after(date("2027-02-05"), :stay) is none
}
