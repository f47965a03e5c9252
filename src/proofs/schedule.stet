part of schedule

spec fn lists(series: Series, counts: [Int], windows: [Window]) -> Bool {
  windows.size == counts.size
    and every index, window in windows { series.is_window(counts[index], window) }
}

// Each repeat is at least a day after the one before.
proof fn repeats_advance(repeat: Repeat, opening: Date, count: Int, later: Int) {
  require 0 <= count <= later
  decreases later - count
  claim repeat.due_day(opening, later)
    >= min(repeat.due_day(opening, count) + later - count, past_calendar)

  if count < later { repeats_advance(repeat, opening, count, later - 1) }
}

proof fn repeats_fit(series: Series, count: Int) {
  claim if series.has_payment(count) { count < max_repeats }
}

// No weekend rule can bring a payment back across a whole year.
proof fn whole_year_between(end: Date, due: Date) {
  claim if due.year > end.year + 1 { time.epoch_day(due) > time.epoch_day(end) + 2 }
}

// A weekend rule never changes the order of two days.
pub proof fn paid_in_order(rule: WeekendRule, due: Int, later: Int) {
  require due <= later
  claim rule.paid_day(due) <= rule.paid_day(later)
}

// The search can stop at the first payment that's past the end.
proof fn none_is_left(series: Series, count: Int, start: Date, end: Date, rule: WeekendRule) {
  require 0 <= count <= max_repeats
  require not series.has_payment(count)
    or rule.paid_day(series.first_day(count)) > time.epoch_day(end)
  claim series.counts_between(start, end, rule)
    == range_list(0, count).filter(done => series.might_move(done, start, end, rule))

  prove every later in count..max_repeats { not series.might_move(later, start, end, rule) } by {
    repeats_advance(series.repeat, series.opening.first, count, later)
  }

  prove range_list(0, max_repeats) == range_list(0, count) + range_list(count, max_repeats)

  filter_none(range_list(count, max_repeats), done => series.might_move(done, start, end, rule))
}

// A short month can bring the two ends of a range together, but never swaps them.
pub proof fn ends_in_order(series: Series, count: Int) {
  require series.has_payment(count)
  claim series.first_day(count) <= series.last_day(count)
}

pub proof fn payments_in_order(series: Series, count: Int, later: Int, rule: WeekendRule) {
  claim if 0 <= count <= later and series.has_payment(later) {
    series.has_payment(count)
      and rule.paid_day(series.first_day(count)) <= rule.paid_day(series.first_day(later))
  }
}

proof fn opened_in_order(series: Series, count: Int, later: Int, date: Date, rule: WeekendRule) {
  claim if 0 <= count <= later and series.has_opened(later, date, rule) {
    series.has_opened(count, date, rule)
  }

  payments_in_order(series, count, later, rule)
}

// Starting again from a later day brings no payment forward, although months differ in length.
pub proof fn none_comes_forward(repeat: Repeat, opening: Date, next: Int, later: Date, count: Int) {
  require next >= 0 and count >= 0 and repeat.due_day(opening, next) < time.epoch_day(later)
  claim repeat.due_day(later, count) >= repeat.due_day(opening, next + count)
}
