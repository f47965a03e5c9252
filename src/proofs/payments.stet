part of payments

spec fn window_total(case: Case, item: Item, window: Window, start: Date, day: Int) -> Int {
  cases.payment_total(
    case,
    item,
    time.epoch_day(window.first),
    time.epoch_day(window.last),
    start,
    day,
  )
}

// A payment that `windows_between` leaves out was made before the start, or comes after the end.
proof fn no_other_payment_counts(
  case: Case,
  item: Item,
  series: Series,
  windows: [Window],
  start: Date,
  end: Date,
  day: Int,
) {
  spec counts = series.counts_between(start, end, item.weekend)

  require windows.size == counts.size
  require every index, window in windows { series.is_window(counts[index], window) }
  require day <= time.epoch_day(end) - time.epoch_day(start)

  claim windows.sum(each => window_total(case, item, each, start, day))
    == cases.series_total(case, item, series, start, day)

  prove windows.map(each => window_total(case, item, each, start, day)) == counts.map(
    count => cases.payment_total(
      case,
      item,
      series.first_day(count),
      series.last_day(count),
      start,
      day,
    )
  )
  prove every count in range_list(0, schedule.max_repeats) {
    if series.has_payment(count) and not series.might_move(count, start, end, item.weekend) {
      cases.payment_total(case, item, series.first_day(count), series.last_day(count), start, day)
        == 0
    }
  } by {
    // A range's two ends are in order,
    schedule.ends_in_order(series, count)

    // and stay so after the weekend rule. So they bound every day on which it could be paid.
    schedule.paid_in_order(item.weekend, series.first_day(count), series.last_day(count))
  }

  filter_sum(
    range_list(0, schedule.max_repeats),
    count => series.might_move(count, start, end, item.weekend),
    count => cases.payment_total(
      case,
      item,
      series.first_day(count),
      series.last_day(count),
      start,
      day,
    ),
  )
}
