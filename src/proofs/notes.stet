part of notes

// A bill is counted if one of its payments has its earliest day from the start to `day`.
proof fn counted_if_due(bill: Item, start: Date, day: Int) {
  claim every series in bill.series {
    every count: Size {
      if bill.kind is :bill
          and series.has_payment(count)
          and 0 <= bill.weekend.paid_day(series.first_day(count)) - time.epoch_day(start) <= day {
        is_counted(bill, start, day)
      }
    }
  } by {
    counted_in_range(bill, series, count, start, day)
  }
}

proof fn counted_in_range(bill: Item, series: Series, count: Size, start: Date, day: Int) {
  spec paid = bill.weekend.paid_day(series.first_day(count)) - time.epoch_day(start)
  claim if bill.kind is :bill and series.has_payment(count) and 0 <= paid <= day {
    cases.payment_total(:worst, bill, series.first_day(count), series.last_day(count), start, day)
      == -bill.amount.high.units
  }
}
