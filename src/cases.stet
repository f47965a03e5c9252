// What the worst and the best case are, straight from the budget. Only claims use this. It adds up
// every payment that a series will ever have, so it shares no search or cut-off with the code.
// Amounts are in cents, and day 0 is the start.
import time { Date }
import ./budget { Budget, Item }
import ./schedule { Series, WeekendRule }

pub type Case = worst | best

// The balance at the end of a day.
pub spec fn balance(case: Case, budget: Budget, day: Int) -> Int {
  budget.cash.units + budget.items.sum(item => item_total(case, item, budget.start, day))
}

pub spec fn item_total(case: Case, item: Item, start: Date, day: Int) -> Int {
  item.series.sum(series => series_total(case, item, series, start, day))
}

pub spec fn series_total(case: Case, item: Item, series: Series, start: Date, day: Int) -> Int {
  range_list(0, schedule.max_repeats).sum(count => if series.has_payment(count) {
    payment_total(case, item, series.first_day(count), series.last_day(count), start, day)
  } else {
    0
  })
}

// A series that stops comes to those of the endless one's payments that are first due in time, each
// with its whole range.
pub proof fn only_what_is_due_in_time_counts(
  case: Case,
  item: Item,
  series: Series,
  until: Date,
  start: Date,
  day: Int,
) {
  require series.until == until

  spec endless = Series { ..series, until: none }
  claim series_total(case, item, series, start, day)
    == range_list(0, schedule.max_repeats).sum(count => {
      (first, last) = (endless.first_day(count), endless.last_day(count))
      is_made = endless.has_payment(count) and first <= time.epoch_day(until)
      if is_made { payment_total(case, item, first, last, start, day) } else { 0 }
    })
}

// Once a weekend has had time to pass, a bill that has stopped takes no more from the worst case.
pub proof fn a_stopped_bill_takes_no_more(
  bill: Item,
  series: Series,
  until: Date,
  start: Date,
  day: Int,
  later: Int,
) {
  require bill.kind is :bill and series.until == until
  require max(time.days_between(start, until), 0) + 2 <= day <= later
  claim series_total(:worst, bill, series, start, later)
    == series_total(:worst, bill, series, start, day)
}

// What one payment, due from `first` to `last`, has added to the balance by the end of a day.
pub spec fn payment_total(
  case: Case,
  item: Item,
  first: Int,
  last: Int,
  start: Date,
  day: Int,
) -> Int {
  (earliest, latest) = (paid_on(item, first, start), paid_on(item, last, start))
  if latest < 0 or (earliest < 0 and item.status is :paid) { return 0 }

  if is_early(case, item) {
    if max(earliest, first_open_day(item, start)) <= day {
      signed(item, item.amount.high.units)
    } else {
      0
    }
  } else {
    is_certain = earliest >= 0 or item.status is :unpaid
    if is_certain and latest <= day { signed(item, item.amount.low.units) } else { 0 }
  }
}

// A bill is early and large in the worst case, and so is pay in the best. The rest are late and
// small.
spec fn is_early(case: Case, item: Item) -> Bool { (item.kind is :bill) == (case is :worst) }

spec fn paid_on(item: Item, due: Int, start: Date) -> Int {
  item.weekend.paid_day(due) - time.epoch_day(start)
}

// A payment that has a weekend rule is never made on a weekend.
spec fn first_open_day(item: Item, start: Date) -> Int {
  if item.weekend is :stay { return 0 }
  WeekendRule.after.paid_day(time.epoch_day(start)) - time.epoch_day(start)
}

spec fn signed(item: Item, cents: Int) -> Int {
  if item.kind is :bill { -cents } else { cents }
}

// What really happens if a payment falls due on `due`. One that's made before the start is in the
// cash already.
spec fn real_total(item: Item, due: Int, cents: Int, start: Date, day: Int) -> Int {
  if 0 <= paid_on(item, due, start) <= day { signed(item, cents) } else { 0 }
}

// A mark only says on which side of the start a payment fell, and only if its range has both.
spec fn could_be_due(item: Item, first: Int, last: Int, due: Int, start: Date) -> Bool {
  is_open = paid_on(item, first, start) < 0 <= paid_on(item, last, start)
  first <= due <= last
    and (not is_open
      or item.status is :unknown
      or (paid_on(item, due, start) < 0) == (item.status is :paid))
}

// Whichever date and amount a payment takes, it never leaves less than the worst case has, or more
// than the best.
pub proof fn no_payment_leaves_the_band(
  item: Item,
  first: Int,
  last: Int,
  due: Int,
  cents: Int,
  start: Date,
  day: Int,
) {
  require could_be_due(item, first, last, due, start)
  require item.amount.low.units <= cents <= item.amount.high.units
  claim payment_total(:worst, item, first, last, start, day)
    <= real_total(item, due, cents, start, day)
  claim payment_total(:best, item, first, last, start, day)
    >= real_total(item, due, cents, start, day)
}

// Neither case is made up. Each payment has a date and an amount that give it, on every day.
pub proof fn each_case_could_happen(
  case: Case,
  item: Item,
  first: Int,
  last: Int,
  start: Date,
  day: Int,
) {
  require first <= last

  spec due = due_for(case, item, first, last, start)
  spec cents = if is_early(case, item) { item.amount.high.units } else { item.amount.low.units }
  claim could_be_due(item, first, last, due, start)
  claim payment_total(case, item, first, last, start, day)
    == real_total(item, due, cents, start, day)
}

spec fn due_for(case: Case, item: Item, first: Int, last: Int, start: Date) -> Int {
  is_overdue = paid_on(item, first, start) < 0
  if not is_early(case, item) {
    return if is_overdue and item.status is not :unpaid { first } else { last }
  }

  soonest = min(time.epoch_day(start) + first_open_day(item, start), last)
  if is_overdue and item.status is not :paid { soonest } else { first }
}
