// The ways in which a bill may be put off. Paying sooner never raises a balance, so a move is
// always to a later date.
import time { Date }
import ./budget { Budget, Delay, Item }
import ./cases
import ./schedule { Series, Window }

// A bill's next payment is put off from `was_due` by `delay` days, and the rest follow in step.
// `next` is that payment's number in the bill's old series, which stopped at `was_until`.
pub data Move {
  item: Size,
  next: Size,
  was_due: Date,
  was_until: Date?,
  delay: Delay,
  series: Series,
}

pub fn Move.describe(self, budget: Budget) -> Text {
  dates = "from {budget.date_name(@was_due)} to {budget.date_name(@series.opening.first)}"
  "Move {budget.items[@item].name} {dates}"
}

// The bill's `until` date, if the move changes it.
pub fn Move.new_until(self) -> Date? {
  if @series.until == @was_until { none } else { @series.until }
}

pub fn Move.describe_until(self) -> Text? { "Change its 'until' to {try @new_until()}." }

// Only a movable bill is moved, and no further than it can be.
pub spec fn is_allowed(budget: Budget, move: Move) -> Bool {
  budget.items.get(move.item) is some(item)
    and item.kind is :bill
    and 0 < move.delay <= item.max_delay
    and item.series[..] is [series]
    and puts_off_next(move, series, item, budget.start)
}

// The new dates are those of the next payment, `delay` days later. Changing to them drops no
// payment, since each other one was made before the start, or is due after the new date.
pub spec fn puts_off_next(move: Move, series: Series, item: Item, start: Date) -> Bool {
  next = move.next
  move.series.repeat == series.repeat
    and move.was_until == series.until
    and takes_until_along(move.series, series)
    and is_next(next, series, item, start)
    and time.epoch_day(move.was_due) == series.first_day(next)
    and time.epoch_day(move.series.opening.first) == series.first_day(next) + move.delay
    and time.epoch_day(move.series.opening.last) == series.last_day(next) + move.delay
    and is_in_budget_years(move.series)
    and keeps_limit(move.series, series, next, item.max_delay)
    and keeps_payments(move.series, series, next)
    and (not series.has_payment(next + 1)
      or series.first_day(next + 1) > series.first_day(next) + move.delay)
}

// The move takes the earliest day of this payment, counted from the next, from `end` or before to
// after it.
pub spec fn Move.pushes(self, bill: Item, count: Int, end: Date) -> Bool {
  bill.series[..] is [series]
    and series.has_opened(@next + count, end, bill.weekend)
    and @series.has_payment(count)
    and not @series.has_opened(count, end, bill.weekend)
}

// A payment that a move takes from a plan's days to beyond them. `item` is its bill's position in
// the budget, and `day` is its new earliest day, after its weekend rule.
pub data PushedPayment { item: Size, day: Date }

// It's one of the moved bill's payments past `end`, and none of the others past `end` is sooner.
pub spec fn Move.is_first_past(self, payment: PushedPayment, bill: Item, end: Date) -> Bool {
  payment.item == @item
    and payment.day > end
    and any count: Size {
      @series.has_payment(count)
        and bill.weekend.paid_day(@series.first_day(count)) == time.epoch_day(payment.day)
    }
    and every count: Size {
      if @series.has_payment(count) and not @series.has_opened(count, end, bill.weekend) {
        time.epoch_day(payment.day) <= bill.weekend.paid_day(@series.first_day(count))
      }
    }
}

// The first payment that the move pushes past a plan's last day. `budget` has the old dates.
pub fn Move.first_pushed(self, budget: Budget) -> PushedPayment? {
  claim every count: Size {
    if @pushes(budget.items[@item], count, budget.forecast_end()) { result is not none }
  }

  claim if result is some(payment) {
    @is_first_past(payment, budget.items[@item], budget.forecast_end())
  }

  (bill, end) = (budget.items[@item], budget.forecast_end())
  [series] = bill.series[..] else panic("a movable bill has one series")
  were_due = series.count_by(end, bill.weekend) - @next
  if @series.count_by(end, bill.weekend) >= were_due { return none }
  PushedPayment { item: @item, day: try @series.next_after(end, bill.weekend) }
}

spec fn is_in_budget_years(series: Series) -> Bool {
  1900 <= series.opening.first.year
    and series.opening.last.year <= 2999
    and if series.until is some(until) { until.year <= 2999 }
}

// `until` stays, or else becomes the later day on which a payment is first due.
spec fn takes_until_along(moved: Series, series: Series) -> Bool {
  (some(now), some(was)) = (moved.until, series.until) else return moved.until == series.until
  now == was
    or (now > was and any count: Size {
      moved.has_payment(count) and moved.first_day(count) == time.epoch_day(now)
    })
}

// The limit holds for later payments too, although months differ in length.
spec fn keeps_limit(moved: Series, series: Series, next: Int, limit: Int) -> Bool {
  every count in 0..48 {
    if moved.has_payment(count) and series.has_payment(next + count) {
      moved.first_day(count) <= series.first_day(next + count) + limit
        and moved.last_day(count) <= series.last_day(next + count) + limit
    }
  }
}

// A bill that stops has just as many payments to come, however far off the last of them is.
spec fn keeps_payments(moved: Series, series: Series, next: Int) -> Bool {
  series.until is none
    or every count: Size { moved.has_payment(count) == series.has_payment(next + count) }
}

// This payment can't have been made yet, and all those before it have been.
spec fn is_next(next: Int, series: Series, item: Item, start: Date) -> Bool {
  series.has_payment(next)
    and item.weekend.paid_day(series.first_day(next)) >= time.epoch_day(start)
    and every count in 0..next {
      due = if item.status is :paid { series.first_day(count) } else { series.last_day(count) }
      item.weekend.paid_day(due) < time.epoch_day(start)
    }
}

pub fn with_series(item: Item, series: Series) -> Item {
  claim every start: Date {
    every day: Size {
      cases.item_total(:worst, result, start, day)
        == cases.series_total(:worst, item, series, start, day)
    }
  }

  Item { ..item, series: [series] }
}

// Lists the ways to put off an item whose next payment is by `end`, shortest first.
pub fn moves_of(item: Item, index: Size, start: Date, end: Date) -> List<Move> {
  claim every move in result { move.item == index and 0 < move.delay <= item.max_delay }
  claim every move in result { puts_off_next(move, item.series[0], item, start) }

  if item.max_delay == 0 { return [] }
  series = item.series[0]
  count = next_payment(series, item, start) else return []
  next = series.window(count) else panic("the next payment is one of the series")
  if item.weekend.apply(next.first) > end { return [] }

  following = series.window(count + 1)
  var moves = List<Move>()
  for delay in 1..=item.max_delay {
    invariant every move in moves { puts_off_next(move, series, item, start) }

    opening = Window {
      first: schedule.add_days(next.first, delay),
      last: schedule.add_days(next.last, delay),
    }

    // Going as far as the following payment would skip one, and not move it.
    if following is some(window) and opening.first >= window.first { break }

    moved = reopened(series, count, opening)
    if can_be_written(moved)
        and not moved.overlaps()
        and is_within_limit(moved, series, count, item.max_delay) {
      moves.push(Move {
        item: index,
        next: count,
        was_due: next.first,
        was_until: series.until,
        delay,
        series: moved,
      })
    }
  }

  moves
}

// The series from its `next` payment on, with that one put off to `opening`. If the last payment
// would be first due after `until`, that goes along with it.
fn reopened(series: Series, next: Size, opening: Window) -> Series {
  proved require series.has_payment(next) and series.first_day(next) < time.epoch_day(opening.first)
  proved require series.last_day(next) < time.epoch_day(opening.last)
  claim result.opening == opening and result.repeat == series.repeat
  claim takes_until_along(result, series)
  claim keeps_payments(result, series, next)

  endless = Series { opening, repeat: series.repeat }
  until = series.until else return endless
  left = series.payment_count() - next
  last =
    endless.window(left - 1) else panic("a budget's dates are far from the end of the calendar")
  prove every count: Size {
    endless.first_day(count) >= series.first_day(next + count)
      and endless.last_day(count) >= series.last_day(next + count)
  } by {
    schedule.none_comes_forward(series.repeat, series.opening.first, next, opening.first, count)
    schedule.none_comes_forward(series.repeat, series.opening.last, next, opening.last, count)
  }

  moved = Series { ..endless, until: max(until, last.first) }
  prove moved.has_payment(left - 1) and not moved.has_payment(left)
  prove every count: Size { moved.has_payment(count) == (count < left) } by {
    schedule.payments_in_order(moved, count, left - 1, :stay)
    schedule.payments_in_order(moved, left, count, :stay)
  }

  moved
}

fn can_be_written(series: Series) -> Bool {
  Window { first, last } = series.opening
  schedule.first_year <= first.year and max(last, series.until else last).year <= schedule.last_year
}

// Whatever a series' interval, its months and leap years have all come round after this many
// payments.
const payments_in_cycle = 12 * 4

// A monthly bill keeps its new day, so from 25 February to 7 March is 10 days, but is 13 in March.
fn is_within_limit(moved: Series, series: Series, next: Size, limit: Delay) -> Bool {
  claim if result { keeps_limit(moved, series, next, limit) }

  for count in 0..payments_in_cycle {
    (some(now), some(was)) = (moved.window(count), series.window(next + count)) else continue
    if time.days_between(was.first, now.first) > limit
        or time.days_between(was.last, now.last) > limit {
      return false
    }
  }

  true
}

// Returns the number of the first payment that's still to come. It's none if one may already be on
// its way, since it's too late to move that.
fn next_payment(series: Series, item: Item, start: Date) -> Size? {
  claim if result is some(next) {
    next < schedule.max_repeats and is_next(next, series, item, start)
  }

  for count in 0..schedule.max_repeats {
    window = try series.window(count)
    if item.weekend.apply(window.first) >= start { return count }
    if item.status is not :paid and item.weekend.apply(window.last) >= start { return none }
  }

  none
}
