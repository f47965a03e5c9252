// Looks for the one change of date that most raises the lowest point. Paying sooner never raises a
// balance, so it only tries later dates.
import time { Date }
import ./budget { Budget, Delay, Item }
import ./cases
import ./forecast { LowPoint }
import ./money { Money }
import ./payments { Change, Payment }
import ./schedule { Series, Window }

// A bill's next payment is put off from `was_due` by `delay` days, and the rest follow in step.
pub data Move { item: Size, was_due: Date, delay: Delay, series: Series }

// `worst` and `low` are for the chart's days, once the move is made.
pub data Suggestion { move: Move, worst: List<Money>, low: LowPoint }

pub fn suggest(budget: Budget) -> Suggestion? {
  claim if succeeds and result is some(suggestion) { is_sound(suggestion, budget) }

  move = try best_move(budget)
  worst = charted_worst(after_move(budget, move))
  Suggestion { move, worst, low: forecast.low_point(worst) }
}

// The figures are those of the budget with the move made, and every one of them is above the old
// lowest point. The new lowest point holds until the bill is paid, even if that's off the chart.
pub spec fn is_sound(suggestion: Suggestion, budget: Budget) -> Bool {
  Suggestion { move, worst, low } = suggestion
  is_allowed(budget, move)
    and worst.size == budget.days()
    and every day, balance in worst {
      balance.units == worst_after(budget, move, day) and balance >= low.balance
    }
    and worst.get(low.day) == low.balance
    and any day in 0..budget.days() { cases.balance(:worst, budget, day) < low.balance.units }
    and any last in budget.days() - 1..budget.forecast_days() {
      is_paid_up(budget, move, last)
        and every day in 0..=last { worst_after(budget, move, day) >= low.balance.units }
    }
}

// By the end of this day, the moved bill has taken all that it used to take on the chart.
spec fn is_paid_up(budget: Budget, move: Move, day: Int) -> Bool {
  item = budget.items.get(move.item) else return false
  cases.series_total(:worst, item, move.series, budget.start, day)
    <= cases.item_total(:worst, item, budget.start, budget.days() - 1)
}

// Only a movable bill is moved, and no further than it can be.
spec fn is_allowed(budget: Budget, move: Move) -> Bool {
  budget.items.get(move.item) is some(item)
    and item.kind is :bill
    and 0 < move.delay <= item.max_delay
    and item.series[..] is [series]
    and puts_off_next(move, series, item, budget.start)
}

// The new dates are those of the next payment, `delay` days later. Changing to them drops no
// payment, since each other one was made before the start, or is due after the new date.
spec fn puts_off_next(move: Move, series: Series, item: Item, start: Date) -> Bool {
  move.series.repeat == series.repeat and any next in 0..schedule.max_repeats {
    is_next(next, series, item, start)
      and time.epoch_day(move.was_due) == series.first_day(next)
      and time.epoch_day(move.series.opening.first) == series.first_day(next) + move.delay
      and time.epoch_day(move.series.opening.last) == series.last_day(next) + move.delay
      and (not series.has_payment(next + 1)
        or series.first_day(next + 1) > series.first_day(next) + move.delay)
  }
}

// This payment can't have been made yet, and all those before it have been.
spec fn is_next(next: Int, series: Series, item: Item, start: Date) -> Bool {
  series.has_payment(next)
    and item.weekend.paid_day(series.first_day(next)) >= time.epoch_day(start)
    and every count in 0..next {
      due = if item.status is :paid { series.first_day(count) } else { series.last_day(count) }
      item.weekend.paid_day(due) < time.epoch_day(start)
    }
}

// The worst case, with the bill's new dates in place of its old ones.
spec fn worst_after(budget: Budget, move: Move, day: Int) -> Int {
  item = budget.items.get(move.item) else return 0
  cases.balance(:worst, budget, day)
    - cases.item_total(:worst, item, budget.start, day)
    + cases.series_total(:worst, item, move.series, budget.start, day)
}

spec fn helps(budget: Budget, move: Move) -> Bool {
  any lowest in 0..budget.days() {
    every day in 0..budget.days() {
      worst_after(budget, move, day) > cases.balance(:worst, budget, lowest)
    }
  }
}

fn charted_worst(budget: Budget) -> List<Money> {
  claim if succeeds {
    result.size == budget.days()
      and every day, balance in result { balance.units == cases.balance(:worst, budget, day) }
  }

  worst_steps(budget.cash, payments.expand(budget, budget.end), budget.days())
}

fn worst_steps(cash: Money, due: [Payment], days: Size) -> List<Money> {
  claim result.size == days
  claim every day, balance in result {
    balance.units == cash.units + payments.total_by(due, :worst, day)
  }

  forecast.balances(cash, due.map(payment => payment.worst()), days)
}

fn after_move(take budget: Budget, move: Move) -> Budget {
  claim result.start == (old budget).start and result.end == (old budget).end
  claim every day: Size {
    cases.balance(:worst, result, day) == worst_after(old budget, move, day)
  }

  budget.items[move.item] = with_series(budget.items[move.item], move.series)
  budget
}

fn with_series(item: Item, series: Series) -> Item {
  claim every start: Date {
    every day: Size {
      cases.item_total(:worst, result, start, day)
        == cases.series_total(:worst, item, series, start, day)
    }
  }

  Item { ..item, series: [series] }
}

// A higher lowest point wins. Among equals, it's best not to race the pay into the bank on a
// payday, and then to move the least.
data Candidate { move: Move, low: Money, on_paydays: Int }

fn best_move(budget: Budget) -> Move? {
  claim if succeeds and result is some(move) { is_allowed(budget, move) and helps(budget, move) }

  days = budget.forecast_days()
  due = payments.expand(budget, budget.forecast_end())
  worst = worst_steps(budget.cash, due, days)
  paydays = Set.of(due.filter(payment => payment.kind is :income).map(payment => payment.latest))

  var candidates = List<Candidate>()
  for index, item in budget.items {
    invariant every candidate in candidates {
      is_allowed(budget, candidate.move) and helps(budget, candidate.move)
    }

    moves = moves_of(item, index, budget)
    if moves.is_empty() { continue }
    before = payments.of_item(item, index, budget.start, budget.forecast_end())
    charted = before.count(payment => payment.earliest < budget.days())
    for move in moves {
      // A move is only kept if it's allowed, and raises the chart's lowest point.
      invariant every candidate in candidates {
        is_allowed(budget, candidate.move) and helps(budget, candidate.move)
      }

      moved = with_series(item, move.series)
      after = payments.of_item(moved, index, budget.start, budget.forecast_end())
      steps = rescheduled(worst, before, after)
      prove every day in 0..days { worst[day].units == cases.balance(:worst, budget, day) }
      prove every day in 0..days { steps[day].units == worst_after(budget, move, day) }

      // A payment that's pushed off the chart still has to be made, so the move has to help as far
      // as the day on which the last of them lands. If the forecast ends first, we can't tell.
      landing = after.get(charted - 1) else continue
      reach = max(budget.days(), landing.earliest + 1)
      if is_raised(worst, steps, budget.days()) and is_raised(worst, steps, reach) {
        candidates.push(Candidate {
          move,
          low: forecast.low_point(steps[..budget.days()]).balance,
          on_paydays: after[..charted].count(payment => paydays.has(payment.earliest)),
        })
      }
    }
  }

  candidates.min_by(candidate => (-candidate.low, candidate.on_paydays, candidate.move.delay))?.move
}

fn is_raised(before: [Money], after: [Money], days: Size) -> Bool {
  claim if result {
    any lowest in 0..days {
      every day in 0..days { after[day] > before[lowest] }
    }
  }

  forecast.low_point(after[..days]).balance > forecast.low_point(before[..days]).balance
}

// Returns the worst case with some payments taken out, and others put in.
fn rescheduled(worst: [Money], removed: [Payment], added: [Payment]) -> List<Money> {
  claim result.size == worst.size
  claim every day, balance in result {
    balance.units
      == worst[day].units
        - payments.total_by(removed, :worst, day)
        + payments.total_by(added, :worst, day)
  }

  (less, more) = (worst_steps(0, removed, worst.size), worst_steps(0, added, worst.size))
  List.filled_by(worst.size, day => worst[day] - less[day] + more[day])
}

// Lists the ways to put off an item whose next payment is on the chart.
fn moves_of(item: Item, index: Size, budget: Budget) -> List<Move> {
  claim every move in result { move.item == index and 0 < move.delay <= item.max_delay }
  claim every move in result { puts_off_next(move, item.series[0], item, budget.start) }

  if item.max_delay == 0 { return [] }
  series = item.series[0]
  count = next_payment(series, item, budget.start) else return []
  next = series.window(count) else panic("the next payment is one of the series")
  if item.weekend.apply(next.first) > budget.end { return [] }

  following = series.window(count + 1)
  var moves = List<Move>()
  for delay in 1..=item.max_delay {
    opening = Window {
      first: schedule.add_days(next.first, delay),
      last: schedule.add_days(next.last, delay),
    }

    // Going as far as the following payment would skip one, and not move it.
    if following is some(window) and opening.first >= window.first { break }
    moved = Series { ..series, opening }
    if not moved.overlaps() {
      moves.push(Move { item: index, was_due: next.first, delay, series: moved })
    }
  }

  moves
}

// Returns the number of the first payment that's still to come. It's none if one may already be on
// its way, since it's too late to move that.
fn next_payment(series: Series, item: Item, start: Date) -> Size? {
  claim if result is some(next) {
    next < schedule.max_repeats and is_next(next, series, item, start)
  }

  for count in 0..schedule.max_repeats {
    window = try series.window(count)
    if item.weekend.apply(window.first) >= start { return count }
    if item.status is not :paid and item.weekend.apply(window.last) >= start { return none }
  }

  none
}
