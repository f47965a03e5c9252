import time
import ./households { Household }
import ./model { plus }
import ./samples { budget_for, budget_of, date }

type Offset = Int where 0 <= it <= 1500
type Months = Int where 1 <= it <= 60

// The claims stop at the 48th payment. The calendar starts again after 4,800 months, and these
// dates are either side of 2100, which isn't a leap year.
test "no payment is ever brought forward, or put off past the limit" (
  offset: Offset,
  spread: households.Small,
  months: Months,
  limit: Delay,
) {
  set_time_limit(120s)
  for first in [date("2027-02-20"), date("2096-01-20")].map(day => plus(day, offset)) {
    series = Series {
      opening: Window { first, last: plus(first, spread) },
      repeat: :months(months),
    }

    budget = budget_of(0, ["bill Loan: 1, monthly on 1"])
    item = Item { ..budget.items[0], series: [series], max_delay: limit }
    for move in moves_of(item, 0, first, first) {
      for count in 0..4800 / months.gcd(4800) {
        (some(was), some(now)) = (series.window(count), move.series.window(count)) else break
        expect 0 <= time.days_between(was.first, now.first) <= limit
        expect 0 <= time.days_between(was.last, now.last) <= limit
      }
    }
  }
}

// The moves that are allowed on 7 January 2027, for a bill that can move by 14 days.
fn moves_until(dates: Str, until: Str) -> List<Move> {
  budget = budget_of(0, ["bill Loan: 1, {dates}, movable, until {until}"])
  moves_of(budget.items[0], 0, budget.start, budget.forecast_end())
}

fn delays_until(dates: Str, until: Str) -> List<Int> {
  moves_until(dates, until).map(move => Int(move.delay))
}

test "until goes along with a last payment that would be past it, however far off that is" {
  month = each("2027-01", "2027-02", "2027-06", "2999-12")
  dates = each("monthly on 10", "monthly on 10..20", "monthly on 10, weekend before")
  until = each(10, 13, 28)
  expect moves_until(dates, "{month}-{until}").map(move => move.new_until())
    == List.filled_by(14, index => if 11 + index > until {
      date("{month}-{11 + index}")
    } else {
      none
    })
}

test "until follows the last payment's own day, which a short month may not put off at all" {
  expect moves_until("monthly on 28", "2027-02-28").first_items(4).map(move => move.new_until())
    == [none, none, none, date("2027-03-01")]
}

test "no move takes until past the year 2999" {
  expect delays_until("monthly on 27", "2999-12-{each(27, 31)}") == [1, 2, 3, 4]
}

// This doesn't ask where the until date goes.
test "giving a bill a last date never takes a move away" (household: Household, seed: u16) {
  set_time_limit(120s)
  for model in [household.model(), households.winding_down(seed)] {
    budget = budget_for(model)
    for index, item in budget.items {
      if not item.has_payments_left(budget.start) { continue }
      endless = with_series(item, Series { ..item.series[0], until: none })
      delays = [item, endless].map(
        bill => moves_of(bill, index, budget.start, budget.forecast_end()).map(move => move.delay)
      )
      expect delays[1].all(delay => delays[0].has(delay))
    }
  }
}

test "a bill with no payments left isn't moved" {
  expect delays_until("monthly on 10", "2027-01-09") == []
}

// 25 February to 11 March is 14 days, but 25 March to 11 April would be 17.
test "a payment that's after the until date doesn't limit a move" {
  expect delays_until("every month from 2027-02-25", "2027-03-24").last() == 14
  expect delays_until("every month from 2027-02-25", "2027-04-24").last() == 11
}
