// Expands a budget's bills and income into single payments. A day is counted from the start, which
// is day 0.
import time { Date }
import ./budget { AmountRange, Budget, Item, Kind }
import ./cases { Case }
import ./forecast
import ./money { Amount, Money }
import ./schedule { Series, WeekendRule, Window }

part proofs/payments

// Money that moves on one day. It's negative for a bill.
pub data Change { day: Size, amount: Money }

// One bill or one payday. Its days are those on which the money might move, after the weekend rule.
pub data Payment {
  item: Size,  // its position in the budget's items
  kind: Kind,
  amount: AmountRange,
  earliest: Size,
  latest: Size,
  likely_day: Size,
  likely_amount: Amount,
} where earliest <= likely_day <= latest and amount.low <= likely_amount <= amount.high

// The worst case has bills early and large, and income late and small.
pub fn Payment.worst(self) -> Change {
  match @kind {
    :bill => Change { day: @earliest, amount: -@amount.high }
    :income => Change { day: @latest, amount: @amount.low }
  }
}

pub fn Payment.best(self) -> Change {
  match @kind {
    :bill => Change { day: @latest, amount: -@amount.low }
    :income => Change { day: @earliest, amount: @amount.high }
  }
}

pub fn Payment.expected(self) -> Change {
  Change { day: @likely_day, amount: if @kind is :bill { -@likely_amount } else { @likely_amount } }
}

// What a payment has added to the balance by the end of a day, in cents.
pub spec fn Payment.cents_by(self, case: Case, day: Int) -> Int {
  forecast.cents_by(if case is :worst { @worst() } else { @best() }, day)
}

pub spec fn total_by(payments: [Payment], case: Case, day: Int) -> Int {
  payments.sum(payment => payment.cents_by(case, day))
}

// The payments add up to more than can be counted in cents.
pub data TooMuchMoney {}

// A tenth of what Money can hold, so that sums and differences of balances fit too.
const max_total: Money = 9_000_000_000_000_000

// Lists every payment that might fall from the budget's start to `end`, in the order of its items.
pub fn expand(budget: Budget, end: Date) -> List<Payment> {
  // Up to `end`, they come to just what the budget says, with each payment counted once.
  claim if succeeds {
    every case: Case {
      every day in 0..=time.days_between(budget.start, end) {
        budget.cash.units + total_by(result, case, day) == cases.balance(case, budget, day)
      }
    }
  }

  var payments = List<Payment>(), total: Money = 0
  for index, item in budget.items {
    invariant every case: Case {
      every day in 0..=time.days_between(budget.start, end) {
        total_by(payments, case, day)
          == budget.items[..index].sum(done => cases.item_total(case, done, budget.start, day))
      }
    }

    due = of_item(item, index, budget.start, end)
    for payment in due {
      total += payment.amount.high
      if total > max_total { fail TooMuchMoney {} }
    }

    payments.append(due)
  }

  payments
}

pub fn of_item(item: Item, index: Size, start: Date, end: Date) -> List<Payment> {
  claim every case: Case {
    every day in 0..=time.days_between(start, end) {
      total_by(result, case, day) == cases.item_total(case, item, start, day)
    }
  }

  var payments = List<Payment>()
  for done, series in item.series {
    invariant every case: Case {
      every day in 0..=time.days_between(start, end) {
        total_by(payments, case, day)
          == item.series[..done].sum(each => cases.series_total(case, item, each, start, day))
      }
    }

    payments.append(of_series(series, item, index, start, end))
  }

  payments
}

fn of_series(series: Series, item: Item, index: Size, start: Date, end: Date) -> List<Payment> {
  claim every case: Case {
    every day in 0..=time.days_between(start, end) {
      total_by(result, case, day) == cases.series_total(case, item, series, start, day)
    }
  }

  windows = series.windows_between(start, end, item.weekend)
  var payments = List<Payment>()
  for done, window in windows {
    invariant every case: Case {
      every day: Size {
        total_by(payments, case, day)
          == windows[..done].sum(each => window_total(case, item, each, start, day))
      }
    }

    if item.status is not :paid or item.weekend.apply(window.first) >= start {
      payments.push(payment_in(window, item, index, start))
    }
  }

  prove every case: Case {
    every day in 0..=time.days_between(start, end) {
      windows.sum(each => window_total(case, item, each, start, day))
        == cases.series_total(case, item, series, start, day)
    }
  } by {
    no_other_payment_counts(case, item, series, windows, start, end, day)
  }

  payments
}

fn payment_in(window: Window, item: Item, index: Size, start: Date) -> Payment {
  claim if item.status is not :paid or item.weekend.apply(window.first) >= start {
    every case: Case {
      every day: Size {
        result.cents_by(case, day) == window_total(case, item, window, start, day)
      }
    }
  }

  earliest = time.days_between(start, item.weekend.apply(window.first))
  likely_day = time.days_between(start, item.weekend.apply(middle_date(window, item.kind)))
  latest = time.days_between(start, item.weekend.apply(window.last))

  // With a weekend rule, a payment that's overdue on a Saturday still waits for Monday.
  soonest = if item.weekend is :stay {
    0
  } else {
    time.days_between(start, WeekendRule.after.apply(start))
  }

  // A payment that might have come before the start might be in the cash already, and then there's
  // nothing more to come.
  is_in_doubt = earliest < 0 and item.status is :unknown
  Payment {
    item: index,
    kind: item.kind,
    amount: if is_in_doubt { AmountRange { ..item.amount, low: 0 } } else { item.amount },
    earliest: max(earliest, soonest),
    latest,
    likely_day: max(likely_day, soonest),
    likely_amount: if is_in_doubt and likely_day < 0 {
      0
    } else {
      middle_amount(item.amount, item.kind)
    },
  }
}

// Where the middle falls between two days or two cents, these take the more careful one.
fn middle_date(window: Window, kind: Kind) -> Date {
  spread = time.days_between(window.first, window.last)
  schedule.add_days(window.first, if kind is :bill { spread / 2 } else { spread.ceil_div(2) })
}

fn middle_amount(amount: AmountRange, kind: Kind) -> Amount {
  cents = amount.low.units + amount.high.units
  Money.units(if kind is :bill { cents.ceil_div(2) } else { cents / 2 })
}

// Lists the payments that the worst case has on each of the first `days` days.
pub fn by_worst_day(payments: [Payment], days: Size) -> List<List<Payment>> {
  var by_day = List.filled(days, List<Payment>())
  for payment in payments {
    if edit by_day.get(payment.worst().day) is some(on_day) { on_day.push(payment) }
  }

  by_day
}

// The days on which the worst case has pay.
pub fn paydays(payments: [Payment]) -> Set<Size> {
  Set.of(payments.filter(payment => payment.kind is :income).map(payment => payment.latest))
}
