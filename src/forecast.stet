// The balance at the end of each day, in the worst, expected and best case.
import ./money { Money }
import ./payments { Change, Payment, total_by }

// What a change has added to the balance, in cents, by the end of a day.
pub spec fn cents_by(change: Change, day: Int) -> Int {
  if change.day <= day { change.amount.units } else { 0 }
}

// The cash, plus all that has come in by the end of a day, less all that has gone out.
pub spec fn cents_on(day: Int, cash: Money, changes: [Change]) -> Int {
  cash.units + changes.sum(change => cents_by(change, day))
}

spec fn net_cents(day: Int, changes: [Change]) -> Int {
  changes.sum(change => if change.day == day { change.amount.units } else { 0 })
}

proof fn each_day_adds_its_own(day: Int, cash: Money, changes: [Change]) {
  claim cents_on(day, cash, changes) == cents_on(day - 1, cash, changes) + net_cents(day, changes)

  if changes.size > 0 {
    each_day_adds_its_own(day, cash, changes[..changes.size - 1])
  }
}

// Returns the balance at the end of each of the first `days` days.
pub fn balances(cash: Money, changes: [Change], days: Size) -> List<Money> {
  claim result.size == days
  claim every day in 0..days { result[day].units == cents_on(day, cash, changes) }

  var net = List.filled(days, Money(0))
  for done, change in changes {
    invariant every day in 0..days { net[day].units == net_cents(day, changes[..done]) }

    if change.day < days { net[change.day] += change.amount }
  }

  var steps = List<Money>(), balance = cash
  for today, amount in net {
    invariant steps.size == today and balance.units == cents_on(today - 1, cash, changes)

    proof each_day_adds_its_own(today, cash, changes)
    balance += amount
    steps.push(balance)
  }

  steps
}

// One way that a payment could really turn out.
spec fn could_be(payment: Payment, change: Change) -> Bool {
  cents = if payment.kind is :bill { -change.amount.units } else { change.amount.units }
  payment.earliest <= change.day <= payment.latest
    and payment.amount.low.units <= cents <= payment.amount.high.units
}

spec fn could_all_be(payments: [Payment], outcome: [Change]) -> Bool {
  outcome.size == payments.size
    and every i in 0..payments.size { could_be(payments[i], outcome[i]) }
}

spec fn is_outcome(steps: [Money], cash: Money, payments: [Payment], outcome: [Change]) -> Bool {
  could_all_be(payments, outcome)
    and every day in 0..steps.size { steps[day].units == cents_on(day, cash, outcome) }
}

pub data Forecast { worst: List<Money>, expected: List<Money>, best: List<Money> }
  where worst.size == expected.size == best.size

pub fn Forecast.of(cash: Money, payments: [Payment], days: Size) -> Forecast {
  claim result.worst.size == days

  // Each line is the exact balance of one way that the payments could turn out, so the band is no
  // wider than it has to be.
  claim is_outcome(result.worst, cash, payments, payments.map(payment => payment.worst()))
  claim is_outcome(result.expected, cash, payments, payments.map(payment => payment.expected()))
  claim is_outcome(result.best, cash, payments, payments.map(payment => payment.best()))

  claim every day in 0..days {
    result.worst[day].units == cash.units + total_by(payments, :worst, day)
      and result.best[day].units == cash.units + total_by(payments, :best, day)
      and result.worst[day] <= result.expected[day] <= result.best[day]
  }

  // However the payments turn out, each day's balance is inside the band.
  claim every outcome: List<Change> {
    if could_all_be(payments, outcome) {
      every day in 0..days {
        result.worst[day].units <= cents_on(day, cash, outcome) <= result.best[day].units
      }
    }
  }

  Forecast {
    worst: balances(cash, payments.map(payment => payment.worst()), days),
    expected: balances(cash, payments.map(payment => payment.expected()), days),
    best: balances(cash, payments.map(payment => payment.best()), days),
  }
}

pub data LowPoint { day: Size, balance: Money }

// Returns the lowest balance, and the first day that has it.
pub fn low_point(steps: [Money]) -> LowPoint {
  require steps.size > 0
  claim result.day < steps.size and result.balance == steps[result.day]
  claim every day in 0..steps.size { steps[day] >= result.balance }
  claim every day in 0..result.day { steps[day] > result.balance }

  var low = LowPoint { day: 0, balance: steps[0] }
  for day, balance in steps {
    if balance < low.balance { low = LowPoint { day, balance } }
  }

  low
}
