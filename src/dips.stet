// Finds the dips in the worst case, and the bills behind each.
import ./budget { Budget }
import ./money { Money }
import ./payments { Payment }

// All that one bill takes during a dip. `item` is its position in the budget's items.
pub data Cause { item: Size, count: Size, total: Money }

// A fall in the balance, which lasts until the balance next rises or the chart ends. `day` is when
// it reaches the bottom. The causes are the bills since the last rise, largest first.
pub data Dip { day: Size, balance: Money, causes: List<Cause> }

// `by_day` has the payments that make up each day's step.
pub fn find(cash: Money, steps: [Money], by_day: [List<Payment>]) -> List<Dip> {
  require steps.size == by_day.size

  var dips = List<Dip>(), last_rise = 0, previous = cash
  var bottom: Size? = none
  for day, balance in steps {
    if balance < previous { bottom = day }
    if balance > previous { last_rise = day }
    previous = balance

    ends_today = day + 1 == steps.size or steps[day + 1] > balance
    if ends_today and bottom.take() is some(lowest) {
      dips.push(Dip { day: lowest, balance, causes: causes_in(by_day[last_rise..lowest + 1]) })
    }
  }

  dips
}

fn causes_in(days: [List<Payment>]) -> List<Cause> {
  var by_item = Map<Size, Cause>()
  for payments in days {
    for payment in payments {
      if payment.kind is :income or payment.amount.high == 0 { continue }
      edit cause =
        by_item.get_or_insert(payment.item, Cause { item: payment.item, count: 0, total: 0 })
      cause.count += 1
      cause.total += payment.amount.high
    }
  }

  by_item.values().sorted_by(cause => -cause.total)
}

// Names a cause as in "Rent", or "Groceries ×2" if it was paid twice.
pub fn Cause.label(self, budget: Budget) -> Text {
  name = budget.items[@item].name
  if @count == 1 { name } else { "{name} ×{@count}" }
}

pub fn Dip.describe_causes(self, budget: Budget) -> Text {
  @causes.map(cause => "{cause.label(budget)} {budget.show(cause.total)}").join(", ")
}
