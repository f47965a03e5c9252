// A budget's worst case over the chart and the five weeks after it, and what a move does to that.
import ./budget { Budget, Item }
import ./cases
import ./forecast
import ./money { Money }
import ./moves { Move }
import ./payments { Payment }

// The payments that are due, and the balance that they leave at the end of each day.
pub data WorstCase { due: List<Payment>, balances: List<Money> }

pub spec fn is_worst(steps: [Money], budget: Budget) -> Bool {
  steps.size == budget.forecast_days()
    and every day, balance in steps { balance.units == cases.balance(:worst, budget, day) }
}

pub fn WorstCase.of(budget: Budget) -> WorstCase {
  claim if succeeds { is_worst(result.balances, budget) }

  due = payments.expand(budget, budget.forecast_end())
  balances = worst_steps(budget.cash, due, budget.forecast_days())
  WorstCase { due, balances }
}

fn worst_steps(cash: Money, due: [Payment], days: Size) -> List<Money> {
  claim result.size == days
  claim every day, balance in result {
    balance.units == cash.units + payments.total_by(due, :worst, day)
  }

  forecast.balances(cash, due.map(payment => payment.worst()), days)
}

pub spec fn is_share(share: [Money], item: Item, budget: Budget) -> Bool {
  share.size == budget.forecast_days() and every day, total in share {
    total.units == cases.item_total(:worst, item, budget.start, day)
  }
}

// What one item has added to the worst case by the end of each day. A bill's share is negative.
pub fn share_of(budget: Budget, index: Size) -> List<Money> {
  claim is_share(result, budget.items[index], budget)

  due = payments.of_item(budget.items[index], index, budget.start, budget.forecast_end())
  worst_steps(0, due, budget.forecast_days())
}

// What a move does to the worst case. `due` has the bill's payments on their new dates.
pub data Effect { due: List<Payment>, old_share: [Money], new_share: List<Money> }

// `old_share` is the bill's `share_of`. It's slow to find, so callers keep it for all its moves.
pub fn Effect.of(move: Move, budget: Budget, old_share: [Money]) -> Effect {
  from old_share
  claim result.old_share == old_share and result.new_share.size == budget.forecast_days()
  claim every day, total in result.new_share {
    total.units
      == cases.series_total(:worst, budget.items[move.item], move.series, budget.start, day)
  }

  moved = moves.with_series(budget.items[move.item], move.series)
  due = payments.of_item(moved, move.item, budget.start, budget.forecast_end())
  new_share = worst_steps(0, due, budget.forecast_days())
  Effect { due, old_share, new_share }
}

// What the move adds to a day's balance.
pub fn Effect.gain_on(self, day: Size) -> Money { @new_share[day] - @old_share[day] }

// Counts the bill's payments that land on a payday in the first `days` days.
pub fn Effect.count_on(self, paydays: Set<Size>, days: Size) -> Int {
  @due.count(payment => payment.earliest < days and paydays.has(payment.earliest))
}

// The lowest point of the first `days` days, before and after a move.
pub data Rise { days: Size, before: Money, after: Money }

pub fn Rise.amount(self) -> Money { @after - @before }

pub fn rise_in(before: [Money], after: [Money], days: Size) -> Rise {
  claim result.days == days and days <= before.size and days <= after.size
  claim every day in 0..days { before[day] >= result.before and after[day] >= result.after }
  claim any day in 0..days { before[day] == result.before }
  claim any day in 0..days { after[day] == result.after }

  Rise {
    days,
    before: forecast.low_point(before[..days]).balance,
    after: forecast.low_point(after[..days]).balance,
  }
}
