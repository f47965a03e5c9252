// The worst case that moves are judged by. It covers the chart and the five weeks after it.
import ./budget { Budget }
import ./cases
import ./forecast
import ./money { Money }
import ./payments { Payment }

// The payments that are due, and the balance that they leave at the end of each day.
pub data WorstCase { due: List<Payment>, balances: List<Money> }

pub spec fn is_worst(steps: [Money], budget: Budget) -> Bool {
  steps.size == budget.forecast_days()
    and every day, balance in steps { balance.units == cases.balance(:worst, budget, day) }
}

pub fn WorstCase.of(budget: Budget) -> WorstCase {
  claim if succeeds { is_worst(result.balances, budget) }

  due = payments.expand(budget, budget.forecast_end())
  balances = worst_steps(budget.cash, due, budget.forecast_days())
  WorstCase { due, balances }
}

pub fn worst_steps(cash: Money, due: [Payment], days: Size) -> List<Money> {
  claim result.size == days
  claim every day, balance in result {
    balance.units == cash.units + payments.total_by(due, :worst, day)
  }

  forecast.balances(cash, due.map(payment => payment.worst()), days)
}

// The lowest point of the first `days` days, before and after a move.
pub data Rise { days: Size, before: Money, after: Money }

pub fn Rise.amount(self) -> Money { @after - @before }

pub fn rise_in(before: [Money], after: [Money], days: Size) -> Rise {
  claim result.days == days and days <= before.size and days <= after.size
  claim every day in 0..days { before[day] >= result.before and after[day] >= result.after }
  claim any day in 0..days { before[day] == result.before }
  claim any day in 0..days { after[day] == result.after }

  Rise {
    days,
    before: forecast.low_point(before[..days]).balance,
    after: forecast.low_point(after[..days]).balance,
  }
}
