// What a household says about its money.
import time { Date }
import ./money { Amount, Money }
import ./schedule { Series, WeekendRule }

pub type Kind = income | bill

// The least and the most that one payment might be.
pub data AmountRange { low: Amount, high: Amount } where low <= high

// A bill or a source of income.
pub data Item {
  name: Text,
  kind: Kind,
  amount: AmountRange,
  series: List<Series>,
  weekend: WeekendRule = :stay,
}

// `cash` is what's there as `start` begins. The chart runs from `start` to `end`, including both.
pub data Budget {
  title: Text,
  currency: Text,
  start: Date,
  end: Date,
  cash: Money,
  items: List<Item>,
} where start <= end

pub fn Budget.show(self, amount: Money) -> Text { money.show(amount, @currency) }
