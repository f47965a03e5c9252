// A plan for the chart's days and the five weeks after: the bills to move, and the money to bring
// in.
import ./budget { Budget, Item }
import ./loans { Loan }
import ./money { Money }
import ./moves { Move, Rise }
import ./payments
import ./plan_search

pub const max_movable = 20

// The budget has more movable bills than a plan can choose among.
pub data TooManyMovable { count: Size }

// `without` is the worst case if no bill is moved. It and `rise` are for all the plan's days.
pub data Plan { moves: List<Move>, rise: Rise, loans: List<Loan>, without: List<Money> }

pub fn Plan.of(budget: Budget) -> Plan {
  count = budget.items.count(item => item.max_delay > 0)
  if count > max_movable { fail TooManyMovable { count } }

  chosen = plan_search.best_moves(budget)
  (without, worst) = (worst_case(budget), worst_case(with_moves(budget, chosen)))
  Plan {
    moves: chosen,
    rise: moves.rise_in(without, worst, worst.size),
    loans: loans.find(worst, budget.cushion),
    without,
  }
}

// A moved bill starts from a payment that's still to come, and can't be put off again.
pub fn with_moves(take budget: Budget, chosen: [Move]) -> Budget {
  for move in chosen {
    budget.items[move.item] = Item {
      ..budget.items[move.item],
      series: [move.series],
      status: :unknown,
      max_delay: 0,
    }
  }

  budget
}

fn worst_case(budget: Budget) -> List<Money> {
  due = payments.expand(budget, budget.forecast_end())
  moves.worst_steps(budget.cash, due, budget.forecast_days())
}

pub fn heading(budget: Budget) -> Text { "Plan, up to {budget.date_name(budget.forecast_end())}" }

// The plan in words, a sentence or two to a line.
pub fn Plan.lines(self, budget: Budget) -> List<Text> {
  var lines = @moves.map(move => "{move.describe(budget)}.")
  if not @moves.is_empty() { lines.push(@describe_rise(budget)) }
  lines += @loans.map(loan => describe_loan(loan, budget))
  if lines.is_empty() { ["Nothing needs to change."] } else { lines }
}

pub fn Plan.describe_rise(self, budget: Budget) -> Text {
  "The lowest point rises from {budget.show(@rise.before)} to {budget.show(@rise.after)}."
}

fn describe_loan(loan: Loan, budget: Budget) -> Text {
  repayment = if loan.last + 1 < budget.forecast_days() {
    "You can pay it back on {budget.day_name(loan.last + 1)}."
  } else {
    "You can't pay it all back by {budget.day_name(loan.last)}."
  }

  "Bring in {budget.show(loan.amount)} by {budget.day_name(loan.first)}. {repayment}"
}
