// A plan for the chart's days and the five weeks after: the bills to move, and the money to bring
// in.
import ./budget { Budget, Item }
import ./cases
import ./forecast
import ./loans { Loan }
import ./money { Money }
import ./moves { Move, PushedPayment }
import ./plan_search
import ./worst_case { Rise, WorstCase, is_worst }

pub const max_movable = 20

// The budget has more movable bills than a plan can choose among.
pub data TooManyMovable { count: Size }

// `without` is the worst case if no bill is moved. It and `rise` are for all the plan's days.
pub data Plan {
  moves: List<Move>,
  pushed: List<PushedPayment>,  // the first of each moved bill that has any
  rise: Rise,
  loans: List<Loan>,
  without: List<Money>,
}

// Each move that pushes any payment has its first one listed. `budget` has the old dates.
pub spec fn lists_pushed(pushed: [PushedPayment], chosen: [Move], budget: Budget) -> Bool {
  every move in chosen {
    budget.items.get(move.item) is some(bill) and every count: Size {
      if move.pushes(bill, count, budget.forecast_end()) {
        any payment in pushed { move.is_first_past(payment, bill, budget.forecast_end()) }
      }
    }
  }
}

// `planned` is the budget with the moved bills' new dates, and nothing else that counts is changed.
spec fn has_moves(planned: Budget, budget: Budget, chosen: [Move]) -> Bool {
  planned == Budget { ..budget, items: planned.items }
    and planned.items.size == budget.items.size
    and every move in chosen {
      move.item < budget.items.size
        and is_moved(planned.items[move.item], budget.items[move.item], move)
    }
    and every index, item in budget.items {
      planned.items[index] == item or any move in chosen { move.item == index }
    }
}

spec fn is_moved(now: Item, was: Item, move: Move) -> Bool {
  (now.name, now.kind, now.amount, now.weekend) == (was.name, was.kind, was.amount, was.weekend)
    and now.series[..] is [series]
    and series == move.series
    and now.status is :unknown
    and now.max_delay == 0
}

spec fn is_lowest(lowest: Money, budget: Budget, days: Int) -> Bool {
  every day in 0..days { cases.balance(:worst, budget, day) >= lowest.units }
    and any day in 0..days { cases.balance(:worst, budget, day) == lowest.units }
}

// With this bill back on its old dates, some day would be below `lowest`.
spec fn is_needed(move: Move, planned: Budget, budget: Budget, lowest: Money, days: Int) -> Bool {
  planned.items.get(move.item) is some(now)
    and budget.items.get(move.item) is some(was)
    and any day in 0..days { worst_with(planned, now, was, day) < lowest.units }
}

spec fn worst_with(planned: Budget, now: Item, was: Item, day: Int) -> Int {
  cases.balance(:worst, planned, day)
    - cases.item_total(:worst, now, planned.start, day)
    + cases.item_total(:worst, was, planned.start, day)
}

// The plan's figures are those of the budget before and after its moves, over this many days.
pub spec fn is_sound(plan: Plan, planned: Budget, budget: Budget, days: Int) -> Bool {
  plan_search.are_allowed(plan.moves, budget)
    and has_moves(planned, budget, plan.moves)
    and is_worst(plan.without, budget)
    and is_lowest(plan.rise.before, budget, days)
    and is_lowest(plan.rise.after, planned, days)
    and every move in plan.moves { is_needed(move, planned, budget, plan.rise.after, days) }
}

// Returns the plan, and the budget with its dates.
pub fn make(budget: Budget) -> (Plan, Budget) {
  claim if succeeds { is_sound(result.0, result.1, budget, budget.forecast_days()) }
  claim if succeeds { lists_pushed(result.0.pushed, result.0.moves, budget) }
  claim if succeeds {
    every steps: List<Money> {
      if is_worst(steps, result.1) { loans.are_exact(result.0.loans, steps, budget.cushion) }
    }
  }

  count = budget.items.count(item => item.max_delay > 0)
  if count > max_movable { fail TooManyMovable { count } }

  chosen = plan_search.best_moves(budget)
  planned = with_moves(budget, chosen)
  (without, worst) = (WorstCase.of(budget).balances, WorstCase.of(planned).balances)
  rise = worst_case.rise_in(without, worst, worst.size)
  for done, move in chosen {
    invariant every earlier in chosen[..done] {
      is_needed(earlier, planned, budget, rise.after, worst.size)
    }

    lowest = lowest_with(planned, move.item, budget.items[move.item])
    if lowest >= rise.after { panic("a plan has the fewest moves, so each is needed") }
  }

  pushed = chosen.filter_map(move => move.first_pushed(budget))
  (Plan { moves: chosen, pushed, rise, loans: loans.find(worst, budget.cushion), without }, planned)
}

// A moved bill starts from a payment that's still to come, and can't be put off again.
fn with_moves(budget: Budget, chosen: [Move]) -> Budget {
  proved require plan_search.are_allowed(chosen, budget)
  claim has_moves(result, budget, chosen)

  var planned = copy budget
  for move in chosen {
    planned.items[move.item] = Item {
      ..budget.items[move.item],
      series: [move.series],
      status: :unknown,
      max_delay: 0,
    }
  }

  planned
}

// The lowest point if one of the items were this one instead.
fn lowest_with(planned: Budget, index: Size, item: Item) -> Money {
  require index < planned.items.size
  claim if succeeds {
    any day in 0..planned.forecast_days() {
      worst_with(planned, planned.items[index], item, day) == result.units
    }
  }

  var other = copy planned
  other.items[index] = item
  forecast.low_point(WorstCase.of(other).balances).balance
}

pub fn heading(budget: Budget) -> Text { "Plan, up to {budget.date_name(budget.forecast_end())}" }

// The plan in words, a sentence or two to a line.
pub fn Plan.lines(self, budget: Budget) -> List<Text> {
  var lines = @moves.map(move => {
    until = if move.describe_until() is some(change) { " {change}" } else { "" }
    "{move.describe(budget)}.{until}"
  })

  if not @moves.is_empty() { lines.push(@describe_rise(budget)) }
  lines += @loans.map(loan => describe_loan(loan, budget))
  if lines.is_empty() { ["Nothing needs to change."] } else { lines }
}

pub fn Plan.describe_rise(self, budget: Budget) -> Text {
  "The lowest point rises from {budget.show(@rise.before)} to {budget.show(@rise.after)}."
}

fn describe_loan(loan: Loan, budget: Budget) -> Text {
  repayment = if loan.last + 1 < budget.forecast_days() {
    "You can pay it back on {budget.day_name(loan.last + 1)}."
  } else {
    "You can't pay it all back by {budget.day_name(loan.last)}."
  }

  "Bring in {budget.show(loan.amount)} by {budget.day_name(loan.first)}. {repayment}"
}
