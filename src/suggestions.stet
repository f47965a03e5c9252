// Looks for the one change of date that most raises the lowest point.
import ./budget { Budget }
import ./cases
import ./money { Money }
import ./moves { Move }
import ./payments
import ./worst_case { Effect, Rise, WorstCase, rise_in }

// `worst` is for the chart's days, once the move is made. `rise` is for those days too, and goes on
// until any payment that's pushed off the chart has been made.
pub data Suggestion { move: Move, worst: List<Money>, rise: Rise }

pub fn Suggestion.describe_rise(self, budget: Budget) -> Text {
  opening = if @rise.days > budget.days() {
    "Up to {budget.day_name(@rise.days - 1)}, the"
  } else {
    "The"
  }

  "{opening} lowest point rises by {budget.show(@rise.amount())}, to {budget.show(@rise.after)}."
}

pub fn suggest(budget: Budget) -> Suggestion? {
  claim if succeeds and result is some(suggestion) { is_sound(suggestion, budget) }

  worst = WorstCase.of(budget)
  Candidate { move, rise, .. } = try best_candidate(budget, worst)
  share = worst_case.share_of(budget, move.item)
  after = balances_after(Effect.of(move, budget, share), worst.balances)
  Suggestion { move, worst: after[..budget.days()], rise }
}

// The figures are those of the budget with the move made.
pub spec fn is_sound(suggestion: Suggestion, budget: Budget) -> Bool {
  Suggestion { move, worst, rise } = suggestion
  moves.is_allowed(budget, move)
    and helps(budget, move)
    and is_true_rise(rise, budget, move)
    and worst.size == budget.days()
    and every day, balance in worst { balance.units == worst_after(budget, move, day) }
}

// The new lowest point holds until the bill is paid, even if that's off the chart.
spec fn is_true_rise(rise: Rise, budget: Budget, move: Move) -> Bool {
  rise.days >= budget.days()
    and is_paid_up(budget, move, rise.days - 1)
    and rise.after > rise.before
    and every day in 0..rise.days { cases.balance(:worst, budget, day) >= rise.before.units }
    and any day in 0..rise.days { cases.balance(:worst, budget, day) == rise.before.units }
    and every day in 0..rise.days { worst_after(budget, move, day) >= rise.after.units }
    and any day in 0..rise.days { worst_after(budget, move, day) == rise.after.units }
}

// By the end of this day, the moved bill has taken all that it used to take on the chart.
spec fn is_paid_up(budget: Budget, move: Move, day: Int) -> Bool {
  item = budget.items.get(move.item) else return false
  cases.series_total(:worst, item, move.series, budget.start, day)
    <= cases.item_total(:worst, item, budget.start, budget.days() - 1)
}

// The worst case, with the bill's new dates in place of its old ones.
spec fn worst_after(budget: Budget, move: Move, day: Int) -> Int {
  item = budget.items.get(move.item) else return 0
  cases.balance(:worst, budget, day)
    - cases.item_total(:worst, item, budget.start, day)
    + cases.series_total(:worst, item, move.series, budget.start, day)
}

// Every day on the chart is above the chart's old lowest point.
spec fn helps(budget: Budget, move: Move) -> Bool {
  any lowest in 0..budget.days() {
    every day in 0..budget.days() {
      worst_after(budget, move, day) > cases.balance(:worst, budget, lowest)
    }
  }
}

// The largest gain wins. Among equals, it's best not to race the pay into the bank on a payday, and
// then to move the least.
data Candidate { move: Move, rise: Rise, gain: Money, on_paydays: Int }

spec fn is_fit(candidate: Candidate, budget: Budget) -> Bool {
  moves.is_allowed(budget, candidate.move)
    and helps(budget, candidate.move)
    and is_true_rise(candidate.rise, budget, candidate.move)
}

fn best_candidate(budget: Budget, worst: WorstCase) -> Candidate? {
  proved require worst_case.is_worst(worst.balances, budget)
  claim if result is some(best) { is_fit(best, budget) }

  (before, last_charted) = (worst.balances, budget.days() - 1)
  paydays = payments.paydays(worst.due)

  var candidates = List<Candidate>()
  for index, item in budget.items {
    allowed = moves.moves_of(item, index, budget.start, budget.end)
    if allowed.is_empty() { continue }
    share = worst_case.share_of(budget, index)
    for move in allowed {
      // A move is only kept if it's allowed, helps and has true figures.
      invariant every candidate in candidates { is_fit(candidate, budget) }

      effect = Effect.of(move, budget, share)
      after = balances_after(effect, before)
      prove every day in 0..after.size { after[day].units == worst_after(budget, move, day) }

      // A payment that's pushed off the chart still has to be made, so a move only gains what's
      // left of its rise by then. If the forecast ends first, we can't tell.
      overrun = effect.new_share[last_charted..].find_where(total => total <= share[last_charted])
        else continue
      rise = rise_in(before, after, budget.days() + overrun)
      gain = min(rise.amount(), rise_in(before, after, budget.days()).amount())
      if gain > 0 {
        prove helps(budget, move)

        on_paydays = effect.count_on(paydays, rise.days)
        candidates.push(Candidate { move, rise, gain, on_paydays })
      }
    }
  }

  candidates.min_by(candidate => (-candidate.gain, candidate.on_paydays, candidate.move.delay))
}

fn balances_after(effect: Effect, before: [Money]) -> List<Money> {
  List.filled_by(before.size, day => before[day] + effect.gain_on(day))
}
