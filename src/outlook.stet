// All that's worked out from a budget. The report and the chart only present it.
import ./budget { Budget }
import ./dips { Dip }
import ./forecast { Forecast, LowPoint }
import ./money { Money }
import ./moves { Suggestion }
import ./payments { Payment }
import ./spending

// `forecast` runs on past the chart, and the rest is for the chart's days.
pub data Outlook {
  budget: Budget,
  forecast: Forecast,
  payments: List<List<Payment>>,  // on each day, in the worst case
  low: LowPoint,                  // of the worst case
  dips: List<Dip>,
  allowances: List<Money>,  // what's safe to spend on each day
  spare: List<Money>,       // what's safe to have spent in all, by the end of each day
  suggestion: Suggestion?,
}

pub fn Outlook.of(budget: Budget) -> Outlook {
  days = budget.days()
  due = payments.expand(budget, budget.forecast_end())
  cases = Forecast.of(budget.cash, due, budget.forecast_days())
  by_day = payments.by_worst_day(due, days)
  Outlook {
    budget,
    forecast: cases,
    payments: by_day,
    low: forecast.low_point(cases.worst[..days]),
    dips: dips.find(budget.cash, cases.worst[..days], by_day),
    allowances: spending.allowances(cases.worst, budget.cushion, days),
    spare: spending.spare_by_day(cases.worst, budget.cushion)[..days],
    suggestion: moves.suggest(budget),
  }
}

// Days in a row that have the same allowance, including both ends.
pub data Spell { first: Size, last: Size, allowance: Money }

pub fn Outlook.spells(self) -> List<Spell> {
  var spells = List<Spell>(), first = 0
  for run in @allowances.chunks_by(allowance => allowance) {
    spells.push(Spell { first, last: first + run.size - 1, allowance: run[0] })
    first += run.size
  }

  spells
}

// Says how the lowest point compares with zero and with the cushion.
pub fn Outlook.verdict(self) -> Text {
  (balance, cushion) = (@low.balance, @budget.cushion)
  if balance < 0 { return "You could run short by {@budget.show(-balance)}." }
  if cushion == 0 { return "Every bill in these dates is covered." }
  side = if balance < cushion { "below" } else { "above" }
  "That's {@budget.show((balance - cushion).abs())} {side} your {@budget.show(cushion)} cushion."
}

// Returns a heading and a sentence, about the bill to move or about why there's none.
pub fn Outlook.advice(self) -> (Text, Text) {
  suggestion = @suggestion else {
    if @budget.items.any(item => item.max_delay > 0) {
      return ("Keep your dates", "No single move that's allowed raises the lowest point.")
    }

    return ("No bill can move", "Mark a bill 'movable' to see if a later date would help.")
  }

  (move, low) = (suggestion.move, suggestion.low)
  dates = "from {@budget.date_name(move.was_due)} to {@budget.date_name(move.series.opening.first)}"
  (
    "Move {@budget.items[move.item].name} {dates}",
    "The lowest point rises by {@budget.show(low.balance - @low.balance)}, to {@budget.show(low.balance)}.",
  )
}

// Returns what a reader has to know about how the figures were worked out.
pub fn Outlook.cautions(self) -> List<Text> {
  var cautions = @budget.items
    .filter(item => item.count_open(@budget.start) > 0)
    .map(item => match item.status {
      :unknown => "{item.name} may have been paid before the start, so the band covers both. Mark it 'paid' or 'unpaid'."
      :paid => "{item.name} is marked as paid before the start."
      :unpaid => "{item.name} is marked as still to come."
    })

  overall = forecast.low_point(@forecast.worst)
  if overall.balance < @low.balance {
    cautions.push(
      "After {@budget.day_name(@budget.days() - 1)}, the worst case falls further, to {@budget.show(overall.balance)} on {@budget.day_name(overall.day)}. What's safe to spend allows for that."
    )
  }

  cautions
}
