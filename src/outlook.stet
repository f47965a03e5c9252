// All that's worked out from a budget. The report and the chart only present it.
import time
import ./budget { Budget }
import ./cases
import ./dips { Dip }
import ./forecast { Forecast, LowPoint }
import ./money { Money }
import ./moves { Suggestion }
import ./notes { Note }
import ./payments { Payment }
import ./spending

// `forecast` runs on past the chart, and the rest is for the chart's days.
pub data Outlook {
  budget: Budget,
  forecast: Forecast,
  payments: List<List<Payment>>,  // on each day, in the worst case
  low: LowPoint,                  // of the worst case
  dips: List<Dip>,
  allowances: List<Money>,  // what's safe to spend on each day
  spare: List<Money>,       // what's safe to have spent in all, by the end of each day
  suggestion: Suggestion?,
  notes: List<Note>,
}

// The spans are spelled out here, so that a slip in `Budget.days` or `forecast_days` is caught.
spec fn chart_days(budget: Budget) -> Int { time.days_between(budget.start, budget.end) + 1 }
spec fn safe_days(budget: Budget) -> Int { chart_days(budget) + 5 * 7 }

spec fn worst_on(day: Int, budget: Budget) -> Int { cases.balance(:worst, budget, day) }

spec fn is_band(band: Forecast, budget: Budget) -> Bool {
  band.worst.size == safe_days(budget) and every day in 0..safe_days(budget) {
    band.worst[day].units == worst_on(day, budget)
      and band.best[day].units == cases.balance(:best, budget, day)
      and band.worst[day] <= band.expected[day] <= band.best[day]
  }
}

spec fn is_low_point(low: LowPoint, budget: Budget) -> Bool {
  low.day < chart_days(budget)
    and low.balance.units == worst_on(low.day, budget)
    and every day in 0..chart_days(budget) { worst_on(day, budget) >= low.balance.units }
    and every day in 0..low.day { worst_on(day, budget) > low.balance.units }
}

spec fn keeps_cushion(allowances: [Money], budget: Budget) -> Bool {
  allowances.size == chart_days(budget)
    and every amount in allowances { amount >= 0 }
    and every day in 0..safe_days(budget) {
      spent = spending.cents_in(allowances[..min(day + 1, allowances.size)])
      spent == 0 or worst_on(day, budget) - spent >= budget.cushion.units
    }
}

pub fn Outlook.of(budget: Budget) -> Outlook {
  claim if succeeds { result.budget == budget and is_band(result.forecast, budget) }
  claim if succeeds { is_low_point(result.low, budget) }

  // Spending nothing would keep the cushion too, so this also says which amounts they are.
  claim if succeeds {
    keeps_cushion(result.allowances, budget)
      and result.allowances
        == spending.allowances(result.forecast.worst, budget.cushion, budget.days())
  }

  claim if succeeds {
    result.spare.size == chart_days(budget) and every day, amount in result.spare {
      spending.is_most_spare(amount, day, result.forecast.worst, budget.cushion)
    }
  }

  claim if succeeds and result.suggestion is some(suggestion) { moves.is_sound(suggestion, budget) }

  claim if succeeds {
    notes.loses_no_bill(result.notes, budget, safe_days(budget))
      and notes.explains_nothing_safe(
        result.notes,
        result.forecast.worst,
        budget.cushion,
        chart_days(budget),
      )
  }

  days = budget.days()
  due = payments.expand(budget, budget.forecast_end())
  band = Forecast.of(budget.cash, due, budget.forecast_days())
  by_day = payments.by_worst_day(due, days)
  Outlook {
    budget,
    forecast: band,
    payments: by_day,
    low: forecast.low_point(band.worst[..days]),
    dips: dips.find(budget.cash, band.worst[..days], by_day),
    allowances: spending.allowances(band.worst, budget.cushion, days),
    spare: spending.spare_by_day(band.worst, budget.cushion)[..days],
    suggestion: moves.suggest(budget),
    notes: notes.find(budget, band.worst),
  }
}

// Days in a row that have the same allowance, including both ends.
pub data Spell { first: Size, last: Size, allowance: Money }

pub fn Outlook.spells(self) -> List<Spell> {
  // The spells follow each other over all the days, and each day has the amount that's shown.
  claim are_spells(result, @allowances)

  var spells = List<Spell>()
  for today, allowance in @allowances {
    if today > 0 and allowance == @allowances[today - 1] {
      spells[spells.size - 1].last = today
    } else {
      spells.push(Spell { first: today, last: today, allowance })
    }
  }

  spells
}

spec fn are_spells(spells: [Spell], allowances: [Money]) -> Bool {
  day_after(spells, spells.size) == allowances.size and every index, spell in spells {
    spell.first == day_after(spells, index)
      and spell.first <= spell.last < allowances.size
      and every day in spell.first..=spell.last { allowances[day] == spell.allowance }
  }
}

// The day after the first `count` spells.
spec fn day_after(spells: [Spell], count: Int) -> Int {
  if 0 < count <= spells.size { spells[count - 1].last + 1 } else { 0 }
}

// Says how the lowest point compares with zero and with the cushion.
pub fn Outlook.verdict(self) -> Text {
  (balance, cushion) = (@low.balance, @budget.cushion)
  if balance < 0 { return "You could run short by {@budget.show(-balance)}." }
  if cushion == 0 { return "Every bill in these dates is covered." }
  side = if balance < cushion { "below" } else { "above" }
  "That's {@budget.show((balance - cushion).abs())} {side} your {@budget.show(cushion)} cushion."
}

// Returns a heading and a sentence, about the bill to move or about why there's none.
pub fn Outlook.advice(self) -> (Text, Text) {
  suggestion = @suggestion else {
    if @budget.items.any(item => item.max_delay > 0) {
      return ("Keep your dates", "No single move that's allowed raises the lowest point.")
    }

    return ("No bill can move", "Mark a bill 'movable' to see if a later date would help.")
  }

  (move, rise) = (suggestion.move, suggestion.rise)
  dates = "from {@budget.date_name(move.was_due)} to {@budget.date_name(move.series.opening.first)}"
  opening = if rise.days > @budget.days() {
    "Up to {@budget.day_name(rise.days - 1)}, the"
  } else {
    "The"
  }

  (
    "Move {@budget.items[move.item].name} {dates}",
    "{opening} lowest point rises by {@budget.show(rise.amount())}, to {@budget.show(rise.after)}.",
  )
}

// The notes, in words.
pub fn Outlook.cautions(self) -> List<Text> { @notes.map(note => note.describe(@budget)) }
