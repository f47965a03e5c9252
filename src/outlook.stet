// All that's worked out from a budget. The report and the chart only present it.
import time
import ./budget { Budget }
import ./cases
import ./dips { Dip }
import ./forecast { Forecast, LowPoint }
import ./loans { Loan }
import ./money { Money }
import ./moves { Move, PushedPayment }
import ./notes { Note }
import ./payments { Payment }
import ./plan { Plan }
import ./spending
import ./suggestions { Suggestion }

// `forecast` and `plan` run on past the chart, and the rest is for the chart's days. A plan takes
// the place of a suggestion, and then `budget` has the plan's dates.
pub data Outlook {
  budget: Budget,
  forecast: Forecast,
  payments: List<List<Payment>>,  // on each day, in the worst case
  low: LowPoint,                  // of the worst case
  dips: List<Dip>,
  allowances: List<Money>,  // what's safe to spend on each day
  spare: List<Money>,       // what's safe to have spent in all, by the end of each day
  suggestion: Suggestion? = none,
  plan: Plan? = none,
  notes: List<Note>,
}

// The spans are spelled out here, so that a slip in `Budget.days` or `forecast_days` is caught.
spec fn chart_days(budget: Budget) -> Int { time.days_between(budget.start, budget.end) + 1 }
spec fn safe_days(budget: Budget) -> Int { chart_days(budget) + 5 * 7 }

spec fn worst_on(day: Int, budget: Budget) -> Int { cases.balance(:worst, budget, day) }

spec fn is_band(band: Forecast, budget: Budget) -> Bool {
  band.worst.size == safe_days(budget) and every day in 0..safe_days(budget) {
    band.worst[day].units == worst_on(day, budget)
      and band.best[day].units == cases.balance(:best, budget, day)
      and band.worst[day] <= band.expected[day] <= band.best[day]
  }
}

spec fn is_low_point(low: LowPoint, budget: Budget) -> Bool {
  low.day < chart_days(budget)
    and low.balance.units == worst_on(low.day, budget)
    and every day in 0..chart_days(budget) { worst_on(day, budget) >= low.balance.units }
    and every day in 0..low.day { worst_on(day, budget) > low.balance.units }
}

spec fn keeps_cushion(allowances: [Money], budget: Budget) -> Bool {
  allowances.size == chart_days(budget)
    and every amount in allowances { amount >= 0 }
    and every day in 0..safe_days(budget) {
      spent = spending.cents_in(allowances[..min(day + 1, allowances.size)])
      spent == 0 or worst_on(day, budget) - spent >= budget.cushion.units
    }
}

// The figures and the notes are those of the outlook's own budget.
spec fn has_true_figures(outlook: Outlook) -> Bool {
  Outlook { budget, forecast: band, low, allowances, spare, notes: found, .. } = outlook
  is_band(band, budget)
    and is_low_point(low, budget)
    and keeps_cushion(allowances, budget)
    and spare.size == chart_days(budget)
    and every day, amount in spare {
      spending.is_most_spare(amount, day, band.worst, budget.cushion)
    }
    and notes.loses_no_bill(found, budget, safe_days(budget))
    and notes.explains_nothing_safe(found, band.worst, budget.cushion, chart_days(budget))
}

pub fn Outlook.of(budget: Budget) -> Outlook {
  claim if succeeds { result.budget == budget and has_true_figures(result) }

  // Spending nothing would keep the cushion too, so this also says which amounts they are.
  claim if succeeds {
    result.allowances == spending.allowances(result.forecast.worst, budget.cushion, budget.days())
  }

  claim if succeeds and result.suggestion is some(suggestion) {
    suggestions.is_sound(suggestion, budget)
  }

  Outlook { ..without_advice(budget, []), suggestion: suggestions.suggest(budget) }
}

// With every daily amount spent, each day keeps the cushion by itself, or by that day's loan.
spec fn gets_through(allowances: [Money], loans: [Loan], budget: Budget) -> Bool {
  every day in 0..safe_days(budget) {
    left = worst_on(day, budget) - spending.cents_in(allowances[..min(day + 1, allowances.size)])
    left >= budget.cushion.units or any loan in loans {
      loan.first <= day <= loan.last and left + loan.amount.units >= budget.cushion.units
    }
  }
}

// Each payment that a move pushes past the plan's last day has its bill named in a note.
spec fn warns_of_pushed(found: [Note], chosen: [Move], budget: Budget) -> Bool {
  every move in chosen {
    budget.items.get(move.item) is some(bill) and every count: Size {
      if move.pushes(bill, count, budget.forecast_end()) {
        notes.warns_by(
          found,
          move.item,
          bill.weekend.paid_day(move.series.first_day(count)),
          budget,
        )
      }
    }
  }
}

pub fn Outlook.planned(budget: Budget) -> Outlook {
  claim if succeeds { has_true_figures(result) }
  claim if succeeds {
    result.allowances == spending.allowances(result.forecast.worst, budget.cushion, budget.days())
  }

  claim if succeeds {
    result.plan is some(chosen)
      and plan.is_sound(chosen, result.budget, budget, safe_days(budget))
      and loans.are_exact(chosen.loans, result.forecast.worst, budget.cushion)
      and gets_through(result.allowances, chosen.loans, result.budget)
      and warns_of_pushed(result.notes, chosen.moves, budget)
  }

  (chosen, planned) = plan.make(budget)
  Outlook { ..without_advice(planned, chosen.pushed), plan: chosen }
}

fn without_advice(budget: Budget, pushed: [PushedPayment]) -> Outlook {
  claim if succeeds { result.budget == budget and has_true_figures(result) }
  claim if succeeds { notes.names_pushed(result.notes, pushed, budget.items.size) }
  claim if succeeds {
    result.allowances == spending.allowances(result.forecast.worst, budget.cushion, budget.days())
  }

  days = budget.days()
  due = payments.expand(budget, budget.forecast_end())
  band = Forecast.of(budget.cash, due, budget.forecast_days())
  by_day = payments.by_worst_day(due, days)
  Outlook {
    budget,
    forecast: band,
    payments: by_day,
    low: forecast.low_point(band.worst[..days]),
    dips: dips.find(budget.cash, band.worst[..days], by_day),
    allowances: spending.allowances(band.worst, budget.cushion, days),
    spare: spending.spare_by_day(band.worst, budget.cushion)[..days],
    notes: notes.find(budget, band.worst, pushed),
  }
}

// Days in a row that have the same allowance, including both ends.
pub data Spell { first: Size, last: Size, allowance: Money }

pub fn Outlook.spells(self) -> List<Spell> {
  // The spells follow each other over all the days, and each day has the amount that's shown.
  claim are_spells(result, @allowances)

  var spells = List<Spell>()
  for today, allowance in @allowances {
    if today > 0 and allowance == @allowances[today - 1] {
      spells[spells.size - 1].last = today
    } else {
      spells.push(Spell { first: today, last: today, allowance })
    }
  }

  spells
}

spec fn are_spells(spells: [Spell], allowances: [Money]) -> Bool {
  day_after(spells, spells.size) == allowances.size and every index, spell in spells {
    spell.first == day_after(spells, index)
      and spell.first <= spell.last < allowances.size
      and every day in spell.first..=spell.last { allowances[day] == spell.allowance }
  }
}

// The day after the first `count` spells.
spec fn day_after(spells: [Spell], count: Int) -> Int {
  if 0 < count <= spells.size { spells[count - 1].last + 1 } else { 0 }
}

// The chart's dates, and whether the figures are for bills that have been moved.
pub fn Outlook.scope(self) -> Text {
  has_moves = @plan is some(chosen) and not chosen.moves.is_empty()
  @budget.period() + if has_moves { ", with the plan's dates" } else { "" }
}

// Says how the lowest point compares with zero and with the cushion.
pub fn Outlook.verdict(self) -> Text {
  (balance, cushion) = (@low.balance, @budget.cushion)
  if balance < 0 { return "You could run short by {@budget.show(-balance)}." }
  if cushion == 0 { return "Every bill in these dates is covered." }
  side = if balance < cushion { "below" } else { "above" }
  "That's {@budget.show((balance - cushion).abs())} {side} your {@budget.show(cushion)} cushion."
}

// Returns a heading and a sentence, about the bill to move or about why there's none.
pub fn Outlook.advice(self) -> (Text, Text) {
  suggestion = @suggestion else {
    if @budget.items.any(item => item.max_delay > 0) {
      return ("Keep your dates", "No single move that's allowed raises the lowest point.")
    }

    return ("No bill can move", "Mark a bill 'movable' to see if a later date would help.")
  }

  rise = suggestion.rise
  opening = if rise.days > @budget.days() {
    "Up to {@budget.day_name(rise.days - 1)}, the"
  } else {
    "The"
  }

  (
    suggestion.move.describe(@budget),
    "{opening} lowest point rises by {@budget.show(rise.amount())}, to {@budget.show(rise.after)}.",
  )
}

// The notes, in words.
pub fn Outlook.cautions(self) -> List<Text> { @notes.map(note => note.describe(@budget)) }
