// All that's worked out from a budget. The report and the chart only present it.
import time
import ./budget { Budget }
import ./cases
import ./dips { Dip }
import ./forecast { Forecast, LowPoint }
import ./loans { Loan }
import ./money { Money }
import ./moves { Move }
import ./notes { Note }
import ./payments { Payment }
import ./plan { Plan }
import ./spending
import ./suggestions { Suggestion }

// What the household is told to do about its dates.
pub type Advice = no_move(NoMove) | move(Suggestion) | plan(Plan)

// Why no move is suggested.
pub table NoMove | heading: Str       | detail: Str {
  none_movable   | "No bill can move" | "Mark a bill 'movable' to see if a later date would help."
  none_helps     | "Keep your dates"  | "No single move that's allowed raises the lowest point."
}

// `forecast` and a plan run on past the chart, and the rest is for the chart's days. If the advice
// is a plan, `budget` has the plan's dates.
pub data Outlook {
  budget: Budget,
  forecast: Forecast,
  payments: List<List<Payment>>,  // on each day, in the worst case
  low: LowPoint,                  // of the worst case
  dips: List<Dip>,
  allowances: List<Money>,  // what's safe to spend on each day
  spare: List<Money>,       // what's safe to have spent in all, by the end of each day
  advice: Advice,
  notes: List<Note>,
}

// The spans are spelled out here, so that a slip in `Budget.days` or `forecast_days` is caught.
spec fn chart_days(budget: Budget) -> Int { time.days_between(budget.start, budget.end) + 1 }
spec fn safe_days(budget: Budget) -> Int { chart_days(budget) + 5 * 7 }

spec fn worst_on(day: Int, budget: Budget) -> Int { cases.balance(:worst, budget, day) }

spec fn is_band(band: Forecast, budget: Budget) -> Bool {
  band.worst.size == safe_days(budget) and every day in 0..safe_days(budget) {
    band.worst[day].units == worst_on(day, budget)
      and band.best[day].units == cases.balance(:best, budget, day)
      and band.worst[day] <= band.expected[day] <= band.best[day]
  }
}

spec fn is_low_point(low: LowPoint, budget: Budget) -> Bool {
  low.day < chart_days(budget)
    and low.balance.units == worst_on(low.day, budget)
    and every day in 0..chart_days(budget) { worst_on(day, budget) >= low.balance.units }
    and every day in 0..low.day { worst_on(day, budget) > low.balance.units }
}

spec fn keeps_cushion(allowances: [Money], budget: Budget) -> Bool {
  allowances.size == chart_days(budget)
    and every amount in allowances { amount >= 0 }
    and every day in 0..safe_days(budget) {
      spent = spending.cents_in(allowances[..min(day + 1, allowances.size)])
      spent == 0 or worst_on(day, budget) - spent >= budget.cushion.units
    }
}

// The figures and the notes are those of the outlook's own budget.
spec fn has_true_figures(outlook: Outlook) -> Bool {
  Outlook { budget, forecast: band, low, allowances, spare, notes: found, .. } = outlook
  is_band(band, budget)
    and is_low_point(low, budget)
    and keeps_cushion(allowances, budget)
    and spare.size == chart_days(budget)
    and every day, amount in spare {
      spending.is_most_spare(amount, day, band.worst, budget.cushion)
    }
    and notes.loses_no_bill(found, budget, safe_days(budget))
    and notes.explains_nothing_safe(found, band.worst, budget.cushion, chart_days(budget))
}

pub fn Outlook.of(budget: Budget) -> Outlook {
  claim if succeeds { result.budget == budget and has_true_figures(result) }

  // Spending nothing would keep the cushion too, so this also says which amounts they are.
  claim if succeeds {
    result.allowances == spending.allowances(result.forecast.worst, budget.cushion, budget.days())
  }

  claim if succeeds {
    match result.advice {
      :no_move(_) => true
      :move(suggestion) => suggestions.is_sound(suggestion, budget)
      :plan(_) => false
    }
  }

  if suggestions.suggest(budget) is some(suggestion) {
    return with_advice(budget, :move(suggestion))
  }

  can_move = budget.items.any(item => item.max_delay > 0)
  with_advice(budget, :no_move(if can_move { :none_helps } else { :none_movable }))
}

// With every daily amount spent, each day keeps the cushion by itself, or by that day's loan.
spec fn gets_through(allowances: [Money], loans: [Loan], budget: Budget) -> Bool {
  every day in 0..safe_days(budget) {
    left = worst_on(day, budget) - spending.cents_in(allowances[..min(day + 1, allowances.size)])
    left >= budget.cushion.units or any loan in loans {
      loan.first <= day <= loan.last and left + loan.amount.units >= budget.cushion.units
    }
  }
}

// Each payment that a move pushes past the plan's last day has its bill named in a note.
spec fn warns_of_pushed(found: [Note], chosen: [Move], budget: Budget) -> Bool {
  every move in chosen {
    budget.items.get(move.item) is some(bill) and every count: Size {
      if move.pushes(bill, count, budget.forecast_end()) {
        notes.warns_by(
          found,
          move.item,
          bill.weekend.paid_day(move.series.first_day(count)),
          budget,
        )
      }
    }
  }
}

pub fn Outlook.planned(budget: Budget) -> Outlook {
  claim if succeeds { has_true_figures(result) }
  claim if succeeds {
    result.allowances == spending.allowances(result.forecast.worst, budget.cushion, budget.days())
  }

  claim if succeeds {
    result.advice is :plan(chosen)
      and plan.is_sound(chosen, result.budget, budget, safe_days(budget))
      and loans.are_exact(chosen.loans, result.forecast.worst, budget.cushion)
      and gets_through(result.allowances, chosen.loans, result.budget)
      and warns_of_pushed(result.notes, chosen.moves, budget)
  }

  (chosen, planned) = plan.make(budget)
  with_advice(planned, :plan(chosen))
}

fn with_advice(budget: Budget, take advice: Advice) -> Outlook {
  claim if succeeds { result.budget == budget and has_true_figures(result) }
  claim if succeeds { result.advice == old advice }
  claim if succeeds and result.advice is :plan(chosen) {
    notes.names_pushed(result.notes, chosen.pushed, budget.items.size)
  }

  claim if succeeds {
    result.allowances == spending.allowances(result.forecast.worst, budget.cushion, budget.days())
  }

  days = budget.days()
  due = payments.expand(budget, budget.forecast_end())
  band = Forecast.of(budget.cash, due, budget.forecast_days())
  by_day = payments.by_worst_day(due, days)
  Outlook {
    budget,
    forecast: band,
    payments: by_day,
    low: forecast.low_point(band.worst[..days]),
    dips: dips.find(budget.cash, band.worst[..days], by_day),
    allowances: spending.allowances(band.worst, budget.cushion, days),
    spare: spending.spare_by_day(band.worst, budget.cushion)[..days],
    notes: notes.find(budget, band.worst, if advice is :plan(chosen) { chosen.pushed } else { [] }),
    advice,
  }
}

// Days in a row that have the same allowance, including both ends.
pub data Spell { first: Size, last: Size, allowance: Money }

pub fn Outlook.spells(self) -> List<Spell> {
  // The spells follow each other over all the days, and each day has the amount that's shown.
  claim are_spells(result, @allowances)

  var spells = List<Spell>()
  for today, allowance in @allowances {
    if today > 0 and allowance == @allowances[today - 1] {
      spells[spells.size - 1].last = today
    } else {
      spells.push(Spell { first: today, last: today, allowance })
    }
  }

  spells
}

spec fn are_spells(spells: [Spell], allowances: [Money]) -> Bool {
  day_after(spells, spells.size) == allowances.size and every index, spell in spells {
    spell.first == day_after(spells, index)
      and spell.first <= spell.last < allowances.size
      and every day in spell.first..=spell.last { allowances[day] == spell.allowance }
  }
}

// The day after the first `count` spells.
spec fn day_after(spells: [Spell], count: Int) -> Int {
  if 0 < count <= spells.size { spells[count - 1].last + 1 } else { 0 }
}

// Whether a plan has moved any bills, so that the figures are for other dates than were written.
pub fn Outlook.has_new_dates(self) -> Bool {
  @advice is :plan(chosen) and not chosen.moves.is_empty()
}

// The chart's dates, and whether the figures are for bills that have been moved.
pub fn Outlook.scope(self) -> Text {
  @budget.period() + if @has_new_dates() { ", with the plan's dates" } else { "" }
}

// Says how the lowest point compares with zero and with the cushion.
pub fn Outlook.verdict(self) -> Text {
  (balance, cushion) = (@low.balance, @budget.cushion)
  if balance < 0 { return "You could run short by {@budget.show(-balance)}." }
  if cushion == 0 { return "Every bill in these dates is covered." }
  side = if balance < cushion { "below" } else { "above" }
  "That's {@budget.show((balance - cushion).abs())} {side} your {@budget.show(cushion)} cushion."
}

pub fn Outlook.describe_notes(self) -> List<Text> { @notes.map(note => note.describe(@budget)) }
