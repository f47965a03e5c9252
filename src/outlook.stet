// All that's worked out from a budget. The report and the chart only present it.
import ./budget { Budget }
import ./forecast { Forecast, LowPoint }
import ./payments { Payment }

pub data Outlook {
  budget: Budget,
  payments: List<Payment>,
  forecast: Forecast,
  low: LowPoint,  // of the worst case
}

pub fn Outlook.of(budget: Budget) -> Outlook {
  due = payments.expand(budget, budget.end)
  cases = Forecast.of(budget.cash, due, budget.days())
  Outlook { budget, payments: due, forecast: cases, low: forecast.low_point(cases.worst) }
}

// Returns what a reader has to know about how the figures were worked out.
pub fn Outlook.cautions(self) -> List<Text> {
  @budget.items.filter(item => item.count_open(@budget.start) > 0).map(item => match item.status {
    :unknown => "{item.name} may have been paid before the start, so the band covers both. Mark it 'paid' or 'unpaid'."
    :paid => "{item.name} is marked as paid before the start."
    :unpaid => "{item.name} is marked as still to come."
  })
}

// Lists the payments on each of the chart's days, in the worst case.
pub fn Outlook.worst_payments_by_day(self) -> List<List<Payment>> {
  var by_day = List.filled(@budget.days(), List<Payment>())
  for payment in @payments {
    if edit by_day.get(payment.worst().day) is some(on_day) { on_day.push(payment) }
  }

  by_day
}
