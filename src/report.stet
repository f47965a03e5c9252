// The outlook as plain text.
import unicode
import ./budget { Budget }
import ./outlook { Outlook }
import ./payments { Payment }

pub fn render(outlook: Outlook) -> Text {
  heading = "{outlook.budget.title}, {outlook.budget.period()}\n"
  [heading, summary(outlook), daily_table(outlook)].join("\n")
}

fn summary(outlook: Outlook) -> Text {
  budget = outlook.budget
  low = outlook.low
  var text =
    "Lowest point: {budget.show(low.balance)} on {budget.day_name(low.day)}, in the worst case.\n"
  for caution in outlook.cautions() { text += "Note: {caution}\n" }
  text
}

fn daily_table(outlook: Outlook) -> Text {
  budget = outlook.budget
  forecast = outlook.forecast
  var rows: List<List<Text>> = [["End of day", "Worst", "Expected", "Best", "In the worst case"]]
  for day, payments in outlook.worst_payments_by_day() {
    rows.push([
      budget.day_name(day),
      budget.show(forecast.worst[day]),
      budget.show(forecast.expected[day]),
      budget.show(forecast.best[day]),
      payments.map(payment => worst_entry(payment, budget)).join(", "),
    ])
  }

  unicode.format_table(rows, [:left, :right, :right, :right])
}

fn worst_entry(payment: Payment, budget: Budget) -> Text {
  plus = if payment.kind is :income { "+" } else { "" }
  "{budget.items[payment.item].name} {plus}{budget.show(payment.worst().amount)}"
}
