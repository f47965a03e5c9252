// The outlook as plain text.
import unicode
import ./budget { Budget }
import ./outlook { Outlook }
import ./payments { Payment }
import ./phrases
import ./plan { Plan }
import ./suggestions { Suggestion }

pub fn render(outlook: Outlook) -> Text {
  heading = "{outlook.budget.title}, {outlook.scope()}\n"
  sections = [
    heading,
    summary(outlook),
    advice(outlook),
    safe_to_spend(outlook),
    dip_list(outlook),
    daily_table(outlook),
  ]
  sections.filter(section => not section.is_empty()).join("\n")
}

fn summary(outlook: Outlook) -> Text {
  budget = outlook.budget
  low = outlook.low
  var text = "Lowest point: {budget.show(low.balance)} on {budget.day_name(low.day)}, in the worst case. {outlook.verdict()}\n"
  for note in outlook.describe_notes() { text += "Note: {note}\n" }
  text
}

fn advice(outlook: Outlook) -> Text {
  match outlook.advice {
    :no_move(reason) => "{reason.heading}. {reason.detail}\n"
    :move(suggestion) => move_section(suggestion, outlook.budget)
    :plan(chosen) => plan_section(chosen, outlook.budget)
  }
}

fn move_section(suggestion: Suggestion, budget: Budget) -> Text {
  move = suggestion.move
  is_paid = budget.items[move.item].status is :paid
  options = if is_paid { "'movable' and 'paid'" } else { "'movable'" }
  dates = phrases.describe(move.series)
  until = if move.describe_until() is some(change) { "{change}\n" } else { "" }
  "{move.describe(budget)}. {suggestion.describe_rise(budget)}\n"
    + "To try it, remove {options}, and change its dates to: {dates}\n{until}"
}

fn plan_section(chosen: Plan, budget: Budget) -> Text {
  "{plan.heading(budget)}:\n" + chosen.lines(budget).map(line => "  {line}\n").join("")
}

fn safe_to_spend(outlook: Outlook) -> Text {
  budget = outlook.budget
  rows = outlook.spells().map(spell => {
    days = budget.day_name(spell.first)
      + if spell.last > spell.first { " to {budget.day_name(spell.last)}" } else { "" }
    row: List<Text> = ["", "{budget.show(spell.allowance)} a day", days]
    row
  })

  "Safe to spend, on top of what's listed:\n" + unicode.format_table(rows, [:left, :right])
}

fn dip_list(outlook: Outlook) -> Text {
  if outlook.dips.is_empty() { return "" }
  budget = outlook.budget
  var rows = List<List<Text>>()
  for index, dip in outlook.dips {
    rows.push([
      "",
      "{index + 1}.",
      budget.day_name(dip.day),
      budget.show(dip.balance),
      "after {dip.describe_causes(budget)}",
    ])
  }

  "Dips in the worst case:\n" + unicode.format_table(rows, [:left, :right, :left, :right])
}

fn daily_table(outlook: Outlook) -> Text {
  budget = outlook.budget
  forecast = outlook.forecast
  var rows: List<List<Text>> = [
    ["End of day", "Worst", "Expected", "Best", "Safe a day", "Safe in all", "In the worst case"],
  ]
  for day, payments in outlook.payments {
    rows.push([
      budget.day_name(day),
      budget.show(forecast.worst[day]),
      budget.show(forecast.expected[day]),
      budget.show(forecast.best[day]),
      budget.show(outlook.allowances[day]),
      budget.show(outlook.spare[day]),
      payments.map(payment => worst_entry(payment, budget)).join(", "),
    ])
  }

  unicode.format_table(rows, [:left, :right, :right, :right, :right, :right])
    + "\n'Safe in all' is the most you can have spent by that day, in place of the daily amounts.\n"
}

fn worst_entry(payment: Payment, budget: Budget) -> Text {
  plus = if payment.kind is :income { "+" } else { "" }
  "{budget.items[payment.item].name} {plus}{budget.show(payment.worst().amount)}"
}
