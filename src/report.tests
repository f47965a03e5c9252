import ./budget_file
import ./households { Household }
import ./model { Model, WorstPayment, plus, shown }
import ./money { Money }
import ./move_model { lowest }
import ./moves
import ./note_model
import ./plan_model
import ./samples { budget_of, outlook_for, planned_for }

// Returns the rows of the section that begins with `heading`, with their columns joined by bars.
fn rows_under(report: Str, heading: Str) -> List<Text> {
  section = report.split_text("\n\n").first_where(part => part.starts_with(heading)) else return []
  section.lines()[1..].map(
    row => row.split_text("  ")
      .filter(cell => not cell.is_blank())
      .map(cell => cell.trim())
      .join("|")
  )
}

// The payments that the worst case has on a day, in order of name.
fn entries_on(day: Size, model: Model, payments: [WorstPayment]) -> List<Text> {
  payments.filter(payment => payment.day == day).map(payment => {
    line = model.lines[payment.line]
    "{line.name} {if line.is_bill { "" } else { "+" }}{shown(payment.cents)}"
  })
}

fn expect_table(report: Str, model: Model, outlook: Outlook) {
  (band, expected) = (model.band(model.days), model.expected(model.days))
  payments = model.worst_payments(model.days)
  rows = rows_under(report, "End of day")
  expect rows.size == model.days
  for day, row in rows {
    figures = [
      band[day].0,
      expected[day],
      band[day].1,
      outlook.allowances[day].units,
      outlook.spare[day].units,
    ]
    cells = row.split('|').map(cell => Text(cell))
    expect cells[..6] == [model.day_name(day)] + figures.map(cents => shown(cents))
    expect cells[6..].flat_map(cell => cell.split_text(", ").map(entry => Text(entry))).sorted()
      == entries_on(day, model, payments).sorted()
  }
}

fn spell_rows(model: Model, allowances: [Int]) -> List<Text> {
  var rows = List<Text>(), first = 0
  for day, cents in allowances {
    if allowances.get(day + 1) == cents { continue }
    until = if day > first { " to {model.day_name(day)}" } else { "" }
    rows.push("{shown(cents)} a day|{model.day_name(first)}{until}")
    first = day + 1
  }

  rows
}

fn expect_true_report(model: Model) {
  outlook = outlook_for(model)
  report = render(outlook)
  expect_table(report, model, outlook)
  expect rows_under(report, "Safe to spend")
    == spell_rows(model, outlook.allowances.map(amount => amount.units))

  dips = model.dips()
  expect rows_under(report, "Dips") == List.filled_by(dips.size, index => {
    dip = dips[index]
    "{index + 1}.|{model.day_name(dip.day)}|{shown(dip.cents)}|after {dip.causes()}"
  })

  worst = model.worst(model.days)
  low = worst.find_min_by(cents => cents) else panic("a chart has a day")
  expect report.contains(
    "\nLowest point: {shown(worst[low])} on {model.day_name(low)}, in the worst case."
  )
}

test "each figure in the report is the model's, on its own day" (household: Household) {
  set_time_limit(120s)
  expect_true_report(household.model())
}

test "a busy household's report has the model's figures" { expect_true_report(households.busy()) }

test "a plan's report is the one for the new dates, with the plan in place of the advice" {
  set_time_limit(120s)
  model = households.stretched(u16(each(0..100)))
  best = plan_model.best_plan(model)
  plain = render(outlook_for(best.after))
  var sections = plain.split_text("\n\n").map(section => Text(section))
  if not best.moves.is_empty() { sections[0] += ", with the plan's dates" }
  notes = note_model.notes(best.after).map(note => "\nNote: {note}")
  sections[1] = "{sections[1].lines()[0]}{notes.join("")}"
  sections[2] =
    "Plan, up to {model.day_name(model.forecast_days() - 1)}:\n  {best.lines.join("\n  ")}"
  expect render(planned_for(model)) == sections.join("\n\n")
}

// The first line of the advice, which is the report's third section.
fn advice_for(cash: Money, lines: [Str]) -> Text {
  render(Outlook.of(budget_of(cash, lines))).split_text("\n\n").list()[2].lines()[0]
}

test "with no suggestion, the advice says why" {
  expect advice_for(0, ["bill Gas: 1, monthly on 9"])
    == "No bill can move. Mark a bill 'movable' to see if a later date would help."
  expect advice_for(0, ["bill Gas: 1, monthly on 9, movable"])
    == "Keep your dates. No single move that's allowed raises the lowest point."
}

const late_car = "bill Car: 600, once on 2027-02-05, movable"
const interest = "income Interest: 1, once on 2027-02-07"

test "a bill that leaves the chart waits for the pay, and not just for any income" {
  expect advice_for(500, [late_car, interest, "income Pay: 2,000, once on 2027-02-10"])
    == "Move Car from Fri 5 Feb to Thu 11 Feb. Up to Thu 11 Feb, the lowest point rises by $600.00, to $500.00."
}

test "a bill that leaves the chart still counts towards the new lowest point" {
  expect advice_for(500, [late_car, interest])
    == "Move Car from Fri 5 Feb to Mon 8 Feb. Up to Mon 8 Feb, the lowest point rises by $1.00, to -$99.00."
}

// Edits a bill's line as the words of the advice say, and does nothing else.
fn following(advice: [Str], line: Str) -> Text {
  (removals, some(dates)) = advice[0].cut_text("change its dates to: ") else panic("it has dates")
  var clauses = line.split_text(", ").map(clause => Text(clause))
  clauses[1] = dates
  clauses.retain(clause => not removals.contains("'{clause.cut(' ').0}'"))
  if advice.get(1)?.strip_prefix("Change its 'until' to ") is some(until) {
    at = clauses.find_where(clause => clause.starts_with("until ")) else panic("it has one")
    clauses[at] = "until {until.trim_suffix(".")}"
  }

  clauses.join(", ")
}

fn expect_safe_to_follow(model: Model) {
  text = model.text()
  outlook = Outlook.of(budget_file.parse(text))
  :move(suggestion) = outlook.advice else return
  (index, start) = (suggestion.move.item, model.start)
  advice = rows_under(render(outlook), "Move ")
  edited = text.lines().map(line => if line.starts_with("bill {model.lines[index].name}:") {
    following(advice.map(row => row[..]), line)
  } else {
    Text(line)
  })

  again = Outlook.of(budget_file.parse(edited.join("\n")))
  expect again.forecast.worst[..model.days] == suggestion.worst

  // It lowers no day, and raises the lowest point.
  (before, after) = (model.worst(model.days), suggestion.worst.map(balance => balance.units))
  for day, cents in before { expect after[day] >= cents }
  expect lowest(after) > lowest(before)

  // It's never put off again, alone or in a plan.
  bill = again.budget.items[index]
  expect moves.moves_of(bill, index, start, again.budget.forecast_end()) == []

  // It stops if it did before, and has just as many payments to come.
  expect model.lines[index].dues_left(start)?.size == bill.until()
    .map(until => bill.series[0].windows_between(start, plus(until, 2), bill.weekend).size)
}

test "editing a bill as advised lowers no day, keeps its payments, and only puts it off once" (
  household: Household,
  seed: u16,
) {
  set_time_limit(120s)
  for model in [household.model(), households.stretched(seed), households.winding_down(seed)] {
    expect_safe_to_follow(model)
  }
}
