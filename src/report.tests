import ./budget_file
import ./households { Household }
import ./model { Model, WorstPayment, shown }
import ./note_model
import ./plan_model

// Returns the rows of the section that begins with `heading`, with their columns joined by bars.
fn rows_under(report: Str, heading: Str) -> List<Text> {
  section = report.split_text("\n\n").first_where(part => part.starts_with(heading)) else return []
  section.lines()[1..].map(
    row => row.split_text("  ")
      .filter(cell => not cell.is_blank())
      .map(cell => cell.trim())
      .join("|")
  )
}

// The payments that the worst case has on a day, in order of name.
fn entries_on(day: Size, model: Model, payments: [WorstPayment]) -> List<Text> {
  payments.filter(payment => payment.day == day).map(payment => {
    line = model.lines[payment.line]
    "{line.name} {if line.is_bill { "" } else { "+" }}{shown(payment.cents)}"
  })
}

fn expect_table(report: Str, model: Model, outlook: Outlook) {
  (band, expected) = (model.band(model.days), model.expected(model.days))
  payments = model.worst_payments(model.days)
  rows = rows_under(report, "End of day")
  expect rows.size == model.days
  for day, row in rows {
    figures = [
      band[day].0,
      expected[day],
      band[day].1,
      outlook.allowances[day].units,
      outlook.spare[day].units,
    ]
    cells = row.split('|').map(cell => Text(cell))
    expect cells[..6] == [model.day_name(day)] + figures.map(cents => shown(cents))
    expect cells[6..].flat_map(cell => cell.split_text(", ").map(entry => Text(entry))).sorted()
      == entries_on(day, model, payments).sorted()
  }
}

fn spell_rows(model: Model, allowances: [Int]) -> List<Text> {
  var rows = List<Text>(), first = 0
  for day, cents in allowances {
    if allowances.get(day + 1) == cents { continue }
    until = if day > first { " to {model.day_name(day)}" } else { "" }
    rows.push("{shown(cents)} a day|{model.day_name(first)}{until}")
    first = day + 1
  }

  rows
}

fn expect_true_report(model: Model) {
  outlook = Outlook.of(budget_file.parse(model.text()))
  report = render(outlook)
  expect_table(report, model, outlook)
  expect rows_under(report, "Safe to spend")
    == spell_rows(model, outlook.allowances.map(amount => amount.units))

  dips = model.dips()
  expect rows_under(report, "Dips") == List.filled_by(dips.size, index => {
    dip = dips[index]
    "{index + 1}.|{model.day_name(dip.day)}|{shown(dip.cents)}|after {dip.causes()}"
  })

  worst = model.worst(model.days)
  low = worst.find_min_by(cents => cents) else panic("a chart has a day")
  expect report.contains(
    "\nLowest point: {shown(worst[low])} on {model.day_name(low)}, in the worst case."
  )
}

test "each figure in the report is the model's, on its own day" (household: Household) {
  set_time_limit(120s)
  expect_true_report(household.model())
}

test "a busy household's report has the model's figures" { expect_true_report(households.busy()) }

test "a plan's report is the one for the new dates, with the plan in place of the advice" {
  set_time_limit(120s)
  model = households.stretched(u16(each(0..100)))
  best = plan_model.best_plan(model)
  plain = render(Outlook.of(budget_file.parse(best.after.text())))
  var sections = plain.split_text("\n\n").map(section => Text(section))
  if not best.moves.is_empty() { sections[0] += ", with the plan's dates" }
  notes = note_model.notes(best.after).map(note => "\nNote: {note}")
  sections[1] = "{sections[1].lines()[0]}{notes.join("")}"
  sections[2] = "Plan, up to {model.day_name(model.days + 34)}:\n  {best.lines.join("\n  ")}"
  expect render(Outlook.planned(budget_file.parse(model.text()))) == sections.join("\n\n")
}
