import ./households { Household }
import ./outlook { Outlook }
import ./plan
import ./samples { plan_in }
import ./schedule

fn saved(text: Str) -> Text {
  (chosen, planned) = plan.make(budget_file.parse(text))
  write(text, chosen.moves, planned)
}

const opening = "start 2027-01-07\ncash 0\nincome Pay: 9,000, monthly on 12\n"

test "only the dates, 'until', 'movable' and 'paid' change on a moved bill's line" {
  dates = "every month from 2027-01-13"
  (line, expected) = each(
    ("bill Car: 1,600, monthly on 10, movable", "bill Car: 1,600, {dates}"),
    (
      "  BILL  Car :1,600..1,700 ,  Monthly  ON 10th  ,   Movable 9 Days , Weekend Stay  ",
      "  BILL  Car :1,600..1,700 ,  {dates}   , Weekend Stay  ",
    ),
    ("bill\tCar:\t6,\tmonthly\ton\t10,\tmovable\t\r\n", "bill\tCar:\t6,\t{dates}\t\r\n"),
    ("\u{A0}bill Café: 6, monthly on 10, movable\u{A0}\r", "\u{A0}bill Café: 6, {dates}\u{A0}\r"),
    (
      "bill Car: paid, movable, monthly: 6, monthly on 10, movable\n\n",
      "bill Car: paid, movable, monthly: 6, {dates}\n\n",
    ),
    (
      "bill Car: 6, every year from 2020-01-10, movable",
      "bill Car: 6, every 12 months from 2027-01-13",
    ),
    (
      "bill Car: 6, monthly on 10, movable,  Until 2027-03-13",
      "bill Car: 6, {dates},  Until 2027-03-13",
    ),
    (
      "bill until 2027-03-10: 6, monthly on 10,\tUNTIL  2027-03-10 , movable\r\n",
      "bill until 2027-03-10: 6, {dates},\tUNTIL  2027-03-13 \r\n",
    ),
  )
  expect saved(opening + line) == opening + expected
}

test "'paid' goes from a moved bill, and stays on one that isn't moved" {
  rest = """
    start 2027-01-07
    cash 1
    income Pay: 9, once on 2027-02-10
    bill Oil: 0, monthly on 6..8, paid, movable

    """
  expect saved(rest + "bill Gas: 4, monthly on 6..8, movable, PAID")
    == rest + "bill Gas: 4, every month from 2027-02-11..2027-02-13"
}

test "a byte-order mark, comments, blank lines and line endings are kept" {
  before = "\u{FEFF}# bill Car: 6, monthly on 10, movable\r\n\r\n \n{opening.replace("\n", "\r\n")}"
  expect saved(before + "bill Car: 6, monthly on 10, movable\r\n# The end")
    == before + "bill Car: 6, every month from 2027-01-13\r\n# The end"
  expect saved(before) == before
  expect saved("\u{FEFF}bill Car: 6, monthly on 10, movable\n{opening}")
    == "\u{FEFF}bill Car: 6, every month from 2027-01-13\n{opening}"
}

test "the check on what's saved rejects other dates, a bill that can still move, and a mistake" {
  planned = budget_file.parse(opening + "bill Car: 6, once on 2027-01-13")
  expect reads_as(opening + "bill  Car: 6.00, once on 2027-01-13\n", planned)
  wrong = each("once on 2027-01-14", "once on 2027-01-13, movable", "once on 2027-01-13,")
  expect not reads_as(opening + "bill Car: 6, {wrong}", planned)
}

fn expect_same_figures(text: Str) {
  planned = Outlook.planned(budget_file.parse(text))
  again = Outlook.of(budget_file.parse(saved(text)))
  moved = plan_in(planned).moves.map(move => move.item)

  // A saved budget doesn't know what was pushed, so it may lack a moved bill's warning.
  notes = planned.notes.filter(
    note => again.notes.has(note) or not (note is :not_allowed_for(item, _) and moved.has(item))
  )
  expect again == Outlook { ..planned, advice: again.advice, notes }

  // Only the moved bills' lines change, and a second plan leaves those bills alone.
  (old_lines, new_lines) = (text.lines(), saved(text).lines().map(line => Text(line)))
  expect new_lines.size == old_lines.size
  expect new_lines.count(line => not old_lines.has(line)) == moved.size
  expect plan.make(again.budget).0.moves.all(move => not moved.has(move.item))
}

test "the saved budget gives the plan's figures" (household: Household) {
  set_time_limit(120s)
  expect_same_figures(
    Household { ..household, entries: household.entries.first_items(plan.max_movable) }.text()
  )
}

// This doesn't ask which moves are allowed. Everything has stopped by the end of the year.
test "a saved plan comes to the same in the end, when every payment stops" {
  set_time_limit(120s)
  model = households.winding_down(u16(each(0..200)))
  expect_same_figures(model.text())

  budget = budget_file.parse(saved(model.text()))
  year = Outlook.of(Budget { ..budget, end: schedule.add_days(budget.start, 365) })
  expect year.forecast.worst[365].units == model.worst(366)[365]
}

test "a stretched household's saved budget gives the plan's figures" {
  set_time_limit(120s)
  expect_same_figures(households.stretched(u16(each(0..200))).text())
}
