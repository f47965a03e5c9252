import ./budget_file
import ./households { Household }
import ./samples { budget_of }

test "names can't break the picture" {
  picture = render(Outlook.of(budget_of(5, ["title <b>", "bill A&E <script>: 1, monthly on 9"])))
  expect picture.contains(">A&amp;E &lt;script&gt;</text>")
  expect not picture.contains("<script") and not picture.contains("<b>")
}

test "a dip that has no card is still labeled" {
  budget = budget_of(5, [
    "income Tips: 1, every 2 days from 2027-01-07",
    "bill Bus: 2, every 2 days from 2027-01-08",
  ])
  picture = render(Outlook.of(budget))
  expect picture.count("<rect class='card") == 6
  expect picture.contains(">Fri 8 Jan: $4.00 after Bus $2.00</text>")
}

test "any household can be drawn, with each dip's date" (household: Household) {
  set_time_limit(120s)
  outlook = Outlook.of(budget_file.parse(household.text()))
  picture = render(outlook)
  expect not picture.contains("NaN") and not picture.contains("width='-")
  expect outlook.dips.all(dip => picture.contains("<title>{outlook.budget.day_name(dip.day)}: "))
}

test "the picture has the lowest point, the allowances and the move" {
  picture = render(Outlook.of(budget_of(500, [
    "income Pay: 2,000, monthly on 15",
    "bill Car: 600, monthly on 10, movable",
  ])))
  words = each(
    "-$100.00 on Sun 10 Jan",
    "Then $56.52 a day from Fri 15 Jan.",
    "$56.52 a day",
    "Suggestion: move Car",
    "Sun 10 Jan → Sat 16 Jan",
    "The lowest point rises by $600.00, to $500.00.",
  )
  expect picture.contains(">{words}</text>")
}

test "with no move that helps, none is drawn" {
  picture = render(Outlook.of(budget_of(500, ["bill Car: 600, monthly on 10, movable"])))
  expect picture.contains(">Keep your dates</text>") and not picture.contains("class='moved'")
}
