import zone
import ./budget_file
import ./households { Household }
import ./model { Model, plus }
import ./move_model
import ./read_chart { Picture, is_near }
import ./samples { budget_of, date, day_name }

test "names can't break the picture" {
  picture = render(Outlook.of(budget_of(5, ["title <b>", "bill A&E <script>: 1, monthly on 9"])))
  expect picture.contains(">A&amp;E &lt;script&gt;</text>")
  expect not picture.contains("<script") and not picture.contains("<b>")
}

test "a dip that has no card is still labeled" {
  budget = budget_of(5, [
    "income Tips: 1, every 2 days from 2027-01-07",
    "bill Bus: 2, every 2 days from 2027-01-08",
  ])
  picture = render(Outlook.of(budget))
  expect picture.count("<rect class='card") == 6
  expect picture.contains(">Fri 8 Jan: $4.00 after Bus $2.00</text>")
}

test "any household can be drawn, with each dip's date" (household: Household) {
  set_time_limit(120s)
  outlook = Outlook.of(budget_file.parse(household.text()))
  picture = render(outlook)
  expect not picture.contains("NaN") and not picture.contains("width='-")
  expect outlook.dips.all(dip => picture.contains("<title>{outlook.budget.day_name(dip.day)}: "))
}

test "the picture has the lowest point, the allowances and the move" {
  picture = render(Outlook.of(budget_of(500, [
    "income Pay: 2,000, monthly on 15",
    "bill Car: 600, monthly on 10, movable",
  ])))
  words = each(
    "-$100.00 on Sun 10 Jan",
    "Then $56.52 a day from Fri 15 Jan.",
    "$56.52 a day",
    "Suggestion: move Car",
    "Sun 10 Jan → Sat 16 Jan",
    "The lowest point rises by $600.00, to $500.00.",
  )
  expect picture.contains(">{words}</text>")
}

test "with no move that helps, none is drawn" {
  picture = render(Outlook.of(budget_of(500, ["bill Car: 600, monthly on 10, movable"])))
  expect picture.contains(">Keep your dates</text>") and not picture.contains("class='moved'")
}

fn picture_of(model: Model) -> Picture {
  read_chart.read(render(Outlook.of(budget_file.parse(model.text()))), model.days)
}

fn alone(amounts: [Int]) -> List<List<Int>> { amounts.map(cents => List.filled(1, cents)) }

test "each line is drawn at its own balance on every day" (household: Household) {
  set_time_limit(120s)
  model = household.model()
  picture = picture_of(model)
  worst = model.worst(model.days)
  picture.expect_levels("worst", alone(worst))
  picture.expect_levels("expected", alone(model.expected(model.days)))
  picture.expect_levels(
    "band",
    model.band(model.days).map(((least, most)) => copy [least, most][..]),
  )
  picture.expect_levels(
    "cushion",
    List.filled(model.days, List.filled(min(model.cushion, 1), model.cushion)),
  )

  // The move's line is only drawn where it leaves the worst case.
  moved = move_model.best_move(model)?.after.worst(model.days) else worst
  picture.expect_levels(
    "moved",
    List.filled_by(model.days, day => alone(moved)[day].filter(cents => cents != worst[day])),
  )
}

test "each date is written over its own day, and each weekend is shaded" {
  (offset, days) = (each(0, 24, 51), each(1, 31, 65, 66, 210))
  model = Model { start: plus(date("2027-01-07"), offset), days, cash: 0, cushion: 0, lines: [] }
  picture = picture_of(model)
  dates = model.start.through(plus(model.start, days - 1))
  shaded = picture.shapes.filter(shape => shape.has_class("weekend")).map(shape => {
    day = picture.day_at(shape.number("x"))
    expect picture.day_at(shape.number("x") + shape.number("width")) == day + 1
    dates[day]
  })

  expect shaded == dates.filter(day => day.weekday() >= 6)

  for day, today in dates {
    weekday = zone.format("%a", today.start_of_day())
    if days <= 65 {
      above = picture.shapes.filter(
        shape => shape.has_class("middle")
          and not shape.has_class("bold")
          and is_near(shape.number("x"), picture.middle_x(day))
      )
      expect above.size == 2
        and weekday.starts_with(above[0].words)
        and above[1].words == "{today.day}"
    } else if picture.shapes.first_where(
      shape => shape.class() == "" and shape.words == day_name(today)
    ) is some(label) {
      expect is_near(label.number("x") - 4, picture.x(day))
    } else {
      expect day > 0
    }
  }
}
