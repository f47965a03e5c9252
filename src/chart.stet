// The outlook as an SVG picture.
import markup
import zone
import ./budget { Budget }
import ./chart_findings
import ./chart_labels { Lettering, Section }
import ./outlook { Outlook }
import ./plot { Plot }
import ./svg { Rect }

const width = 1200.0
const margin = 40.0
const plot_area = Rect { left: 110, top: 340, right: width - margin, bottom: 720 }
const panels_area = Rect { left: margin, top: 76, right: width - margin, bottom: 168 }
const dates_y = 222.0
const strip_top = 254.0

pub fn render(outlook: Outlook) -> Text {
  budget = outlook.budget
  days = budget.days()
  (worst, best) = (outlook.forecast.worst[..days], outlook.forecast.best[..days])
  var amounts = worst + best + [budget.cushion]
  if chart_findings.comparison(outlook) is some(other) { amounts.extend(other.worst) }
  plot = Plot.around(amounts, plot_area, days)
  dips = chart_labels.dips(outlook, plot)
  paydays = chart_labels.paydays(outlook, plot, dips.bottom)
  steps = chart_findings.plan_list(outlook, plot, paydays.bottom)
  foot = footer(outlook, steps.bottom + 30)
  layers = [
    heading(outlook),
    chart_findings.panels(outlook, panels_area),
    date_axis(plot, budget),
    chart_findings.allowance_strip(outlook, plot, strip_top),
    money_axis(plot, budget),
    paydays.shapes,
    svg.path("band", plot.band(worst, best)),
    svg.path("expected", plot.step_line(outlook.forecast.expected[..days])),
    svg.path("worst", plot.step_line(worst)),
    chart_findings.comparison_line(outlook, plot),
    dips.shapes,
    steps.shapes,
    foot.shapes,
  ]

  svg.document(width, foot.bottom + 26, budget.title, outlook.verdict(), layers)
}

fn heading(outlook: Outlook) -> Html {
  caption = "Cash at the end of each day, {outlook.scope()}"
  room = width - 2 * margin - svg.text_width(caption, 15) - 8
  Html.join([
    svg.text("bold", margin, 56, 28, svg.fit(outlook.budget.title, 28, room, :bold)),
    svg.text("quiet end", width - margin, 56, 15, caption),
  ])
}

const note_lettering = Lettering { class: "quiet", size: 12, smallest_size: 1 }

// The key to the lines, and then notes on how to read them.
fn footer(outlook: Outlook, top: F64) -> Section {
  budget = outlook.budget
  var keys: List<(Text, Text)> = [
    ("worst", "Worst case"),
    ("expected", "Expected"),
    ("swatch", "Up to the best case"),
    ("payday", "Payday"),
  ]
  if budget.cushion > 0 {
    keys.push(("cushion", "{budget.show(budget.cushion)} cushion"))
  }

  if chart_findings.comparison(outlook) is some(other) { keys.push(("moved", other.name)) }

  var shapes = List<Html>(), x = plot_area.left
  for (class, label) in keys {
    shapes.push(svg.line(class, x, top - 4, x + 26, top - 4))
    shapes.push(svg.text("", x + 32, top, 12, label))
    x += svg.text_width(label, 12) + 48
  }

  notes: List<Text> = [
    "The worst case has every bill early and at its largest, and all pay late and at its smallest.",
  ]
  below = chart_labels.sentences(
    notes + outlook.describe_notes(),
    note_lettering,
    left: plot_area.left,
    right: width,
    top: top + 6,
  )
  Section { ..below, shapes: Html.join(shapes + [below.shapes]) }
}

// Each day is numbered if there's room, and otherwise every so many weeks are.
fn date_axis(plot: Plot, budget: Budget) -> Html {
  var shapes = List<Html>()
  if plot.day_width() >= 5 {
    for day in 0..plot.days {
      if budget.date_of(day).weekday() < 6 { continue }
      shapes.push(svg.rect("weekend", Rect {
        ..plot.area,
        left: plot.x(day),
        right: plot.x(day + 1),
        top: dates_y - 12,
      }))
    }
  }

  shapes.push(
    if plot.day_width() >= 16 { daily_dates(plot, budget) } else { weekly_dates(plot, budget) }
  )
  Html.join(shapes)
}

fn daily_dates(plot: Plot, budget: Budget) -> Html {
  var shapes = List<Html>()
  for day in 0..plot.days {
    date = budget.date_of(day)
    x = plot.middle_x(day)
    is_crowded = plot.day_width() < 28 and budget.date_of(day + 1).day == 1
    if date.day == 1 or (day == 0 and not is_crowded) {
      shapes.push(
        svg.text("bold", plot.x(day) + 2, dates_y - 18, 12, zone.format("%b", date.start_of_day()))
      )
    }

    weekday = zone.format("%a", date.start_of_day())
    shapes.push(
      svg.text(
        "quiet middle",
        x,
        dates_y,
        10,
        weekday.first_bytes(if plot.day_width() < 28 { 1 } else { 3 }),
      )
    )
    shapes.push(svg.text("middle", x, dates_y + 16, 12, "{date.day}"))
  }

  Html.join(shapes)
}

fn weekly_dates(plot: Plot, budget: Budget) -> Html {
  var shapes = List<Html>(), day = 0
  while plot.x(day) + 90 < plot.area.right {
    shapes.push(svg.line("grid", plot.x(day), dates_y, plot.x(day), plot.area.bottom))
    shapes.push(svg.text("", plot.x(day) + 4, dates_y + 14, 12, budget.day_name(day)))
    day += plot.days.ceil_div(9).round_up(7)
  }

  Html.join(shapes)
}

fn money_axis(plot: Plot, budget: Budget) -> Html {
  Rect { left, right, .. } = plot.area
  var shapes: List<Html> = [svg.rect("overdrawn", Rect { ..plot.area, top: plot.y(0) })]
  for amount in plot.grid_amounts() {
    y = plot.y(amount)
    label = budget.show(amount).trim_suffix(".00")
    shapes.push(svg.line(if amount == 0 { "zero" } else { "grid" }, left, y, right, y))
    shapes.push(
      svg.text("quiet end", left - 8, y + 4, svg.size_to_fit(label, 12, left - 12), label)
    )
  }

  if budget.cushion > 0 {
    shapes.push(svg.line("cushion", left, plot.y(budget.cushion), right, plot.y(budget.cushion)))
  }

  Html.join(shapes)
}
