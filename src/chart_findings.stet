// Draws the three findings: the lowest point, what's safe to spend and the bill to move or the
// plan.
import markup
import ./budget { Budget }
import ./chart_labels { Lettering, Section }
import ./money { Money }
import ./outlook { Outlook }
import ./plan { Plan }
import ./plot { Plot }
import ./suggestions { Suggestion }
import ./svg { Rect }

// `tone` is the class that colors the figure.
data Panel { caption: Text, figure: Text, detail: Text, tone: Text }

// Draws a panel for each finding, side by side.
pub fn panels(outlook: Outlook, area: Rect) -> Html {
  gap = 14.0
  pitch = (area.right - area.left + gap) / 3
  var shapes = List<Html>()
  for index, panel in [low_panel(outlook), spending_panel(outlook), advice_panel(outlook)] {
    left = area.left + pitch * F64(index)
    (x, room) = (left + 16, pitch - gap - 20)
    shapes.extend([
      svg.rect("panel", Rect { ..area, left, right: left + pitch - gap }, radius: 8),
      svg.text("quiet", x, area.top + 24, 13, svg.fit(panel.caption, 13, room)),
      svg.text(
        "bold {panel.tone}",
        x,
        area.top + 53,
        svg.size_to_fit(panel.figure, 24, room, :bold),
        panel.figure,
      ),
      svg.text("", x, area.top + 76, svg.size_to_fit(panel.detail, 13, room), panel.detail),
    ])
  }

  Html.join(shapes)
}

fn low_panel(outlook: Outlook) -> Panel {
  (budget, low) = (outlook.budget, outlook.low)
  Panel {
    caption: "Lowest point, in the worst case",
    figure: "{budget.show(low.balance)} on {budget.day_name(low.day)}",
    detail: outlook.verdict(),
    tone: if low.balance < budget.cushion { "bad" } else { "" },
  }
}

fn spending_panel(outlook: Outlook) -> Panel {
  (budget, spells) = (outlook.budget, outlook.spells())
  detail = if spells.get(1) is some(next) {
    "Then {budget.show(next.allowance)} a day from {budget.day_name(next.first)}."
  } else {
    "Through {budget.day_name(spells[0].last)}."
  }

  Panel {
    caption: "Safe to spend, on top of what's listed",
    figure: "{budget.show(spells[0].allowance)} a day",
    detail,
    tone: if spells[0].allowance > 0 { "good" } else { "" },
  }
}

fn advice_panel(outlook: Outlook) -> Panel {
  match outlook.advice {
    :no_move(reason) => Panel {
      caption: "Suggestion",
      figure: reason.heading,
      detail: reason.detail,
      tone: "",
    }
    :move(suggestion) => move_panel(suggestion, outlook.budget)
    :plan(chosen) => plan_panel(chosen, outlook.budget)
  }
}

fn move_panel(suggestion: Suggestion, budget: Budget) -> Panel {
  move = suggestion.move
  Panel {
    caption: "Suggestion: move {budget.items[move.item].name}",
    figure: "{budget.date_name(move.was_due)} → {budget.date_name(move.series.opening.first)}",
    detail: suggestion.describe_rise(budget),
    tone: "suggested",
  }
}

fn plan_panel(chosen: Plan, budget: Budget) -> Panel {
  moving = "Move {chosen.moves.size.with_noun("bill", "bills")}"
  most = chosen.loans.map(loan => loan.amount).max()
  up_to = if chosen.loans.size > 1 { "up to " } else { "" }
  (figure, detail): (Text, Text) = match (chosen.moves.is_empty(), most) {
    (true, none) => ("Nothing needs to change", "The worst case keeps your cushion.")
    (true, some(amount)) => ("Bring in {up_to}{budget.show(amount)}", "Keep your dates.")
    (false, none) => (moving, chosen.describe_rise(budget))
    (false, some(amount)) =>
      ("{moving}, bring in {up_to}{budget.show(amount)}", chosen.describe_rise(budget))
  }

  is_needed = not chosen.moves.is_empty() or most is not none
  Panel {
    caption: plan.heading(budget),
    figure,
    detail,
    tone: if is_needed { "suggested" } else { "" },
  }
}

const plan_lettering = Lettering { class: "", size: 13, smallest_size: 8 }

// Every line of the plan, below `top`.
pub fn plan_list(outlook: Outlook, plot: Plot, top: F64) -> Section {
  :plan(chosen) = outlook.advice else return Section { shapes: "", bottom: top }
  Rect { left, right, .. } = plot.area
  heading = svg.text("bold suggested", left, top + 30, 13, "{plan.heading(outlook.budget)}:")
  below =
    chart_labels.sentences(chosen.lines(outlook.budget), plan_lettering, left, right, top + 30)
  Section { ..below, shapes: Html.join([heading, below.shapes]) }
}

// A strip with a block for each spell of days that have the same allowance.
pub fn allowance_strip(outlook: Outlook, plot: Plot, top: F64) -> Html {
  baseline = top + 18
  var shapes: List<Html> = [
    svg.text("quiet end", plot.area.left - 8, baseline, 12, "Safe to spend"),
  ]
  for spell in outlook.spells() {
    (left, right) = (plot.x(spell.first), plot.x(spell.last + 1))
    amount = outlook.budget.show(spell.allowance)
    labels = [amount + " a day", amount]
    label =
      labels.first_where(words => svg.text_width(words, 13, :bold) + 6 <= right - left) else amount
    size = svg.size_to_fit(label, 13, right - left - 2, :bold)
    shapes.push(
      svg.rect(
        if spell.allowance > 0 { "spell safe" } else { "spell" },
        Rect { left, top, right, bottom: top + 27 },
        radius: 5,
      )
    )
    if size >= 6 {
      shapes.push(svg.text("bold middle", (left + right) / 2, baseline, size, label))
    }
  }

  Html.join(shapes)
}

// The worst case on the chart's days with other dates, and its name in the key.
pub data Comparison { name: Text, worst: List<Money> }

pub fn comparison(outlook: Outlook) -> Comparison? {
  match outlook.advice {
    :move(suggestion) => Comparison { name: "Worst case after the move", worst: suggestion.worst }
    :plan(chosen) if outlook.has_new_dates() => Comparison {
      name: "Worst case without the plan",
      worst: chosen.without[..outlook.budget.days()],
    }
    :plan(_) | :no_move(_) => none
  }
}

// Draws the comparison, on the days when it's different from the worst case.
pub fn comparison_line(outlook: Outlook, plot: Plot) -> Html {
  Comparison { worst: other, .. } = comparison(outlook) else return ""
  var path = "", first = 0
  differences = List.filled_by(other.size, day => other[day] != outlook.forecast.worst[day])
  for run in differences.chunks_by(differs => differs) {
    end = first + run.size
    if run[0] { path += plot.step_line(other[first..end], first) }

    // Join the worst case again, on the day when the two agree.
    if run[0] and end < other.size { path += "V{svg.number(plot.y(other[end]))}" }

    first = end
  }

  // A plan's moves may all come after the chart, and the key still needs its line.
  svg.path("moved", if path.is_empty() { plot.step_line(other) } else { path })
}
