// Draws the three findings: the lowest point, what's safe to spend and the bill to move.
import markup
import ./outlook { Outlook }
import ./plot { Plot }
import ./svg { Rect }

// `tone` is the class that colors the figure.
data Panel { caption: Text, figure: Text, detail: Text, tone: Text }

// Draws a panel for each finding, side by side.
pub fn panels(outlook: Outlook, area: Rect) -> Html {
  gap = 14.0
  pitch = (area.right - area.left + gap) / 3
  var shapes = List<Html>()
  for index, panel in [low_panel(outlook), spending_panel(outlook), move_panel(outlook)] {
    left = area.left + pitch * F64(index)
    (x, room) = (left + 16, pitch - gap - 20)
    shapes.extend([
      svg.rect("panel", Rect { ..area, left, right: left + pitch - gap }, radius: 8),
      svg.text("quiet", x, area.top + 24, 13, svg.fit(panel.caption, 13, room)),
      svg.text(
        "bold {panel.tone}",
        x,
        area.top + 53,
        svg.size_to_fit(panel.figure, 24, room, :bold),
        panel.figure,
      ),
      svg.text("", x, area.top + 76, svg.size_to_fit(panel.detail, 13, room), panel.detail),
    ])
  }

  Html.join(shapes)
}

fn low_panel(outlook: Outlook) -> Panel {
  (budget, low) = (outlook.budget, outlook.low)
  Panel {
    caption: "Lowest point, in the worst case",
    figure: "{budget.show(low.balance)} on {budget.day_name(low.day)}",
    detail: outlook.verdict(),
    tone: if low.balance < budget.cushion { "bad" } else { "" },
  }
}

fn spending_panel(outlook: Outlook) -> Panel {
  (budget, spells) = (outlook.budget, outlook.spells())
  detail = if spells.get(1) is some(next) {
    "Then {budget.show(next.allowance)} a day from {budget.day_name(next.first)}."
  } else {
    "Through {budget.day_name(spells[0].last)}."
  }

  Panel {
    caption: "Safe to spend, on top of what's listed",
    figure: "{budget.show(spells[0].allowance)} a day",
    detail,
    tone: if spells[0].allowance > 0 { "good" } else { "" },
  }
}

fn move_panel(outlook: Outlook) -> Panel {
  budget = outlook.budget
  (heading, detail) = outlook.advice()
  move = outlook.suggestion?.move
    else return Panel { caption: "Suggestion", figure: heading, detail, tone: "" }
  Panel {
    caption: "Suggestion: move {budget.items[move.item].name}",
    figure: "{budget.date_name(move.was_due)} → {budget.date_name(move.series.opening.first)}",
    detail,
    tone: "suggested",
  }
}

// A strip with a block for each spell of days that have the same allowance.
pub fn allowance_strip(outlook: Outlook, plot: Plot, top: F64) -> Html {
  baseline = top + 18
  var shapes: List<Html> = [
    svg.text("quiet end", plot.area.left - 8, baseline, 12, "Safe to spend"),
  ]
  for spell in outlook.spells() {
    (left, right) = (plot.x(spell.first), plot.x(spell.last + 1))
    amount = outlook.budget.show(spell.allowance)
    labels = [amount + " a day", amount]
    label =
      labels.first_where(words => svg.text_width(words, 13, :bold) + 6 <= right - left) else amount
    size = svg.size_to_fit(label, 13, right - left - 2, :bold)
    shapes.push(
      svg.rect(
        if spell.allowance > 0 { "spell safe" } else { "spell" },
        Rect { left, top, right, bottom: top + 27 },
        radius: 5,
      )
    )
    if size >= 6 {
      shapes.push(svg.text("bold middle", (left + right) / 2, baseline, size, label))
    }
  }

  Html.join(shapes)
}

// The worst case as it would be after the suggested move, on the days when that's different.
pub fn moved_line(outlook: Outlook, plot: Plot) -> Html {
  moved = outlook.suggestion?.worst else return ""
  var path = "", first = 0
  differences = List.filled_by(moved.size, day => moved[day] != outlook.forecast.worst[day])
  for run in differences.chunks_by(differs => differs) {
    end = first + run.size
    if run[0] { path += plot.step_line(moved[first..end], first) }

    // Drop back to the worst case, where the moved bill is paid.
    if run[0] and end < moved.size { path += "V{svg.number(plot.y(moved[end]))}" }

    first = end
  }

  svg.path("moved", path)
}
