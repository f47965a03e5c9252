// Labels the chart's paydays and its dips, on the plot and below it, and sets out its sentences.
import markup
import ./budget { Budget }
import ./dips { Dip }
import ./outlook { Outlook }
import ./plot { Plot }
import ./svg { Rect }

const max_cards = 6
const card_gap = 10.0
const max_causes = 6
const line_height = 18.0
const badge_radius = 10.0
const max_days_in_full = 31  // A chart up to this long shows all of every payday's label.

// Some shapes, and how far down the picture they reach.
pub data Section { shapes: Html, bottom: F64 }

// A sentence that's too long shrinks as far as `smallest_size`, and then runs on to another line.
pub data Lettering { class: Text, size: Int, smallest_size: Int }

// Writes each sentence on a line of its own, below `top`.
pub fn sentences(all: [Text], lettering: Lettering, left: F64, right: F64, top: F64) -> Section {
  room = right - left
  var shapes = List<Html>(), y = top
  for sentence in all {
    size = max(svg.size_to_fit(sentence, lettering.size, room), lettering.smallest_size)
    for piece in svg.split_to_fit(sentence, size, room) {
      y += 20
      shapes.push(svg.text(lettering.class, left, y, size, piece))
    }
  }

  Section { shapes: Html.join(shapes), bottom: y }
}

// Each payday gets as much of its label as there's room for before the next. If that isn't all of
// it, a short chart lists it too, below `list_top`.
pub fn paydays(outlook: Outlook, plot: Plot, list_top: F64) -> Section {
  var shapes = List<Html>(), next_x = plot.area.right + 30, lines = List<Text>()
  top = plot.area.top
  list_width = plot.area.right - plot.area.left
  for day, payments in reverse outlook.payments {
    income = payments.filter(payment => payment.kind is :income and payment.amount.low > 0)
    if income.is_empty() { continue }
    x = plot.x(day)
    room = next_x - x - 8
    names = income.map(payment => outlook.budget.items[payment.item].name)
    total = "+{outlook.budget.show(income.sum(payment => payment.amount.low))}"
    shapes.push(svg.line("payday", x, top - 28, x, plot.y(outlook.forecast.best[day])))
    has_label = svg.text_width(total, 12, :bold) <= room
    if has_label {
      shapes.push(svg.text("good", x + 5, top - 18, 12, svg.fit(names.join(", "), 12, room)))
      shapes.push(svg.text("good bold", x + 5, top - 4, 12, total))
    }

    is_whole = has_label and svg.text_width(names.join(", "), 12) <= room
    if not is_whole and plot.days <= max_days_in_full {
      lines =
        wrap("Payday, {outlook.budget.day_name(day)}: {total} from", names, list_width) + lines
    }

    next_x = x
  }

  var bottom = list_top
  for line in lines {
    bottom += 20
    shapes.push(
      svg.text("good", plot.area.left, bottom, svg.size_to_fit(line, 12, list_width), line)
    )
  }

  Section { shapes: Html.join(shapes), bottom }
}

// Lists names after an opening, on as many lines as they need. No name is split.
fn wrap(opening: Str, names: [Text], width: F64) -> List<Text> {
  var lines = List<Text>(), line = "{opening} {names[0]}"
  for name in names[1..] {
    if svg.text_width("{line}, {name},", 12) <= width {
      line += ", {name}"
    } else {
      lines.push("{line},")
      line = name
    }
  }

  lines + [line]
}

// Numbers the dips on the plot, deepest first, as far as there's room. The deepest get a card each
// below the plot, and the rest get a line of text.
pub fn dips(outlook: Outlook, plot: Plot) -> Section {
  found = outlook.dips
  by_depth = List.filled_by(found.size, index => index).sorted_by(index => found[index].balance)
  on_cards = by_depth.first_items(max_cards).sorted()
  room = plot.area.right - plot.area.left + card_gap
  pitch = min(room / F64(max(on_cards.size, 1)), 260.0)
  lefts = spread(
    on_cards.map(index => plot.middle_x(found[index].day) - pitch / 2),
    pitch,
    plot.area.left,
    plot.area.left + room,
  )

  var shapes = List<Html>(), bottom = plot.area.bottom
  for position, index in on_cards {
    dip = found[index]
    (left, top) = (lefts[position], plot.area.bottom + 26)
    height = 54 + line_height * F64(min(dip.causes.size, max_causes))
    area = Rect { left, top, right: left + pitch - card_gap, bottom: top + height }
    shapes.push(leader(plot.middle_x(dip.day), plot.y(dip.balance), plot.area.bottom, area))
    shapes.push(card(outlook, index, area))
    bottom = max(bottom, area.bottom)
  }

  places = found.map(dip => (plot.middle_x(dip.day), plot.y(dip.balance) + 15))
  on_plot = with_room(places, by_depth)
  bottom += 8
  for index, dip in found {
    if on_plot.has(index) {
      shapes.push(badge(outlook, index, places[index].0, places[index].1))
    }

    if on_cards.has(index) { continue }
    bottom += 24
    shapes.push(badge(outlook, index, plot.area.left + 10, bottom - 4))
    shapes.push(
      svg.text(
        "",
        plot.area.left + 28,
        bottom,
        12,
        svg.fit(sentence(dip, outlook.budget), 12, room - 40),
      )
    )
  }

  Section { shapes: Html.join(shapes), bottom }
}

// Gives out room for badges in this order, and returns those that get it.
fn with_room(places: [(F64, F64)], order: [Int]) -> Set<Int> {
  var placed = Set<Int>()
  for index in order {
    (x, y) = places[index]

    // The extra allows for places being rounded when they're written.
    if placed.all(
      other => (x - places[other].0).hypot(y - places[other].1) >= 2 * badge_radius + 0.2
    ) {
      placed.add(index)
    }
  }

  placed
}

// Moves rising positions as little as it takes to be `pitch` apart, between `left` and `right`.
fn spread(take positions: List<F64>, pitch: F64, left: F64, right: F64) -> List<F64> {
  var edge = left
  for edit position in positions {
    position = max(position, edge)
    edge = position + pitch
  }

  edge = right
  for index in reverse 0..positions.size {
    positions[index] = min(positions[index], edge - pitch)
    edge = positions[index]
  }

  positions
}

// A line from a dip down to the foot of the plot, and across to its card.
fn leader(x: F64, y: F64, foot: F64, card_area: Rect) -> Html {
  landing = x.clamp(card_area.left + 16, card_area.right - 16)
  Html.join([
    svg.line("leader", x, y, x, foot),
    svg.line("leader", x, foot, landing, card_area.top),
  ])
}

fn is_lowest(outlook: Outlook, dip: Dip) -> Bool { dip.day == outlook.low.day }

// A dip's number. Pointing at it shows all the dip's bills.
fn badge(outlook: Outlook, index: Size, x: F64, y: F64) -> Html {
  dip = outlook.dips[index]
  class = if is_lowest(outlook, dip) { "bad" } else { "badge" }
  area = Rect {
    left: x - badge_radius,
    top: y - badge_radius,
    right: x + badge_radius,
    bottom: y + badge_radius,
  }

  disc = svg.rect(class, area, radius: 10)
  number = "{index + 1}"
  size = svg.size_to_fit(number, 11, 2 * badge_radius - 1, :bold)
  label = svg.text("paper bold middle", x, y + 4, size, number)
  "<g><title>{sentence(dip, outlook.budget)}</title>\n{disc}{label}</g>\n"
}

fn sentence(dip: Dip, budget: Budget) -> Text {
  "{budget.day_name(dip.day)}: {budget.show(dip.balance)} after {dip.describe_causes(budget)}"
}

fn card(outlook: Outlook, index: Size, area: Rect) -> Html {
  (budget, dip) = (outlook.budget, outlook.dips[index])
  (left, right) = (area.left + 10, area.right - 10)
  balance = budget.show(dip.balance)
  var shapes: List<Html> = [
    svg.rect(if is_lowest(outlook, dip) { "card lowest" } else { "card" }, area, radius: 6),
    badge(outlook, index, left + 10, area.top + 24),
    svg.text("quiet", left + 28, area.top + 19, 12, budget.day_name(dip.day)),
    svg.text(
      if dip.balance < budget.cushion { "bold bad" } else { "bold" },
      left + 28,
      area.top + 37,
      svg.size_to_fit(balance, 16, right - left - 28, :bold),
      balance,
    ),
  ]

  for row, (name, amount) in cause_rows(dip, budget) {
    y = area.top + 60 + line_height * F64(row)
    size = svg.size_to_fit(amount, 12, right - left)
    room = right - left - svg.text_width(amount, size) - 4
    shapes.push(svg.text("", left, y, 12, svg.fit(name, 12, room)))
    shapes.push(svg.text("end", right, y, size, amount))
  }

  Html.join(shapes)
}

// Returns names and amounts. If there are too many, the smallest share the last row.
fn cause_rows(dip: Dip, budget: Budget) -> List<(Text, Text)> {
  named = if dip.causes.size <= max_causes { dip.causes.size } else { max_causes - 1 }
  var rows = dip.causes[..named].map(cause => (cause.label(budget), budget.show(cause.total)))
  others = dip.causes[named..]
  if not others.is_empty() {
    rows.push(("{others.size} other bills", budget.show(others.sum(cause => cause.total))))
  }

  rows
}
