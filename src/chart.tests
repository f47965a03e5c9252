import zone
import ./budget_file
import ./households { Household }
import ./model { Line, Model, due_on, plus, shown }
import ./move_model
import ./note_model
import ./plan_model
import ./read_chart { Picture, Shape, is_near }
import ./read_labels { expect_readable }
import ./read_style { Style }
import ./samples { budget_of, date, outlook_for, plan_in, planned_for }

test "names can't break the picture" {
  picture = render(Outlook.of(budget_of(5, ["title <b>", "bill A&E <script>: 1, monthly on 9"])))
  expect picture.contains(">A&amp;E &lt;script&gt;</text>")
  expect not picture.contains("<script") and not picture.contains("<b>")
}

test "a dip that has no card is still labeled" {
  budget = budget_of(5, [
    "income Tips: 1, every 2 days from 2027-01-07",
    "bill Bus: 2, every 2 days from 2027-01-08",
  ])
  picture = render(Outlook.of(budget))
  expect picture.count("<rect class='card") == 6
  expect picture.contains(">Fri 8 Jan: $4.00 after Bus $2.00</text>")
}

test "any household can be drawn, with each dip's date" (household: Household) {
  set_time_limit(120s)
  outlook = outlook_for(household.model())
  picture = render(outlook)
  expect not picture.contains("NaN") and not picture.contains("width='-")
  expect outlook.dips.all(dip => picture.contains("<title>{outlook.budget.day_name(dip.day)}: "))
}

test "the picture has the lowest point, the allowances and the move" {
  picture = render(Outlook.of(budget_of(500, [
    "income Pay: 2,000, monthly on 15",
    "bill Car: 600, monthly on 10, movable",
  ])))
  words = each(
    "-$100.00 on Sun 10 Jan",
    "Then $56.52 a day from Fri 15 Jan.",
    "$56.52 a day",
    "Suggestion: move Car",
    "Sun 10 Jan → Sat 16 Jan",
    "The lowest point rises by $600.00, to $500.00.",
  )
  expect picture.contains(">{words}</text>")
}

test "with no move that helps, none is drawn" {
  picture = render(Outlook.of(budget_of(500, ["bill Car: 600, monthly on 10, movable"])))
  expect picture.contains(">Keep your dates</text>") and not picture.contains("class='moved'")
}

fn alone(amounts: [Int]) -> List<List<Int>> { amounts.map(cents => List.filled(1, cents)) }

// `dashed` has the amounts at which the dashed line crosses each day.
fn expect_lines(picture: Picture, model: Model, dashed: [List<Int>]) {
  worst = model.worst(model.days)
  picture.expect_levels("worst", alone(worst))
  picture.expect_levels("expected", alone(model.expected(model.days)))
  picture.expect_levels(
    "band",
    model.band(model.days).map(((least, most)) => copy [least, most][..]),
  )
  picture.expect_levels(
    "cushion",
    List.filled(model.days, List.filled(min(model.cushion, 1), model.cushion)),
  )
  picture.expect_levels("moved", dashed)
}

// The dashed line is only drawn where it leaves the worst case.
fn where_different(other: [Int], worst: [Int]) -> List<List<Int>> {
  List.filled_by(worst.size, day => alone(other)[day].filter(cents => cents != worst[day]))
}

test "each date is written over its own day, and each weekend is shaded" {
  (offset, days) = (each(0, 24, 51), each(1, 31, 65, 66, 210))
  model = Model { start: plus(date("2027-01-07"), offset), days, cash: 0, cushion: 0, lines: [] }
  picture = read_chart.read(render(outlook_for(model)), days)
  dates = model.start.through(plus(model.start, days - 1))
  shaded = picture.shapes.filter(shape => shape.has_class("weekend")).map(shape => {
    day = picture.day_at(shape.number("x"))
    expect picture.day_at(shape.number("x") + shape.number("width")) == day + 1
    dates[day]
  })

  expect shaded == dates.filter(day => day.weekday() >= 6)

  for day, today in dates {
    weekday = zone.format("%a", today.start_of_day())
    if days <= 65 {
      above = picture.shapes.filter(
        shape => shape.has_class("middle")
          and not shape.has_class("bold")
          and is_near(shape.number("x"), picture.middle_x(day))
      )
      expect above.size == 2
        and weekday.starts_with(above[0].words)
        and above[1].words == "{today.day}"
    } else if picture.shapes.first_where(
      shape => shape.class() == "" and shape.words == model.day_name(day)
    ) is some(label) {
      expect is_near(label.number("x") - 4, picture.x(day))
    } else {
      expect day > 0
    }
  }
}

// The paydays that are listed below the plot. A long one goes on after a comma, on the next line.
fn listed_paydays(picture: Picture) -> List<Text> {
  var listed = List<Text>()
  for shape in picture.shapes {
    if shape.class() != "good" or shape.number("y") < picture.bottom { continue }
    if listed.last() is some(last) and last.ends_with(",") {
      listed[listed.size - 1] += " {shape.words}"
    } else {
      listed.push(shape.words)
    }
  }

  listed
}

// On a chart of up to 31 days, a payday's whole label is above the plot, or else it's listed.
fn expect_paydays(picture: Picture, model: Model) {
  income = model.worst_payments(model.days).filter(payment => payment.cents > 0)
  paydays = Set.of(income.map(payment => payment.day)).keys().sorted()
  marked = picture.paths("payday").map(path => picture.day_at(path.strokes()[0].x1))
  expect marked.sorted() == paydays

  var labels = picture.shapes.filter(
    shape => shape.class() is "good" | "good bold" and shape.number("y") < picture.bottom
  )
  var to_list = List<Text>()
  for index, day in paydays {
    today = income.filter(payment => payment.day == day)
    names = today.map(payment => model.lines[payment.line].name).join(", ")
    total = "+{shown(today.sum(payment => payment.cents))}"
    room = picture.x(paydays.get(index + 1) else model.days) - picture.x(day)
    here = labels.filter(label => is_near(label.number("x") - 5, picture.x(day)))
    labels.retain(label => not here.has(label))
    if model.days <= 31 and here.first()?.words != names {
      to_list.push("Payday, {model.day_name(day)}: {total} from {names}")
    }

    if here.is_empty() and room < 100 { continue }
    expect here.size == 2 and here[1].words == total
    expect here[0].words == names
      or (here[0].words.strip_suffix("…") is some(cut) and names.starts_with(cut))
  }

  expect labels.is_empty() and listed_paydays(picture) == to_list
}

// The blocks cover the days in order, and only a very narrow one goes without its amount.
fn expect_blocks(picture: Picture, allowances: [Int]) {
  var day = 0
  for index, block in picture.shapes {
    if not block.has_class("spell") { continue }
    (x, wide) = (block.number("x"), block.number("width"))
    (end, cents) = (picture.day_at(x + wide), allowances[day])
    expect picture.day_at(x) == day and allowances[day..end].all(each => each == cents)
    expect allowances.get(end) != cents and block.has_class("safe") == (cents > 0)

    label = picture.shapes[index + 1]
    if label.tag == "text" or wide >= 45 {
      expect label.words.trim_suffix(" a day") == shown(cents)
      expect is_near(label.number("x"), x + wide / 2)
    }

    day = end
  }

  expect day == allowances.size
}

fn expect_dips(picture: Picture, model: Model) {
  (shapes, dips) = (picture.shapes, model.dips())
  lowest = model.worst(model.days).find_min_by(cents => cents)
  var on_plot = List<Int>(), below = List<Int>(), on_cards = List<Int>()
  for index, shape in shapes {
    // A badge is a title, a disc and a number, and those on the plot hang just below their dips.
    if shape.tag == "title" and shapes[index + 1].tag == "rect" {
      (disc, number) = (shapes[index + 1], shapes[index + 2].words.to_int() else 0)
      dip = dips[number - 1]
      expect shape.words == "{model.day_name(dip.day)}: {shown(dip.cents)} after {dip.causes()}"
      expect disc.has_class("bad") == (lowest == dip.day)
      if disc.number("y") < picture.bottom + 10 {
        on_plot.push(number - 1)
        expect picture.is_level(disc.number("y") - 5, dip.cents)
        expect is_near(disc.number("x") + 10, picture.middle_x(dip.day))
      } else {
        below.push(number - 1)
      }
    }

    // A card comes after the two lines that lead to it, and has a badge and then its rows.
    if shape.has_class("card") {
      on_cards.push((shapes[index + 3].words.to_int() else 0) - 1)
      dip = dips[on_cards[on_cards.size - 1]]
      (down, across) = (shapes[index - 2].strokes()[0], shapes[index - 1].strokes()[0])
      expect is_near(down.x1, picture.middle_x(dip.day)) and picture.is_level(down.y1, dip.cents)
      expect (across.x1, across.y1) == (down.x2, down.y2)
      expect 0 < across.x2 - shape.number("x") < shape.number("width")

      words = shapes[index + 5..].map(row => row.words)
      expect words[0] == model.day_name(dip.day) and words[1] == shown(dip.cents)
      for row, (label, cents) in dip.bills.first_items(5) {
        expect label.starts_with(words[2 + 2 * row].trim_suffix("…"))
          and words[3 + 2 * row] == shown(cents)
      }
    }
  }

  // Every dip has a card or a line. It's only off the plot if a deeper one, or an earlier equal
  // one, is within a disc's width of its place.
  expect below.sorted() == List.filled_by(dips.size, index => index)
  for index, dip in dips {
    expect on_plot.has(index) or on_plot.any(other => {
      across = picture.middle_x(dips[other].day) - picture.middle_x(dip.day)
      down = picture.y(dips[other].cents) - picture.y(dip.cents)
      (dips[other].cents, other) < (dip.cents, index) and across.hypot(down) < 20.5
    })
  }

  expect on_cards.map(index => dips[index].cents).sorted()
    == dips.map(dip => dip.cents).sorted().first_items(6)
}

// Each panel has a caption, a figure and a sentence.
fn expect_panels(picture: Picture, model: Model, allowances: [Int]) {
  first = picture.shapes.find_where(shape => shape.has_class("panel")) else panic("it has three")
  words = picture.shapes[first..].filter(shape => shape.tag == "text").map(shape => shape.words)
  worst = model.worst(model.days)
  low = worst.find_min_by(cents => cents) else panic("a chart has a day")
  expect words[1] == "{shown(worst[low])} on {model.day_name(low)}"
  expect words[4] == "{shown(allowances[0])} a day"
  expect words[5]
    == if allowances.find_where(cents => cents != allowances[0]) is some(day) {
      "Then {shown(allowances[day])} a day from {model.day_name(day)}."
    } else {
      "Through {model.day_name(model.days - 1)}."
    }
}

// The key's lines are the level ones below the plot, and each is followed by its name.
fn key_of(picture: Picture) -> Map<Text, Shape> {
  var key = Map<Text, Shape>()
  for index, shape in picture.shapes {
    if shape.tag == "path"
        and shape.strokes().any(line => line.y1 == line.y2 and line.y1 > picture.bottom) {
      key[picture.shapes[index + 1].words] = shape
    }
  }

  key
}

// Each line that the key names stands out from the paper, and looks the same on the plot.
fn expect_visible_lines(picture: Picture, style: Style, model: Model, dashed_name: Str) {
  var names: List<(Text, Text)> = [
    ("Worst case", "worst"),
    ("Expected", "expected"),
    ("Up to the best case", "band"),
    ("Payday", "payday"),
  ]
  if model.cushion > 0 { names.push(("{shown(model.cushion)} cushion", "cushion")) }
  if not picture.paths("moved").is_empty() { names.push((dashed_name, "moved")) }
  key = key_of(picture)
  expect key.keys() == names.map(((name, _)) => name)

  sheet = picture.shapes.first_where(shape => shape.class() == "paper") else panic("there's paper")
  paper = style.fill(sheet) else panic("the paper has a color")
  for (name, class) in names {
    paint = style.stroke(key[name])
    expect paint is some(color) and color.contrast(paper) >= 40
    expect key.count((_, line) => style.stroke(line) == paint) == 1
    for path in picture.paths(class) {
      expect (style.stroke(path), style.fill(path))
        == if class == "band" { (none, paint) } else { (paint, none) }
    }
  }

  // Only the move's line, and the dips with their leaders, are drawn on the plot after the worst
  // case.
  worst = picture.shapes.find_where(shape => shape.has_class("worst")) else panic("it's drawn")
  for shape in picture.shapes[worst + 1..] {
    if shape.tag == "rect" {
      expect shape.number("y") > picture.bottom or shape.number("width") <= 20
    }

    if shape.tag == "path" and shape.strokes()[0].y1 <= picture.bottom {
      expect shape.class() is "moved" | "leader" and style.fill(shape) is none
    }
  }
}

fn is_low_point_red(picture: Picture, style: Style) -> Bool {
  caption = picture.shapes.find_where(shape => shape.words == "Lowest point, in the worst case")
    else panic("it has a panel")
  (style.fill(picture.shapes[caption + 1]) else panic("a figure has a color")).is_red()
}

fn words_in(shapes: [Shape]) -> List<Text> {
  shapes.filter(shape => shape.tag == "text").map(shape => shape.words.replace("&#39;", "'"))
}

fn expect_true_picture(model: Model) -> Picture {
  outlook = outlook_for(model)
  worst = model.worst(model.days)
  moved = move_model.best_move(model)?.after.worst(model.days) else worst
  expect_drawn(outlook, model, where_different(moved, worst), "Worst case after the move")
}

fn expect_drawn(outlook: Outlook, model: Model, dashed: [List<Int>], dashed_name: Str) -> Picture {
  drawn = render(outlook)
  (picture, style) = (read_chart.read(drawn, model.days), read_style.read(drawn))
  allowances = outlook.allowances.map(amount => amount.units)
  expect_lines(picture, model, dashed)
  expect_paydays(picture, model)
  expect_blocks(picture, allowances)
  expect_dips(picture, model)
  expect_panels(picture, model, allowances)
  expect_readable(picture.shapes)
  expect_visible_lines(picture, style, model, dashed_name)
  expect is_low_point_red(picture, style)
    == model.worst(model.days).any(cents => cents < model.cushion)

  // The notes come last, after the line about the worst case.
  words = words_in(picture.shapes)
  about = words.find_where(line => line.starts_with("The worst case has")) else panic("it's there")
  expect words[about + 1..] == note_model.notes(model)
  picture
}

test "each line, payday, safe amount and dip is drawn where it belongs" (household: Household) {
  set_time_limit(120s)
  _ = expect_true_picture(household.model())
}

test "a busy household's chart has everything where it belongs" {
  picture = expect_true_picture(households.busy())
  expect picture.shapes.count(shape => shape.has_class("spell")) >= 3
  expect picture.shapes.any(shape => shape.words == "+$1,570.00")
  expect picture.paths("moved").size == 1 and households.busy().dips().size > 6
}

test "the lowest point is red a cent below the cushion, and not at it or above it" {
  (car, cushion) = (each(19_999, 20_000, 20_001), each(0, 10_000))
  start = date("2027-01-07")
  lines = [
    Line.bill("Car", car, car, due_on(date("2027-01-08"))),
    Line.income("Pay", 50_000, 50_000, due_on(date("2027-01-10"))),
  ]
  _ = expect_true_picture(Model { start, days: 4, cash: 20_000 + cushion, cushion, lines })
}

test "a chart has only the payments that are due in time, and notes the lines that have none" {
  var model = households.busy()
  for index, day in [17, -2, 40, 0, 10, 24] { model.lines[index].until = plus(model.start, day) }
  expect note_model.notes(model).count(note => note.contains("no payments left")) == 1
  _ = expect_true_picture(model)
}

test "the chart shows every kind of note, in order" {
  start = date("2027-01-07")
  lines = [(200, 200), (-9, -8), (-1, 1)].map(
    ((first, last)) => Line.bill("", 1, 2, :from(plus(start, first), plus(start, last), :once))
  )
  model = renamed(Model { start, days: 4, cash: 0, cushion: 0, lines }, "Bill ")
  expect note_model.notes(model).size == 4
  _ = expect_true_picture(model)
}

const capitals = """
  start 2027-03-01
  cash 2000
  income Ana: 900, monthly on 14
  income Sam: 1200, monthly on 15 and last
  bill COMMONWEALTH HOME WARRANTY COMPANY: 1250, monthly on 3
  bill Food: 150, weekly on sat
  """

// In Helvetica, the shortened name is 172 pixels wide and the amount 53, of the card's 230.
test "a name in capitals stops before its amount" {
  shapes = read_chart.read(render(Outlook.of(budget_file.parse(capitals))), 31).shapes
  amount = shapes.find_where(shape => shape.words == "$1,250.00") else panic("it's on a card")
  expect shapes[amount - 1].words == "COMMONWEALTH HOME W…"
}

fn shapes_for(budget: Str) -> List<Shape> {
  read_chart.shapes_of(render(Outlook.of(budget_file.parse(budget))))
}

test "a payday just before another, or on the last day, gets a dated line" {
  words = shapes_for(capitals).map(shape => shape.words)
  expect words.filter(line => line.starts_with("Payday, "))
    == ["Payday, Sun 14 Mar: +$900.00 from Ana", "Payday, Wed 31 Mar: +$1,200.00 from Sam"]
}

test "a long title stops before the longest dates" {
  expect_readable(shapes_for("title {"@".repeat(27)}\nstart 2027-02-10\nend 2027-02-10\ncash 0"))
}

fn renamed(model: Model, stem: Str) -> Model {
  lines =
    List.filled_by(model.lines.size, index => Line { ..model.lines[index], name: "{stem}{index}" })
  Model { ..model, lines }
}

const letters: [Str; 8] = ["W", "@", "m", "O", "i", "é", "Ж", "家"]

type Letter = Int where 0 <= it < 8
type NameLength = Int where 1 <= it <= 90

test "no label covers another, whatever the names" (
  household: Household,
  letter: Letter,
  length: NameLength,
) {
  set_time_limit(120s)
  name = letters[letter].repeat(length)
  expect_readable(shapes_for("title {name}\n{renamed(household.model(), name).text()}"))
}

test "no label covers another on a busy chart, with wide names or a long currency" {
  set_time_limit(120s)
  name = letters[each(0..letters.size)].repeat(each(12, 90))
  currency = each("£", "WEST AFRICAN CFA FRANCS")
  expect_readable(
    shapes_for("title {name}\ncurrency {currency}\n{renamed(households.busy(), name).text()}")
  )
}

test "each payday is shown in full for up to 31 days, however many share or crowd its day" {
  set_time_limit(120s)
  (days, earners, gap) = (each(1, 31, 32), each(1, 3, 25), each(1, 3, 10))
  start = date("2027-03-01")
  pay = Line.income("", 120_000, 130_000, due_on(start, :days(gap)))
  model = Model { start, days, cash: 0, cushion: 0, lines: List.filled(earners, pay) }
  _ = expect_true_picture(renamed(model, "WAGES FROM JOB "))
}

const okafors: Str = embed "../examples/okafors.txt"

test "over a year, dip 13 has no room beside the deeper 14, and only keeps its line" {
  numbers = shapes_for("{okafors}end 2028-01-06")
    .filter(shape => shape.class() == "paper bold middle")
    .map(shape => shape.words)
  expect numbers.count(number => number == "13") == 1
  expect numbers.count(number => number == "14") == 2
}

fn expect_readable_dips(model: Model) {
  picture = read_chart.read(render(outlook_for(model)), model.days)
  expect_dips(picture, model)
  expect_readable(picture.shapes)
}

test "on a long chart, each dip's number is drawn unless it would cover a deeper one's" (
  household: Household,
) {
  set_time_limit(120s)
  expect_readable_dips(Model { ..household.model(), days: household.days + 150 })
}

test "dips that come every other day keep the deepest numbers, or the first of equals" {
  set_time_limit(120s)
  (days, pay) = (each(104, 106, 200), each(900, 1000, 1100))
  start = date("2027-01-07")
  bus = Line.bill("Bus", 1000, 1000, due_on(start, :days(2)))
  tips = Line.income("Tips", pay, pay, due_on(plus(start, 1), :days(2)))
  expect_readable_dips(Model { start, days, cash: 0, cushion: 0, lines: [bus, tips] })
}

test "a dip's number stays inside its disc when there are over a thousand" {
  set_time_limit(120s)
  expect_readable(read_chart.shapes_of(render(Outlook.of(budget_of(5, [
    "end 2032-07-01",
    "income Tips: 1, every 2 days from 2027-01-07",
    "bill Bus: 2, every 2 days from 2027-01-08",
  ])))))
}

fn expect_true_plan(model: Model) {
  best = plan_model.best_plan(model)
  (without, worst) = (model.worst(model.days), best.after.worst(model.days))
  has_moves = not best.moves.is_empty()
  dashed = if has_moves and without == worst {
    alone(worst)
  } else {
    where_different(without, worst)
  }

  outlook = planned_for(model)
  words = words_in(expect_drawn(outlook, best.after, dashed, "Worst case without the plan").shapes)
  expect words[1].ends_with(", with the plan's dates") == has_moves

  first =
    words.find("Plan, up to {model.day_name(model.forecast_days() - 1)}:") else panic("it's listed")
  expect words[first + 1..].first_items(best.lines.size + 1) == best.lines + ["Worst case"]
}

test "a plan's chart is the one for the new dates, with all the plan's lines" {
  set_time_limit(120s)
  expect_true_plan(households.stretched(u16(each(0..60))))
}

test "a busy household's plan is drawn where it belongs" { expect_true_plan(households.busy()) }

test "a plan's chart says which until dates change" {
  set_time_limit(120s)
  models = List.filled_by(20, seed => households.winding_down(u16(seed)))
  expect models.any(model => plan_model.best_plan(model).lines[0].contains("'until'"))
  for model in models { expect_true_plan(model) }
}

test "the panel sums up the plan" {
  (pay, car) = ("income Pay: 600, monthly on 12", "bill Car: 600, monthly on 10")
  rise = "The lowest point rises from -$100.00 to $500.00."
  (lines, figure, detail) = each(
    ("{pay}", "Nothing needs to change", "The worst case keeps your cushion."),
    ("cushion 501\n{pay}", "Bring in $1.00", "Keep your dates."),
    ("{pay}\n{car}\nbill Gas: 1, monthly on 9", "Bring in up to $103.00", "Keep your dates."),
    ("{pay}\n{car}, movable", "Move 1 bill", rise),
    ("cushion 550\n{pay}\n{car}, movable", "Move 1 bill, bring in up to $50.00", rise),
  )
  words = words_in(read_chart.shapes_of(render(Outlook.planned(budget_of(500, [lines])))))
  expect words[8..11] == ["Plan, up to Sat 13 Mar", figure, detail]
}

test "a plan's lines are whole and can be read, however long the names" {
  set_time_limit(120s)
  name = letters[each(0..letters.size)].repeat(each(12, 90, 2000))
  currency = each("£", "WEST AFRICAN CFA FRANCS")
  text =
    "title {name}\ncurrency {currency}\n{okafors.replace("title", "#").replace("Car loan", name)}"
  outlook = Outlook.planned(budget_file.parse(text))
  shapes = read_chart.shapes_of(render(outlook))
  expect_readable(shapes)

  lines = plan_in(outlook).lines(outlook.budget)
  large = words_in(shapes.filter(shape => shape.tag == "text" and shape.number("font-size") >= 8))
  expect lines[0].contains(name) and large.join("").contains(lines.join(""))
}
