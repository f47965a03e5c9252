// Reads a chart back from its SVG, as a person would: a height is an amount by the labels on the
// grid lines, and the days share the plot's width equally.

// One element. `words` is the text inside it.
pub data Shape { tag: Text, attributes: Map<Text, Text>, words: Text }

fn shape_of(line: Str) -> Shape? {
  (opening, rest) = (try line.trim_prefix("<g>").strip_prefix("<")).cut('>')
  (tag, attributes) = opening.cut(' ')
  parts = (attributes else "").split('\'').list()
  pairs = List.filled_by(
    parts.size / 2,
    index => (Text(parts[2 * index].trim().trim_suffix("=")), Text(parts[2 * index + 1])),
  )
  Shape { tag, attributes: Map.of_pairs(pairs), words: (rest else "").cut('<').0 }
}

pub fn shapes_of(svg: Str) -> List<Shape> { svg.lines().filter_map(line => shape_of(line)) }

pub fn Shape.class(self) -> Text { @attributes.get("class") else "" }

pub fn Shape.has_class(self, class: Str) -> Bool { @class().words().has(class) }

pub fn Shape.number(self, name: Str) -> F64 { float(@attributes[name]) }

fn float(text: Str) -> F64 { text.to_float() else panic("'{text}' isn't a number") }

// A straight piece of a path.
pub data Stroke { x1: F64, y1: F64, x2: F64, y2: F64 }

const commands = ascii_set("MLHVZ")

pub fn Shape.strokes(self) -> List<Stroke> {
  path = @attributes["d"]
  letters = path.bytes.filter(byte => commands.has(byte))
  var strokes = List<Stroke>(), x = 0.0, y = 0.0
  for index, operands in path.split_in(commands).map(part => Text(part))[1..] {
    numbers = operands.words().map(word => float(word))
    (x1, y1) = (x, y)
    match letters[index] {
      'H' => x = numbers[0]
      'V' => y = numbers[0]
      'Z' => continue
      else => (x, y) = (numbers[0], numbers[1])
    }

    if letters[index] != 'M' { strokes.push(Stroke { x1, y1, x2: x, y2: y }) }
  }

  strokes
}

// Reads an amount such as -$1,500 or $2.50, in cents.
pub fn cents_of(label: Str) -> Int {
  digits = label.replace("$", "").replace(",", "")
  (if digits.contains(".") { digits.replace(".", "") } else { digits + "00" }).to_int()
    else panic("'{label}' isn't an amount")
}

pub data GridLine { cents: Int, y: F64 }

pub data Picture {
  shapes: List<Shape>,
  days: Size,
  left: F64,
  right: F64,
  bottom: F64,
  grid: List<GridLine>,
}

pub fn read(svg: Str, days: Size) -> Picture {
  shapes = shapes_of(svg)
  overdrawn = shapes.first_where(shape => shape.has_class("overdrawn")) else panic("there's a plot")
  var grid = List<GridLine>()
  for index, shape in shapes {
    if (shape.has_class("grid") or shape.has_class("zero")) and shapes[index + 1].has_class("end") {
      (y, label) = (shape.strokes()[0].y1, shapes[index + 1])
      expect (label.number("y") - y).abs() < 6
      grid.push(GridLine { cents: cents_of(label.words), y })
    }
  }

  (left, top) = (overdrawn.number("x"), overdrawn.number("y"))
  (right, bottom) = (left + overdrawn.number("width"), top + overdrawn.number("height"))
  picture = Picture { shapes, days, left, right, bottom, grid }
  expect grid[0].y > grid[1].y and picture.is_level(top, 0)
  expect grid.all(line => picture.is_level(line.y, line.cents))
  picture
}

// Places are written to a tenth of a pixel, and so are the grid lines that they're measured by.
pub fn is_near(a: F64, b: F64) -> Bool { (a - b).abs() <= 0.25 }

pub fn Picture.y(self, cents: Int) -> F64 {
  (low, high) = (@grid[0], @grid[@grid.size - 1])
  low.y + (high.y - low.y) * F64(cents - low.cents) / F64(high.cents - low.cents)
}

pub fn Picture.is_level(self, y: F64, cents: Int) -> Bool { is_near(y, @y(cents)) }

// Where a day begins.
pub fn Picture.x(self, day: Int) -> F64 { @left + (@right - @left) * F64(day) / F64(@days) }

pub fn Picture.middle_x(self, day: Int) -> F64 { (@x(day) + @x(day + 1)) / 2 }

// Returns the day that begins at x, and fails the test if none does.
pub fn Picture.day_at(self, x: F64) -> Size {
  day = ((x - @left) / (@right - @left) * F64(@days)).round().to_int_clamped(0, @days)
  expect is_near(x, @x(day))
  day
}

// The paths of a class that are on the plot, and not in the key below it.
pub fn Picture.paths(self, class: Str) -> List<Shape> {
  @shapes.filter(
    shape => shape.tag == "path"
      and shape.has_class(class)
      and shape.strokes().all(stroke => stroke.y1 <= @bottom)
  )
}

// Expects the paths of a class to cross each day at just these amounts, smallest first.
pub fn Picture.expect_levels(self, class: Str, amounts: [List<Int>]) {
  var heights = List.filled(@days, List<F64>())
  for stroke in @paths(class).flat_map(path => path.strokes()) {
    expect stroke.x1 == stroke.x2 or stroke.y1 == stroke.y2
    (from, to) = (@day_at(stroke.x1), @day_at(stroke.x2))
    for day in min(from, to)..max(from, to) { heights[day].push(stroke.y1) }
  }

  expect heights.map(on_day => on_day.size) == amounts.map(on_day => on_day.size)
  for day, on_day in heights {
    for index, y in on_day.sorted_by(height => -height) { expect @is_level(y, amounts[day][index]) }
  }
}
