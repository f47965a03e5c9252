// Works out how a chart's shapes are painted, from the style sheet that's in its SVG.
import ./read_chart { Shape }

data Rule { selectors: List<Text>, properties: Map<Text, Text> }

pub data Style { rules: List<Rule> }

// Any other property or attribute could hide a shape without these tests knowing.
const known_properties: [Str] = [
  "fill", "fill-opacity", "stroke", "stroke-opacity", "stroke-width", "stroke-dasharray",
  "stroke-linejoin", "font-family", "font-weight", "text-anchor",
]

const known_attributes: [Str] = ["class", "d", "x", "y", "width", "height", "rx", "font-size"]

fn rule_of(line: Str) -> Rule {
  (selectors, some(body)) = line.cut('{') else panic("a rule is on one line")
  var properties = Map<Text, Text>()
  for declaration in body.trim_suffix("}").split(';') {
    (name, some(value)) = declaration.cut(':') else panic("a property has a value")
    expect known_properties.has(name.trim())
    properties[name.trim()] = value.trim()
  }

  Rule { selectors: selectors.split(',').map(selector => Text(selector.trim())), properties }
}

pub fn read(svg: Str) -> Style {
  (_, some(rest)) = svg.cut_text("<style>\n") else panic("a chart has a style sheet")
  Style { rules: rest.cut_text("</style>").0.lines().map(line => rule_of(line)) }
}

// A class's rule outranks a tag's, and otherwise the last one wins.
pub fn Style.value(self, shape: Shape, property: Str) -> Text? {
  expect shape.attributes.all((name, _) => known_attributes.has(name))
  classes = shape.class().words().map(class => ".{class}")
  by_tag = @rules.filter(rule => rule.selectors.has(shape.tag))
  by_class = @rules.filter(rule => rule.selectors.any(selector => classes.has(selector)))
  (try (by_tag + by_class).last_where(rule => rule.properties.has(property))).properties[property]
}

fn Style.number(self, shape: Shape, property: Str) -> F64 {
  (@value(shape, property) else "1").to_float() else panic("{property} is a number")
}

pub data Paint { red: Int, green: Int, blue: Int, opacity: F64 }

fn paint_of(color: Str, opacity: F64) -> Paint? {
  if color == "none" { return none }
  rgb = color.trim_prefix("#").parse_digits(16) else panic("'{color}' isn't a color")
  expect color.size == 7
  Paint { red: rgb >> 16, green: (rgb >> 8) & 255, blue: rgb & 255, opacity }
}

// Without a rule, SVG fills a shape with black and doesn't stroke it.
pub fn Style.fill(self, shape: Shape) -> Paint? {
  paint_of(@value(shape, "fill") else "#000000", @number(shape, "fill-opacity"))
}

pub fn Style.stroke(self, shape: Shape) -> Paint? {
  if @number(shape, "stroke-width") < 1 { return none }
  paint_of(@value(shape, "stroke") else "none", @number(shape, "stroke-opacity"))
}

pub fn Paint.is_red(self) -> Bool { @red >= 150 and @red > 2 * max(@green, @blue) }

// How much it changes the paper's color, in the channel that changes most, out of 255.
pub fn Paint.contrast(self, paper: Paint) -> F64 {
  across =
    max((@red - paper.red).abs(), max((@green - paper.green).abs(), (@blue - paper.blue).abs()))
  F64(across) * @opacity
}
