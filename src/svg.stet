// The shapes that the chart is drawn with. Their classes are styled in chart_style.html.
import markup
import unicode
import ./helvetica { Weight }

pub data Rect { left: F64, top: F64, right: F64, bottom: F64 }

pub fn number(value: F64) -> Text { value.to_fixed(1).trim_suffix(".0") }

pub fn rect(class: Str, area: Rect, radius: Int = 0) -> Html {
  (width, height) = (number(area.right - area.left), number(area.bottom - area.top))
  "<rect class='{class}' x='{number(area.left)}' y='{number(area.top)}' width='{width}' height='{height}' rx='{radius}'/>\n"
}

pub fn path(class: Str, commands: Str) -> Html { "<path class='{class}' d='{commands}'/>\n" }

pub fn line(class: Str, x1: F64, y1: F64, x2: F64, y2: F64) -> Html {
  path(class, "M{number(x1)} {number(y1)}L{number(x2)} {number(y2)}")
}

pub fn text(class: Str, x: F64, y: F64, size: Int, words: Str) -> Html {
  "<text class='{class}' x='{number(x)}' y='{number(y)}' font-size='{size}'>{words}</text>\n"
}

// The viewer chooses the font, so this is the width in the one that the style asks for first.
pub fn text_width(words: Str, size: Int, weight: Weight = :regular) -> F64 {
  var thousandths = 0
  for character in unicode.graphemes(words) { thousandths += helvetica.width(character, weight) }
  F64(thousandths * size) / 1000
}

// Shortens text to fit a width, with an ellipsis if there's room for one.
pub fn fit(words: Str, size: Int, width: F64, weight: Weight = :regular) -> Text {
  if text_width(words, size, weight) <= width { return words }
  var kept = "", room = width - text_width("…", size, weight)
  if room < 0 { return "" }
  for character in unicode.graphemes(words) {
    room -= text_width(character, size, weight)
    if room < 0 { break }
    kept += character
  }

  kept + "…"
}

// Breaks text into pieces that each fit a width, and loses none of it.
pub fn split_to_fit(words: Str, size: Int, width: F64) -> List<Text> {
  if text_width(words, size) <= width { return [words] }
  var pieces = List<Text>(), piece = "", room = width
  for character in unicode.graphemes(words) {
    needed = text_width(character, size)
    if needed > room {
      pieces.push(replace(edit piece, ""))
      room = width
    }

    piece += character
    room -= needed
  }

  pieces + [piece]
}

// Returns the largest font size up to `size` that fits. It's for figures, which mustn't be cut.
pub fn size_to_fit(words: Str, size: Int, width: F64, weight: Weight = :regular) -> Int {
  (width / text_width(words, 1, weight)).to_int_clamped(1, size)
}

const style: Html = embed "chart_style.html"

pub fn document(width: F64, height: F64, title: Str, description: Str, layers: [Html]) -> Text {
  (wide, high) = (number(width), number(height))
  paper = rect("paper", Rect { left: 0, top: 0, right: width, bottom: height })
  page: Html = """
    <svg xmlns="http://www.w3.org/2000/svg" width="{wide}" height="{high}" viewBox="0 0 {wide} {high}" role="img">
    <title>{title}</title>
    <desc>{description}</desc>
    {style}{paper}{Html.join(layers)}</svg>

    """
  page.xml()
}
