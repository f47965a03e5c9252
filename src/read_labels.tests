// Works out the room that each of a chart's labels takes in Helvetica, without the program's code.
import ./read_chart { Shape }

// The widths from ' ' to '~', in thousandths of the font's size.
const regular = [
  278, 278, 355, 556, 556, 889, 667, 191, 333, 333, 389, 584, 278, 333, 278, 278, 556, 556, 556,
  556, 556, 556, 556, 556, 556, 556, 278, 278, 584, 584, 584, 556, 1015, 667, 667, 722, 722, 667,
  611, 778, 722, 278, 500, 667, 556, 833, 722, 778, 667, 778, 722, 667, 611, 722, 667, 944, 667,
  667, 611, 278, 278, 278, 469, 556, 333, 556, 556, 500, 556, 556, 278, 556, 556, 222, 222, 500,
  222, 833, 556, 556, 556, 556, 333, 500, 278, 556, 500, 722, 500, 500, 500, 334, 260, 334, 584,
]

const bold = [
  278, 333, 474, 556, 556, 889, 722, 238, 333, 333, 389, 584, 278, 333, 278, 278, 556, 556, 556,
  556, 556, 556, 556, 556, 556, 556, 333, 333, 584, 584, 584, 611, 975, 722, 722, 722, 722, 667,
  611, 778, 722, 278, 556, 722, 611, 833, 722, 778, 667, 778, 722, 667, 611, 722, 667, 944, 667,
  667, 611, 333, 278, 333, 584, 556, 333, 556, 611, 556, 611, 556, 333, 611, 611, 278, 278, 556,
  278, 889, 611, 611, 611, 611, 389, 556, 333, 611, 556, 778, 556, 556, 500, 389, 280, 389, 584,
]

// The other characters that the chart or its tests use.
table other_width(c: Char) -> Int {
  '£' or 'é'         => 556
  '×'                => 584
  'Ж'                => 923
  '…' or '→' or '家' => 1000
  else               => panic("a label has a character whose width isn't known")
}

fn width(text: Shape) -> F64 {
  widths = if text.has_class("bold") { bold } else { regular }
  var total = 0
  for c in text.words.replace("&#39;", "'").chars {
    total += widths.get(Int(c) - 32) else other_width(c)
  }

  F64(total) * text.number("font-size") / 1000
}

data Label { words: Text, left: F64, right: F64, top: F64, bottom: F64 }

fn label_of(text: Shape) -> Label {
  (wide, size, baseline) = (width(text), text.number("font-size"), text.number("y"))
  anchor = if text.has_class("end") { 1.0 } else if text.has_class("middle") { 0.5 } else { 0.0 }
  left = text.number("x") - wide * anchor
  Label {
    words: text.words,
    left,
    right: left + wide,
    top: baseline - 0.75 * size,
    bottom: baseline + 0.2 * size,
  }
}

fn Label.meets(self, other: Label) -> Bool {
  @left < other.right and other.left < @right and @top < other.bottom and other.top < @bottom
}

// A dip's number is on a disc, which it has to fit, and which mustn't overlap another.
fn expect_clear_discs(shapes: [Shape]) {
  var corners = List<(F64, F64)>()
  for index, number in shapes {
    if number.tag != "text" or not number.has_class("paper") { continue }
    disc = shapes[index - 1]
    (x, y, across) = (disc.number("x"), disc.number("y"), disc.number("width"))
    expect width(number) < across
    expect corners.all(((other_x, other_y)) => (x - other_x).hypot(y - other_y) >= across)
    corners.push((x, y))
  }
}

// Expects every label to be on the paper, and clear of all the others.
pub fn expect_readable(shapes: [Shape]) {
  expect_clear_discs(shapes)
  paper = shapes.first_where(shape => shape.class() == "paper") else panic("there's a picture")
  labels = shapes.filter(shape => shape.tag == "text").map(text => label_of(text))
  for index, label in labels {
    expect label.left >= 0
      and label.right <= paper.number("width")
      and label.bottom <= paper.number("height")
    expect labels[..index]
        .filter(other => other.meets(label))
        .map(other => (other.words, label.words))
      == []
  }
}
