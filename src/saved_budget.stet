// Writes a plan's dates into the text of its budget, and keeps every other byte.
import unicode
import ./budget { Budget }
import ./budget_file
import ./moves { Move }
import ./phrases
import ./schedule { Series }

// `text` is the budget that the moves were found for, and `planned` is the one that the plan shows.
pub fn write(text: Str, chosen: [Move], planned: Budget) -> Text {
  claim reads_as(result, planned)

  saved = with_moves(text, chosen)
  if not reads_as(saved, planned) { panic("the saved budget is the plan's") }
  saved
}

fn reads_as(text: Str, planned: Budget) -> Bool {
  (budget_file.parse(text) catch _ { return false }) == planned
}

fn with_moves(text: Str, chosen: [Move]) -> Text {
  item_lines = budget_file.item_lines(text) catch _ { panic("the budget has been read once") }
  var lines = text.split('\n').map(line => Text(line))
  for move in chosen {
    edit line = lines[item_lines[move.item]]
    line = with_dates(line, move.series)
  }

  lines.join("\n")
}

fn with_dates(line: Str, series: Series) -> Text {
  (words, ending) = unicode.split_suffix_where(line, c => c.is_space())
  (name, some(details)) = words.cut_last(':') else panic("a bill's line has a colon")
  clauses = clauses_as_written(details)
  dates = clauses[1].replace(clauses[1].trim(), phrases.describe(series))
  options = clauses[2..].map(clause => {
    is_dropped = clause.lower_ascii().words().first() is some("movable" | "paid")
    if is_dropped { Text(clause[clause.trim_end().size..]) } else { ",{clause}" }
  })

  "{name}:{clauses[0]},{dates}{options.join("")}{ending}"
}

// Splits at each comma that has a space or a tab after it, and drops only that comma.
fn clauses_as_written(details: Str) -> List<Text> {
  var clauses = List<Text>()
  for piece in details.split(',') {
    if clauses.is_empty() or piece.get(0) is some(' ' | '\t') {
      clauses.push(piece)
    } else {
      clauses[clauses.size - 1] += ",{piece}"
    }
  }

  clauses
}
