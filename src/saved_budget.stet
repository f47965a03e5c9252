// Writes a plan's dates into the text of its budget, and keeps every other byte.
import unicode
import ./budget { Budget }
import ./budget_file
import ./moves { Move }
import ./phrases

// `text` is the budget that the moves were found for, and `planned` is the one that the plan shows.
pub fn write(text: Str, chosen: [Move], planned: Budget) -> Text {
  claim reads_as(result, planned)

  saved = with_moves(text, chosen)
  if not reads_as(saved, planned) { panic("the saved budget is the plan's") }
  saved
}

fn reads_as(text: Str, planned: Budget) -> Bool {
  (budget_file.parse(text) catch _ { return false }) == planned
}

fn with_moves(text: Str, chosen: [Move]) -> Text {
  item_lines = budget_file.item_lines(text) catch _ { panic("the budget has been read once") }
  var lines = text.split('\n').map(line => Text(line))
  for move in chosen {
    edit line = lines[item_lines[move.item]]
    line = with_dates(line, move)
  }

  lines.join("\n")
}

fn with_dates(line: Str, move: Move) -> Text {
  (words, ending) = unicode.split_suffix_where(line, c => c.is_space())
  (name, some(details)) = words.cut_last(':') else panic("a bill's line has a colon")
  clauses = clauses_as_written(details)
  dates = clauses[1].replace(clauses[1].trim(), phrases.describe(move.series))
  options = clauses[2..].map(clause => option_after(move, clause))
  "{name}:{clauses[0]},{dates}{options.join("")}{ending}"
}

// What takes the place of an option and the comma before it.
fn option_after(move: Move, clause: Str) -> Text {
  lower = clause.lower_ascii()
  match (lower.words().list()[..], move.new_until()) {
    (["movable" | "paid", ..], _) => clause[clause.trim_end().size..]
    (["until", was], some(now)) => ",{clause.replace(was, "{now}")}"
    else => ",{clause}"
  }
}

// Splits at each comma that has a space or a tab after it, and drops only that comma.
fn clauses_as_written(details: Str) -> List<Text> {
  var clauses = List<Text>()
  for piece in details.split(',') {
    if clauses.is_empty() or piece.get(0) is some(' ' | '\t') {
      clauses.push(piece)
    } else {
      clauses[clauses.size - 1] += ",{piece}"
    }
  }

  clauses
}
