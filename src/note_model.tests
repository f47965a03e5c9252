// The notes that a model's report should have, found by walking the calendar.
import time { Date }
import zone
import ./model { Line, Model, five_weeks, plus, shown }

fn with_year(date: Date) -> Text { zone.format("%-d %b %Y", date.start_of_day()) }

fn open_note(line: Line, model: Model) -> Text? {
  if not line.dues(model.start, 0).any(due => due.is_open()) { return none }
  match line.mark {
    :unmarked => "{line.name} may have been paid before the start, so the band covers both. Mark it 'paid' or 'unpaid'."
    :paid => "{line.name} is marked as paid before the start."
    :unpaid => "{line.name} is marked as still to come."
  }
}

fn past_note(line: Line, model: Model) -> Text? {
  if line.until is some(until) and line.dues_left(model.start)?.size == 0 {
    return "{line.name} has no payments left, since it only runs until {with_year(until)}."
  }

  :from(first, last, :once) = line.dates[0] else return none
  paid_by = try first.through(last).map(due => line.rule.settle(due)).max()
  if paid_by >= model.start { return none }
  "{line.name} was due by {with_year(paid_by)}, so it's taken to be in the cash already."
}

fn five_weeks_note(model: Model) -> Text? {
  worst = model.worst(model.forecast_days())
  day = model.days + (try worst[model.days..].find_min_by(cents => cents))
  (end, low) = (model.day_name(model.days - 1), "{shown(worst[day])} on {model.day_name(day)}")
  if worst[..model.days].all(cents => cents > worst[day]) {
    return "After {end}, the worst case falls further, to {low}. What's safe to spend allows for that."
  }

  if worst[day] > model.cushion { return none }
  "Nothing is safe to spend, because after {end} the worst case is down to {low}."
}

// No generated bill waits as long as six years for its next payment.
fn far_day(line: Line, model: Model) -> Date? {
  end = plus(model.start, model.days - 1)
  opening = try plus(end, -7)
    .through(plus(end, 6 * 365))
    .first_where(
      date => line.rule.settle(date) > end
        and line.dates.any(dates => dates.closing(date) is not none)
    )
  if line.until is some(until) and opening > until { return none }
  earliest = line.rule.settle(opening)
  if earliest <= plus(end, five_weeks) { none } else { earliest }
}

fn far_note(line: Line, model: Model) -> Text? {
  if not line.is_bill { return none }
  days = [far_day(line, model), line.pushed_to.map(day => plus(model.start, day))]
  earliest = try days.filter_map(day => day).min()
  "What's safe to spend doesn't allow for {line.name}, {shown(line.most)} on {with_year(earliest)}."
}

pub fn notes(model: Model) -> List<Text> {
  var found = model.lines.filter_map(line => open_note(line, model))
  found.append(model.lines.filter_map(line => past_note(line, model)))
  if five_weeks_note(model) is some(note) { found.push(note) }
  found + model.lines.filter_map(line => far_note(line, model))
}
