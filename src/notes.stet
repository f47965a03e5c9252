// What a reader has to know about how the figures were worked out, and what they leave out.
import time { Date }
import ./budget { Budget, Item, with_year }
import ./forecast { LowPoint }
import ./money { Money }

// `item` is a position in the budget's items.
pub type Note =
  | under_way(item: Size)  // it may have been paid before the start
  | already_due(item: Size, Date)  // its last possible day is before the start
  | falls_further(LowPoint)  // in the five weeks after the chart
  | nothing_safe(LowPoint)  // those weeks go no lower, but leave nothing over the cushion
  | not_allowed_for(item: Size, Date)  // its next payment is past those weeks

// Lists the notes in the order that they're shown. `worst` runs on past the chart.
pub fn find(budget: Budget, worst: [Money]) -> List<Note> {
  var notes = List<Note>()
  for index, item in budget.items {
    if item.count_open(budget.start) > 0 { notes.push(:under_way(index)) }
  }

  for index, item in budget.items {
    if item.last_day() is some(day) and day < budget.start { notes.push(:already_due(index, day)) }
  }

  if five_weeks_note(budget, worst) is some(note) { notes.push(note) }

  for index, item in budget.items {
    if item.kind is :bill
        and item.next_after(budget.end) is some(day)
        and day > budget.forecast_end() {
      notes.push(:not_allowed_for(index, day))
    }
  }

  notes
}

fn five_weeks_note(budget: Budget, worst: [Money]) -> Note? {
  days = budget.days()
  (charted, later) = (forecast.low_point(worst[..days]), forecast.low_point(worst[days..]))
  low = LowPoint { ..later, day: days + later.day }
  if low.balance < charted.balance { return :falls_further(low) }
  if low.balance <= budget.cushion { :nothing_safe(low) } else { none }
}

pub fn Note.describe(self, budget: Budget) -> Text {
  end = budget.date_name(budget.end)
  match self {
    :under_way(item) => describe_status(budget.items[item])
    :already_due(item, day) => "{budget.items[item].name} was due by {with_year(day)}, so it's taken to be in the cash already."
    :falls_further(low) => "After {end}, the worst case falls further, to {budget.show(low.balance)} on {budget.day_name(low.day)}. What's safe to spend allows for that."
    :nothing_safe(low) => "Nothing is safe to spend, because after {end} the worst case is down to {budget.show(low.balance)} on {budget.day_name(low.day)}."
    :not_allowed_for(item, day) => {
      bill = budget.items[item]
      "What's safe to spend doesn't allow for {bill.name}, {budget.show(bill.amount.high)} on {with_year(day)}."
    }
  }
}

fn describe_status(item: Item) -> Text {
  match item.status {
    :unknown => "{item.name} may have been paid before the start, so the band covers both. Mark it 'paid' or 'unpaid'."
    :paid => "{item.name} is marked as paid before the start."
    :unpaid => "{item.name} is marked as still to come."
  }
}
