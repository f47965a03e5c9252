// What a reader has to know about how the figures were worked out, and what they leave out.
import time { Date }
import ./budget { Budget, Item, with_year }
import ./cases
import ./forecast { LowPoint }
import ./money { Money }
import ./moves { PushedPayment }
import ./schedule { Series }

part proofs/notes

// `item` is a position in the budget's items.
pub type Note =
  | under_way(item: Size)  // it may have been paid before the start
  | already_due(item: Size, Date)  // its last possible day is before the start
  | ended(item: Size, Date)  // it has no payments left, since it stops at this date
  | falls_further(LowPoint)  // in the five weeks after the chart
  | nothing_safe(LowPoint)  // those weeks go no lower, but leave nothing over the cushion
  | not_allowed_for(item: Size, Date)  // its next payment, or a pushed one, is past those weeks

// The worst case has the whole of one of the bill's payments by the end of a day.
spec fn is_counted(bill: Item, start: Date, day: Int) -> Bool {
  any series in bill.series {
    any count: Size {
      series.has_payment(count)
        and cases.payment_total(
          :worst,
          bill,
          series.first_day(count),
          series.last_day(count),
          start,
          day,
        ) == -bill.amount.high.units
    }
  }
}

spec fn is_named(index: Int, notes: [Note]) -> Bool {
  any note in notes {
    (note is :under_way(item) | :already_due(item, _) | :ended(item, _) | :not_allowed_for(item, _))
      and item == index
  }
}

// A bill with no dates can't be written in a budget.
spec fn needs_no_note(item: Item, start: Date, days: Int) -> Bool {
  item.kind is :income or item.series.size == 0 or is_counted(item, start, days - 1)
}

pub spec fn loses_no_bill(notes: [Note], budget: Budget, days: Int) -> Bool {
  every index, item in budget.items {
    needs_no_note(item, budget.start, days) or is_named(index, notes)
  }
}

// A note says that what's safe to spend doesn't allow for this bill, and gives a day that's past
// the five weeks, but no later than `latest`.
pub spec fn warns_by(notes: [Note], index: Int, latest: Int, budget: Budget) -> Bool {
  any note in notes {
    note is :not_allowed_for(item, day)
      and item == index
      and time.epoch_day(budget.end) + 5 * 7 < time.epoch_day(day) <= latest
  }
}

// If a day after the chart has nothing over the cushion, a note has the first of the lowest of
// them.
pub spec fn explains_nothing_safe(
  notes: [Note],
  worst: [Money],
  cushion: Money,
  days: Size,
) -> Bool {
  (every day in days..worst.size { worst[day] > cushion }) or any note in notes {
    (note is :falls_further(low) | :nothing_safe(low))
      and days <= low.day < worst.size
      and low.balance == worst[low.day]
      and every day in days..worst.size { worst[day] >= low.balance }
      and every day in days..low.day { worst[day] > low.balance }
  }
}

// Each pushed payment of the first `items` items has a note with its own day.
pub spec fn names_pushed(notes: [Note], pushed: [PushedPayment], items: Int) -> Bool {
  every payment in pushed {
    if payment.item < items { notes.has(:not_allowed_for(payment.item, payment.day)) }
  }
}

// Lists the notes in the order that they're shown. `worst` runs on past the chart, and `pushed` has
// a plan's pushed payments, one at most for each bill.
pub fn find(budget: Budget, worst: [Money], pushed: [PushedPayment]) -> List<Note> {
  require worst.size == budget.forecast_days()
  claim loses_no_bill(result, budget, worst.size)
  claim explains_nothing_safe(result, worst, budget.cushion, budget.days())
  claim names_pushed(result, pushed, budget.items.size)

  var under_way = List<Note>(), nothing_to_come = List<Note>(), too_far = List<Note>()
  for index, item in budget.items {
    invariant every done in 0..index {
      needs_no_note(budget.items[done], budget.start, worst.size)
        or is_named(done, under_way)
        or is_named(done, nothing_to_come)
        or is_named(done, too_far)
    }

    invariant names_pushed(too_far, pushed, index)

    proof counted_if_due(item, budget.start, worst.size - 1)
    if item.count_open(budget.start) > 0 { under_way.push(:under_way(index)) }
    if item.until() is some(until) {
      if not item.has_payments_left(budget.start) { nothing_to_come.push(:ended(index, until)) }
    } else if item.last_day() is some(day) and day < budget.start {
      nothing_to_come.push(:already_due(index, day))
    }

    own = pushed.filter(payment => payment.item == index)
    for payment in own { too_far.push(:not_allowed_for(index, payment.day)) }
    if own.is_empty()
        and item.kind is :bill
        and item.next_after(budget.end) is some(day)
        and day > budget.forecast_end() {
      too_far.push(:not_allowed_for(index, day))
    }
  }

  var notes = under_way + nothing_to_come
  if five_weeks_note(budget, worst) is some(note) { notes.push(note) }
  notes + too_far
}

fn five_weeks_note(budget: Budget, worst: [Money]) -> Note? {
  days = budget.days()
  (charted, later) = (forecast.low_point(worst[..days]), forecast.low_point(worst[days..]))
  low = LowPoint { ..later, day: days + later.day }
  if low.balance < charted.balance { return :falls_further(low) }
  if low.balance <= budget.cushion { :nothing_safe(low) } else { none }
}

pub fn Note.describe(self, budget: Budget) -> Text {
  end = budget.date_name(budget.end)
  match self {
    :under_way(item) => describe_status(budget.items[item])
    :already_due(item, day) => "{budget.items[item].name} was due by {with_year(day)}, so it's taken to be in the cash already."
    :ended(item, until) =>
      "{budget.items[item].name} has no payments left, since it only runs until {with_year(until)}."
    :falls_further(low) => "After {end}, the worst case falls further, to {budget.show(low.balance)} on {budget.day_name(low.day)}. What's safe to spend allows for that."
    :nothing_safe(low) => "Nothing is safe to spend, because after {end} the worst case is down to {budget.show(low.balance)} on {budget.day_name(low.day)}."
    :not_allowed_for(item, day) => {
      bill = budget.items[item]
      "What's safe to spend doesn't allow for {bill.name}, {budget.show(bill.amount.high)} on {with_year(day)}."
    }
  }
}

fn describe_status(item: Item) -> Text {
  match item.status {
    :unknown => "{item.name} may have been paid before the start, so the band covers both. Mark it 'paid' or 'unpaid'."
    :paid => "{item.name} is marked as paid before the start."
    :unpaid => "{item.name} is marked as still to come."
  }
}
