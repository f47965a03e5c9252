// Reads a budget from the text that a household writes. README.md describes it.
import time { Date }
import unicode
import ./budget { AmountRange, Budget, Delay, Item, Kind, Status }
import ./money { Amount, Money }
import ./phrases { Mistake, mistake }
import ./schedule { Series, WeekendRule }

// What the lines so far have said.
type Draft {
  title: Text? = none,
  currency: Text? = none,
  start: Date? = none,
  end: Date? = none,
  cash: Money? = none,
  cushion: Amount? = none,
  items: List<Item> = [],
  item_lines: List<Size> = [],
  names: Set<Text> = Set(),
}

pub fn parse(text: Str) -> Budget { draft_of(text).finish() }

// The line that each of the budget's items is on, counted from 0.
pub fn item_lines(text: Str) -> List<Size> { draft_of(text).item_lines }

fn draft_of(text: Str) -> Draft {
  var draft = Draft {}
  for index, untrimmed in text.trim_prefix("\u{FEFF}").lines() {
    line = unicode.trim(untrimmed).replace("\t", " ")
    if line.is_empty() or is_comment(line) { continue }
    draft.add_line(line) catch e { fail mistake("line {index + 1}: {e.message}") }
    if draft.items.size > draft.item_lines.size { draft.item_lines.push(index) }
  }

  draft
}

// An editor may show a control or a separator as a new line, so a comment that has one could be
// hiding a bill.
fn is_comment(line: Str) -> Bool {
  line.starts_with("#")
    and not line.chars.any(
      c => unicode.category(c) is :control | :line_separator | :paragraph_separator
    )
}

fn Draft.add_line(edit self, line: Str) {
  if line.chars.any(c => c.is_unsafe_to_print()) { fail mistake("it has a control character") }
  (first_word, rest) = line.cut(' ')
  keyword = first_word.lower_ascii()
  value = (rest else "").trim()
  match keyword[..] {
    "title" => set_once(edit @title, parse_label(value), keyword)
    "currency" => set_once(edit @currency, parse_label(value), keyword)
    "start" => set_once(edit @start, phrases.parse_date(value), keyword)
    "end" => set_once(edit @end, phrases.parse_date(value), keyword)
    "cash" => set_once(edit @cash, money.parse_balance(value) else fail bad_amount(value), keyword)
    "cushion" => set_once(edit @cushion, parse_amount(value), keyword)
    "income" => @add_item(parse_item(:income, value))
    "bill" => @add_item(parse_item(:bill, value))
    else => fail mistake(
      "expected start, end, cash, cushion, income, bill, title or currency, but found '{first_word}'"
    )
  }
}

// A name, a title or a currency can be any text that doesn't hold a payment, which would be lost.
fn parse_label(text: Str) -> Text {
  clauses = clauses_of(text.cut(':').1 else "")
  if clauses[1..].any(clause => phrases.begins_as_schedule(clause)) {
    fail mistake("each payment needs a line of its own")
  }

  text
}

fn set_once<T>(edit setting: T?, take value: T, keyword: Str) {
  if setting is not none { fail mistake("'{keyword}' is given twice") }
  setting = value
}

fn Draft.add_item(edit self, take item: Item) {
  if not @names.add(unicode.name_key(item.name)) {
    fail mistake("'{item.name}' is listed twice, so give each its own name")
  }

  @items.push(item)
}

fn Draft.finish(self) -> Budget {
  start = @start else fail mistake("a line such as 'start 2027-01-07' is missing")
  cash = @cash else fail mistake("a line such as 'cash 850.00' is missing")
  end = @end else end_of_month_from(start)
  if end < start { fail mistake("the end, {end}, is before the start, {start}") }
  for item in @items {
    if item.status is not :unknown and item.count_open(start) != 1 {
      fail mistake(
        "'{item.name}' can only be marked {item.status.name} if one of its ranges of dates opens before the start and hasn't closed"
      )
    }
  }

  Budget {
    title: @title else "The month's low point",
    currency: @currency else "$",
    start,
    end,
    cash,
    cushion: @cushion else 0,
    items: @items,
  }
}

// A month from the 7th ends on the 6th, and one from 31 January ends with February.
fn end_of_month_from(start: Date) -> Date {
  next = start.plus_months(1) else panic("a budget's dates are far from the end of the calendar")
  if next.day < start.day { next } else { schedule.add_days(next, -1) }
}

// Splits what follows a payment's name. The first clause is its amount.
fn clauses_of(details: Str) -> List<Text> {
  details.lower_ascii().split_text(", ").map(clause => Text(clause.trim()))
}

// Reads "Rent: 1,400, monthly on 1, weekend after".
fn parse_item(kind: Kind, text: Str) -> Item {
  (name, details) = text.cut_last(':')
  clauses = clauses_of(details else "")
  if name.is_blank() or clauses.size < 2 {
    fail mistake("expected '{kind.name} NAME: AMOUNT, WHEN', with a space after each comma")
  }

  var weekend: WeekendRule? = none, status: Status? = none, max_delay: Delay? = none
  var until: Date? = none
  for clause in clauses[2..] {
    match clause.words().list()[..] {
      ["weekend", rule] => set_once(edit weekend, parse_weekend_rule(rule), "weekend")
      ["movable"] => set_once(edit max_delay, default_delay, "movable")
      ["movable", days, "days" | "day"] => set_once(edit max_delay, parse_delay(days), "movable")
      ["paid"] => set_once(edit status, :paid, "paid or unpaid")
      ["unpaid"] => set_once(edit status, :unpaid, "paid or unpaid")
      ["until", date] => set_once(edit until, phrases.parse_date(date), "until")
      ["until", ..] => fail mistake("expected one date after 'until', but found '{clause}'")
      else => fail mistake(
        "expected 'weekend RULE', 'movable', 'movable N days', 'paid' or 'unpaid', but found '{clause}'"
      )
    }
  }

  series = phrases.parse_schedule(clauses[1]).map(endless => with_until(endless, until))
  if max_delay is not none and (kind is :income or series.size > 1) {
    fail mistake("only a bill with one due date at a time can be movable")
  }

  Item {
    name: parse_label(name.trim()),
    kind,
    amount: parse_amount_range(clauses[0]),
    series,
    weekend: weekend else :stay,
    status: status else :unknown,
    max_delay: max_delay else 0,
  }
}

fn with_until(series: Series, until: Date?) -> Series {
  last = until else return series
  if series.repeat is :once { fail mistake("only a payment that repeats can have 'until'") }
  if last < series.opening.first {
    fail mistake("'until {last}' is before the first date, {series.opening.first}")
  }

  Series { ..series, until }
}

const default_delay: Delay = 14

fn parse_delay(days: Str) -> Delay {
  Delay.of(phrases.parse_count(days)) else fail mistake("a bill can move by at most 31 days")
}

fn parse_weekend_rule(word: Str) -> WeekendRule {
  WeekendRule.from_name(word)
    else fail mistake("expected before, after, nearest or stay, but found '{word}'")
}

fn parse_amount_range(text: Str) -> AmountRange {
  (low_text, high_text) = phrases.range_ends(text)
  (low, high) = (parse_amount(low_text), parse_amount(high_text))
  if high < low { fail mistake("the range {text} has its larger amount first") }
  AmountRange { low, high }
}

fn parse_amount(text: Str) -> Amount { money.parse_amount(text) else fail bad_amount(text) }

fn bad_amount(text: Str) -> Mistake {
  mistake("expected an amount such as 1,450.00, under a trillion, but found '{text}'")
}
