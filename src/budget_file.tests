import ./households { Household }
import ./samples { date }

const opening = "start 2027-01-07\ncash 900\n"

fn refusal(text: Str) -> Text {
  _ = parse(text) catch e { return e.message }
  "accepted"
}

test "a budget is read, with its comments, blank lines and Windows line endings" {
  text = "\u{FEFF}# Ours\r\nStart 2027-01-07\r\n\r\ncash\t-12.50\r\ncushion 50\r\ncurrency £\r\ntitle The Lees\r\n"
    + "bill Gas: unit #2: 1,090..1,160.25, Monthly on 18..21, weekend after\r\n"
  gas = Item {
    name: "Gas: unit #2",
    kind: :bill,
    amount: AmountRange { low: 1090, high: 1160.25 },
    series: [schedule.monthly(18, 21)],
    weekend: :after,
  }

  expect parse(text) == Budget {
    title: "The Lees",
    currency: "£",
    start: date("2027-01-07"),
    end: date("2027-02-06"),
    cash: -12.50,
    cushion: 50,
    items: [gas],
  }
}

test "the chart covers a month unless it's given an end" {
  expect parse("start 2027-02-01\ncash 0").end == date("2027-02-28")
  expect parse("start 2027-01-31\ncash 0").end == date("2027-02-28")
  expect parse("start 2027-01-31\ncash 0\nend 2027-01-31").end == date("2027-01-31")
}

test "what's missing or contradictory is named" {
  expect refusal("cash 1") == "a line such as 'start 2027-01-07' is missing"
  expect refusal("start 2027-01-07") == "a line such as 'cash 850.00' is missing"
  expect refusal(opening + "end 2027-01-06")
    == "the end, 2027-01-06, is before the start, 2027-01-07"
  expect refusal(opening + "\ncash 5") == "line 4: 'cash' is given twice"
  expect refusal(opening + "bill Gas: 1, monthly on 1\nbill gas: 2, monthly on 2")
    == "line 4: 'gas' is listed twice, so give each its own name"
}

test "a line that can't be understood is refused by its number" {
  line = each(
    "bil Rent: 5, monthly on 1",
    "bill Rent 5, monthly on 1",
    "bill : 5, monthly on 1",
    "bill Rent: 5",
    "bill Rent: -5, monthly on 1",
    "bill Rent: 5.001, monthly on 1",
    "bill Rent: 1, 400, monthly on 1",
    "bill Rent: 9..5, monthly on 1",
    "bill Rent: 5, monthly on 1, soon",
    "bill Rent: 5, monthly on 1, movable 32 days",
    "bill Rent: 5, monthly on 1 and 15, movable",
    "income Pay: 5, monthly on 1, movable",
    "bill Rent: 5, monthly on 1, weekend later",
    "bill Rent: 5, monthly on 1, weekend after, weekend before",
    "# Home\rbill Rent: 5, monthly on 1",
    "bill \u{1B}[2J: 5, monthly on 1",
  )
  expect refusal(opening + line).starts_with("line 3: ")
}

test "'paid' is refused where it would have no effect" {
  expect refusal(opening + "bill Gas: 1, monthly on 7..9, paid")
    == "'Gas' can only be marked paid if one of its ranges of dates opens before the start and hasn't closed"
}

test "a movable bill can be up to 14 days later, unless it says otherwise" {
  (clause, days) = each(("", 0), (", movable", 14), (", movable 5 days", 5))
  expect parse(opening + "bill Gas: 1, monthly on 7{clause}").items[0].max_delay == days
}

test "a comment can't hide a bill behind a Unicode line separator" {
  expect refusal(opening + "# Home\u{2028}bill Rent: 5, monthly on 1")
    == "line 3: it has a control character"
}

// Editors disagree on which controls end a line. Marks of direction and other writing never do.
test "a comment is skipped only if no editor could show a new line in it" {
  for code in 0..0x3100 {
    between = Char.of(u32(code)) else panic("it's below the surrogates")
    text = opening + "# Home{between}bill Rent: 5, monthly on 1"
    if code is 0..=8 | 0x0B..=0x1F | 0x7F..=0x9F | 0x2028 | 0x2029 {
      expect refusal(text) == "line 3: it has a control character"
    } else {
      expect parse(text).items.size == if between == '\n' { 1 } else { 0 }
    }
  }
}

test "two payments on one line aren't read as one with a long name" {
  line = each(
    "bill Rent: 1,525, monthly on 20bill Gas: 80, monthly on 9",
    "bill Rent: 1,525, monthly on 20  # until March: 400, monthly on 1",
  )
  expect refusal(opening + line) == "line 3: each payment needs a line of its own"
}

// A payment after a comment can't be told from one that's commented out, so comments aren't tried.
test "a payment that runs on from any other line is refused" (household: Household) {
  set_time_limit(120s)
  lines = "title Ours\ncurrency £\n{household.text()}".lines().map(line => Text(line))
  for index, payment in lines {
    if not payment.contains(":") { continue }
    for earlier in lines[..index] {
      for gap in ["", " ", "\t", "; ", " # "] {
        expect refusal("{earlier}{gap}{payment}").starts_with("line 1: ")
      }
    }
  }
}

test "a name or a title can have colons, commas and words about dates" {
  words = each(
    "Gym: Ana, monthly",
    "Flat 2: 1,400, every bit",
    "Swimming, weekly on fridays",
    "Piano: weekly on mondays",
  )
  budget = parse(opening + "title {words}\nbill {words}: 5, monthly on 1")
  expect budget.title == words and budget.items[0].name == words
}

test "until goes with any other options, in any order" {
  options = each(
    "until 2027-03-10, weekend after, movable, paid",
    "weekend after, UNTIL  2027-03-10, paid, movable",
    "paid, movable, weekend after, until\t2027-03-10",
  )
  endless = parse(opening + "bill Gas: 1, monthly on 6..8, weekend after, movable, paid").items[0]
  expect parse(opening + "bill Gas: 1, monthly on 6..8, {options}").items
    == [Item { ..endless, series: [Series { ..endless.series[0], until: date("2027-03-10") }] }]
}

test "until needs just one valid date, which isn't before the first" {
  options = each(
    "until",
    "until march",
    "until 2027-02-29",
    "until 3000-01-01",
    "until 2027-03-10..2027-03-12",
    "until 2027-03-10 2027-03-12",
    "until 2027-03-10 weekend after",
    "until 2027-03-10, until 2027-03-10",
    "until 2027-01-31",
  )
  expect refusal(opening + "bill Gas: 1, every month from 2027-02-01..2027-02-03, {options}")
    .starts_with("line 3: ")
}

test "until can be the first date, or long before the start" {
  dates = each(
    "every month from 2027-02-01..2027-02-03, until 2027-02-01",
    "monthly on 31, until 1900-01-01",
    "weekly on sun, until 1900-01-01",
  )
  expect refusal(opening + "income Pay: 1, {dates}") == "accepted"
}

test "a payment that's after until can't be marked" {
  mark = each("paid", "unpaid")
  expect refusal(opening + "bill Gas: 1, monthly on 6..8, until 2027-01-05, {mark}")
    .starts_with("'Gas' can only be marked {mark} if")
}
