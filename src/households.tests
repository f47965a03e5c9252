// Generated households, which use every kind of date and option that a budget can have.
import random
import time { Date }
import ./model { Dates, Line, Mark, Model, Rule, Step, due_on, five_weeks, plus }

pub type Cents = Int where 0 <= it <= 200_000
pub type Cash = Int where -50_000 <= it <= 200_000
pub type Offset = Int where 0 <= it <= 800
pub type Length = Int where 1 <= it <= 70
pub type Small = Int where 0 <= it <= 4
pub type MonthDay = Int where 1 <= it <= 31
pub type Delay = Int where 0 <= it <= 31
pub type Stop = Int where -40 <= it <= 150
pub type Weekday = Int where 1 <= it <= 7

// A first date, whose series comes round for the `repeats`th time in about the start's month.
pub data FirstDate { extra_interval: Small, repeats: Small, months_ahead: Small, day: MonthDay }

pub type Timing =
  | monthly(MonthDay, MonthDay)
  | twice_monthly(MonthDay, Length)
  | weekly(Weekday)
  | twice_weekly(Weekday, Small)
  | fortnightly(Length)
  | every_few_days(Length, Length)
  | by_months(FirstDate)
  | by_years(FirstDate)
  | once(Length)

// `spread` is how many days late it may be, unless it's monthly.
pub data Entry {
  is_bill: Bool,
  cents: Cents,
  extra: Cents,
  timing: Timing,
  spread: Small,
  rule: Rule,
  mark: Mark,
  max_delay: Delay,
  stop: Stop?,  // days from the start to its until date
}

pub data Household {
  offset: Offset,
  days: Length,
  cash: Cash,
  cushion: Cents,
  entries: List<Entry>,
}

fn wrap(day: Int, period: Int) -> Int { (day - 1) % period + 1 }

// Dates that are given by a day open up to ten days before the start.
fn Entry.from_day(self, start: Date, day: Length, step: Step) -> Dates {
  :from(plus(start, day - 11), plus(start, day - 11 + @spread), step)
}

fn Entry.from_month(self, start: Date, opening: FirstDate, unit: Int, step: Step) -> Dates {
  months = opening.months_ahead - 1 - opening.repeats * (opening.extra_interval + 1) * unit
  month = start.with_day(1).plus_months(months) else panic("it's near 2027")
  first = model.walk_to(month, 0, opening.day)
  :from(first, plus(first, @spread), step)
}

// The program refuses ranges that run into each other, so these never do.
fn Entry.dates(self, start: Date) -> List<Dates> {
  match @timing {
    :monthly(first, last) => [:month_days(first, last)]
    :twice_monthly(day, gap) => [day, day + @spread + wrap(gap, 30 - 2 * @spread)].map(
      first => Dates.month_days(wrap(first, 31), wrap(first + @spread, 31))
    )
    :weekly(day) => [:weekdays(day, wrap(day + @spread, 7))]
    :twice_weekly(day, gap) => [day, day + @spread / 2 + wrap(gap + 1, 6 - @spread / 2 * 2)].map(
      first => Dates.weekdays(wrap(first, 7), wrap(first + @spread / 2, 7))
    )
    :fortnightly(day) => [@from_day(start, day, :weeks(2))]
    :every_few_days(day, gap) => [@from_day(start, day, :days(@spread + gap))]
    :by_months(opening) => [@from_month(start, opening, 1, :months(opening.extra_interval + 1))]
    :by_years(opening) => [@from_month(start, opening, 12, :years(opening.extra_interval + 1))]
    :once(day) => [@from_day(start, day, :once)]
  }
}

// Gives a line an until date if it repeats. That can't be before its first date.
fn ending(line: Line, until: Date) -> Line {
  match line.dates[0] {
    :from(_, _, :once) => line
    :from(first, _, _) => Line { ..line, until: max(first, until) }
    else => Line { ..line, until }
  }
}

// The entry's mark, delay and until date are only written where the program allows them.
fn Entry.line(self, name: Str, start: Date) -> Line {
  var line = Line {
    name,
    is_bill: @is_bill,
    least: @cents,
    most: @cents + @extra,
    dates: @dates(start),
    rule: @rule,
  }

  if @stop is some(day) { line = ending(line, plus(start, day)) }
  if line.dues(start, 0).count(due => due.is_open()) == 1 { line.mark = @mark }
  if @is_bill and line.dates.size == 1 { line.max_delay = @max_delay }
  line
}

pub fn Household.model(self) -> Model {
  start = plus(Date { year: 2027, month: 1, day: 1 }, @offset)
  lines = List.filled_by(@entries.size, index => @entries[index].line("item{index}", start))
  Model { start, days: @days, cash: @cash, cushion: @cushion, lines }
}

pub fn Household.text(self) -> Text { @model().text() }

// A quick run of the tests only draws a few small households. This one has something of everything
// that's shown: uncertain pay, a shared payday, more dips than cards, several safe amounts and a
// long move.
pub fn busy() -> Model {
  start = Date { year: 2027, month: 1, day: 7 }
  food = Line.bill("Food", 7000, 9000, :weekdays(4, 4))
  lines = [
    Line.income("Pay", 142_000, 151_000, :month_days(24, 26)),
    Line.income("Tips", 15_000, 19_000, :weekdays(2, 2)),
    Line { ..Line.bill("Loan", 34_200, 34_200, :month_days(8, 8)), max_delay: 25 },
    Line { ..Line.bill("Gas", 6000, 9500, :month_days(5, 12)), rule: :after, mark: :unpaid },
    Line { ..food, dates: food.dates + [:weekdays(6, 7)] },
    Line.bill("Rent", 52_500, 52_500, due_on(plus(start, 24), :months(1))),
  ]
  Model { start, days: 52, cash: 70_001, cushion: 10_000, lines }
}

// Few generated households gain from a plan, and fewer have plans that tie. This one lives from
// payday to payday, with round amounts, and has up to five bills that can move.
pub fn stretched(seed: u16) -> Model {
  var rng = random.new(seed)
  start = plus(Date { year: 2027, month: 1, day: 1 }, rng.below(800))
  payday = plus(start, 2 + rng.below(12))
  pay = 30_000 + 10_000 * rng.below(6)
  var lines: List<Line> = [Line.income("Pay", pay, pay + 5000, due_on(payday, :weeks(2)))]
  if rng.below(2) == 0 {
    weekday = 1 + rng.below(7)
    lines.push(Line.income("Tips", 1000 * rng.below(3), 4000, :weekdays(weekday, weekday)))
  }

  for index in 0..3 + rng.below(3) {
    first = plus(start, rng.below(if rng.below(4) == 0 { 60 } else { 12 }) - 1)
    step = [Step.once, :months(1), :months(1), :weeks(2)][rng.below(4)]
    cents = 10_000 + 5000 * rng.below(3)
    last = plus(first, rng.below(3))
    var bill = Line.bill("Bill {index}", cents - 2000, cents, :from(first, last, step))
    bill.rule = Rule.all[rng.below(4)]
    bill.max_delay = 4 + rng.below(11)
    if bill.dues(start, 0).any(due => due.is_open()) { bill.mark = Mark.all[rng.below(3)] }
    lines.push(bill)
  }

  Model {
    start,
    days: 1 + rng.below(35),
    cash: 5000 * rng.below(8),
    cushion: 5000 * rng.below(4),
    lines,
  }
}

// A stretched household whose lines stop in the next ten weeks, often near a bill's last payment.
pub fn winding_down(seed: u16) -> Model {
  var model = stretched(seed), rng = random.new(Int(seed) + 65_536)
  for edit each in model.lines { each = ending(each, plus(model.start, rng.below(70))) }

  model
}

// A household whose bills fall around its plan's last day, with pay soon after that covers some.
pub fn short_at_the_end(seed: u16) -> Model {
  var rng = random.new(seed)
  (start, days) = (plus(Date { year: 2027, month: 1, day: 1 }, rng.below(800)), 1 + rng.below(10))
  last_day = plus(start, days + five_weeks - 1)
  var lines = List<Line>()
  for index in 0..5 {
    is_bill = index >= 2
    first = plus(last_day, if is_bill { -rng.below(9) } else { rng.below(10) - 1 })
    step = [Step.once, :once, :months(1), :days(5)][rng.below(4)]
    most = 5000 + 5000 * rng.below(if is_bill { 4 } else { 7 })
    dates: List<Dates> = [:from(first, plus(first, rng.below(3)), step)]
    var due = Line { name: "Line {index}", is_bill, least: most - 5000, most, dates }
    due.rule = Rule.all[rng.below(4)]
    if is_bill { due.max_delay = 3 + rng.below(10) }
    lines.push(due)
  }

  Model { start, days, cash: 5000 * rng.below(6), cushion: 5000 * rng.below(2), lines }
}
