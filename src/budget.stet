// What a household says about its money.
import time { Date }
import zone
import ./money { Amount, Money }
import ./schedule { Series, WeekendRule }

pub type Kind = income | bill

// The least and the most that one payment might be.
pub data AmountRange { low: Amount, high: Amount } where low <= high

// What the household says about a payment whose range of dates is open when the budget starts.
pub type Status = unknown | paid | unpaid

// How many days later a bill could be due. It's 0 for one that can't move.
pub type Delay = Int where 0 <= it <= 31

// A bill or a source of income.
pub data Item {
  name: Text,
  kind: Kind,
  amount: AmountRange,
  series: List<Series>,
  weekend: WeekendRule = :stay,
  status: Status = :unknown,
  max_delay: Delay = 0,
} where max_delay == 0 or (kind is :bill and series.size == 1)

// Counts the item's payments that might have come before `start`, but might still be to come.
pub fn Item.count_open(self, start: Date) -> Int {
  claim every series in @series { result >= series.count_open(start, @weekend) }

  @series.sum(series => series.count_open(start, @weekend))
}

// Days that are joined by "and" share their line's date.
pub fn Item.until(self) -> Date? { (try @series.first()).until }

// A payment could be made on or after `start`, unless it's the one that's marked as paid.
spec fn Item.could_pay(self, series: Series, count: Int, start: Date) -> Bool {
  due = if @status is :paid { series.first_day(count) } else { series.last_day(count) }
  series.has_payment(count) and @weekend.paid_day(due) >= time.epoch_day(start)
}

pub fn Item.has_payments_left(self, start: Date) -> Bool {
  claim result == any series in @series {
    any count: Size { @could_pay(series, count, start) }
  }

  @series.any(series => {
    window = series.final_window()
    @weekend.apply(if @status is :paid { window.first } else { window.last }) >= start
  })
}

// The last day on which any of its money could move. If it repeats without `until`, that's
// thousands of years off.
pub fn Item.last_day(self) -> Date? {
  claim if result is some(day) {
    any series in @series {
      any count: Size {
        series.has_payment(count)
          and @weekend.paid_day(series.last_day(count)) == time.epoch_day(day)
      }
    }
  } else {
    @series.size == 0
  }

  @series.map(series => @weekend.apply(series.final_window().last)).max()
}

// The earliest day of its first payment that can't be made until after `date`.
pub fn Item.next_after(self, date: Date) -> Date? {
  claim if result is some(day) {
    day > date and any series in @series {
      any count: Size {
        series.has_payment(count)
          and @weekend.paid_day(series.first_day(count)) == time.epoch_day(day)
      }
    }
  }

  claim every series in @series {
    every count: Size {
      if series.has_payment(count) and not series.has_opened(count, date, @weekend) {
        result is some(day) and time.epoch_day(day) <= @weekend.paid_day(series.first_day(count))
      }
    }
  }

  @series.filter_map(series => series.next_after(date, @weekend)).min()
}

// `cash` is what's there as `start` begins. The chart runs from `start` to `end`, including both.
pub data Budget {
  title: Text,
  currency: Text,
  start: Date,
  end: Date,
  cash: Money,
  cushion: Amount,  // what to keep in hand
  items: List<Item>,
} where start <= end

pub fn Budget.show(self, amount: Money) -> Text { money.show(amount, @currency) }

// The number of days in the chart.
pub fn Budget.days(self) -> Size { time.days_between(@start, @end) + 1 }

// The forecast runs on for this many days past the chart, so that a bill just beyond it isn't
// spent. Five weeks takes in every monthly bill, even after a weekend.
const days_beyond = 35

pub fn Budget.forecast_days(self) -> Size { @days() + days_beyond }

pub fn Budget.forecast_end(self) -> Date { schedule.add_days(@end, days_beyond) }

pub fn Budget.date_of(self, day: Size) -> Date { schedule.add_days(@start, day) }

pub fn Budget.day_name(self, day: Size) -> Text { @date_name(@date_of(day)) }

// Names a date as in "Thu 7 Jan", with its year if the chart is long enough for that to be in
// doubt.
pub fn Budget.date_name(self, date: Date) -> Text {
  pattern = if @days() > 300 { "%a %-d %b %Y" } else { "%a %-d %b" }
  zone.format(pattern, date.start_of_day())
}

// The chart's dates, as in "7 Jan 2027 to 6 Feb 2027".
pub fn Budget.period(self) -> Text { "{with_year(@start)} to {with_year(@end)}" }

pub fn with_year(date: Date) -> Text { zone.format("%-d %b %Y", date.start_of_day()) }
