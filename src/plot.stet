// Maps days and amounts to places in the picture. Floats begin here, and no figure comes from one.
import ./money { Money }
import ./svg { Rect, number }

// The amounts run from `low` to `high`, with a grid line at each multiple of `step`.
pub data Plot { area: Rect, days: Size, low: Money, high: Money, step: Money }
  where days > 0 and low < high and step > 0

// Returns a plot that takes in zero and all these amounts, with a little room above and below.
pub fn Plot.around(amounts: [Money], area: Rect, days: Size) -> Plot {
  var low: Money = 0, high: Money = 1
  for amount in amounts { (low, high) = (min(low, amount), max(high, amount)) }
  margin = (high - low).div(20, :up)
  Plot { area, days, low: low - margin, high: high + margin, step: round_step(high - low) }
}

// Returns 1, 2 or 5 times a power of ten, which divides the span into at most eight parts.
fn round_step(span: Money) -> Money {
  var power: Money = 1
  loop {
    for factor in [1, 2, 5] {
      if power * factor >= span.div(8, :up) { return power * factor }
    }

    power = power * 10
  }
}

pub fn Plot.grid_amounts(self) -> List<Money> {
  first = @low.units.ceil_div(@step.units)
  List.filled_by(@high.units.floor_div(@step.units) - first + 1, index => @step * (first + index))
}

pub fn Plot.day_width(self) -> F64 { (@area.right - @area.left) / F64(@days) }

// Where a day begins, which is where its step is taken.
pub fn Plot.x(self, day: Int) -> F64 { @area.left + F64(day) * @day_width() }

pub fn Plot.middle_x(self, day: Int) -> F64 { @x(day) + @day_width() / 2 }

pub fn Plot.y(self, amount: Money) -> F64 {
  @area.bottom - (@area.bottom - @area.top) * F64(amount - @low) / F64(@high - @low)
}

// Returns the path of a step line, whose first balance is that of the day `first`.
pub fn Plot.step_line(self, steps: [Money], first: Size = 0) -> Text {
  var path = "M{number(@x(first))} {number(@y(steps[0]))}"
  for index in 1..steps.size {
    if steps[index] != steps[index - 1] {
      path += "H{number(@x(first + index))}V{number(@y(steps[index]))}"
    }
  }

  path + "H{number(@x(first + steps.size))}"
}

// Returns the outline of the area between two step lines: along the upper, and back by the lower.
pub fn Plot.band(self, lower: [Money], upper: [Money]) -> Text {
  var path = @step_line(upper)
  for day in reverse 0..lower.size {
    if day + 1 == lower.size or lower[day] != lower[day + 1] {
      path += "H{number(@x(day + 1))}V{number(@y(lower[day]))}"
    }
  }

  path + "H{number(@x(0))}Z"
}
