const area = Rect { left: 0, top: 0, right: 40, bottom: 100 }
const simple = Plot { area, days: 4, low: 0, high: 100, step: 50 }

expect simple.step_line([90, 90, 20, 50]) == "M0 10H20V80H30V50H40"
expect simple.step_line([20, 50], first: 1) == "M10 80H20V50H30"
expect simple.band([10, 10, 0, 0], [90, 50, 50, 50]) == "M0 10H10V50H40H40V100H20V90H0Z"

expect Plot.around([-115.18, 3761.22], area, 4).grid_amounts()
  == [0, 500, 1000, 1500, 2000, 2500, 3000, 3500]

test "every amount is inside the plot, which has a few grid lines" (cents: List<i32>) {
  amounts = cents.map(amount => Money.units(amount))
  plot = Plot.around(amounts, area, 4)
  expect amounts.all(amount => area.top < plot.y(amount) < area.bottom)
  expect plot.grid_amounts().has(0) and plot.grid_amounts().size <= 10
}
