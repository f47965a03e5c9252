import ./budget_file
import ./households { Household }
import ./samples { budget_of }

test "the band matches a walk through the calendar, to the cent" (household: Household) {
  set_time_limit(120s)
  forecast = Outlook.of(budget_file.parse(household.text())).forecast
  for day, (least, greatest) in household.band(household.days) {
    expect (forecast.worst[day].units, forecast.best[day].units) == (least, greatest)
    expect least <= forecast.expected[day].units <= greatest
  }
}

test "a payment that's in doubt at the start is pointed out" {
  budget = budget_of(0, ["bill Gas: 1, monthly on 6..7", "bill Oil: 1, monthly on 7..8"])
  expect Outlook.of(budget).cautions() == [
    "Gas may have been paid before the start, so the band covers both. Mark it 'paid' or 'unpaid'.",
  ]
}
