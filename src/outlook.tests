import ./budget_file
import ./households { Household }

test "the band matches a walk through the calendar, to the cent" (household: Household) {
  set_time_limit(120s)
  forecast = Outlook.of(budget_file.parse(household.text())).forecast
  for day, (least, greatest) in household.band(household.days) {
    expect (forecast.worst[day].units, forecast.best[day].units) == (least, greatest)
    expect least <= forecast.expected[day].units <= greatest
  }
}
