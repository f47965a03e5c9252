import ./budget_file
import ./households { Household }
import ./samples { budget_of }

test "the band matches a walk through the calendar, to the cent" (household: Household) {
  set_time_limit(120s)
  forecast = Outlook.of(budget_file.parse(household.text())).forecast
  for day, (least, greatest) in household.band(household.days) {
    expect (forecast.worst[day].units, forecast.best[day].units) == (least, greatest)
    expect least <= forecast.expected[day].units <= greatest
  }
}

test "a payment that's in doubt at the start is pointed out" {
  budget = budget_of(0, [
    "bill Gas: 1, once on 2027-01-06..2027-01-07",
    "bill Oil: 1, once on 2027-01-07..2027-01-08",
  ])
  expect Outlook.of(budget).cautions() == [
    "Gas may have been paid before the start, so the band covers both. Mark it 'paid' or 'unpaid'.",
  ]
}

test "rent that's due the day after the chart isn't spent" {
  outlook = Outlook.of(budget_of(1000, [
    "end 2027-01-31",
    "cushion 50",
    "bill Rent: 900, once on 2027-02-01",
  ]))
  expect outlook.spells() == [Spell { first: 0, last: 24, allowance: 2 }]
  expect outlook.spare[0] == 50
  expect outlook.cautions() == [
    "After Sun 31 Jan, the worst case falls further, to $100.00 on Mon 1 Feb. What's safe to spend allows for that.",
  ]
}

test "spending every allowance never causes or deepens a shortfall" (
  household: Household,
  cushion: u8,
) {
  set_time_limit(120s)
  outlook = Outlook.of(budget_file.parse(household.text() + "cushion {cushion}"))
  var spent = 0
  for day, (least, _) in household.band(household.days + 35) {
    if day < household.days { spent += outlook.allowances[day].units }
    expect least - spent >= min(least, Int(cushion) * 100)
  }
}

test "the verdict compares the low point with zero and the cushion" {
  balances: List<Money> = [-0.01, 0, 60]
  verdicts = balances.map(cash => Outlook.of(budget_of(cash, ["cushion 50"])).verdict())
  expect verdicts == [
    "You could run short by $0.01.",
    "That's $50.00 below your $50.00 cushion.",
    "That's $10.00 above your $50.00 cushion.",
  ]
  expect Outlook.of(budget_of(0, [])).verdict() == "Every bill in these dates is covered."
}

test "with no suggestion, the advice says why" {
  expect Outlook.of(budget_of(0, ["bill Gas: 1, monthly on 9"])).advice().0 == "No bill can move"
  expect Outlook.of(budget_of(0, ["bill Gas: 1, monthly on 9, movable"])).advice().0
    == "Keep your dates"
}
