import ./households { Household }
import ./outlook { Outlook }
import ./samples { budget_of, outlook_for }

fn dips_of(lines: [Str]) -> List<Dip> { Outlook.of(budget_of(1000, lines)).dips }

test "each dip has the bills since the last rise, largest first" {
  found = dips_of([
    "income Pay: 2,000, monthly on 20",
    "bill Food: 40..50, weekly on saturday",
    "bill Rent: 700, monthly on 20",
    "bill Car: 300, monthly on 18..21",
  ])
  (food, rent, car) = (1, 2, 3)
  expect found == [
    Dip {
      day: 11,
      balance: 600,
      causes: [
        Cause { item: car, count: 1, total: 300 },
        Cause { item: food, count: 2, total: 100 },
      ],
    },
    Dip {
      day: 30,
      balance: 1750,
      causes: [
        Cause { item: rent, count: 1, total: 700 },
        Cause { item: food, count: 3, total: 150 },
      ],
    },
  ]
}

expect dips_of(["income Pay: 5, weekly on friday"]) == []
expect dips_of(["bill Fee: 5, once on 2027-01-07"]).map(dip => dip.day) == [0]

test "every dip has a cause, and a low point that's below the cash is a dip" (
  household: Household,
) {
  outlook = outlook_for(household.model())
  expect outlook.dips.all(
    dip => dip.causes.size > 0 and dip.balance == outlook.forecast.worst[dip.day]
  )
  if outlook.low.balance < outlook.budget.cash {
    expect outlook.dips.any(dip => dip.day == outlook.low.day)
  }
}
