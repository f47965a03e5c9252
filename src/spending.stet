// Works backward from the worst case to what's safe to spend.
import ./money { Money }

// Having spent `amount` by the end of a day does no harm then or later, and one more cent would.
pub spec fn is_most_spare(amount: Money, day: Size, worst: [Money], cushion: Money) -> Bool {
  amount >= 0
    and (amount == 0 or every later in day..worst.size { worst[later] - amount >= cushion })
    and any later in day..worst.size { worst[later] - amount <= cushion }
}

// Returns, for each day, the most that can have been spent by the end of it without taking that day
// or a later one below the cushion. It's 0 if one of those days is below the cushion anyway.
pub fn spare_by_day(worst: [Money], cushion: Money) -> List<Money> {
  claim result.size == worst.size
  claim every day in 0..worst.size { is_most_spare(result[day], day, worst, cushion) }

  var spare = List.filled(worst.size, Money(0))
  var lowest_ahead = worst.last() else return spare
  for today in reverse 0..worst.size {
    invariant every later in today..worst.size { lowest_ahead <= worst[later] }
    invariant any later in min(today, worst.size - 1)..worst.size { lowest_ahead == worst[later] }

    lowest_ahead = min(lowest_ahead, worst[today])
    spare[today] = max(lowest_ahead - cushion, 0)
  }

  spare
}

// Shares what's spare among the first `days` days, as evenly as the dips allow. The allowance is
// level until the tightest day is past, and is then worked out again, with any odd cents left over.
pub fn allowances(worst: [Money], cushion: Money, days: Size) -> List<Money> {
  require days <= worst.size
  claim result.size == days
  claim every amount in result { amount >= 0 }

  // Spending every allowance never takes a day below the cushion, even after the last of them, and
  // never deepens a shortfall.
  claim every day in 0..worst.size {
    spent = cents_in(result[..min(day + 1, days)])
    spent == 0 or worst[day].units - spent >= cushion.units
  }

  spare = spare_by_day(worst, cushion)
  var plan = List<Money>(), spent: Money = 0, stretch = Stretch { days: 0, allowance: 0 }
  for today in 0..days {
    invariant plan.size == today and spent.units == cents_in(plan) and spent >= 0

    // The heart of the proof: no day so far has spent more than was spare.
    invariant every day in 0..today { cents_in(plan[..day + 1]) <= spare[day].units }
    invariant today == 0 or spent <= spare[today - 1]
    invariant stretch.allowance >= 0 and today + stretch.days <= days
    invariant every day in today..today + stretch.days {
      spent.units + stretch.allowance.units * (day - today + 1) <= spare[day].units
    }

    if stretch.days == 0 { stretch = tightest_stretch(spare[today..days], spent) }
    plan.push(stretch.allowance)
    spent += stretch.allowance
    stretch.days -= 1
  }

  plan
}

pub spec fn cents_in(amounts: [Money]) -> Int { amounts.sum(amount => amount.units) }

data Stretch { days: Size, allowance: Money }

// Returns the largest allowance that every one of these days could have, and how many days it lasts
// until the one that limits it is past.
fn tightest_stretch(spare: [Money], spent: Money) -> Stretch {
  require spare.size > 0
  claim if every limit in spare { limit >= spent } { result.allowance >= 0 }
  claim 1 <= result.days <= spare.size
  claim every day in 0..spare.size {
    spent.units + result.allowance.units * (day + 1) <= spare[day].units
  }

  var tightest = Stretch { days: 1, allowance: spare[0] - spent }
  for day, limit in spare {
    allowance = Money.units((limit - spent).units.floor_div(day + 1))
    if allowance <= tightest.allowance { tightest = Stretch { days: day + 1, allowance } }
  }

  tightest
}
