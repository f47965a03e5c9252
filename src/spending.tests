test "money that a later bill needs isn't spare" {
  expect spare_by_day([500, 120, 900, 700], 100) == [20, 20, 600, 600]
  expect spare_by_day([500, 99.99, 900, 700], 100) == [0, 0, 600, 600]
}

test "the allowance is level up to the tightest day, and then rises" {
  expect allowances([500, 120, 900, 700], 100, 4) == [10, 10, 290, 290]
  expect allowances([500, -5, 900, 700], 0, 4) == [0, 0, 350, 350]
}

test "odd cents wait until the tightest day is past" {
  expect allowances([1, 1, 1, 2], 0, 4) == [0.33, 0.33, 0.33, 1.01]
}

test "a bill after the last allowance is still covered" {
  expect allowances([500, 500, 30], 0, 2) == [15, 15]
}

type Cents = Int where -50 <= it <= 500

// Whether the worst case stays at 0 or above if every day that's left gets `cents`.
fn can_keep_up(cents: Int, so_far: [Int], worst: [Cents], days: Size) -> Bool {
  for day in so_far.size..worst.size {
    if so_far.sum() + cents * (min(day + 1, days) - so_far.size) > worst[day] { return false }
  }

  true
}

test "an allowance never falls, and each new one is the most that can be kept up" (
  worst: List<Cents>,
  ahead: u8,
) {
  days = max(worst.size - ahead % 3, 0)
  plan = allowances(worst.map(cents => Money.units(cents)), 0, days).map(amount => amount.units)
  expect plan.is_sorted()
  for day, cents in plan {
    if day == 0 or cents != plan[day - 1] {
      expect not can_keep_up(cents + 1, plan[..day], worst, days)
    }
  }

  // All but the odd cents is shared out.
  if days > 0 {
    expect not can_keep_up(plan[days - 1] + days, plan[..days - 1], worst, days)
  }
}
