// Looks for the best moves to make together.
//
// A longer delay never leaves less on any day. So a set of bills does the most that it can with
// each at its longest delay, which settles the lowest point and the sets that reach it. Shorter
// delays are then only tried for those sets, on the days that have to rise.
//
// But a longer delay can push a payment past the last day that no pay covers. So the lowest point
// is settled twice: for all moves with pushed payments on the last day, and for the covered moves
// with them on their real days.
import time { Date }
import ./budget { Budget }
import ./forecast
import ./money { Money }
import ./moves { Move }
import ./payments { Change, Payment }
import ./worst_case { Effect, WorstCase }

const max_moves = 3

// Each move is one that the budget allows. They're in its order, so no bill is moved twice.
pub spec fn are_allowed(chosen: [Move], budget: Budget) -> Bool {
  chosen.size <= 3
    and every move in chosen { moves.is_allowed(budget, move) }
    and every later in 0..chosen.size {
      every earlier in 0..later { chosen[earlier].item < chosen[later].item }
    }
}

pub fn best_moves(budget: Budget) -> List<Move> {
  claim if succeeds { are_allowed(result, budget) }

  WorstCase { due, balances: worst } = WorstCase.of(budget)
  Goal { bills, pushed_on, sets, rank: Rank { lowest, .. } } = best_goal(budget, worst)

  short_days = List.filled_by(worst.size, day => day).filter(day => worst[day] < lowest)
  shortfalls = short_days.map(day => lowest - worst[day])
  paydays = payments.paydays(due)
  options = bills.map(allowed => options_of(allowed, budget, pushed_on, short_days, paydays))
  choices = sets.map(set => cheapest(set, options, shortfalls))
  best = choices.find_min_by(choice => choice.cost) else panic("some set is the best")
  proof choice_is_allowed(choices[best], sets[best], options, bills, budget)
  choices[best].moves
}

spec fn are_options(options: [List<Option>], bills: [List<Move>]) -> Bool {
  options.size == bills.size and every bill, own in options {
    own.size == bills[bill].size
      and every index, option in own { option.move == bills[bill][index] }
  }
}

proof fn choice_is_allowed(
  choice: Choice,
  set: [Size],
  options: [List<Option>],
  bills: [List<Move>],
  budget: Budget,
) {
  require are_by_bill(bills, budget) and are_options(options, bills)
  require is_set(set, 0, bills.size, max_moves) and is_choice(choice, set, options)
  claim are_allowed(choice.moves, budget)
}

spec fn are_by_bill(bills: [List<Move>], budget: Budget) -> Bool {
  every allowed in bills {
    allowed.size > 0 and every move in allowed {
      moves.is_allowed(budget, move) and move.item == allowed[0].item
    }
  }
    and every later in 0..bills.size {
      every earlier in 0..later { bills[earlier][0].item < bills[later][0].item }
    }
}

// Lists the wanted moves of each bill that has any, shortest first.
fn movable_bills(budget: Budget, is_wanted: fn(Move) -> Bool) -> List<List<Move>> {
  claim are_by_bill(result, budget)

  var bills = List<List<Move>>()
  for index, item in budget.items {
    invariant every allowed in bills { allowed[0].item < index }

    allowed = moves.moves_of(item, index, budget.start, budget.forecast_end())
      .filter(move => is_wanted(move))
    if not allowed.is_empty() { bills.push(allowed) }
  }

  bills
}

// The worst case's pay after the last day. It has all that comes by `end`.
fn later_pay(budget: Budget, end: Date) -> List<Change> {
  var due = List<Payment>()
  for index, item in budget.items {
    if item.kind is :income { due += payments.of_item(item, index, budget.start, end) }
  }

  due.map(payment => payment.worst()).filter(pay => pay.day >= budget.forecast_days())
}

// Each payment is judged alone, so pay that covers a bill's first covers its later ones too. This
// pay is outside the limit on a budget's total, and might not fit in Money.
fn is_covered(move: Move, pay: [Change], budget: Budget) -> Bool {
  pushed = move.first_pushed(budget) else return true
  day = time.days_between(budget.start, pushed.day)
  cents = pay.filter(change => change.day <= day).sum(change => i128(change.amount.units))
  cents >= budget.items[move.item].amount.high.units
}

// Where a payment that's pushed past the last day counts, when lowest points are compared.
type PushedOn = last_day | real_day

// What a move adds to a day, when lowest points are compared. The last day gains nothing if pushed
// payments are on it.
fn PushedOn.gain_on(self, day: Size, effect: Effect) -> Money {
  if self is :last_day and day == effect.new_share.size - 1 { 0 } else { effect.gain_on(day) }
}

// How good a set of moves is. Ranks are compared in the order of these fields, and higher is
// better.
data Rank {
  cushion_kept: Money,  // the lowest point, or the cushion if that's less
  moves_spared: Int,    // how many more moves a plan could have had
  lowest: Money,
}

Rank is Ordered

// The best rank that the moves in `bills` can reach, and the sets of those bills that reach it.
data Goal { bills: List<List<Move>>, pushed_on: PushedOn, rank: Rank, sets: List<List<Size>> }

spec fn is_goal(goal: Goal, budget: Budget) -> Bool {
  are_by_bill(goal.bills, budget)
    and every set in goal.sets { is_set(set, 0, goal.bills.size, max_moves) }
}

// Ranks all the moves with their pushed payments on the last day, and then the covered moves with
// theirs on their real days.
fn best_goal(budget: Budget, worst: [Money]) -> Goal {
  claim is_goal(result, budget)

  cautious = Goal.of(movable_bills(budget, _ => true), :last_day, budget, worst)

  // That ranking leaves the last day's balance as it was, and real days can raise no other. So if
  // the best plan goes lower on an earlier day, a second ranking can't improve on it.
  if cautious.rank.lowest < worst[worst.size - 1] { return cautious }

  pushed = cautious.bills.flat_map(allowed => allowed.filter_map(move => move.first_pushed(budget)))

  // If no move pushes a payment, the two rankings are the same.
  latest = pushed.map(payment => payment.day).max() else return cautious
  pay = later_pay(budget, latest)
  bills = movable_bills(budget, move => is_covered(move, pay, budget))
  covered = Goal.of(bills, :real_day, budget, worst)

  // In a tie, the best of the covered plans are among the first ranking's too.
  if covered.rank > cautious.rank { covered } else { cautious }
}

fn Goal.of(
  take bills: List<List<Move>>,
  pushed_on: PushedOn,
  budget: Budget,
  worst: [Money],
) -> Goal {
  proved require are_by_bill(bills, budget)
  claim is_goal(result, budget)

  longest = bills.map(allowed => {
    share = worst_case.share_of(budget, allowed[0].item)
    effect = Effect.of(allowed[allowed.size - 1], budget, share)
    List.filled_by(worst.size, day => pushed_on.gain_on(day, effect))
  })

  ranked = sets_of(0, bills.size, max_moves).map(set => {
    steps = List.filled_by(worst.size, day => worst[day] + set.sum(bill => longest[bill][day]))
    lowest = forecast.low_point(steps).balance
    cushion_kept = min(lowest, budget.cushion)
    (Rank { cushion_kept, moves_spared: max_moves - set.size, lowest }, set)
  })

  best = ranked.map(((rank, _)) => rank).max() else panic("the empty set is ranked")
  sets = ranked.filter(((rank, _)) => rank == best).map(((_, set)) => set)
  Goal { bills, pushed_on, rank: best, sets }
}

spec fn is_set(set: [Size], from: Int, to: Int, size: Int) -> Bool {
  set.size <= size and every later in 0..set.size {
    from <= set[later] < to and every earlier in 0..later { set[earlier] < set[later] }
  }
}

// Lists the sets of at most `size` numbers in `from..to`, those with earlier numbers first.
fn sets_of(from: Size, to: Size, size: Size) -> List<List<Size>> {
  claim every set in result { is_set(set, from, to, size) }

  var sets: List<List<Size>> = [[]]
  if size == 0 { return sets }
  for first in from..to {
    for rest in sets_of(first + 1, to, size - 1) { sets.push([first] + rest) }
  }

  sets
}

// Costs are compared in the order of these fields.
data Cost { on_paydays: Int, delay: Int }

Cost is Ordered

fn Cost.plus(self, other: Cost) -> Cost {
  Cost { on_paydays: @on_paydays + other.on_paydays, delay: @delay + other.delay }
}

// One way to move a bill. `gains` is only for the days that have to rise.
data Option { move: Move, gains: List<Money>, cost: Cost }

// Lists an option for each of one bill's moves.
fn options_of(
  allowed: [Move],
  budget: Budget,
  pushed_on: PushedOn,
  short_days: [Int],
  paydays: Set<Size>,
) -> List<Option> {
  share = worst_case.share_of(budget, allowed[0].item)
  allowed.map(move => {
    effect = Effect.of(move, budget, share)
    Option {
      move,
      gains: short_days.map(day => pushed_on.gain_on(day, effect)),
      cost: Cost { on_paydays: effect.count_on(paydays, share.size), delay: move.delay },
    }
  })
}

data Choice { moves: List<Move>, cost: Cost }

spec fn is_choice(choice: Choice, set: [Size], options: [List<Option>]) -> Bool {
  choice.moves.size == set.size and every index, bill in set {
    bill < options.size and any option in options[bill] { option.move == choice.moves[index] }
  }
}

// Returns the cheapest way for a set of bills to make up the shortfalls, which their longest moves
// have to do. Among equals, it has the shortest delay for each bill in turn.
fn cheapest(set: [Size], options: [List<Option>], shortfalls: [Money]) -> Choice {
  claim is_choice(result, set, options)

  if set.is_empty() {
    return Choice { moves: [], cost: Cost { on_paydays: 0, delay: 0 } }
  }

  (own, others) = (options[set[0]], set[1..])

  // Pass over the moves that fall short even with the other bills at their longest.
  var shortest = 0
  for day, shortfall in shortfalls {
    needed = shortfall - others.sum(bill => options[bill][options[bill].size - 1].gains[day])
    while own[shortest].gains[day] < needed { shortest += 1 }
  }

  if others.is_empty() {
    option = own[shortest..].min_by(each => each.cost) else panic("the longest move is enough")
    return Choice { moves: [option.move], cost: option.cost }
  }

  choices = own[shortest..].map(option => {
    left = List.filled_by(shortfalls.size, day => shortfalls[day] - option.gains[day])
    rest = cheapest(others, options, left)
    Choice { moves: [option.move] + rest.moves, cost: option.cost.plus(rest.cost) }
  })

  choices.min_by(choice => choice.cost) else panic("the longest move is enough")
}
