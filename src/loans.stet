// Works out what to bring in, so that the worst case keeps its cushion.
import ./money { Money }

// Money that's needed from the day `first` to the day `last`, including both.
pub data Loan { first: Size, last: Size, amount: Money }

// The loan is for a whole run of days below the cushion, and is just enough for the lowest of them.
spec fn is_for_run(loan: Loan, worst: [Money], cushion: Money) -> Bool {
  loan.first <= loan.last < worst.size
    and (loan.first == 0 or worst[loan.first - 1] >= cushion)
    and (loan.last + 1 == worst.size or worst[loan.last + 1] >= cushion)
    and every day in loan.first..=loan.last { worst[day] < cushion <= worst[day] + loan.amount }
    and any day in loan.first..=loan.last { worst[day] + loan.amount == cushion }
}

// Each run of days below the cushion has one loan, and they're in order.
pub spec fn are_exact(loans: [Loan], worst: [Money], cushion: Money) -> Bool {
  every loan in loans { is_for_run(loan, worst, cushion) }
    and every index in 1..loans.size { loans[index - 1].last < loans[index].first }
    and every day, balance in worst {
      balance >= cushion or any loan in loans { loan.first <= day <= loan.last }
    }
}

// Returns a loan for each unbroken run of days below the cushion, of its deepest shortfall.
pub fn find(worst: [Money], cushion: Money) -> List<Loan> {
  claim are_exact(result, worst, cushion)

  var loans = List<Loan>()
  for today, balance in worst {
    invariant are_exact(loans, worst[..today], cushion)
    invariant today == 0
      or worst[today - 1] >= cushion
      or (loans.size > 0 and loans[loans.size - 1].last == today - 1)

    if balance >= cushion { continue }
    shortfall = cushion - balance
    if today > 0 and worst[today - 1] < cushion {
      edit loan = loans[loans.size - 1]
      loan = Loan { ..loan, last: today, amount: max(loan.amount, shortfall) }
    } else {
      loans.push(Loan { first: today, last: today, amount: shortfall })
    }
  }

  loans
}
