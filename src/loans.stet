// Works out what to bring in, so that the worst case keeps its cushion.
import ./money { Money }

// Money that's needed from the day `first` to the day `last`, including both.
pub data Loan { first: Size, last: Size, amount: Money }

// Returns a loan for each unbroken run of days below the cushion, of its deepest shortfall.
pub fn find(worst: [Money], cushion: Money) -> List<Loan> {
  var loans = List<Loan>()
  for today, balance in worst {
    if balance >= cushion { continue }
    shortfall = cushion - balance
    if today > 0 and worst[today - 1] < cushion {
      edit loan = loans[loans.size - 1]
      loan = Loan { ..loan, last: today, amount: max(loan.amount, shortfall) }
    } else {
      loans.push(Loan { first: today, last: today, amount: shortfall })
    }
  }

  loans
}
