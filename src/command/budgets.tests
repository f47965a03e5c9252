// The budgets that tests of several subjects share.

pub const small_budget = """
  start 2027-02-25
  end 2027-03-02
  cash 500
  income Pay: 1,000, monthly on 1..2
  bill Car: 400, monthly on 31, weekend before
  bill Gas: 80..120.01, monthly on 27..28, movable
  """

pub const twins = """
  start 2027-03-01
  end 2027-03-21
  cash 100
  income Pay: 500, every 2 weeks from 2027-03-05
  bill Phone: 150, monthly on 3, movable 5 days
  bill Loan: 500, monthly on 17, movable 5 days

  """

pub const grant_budget = """
  start 2027-01-07
  cash 0
  income Grant: 2,700, once on 2027-01-15
  bill Rent: 900, monthly on 10, movable

  """

pub const rent_budget = """
  start 2027-01-07
  cash 0
  income Pay: 900, monthly on 15
  bill Rent: 900, monthly on 10, movable

  """
