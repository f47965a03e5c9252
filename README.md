# The Month's Low Point

Reads a household's cash, paydays and bills, and shows the balance for each day in the worst,
expected and best case. It names the bills behind each dip, works out what's safe to spend, and
suggests one bill to move, or a whole plan. It prints a report, and draws the same as an SVG step
chart.

    stet build
    tmp/main examples/okafors.txt --svg tmp/okafors.svg

That saves the chart, and prints a report that begins:

    The Okafors, 7 Jan 2027 to 6 Feb 2027

    Lowest point: -$115.18 on Tue 12 Jan, in the worst case. You could run short by $115.18.

    Move Car loan from Mon 11 Jan to Sat 16 Jan. The lowest point rises by $342.18, to $227.00.
    To try it, remove 'movable', and change its dates to: every month from 2027-01-16

    Safe to spend, on top of what's listed:
       $0.00 a day  Thu 7 Jan to Thu 14 Jan
      $10.44 a day  Fri 15 Jan to Thu 28 Jan
      $19.07 a day  Fri 29 Jan to Sat 6 Feb

A budget of `-` is read from standard input, and `--svg -` prints the chart in place of the report.
The exit code is 1 for a mistake in the budget, 2 for a wrong command or a file that can't be read,
and 3 if the output can't be written.

`--svg` only replaces a file that's empty or begins with `<svg`. For any other, or one that it can't
read, the exit code is 2 and nothing is written, even for `--save`. Devices, pipes and standard output
are written as usual.

## Making a plan

    tmp/main examples/okafors.txt --plan --save tmp/planned.txt

`--plan` moves up to three bills, as few as will keep the cushion or come nearest to it, over the
chart and the five weeks after it. Then it says what to bring in on the days that are still short.
The report and the chart are for the new dates. If the Okafors had $650, their plan would be:

    Plan, up to Sat 13 Mar:
      Move Car loan from Mon 11 Jan to Sat 16 Jan.
      Move Electric from Tue 12 Jan to Sat 16 Jan.
      Move Phones from Tue 19 Jan to Sat 30 Jan.
      The lowest point rises from -$515.18 to -$59.18.
      Bring in $77.00 by Sat 9 Jan. You can pay it back on Fri 15 Jan.
      Bring in $159.18 by Mon 25 Jan. You can pay it back on Fri 29 Jan.

Money that's brought in is never counted in a balance, or as safe to spend. NOTES.md says how plans
are ranked. A budget with more than 20 movable bills is refused, with exit code 1.

`--save FILE` also writes the budget with the plan's dates, and `--save -` prints it in place of the
report. A moved bill loses `movable` and `paid`, so a second plan can't put it off again. It gets any
new `until` date, and the rest of the text is kept. Nothing is written, and the exit code is 2, if
`--plan` is missing, if `--save` and `--svg` name the same place, or if saving would change the budget
or an exact copy of it.

## Writing a budget

    # A line that begins with # is a comment.
    start 2027-01-07
    cash 650.00
    cushion 100
    income Pay: 1,420..1,510, every 2 weeks from 2027-01-15
    bill Rent: 1,525, monthly on 31, weekend after
    bill Electric: 118..196, monthly on 12..14, movable
    bill Sofa: 150, monthly on 10, until 2027-03-10

| Line | Meaning |
|-|-|
| `start DATE`, `cash AMOUNT` | The first day, and what you have before any of its payments. Both are required. Cash may be negative. |
| `end DATE` | The chart's last day. Without it, the chart covers a month. |
| `cushion AMOUNT` | What to keep in hand when working out what's safe to spend. Without it, 0. |
| `title TEXT`, `currency £` | The heading, and the symbol to show in place of `$`. |
| `income NAME: AMOUNT, WHEN` and `bill NAME: AMOUNT, WHEN` | A payment, which may be followed by the options below, each after a comma and a space. |

A payment's amount, day or date can be a range, written with `..`. Amounts have no currency symbol,
and are under a trillion. Dates are in the years 1900 to 2999.

| WHEN | Examples |
|-|-|
| Days of the month | `monthly on 1`, `monthly on 15 and last`, `monthly on 30..2` |
| Days of the week | `weekly on friday`, `weekly on sat..sun` |
| From a first date | `every 2 weeks from 2027-01-15`, and likewise days, months or years |
| Once | `once on 2027-01-25..2027-01-27` |

| Option | Meaning |
|-|-|
| `weekend before`, `weekend after`, `weekend nearest` | If it's due on a weekend, it's paid on Friday, on Monday or on the nearer one. Without this, or with `weekend stay`, it isn't shifted. |
| `movable`, `movable 10 days` | Each of the bill's due dates could be put off by up to 14 days, or by the number given, up to 31. |
| `paid`, `unpaid` | If the payment's range of dates opens before the start and hasn't closed, this says whether it was made before the start. Without it, the band covers both. |
| `until 2027-03-10` | A repeating payment is only made if it's due by this date, going by the first day of its range, before any weekend rule. A note says if none is left. |

## Limits

- Each step is the balance at the end of its day, so pay covers a bill on the same day. If your bank
  takes bills first, write the payday as a range that ends a day later.
- The lowest point is the worst case's.
- What's safe to spend allows for the five weeks after the chart, and no further. A note names
  each bill whose first payment after the chart is later than that, and each one-off payment that was
  due before the start. If those weeks leave nothing safe to spend, a note gives the day.
- If a plan pushes a payment past its last day, what's safe to spend doesn't allow for it, and a note
  says so. A saved budget doesn't repeat this warning, so keep the plan's report.
- Each pushed payment is checked alone against the pay that comes between the plan's last day and its
  own. So a plan may push two bills that one payday can't both meet.
- With 20 movable bills, a year's plan takes under a second. The time grows with the chart's length,
  to about three minutes for 1,000 years of bills that are all alike.
- A move that would put a bill's last payment off past its `until` takes that date along, and says
  so. If the last payment really can't be late, don't mark the bill `movable`.
- A repeating bill that's due before the start, or that a weekend rule brings before it, is taken as
  paid, with no note. If it's still owed, list it again as a one-off.
- A plan only raises its lowest point, so it may borrow for a dip that another move would cure.
- A move in February can shrink a range such as `28..31` for good.
- `monthly on 14..12` is a range of nearly a month.
- A line that lacks its colon and runs on into another is read as one payment.
- A dip's line on the chart may be cut short. The report has it whole.
- `--save` replaces an earlier saved budget, or any other file but the budget that was read. If it
  can't be written, the chart may have been.
- Weekend rules don't know public holidays. Write pay that a holiday may delay as a range.
- The chart's labels are fitted to Helvetica's widths, which Arial shares, and a name is shortened so
  that it stops before its amount. In a viewer that has neither font, a wider one can make labels
  touch. Most characters outside ASCII, Greek and Cyrillic are given the widest letter's room.

## How sure the figures are

These rules are proved for every budget. The proofs start once its text has been read and turned into
dates and amounts, and stop before a figure is written or drawn. They don't rule out a crash or a
refusal. None of them rests on a check at run time.

Balances, on the chart and in the five weeks after it (src/cases.stet defines the worst and best case):
- Each day's worst and best balance is exactly the cash, plus what has come in, less what has gone
  out. Every repeat of every bill and payday is counted once, by its weekend rule and any `paid` or
  `unpaid`.
- Whatever day and amount each payment takes within its ranges, every day's balance is between the
  worst case and the best. Both of those could really happen.
- The expected case is between the worst and the best. Just where it lies is only tested.
- A payment that's first due after its `until` date is in no worst or best balance, and no safe
  amount. One that's due in time keeps its whole range and its weekend rule.
- A date that repeats by months lands in the right month, on its own day or else that month's last.
- The lowest point is the smallest of the chart's worst-case balances, on the first day that has it.

What's safe to spend:
- Spending every daily amount never takes the worst case below your cushion, on the chart or in the
  five weeks after it. Nothing is called safe on or before a day that's below the cushion already.
- "Safe in all" is safe too, and one cent more wouldn't be.
- Each row under "Safe to spend" gives the right daily amount for all of its days.

Notes:
- Every bill of more than nothing is either counted at least once in the worst case, on the chart or
  in the five weeks after it, or named in a note.
- If the worst case is at or below the cushion in those five weeks, a note gives its lowest balance in
  them, on the first day that has it.

Any move, whether it's suggested alone or is in a plan:
- It puts off the next payment of a movable bill, but not as far as the following due date. It isn't
  offered while a payment may be under way.
- None of the bill's next 48 due dates is put off by more days than it allows. The weekend rule comes
  after that, so the day on which it's paid can slip further.
- The dates that it has you write, with any `until`, are no later than 2999.
- A bill with `until` has just as many payments to come. That date stays, unless the last payment would
  be first due after it, and then it becomes that day.

A move that's suggested alone:
- It raises the chart's lowest point.
- The rise and the new lowest point in the advice are the worst case's. They cover the chart, and run
  on until any payment that's pushed off it has been made.

A plan, over the chart and the five weeks after it:
- It moves at most three bills, each once. It changes their dates and any `until` as above, takes away
  their `movable` and `paid`, and leaves the rest of the budget alone.
- The rules above on balances, safe amounts and notes hold for the new dates.
- The lowest points that it gives, before and after its moves, are the worst case's.
- Each run of days below the cushion has one sum to bring in, which is its deepest shortfall.
- If you make its moves, bring in what it says and spend every daily amount, the worst case keeps the
  cushion on all of those days.
- Every payment that it pushes past its last day has its bill named in a note, with a day that's after
  the plan's last and no later than the payment's.

Nothing is promised about the balances after those five weeks. If a plan pushes a payment past them,
its money can still be called safe to spend.

Checked on every call, so that the program would stop before it wrote a wrong answer:
- Leaving any move out of a plan would lower the plan's lowest point.
- The text that `--save` writes reads back as the very budget that the plan's figures are for.

Only tested, mostly against a separate model that walks the calendar (src/model.tests), on generated
households that use every kind of date and option:
- Reading the budget. That a line which can't be understood is refused is tested by examples.
- That the expected case takes the middle of each range.
- That the daily amounts are as large as they can evenly be.
- That a move is suggested whenever an allowed one helps, and that it's the best. The model tries
  every delay of every bill.
- That a plan is the best one, and which pushed payments are covered. The model ranks every delay of
  every set of up to three bills, on households with up to five that can move. The plan's wording,
  with its days to bring money in and pay it back, is compared with the model's too.
- That `--save` keeps every other byte, and when it refuses to write. These are tested by examples.
- That `--svg` replaces only an empty file or a chart. This is tested on generated files, and by
  examples for links, pipes and devices.
- That a budget which is edited just as "To try it" says gives the promised balances, keeps the bill's
  payments, and can't put it off again.
- That giving a bill a last date takes no move away, short of the year 3000.
- That a move keeps to the bill's limit after its 48th payment too.
- Which days are dips, and which bills are behind each.
- The rest of the notes: that there are none too many, that a bill which is counted once still gets
  one if its next payment is past the five weeks, that each line with no payments left gets one, the
  exact dates and amounts given for bills, and their wording and order.
- That the report shows each figure on its day, and that the chart draws its lines, dates, paydays,
  safe amounts, dips, plan and notes in the right places. The tests read those back from the SVG, by
  its own axes. The wording of the advice and of the plan's panel is tested by examples.
- That no label covers another, by the tests' own table of Helvetica's widths.
- That each line in the key can be seen, and that the lowest point is red just when it's below the
  cushion. The tests work that out from the SVG's style sheet, and don't check its other colors.
