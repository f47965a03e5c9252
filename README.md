# The Month's Low Point

A household can earn enough each month and still run short just before payday. This command reads a
list of your cash, paydays and bills, and tells you how low your balance could go, which bills take
it there, and how much is safe to spend each day. If paying a bill later would help, it says which
one to move. It prints a report, and can draw the same figures as an SVG chart.

## A first run

Build the program, and run it on the sample budget:

    stet build
    tmp/main examples/okafors.txt --svg tmp/okafors.svg

That saves a chart that you can open in a browser, and prints a report that begins like this:

    The Okafors, 7 Jan 2027 to 6 Feb 2027

    Lowest point: -$115.18 on Tue 12 Jan, in the worst case. You could run short by $115.18.

    Move Car loan from Mon 11 Jan to Sat 16 Jan. The lowest point rises by $342.18, to $227.00.
    To try it, remove 'movable', and change its dates to: every month from 2027-01-16

    Safe to spend, on top of what's listed:
       $0.00 a day  Thu 7 Jan to Thu 14 Jan
      $10.44 a day  Fri 15 Jan to Thu 28 Jan
      $19.07 a day  Fri 29 Jan to Sat 6 Feb

The report goes on to name the bills behind each dip, and ends with the balance for every day.

A bill or a payday can have a range of amounts or dates, so each day has three balances. In the
**worst case**, bills are early and large, and pay is late and small. The **best case** is the
opposite, and the **expected case** takes the middle of each range. The lowest point and all the
advice go by the worst case.

Money is **safe to spend** if the worst case still leaves you your **cushion**, which is the sum that
you want to keep in hand. The chart usually covers a month, but the program also looks at the **five
weeks** after its last day, so that you aren't told to spend next month's rent. Five weeks is long
enough to take in every monthly bill.

## Writing a budget

A budget is a text file with one fact on each line. Save this one as `tmp/budget.txt`, and run
`tmp/main tmp/budget.txt`.

    # A line that begins with # is a comment.
    start 2027-01-07
    cash 650.00
    cushion 100
    income Pay: 1,420..1,510, every 2 weeks from 2027-01-15
    bill Rent: 1,525, monthly on 31, weekend after
    bill Electric: 118..196, monthly on 12..14, movable
    bill Sofa: 150, monthly on 10, until 2027-03-10

| Line | Meaning |
|-|-|
| `start DATE`, `cash AMOUNT` | These give the first day, and what you have before any of its payments. Both are required. Cash may be negative. |
| `end DATE` | This is the chart's last day. Without it, the chart covers a month. |
| `cushion AMOUNT` | This is what you want to keep in hand. Without it, the cushion is 0. |
| `title TEXT`, `currency £` | These give the heading, and the symbol to show in place of `$`. |
| `income NAME: AMOUNT, WHEN` and `bill NAME: AMOUNT, WHEN` | Each of these lists a payment. It may be followed by the options below, each after a comma and a space. |

A payment's amount, day or date can be a range, written with `..`. Amounts have no currency symbol,
and are under a trillion. Dates are in the years 1900 to 2999.

| WHEN | Examples |
|-|-|
| Days of the month | `monthly on 1`, `monthly on 15 and last`, `monthly on 30..2` |
| Days of the week | `weekly on friday`, `weekly on sat..sun` |
| From a first date | `every 2 weeks from 2027-01-15`, and likewise days, months or years |
| Once | `once on 2027-01-25..2027-01-27` |

| Option | Meaning |
|-|-|
| `weekend before`, `weekend after`, `weekend nearest` | If it's due on a weekend, it's paid on Friday, on Monday or on the nearer one. Without this, or with `weekend stay`, it isn't shifted. |
| `movable`, `movable 10 days` | Each of the bill's due dates could be put off by up to 14 days, or by the number given, up to 31. |
| `paid`, `unpaid` | If the payment's range of dates opens before the start and hasn't closed, this says whether it was made before the start. Without it, the worst and best cases allow for both. |
| `until 2027-03-10` | A repeating payment is only made if it's due by this date, going by the first day of its range, before any weekend rule. A note says if none is left. |

## Making a plan

When one move isn't enough, or you want to see the figures after it, ask for a plan. A plan covers
the chart's days and the five weeks after them. It moves up to three of the bills that are marked
`movable`, and no more than it takes to keep the cushion or come nearest to it.

    tmp/main examples/okafors.txt --plan --save tmp/planned.txt

The report, and any chart, are now for the new dates:

    The Okafors, 7 Jan 2027 to 6 Feb 2027, with the plan's dates

    Lowest point: $227.00 on Tue 12 Jan, in the worst case. That's $127.00 above your $100.00 cushion.
    Note: What's safe to spend doesn't allow for Car loan, $342.18 on 16 Mar 2027.

    Plan, up to Sat 13 Mar:
      Move Car loan from Mon 11 Jan to Sat 16 Jan.
      The lowest point rises from -$115.18 to $227.00.

When a bill is moved, its later payments move too. Here the car loan's March payment goes from the
11th to the 16th, which is after the plan's last day. A payment that a plan takes past its last day
is called **pushed**. You still owe it, but what's safe to spend doesn't allow for it, so the report
warns you with a note.

`--save` writes a copy of the budget with the plan's dates. A moved bill loses `movable` and `paid`,
so a second plan can't put it off again. It gets any new `until` date, and the rest of the text is
kept.

If some days are still below the cushion, the plan says how much to bring in, from savings or a loan.
That money is never counted in a balance, or as safe to spend. This command gives the Okafors only
$650, and passes the budget on standard input, which is what `-` means:

    sed 's/1,050.00/650/' examples/okafors.txt | tmp/main - --plan

The plan in that report is:

    Plan, up to Sat 13 Mar:
      Move Car loan from Mon 11 Jan to Sat 16 Jan.
      Move Electric from Tue 12 Jan to Sat 16 Jan.
      Move Phones from Tue 19 Jan to Sat 30 Jan.
      The lowest point rises from -$515.18 to -$59.18.
      Bring in $77.00 by Sat 9 Jan. You can pay it back on Fri 15 Jan.
      Bring in $159.18 by Mon 25 Jan. You can pay it back on Fri 29 Jan.

NOTES.md says how plans are ranked.

## What is proved and what is only tested

### Proved

The compiler proves the rules below for every budget. The proofs start once its text has been read
and turned into dates and amounts, and stop before a figure is written or drawn. They don't rule out
a crash or a refusal. None of them rests on a check at run time.

The first rules are about the balances, on the chart and in the five weeks after it. The worst and
best cases are defined in src/cases.stet.
- Each day's worst and best balance is exactly the cash, plus what has come in, less what has gone
  out. Every repeat of every bill and payday is counted once, by its weekend rule and any `paid` or
  `unpaid`.
- Whatever day and amount each payment takes within its ranges, every day's balance is between the
  worst case and the best. Both of those could really happen.
- The expected case is between the worst and the best. Just where it lies is only tested.
- A payment that's first due after its `until` date is in no worst or best balance, and no safe
  amount. One that's due in time keeps its whole range and its weekend rule.
- A date that repeats by months lands in the right month, on its own day or else that month's last.
- The lowest point is the smallest of the chart's worst-case balances, on the first day that has it.

These are about what's safe to spend.
- Spending every daily amount never takes the worst case below your cushion, on the chart or in the
  five weeks after it. Nothing is called safe on or before a day that's below the cushion already.
- The report's "Safe in all", which you can spend by a day in place of the daily amounts, is safe too.
  One cent more wouldn't be.
- Each row under "Safe to spend" gives the right daily amount for all of its days.

These are about the report's notes.
- Every bill of more than nothing is either counted at least once in the worst case, on the chart or
  in the five weeks after it, or named in a note.
- If the worst case is at or below the cushion in those five weeks, a note gives its lowest balance in
  them, on the first day that has it.

Every move keeps to these rules, whether it's suggested alone or is in a plan.
- It puts off the next payment of a movable bill, but not as far as the following due date. It isn't
  offered while a payment may be under way.
- None of the bill's next 48 due dates is put off by more days than it allows. The weekend rule comes
  after that, so the day on which it's paid can slip further.
- The dates that it has you write, with any `until`, are no later than 2999.
- A bill with `until` has just as many payments to come. That date stays, unless the last payment would
  be first due after it, and then it becomes that day.

A move that's suggested alone keeps to two more.
- It raises the chart's lowest point.
- The rise and the new lowest point in the advice are the worst case's. They cover the chart, and run
  on until any payment that the move takes off it has been made.

A plan keeps to these, over the chart and the five weeks after it.
- It moves at most three bills, each once. It changes their dates and any `until` as above, takes away
  their `movable` and `paid`, and leaves the rest of the budget alone.
- The rules above on balances, safe amounts and notes hold for the new dates.
- The lowest points that it gives, before and after its moves, are the worst case's.
- Each run of days below the cushion has one sum to bring in, which is its deepest shortfall.
- If you make its moves, bring in what it says and spend every daily amount, the worst case keeps the
  cushion on all of those days.
- Every payment that it pushes past its last day has its bill named in a note, with a day that's after
  the plan's last and no later than the payment's.

Nothing is promised about the balances after those five weeks. If a plan pushes a payment past them,
its money can still be called safe to spend.

### Checked on every run

The program checks these two rules as it runs, and would stop before it wrote a wrong answer.
- Leaving any move out of a plan would lower the plan's lowest point.
- The text that `--save` writes reads back as the very budget that the plan's figures are for.

### Only tested

The rest is only tested. Most of the tests compare the program with a separate model that walks the
calendar (src/model.tests), on generated households that use every kind of date and option.
- A budget is read as it's written. That a line which can't be understood is refused is tested by
  examples.
- The expected case takes the middle of each range.
- The daily amounts are as large as they can evenly be.
- A move is suggested whenever an allowed one helps, and it's the best. The model tries every delay of
  every bill.
- A plan is the best one, which includes judging whether later pay covers each pushed payment. The
  model ranks every delay of every set of up to three bills, on households with up to five that can
  move. The plan's wording, with its days to bring money in and pay it back, is compared with the
  model's too.
- `--save` keeps every other byte, and refuses to write when it should. These are tested by examples.
- `--svg` replaces only an empty file or a chart. This is tested on generated files, and by examples
  for links, pipes and devices.
- A budget that's edited just as "To try it" says gives the promised balances, keeps the bill's
  payments, and can't put it off again.
- Giving a bill a last date takes no move away, short of the year 3000.
- A move keeps to the bill's limit after its 48th payment too.
- The right days are called dips, and the right bills are named behind each.
- There are no notes too many. A bill that's counted once still gets one if its next payment is past
  the five weeks, and so does each line with no payments left. The notes have the right wording and
  order, and give bills their exact dates and amounts.
- The report shows each figure on its day, and the chart draws its lines, dates, paydays, safe
  amounts, dips, plan and notes in the right places. The tests read those back from the SVG, by its
  own axes. The wording of the advice and of the plan's panel is tested by examples.
- No label covers another, by the tests' own table of Helvetica's widths.
- Each line in the key can be seen, and the lowest point is red just when it's below the cushion. The
  tests work that out from the SVG's style sheet, and don't check its other colors.

To run the proofs and the tests yourself, use `stet prove` and `stet test --scripts`.

## Limits

These limits come from how a budget is read.
- A repeating bill that's due before the start, or that a weekend rule brings before it, is taken as
  paid, with no note. If it's still owed, list it again as a one-off.
- `monthly on 14..12` is a range of nearly a month.
- A line that lacks its colon and runs on into another is read as one payment.
- Weekend rules don't know public holidays. Write pay that a holiday may delay as a range.

These apply to the figures.
- Each balance is the one at the end of its day, so pay covers a bill on the same day. If your bank
  takes bills first, write the payday as a range that ends a day later.
- What's safe to spend allows for the five weeks after the chart, and no further. A note names
  each bill whose first payment after the chart is later than that, and each one-off payment that was
  due before the start. If those weeks leave nothing safe to spend, a note gives the day.

These apply to moves and plans.
- A move that would put a bill's last payment off past its `until` takes that date along, and says
  so. If the last payment really can't be late, don't mark the bill `movable`.
- A move in February can shrink a range such as `28..31` for good.
- A plan only raises its lowest point, so it may borrow for a dip that another move would cure.
- A saved budget doesn't repeat the warning about a pushed payment, so keep the plan's report.
- Each pushed payment is checked alone against the pay that comes between the plan's last day and its
  own. So a plan may push two bills that one payday can't both meet.
- `--plan` refuses a budget with more than 20 movable bills. With 20, a year's plan takes under a
  second. The time grows with the chart's length, to about three minutes for 1,000 years of bills that
  are all alike.

These apply to the chart and the saved budget.
- A dip's line on the chart may be cut short. The report has it whole.
- The chart's labels are fitted to Helvetica's widths, which Arial shares, and a name is shortened so
  that it stops before its amount. In a viewer that has neither font, a wider one can make labels
  touch. Most characters outside ASCII, Greek and Cyrillic are given the widest letter's room.
- `--save` replaces an earlier saved budget, or any other file but the budget that was read. If it
  can't be written, the chart may have been.

## Overwriting and exit codes

`--svg -` prints the chart in place of the report, and `--save -` does the same for the saved budget.
Devices and pipes can be written to as usual.

To protect your files, the program writes nothing at all in these cases:
- `--svg` names a file that isn't empty and doesn't begin with `<svg`, or one that it can't read.
- `--save` is given without `--plan`, or names the same place as `--svg`.
- `--save` would change the budget that was read, or an exact copy of it.

| Exit code | Meaning |
|-|-|
| 0 | The run succeeded. |
| 1 | The budget has a mistake in it, or has too many movable bills for `--plan`. |
| 2 | The command is wrong, the budget can't be read, or it's one of the cases above. |
| 3 | The output can't be written. |
