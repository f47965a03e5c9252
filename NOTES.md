# Notes

## Rules that must always hold
1. Every balance is exact to the cent: my cash, plus what has come in, less what has gone out.
2. No bill goes missing or is charged twice. One that's due on the 31st is due on the last day of a shorter month. No balance or safe amount counts a payment that's first due after its line's `until` date, as any move leaves it.
3. However my bills and pay fall within their ranges, I never have less than the worst case or more than the best.
4. If I spend what I'm told is safe, that never takes me below my cushion, even in the worst case. If I follow a plan as well, I'm never below it on any of the plan's days.
5. I'm only told to move a bill that I said can move, no further than I said, and only if that raises my lowest point. In a plan, a move needn't help alone, but leaving any out would lower the plan's lowest point.
6. If I edit or save my budget as advised, the moved bill has just as many payments to come, and isn't put off again. A saved budget gives the balances and safe amounts that the plan showed.
7. A note names every bill that isn't counted on the chart or in the five weeks after it, and every bill that has a payment pushed past a plan's last day. If the days after the chart leave me nothing safe to spend, a note names the day that does it.
8. A line of my budget that can't be understood is refused, and never skipped or guessed at.
9. Drawing a chart never destroys a budget, even one with a mistake in it.
10. No bill's amount or dip's number on the chart is covered by another label.

## Other rules
These are the ones that neither SPEC.md nor README.md gives.

### Reading a budget
- No two payments' lines can share a name.
- A repeating payment's range of dates can't run into its next one, even one that `until` rules out. So days that are joined by "and" can't overlap. If a short month brings two payments onto its last day, both are made.
- `until` judges each of the days that are joined by "and" alone. A payment that it rules out doesn't exist, so it can't be marked `paid` or `unpaid`. It's refused if it's given twice, is on a `once` payment, isn't followed by one valid date, or is before the first `from` date.
- A comment is refused if it has a line separator in it, or a control character other than a tab, since an editor may show what follows as a line of its own.
- A name, title or currency is refused if it has a colon, a comma and then words such as "monthly on 1", since that's a payment that has run on from another line.
- A budget whose payments add up to more than 9 quadrillion is refused, since its cents couldn't be counted.

### The figures
- In the expected case, half a day or half a cent goes against the household.
- The daily amount is level until the tightest day is past, and then rises. Odd cents wait until then. Without `--plan`, it's for the dates as they are, before any suggested move.
- A dip is a fall in the worst case that lasts until the next rise, or the chart's end. Its bills are those from the day of the last rise to the bottom.

### The report's notes
The chart shows them all too. They come in this order, and each kind is in the budget's order.
1. A payment that may be under way at the start, with its mark of `paid` or `unpaid` if it has one.
2. A line with nothing to come. A one-off that was wholly due before the start is taken to be in the cash, and the note gives its last possible day, after its weekend rule. A payment that wouldn't repeat until after the year 9999 counts as a one-off, unless its line has `until`. A line with `until` has no payments left if none could be made on or after the start, as when its last is marked `paid`, and then it gets the first note too.
3. The lowest balance in the five weeks, on the first day that has it. If it's below the chart's lowest point, which stays the chart's own, the note says that the worst case falls further. Otherwise, if it's at or below the cushion, the note says that nothing is safe to spend.
4. A bill whose first payment after the chart is past the five weeks too, or that has a pushed payment, covered or not. A bill gets one such note at most, with its largest amount and the earliest day of the first such payment. A payment is after a day if its earliest day is, after its weekend rule.

### Moves
- A move puts off a bill's next payment, and the later ones follow. Monthly ones keep the new day of the month, so they may shift by a few days more or fewer, but never past the bill's limit. A bill with "and" in its dates can't move.
- A move's figures use its new `until` date, which is a due date before any weekend rule. Only a change to it is mentioned: at the end of a plan's line, on the chart too, or on a line after "To try it".
- "To try it" says to remove `paid` as well as `movable`, if the bill is marked so. In a saved budget, each goes with the comma and the spaces before it, and bills that weren't moved can still be moved by a second plan.
- The best single move raises the lowest point most. One that takes a payment off the chart also has to raise it up to the day on which that payment lands, and is ranked by the smaller of its two rises. Among equals, the one that lands on the fewest paydays wins, then the shortest, then the first in the budget.
- The day of pay that could be nothing (`0..200`) is a payday when moves and plans are ranked.

### Plans
- A plan only moves bills whose next payments are on its days. The best plan is the one whose lowest point reaches the cushion or comes nearest, then has the fewest moves, the highest lowest point, the fewest payments of moved bills on paydays, and the fewest days' delay. Only paydays on the plan's days count. Ties go to the earliest bills in the budget, and only then to the shortest delay for each in turn.
- A payment is pushed if a move takes its earliest day, after its weekend rule, from the plan's days to beyond them. It's covered if the worst case's pay after the plan's last day, up to and including the payment's day, is at least its largest amount. When plans' lowest points are compared, a plan's pushed payments count on their real days if all are covered, and otherwise they all count on its last day. The rise that's shown, and what to bring in, always have them on their real days.
- Money is brought in by the first day of a run below the cushion, and paid back the day after the last.

### The chart
- The six deepest dips get a card, where the smallest bills may share a row, and each other dip gets a line.
- Where two dips' numbers have no room on the plot, the shallower is left off, or the later of equals. It keeps its card or line.
- A chart of up to 31 days shows every payday's names and amount. One that has no room above the plot gets a dated line below it. The amount is the worst case's, so pay that could be nothing isn't marked as a payday.
- A plan's panel gives the most that's brought in at one time. Its dashed line is drawn where it leaves the worst case, or all along it if it never does on the chart's days.
- A note or a line of the plan that's too long shrinks, and then runs on to another.
