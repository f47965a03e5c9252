# Notes

## Open questions
- Should a covered payment keep off a payday after the plan's last day? It doesn't, since only paydays on the plan's days count against a plan. So with `bill Tax: 600, once on 2027-03-10, movable` and pay on 14 March, a plan that ends on the 13th moves the tax to the 14th, and not the 15th.

## Rules that must always hold
1. Every balance is exact to the cent: my cash, plus what has come in, less what has gone out.
2. No bill goes missing or is charged twice. One that's due on the 31st is due on the last day of a shorter month.
3. However my bills and pay fall within their ranges, I never have less than the worst case or more than the best.
4. If I spend what I'm told is safe, that never takes me below my cushion, even in the worst case.
5. I'm only told to move a bill that I said can move, no further than I said, and only if that raises my lowest point. In a plan, a move needn't help alone, but leaving any out would lower the plan's lowest point.
6. A line of my budget that can't be understood is refused, and never skipped or guessed at.
7. Every bill that I list is either counted, on the chart or in the five weeks after it, or named in a note.
8. If the days after the chart leave me nothing safe to spend, a note names the day that does it.
9. No bill's amount or dip's number on the chart is covered by another label.
10. If I follow a plan and spend what's called safe, I never go below my cushion on its days, however my bills and pay fall.
11. A saved budget gives the balances and safe amounts that the plan showed.
12. No balance or safe amount counts a payment that's first due after its line's `until` date, as any move leaves it.
13. Every payment that a plan pushes past its last day has its bill named in a note.
14. Drawing a chart never destroys a budget, even one with a mistake in it.
15. If I edit or save my budget as advised, the moved bill has just as many payments to come, and isn't put off again.

## Other rules
- The expected case takes the middle of each range. Half a day or half a cent goes against the household.
- A payment that was wholly due before the start is taken to be in the cash. If it's a one-off, a note gives its last possible day, after its weekend rule. A payment that wouldn't repeat until after the year 9999 counts as a one-off, unless its line has `until`.
- A payment is made only if the first day of its range, before any weekend rule, is on or before its line's `until` date. It then keeps its whole range and its weekend rule. Days that are joined by "and" are each judged alone. A later payment doesn't exist, so it can't be marked `paid` or `unpaid`.
- A line with `until` gets a note that it has no payments left, if none could be made on or after the start. That includes a line whose last payment is marked `paid`, which keeps the note on its mark too.
- `until` is refused if it's given twice, is on a `once` payment, isn't followed by one valid date, or is before the first `from` date.
- A repeating payment's range of dates can't run into its next one, even one that `until` rules out, and no two payments' lines can share a name. So days that are joined by "and" can't overlap. If a short month brings two payments onto its last day, both are made.
- The daily amount is level until the tightest day is past, and then rises. Odd cents wait until then. It's for the dates as they are, before any suggested move, or with `--plan` for the plan's dates.
- If the worst case goes lower in the five weeks after the chart, a note says so. The lowest point is still the chart's own. If it goes no lower, but is at or below the cushion in those weeks, a note says that nothing is safe to spend. Each gives the lowest balance in those weeks, on the first day that has it.
- If a bill's first payment after the chart is past the five weeks too, a note gives its earliest day and largest amount. A payment is after the chart if its earliest day is, after its weekend rule.
- A payment is pushed if a plan's move takes its earliest day, after its weekend rule, from the plan's days to beyond them. It gets that same note, and a bill gets one at most, for the earliest.
- Notes on paid and unpaid come first, then one-offs before the start together with lines that have no payments left, the five weeks' lowest balance, and bills past the five weeks. Each kind is in the budget's order, and the chart shows them all.
- A dip is a fall in the worst case that lasts until the next rise, or the chart's end. Its bills are those from the day of the last rise to the bottom.
- The chart gives the six deepest dips a card, where the smallest bills may share a row, and gives each other dip a line. The report names every bill.
- Where two dips' numbers have no room on the plot, the shallower is left off, or the later of equals. It keeps its card or line.
- A chart of up to 31 days shows every payday's names and amount. One that has no room above the plot gets a dated line below it. The amount is the worst case's, so pay that could be nothing isn't marked as a payday.
- The lowest point's figure is red just when it's below the cushion.
- A move puts off a bill's next payment, and the later ones follow. Monthly ones keep the new day of the month, so they may shift by a few days more or fewer, but never past the bill's limit. It never reaches the following due date, and isn't offered while a payment may be under way, or for a bill with "and" in its dates.
- A move, alone or in a plan, takes `until` along. If the last payment would be first due after it, it becomes that day, before any weekend rule, and otherwise it stays. The figures use the new date. Only a change is mentioned: at the end of a plan's line, on the chart too, or on a line after "To try it".
- The day of pay that could be nothing (`0..200`) is a payday when moves and plans are ranked.
- A single move that pushes a payment off the chart also has to raise the lowest point up to the day on which that payment lands. The advice then gives its figures up to that day, and the move is ranked by the smaller of its two rises.
- Among single moves that help equally, the one that lands on the fewest paydays wins, then the shortest, then the first in the budget.
- A plan covers the chart and the five weeks after it. It moves up to three bills, each once, whose next payments are on those days. The best plan is the one whose lowest point reaches the cushion or comes nearest, then has the fewest moves, the highest lowest point, the fewest payments of moved bills on paydays, and the fewest days' delay. Ties go to the earliest bills in the budget, and only then to the shortest delay for each in turn.
- A pushed payment is covered if the worst case's pay after the plan's last day, up to and including the payment's day, is at least its largest amount. Each is judged alone. Covered payments get the note too.
- When plans' lowest points are compared, a plan's pushed payments count on their real days if all are covered, and otherwise they all count on its last day. The rise that's shown, and what to bring in, always have them on their real days.
- No move takes a bill or its `until` to a date outside the years 1900 to 2999, since the edited or saved budget couldn't be read.
- For each run of days below the cushion, a plan brings in the deepest shortfall by the first day, to be paid back the day after the last. That money is in no balance, and is never safe to spend.
- A plan's panel on the chart gives the most that's brought in at one time. Its dashed line is drawn where it leaves the worst case, or all along it if it never does on the chart's days. A note or a line of the plan that's too long shrinks, and then runs on to another.
- "To try it" says to remove `movable`, and `paid` too if the bill is marked so.
- In a saved budget, a moved bill's `movable` and `paid` each go with the comma and the spaces before them. Bills that weren't moved can still be moved by a second plan.
- A comment is refused if it has a line separator in it, or a control character other than a tab, since an editor may show what follows as a line of its own.
- A name, title or currency is refused if it has a colon, a comma and then words such as "monthly on 1", since that's a payment that has run on from another line.
- A plan's budget is never saved over the budget, or over an exact copy of it, unless its text is the same. It replaces any other file.
- The chart isn't saved over a file that can't be read, since that might be a budget.
- A budget whose payments add up to more than 9 quadrillion is refused, since its cents couldn't be counted.
