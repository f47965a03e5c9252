# Notes

## Open questions
- **Does a bill clear before the pay that lands on the same day?** The spec asks for daily steps, so each step is the balance at the end of its day. So with no cash, and pay and rent both on the 15th, every bill is called covered. If a bank takes bills first, write the payday as a range that ends a day later.
- **Which line has "the lowest point"?** The worst case, since that's the one that runs short.
- **How far ahead must spending be safe?** Five weeks past the chart's last day, so that rent due the day after isn't spent. The money for a yearly bill that's due a day later than that is called safe to spend, with no warning. The alternative is to look as far as each bill's next payment.
- **Should every shortfall after the chart get a note?** Only one that's below the chart's lowest point does. A shallower one still makes the safe amount $0.00, and nothing says why.
- **Should a one-off payment that's dated before the start be pointed out?** It's silently taken to be in the cash, so a bill with last year's date by mistake isn't charged. The alternative is a note or a refusal.
- **Should weekend rules know public holidays?** They don't, so pay that a holiday delays comes later than the worst case has it, unless it's written as a range.

## Rules that must always hold
1. Every balance is exact to the cent: my cash, plus what has come in, less what has gone out.
2. No bill goes missing or is charged twice. One that's due on the 31st is due on the last day of a shorter month.
3. However my bills and pay fall within their ranges, I never have less than the worst case or more than the best.
4. If I spend what I'm told is safe, that never takes me below my cushion, even in the worst case.
5. I'm only told to move a bill that I said can move, no further than I said, and only if that raises my lowest point.
6. A line of my budget that can't be understood is refused, and never skipped or guessed at.

## Other rules
- The expected case takes the middle of each range. Half a day or half a cent goes against the household.
- A payment that was wholly due before the start is taken to be in the cash.
- A repeating payment's range of dates can't run into its next one, and no two payments' lines can share a name. So days that are joined by "and" can't overlap. If a short month brings two payments onto its last day, both are made.
- The daily amount is level until the tightest day is past, and then rises. Odd cents wait until then. It's for the dates as they are, before any suggested move.
- If the worst case goes lower in the five weeks after the chart, a note says so. The lowest point is still the chart's own.
- A dip is a fall in the worst case that lasts until the next rise, or the chart's end. Its bills are those from the day of the last rise to the bottom.
- The chart gives the six deepest dips a card, where the smallest bills may share a row, and gives each other dip a line. The report names every bill.
- A move puts off a bill's next payment, and the later ones follow. Monthly ones keep the new day of the month, so they may shift by a few days more or fewer, but never past the bill's limit. It never reaches the following due date, and isn't offered while a payment may be under way, or for a bill with "and" in its dates.
- A move that pushes a payment off the chart also has to raise the lowest point up to the day on which that payment lands. The advice then gives its figures up to that day, and the move is ranked by the smaller of its two rises.
- Among moves that help equally, the one that lands on the fewest paydays wins, then the shortest, then the first in the budget.
- A comment is refused if it has a line separator in it, or a control character other than a tab, since an editor may show what follows as a line of its own.
- A name, title or currency is refused if it has a colon, a comma and then words such as "monthly on 1", since that's a payment that has run on from another line.
- The chart is never saved over the budget, or over an exact copy of it. Any other file is replaced.
- A budget whose payments add up to more than 9 quadrillion is refused, since its cents couldn't be counted.
