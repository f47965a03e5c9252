# Notes

## Open questions
- **Does a bill clear before the pay that lands on the same day?** The spec asks for daily steps, so each step is the balance at the end of its day. If a bank takes bills first, write the payday as a range that ends a day later.
- **Which line has "the lowest point"?** The worst case, since that's the one that runs short.
- **How far ahead must spending be safe?** Five weeks past the chart's last day, so that rent due the day after isn't spent.

## Rules that must always hold
1. Every balance is exact to the cent: my cash, plus what has come in, less what has gone out.
2. No bill goes missing or is charged twice. One that's due on the 31st is due on the last day of a shorter month.
3. However my bills and pay fall within their ranges, I never have less than the worst case or more than the best.
4. If I spend what I'm told is safe, that never takes me below my cushion, even in the worst case.
5. I'm only told to move a bill that I said can move, and only if that raises my lowest point.
6. A line of my budget that can't be understood is refused, and never skipped or guessed at.
