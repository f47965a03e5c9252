The month's low point, 27 Dec 2999 to 31 Dec 2999

Lowest point: -$900.00 on Sat 28 Dec, in the worst case. You could run short by $900.00.
Note: Nothing is safe to spend, because after Tue 31 Dec the worst case is down to $0.00 on Wed 1 Jan.

Keep your dates. No single move that's allowed raises the lowest point.

Safe to spend, on top of what's listed:
  $0.00 a day  Fri 27 Dec to Tue 31 Dec

Dips in the worst case:
  1.  Sat 28 Dec  -$900.00  after Tax $900.00

End of day     Worst  Expected      Best  Safe a day  Safe in all  In the worst case
Fri 27 Dec     $0.00     $0.00     $0.00       $0.00        $0.00
Sat 28 Dec  -$900.00  -$900.00  -$900.00       $0.00        $0.00  Tax -$900.00
Sun 29 Dec  -$900.00  -$900.00  -$900.00       $0.00        $0.00
Mon 30 Dec  -$900.00  -$900.00  -$900.00       $0.00        $0.00
Tue 31 Dec  -$900.00  -$900.00  -$900.00       $0.00        $0.00

'Safe in all' is the most you can have spent by that day, in place of the daily amounts.
