The month's low point, 7 Jan 2027 to 10 Jan 2027

Lowest point: -$500.00 on Fri 8 Jan, in the worst case. You could run short by $500.00.
Note: Nothing is safe to spend, because after Sun 10 Jan the worst case is down to -$100.00 on Mon 1 Feb.

No bill can move. Mark a bill 'movable' to see if a later date would help.

Safe to spend, on top of what's listed:
  $0.00 a day  Thu 7 Jan to Sun 10 Jan

Dips in the worst case:
  1.  Fri 8 Jan  -$500.00  after Car $600.00

End of day      Worst   Expected       Best  Safe a day  Safe in all  In the worst case
Thu 7 Jan     $100.00    $100.00    $100.00       $0.00        $0.00
Fri 8 Jan    -$500.00   -$500.00   -$500.00       $0.00        $0.00  Car -$600.00
Sat 9 Jan   $1,500.00  $1,500.00  $1,500.00       $0.00        $0.00  Pay +$2,000.00
Sun 10 Jan  $1,500.00  $1,500.00  $1,500.00       $0.00        $0.00

'Safe in all' is the most you can have spent by that day, in place of the daily amounts.
