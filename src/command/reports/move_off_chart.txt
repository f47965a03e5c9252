The month's low point, 7 Jan 2027 to 12 Jan 2027

Lowest point: -$100.00 on Mon 11 Jan, in the worst case. You could run short by $100.00.
Note: Nothing is safe to spend, because after Tue 12 Jan the worst case is down to -$100.00 on Wed 13 Jan.

Move Car from Mon 11 Jan to Sat 16 Jan. Up to Sat 16 Jan, the lowest point rises by $600.00, to $500.00.
To try it, remove 'movable', and change its dates to: once on 2027-01-16

Safe to spend, on top of what's listed:
  $0.00 a day  Thu 7 Jan to Tue 12 Jan

Dips in the worst case:
  1.  Mon 11 Jan  -$100.00  after Car $600.00

End of day     Worst  Expected      Best  Safe a day  Safe in all  In the worst case
Thu 7 Jan    $500.00   $500.00   $500.00       $0.00        $0.00
Fri 8 Jan    $500.00   $500.00   $500.00       $0.00        $0.00
Sat 9 Jan    $500.00   $500.00   $500.00       $0.00        $0.00
Sun 10 Jan   $500.00   $500.00   $500.00       $0.00        $0.00
Mon 11 Jan  -$100.00  -$100.00  -$100.00       $0.00        $0.00  Car -$600.00
Tue 12 Jan  -$100.00  -$100.00  -$100.00       $0.00        $0.00

'Safe in all' is the most you can have spent by that day, in place of the daily amounts.
