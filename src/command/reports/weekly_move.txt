The month's low point, 7 Jan 2027 to 18 Jan 2027

Lowest point: -$70.00 on Wed 13 Jan, in the worst case. You could run short by $70.00.
Note: Gas is marked as paid before the start.
Note: Water is marked as still to come.

Move Gas from Wed 13 Jan to Sat 16 Jan. The lowest point rises by $100.00, to $30.00.
To try it, remove 'movable' and 'paid', and change its dates to: every week from 2027-01-16..2027-01-17

Safe to spend, on top of what's listed:
   $0.00 a day  Thu 7 Jan to Thu 14 Jan
  $57.50 a day  Fri 15 Jan to Mon 18 Jan

Dips in the worst case:
  1.  Wed 13 Jan  -$70.00  after Gas $100.00, Water $20.00

End of day    Worst  Expected     Best  Safe a day  Safe in all  In the worst case
Thu 7 Jan    $30.00    $30.00   $50.00       $0.00        $0.00  Water -$20.00
Fri 8 Jan    $30.00    $30.00   $30.00       $0.00        $0.00
Sat 9 Jan    $30.00    $30.00   $30.00       $0.00        $0.00
Sun 10 Jan   $30.00    $30.00   $30.00       $0.00        $0.00
Mon 11 Jan   $30.00    $30.00   $30.00       $0.00        $0.00
Tue 12 Jan   $30.00    $30.00   $30.00       $0.00        $0.00
Wed 13 Jan  -$70.00   -$70.00   $30.00       $0.00        $0.00  Gas -$100.00
Thu 14 Jan  -$70.00   -$70.00  -$70.00       $0.00        $0.00
Fri 15 Jan  $430.00   $430.00  $430.00      $57.50      $230.00  Pay +$500.00
Sat 16 Jan  $430.00   $430.00  $430.00      $57.50      $230.00
Sun 17 Jan  $430.00   $430.00  $430.00      $57.50      $230.00
Mon 18 Jan  $430.00   $430.00  $430.00      $57.50      $230.00

'Safe in all' is the most you can have spent by that day, in place of the daily amounts.
