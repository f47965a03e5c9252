The month's low point, 25 Feb 2027 to 2 Mar 2027

Lowest point: -$20.01 on Sat 27 Feb, in the worst case. You could run short by $20.01.

Move Gas from Sat 27 Feb to Wed 3 Mar. Up to Wed 3 Mar, the lowest point rises by $120.01, to $100.00.
To try it, remove 'movable', and change its dates to: every month from 2027-03-03..2027-03-04

Safe to spend, on top of what's listed:
    $0.00 a day  Thu 25 Feb to Mon 1 Mar
  $459.98 a day  Tue 2 Mar

Dips in the worst case:
  1.  Sat 27 Feb  -$20.01  after Car $400.00, Gas $120.01

End of day    Worst  Expected       Best  Safe a day  Safe in all  In the worst case
Thu 25 Feb  $500.00   $500.00    $500.00       $0.00        $0.00
Fri 26 Feb  $100.00   $100.00    $100.00       $0.00        $0.00  Car -$400.00
Sat 27 Feb  -$20.01    -$0.01    $100.00       $0.00        $0.00  Gas -$120.01
Sun 28 Feb  -$20.01    -$0.01     $20.00       $0.00        $0.00
Mon 1 Mar   -$20.01    -$0.01  $1,020.00       $0.00        $0.00
Tue 2 Mar   $979.99   $999.99  $1,020.00     $459.98      $459.98  Pay +$1,000.00

'Safe in all' is the most you can have spent by that day, in place of the daily amounts.
