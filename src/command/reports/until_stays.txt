The month's low point, 8 Mar 2027 to 17 Mar 2027

Lowest point: -$150.00 on Thu 11 Mar, in the worst case. You could run short by $150.00.
Note: Nothing is safe to spend, because after Wed 17 Mar the worst case is down to $0.00 on Sun 11 Apr.

Move Car loan from Thu 11 Mar to Tue 16 Mar. The lowest point rises by $250.00, to $100.00.
To try it, remove 'movable', and change its dates to: every month from 2027-03-16

Safe to spend, on top of what's listed:
  $0.00 a day  Mon 8 Mar to Wed 17 Mar

Dips in the worst case:
  1.  Thu 11 Mar  -$150.00  after Car loan $250.00

End of day     Worst  Expected      Best  Safe a day  Safe in all  In the worst case
Mon 8 Mar    $100.00   $100.00   $100.00       $0.00        $0.00
Tue 9 Mar    $100.00   $100.00   $100.00       $0.00        $0.00
Wed 10 Mar   $100.00   $100.00   $100.00       $0.00        $0.00
Thu 11 Mar  -$150.00  -$150.00  -$150.00       $0.00        $0.00  Car loan -$250.00
Fri 12 Mar  -$150.00  -$150.00  -$150.00       $0.00        $0.00
Sat 13 Mar  -$150.00  -$150.00  -$150.00       $0.00        $0.00
Sun 14 Mar  -$150.00  -$150.00  -$150.00       $0.00        $0.00
Mon 15 Mar   $250.00   $250.00   $250.00       $0.00        $0.00  Pay +$400.00
Tue 16 Mar   $250.00   $250.00   $250.00       $0.00        $0.00
Wed 17 Mar   $250.00   $250.00   $250.00       $0.00        $0.00

'Safe in all' is the most you can have spent by that day, in place of the daily amounts.
