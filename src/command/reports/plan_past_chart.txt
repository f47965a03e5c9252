The month's low point, 1 Mar 2027 to 7 Mar 2027, with the plan's dates

Lowest point: $300.00 on Mon 1 Mar, in the worst case. Every bill in these dates is covered.
Note: After Sun 7 Mar, the worst case falls further, to -$100.00 on Thu 8 Apr. What's safe to spend allows for that.

Plan, up to Sun 11 Apr:
  Move Tax from Mon 15 Mar to Sat 20 Mar.
  The lowest point rises from -$300.00 to -$100.00.
  Bring in $100.00 by Thu 8 Apr. You can't pay it all back by Sun 11 Apr.

Safe to spend, on top of what's listed:
  $0.00 a day  Mon 1 Mar to Sun 7 Mar

End of day    Worst  Expected     Best  Safe a day  Safe in all  In the worst case
Mon 1 Mar   $300.00   $300.00  $300.00       $0.00        $0.00
Tue 2 Mar   $300.00   $300.00  $300.00       $0.00        $0.00
Wed 3 Mar   $300.00   $300.00  $300.00       $0.00        $0.00
Thu 4 Mar   $300.00   $300.00  $300.00       $0.00        $0.00
Fri 5 Mar   $300.00   $300.00  $300.00       $0.00        $0.00
Sat 6 Mar   $300.00   $300.00  $300.00       $0.00        $0.00
Sun 7 Mar   $300.00   $300.00  $300.00       $0.00        $0.00

'Safe in all' is the most you can have spent by that day, in place of the daily amounts.
