The month's low point, 7 Jan 2027 to 20 Jan 2027

Lowest point: $0.00 on Thu 7 Jan, in the worst case. Every bill in these dates is covered.
Note: After Wed 20 Jan, the worst case falls further, to -$900.00 on Mon 22 Feb. What's safe to spend allows for that.

Plan, up to Wed 24 Feb:
  Bring in $900.00 by Mon 22 Feb. You can't pay it all back by Wed 24 Feb.

Safe to spend, on top of what's listed:
  $0.00 a day  Thu 7 Jan to Wed 20 Jan

End of day  Worst  Expected   Best  Safe a day  Safe in all  In the worst case
Thu 7 Jan   $0.00     $0.00  $0.00       $0.00        $0.00
Fri 8 Jan   $0.00     $0.00  $0.00       $0.00        $0.00
Sat 9 Jan   $0.00     $0.00  $0.00       $0.00        $0.00
Sun 10 Jan  $0.00     $0.00  $0.00       $0.00        $0.00
Mon 11 Jan  $0.00     $0.00  $0.00       $0.00        $0.00
Tue 12 Jan  $0.00     $0.00  $0.00       $0.00        $0.00
Wed 13 Jan  $0.00     $0.00  $0.00       $0.00        $0.00
Thu 14 Jan  $0.00     $0.00  $0.00       $0.00        $0.00
Fri 15 Jan  $0.00     $0.00  $0.00       $0.00        $0.00
Sat 16 Jan  $0.00     $0.00  $0.00       $0.00        $0.00
Sun 17 Jan  $0.00     $0.00  $0.00       $0.00        $0.00
Mon 18 Jan  $0.00     $0.00  $0.00       $0.00        $0.00
Tue 19 Jan  $0.00     $0.00  $0.00       $0.00        $0.00
Wed 20 Jan  $0.00     $0.00  $0.00       $0.00        $0.00

'Safe in all' is the most you can have spent by that day, in place of the daily amounts.
