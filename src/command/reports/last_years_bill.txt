The month's low point, 7 Jan 2027 to 10 Jan 2027

Lowest point: $1,000.00 on Thu 7 Jan, in the worst case. Every bill in these dates is covered.
Note: Tax was due by 20 Jan 2026, so it's taken to be in the cash already.

No bill can move. Mark a bill 'movable' to see if a later date would help.

Safe to spend, on top of what's listed:
  $250.00 a day  Thu 7 Jan to Sun 10 Jan

End of day      Worst   Expected       Best  Safe a day  Safe in all  In the worst case
Thu 7 Jan   $1,000.00  $1,000.00  $1,000.00     $250.00    $1,000.00
Fri 8 Jan   $1,000.00  $1,000.00  $1,000.00     $250.00    $1,000.00
Sat 9 Jan   $1,000.00  $1,000.00  $1,000.00     $250.00    $1,000.00
Sun 10 Jan  $1,000.00  $1,000.00  $1,000.00     $250.00    $1,000.00

'Safe in all' is the most you can have spent by that day, in place of the daily amounts.
