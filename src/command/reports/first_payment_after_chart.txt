The month's low point, 7 Jan 2027 to 10 Jan 2027

Lowest point: $870.00 on Sat 9 Jan, in the worst case. Every bill in these dates is covered.
Note: After Sun 10 Jan, the worst case falls further, to $730.00 on Sun 14 Feb. What's safe to spend allows for that.
Note: What's safe to spend doesn't allow for Water, $90.00 on 8 Apr 2027.
Note: What's safe to spend doesn't allow for Permit, $50.00 on 15 Feb 2027.

No bill can move. Mark a bill 'movable' to see if a later date would help.

Safe to spend, on top of what's listed:
  $182.50 a day  Thu 7 Jan to Sun 10 Jan

Dips in the worst case:
  1.  Sat 9 Jan  $870.00  after Water $90.00, Phone $40.00

End of day      Worst   Expected       Best  Safe a day  Safe in all  In the worst case
Thu 7 Jan   $1,000.00  $1,000.00  $1,000.00     $182.50      $730.00
Fri 8 Jan     $910.00    $910.00    $910.00     $182.50      $730.00  Water -$90.00
Sat 9 Jan     $870.00    $870.00    $870.00     $182.50      $730.00  Phone -$40.00
Sun 10 Jan    $870.00    $870.00    $870.00     $182.50      $730.00

'Safe in all' is the most you can have spent by that day, in place of the daily amounts.
