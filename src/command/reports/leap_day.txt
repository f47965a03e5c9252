The month's low point, 26 Feb 2028 to 2 Mar 2028

Lowest point: $50.00 on Tue 29 Feb, in the worst case. Every bill in these dates is covered.

Keep your dates. No single move that's allowed raises the lowest point.

Safe to spend, on top of what's listed:
   $12.50 a day  Sat 26 Feb to Tue 29 Feb
  $160.00 a day  Wed 1 Mar to Thu 2 Mar

Dips in the worst case:
  1.  Tue 29 Feb     $50.00  after Rent $650.00
  2.  Thu 2 Mar   $1,020.00  after Gym $30.00

End of day      Worst   Expected       Best  Safe a day  Safe in all  In the worst case
Sat 26 Feb    $700.00    $700.00    $700.00      $12.50       $50.00
Sun 27 Feb    $700.00    $700.00    $700.00      $12.50       $50.00
Mon 28 Feb    $700.00    $700.00    $700.00      $12.50       $50.00
Tue 29 Feb     $50.00     $50.00     $50.00      $12.50       $50.00  Rent -$650.00
Wed 1 Mar   $1,050.00  $1,050.00  $1,050.00     $160.00      $370.00  Pay +$1,000.00
Thu 2 Mar   $1,020.00  $1,020.00  $1,020.00     $160.00      $370.00  Gym -$30.00

'Safe in all' is the most you can have spent by that day, in place of the daily amounts.
