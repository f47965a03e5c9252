The month's low point, 24 Feb 2027 to 2 Mar 2027

Lowest point: $350.00 on Sun 28 Feb, in the worst case. Every bill in these dates is covered.
Note: What's safe to spend doesn't allow for Tax, $60.00 on 26 May 2027.

No bill can move. Mark a bill 'movable' to see if a later date would help.

Safe to spend, on top of what's listed:
  $50.00 a day  Wed 24 Feb to Tue 2 Mar

Dips in the worst case:
  1.  Sun 28 Feb  $350.00  after Daycare $400.00, Water $90.00, Tax $60.00

End of day    Worst  Expected     Best  Safe a day  Safe in all  In the worst case
Wed 24 Feb  $900.00   $900.00  $900.00      $50.00      $350.00
Thu 25 Feb  $810.00   $810.00  $810.00      $50.00      $350.00  Water -$90.00
Fri 26 Feb  $750.00   $750.00  $750.00      $50.00      $350.00  Tax -$60.00
Sat 27 Feb  $750.00   $750.00  $750.00      $50.00      $350.00
Sun 28 Feb  $350.00   $350.00  $350.00      $50.00      $350.00  Daycare -$400.00
Mon 1 Mar   $350.00   $350.00  $350.00      $50.00      $350.00
Tue 2 Mar   $350.00   $350.00  $350.00      $50.00      $350.00

'Safe in all' is the most you can have spent by that day, in place of the daily amounts.
