The month's low point, 1 Mar 2027 to 10 Mar 2027

Lowest point: $400.00 on Wed 10 Mar, in the worst case. Every bill in these dates is covered.

No bill can move. Mark a bill 'movable' to see if a later date would help.

Safe to spend, on top of what's listed:
  $40.00 a day  Mon 1 Mar to Wed 10 Mar

Dips in the worst case:
  1.  Wed 10 Mar  $400.00  after Sofa ×2 $300.00

End of day    Worst  Expected     Best  Safe a day  Safe in all  In the worst case
Mon 1 Mar   $500.00   $500.00  $500.00      $40.00      $400.00
Tue 2 Mar   $700.00   $700.00  $700.00      $40.00      $400.00  Temp job +$200.00
Wed 3 Mar   $550.00   $550.00  $550.00      $40.00      $400.00  Sofa -$150.00
Thu 4 Mar   $550.00   $550.00  $550.00      $40.00      $400.00
Fri 5 Mar   $550.00   $550.00  $550.00      $40.00      $400.00
Sat 6 Mar   $550.00   $550.00  $550.00      $40.00      $400.00
Sun 7 Mar   $550.00   $550.00  $550.00      $40.00      $400.00
Mon 8 Mar   $550.00   $550.00  $550.00      $40.00      $400.00
Tue 9 Mar   $550.00   $550.00  $550.00      $40.00      $400.00
Wed 10 Mar  $400.00   $400.00  $400.00      $40.00      $400.00  Sofa -$150.00

'Safe in all' is the most you can have spent by that day, in place of the daily amounts.
