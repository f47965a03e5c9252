The month's low point, 1 Mar 2027 to 9 Mar 2027

Lowest point: $580.00 on Mon 8 Mar, in the worst case. Every bill in these dates is covered.
Note: Gym has no payments left, since it only runs until 5 Mar 2027.

No bill can move. Mark a bill 'movable' to see if a later date would help.

Safe to spend, on top of what's listed:
  $64.44 a day  Mon 1 Mar to Tue 9 Mar

Dips in the worst case:
  1.  Mon 8 Mar  $580.00  after Loan $300.00, Gas $120.00

End of day      Worst   Expected       Best  Safe a day  Safe in all  In the worst case
Mon 1 Mar   $1,000.00  $1,000.00  $1,000.00      $64.44      $580.00
Tue 2 Mar     $880.00  $1,000.00  $1,000.00      $64.44      $580.00  Gas -$120.00
Wed 3 Mar     $880.00    $900.00  $1,000.00      $64.44      $580.00
Thu 4 Mar     $880.00    $900.00    $920.00      $64.44      $580.00
Fri 5 Mar     $880.00    $900.00    $920.00      $64.44      $580.00
Sat 6 Mar     $880.00    $900.00    $920.00      $64.44      $580.00
Sun 7 Mar     $880.00    $900.00    $920.00      $64.44      $580.00
Mon 8 Mar     $580.00    $600.00    $620.00      $64.44      $580.00  Loan -$300.00
Tue 9 Mar     $580.00    $600.00    $620.00      $64.44      $580.00

'Safe in all' is the most you can have spent by that day, in place of the daily amounts.
