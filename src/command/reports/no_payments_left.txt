The month's low point, 8 Mar 2027 to 12 Mar 2027

Lowest point: $200.00 on Mon 8 Mar, in the worst case. Every bill in these dates is covered.
Note: Gas may have been paid before the start, so the band covers both. Mark it 'paid' or 'unpaid'.
Note: Grant has no payments left, since it only runs until 31 Dec 2026.
Note: Vet was due by 2 Mar 2027, so it's taken to be in the cash already.
Note: Phone has no payments left, since it only runs until 31 Mar 2027.

No bill can move. Mark a bill 'movable' to see if a later date would help.

Safe to spend, on top of what's listed:
  $40.00 a day  Mon 8 Mar to Fri 12 Mar

Dips in the worst case:
  1.  Mon 8 Mar  $200.00  after Gas $100.00

End of day    Worst  Expected     Best  Safe a day  Safe in all  In the worst case
Mon 8 Mar   $200.00   $200.00  $300.00      $40.00      $200.00  Gas -$100.00
Tue 9 Mar   $200.00   $200.00  $300.00      $40.00      $200.00
Wed 10 Mar  $200.00   $200.00  $300.00      $40.00      $200.00
Thu 11 Mar  $200.00   $200.00  $300.00      $40.00      $200.00
Fri 12 Mar  $200.00   $200.00  $300.00      $40.00      $200.00

'Safe in all' is the most you can have spent by that day, in place of the daily amounts.
