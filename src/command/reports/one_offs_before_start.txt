The month's low point, 10 Jan 2027 to 12 Jan 2027

Lowest point: $350.00 on Mon 11 Jan, in the worst case. Every bill in these dates is covered.
Note: Gas may have been paid before the start, so the band covers both. Mark it 'paid' or 'unpaid'.
Note: Refund was due by 6 Jan 2027, so it's taken to be in the cash already.
Note: Gift was due by 8 Jan 2027, so it's taken to be in the cash already.

No bill can move. Mark a bill 'movable' to see if a later date would help.

Safe to spend, on top of what's listed:
  $116.66 a day  Sun 10 Jan to Tue 12 Jan

Dips in the worst case:
  1.  Mon 11 Jan  $350.00  after Vet $120.00, Gas $30.00

End of day    Worst  Expected     Best  Safe a day  Safe in all  In the worst case
Sun 10 Jan  $470.00   $500.00  $500.00     $116.66      $350.00  Gas -$30.00
Mon 11 Jan  $350.00   $380.00  $380.00     $116.66      $350.00  Vet -$120.00
Tue 12 Jan  $350.00   $380.00  $380.00     $116.66      $350.00

'Safe in all' is the most you can have spent by that day, in place of the daily amounts.
