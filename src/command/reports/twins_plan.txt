The month's low point, 1 Mar 2027 to 21 Mar 2027, with the plan's dates

Lowest point: $100.00 on Mon 1 Mar, in the worst case. Every bill in these dates is covered.

Plan, up to Sun 25 Apr:
  Move Phone from Wed 3 Mar to Sat 6 Mar.
  Move Loan from Wed 17 Mar to Sat 20 Mar.
  The lowest point rises from -$50.00 to $100.00.

Safe to spend, on top of what's listed:
  $21.42 a day  Mon 1 Mar to Sun 21 Mar

Dips in the worst case:
  1.  Sat 6 Mar   $450.00  after Phone $150.00
  2.  Sat 20 Mar  $450.00  after Loan $500.00

End of day    Worst  Expected     Best  Safe a day  Safe in all  In the worst case
Mon 1 Mar   $100.00   $100.00  $100.00      $21.42      $100.00
Tue 2 Mar   $100.00   $100.00  $100.00      $21.42      $100.00
Wed 3 Mar   $100.00   $100.00  $100.00      $21.42      $100.00
Thu 4 Mar   $100.00   $100.00  $100.00      $21.42      $100.00
Fri 5 Mar   $600.00   $600.00  $600.00      $21.42      $450.00  Pay +$500.00
Sat 6 Mar   $450.00   $450.00  $450.00      $21.42      $450.00  Phone -$150.00
Sun 7 Mar   $450.00   $450.00  $450.00      $21.42      $450.00
Mon 8 Mar   $450.00   $450.00  $450.00      $21.42      $450.00
Tue 9 Mar   $450.00   $450.00  $450.00      $21.42      $450.00
Wed 10 Mar  $450.00   $450.00  $450.00      $21.42      $450.00
Thu 11 Mar  $450.00   $450.00  $450.00      $21.42      $450.00
Fri 12 Mar  $450.00   $450.00  $450.00      $21.42      $450.00
Sat 13 Mar  $450.00   $450.00  $450.00      $21.42      $450.00
Sun 14 Mar  $450.00   $450.00  $450.00      $21.42      $450.00
Mon 15 Mar  $450.00   $450.00  $450.00      $21.42      $450.00
Tue 16 Mar  $450.00   $450.00  $450.00      $21.42      $450.00
Wed 17 Mar  $450.00   $450.00  $450.00      $21.42      $450.00
Thu 18 Mar  $450.00   $450.00  $450.00      $21.42      $450.00
Fri 19 Mar  $950.00   $950.00  $950.00      $21.42      $450.00  Pay +$500.00
Sat 20 Mar  $450.00   $450.00  $450.00      $21.42      $450.00  Loan -$500.00
Sun 21 Mar  $450.00   $450.00  $450.00      $21.42      $450.00

'Safe in all' is the most you can have spent by that day, in place of the daily amounts.
