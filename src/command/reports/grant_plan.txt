The month's low point, 7 Jan 2027 to 6 Feb 2027, with the plan's dates

Lowest point: $0.00 on Thu 7 Jan, in the worst case. Every bill in these dates is covered.
Note: What's safe to spend doesn't allow for Rent, $900.00 on 16 Mar 2027.

Plan, up to Sat 13 Mar:
  Move Rent from Sun 10 Jan to Sat 16 Jan.
  The lowest point rises from -$900.00 to $0.00.

Safe to spend, on top of what's listed:
   $0.00 a day  Thu 7 Jan to Thu 14 Jan
  $39.13 a day  Fri 15 Jan to Sat 6 Feb

Dips in the worst case:
  1.  Sat 16 Jan  $1,800.00  after Rent $900.00

End of day      Worst   Expected       Best  Safe a day  Safe in all  In the worst case
Thu 7 Jan       $0.00      $0.00      $0.00       $0.00        $0.00
Fri 8 Jan       $0.00      $0.00      $0.00       $0.00        $0.00
Sat 9 Jan       $0.00      $0.00      $0.00       $0.00        $0.00
Sun 10 Jan      $0.00      $0.00      $0.00       $0.00        $0.00
Mon 11 Jan      $0.00      $0.00      $0.00       $0.00        $0.00
Tue 12 Jan      $0.00      $0.00      $0.00       $0.00        $0.00
Wed 13 Jan      $0.00      $0.00      $0.00       $0.00        $0.00
Thu 14 Jan      $0.00      $0.00      $0.00       $0.00        $0.00
Fri 15 Jan  $2,700.00  $2,700.00  $2,700.00      $39.13      $900.00  Grant +$2,700.00
Sat 16 Jan  $1,800.00  $1,800.00  $1,800.00      $39.13      $900.00  Rent -$900.00
Sun 17 Jan  $1,800.00  $1,800.00  $1,800.00      $39.13      $900.00
Mon 18 Jan  $1,800.00  $1,800.00  $1,800.00      $39.13      $900.00
Tue 19 Jan  $1,800.00  $1,800.00  $1,800.00      $39.13      $900.00
Wed 20 Jan  $1,800.00  $1,800.00  $1,800.00      $39.13      $900.00
Thu 21 Jan  $1,800.00  $1,800.00  $1,800.00      $39.13      $900.00
Fri 22 Jan  $1,800.00  $1,800.00  $1,800.00      $39.13      $900.00
Sat 23 Jan  $1,800.00  $1,800.00  $1,800.00      $39.13      $900.00
Sun 24 Jan  $1,800.00  $1,800.00  $1,800.00      $39.13      $900.00
Mon 25 Jan  $1,800.00  $1,800.00  $1,800.00      $39.13      $900.00
Tue 26 Jan  $1,800.00  $1,800.00  $1,800.00      $39.13      $900.00
Wed 27 Jan  $1,800.00  $1,800.00  $1,800.00      $39.13      $900.00
Thu 28 Jan  $1,800.00  $1,800.00  $1,800.00      $39.13      $900.00
Fri 29 Jan  $1,800.00  $1,800.00  $1,800.00      $39.13      $900.00
Sat 30 Jan  $1,800.00  $1,800.00  $1,800.00      $39.13      $900.00
Sun 31 Jan  $1,800.00  $1,800.00  $1,800.00      $39.13      $900.00
Mon 1 Feb   $1,800.00  $1,800.00  $1,800.00      $39.13      $900.00
Tue 2 Feb   $1,800.00  $1,800.00  $1,800.00      $39.13      $900.00
Wed 3 Feb   $1,800.00  $1,800.00  $1,800.00      $39.13      $900.00
Thu 4 Feb   $1,800.00  $1,800.00  $1,800.00      $39.13      $900.00
Fri 5 Feb   $1,800.00  $1,800.00  $1,800.00      $39.13      $900.00
Sat 6 Feb   $1,800.00  $1,800.00  $1,800.00      $39.13      $900.00

'Safe in all' is the most you can have spent by that day, in place of the daily amounts.
