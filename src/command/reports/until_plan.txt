The month's low point, 7 Jan 2027 to 6 Feb 2027, with the plan's dates

Lowest point: $0.00 on Thu 7 Jan, in the worst case. Every bill in these dates is covered.

Plan, up to Sat 13 Mar:
  Move Sofa from Sun 10 Jan to Wed 13 Jan. Change its 'until' to 2027-03-13.
  The lowest point rises from -$150.00 to $0.00.

Safe to spend, on top of what's listed:
   $0.00 a day  Thu 7 Jan to Mon 11 Jan
  $13.46 a day  Tue 12 Jan to Sat 6 Feb

Dips in the worst case:
  1.  Wed 13 Jan  $350.00  after Sofa $150.00

End of day    Worst  Expected     Best  Safe a day  Safe in all  In the worst case
Thu 7 Jan     $0.00     $0.00    $0.00       $0.00        $0.00
Fri 8 Jan     $0.00     $0.00    $0.00       $0.00        $0.00
Sat 9 Jan     $0.00     $0.00    $0.00       $0.00        $0.00
Sun 10 Jan    $0.00     $0.00    $0.00       $0.00        $0.00
Mon 11 Jan    $0.00     $0.00    $0.00       $0.00        $0.00
Tue 12 Jan  $500.00   $500.00  $500.00      $13.46      $350.00  Pay +$500.00
Wed 13 Jan  $350.00   $350.00  $350.00      $13.46      $350.00  Sofa -$150.00
Thu 14 Jan  $350.00   $350.00  $350.00      $13.46      $350.00
Fri 15 Jan  $350.00   $350.00  $350.00      $13.46      $350.00
Sat 16 Jan  $350.00   $350.00  $350.00      $13.46      $350.00
Sun 17 Jan  $350.00   $350.00  $350.00      $13.46      $350.00
Mon 18 Jan  $350.00   $350.00  $350.00      $13.46      $350.00
Tue 19 Jan  $350.00   $350.00  $350.00      $13.46      $350.00
Wed 20 Jan  $350.00   $350.00  $350.00      $13.46      $350.00
Thu 21 Jan  $350.00   $350.00  $350.00      $13.46      $350.00
Fri 22 Jan  $350.00   $350.00  $350.00      $13.46      $350.00
Sat 23 Jan  $350.00   $350.00  $350.00      $13.46      $350.00
Sun 24 Jan  $350.00   $350.00  $350.00      $13.46      $350.00
Mon 25 Jan  $350.00   $350.00  $350.00      $13.46      $350.00
Tue 26 Jan  $350.00   $350.00  $350.00      $13.46      $350.00
Wed 27 Jan  $350.00   $350.00  $350.00      $13.46      $350.00
Thu 28 Jan  $350.00   $350.00  $350.00      $13.46      $350.00
Fri 29 Jan  $350.00   $350.00  $350.00      $13.46      $350.00
Sat 30 Jan  $350.00   $350.00  $350.00      $13.46      $350.00
Sun 31 Jan  $350.00   $350.00  $350.00      $13.46      $350.00
Mon 1 Feb   $350.00   $350.00  $350.00      $13.46      $350.00
Tue 2 Feb   $350.00   $350.00  $350.00      $13.46      $350.00
Wed 3 Feb   $350.00   $350.00  $350.00      $13.46      $350.00
Thu 4 Feb   $350.00   $350.00  $350.00      $13.46      $350.00
Fri 5 Feb   $350.00   $350.00  $350.00      $13.46      $350.00
Sat 6 Feb   $350.00   $350.00  $350.00      $13.46      $350.00

'Safe in all' is the most you can have spent by that day, in place of the daily amounts.
