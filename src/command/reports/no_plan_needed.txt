The month's low point, 1 Mar 2027 to 7 Mar 2027

Lowest point: $100.00 on Wed 3 Mar, in the worst case. That's $0.00 above your $100.00 cushion.

Plan, up to Sun 11 Apr:
  Nothing needs to change.

Safe to spend, on top of what's listed:
    $0.00 a day  Mon 1 Mar to Thu 4 Mar
  $166.66 a day  Fri 5 Mar to Sun 7 Mar

Dips in the worst case:
  1.  Wed 3 Mar  $100.00  after Phone $150.00

End of day    Worst  Expected     Best  Safe a day  Safe in all  In the worst case
Mon 1 Mar   $250.00   $250.00  $250.00       $0.00        $0.00
Tue 2 Mar   $250.00   $250.00  $250.00       $0.00        $0.00
Wed 3 Mar   $100.00   $100.00  $100.00       $0.00        $0.00  Phone -$150.00
Thu 4 Mar   $100.00   $100.00  $100.00       $0.00        $0.00
Fri 5 Mar   $600.00   $600.00  $600.00     $166.66      $500.00  Pay +$500.00
Sat 6 Mar   $600.00   $600.00  $600.00     $166.66      $500.00
Sun 7 Mar   $600.00   $600.00  $600.00     $166.66      $500.00

'Safe in all' is the most you can have spent by that day, in place of the daily amounts.
