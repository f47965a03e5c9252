The month's low point, 7 Jan 2027 to 10 Jan 2027

Lowest point: $99.99 on Fri 8 Jan, in the worst case. That's $0.01 below your $100.00 cushion.

No bill can move. Mark a bill 'movable' to see if a later date would help.

Safe to spend, on top of what's listed:
    $0.00 a day  Thu 7 Jan to Sat 9 Jan
  $499.99 a day  Sun 10 Jan

Dips in the worst case:
  1.  Fri 8 Jan  $99.99  after Car $200.01

End of day    Worst  Expected     Best  Safe a day  Safe in all  In the worst case
Thu 7 Jan   $300.00   $300.00  $300.00       $0.00        $0.00
Fri 8 Jan    $99.99    $99.99   $99.99       $0.00        $0.00  Car -$200.01
Sat 9 Jan    $99.99    $99.99   $99.99       $0.00        $0.00
Sun 10 Jan  $599.99   $599.99  $599.99     $499.99      $499.99  Pay +$500.00

'Safe in all' is the most you can have spent by that day, in place of the daily amounts.
