The month's low point, 7 Jan 2027 to 10 Jan 2027

Lowest point: $50.00 on Thu 7 Jan, in the worst case. That's $50.00 below your $100.00 cushion.
Note: Vet was due by 6 Jan 2027, so it's taken to be in the cash already.
Note: Nothing is safe to spend, because after Sun 10 Jan the worst case is down to $100.00 on Mon 1 Feb.
Note: What's safe to spend doesn't allow for Tax, $400.00 on 15 Apr 2027.

No bill can move. Mark a bill 'movable' to see if a later date would help.

Safe to spend, on top of what's listed:
  $0.00 a day  Thu 7 Jan to Sun 10 Jan

End of day      Worst   Expected       Best  Safe a day  Safe in all  In the worst case
Thu 7 Jan      $50.00     $50.00     $50.00       $0.00        $0.00
Fri 8 Jan   $1,050.00  $1,050.00  $1,050.00       $0.00        $0.00  Pay +$1,000.00
Sat 9 Jan   $1,050.00  $1,050.00  $1,050.00       $0.00        $0.00
Sun 10 Jan  $1,050.00  $1,050.00  $1,050.00       $0.00        $0.00

'Safe in all' is the most you can have spent by that day, in place of the daily amounts.
