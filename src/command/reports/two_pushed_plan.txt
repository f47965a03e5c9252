The month's low point, 1 Feb 2027 to 6 Feb 2027, with the plan's dates

Lowest point: $0.00 on Mon 1 Feb, in the worst case. Every bill in these dates is covered.
Note: Nothing is safe to spend, because after Sat 6 Feb the worst case is down to $0.00 on Sun 7 Feb.
Note: What's safe to spend doesn't allow for Tax, $600.00 on 14 Mar 2027.
Note: What's safe to spend doesn't allow for Vet, $600.00 on 14 Mar 2027.

Plan, up to Sat 13 Mar:
  Move Tax from Wed 10 Mar to Sun 14 Mar.
  Move Vet from Thu 11 Mar to Sun 14 Mar.
  The lowest point rises from -$1,200.00 to $0.00.

Safe to spend, on top of what's listed:
  $0.00 a day  Mon 1 Feb to Sat 6 Feb

End of day  Worst  Expected   Best  Safe a day  Safe in all  In the worst case
Mon 1 Feb   $0.00     $0.00  $0.00       $0.00        $0.00
Tue 2 Feb   $0.00     $0.00  $0.00       $0.00        $0.00
Wed 3 Feb   $0.00     $0.00  $0.00       $0.00        $0.00
Thu 4 Feb   $0.00     $0.00  $0.00       $0.00        $0.00
Fri 5 Feb   $0.00     $0.00  $0.00       $0.00        $0.00
Sat 6 Feb   $0.00     $0.00  $0.00       $0.00        $0.00

'Safe in all' is the most you can have spent by that day, in place of the daily amounts.
