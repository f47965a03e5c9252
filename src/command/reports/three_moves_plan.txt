The Okafors, 7 Jan 2027 to 6 Feb 2027, with the plan's dates

Lowest point: -$59.18 on Tue 26 Jan, in the worst case. You could run short by $59.18.
Note: What's safe to spend doesn't allow for Car loan, $342.18 on 16 Mar 2027.
Note: What's safe to spend doesn't allow for Electric, $196.00 on 16 Mar 2027.

Plan, up to Sat 13 Mar:
  Move Car loan from Mon 11 Jan to Sat 16 Jan.
  Move Electric from Tue 12 Jan to Sat 16 Jan.
  Move Phones from Tue 19 Jan to Sat 30 Jan.
  The lowest point rises from -$515.18 to -$59.18.
  Bring in $77.00 by Sat 9 Jan. You can pay it back on Fri 15 Jan.
  Bring in $159.18 by Mon 25 Jan. You can pay it back on Fri 29 Jan.

Safe to spend, on top of what's listed:
   $0.00 a day  Thu 7 Jan to Thu 28 Jan
  $28.88 a day  Fri 29 Jan to Sat 6 Feb

Dips in the worst case:
  1.  Tue 12 Jan   $23.00  after Daycare $410.00, Groceries $165.00, Fuel $52.00
  2.  Tue 26 Jan  -$59.18  after Daycare $410.00, Car loan $342.18, Groceries ×2 $330.00, Electric $196.00, Dentist $120.00, Fuel ×2 $104.00
  3.  Sat 6 Feb   $411.97  after Rent $1,525.00, Daycare $410.00, Groceries ×2 $330.00, Insurance $187.25, Phones $94.60, Fuel $52.00

End of day      Worst   Expected       Best  Safe a day  Safe in all  In the worst case
Thu 7 Jan     $650.00    $650.00    $650.00       $0.00        $0.00
Fri 8 Jan     $240.00    $240.00    $240.00       $0.00        $0.00  Daycare -$410.00
Sat 9 Jan      $75.00     $92.50    $240.00       $0.00        $0.00  Groceries -$165.00
Sun 10 Jan     $75.00     $92.50    $110.00       $0.00        $0.00
Mon 11 Jan     $75.00     $92.50    $110.00       $0.00        $0.00
Tue 12 Jan     $23.00     $47.50     $72.00       $0.00        $0.00  Fuel -$52.00
Wed 13 Jan     $23.00     $47.50     $72.00       $0.00        $0.00
Thu 14 Jan     $23.00     $47.50     $72.00       $0.00        $0.00
Fri 15 Jan  $1,443.00  $1,512.50  $1,582.00       $0.00        $0.00  Ana's pay +$1,420.00
Sat 16 Jan  $1,082.00  $1,365.00  $1,582.00       $0.00        $0.00  Groceries -$165.00, Electric -$196.00
Sun 17 Jan  $1,082.00  $1,208.00  $1,452.00       $0.00        $0.00
Mon 18 Jan    $739.82    $865.82    $991.82       $0.00        $0.00  Car loan -$342.18
Tue 19 Jan    $687.82    $820.82    $953.82       $0.00        $0.00  Fuel -$52.00
Wed 20 Jan    $687.82    $820.82    $953.82       $0.00        $0.00
Thu 21 Jan    $687.82    $820.82    $953.82       $0.00        $0.00
Fri 22 Jan    $277.82    $410.82    $543.82       $0.00        $0.00  Daycare -$410.00
Sat 23 Jan    $112.82    $263.32    $543.82       $0.00        $0.00  Groceries -$165.00
Sun 24 Jan    $112.82    $263.32    $413.82       $0.00        $0.00
Mon 25 Jan     -$7.18    $263.32    $413.82       $0.00        $0.00  Dentist -$120.00
Tue 26 Jan    -$59.18    $128.32    $375.82       $0.00        $0.00  Fuel -$52.00
Wed 27 Jan    -$59.18    $128.32    $315.82       $0.00        $0.00
Thu 28 Jan    -$59.18    $128.32    $315.82       $0.00        $0.00
Fri 29 Jan  $3,010.82  $3,243.32  $3,475.82      $28.88      $259.97  Ana's pay +$1,420.00, Sam's pay +$1,650.00
Sat 30 Jan  $2,751.22  $3,001.22  $3,381.22      $28.88      $259.97  Groceries -$165.00, Phones -$94.60
Sun 31 Jan  $2,563.97  $2,813.97  $3,063.97      $28.88      $259.97  Insurance -$187.25
Mon 1 Feb   $1,038.97  $1,288.97  $1,538.97      $28.88      $259.97  Rent -$1,525.00
Tue 2 Feb     $986.97  $1,243.97  $1,500.97      $28.88      $259.97  Fuel -$52.00
Wed 3 Feb     $986.97  $1,243.97  $1,500.97      $28.88      $259.97
Thu 4 Feb     $986.97  $1,243.97  $1,500.97      $28.88      $259.97
Fri 5 Feb     $576.97    $833.97  $1,090.97      $28.88      $259.97  Daycare -$410.00
Sat 6 Feb     $411.97    $686.47  $1,090.97      $28.88      $259.97  Groceries -$165.00

'Safe in all' is the most you can have spent by that day, in place of the daily amounts.
