The month's low point, 1 Mar 2027 to 31 Mar 2027

Lowest point: $450.00 on Sat 13 Mar, in the worst case. Every bill in these dates is covered.

No bill can move. Mark a bill 'movable' to see if a later date would help.

Safe to spend, on top of what's listed:
  $34.61 a day  Mon 1 Mar to Sat 13 Mar
  $80.55 a day  Sun 14 Mar to Wed 31 Mar

Dips in the worst case:
  1.  Sat 13 Mar    $450.00  after COMMONWEALTH HOME WARRANTY COMPANY $1,250.00, Food ×2 $300.00
  2.  Sat 27 Mar  $2,250.00  after Food ×2 $300.00

End of day      Worst   Expected       Best  Safe a day  Safe in all  In the worst case
Mon 1 Mar   $2,000.00  $2,000.00  $2,000.00      $34.61      $450.00
Tue 2 Mar   $2,000.00  $2,000.00  $2,000.00      $34.61      $450.00
Wed 3 Mar     $750.00    $750.00    $750.00      $34.61      $450.00  COMMONWEALTH HOME WARRANTY COMPANY -$1,250.00
Thu 4 Mar     $750.00    $750.00    $750.00      $34.61      $450.00
Fri 5 Mar     $750.00    $750.00    $750.00      $34.61      $450.00
Sat 6 Mar     $600.00    $600.00    $600.00      $34.61      $450.00  Food -$150.00
Sun 7 Mar     $600.00    $600.00    $600.00      $34.61      $450.00
Mon 8 Mar     $600.00    $600.00    $600.00      $34.61      $450.00
Tue 9 Mar     $600.00    $600.00    $600.00      $34.61      $450.00
Wed 10 Mar    $600.00    $600.00    $600.00      $34.61      $450.00
Thu 11 Mar    $600.00    $600.00    $600.00      $34.61      $450.00
Fri 12 Mar    $600.00    $600.00    $600.00      $34.61      $450.00
Sat 13 Mar    $450.00    $450.00    $450.00      $34.61      $450.00  Food -$150.00
Sun 14 Mar  $1,350.00  $1,350.00  $1,350.00      $80.55    $1,350.00  Ana +$900.00
Mon 15 Mar  $2,550.00  $2,550.00  $2,550.00      $80.55    $1,900.00  Sam +$1,200.00
Tue 16 Mar  $2,550.00  $2,550.00  $2,550.00      $80.55    $1,900.00
Wed 17 Mar  $2,550.00  $2,550.00  $2,550.00      $80.55    $1,900.00
Thu 18 Mar  $2,550.00  $2,550.00  $2,550.00      $80.55    $1,900.00
Fri 19 Mar  $2,550.00  $2,550.00  $2,550.00      $80.55    $1,900.00
Sat 20 Mar  $2,400.00  $2,400.00  $2,400.00      $80.55    $1,900.00  Food -$150.00
Sun 21 Mar  $2,400.00  $2,400.00  $2,400.00      $80.55    $1,900.00
Mon 22 Mar  $2,400.00  $2,400.00  $2,400.00      $80.55    $1,900.00
Tue 23 Mar  $2,400.00  $2,400.00  $2,400.00      $80.55    $1,900.00
Wed 24 Mar  $2,400.00  $2,400.00  $2,400.00      $80.55    $1,900.00
Thu 25 Mar  $2,400.00  $2,400.00  $2,400.00      $80.55    $1,900.00
Fri 26 Mar  $2,400.00  $2,400.00  $2,400.00      $80.55    $1,900.00
Sat 27 Mar  $2,250.00  $2,250.00  $2,250.00      $80.55    $1,900.00  Food -$150.00
Sun 28 Mar  $2,250.00  $2,250.00  $2,250.00      $80.55    $1,900.00
Mon 29 Mar  $2,250.00  $2,250.00  $2,250.00      $80.55    $1,900.00
Tue 30 Mar  $2,250.00  $2,250.00  $2,250.00      $80.55    $1,900.00
Wed 31 Mar  $3,450.00  $3,450.00  $3,450.00      $80.55    $1,900.00  Sam +$1,200.00

'Safe in all' is the most you can have spent by that day, in place of the daily amounts.
