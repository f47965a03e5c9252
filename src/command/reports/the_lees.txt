The Lees, 7 Jan 2027 to 13 Jan 2027

Lowest point: -£26.51 on Thu 7 Jan, in the worst case. You could run short by £26.51.

No bill can move. Mark a bill 'movable' to see if a later date would help.

Safe to spend, on top of what's listed:
   £0.00 a day  Thu 7 Jan
  £49.23 a day  Fri 8 Jan to Wed 13 Jan

Dips in the worst case:
  1.  Thu 7 Jan   -£26.51  after Bus £6.01
  2.  Tue 12 Jan  £337.48  after Phone £30.00, Bus £6.01

End of day    Worst  Expected     Best  Safe a day  Safe in all  In the worst case
Thu 7 Jan   -£26.51   -£26.01  -£25.50       £0.00        £0.00  Bus -£6.01
Fri 8 Jan   £373.49   £373.99  £374.50      £49.23      £295.41  Wages +£400.00
Sat 9 Jan   £373.49   £373.99  £374.50      £49.23      £295.41
Sun 10 Jan  £373.49   £373.99  £374.50      £49.23      £295.41
Mon 11 Jan  £343.49   £343.99  £344.50      £49.23      £295.41  Phone -£30.00
Tue 12 Jan  £337.48   £338.48  £339.50      £49.23      £295.41  Bus -£6.01
Wed 13 Jan  £337.48   £338.48  £339.50      £49.23      £295.41

'Safe in all' is the most you can have spent by that day, in place of the daily amounts.
