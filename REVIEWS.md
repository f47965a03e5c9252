# Reviews

## 7 Jan 2027, at 6fe8c08: no bug found

### What was tried
- About 20,000 random budgets against a model written for this review, with `until`, `paid` and
  `unpaid`, weekend rules, month ends and leap days. Worst and best balances, safe amounts, the "no
  payments left" note, whether a move is suggested, the plan's moves and the saved budget's figures
  all agreed. About 1,400 of the plans moved a bill, but only 14 moved three.
- Odd text through `--plan --save --svg`: emoji, markup and colons in names, Unicode spaces, tabs,
  CRLF, a byte-order mark, bad dates and amounts, and the example cut off at every byte. Nothing
  panicked. Every SVG of the odd and the random budgets was well formed.
- Files: the program piped into itself, a folder, a full disk, a missing folder and a private file.
- Size: a year's plan with 20 tied bills took 0.3 s, the example over 1,100 years took 2 s, and
  5,000 movable weekly bills took 13 s.
- Three charts by eye: a plan, four months, and a single day.

### For the owner to decide
Each of these follows the rules as they're written, and could still hurt. The worst is first. Unless
it says otherwise, each budget has `start 2027-01-07` and `cash 0`.

1. **A plan can make the rent look safe to spend, with no note.**

       income Grant: 2,700, once on 2027-01-15
       bill Rent: 900, monthly on 10, movable

   Without `--plan`, nothing is safe to spend, since the grant just covers three rents. The plan moves
   the rent to the 16th, so March's falls three days after the plan's last day. It then calls $39.13 a
   day safe, $900.00 in all. Whoever spends that is $900 short on 16 March. No note says so, because
   only a bill's first payment after the chart gets one. Should a payment that a plan pushes past its
   last day be held back, or get a note?

2. **A bill that's due after the start can be taken as paid, with no note.** With `start 2027-01-09`,
   `cash 1000`, `income Pay: 900, monthly on 1` and `bill Rent: 900, monthly on 10, weekend before`,
   January's rent counts as paid on Friday the 8th, and the whole $1,000 is called safe. So does a
   repeating bill that was due the day before the start, even if the bank hasn't taken it yet.
   `unpaid` is refused for a bill like that, so it has to be listed again as a one-off. Should
   `unpaid` be allowed for a payment that's just overdue?

3. **A bill whose `until` is the day of its last payment never moves** (the open question in NOTES.md).

       income Pay: 500, monthly on 12
       bill Sofa: 150, monthly on 10, movable, until 2027-03-10

   The plan says to bring in $150.00, and doesn't say that `until` is why the sofa stays. With
   `until 2027-03-31`, it moves the sofa by three days and nothing is borrowed. With
   `until 2030-03-10`, the advice is still "Keep your dates".

4. **A weekend can take a moved bill past its limit.**

       income Pay: 500, once on 2027-01-11
       bill Card: 150, once on 2027-01-08, movable 1 day, weekend after

   The advice moves it from Friday to Saturday, and only helps because it's then paid on Monday, three
   days later. That's right if the limit is on the due date, but not if it's a day's grace.

5. **A move in February shrinks a bill's range for good.** With `start 2027-02-07`,
   `income Pay: 500, monthly on 1` and `bill Gas: 150, monthly on 28..31, movable`, the saved plan has
   `every month from 2027-03-02`. The four uncertain days become one, in every later month.

6. **The chart can replace a budget that reaches it changed, through a pipe.**
   `tmp/main b.txt --plan --save - | tmp/main - --svg b.txt` exits with 0 and leaves an SVG in b.txt,
   if the plan moves a bill. Should `--svg` refuse any file that reads as a budget?

Smaller things:
- `--save /dev/stdout` prints the report after the budget, unlike `--save -`, so the output is
  refused when it's read back.
- A misspelt `untill` is refused with a list of options that leaves out `until`.

The owner has already settled same-day pay and bills, public holidays and the five weeks' limit.

## 7 Jan 2027, second review, at 1e5e441: no bug found

### What was tried
This review looked where the first one didn't.
- 8,000 random budgets against a new model, for the expected case, dips and their bills, which move is
  suggested, and the days and sums to bring in, as well as the daily table. Many had tied bills, and 835
  of the plans moved three. Each "To try it" line and saved budget was run too. Everything agreed.
- 1,000 budgets without `until`, against a build of 99e3298, from before that option. Reports, plans,
  charts and saved budgets were the same to the byte.
- 400 charts measured in Chromium, with long names, several scripts, other currencies and large
  amounts. No text covered other text or left the page. Two more by eye: Hebrew names, and a year's plan.
- Saving through symbolic, hard, dangling and looped links, named pipes and redirected streams. The
  budget that was being read was never harmed.
- Time: 42 year-long plans with 20 tied bills took at most 0.11 s each.

### For the owner to decide
These go on from the first review's list. Each follows the rules as they're written, and the worst is
first. Each budget has `start 2027-01-07` and `cash 0`.

7. **A plan can say to borrow every month, where one move would end the shortfall for good.**

       income Pay: 900, monthly on 15
       bill Rent: 900, monthly on 10, movable

   This is the very family that SPEC.md describes. Without `--plan`, the advice is to move the rent to
   16 January, after which no day is short. With `--plan`, nothing moves, the chart says "Keep your
   dates", and $900.00 is to be brought in three times. That's because March's rent, once moved, is
   ranked as paid on the plan's last day, 13 March, but the pay that comes before it on the 15th isn't
   counted. With `end 2027-02-10`, the plan moves the rent and borrows nothing. Should pay that comes
   before a pushed payment count too? Gap 1 is about the same days, so decide the two together.

8. **A shortfall that no move can mend stops a plan from mending the others.**

       income Pay: 1,000, monthly on 15
       bill Dentist: 900, once on 2027-01-14, movable
       bill Tax: 2,000, once on 2027-03-01

   The plan moves nothing, and brings in $900.00 by 14 January and again by 1 March. Moving the dentist
   by two days, as the advice without `--plan` says, does away with the first loan. Should less
   borrowing rank above fewer moves?

9. **Following "To try it" twice takes a bill past its limit.**

       income Pay: 200, weekly on friday
       bill Tax: 900, once on 2027-01-08, movable 10 days

   The advice is to change its date to 16 January. Do just that, and it says 23 January, and then 30
   January, which is 22 days late. `--save` takes `movable` away to prevent this. Should "To try it"
   say to remove it, as it does for `paid`?

10. **A slip of the command can destroy another budget.** With two different budgets, feb.txt and
    jan.txt, `tmp/main --svg *.txt` exits with 0 and leaves a chart in feb.txt. Refusing to draw over a
    budget, as gap 6 asks, would cover this too. Running `--save planned.txt` again also silently loses
    any bill that has been added to planned.txt since.

Smaller things:
- A dip's line on the chart can be cut inside an amount, so that $125.00 reads "Internet $12…". It
  took about nine bills in one dip. The report has them in full.
- A run-on line that also lacks a colon, `bill Rent 900, monthly on 8 bill Gas: 50, monthly on 10`,
  is read as one bill of $50.
- Days written backwards, as in `monthly on 14..12`, are read as a range of nearly a month.
- If `--save` names a missing folder, the exit code is 3, but the `--svg` file has been replaced.
- In December 2999, "To try it" can give a date in 3000, which a budget can't have.
