# Reviews

## 6 January 2027, at 894d9fc

**No bug found.** The cases below follow the written rules, but could hurt a user.

### What was tried

It was all typed into the built program, on a terminal. Midnight and a new week weren't tried.

- 120 random sessions made 8,618 changes by marking, overtyping, moving, editing, clearing and
  undoing, with restarts. After each, a separate calculation from the file gave the same safe amount
  and tightest day. Clearing's counts, and the notices of overdue bills and dropped moves, held too.
- Files that were empty, cut short, some other program's JSON, replaced while in use, reached by a
  link or in a missing folder, and two copies at once.
- The 31st, 28 February, the last day of 9999, 999,999,999.99, pasted newlines and control characters,
  and screens down to 30 columns or 11 lines.
- A weekly bill from the year 27. Marking it all, changing its rule and clearing each took under 1 s.

### For the owner to decide, worst first

Today is Wed 6 Jan 2027, the balance is 50,000.00, and the cushion is 500.00. Rent is a monthly bill
of 1,200.00, first due on 2027-01-15. With Rent alone, Safe to spend is 35,100.00.

1. **Should correcting a typo bring back the rest of a partly paid bill?** Move 200 of February's Rent
   to 2027-01-07, and mark that part. On January's, type `120` `l` by mistake, and then `1200` `l`.
   We'd expect February's other 1,000.00 to be owed again. It's gone, with no notice, and Safe to spend
   is 36,100.00. Its empty cell can't be overtyped, though `u` twice brings it back. With `201` as the
   typo, nothing is lost. NOTES.md allows this: "If every part is paid, nothing more is owed."
2. **Should the form say when it's adding a second bill to a one-off?** Add a one-off of 300.00 due on
   2027-01-04, and move it to 2027-01-14. In its form, type the amount 350. The form demands a Next due,
   so type 2027-01-14. We'd expect to owe 350.00, but that day has both bills, 650.00, with no notice.
   Giving a date to a partly paid one-off also adds a whole new bill.
3. **Should a new balance ask about what's marked ahead of time?** Mark January's Rent, as when its
   payment has been set up. Enter the bank's balance, which is still 50,000. Nothing is asked, and Safe
   to spend rises to 36,300.00, though the rent has yet to leave the account.
4. **Should it say when it takes up another version of the file?** Add a row, and put the earlier file
   back while the program runs, as a syncing tool might. The row goes with no message, `u` does nothing,
   and the exit code is 0. Likewise, if another copy deletes Rent while our cursor is on it, the cursor
   is on the next bill with no message, and Space marks that one.
5. **Should the form's amount say which bills it misses?** Mark February's Rent early, and type the
   amount 1300 in the form, whose hint says "for all to come". January's is still to come, and stays
   1,200.00. The only sign is that Next due shows 2027-03-15.

An amount in the form also replaces a future skip, and can cut a moved part, with no notice. The owner
has already settled that it needs none.

### Small things

- If Tab and Space marked a cell's second occurrence, `u` leaves the cursor on its first.
- A yearly bill due on 2027-02-28 can be set to, and shown as, "yearly on the 31st of February".

## 7 January 2027, at ec68e19

**Two bugs found.** In both, a new repeat drops a typed amount and the form gives no notice.

Today is Thu 7 Jan 2027. Unless a case says otherwise, the balance is 50,000.00, the cushion is 500.00,
there's one row, and amounts in the edit form are left blank. Each case was seen in the built program.

### Bugs, worst first

1. **The amount that a row was added with is dropped without a notice.**
   - *Input:* Add Fees, a monthly bill of 2400, due 2027-01-15. On February's, type `100` `l`, so only
     January's is 2,400.00. Safe to spend is 46,000.00. In its form, choose every 4 weeks, with Next due
     2027-02-15, and press Enter.
   - *Right answer:* Before saving, the form names the 2,400.00 of 15 January. We typed it for an
     occurrence still to come, so rule 9 in NOTES.md says that we're told. The form does name it if the
     row was added at 100, and the 2400 was typed in January's cell or in the edit form.
   - *What it did:* There's no notice, and the amount's hint still says 2,400.00. After Enter, no
     occurrence is 2,400.00, and Safe to spend is 48,300.00.
2. **An amount for all later is dropped without a notice, if a one-time amount is next to it.**
   - *Input:* Add Fees, a monthly bill of 100, due 2027-01-15. Type `150` `l` on February's, `900` Enter
     on April's, and `200` `l` on May's. In its form, choose quarterly, leave the date, and press Enter.
   - *Right answer:* "150.00 from Mon 15 Feb 2027 won't apply to anything." README.md promises that
     the form "says if an amount for all later would no longer apply to any occurrence", and see rule 9.
   - *What it did:* There's no notice. The row becomes 100.00, 900.00, 200.00 and 200.00, and no
     occurrence is 150.00. The amounts themselves are right, so this does less harm than the first.

### What was tried

This looked where the review above didn't. Nothing else went wrong.

- Time passing. The built program crossed midnight with a form open, and started under 16 settings of
  TZ. In a copy that differed only in its clock and timer, 64 random sessions took 7,680 steps, while
  the date jumped 2,295 times by -1 to 100 days, mostly with a dialog open. After each step, a separate
  calculation from the file gave the same safe amount, tightest day and count of what's overdue.
- 48 files that three earlier versions wrote from random keys. Each opened with the same figures, and
  could be changed further.
- Three copies saving at once, 120 times, two of them through links. Each time one won and the others
  were told. 30 kills around saves left the file whole, and no stray file after the next save.
- Signals, a closed terminal, Ctrl-Z while another copy saves, redirected input and output, a limit on
  the file's size, its permissions, odd file names, and opening the budget that's printed at exit.
- Names with invalid UTF-8, wide characters or 200,000 letters, 21 odd amounts, other keys while a
  dialog is open, resizing a dialog down to 0 by 0, and 30 bills due on one day.

### For the owner to decide, worst first

1. **Should `l` say what it replaces?** The balance is 5,000.00, and Rent is 1,200.00 monthly from
   2027-01-15. Job is an income of 2,000.00 monthly from 2027-01-14, which we end with `0` `l` on
   April's. Safe to spend is 0.00. Enter a raise with `2100` `l` on February's. The job now never ends,
   with no notice, and Safe to spend is 4,500.00. A one-time bill of 2,400.00 in March goes in the same
   way. NOTES.md allows this: "'All later' replaces earlier overtyping".
2. **Should a wrong year in Next due be curable by typing the right one?** Gym is 100.00 monthly from
   2027-01-15, and February's is skipped. Save Next due 2026-01-20 by mistake, and then 2027-01-20.
   The first save makes the skip a past one, which is settled. So 100.00 stays overdue on 20 January
   2026, and February 2027 is owed again. The form warns of what's overdue, but not of the skip.
3. **Should the cursor go back when our change is overruled?** We delete Rent, which is above Food, but
   another copy has saved first. We're told to "make your change again", but the cursor is now on Food,
   so `x` offers to delete that. After an overruled move of a weekly bill to the next week, `m` opens
   that week's bill. Both dialogs do name what they would change.
4. **Should an open form say that midnight has changed its Next due?** Gym is 100.00 monthly from today.
   Today's is skipped, and February's is 900.00. Open its form, type 2027-01-11, and press Enter after
   midnight. The skip has passed and stays, so February's 900.00 goes to 11 January, with no notice.

### Small things

- On a bill that's been ended with `0` `l`, an empty cell says "The next is on" the day of a skip.
- The top line's warning of a missing file goes while a dialog is open.
- If the balance form is open at midnight, a "yes" that's already chosen also marks the new day's bills.
  Their names do join its list.
- A save goes through even if the file is read-only (tried as root), and parts it from any hard link.
