# Reviews

## 6 January 2027, at 894d9fc

**No bug found.** The cases below follow the written rules, but could hurt a user.

### What was tried

It was all typed into the built program, on a terminal. Midnight and a new week weren't tried.

- 120 random sessions made 8,618 changes by marking, overtyping, moving, editing, clearing and
  undoing, with restarts. After each, a separate calculation from the file gave the same safe amount
  and tightest day. Clearing's counts, and the notices of overdue bills and dropped moves, held too.
- Files that were empty, cut short, some other program's JSON, replaced while in use, reached by a
  link or in a missing folder, and two copies at once.
- The 31st, 28 February, the last day of 9999, 999,999,999.99, pasted newlines and control characters,
  and screens down to 30 columns or 11 lines.
- A weekly bill from the year 27. Marking it all, changing its rule and clearing each took under 1 s.

### For the owner to decide, worst first

Today is Wed 6 Jan 2027, the balance is 50,000.00, and the cushion is 500.00. Rent is a monthly bill
of 1,200.00, first due on 2027-01-15. With Rent alone, Safe to spend is 35,100.00.

1. **Should correcting a typo bring back the rest of a partly paid bill?** Move 200 of February's Rent
   to 2027-01-07, and mark that part. On January's, type `120` `l` by mistake, and then `1200` `l`.
   We'd expect February's other 1,000.00 to be owed again. It's gone, with no notice, and Safe to spend
   is 36,100.00. Its empty cell can't be overtyped, though `u` twice brings it back. With `201` as the
   typo, nothing is lost. NOTES.md allows this: "If every part is paid, nothing more is owed."
2. **Should the form say when it's adding a second bill to a one-off?** Add a one-off of 300.00 due on
   2027-01-04, and move it to 2027-01-14. In its form, type the amount 350. The form demands a Next due,
   so type 2027-01-14. We'd expect to owe 350.00, but that day has both bills, 650.00, with no notice.
   Giving a date to a partly paid one-off also adds a whole new bill.
3. **Should a new balance ask about what's marked ahead of time?** Mark January's Rent, as when its
   payment has been set up. Enter the bank's balance, which is still 50,000. Nothing is asked, and Safe
   to spend rises to 36,300.00, though the rent has yet to leave the account.
4. **Should it say when it takes up another version of the file?** Add a row, and put the earlier file
   back while the program runs, as a syncing tool might. The row goes with no message, `u` does nothing,
   and the exit code is 0. Likewise, if another copy deletes Rent while our cursor is on it, the cursor
   is on the next bill with no message, and Space marks that one.
5. **Should the form's amount say which bills it misses?** Mark February's Rent early, and type the
   amount 1300 in the form, whose hint says "for all to come". January's is still to come, and stays
   1,200.00. The only sign is that Next due shows 2027-03-15.

An amount in the form also replaces a future skip, and can cut a moved part, with no notice. The owner
has already settled that it needs none.

### Small things

- If Tab and Space marked a cell's second occurrence, `u` leaves the cursor on its first.
- A yearly bill due on 2027-02-28 can be set to, and shown as, "yearly on the 31st of February".
