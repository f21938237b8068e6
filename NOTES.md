# Notes

## Open questions
None.

## Rules that must always hold
1. Every day's balance is right to the cent, and a week's lowest balance is that of its worst day.
2. If we spend what it says is safe, no day in the year ahead goes below our cushion.
3. A bill due on the 31st falls on the last day of a shorter month, and is back on the 31st after.
4. Changing a repeat rule never alters something that we've marked as paid.
5. Overtyping changes the one occurrence, or it and all later ones, and nothing else.
6. A bill counts exactly once, whether it's paid, still to come or overdue.
7. What we've entered isn't lost without our being told.
8. Moving a row's date never changes the amounts that are still to come, or their order.
9. No amount that we typed for an occurrence still to come is dropped by a change of rule without
   our being told.
10. Nothing typed in a row's form changes the date or the amount of a skip whose day has passed.
11. A row's form never leaves us with fewer things overdue without telling us first.
12. Another copy adding or deleting differently named rows never takes the cursor off our row.
13. Moving never changes how much we owe or are owed, and every cent of it is on exactly one day.
14. A change of rule never takes moved money off the day that we chose without telling us first.
15. Clearing never removes a payment or a skip that's in this week or a later one.
16. Clearing never changes the account's balance or the cushion.
17. Correcting a mistyped amount for all later leaves us owing as much as if we'd typed it right.
18. `l` never changes an amount that we overtyped for a later bill or payday without asking first.
19. A form that can be saved never calls a day overdue unless it will be.

## Other rules
- Weeks run from Monday to Sunday. The year ahead is today to the end of the 52nd week after this
  one, in the local time zone. Earlier weeks show what's paid or overdue, and have no balance.
- An overdue bill is still owed and counts today. Overdue income isn't counted until it's marked as
  received.
- Safe to spend is one figure for the whole year ahead.
- A day's balance is the one at its end, so pay and a bill on the same day offset each other.
- When days tie for the lowest balance, the first is shown.
- Safe to spend is never negative. When the cushion will be breached anyway it's 0, and the footer
  says when that starts and how far it goes.
- Only Saturdays and Sundays move an occurrence. Holidays don't.
- Dates are typed as 2027-01-31. A next due date in the past makes overdue occurrences.
- The days that a form calls overdue are those after any move for a weekend. One counts if anything
  of that row would be overdue on it. Money that was moved to some other past day isn't listed.
- If a rule by months is next due on the last day of a short month, the form asks which day it means.
- Amounts, the balance and the cushion are under a billion, and only the balance can be negative. A
  fraction of a cent is refused, and so is a comma that isn't between thousands, or that's in a
  figure whose first digit is 0.
- A cell that's empty or paid can't be overtyped. "All later" replaces earlier overtyping, and passes
  over payments.
- In `l`'s question, an occurrence is unpaid unless it's paid off. So that takes in a skip, one that a
  cut has left with only payments, and one that's beyond the calendar. Esc drops what was typed too.
- Money can be moved to any day from today to the calendar's last, even a weekend, or back to its own
  day. Moved money belongs to its new day everywhere. A payment or a skip can't be moved.
- Typing at the end of the date that Move to starts with replaces that date.
- If money goes back to an own day that's beyond the calendar, the cursor goes to the last week.
- Each part is marked, moved, split and overtyped by itself, and counts as one when overdue. Unmarked
  parts of one occurrence that meet on a day become one, even when it's unmarking or a new date that
  brings them together. What's then on its own day no longer counts as moved.
- An occurrence that's moved whole, or is down to one part, isn't split, so `l` works on it. If it
  falls to 0.00, it's a skip on the day where it was.
- Overtyping a part overtypes its occurrence's total, which has to stay under a billion. So a part on
  its own day has `*` whichever part was typed in, and a notice of a dropped amount gives the total.
- An amount for all later goes by due dates, and becomes a split occurrence's total. If that's paid
  off, nothing more is owed. Unmarking a part then fits it to the total, as with a whole payment.
- If a cut takes the last unmarked part after all the payments were cleared, a rise still brings it
  back (rule 17), until the next clearing.
- A file from before cuts were recorded can't tell one from a bill that's paid off, so it's paid off.
- An amount of 0 in a row's form makes what's overdue into past skips. Correcting it in the form
  leaves those (rule 10 comes before rule 17), but `l` on the first of them reaches them all.
- An amount that's typed in the row's form is overtyping, so it can cut a moved part with no notice.
- An occurrence is settled if any of it is paid or cleared, if it's a past skip, or if any of it is
  moved and its own day has passed.
- A changed rule has to start after the row's last settled occurrence. It replaces the old rule's
  occurrences after that, even overdue ones. What's unpaid up to there stays owed, with its moves.
- Moves go with their occurrences when the row's date changes. A new repeat drops them, with a notice,
  unless it has that due date too. So does a date that pushes an occurrence past the year 9999.
- A one-off that's settled has run out. Its form has no Next due, and it can be renamed without one.
- A new date can't pass an unmarked occurrence that's ahead of Next due, though a new repeat can. Only
  due dates are compared, before any move for a weekend. A refusal names the latest date in the way.
- If a new repeat replaces an unmarked occurrence that's ahead of Next due, its one-time amount is
  dropped, with the notice, even if the new rule is due that day. That day has the regular amount.
  It keeps its moves, unless that amount would cut moved money. Then they're dropped, with the notice.
- After a change of repeat, an amount for all later can start between two occurrences. If the row's
  date then moves, it goes to the nearest day that's still between the same two.
- An amount for all later that applies to no occurrence is kept, and a later repeat can reach it.
- For "won't apply to anything", a payment has an amount only if that's what was paid. An amount for
  all later that one-time amounts already hide is named too, if it would be under none of them.
- The form's notice gives an amount's due date, before any move for a weekend. A skip for today or
  later counts as an amount of 0.00, and an overdue occurrence as one that's still to come.
- On a screen under 66 columns or 17 lines, Enter in a form that has a notice shows the notice by
  itself, and `y` then saves. If even that doesn't fit, `y` does nothing until the screen is larger.
  If midnight comes first, the form comes back. With all four notices, the limit is 19 lines.
- A new balance has to say whether it includes what's due by today and unmarked. If it does, all of
  that is marked as paid, and the balance stays as typed.
- Deleting a row deletes its payments, and leaves the balance alone.
- Clearing goes by the day on which a payment or a skip is shown, and not by its due date. What's
  overdue stays, and so does its week. If it was due before something that's cleared, the file then
  lists it, so a row that's mostly overdue can take more room.
- In clearing's counts, each paid part is one payment, and so is a skip that's marked as paid.
- An occurrence with a cleared part is still split. If its last part falls to 0.00, that part goes,
  and isn't a skip. A one-off that's left empty in this way goes at the next clearing.
- A one-off is a row whose rule is now "once". It stays while it has anything from an earlier rule,
  or anything that's due beyond the calendar.
- If a new week begins while `c` is asking, the question changes to that week's date and counts.
- Undo goes back to the start of the run, or to the last change that came from another copy.
- A change that another copy saves shows within two seconds, unless a dialog is open. If both change
  the budget, the first to save wins, and the other is told to make its change again. If it ends
  with that still on the screen, it says so again, and the exit code is 1.
- If our renaming of a row is overruled, the cursor looks for the name that the row had when we last
  saved, and then for the one that we typed.
- If another copy's budget no longer goes back to the cursor's week, the cursor goes to its first.
- A save that fails is shown on the top line, and retried. If it still fails at exit, the budget is
  printed and the exit code is 1. A file that isn't a budget is never overwritten.
- A file that goes missing or can't be read while the program runs is shown on the top line too, and
  if it's still so at exit, the budget is printed in the same way. A change creates a missing file
  again.
- A file isn't a budget if it has been edited so that a row's occurrences from earlier rules are
  repeated, out of order, or not before what's left of its rule, or so that a move has no occurrence,
  or its parts don't add up.
