# Notes

## Open questions
None.

## Rules that must always hold
1. Every day's balance is right to the cent, and a week's lowest balance is that of its worst day.
2. If we spend what it says is safe, no day in the year ahead goes below our cushion.
3. A bill due on the 31st falls on the last day of a shorter month, and is back on the 31st after.
4. A bill counts exactly once, whether it's paid, still to come or overdue. Moving never changes how
   much we owe or are owed, and every cent of it is on exactly one day.
5. Changing a repeat rule never alters something that we've marked as paid, and nothing typed in a
   row's form changes the date or the amount of a skip whose day has passed.
6. Moving a row's date never changes the amounts that are still to come, or their order.
7. Overtyping changes the one occurrence, or it and all later ones, and nothing else.
8. Correcting a mistyped amount for all later leaves us owing as much as if we'd typed it right.
9. What we've entered isn't lost without our being told. A change of rule tells us before it drops an
   amount that we typed for an occurrence still to come, or takes moved money off the day that we
   chose. `l` asks before it changes an amount that we overtyped for a later bill or payday.
10. A row's form never leaves us with fewer things overdue without telling us first, and one that can
    be saved never calls a day overdue unless it will be.
11. Clearing never changes the balance or the cushion, and never removes a payment or a skip that's in
    this week or a later one.
12. Another copy adding or deleting differently named rows never takes the cursor off our row.

## Other rules
These are the ones that neither SPEC.md nor README.md gives.

### The calendar
- Weeks run from Monday to Sunday, in the local time zone. Those before this one show what's paid or
  overdue, and have no balance.
- A day's balance is the one at its end, so pay and a bill on the same day offset each other.
- Safe to spend is never negative. When the cushion will be breached anyway, the footer says when that
  starts and how far it goes.
- Undo goes back no further than the start of the run.

### Entering things
- If a rule by months is next due on the last day of a short month, the form asks which day it means.
- Amounts, the balance and the cushion are under a billion, and only the balance can be negative. A
  fraction of a cent is refused, and so is a comma that isn't between thousands, or that's in a
  figure whose first digit is 0.
- A new balance has to say whether it includes what's due by today and unmarked.
- Deleting a row leaves the balance alone.

### Overtyping
- A cell that's empty or paid can't be overtyped.
- In `l`'s question, an occurrence is unpaid unless it's paid off. So that takes in a skip, one that a
  cut has left with only payments, and one that's beyond the calendar. Esc drops what was typed too.
- An amount of 0 in a row's form makes what's overdue into past skips. Correcting it in the form
  leaves those (rule 5 comes before rule 8), but `l` on the first of them reaches them all.

### Moving and parts
- Money can be moved to a weekend, but a payment or a skip can't be moved.
- Typing at the end of the date that Move to starts with replaces that date.
- If money goes back to an own day that's beyond the calendar, the cursor goes to the last week.
- Moved money belongs to its new day everywhere, and each part counts as one when it's overdue.
- Parts also become one when it's unmarking or a new date that brings them together. What's then on
  its own day no longer counts as moved.
- An occurrence that's moved whole, or is down to one part, isn't split, so `l` works on it, and if it
  falls to 0.00 it's a skip on the day where it was. One with a cleared part is still split, so if its
  last part falls to 0.00, that part goes, and isn't a skip.
- Overtyping a part overtypes its occurrence's total, which has to stay under a billion. So a part on
  its own day has `*` whichever part was typed in, and a notice of a dropped amount gives the total.
- Unmarking a part of what's paid off fits it to the total as it is now, as with a whole payment.
- If a cut takes the last unmarked part after all the payments were cleared, a rise still brings it
  back (rule 8), until the next clearing.

### Changing a rule
- A changed rule replaces the old one's occurrences after the last that's settled, even overdue ones.
- A one-off that's settled has run out. Its form has no Next due, and it can be renamed without one.
- Whether Next due is late enough goes by due dates, before any move for a weekend. A refusal names
  the latest date in the way.
- A new repeat can pass an unmarked occurrence that's ahead of Next due, and so replace it. Its
  one-time amount is then dropped, with the notice, even if the new rule is due that day, which has
  the regular amount. It keeps its moves, unless that amount would cut moved money. Then they're
  dropped, with the notice.
- A date that pushes an occurrence past the year 9999 drops its moves, with the notice.
- After a change of repeat, an amount for all later can start between two occurrences. If the row's
  date then moves, it goes to the nearest day that's still between the same two.
- An amount for all later that applies to no occurrence is kept, and a later repeat can reach it.

### What the row's form says
- The days that it calls overdue are those after any move for a weekend. One counts if anything of
  that row would be overdue on it. Money that was moved to some other past day isn't listed.
- A notice gives an amount's due date, before any move for a weekend. A skip for today or later counts
  as an amount of 0.00, and an overdue occurrence as one that's still to come.
- For "won't apply to anything", a payment has an amount only if that's what was paid. An amount for
  all later that one-time amounts already hide is named too, if it would be under none of them.
- A screen is too small for the form's notices if it's under 66 columns or 17 lines, or 19 lines with
  all four. If even the notices alone don't fit, `y` does nothing until the screen is larger. If
  midnight comes first, the form comes back.

### Clearing
- Clearing goes by the day on which a payment or a skip is shown, and not by its due date. In its
  counts, each paid part is one payment, and so is a skip that's marked as paid.
- What's overdue keeps its week in the calendar. If it was due before something that's cleared, the
  file then lists it, so a row that's mostly overdue can take more room.
- A one-off is a row whose rule is now "once". It stays while it has anything from an earlier rule,
  or anything that's due beyond the calendar. One that's left empty later goes at the next clearing.
- If a new week begins while `c` is asking, the question changes to that week's date and counts.

### The file
- A change that another copy saves shows within two seconds, unless a dialog is open. If both change
  the budget, the first to save wins, and the other is told to make its change again. If it ends
  with that still on the screen, it says so again, and the exit code is 1.
- If another copy's budget no longer goes back to the cursor's week, the cursor goes to its first.
- A save that fails is shown on the top line and retried, and a file that goes missing or can't be
  read is shown there too. If either is still so at exit, the budget is printed and the exit code is
  1. A change creates a missing file again.
- A file that isn't a budget is never overwritten. That includes one that has been edited so that a
  row's occurrences from earlier rules are out of order, or not before what's left of its rule.
- A file from before cuts were recorded can't tell one from a bill that's paid off, so it's paid off.
