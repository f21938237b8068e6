# Notes

## Open questions
- **What happens to an occurrence whose day passes without being marked?** For now the safer
  answer is taken both ways: an overdue bill is still owed and counts today, and overdue income
  isn't counted until it's marked as received.
- **Is "safe to spend" one figure, or one for each week?** For now it's one figure, which has to
  leave the cushion whole on every day of the year ahead.
- **Does a bill leave before pay that arrives on the same day?** For now a day's balance is the
  one at its end, so the two offset each other.

## Rules that must always hold
1. Every day's balance is right to the cent, and a week's lowest balance is that of its worst day.
2. If we spend what it says is safe, no day in the year ahead goes below our cushion.
3. A bill due on the 31st falls on the last day of a shorter month, and is back on the 31st after.
4. Changing a repeat rule never alters something that we've marked as paid.
5. Overtyping changes the one occurrence, or it and all later ones, and nothing else.
6. A bill counts exactly once, whether it's paid, still to come or overdue.
7. What we've entered isn't lost without our being told.
