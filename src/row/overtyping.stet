// Typing over the amount of an occurrence, or of one of its parts.
part of row

pub data TotalTooLarge {}

pub fn Row.overtype(edit self, due: Date, amount: Amount, scope: Scope) {
  claim every other: Date {
    is_covered = other == due or (other > due and scope is :this_and_later)
    @amounts.on(other) == if is_covered { amount } else { (old @amounts).on(other) }
  }

  // What it doesn't cover is still owed on the same days, in the same parts.
  claim every slot: Slot {
    if slot.due < due or (slot.due > due and scope is :just_this) {
      @owed_on(slot.due, slot.date) == (old self).owed_on(slot.due, slot.date)
    }
  }

  // It pays nothing off, so unless that's been done, all that isn't paid of an amount is owed.
  claim every other: Date {
    cents_toward(@moves, other) == cents_toward(old @moves, other)
  }

  claim every other: Date {
    @cents_owed(other)
      == if not @paid.has(other) and cents_toward(@moves, other) is some(paid) {
        max(@amounts.on(other).units - paid, 0)
      } else {
        0
      }
  }

  @amounts.overtype(due, amount, scope)
  fit_to_amounts(edit @moves, @amounts)
}

// Returns how much is unmarked, on all days, if an occurrence is due on this date.
pub spec fn Row.cents_owed(self, due: Date) -> Int {
  if @moves.get(due) is some(moved) { return moved.cents_owed() }
  if @paid.has(due) { 0 } else { @amounts.on(due).units }
}

// Changes just this part, so its occurrence has a new total.
pub fn Row.overtype_part(edit self, one: Occurrence, amount: Amount) {
  require @moves.has(one.due)
  claim if fails { identical(self, old self) }
  claim if succeeds {
    every due: Date {
      every day: CalendarDate {
        @cents_on(due, day)
          == if due == one.due and day == one.date {
            amount.units
          } else {
            (old self).cents_on(due, day)
          }
      }
    }
  }

  var moved = @moves[one.due]
  moved.overtype(one.date, amount)
  total = Amount.of(moved.total()) else fail TotalTooLarge {}
  @amounts.overtype(one.due, total, :just_this)
  spec after = moved
  store(edit @moves, one.due, moved)
  proof is_owed_as_stored(self, one.due, after)
}

// Returns how much of an occurrence's parts is paid, or none if they're paid off.
spec fn cents_toward(moves: Map<Date, Parts>, due: Date) -> Int? {
  moved = moves.get(due) else return 0
  if moved.is_paid_off() { none } else { moved.cents_paid() }
}

// Makes each occurrence's amount the total of its parts.
fn fit_to_amounts(edit moves: Map<Date, Parts>, totals: Amounts) {
  claim every due: Date { paid_parts(moves, due) == paid_parts(old moves, due) }
  claim every due: Date { cents_toward(moves, due) == cents_toward(old moves, due) }
  claim every due, moved in moves {
    (old moves).get(due)?.own_day == moved.own_day
      and moved.adds_up_to(totals.on(due))
      and not moved.is_back_in_place()
  }

  claim every due, moved in old moves {
    if moved.adds_up_to(totals.on(due)) and not moved.is_back_in_place() {
      identical(moves.get(due), moved)
    }
  }

  for due, edit moved in moves { moved.set_total(totals.on(due)) }
  moves.retain((_, moved) => not moved.is_back_in_place())
}
