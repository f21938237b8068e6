// A bill or a source of income, and its occurrences. This file has the types, and the terms that
// their claims use. What can be done with a row is in row/.
import json { Json }
import time { Date }
import ./amounts { Amounts, Change, Scope, Source }
import ./dates { CalendarDate }
import ./money { Amount, Money }
import ./parts { Parts }
import ./schedule { Repeat, Schedule, Slot }

part row/clearing
part row/handover
part row/listing
part row/marking
part row/moves
part row/overtyping
part row/rescheduling
part row/settled
part row/sources
part proofs/clearing, proofs/overtyping, proofs/rescheduling, proofs/row

pub type Kind = income | bill

// Returns what an occurrence for this amount adds to the balance.
pub fn Kind.signed(self, amount: Amount) -> Money {
  match self {
    :income => amount
    :bill => -amount
  }
}

// It's known by `due`, which is the date that its rule gave, and its money moves on `date`. One
// that's been split is listed once for each part.
pub data Occurrence { due: Date, date: CalendarDate, amount: Amount, is_paid: Bool }

// One that's for 0.00 is skipped, whether or not it has been marked as paid too.
pub fn Occurrence.is_skip(self) -> Bool { @amount == 0 }

pub fn Occurrence.is_past_skip(self, today: Date) -> Bool {
  not @is_paid and @is_skip() and @date < today
}

pub fn Occurrence.is_overdue(self, today: Date) -> Bool {
  not @is_paid and not @is_skip() and @date < today
}

// A payment keeps its own date and amount, so nothing that's done to the rule can reach it.
pub data Payment { date: CalendarDate, amount: Amount }

pub fn Occurrence.payment(self) -> Payment { Payment { date: @date, amount: @amount } }

fn Payment.occurrence(self, due: Date) -> Occurrence {
  Occurrence { due, date: @date, amount: @amount, is_paid: true }
}

pub type Row {
  pub name: Text,
  pub readonly kind: Kind,
  pub readonly schedule: Schedule,
  // What's kept of earlier rules, or of this one from before what's been cleared.
  pub readonly former: List<Slot> = [],
  pub readonly amounts: Amounts,
  // The key is when the occurrence was due.
  pub readonly paid: Map<Date, Payment> = Map(),
  // The occurrences that have been moved or split, paid or not, by when they were due.
  pub readonly moves: Map<Date, Parts> = Map(),
  // When the latest occurrence that's been cleared was due. The rule gives nothing up to then.
  pub readonly last_cleared: Date? = none,
}
  // No two occurrences are due on one day. A file is tested against these as it's read.
  claim every at in 1..@former.size { @former[at - 1].due < @former[at].due }
  claim every slot in @former {
    slot.due < @schedule.first or not is_after(slot.due, @last_cleared)
  }

  // What's moved is one of the row's occurrences, counts only once, and has all of its amount.
  claim every due, moved in @moves {
    is_slot_of(@former, @schedule, @last_cleared, Slot { due, date: moved.own_day })
  }
  claim every due, moved in @moves { not @paid.has(due) and not moved.is_back_in_place() }
  claim every due, moved in @moves { moved.adds_up_to(@amounts.on(due)) }

  // Only marking, unmarking and clearing can touch what has been paid.
  claim every method except [mark_paid, mark_unpaid, clear_before, forget] {
    identical(@paid, old @paid)
  }
  claim every method except [mark_paid, mark_unpaid, clear_before, forget] {
    every due: Date { paid_parts(@moves, due) == paid_parts(old @moves, due) }
  }

  // Only a new rule and clearing change which occurrences there are, and only they and overtyping
  // their amounts.
  claim every method except [reschedule, clear_before, forget] {
    @schedule == old @schedule and @former == old @former
  }
  claim every method except [clear_before, forget] { @last_cleared == old @last_cleared }
  claim every method except [reschedule, overtype, overtype_part, clear_before, forget] {
    identical(@amounts, old @amounts)
  }
  claim every method { @kind == old @kind }

pub Row is Json

pub fn Row.new(name: Str, kind: Kind, amount: Amount, schedule: Schedule) -> Row {
  claim result.kind == kind and result.paid.is_empty() and result.moves.is_empty()
  claim every slot: Slot { result.has(slot) == schedule.gives(slot) }
  claim every due: Date { result.amounts.on(due) == amount }

  Row { name, kind, schedule, amounts: Amounts.new(amount) }
}

// Returns whether this is one of the row's occurrences, under its rule or an earlier one.
pub spec fn Row.has(self, slot: Slot) -> Bool { @former.has(slot) or @rule_gives(slot) }

// Clearing starts the rule later where it can. One that has run out keeps its date.
spec fn Row.rule_gives(self, slot: Slot) -> Bool {
  @schedule.gives(slot) and is_after(slot.due, @last_cleared)
}

fn is_after(due: Date, last: Date?) -> Bool { not (last is some(date) and due <= date) }

// This is Row.has, in a form that can be run on a file.
fn is_slot_of(former: [Slot], rule: Schedule, last_cleared: Date?, slot: Slot) -> Bool {
  claim result == (former.has(slot) or (rule.gives(slot) and is_after(slot.due, last_cleared)))

  (rule.slot_due(slot.due) == slot and is_after(slot.due, last_cleared)) or former.has(slot)
}

// Returns whether this is one of the row's occurrences, and is neither paid nor moved.
spec fn Row.is_untouched(self, slot: Slot) -> Bool {
  @has(slot) and not @paid.has(slot.due) and not @moves.has(slot.due)
}

// Returns how much of the occurrence with this due date is unmarked on this day, if any of it is.
pub spec fn Row.owed_on(self, due: Date, day: CalendarDate) -> Amount? {
  if @moves.get(due) is some(moved) { return moved.unmarked.get(day) }
  if @is_untouched(Slot { due, date: day }) { @amounts.on(due) } else { none }
}

pub spec fn Row.cents_on(self, due: Date, day: CalendarDate) -> Int {
  @owed_on(due, day)?.units else 0
}

// Returns whether this is an occurrence, or a part of one, that isn't paid.
pub spec fn Row.owes(self, one: Occurrence) -> Bool {
  not one.is_paid and @owed_on(one.due, one.date) == one.amount
}

// Lists what has been paid of the occurrence with this due date.
pub spec fn Row.payments(self, due: Date) -> [Payment] {
  if @paid.get(due) is some(payment) { [payment] } else { paid_parts(@moves, due) }
}

pub spec fn paid_parts(moves: Map<Date, Parts>, due: Date) -> [Payment] {
  moves.get(due)?.paid else []
}

// Returns whether an unmarked occurrence of 0.00 is on this day, which is before today.
pub spec fn Row.is_past_skip(self, slot: Slot, today: Date) -> Bool {
  @owed_on(slot.due, slot.date) == 0 and slot.date < today
}

// Returns whether every other occurrence has the same payments and parts in both rows.
pub spec fn Row.is_same_but_for(self, due: Date, before: Row) -> Bool {
  every other: Date {
    other == due
      or (@paid.get(other) == before.paid.get(other)
        and identical(@moves.get(other), before.moves.get(other)))
  }
}
