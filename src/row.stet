// A bill or a source of income, and its occurrences.
import json { Json }
import time { Date }
import ./amounts { Amounts, Change, Scope }
import ./dates { CalendarDate }
import ./money { Amount, Money }
import ./parts { Parts }
import ./schedule { Repeat, Schedule, Slot }

part moves, proofs/row

pub type Kind = income | bill

// Returns what an occurrence for this amount adds to the balance.
pub fn Kind.signed(self, amount: Amount) -> Money {
  match self {
    :income => amount
    :bill => -amount
  }
}

// It's known by `due`, which is the date that its rule gave, and its money moves on `date`. One
// that's been split is listed once for each part.
pub data Occurrence { due: Date, date: CalendarDate, amount: Amount, is_paid: Bool }

// One that's been overtyped with 0 is skipped, so it's never overdue.
pub fn Occurrence.is_overdue(self, today: Date) -> Bool {
  not @is_paid and @amount > 0 and @date < today
}

// A payment keeps its own date and amount, so nothing that's done to the rule can reach it.
pub data Payment { date: CalendarDate, amount: Amount }

pub fn Occurrence.payment(self) -> Payment { Payment { date: @date, amount: @amount } }

pub data StartsTooEarly { must_follow: Date }

pub type Row {
  pub name: Text,
  pub readonly kind: Kind,
  pub readonly schedule: Schedule,
  // What's kept of earlier rules.
  pub readonly former: List<Slot> = [],
  pub readonly amounts: Amounts,
  // The key is when the occurrence was due.
  pub readonly paid: Map<Date, Payment> = Map(),
  // The occurrences that have been moved or split, paid or not, by when they were due.
  pub readonly moves: Map<Date, Parts> = Map(),
}
  // No two occurrences are due on one day. A file is tested against these as it's read.
  claim every at in 1..@former.size { @former[at - 1].due < @former[at].due }
  claim every slot in @former { slot.due < @schedule.first }

  // What's moved is one of the row's occurrences, counts only once, and has all of its amount.
  claim every due, moved in @moves {
    is_slot_of(@former, @schedule, Slot { due, date: moved.own_day })
  }
  claim every due, moved in @moves { not @paid.has(due) and not moved.is_back_in_place() }
  claim every due, moved in @moves { moved.adds_up_to(@amounts.on(due)) }

  // Only marking and unmarking can touch what has been paid.
  claim every method except [mark_paid, mark_unpaid] { identical(@paid, old @paid) }
  claim every method except [mark_paid, mark_unpaid] {
    every due: Date { paid_parts(@moves, due) == paid_parts(old @moves, due) }
  }

  // Only a new rule changes which occurrences there are, and only it and overtyping their amounts.
  claim every method except [reschedule] { @schedule == old @schedule and @former == old @former }
  claim every method except [reschedule, overtype, overtype_part] {
    identical(@amounts, old @amounts)
  }
  claim every method { @kind == old @kind }

pub Row is Json

pub fn Row.new(name: Str, kind: Kind, amount: Amount, schedule: Schedule) -> Row {
  claim result.kind == kind and result.paid.is_empty() and result.moves.is_empty()
  claim every slot: Slot { result.has(slot) == schedule.gives(slot) }
  claim every due: Date { result.amounts.on(due) == amount }

  Row { name, kind, schedule, amounts: Amounts.new(amount) }
}

// Returns whether this is one of the row's occurrences, under its rule or an earlier one.
pub spec fn Row.has(self, slot: Slot) -> Bool { @former.has(slot) or @schedule.gives(slot) }

// Returns what the row lists for an occurrence that isn't paid.
pub spec fn Row.owed_for(self, slot: Slot) -> Occurrence {
  Occurrence { due: slot.due, date: slot.date, amount: @amounts.on(slot.due), is_paid: false }
}

// Returns whether this is an unmarked occurrence of 0.00, whose day is before today.
pub spec fn Row.is_past_skip(self, slot: Slot, today: Date) -> Bool {
  @has(slot) and not @paid.has(slot.due) and @amounts.on(slot.due) == 0 and slot.date < today
}

// Lists what has been paid, and what's unpaid up to the day `last`, in order of date.
pub fn Row.occurrences(self, last: Date) -> List<Occurrence> {
  // Whatever the rule is now, each payment is listed as it was made.
  claim every due, payment in @paid {
    result.has(Occurrence { due, date: payment.date, amount: payment.amount, is_paid: true })
  }

  claim every one in result { one.is_paid == @paid.has(one.due) }

  // With what's unpaid, that's all. Nothing is listed twice.
  claim result.size == @paid.size + @unpaid(last).size
  claim every one in @unpaid(last) { result.has(one) }
  claim every later in 0..result.size {
    every earlier in 0..later {
      result[earlier].due != result[later].due and result[earlier].date <= result[later].date
    }
  }

  var all = @paid.map((due, payment) => {
    Occurrence { due, date: payment.date, amount: payment.amount, is_paid: true }
  })

  all.append(@listed_paid_parts())
  all.append(@unpaid(last))
  all.sort_by(one => (one.date, one.due))
  all
}

pub fn Row.unpaid(self, last: Date) -> List<Occurrence> {
  // Each is one of the row's own, with its date and its amount.
  claim every one in result {
    slot = Slot { due: one.due, date: one.date }
    @has(slot) and one == @owed_for(slot) and one.date <= last and not @paid.has(one.due)
  }

  // None is left out, and none is there twice.
  claim every slot: Slot {
    if @has(slot) and slot.date <= last and not @paid.has(slot.due) { result.has(@owed_for(slot)) }
  }

  claim every later in 0..result.size {
    every earlier in 0..later { result[earlier].due < result[later].due }
  }

  var all = @unpaid_slots(last).map(slot => Occurrence {
    due: slot.due,
    date: slot.date,
    amount: @amounts.on(slot.due),
    is_paid: false,
  })

  all.append(@unmarked_parts(last))
  all
}

pub fn Row.overdue(self, today: Date) -> List<Occurrence> {
  claim every one in result {
    @unpaid(today).has(one) and one.amount > 0 and one.date < today
  }

  claim result.size == @unpaid(today).count(one => one.amount > 0 and one.date < today)

  @unpaid(today).filter(one => one.is_overdue(today))
}

fn Row.unpaid_slots(self, last: Date) -> List<Slot> {
  claim every slot in result { @has(slot) and slot.date <= last and not @paid.has(slot.due) }
  claim every slot: Slot {
    if @has(slot) and slot.date <= last and not @paid.has(slot.due) { result.has(slot) }
  }

  claim schedule.is_by_due(result)

  proof neighbors_in_order(@former)
  slots = @former.filter(slot => slot.date <= last) + @schedule.slots_through(last)
  prove schedule.is_by_due(slots)
  slots.filter(slot => not @paid.has(slot.due) and not @moves.has(slot.due))
}

pub fn Row.overtype(edit self, due: Date, amount: Amount, scope: Scope) {
  claim every other: Date {
    is_covered = other == due or (other > due and scope is :this_and_later)
    @amounts.on(other) == if is_covered { amount } else { (old @amounts).on(other) }
  }

  @amounts.overtype(due, amount, scope)
  fit_to_amounts(edit @moves, @amounts)
}

pub fn Row.mark_paid(edit self, occurrence: Occurrence) {
  require not @paid.has(occurrence.due)

  if edit @moves.get(occurrence.due) is some(moved) {
    moved.mark_paid(occurrence.date)
  } else {
    @paid[occurrence.due] = occurrence.payment()
  }
}

pub fn Row.mark_unpaid(edit self, occurrence: Occurrence) {
  due = occurrence.due
  var moved = @moves.get(due) else {
    _ = @paid.swap_remove(due)
    return
  }

  moved.mark_unpaid(occurrence.payment(), @amounts.on(due))
  store(edit @moves, due, moved)
}

// Payments and past skips are settled, and so are some moves. The row's form only reaches what's
// due after them all.
pub spec fn Row.follows_settled(self, due: Date, today: Date) -> Bool {
  (every paid, _ in @paid { paid < due })
    and (every moved_due, moved in @moves { moved_due < due or not moved.is_settled(today) })
    and every slot: Slot {
      if @is_past_skip(slot, today) { slot.due < due }
    }
}

// Returns when the last occurrence that's settled was due.
pub fn Row.last_settled(self, today: Date) -> Date? {
  claim every due: Date { is_after(due, result) == @follows_settled(due, today) }

  var dues = @paid.keys()
  dues.append(
    @unpaid(today).filter(one => one.amount == 0 and one.date < today).map(one => one.due)
  )
  dues.append(@moves.keys().filter(due => @moves[due].is_settled(today)))
  dues.max()
}

fn is_after(due: Date, last: Date?) -> Bool { not (last is some(date) and due <= date) }

// Returns whether `rest` has just those of the rule's occurrences that follow what's settled.
pub spec fn Row.is_remaining(self, rest: Schedule?, today: Date) -> Bool {
  is_alike = if rest is some(rule) {
    rule.repeat == @schedule.repeat and rule.weekend == @schedule.weekend
  }

  is_alike and every slot: Slot {
    (rest is some(rule) and rule.gives(slot))
      == (@schedule.gives(slot) and @follows_settled(slot.due, today))
  }
}

// Splits the rule after what's settled. A new rule can only replace the second part.
fn Row.split_schedule(self, today: Date) -> (List<Slot>, Schedule?) {
  claim schedule.is_by_due(result.0)
  claim every slot in result.0 {
    @schedule.gives(slot) and @schedule.first <= slot.due and not @follows_settled(slot.due, today)
  }

  claim every slot: Slot {
    if @schedule.gives(slot) and not @follows_settled(slot.due, today) { result.0.has(slot) }
  }

  claim @is_remaining(result.1, today)

  @schedule.split_after(@last_settled(today) else return ([], @schedule))
}

// Returns the rule as it goes on after what's settled, or none if it has run out.
pub fn Row.remaining_schedule(self, today: Date) -> Schedule? {
  claim @is_remaining(result, today)

  @split_schedule(today).1
}

// Returns when the first occurrence after `last` is due, or the very first if that's none. It's
// ahead of the rule's own if one from an earlier rule is no longer settled.
pub fn Row.first_after(self, last: Date?) -> Date? {
  claim if result is some(first) { is_after(first, last) }
  claim every slot: Slot {
    if @has(slot) and is_after(slot.due, last) { result is some(first) and first <= slot.due }
  }

  proof neighbors_in_order(@former)
  if @former.first_where(slot => is_after(slot.due, last)) is some(slot) { return slot.due }
  @schedule.split_after(last else return @schedule.first).1?.first
}

// Returns the due date that a new rule has to start after. One that began earlier would charge
// again for what's settled. If only the date moves, it also can't pass an occurrence of an earlier
// rule that's no longer settled, since that would reorder the amounts to come.
fn Row.must_follow(self, repeat: Repeat, today: Date) -> Date? {
  last = @last_settled(today)
  if repeat != @schedule.repeat { return last }
  @former.last_where(slot => is_after(slot.due, last))?.due else last
}

// Replaces the rule after what's settled. Unpaid occurrences before that are still owed, so they're
// kept.
pub fn Row.reschedule(edit self, schedule: Schedule, today: Date) {
  spec is_same_repeat = schedule.repeat == (old @schedule).repeat
  claim fails
    == (not (old self).follows_settled(schedule.first, today)
      or (is_same_repeat and any slot in old @former { schedule.first <= slot.due }))
  claim if fails { identical(self, old self) } else { @schedule == schedule }

  // Up to the last that's settled, the row has just the occurrences that it had, paid or not.
  claim every slot: Slot {
    if not (old self).follows_settled(slot.due, today) { @has(slot) == (old self).has(slot) }
  }

  // After it, the row has the new rule's, and those of still earlier rules that are ahead of them.
  claim if succeeds {
    every slot: Slot {
      if (old self).follows_settled(slot.due, today) {
        @has(slot)
          == (schedule.gives(slot) or ((old @former).has(slot) and slot.due < schedule.first))
      }
    }
  }

  // When only the date moves, the first to come keeps its amount, and the second, and so on.
  claim if succeeds
      and (old self).remaining_schedule(today) is some(before)
      and before.repeat == schedule.repeat {
    every index: Size {
      if before.due(index) is some(from) and schedule.due(index) is some(to) {
        @amounts.on(to) == (old @amounts).on(from)
      }
    }
  }

  // What's left of earlier rules stays ahead of them.
  claim if succeeds and is_same_repeat {
    every slot in old @former { @former.has(slot) and slot.due < schedule.first }
  }

  // With a new repeat, whatever comes before the old Next due has the regular amount as of then.
  claim if succeeds
      and not is_same_repeat
      and (old self).remaining_schedule(today) is some(before) {
    every due: Date {
      if schedule.first <= due < before.first {
        @amounts.on(due) == (old @amounts).regular_on(before.first)
      }
    }
  }

  // From then on amounts stay with their dates, and a one-time amount needs both rules to be due.
  claim if succeeds
      and not is_same_repeat
      and (old self).remaining_schedule(today) is some(before) {
    every due: Date {
      if schedule.first <= due and before.first <= due {
        @amounts.on(due)
          == if before.is_due(due) and schedule.is_due(due) {
            (old @amounts).on(due)
          } else {
            (old @amounts).regular_on(due)
          }
      }
    }
  }

  // A row that had run out starts again at its regular amount.
  claim if succeeds and (old self).remaining_schedule(today) is none {
    every due: Date {
      if schedule.first <= due { @amounts.on(due) == (old @amounts).regular_on(due) }
    }
  }

  // No amount changes up to the last that's settled.
  claim every due: Date {
    if not (old self).follows_settled(due, today) { @amounts.on(due) == (old @amounts).on(due) }
  }

  if @must_follow(schedule.repeat, today) is some(must_follow) and schedule.first <= must_follow {
    fail StartsTooEarly { must_follow }
  }

  (kept, remaining) = @split_schedule(today)
  @amounts.carry_over(remaining, schedule)
  @moves = carry_moves(@moves, Handover { remaining, after: schedule }, @amounts)
  proof neighbors_in_order(@former)
  @former.retain(slot => slot.due < schedule.first)
  @former.append(kept)
  @schedule = schedule
}

// Lists the typed amounts that some occurrence has now, and that none would have under this rule,
// in order of date. A rule that would be refused loses nothing.
pub fn Row.amounts_lost_by(self, schedule: Schedule, today: Date) -> List<Change> {
  var revised = copy self
  revised.reschedule(schedule, today) catch _ { return [] }
  kept = revised.amounts_in_use()
  remaining = @remaining_schedule(today)
  @amounts_in_use().filter(change => {
    not (change.carried(remaining, schedule) is some(same) and kept.has(same))
  })
}

fn Row.amounts_in_use(self) -> List<Change> {
  @amounts.in_use(date => {
    @former.get(@former.partition_point(slot => slot.due < date))?.due
      else @schedule.due(@schedule.count_before(date))
  })
}
