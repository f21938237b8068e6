// A row's occurrences that have been moved to other days, whole or in parts.
part of row

pub data TotalTooLarge {}

// This is Row.has, in a form that can be run on a file.
fn is_slot_of(former: [Slot], rule: Schedule, slot: Slot) -> Bool {
  claim result == (former.has(slot) or rule.gives(slot))

  rule.slot_due(slot.due) == slot or former.has(slot)
}

// What's back on its own day, whole and unmarked, no longer counts as moved.
fn store(edit moves: Map<Date, Parts>, due: Date, take moved: Parts) {
  if moved.is_back_in_place() { _ = moves.swap_remove(due) } else { moves[due] = moved }
}

pub spec fn paid_parts(moves: Map<Date, Parts>, due: Date) -> [Payment] {
  moves.get(due)?.paid else []
}

fn Row.listed_paid_parts(self) -> List<Occurrence> {
  var all = List<Occurrence>()
  for due, moved in @moves {
    for payment in moved.paid {
      all.push(Occurrence { due, date: payment.date, amount: payment.amount, is_paid: true })
    }
  }

  all
}

fn Row.unmarked_parts(self, last: Date) -> List<Occurrence> {
  var all = List<Occurrence>()
  for due, moved in @moves {
    for date, amount in moved.unmarked {
      if date <= last { all.push(Occurrence { due, date, amount, is_paid: false }) }
    }
  }

  all
}

// Returns the day that the rule gives, after any move for a weekend.
pub fn Row.own_day(self, one: Occurrence) -> CalendarDate {
  @moves.get(one.due)?.own_day else one.date
}

pub fn Row.is_moved(self, one: Occurrence) -> Bool { one.date != @own_day(one) }

// Returns what an occurrence's parts add up to, or none if it isn't split.
pub fn Row.split_total(self, due: Date) -> Money? {
  moved = try @moves.get(due)
  if moved.is_split() { moved.total() } else { none }
}

// Moves this much of an occurrence, or of one of its parts, that isn't paid.
pub fn Row.move(edit self, one: Occurrence, to: CalendarDate, amount: Amount) {
  require not @paid.has(one.due), amount > 0
  require @moves.has(one.due)
    or is_slot_of(@former, @schedule, Slot { due: one.due, date: one.date })

  var moved = @moves.get(one.due) else Parts.new(one.date, @amounts.on(one.due))
  moved.move(one.date, to, amount)
  store(edit @moves, one.due, moved)
}

// Changes just this part, so its occurrence has a new total.
pub fn Row.overtype_part(edit self, one: Occurrence, amount: Amount) {
  require @moves.has(one.due)

  var moved = @moves[one.due]
  moved.overtype(one.date, amount)
  total = Amount.of(moved.total()) else fail TotalTooLarge {}
  @amounts.overtype(one.due, total, :just_this)
  store(edit @moves, one.due, moved)
}

// Makes each occurrence's amount the total of its parts.
fn fit_to_amounts(edit moves: Map<Date, Parts>, totals: Amounts) {
  for due, edit moved in moves { moved.set_total(totals.on(due)) }
  moves.retain((_, moved) => not moved.is_back_in_place())
}

// A change of rule. `remaining` is what's left of the old one, unless it has run out.
data Handover { remaining: Schedule?, after: Schedule }

// Returns an occurrence's due date and its parts under the new rule, or none if they're dropped.
fn Handover.carried(self, due: Date, take moved: Parts, totals: Amounts) -> (Date, Parts)? {
  before = @remaining else return (due, moved)
  if due < before.first and due < @after.first { return (due, moved) }
  slot = try if before.repeat == @after.repeat {
    @after.slot(before.count_before(due))
  } else {
    @after.slot_due(due)
  }

  // The total only changes for one that's ahead of Next due, which takes the regular amount.
  var carried = copy moved
  carried.follow_rule(slot.date)
  carried.set_total(totals.on(slot.due))
  if carried.keeps_moved(moved) { (slot.due, carried) } else { none }
}

fn carry_moves(moves: Map<Date, Parts>, handover: Handover, totals: Amounts) -> Map<Date, Parts> {
  var kept = Map<Date, Parts>()
  for due, moved in moves {
    (new_due, carried) = handover.carried(due, moved, totals) else continue
    store(edit kept, new_due, carried)
  }

  kept
}

// Lists the due dates whose moves this rule would drop, in order. One that's refused drops none.
pub fn Row.moves_dropped_by(self, schedule: Schedule, today: Date) -> List<Date> {
  if @moves.is_empty() { return [] }
  var revised = copy self
  revised.reschedule(schedule, today) catch _ { return [] }
  handover = Handover { remaining: @remaining_schedule(today), after: schedule }
  @moves.keys().filter(due => handover.carried(due, @moves[due], revised.amounts) is none).sorted()
}
