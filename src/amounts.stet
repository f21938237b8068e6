// How much a row's occurrences are for.
import json { Json }
import time { Date }
import ./dates
import ./money { Amount }
import ./schedule { Schedule, Slot }

part proofs/amounts

pub type Scope = just_this | this_and_later

// One overtyping of a cell.
pub data Change { due: Date, amount: Amount, scope: Scope }

fn Change.covers(self, due: Date) -> Bool {
  match @scope {
    :just_this => due == @due
    :this_and_later => due >= @due
  }
}

// Where an occurrence gets its amount. The initial amount is the one that the row was added with.
pub type Source = initial | typed(Change)

// Returns the first date that it can reach.
pub fn Source.start(self) -> Date {
  match self {
    :initial => dates.earliest
    :typed(change) => change.due
  }
}

// The changes are in the order in which they were made, and the latest one wins.
pub type Amounts { initial: Amount, changes: List<Change> = [] }

pub Amounts is Json

pub fn Amounts.new(initial: Amount) -> Amounts {
  claim every due: Date {
    result.on(due) == initial and result.regular_on(due) == initial
  }

  Amounts { initial }
}

fn latest(changes: [Change], due: Date) -> Change? {
  changes.last_where(change => change.covers(due))
}

pub fn Amounts.on(self, due: Date) -> Amount { latest(@changes, due)?.amount else @initial }

fn latest_regular(changes: [Change], due: Date) -> Change? {
  changes.last_where(change => change.scope is :this_and_later and change.covers(due))
}

// Returns the amount as of this date, apart from any that was typed for just one occurrence.
pub spec fn Amounts.regular_on(self, due: Date) -> Amount {
  latest_regular(@changes, due)?.amount else @initial
}

// Returns whether this is the occurrence whose cell was typed in to give it its amount.
pub fn Amounts.is_overtyped(self, due: Date) -> Bool { latest(@changes, due)?.due == due }

pub fn Amounts.source(self, due: Date) -> Source {
  claim @on(due) == if result is :typed(change) { change.amount } else { @initial }

  :typed(latest(@changes, due) else return :initial)
}

// This leaves out any amount that was typed for just one occurrence.
fn Amounts.regular_source(self, due: Date) -> Source {
  :typed(latest_regular(@changes, due) else return :initial)
}

// Lists each change once, in order of date.
pub fn Amounts.typed(self) -> List<Change> {
  claim every due: Date {
    if @source(due) is :typed(change) { result.has(change) }
  }

  Set.of(@changes).keys().sorted_by(change => change.due)
}

// Returns whether this source gives the date its amount, or its regular amount.
pub fn Amounts.reaches(self, source: Source, due: Date) -> Bool {
  // It has no gaps, so once it doesn't reach a date, it's the source of no later one.
  claim every later: Date {
    if source.start() <= due <= later and @source(later) == source { result }
  }

  is_one_time = source is :typed(change) and change.scope is :just_this
  source == if is_one_time { @source(due) } else { @regular_source(due) }
}

pub fn Amounts.overtype(edit self, due: Date, amount: Amount, scope: Scope) {
  claim @on(due) == amount
  claim every other: Date {
    if other < due { @on(other) == (old self).on(other) }
  }

  claim every other: Date {
    if other > due {
      @on(other) == if scope is :this_and_later { amount } else { (old self).on(other) }
    }
  }

  // Only an amount for all later becomes the regular one.
  claim every other: Date {
    is_covered = scope is :this_and_later and other >= due
    @regular_on(other) == if is_covered { amount } else { (old self).regular_on(other) }
  }

  @changes.push(Change { due, amount, scope })
}

// Forgets what was typed for dates up to `last`, unless it still gives an amount to a later date,
// or to one of `kept`.
pub fn Amounts.forget_through(edit self, last: Date, kept: [Slot]) {
  claim every due: Date {
    if due > last {
      @on(due) == (old self).on(due) and @regular_on(due) == (old self).regular_on(due)
    }
  }

  claim every slot in kept { @on(slot.due) == (old self).on(slot.due) }

  var needed = Set.of(kept.filter_map(slot => latest(@changes, slot.due)))
  if latest_regular(@changes, last) is some(regular) { needed.add(regular) }
  @changes.retain(change => change.due > last or needed.has(change))
}

// Hands the amounts on to a new rule. `remaining` is what's left of the old one, unless it has run
// out.
pub fn Amounts.carry_over(edit self, remaining: Schedule?, after: Schedule) {
  claim @initial == old @initial and is_carried(old @changes, @changes, remaining, after)
  claim if remaining is none { is_regular_from(old @changes, @changes, after.first) }

  var carried = List<Change>()
  for at, change in @changes {
    invariant is_carried(@changes[..at], carried, remaining, after)
    invariant if remaining is none { is_regular_from(@changes[..at], carried, after.first) }

    if change.carried(remaining, after) is some(same) { carried.push(same) }
  }

  @changes = carried
}

// This is what Row.reschedule claims, in a form that also holds of the first few changes.
spec fn is_carried(
  typed: [Change],
  carried: [Change],
  remaining: Schedule?,
  after: Schedule,
) -> Bool {
  keeps_earlier = every due: Date {
    if due < after.first and due < (remaining else after).first {
      latest(carried, due)?.amount == latest(typed, due)?.amount
    }
  }

  before = remaining else return keeps_earlier
  keeps_order = every index: Size {
    if before.due(index) is some(from) and after.due(index) is some(to) {
      latest(carried, to)?.amount == latest(typed, from)?.amount
    }
  }

  keeps_dates = every due: Date {
    if due >= after.first {
      latest(carried, due)?.amount
        == if before.is_due(due) and after.is_due(due) {
          latest(typed, due)?.amount
        } else {
          latest_regular(typed, max(due, before.first))?.amount
        }
    }
  }

  keeps_earlier and if before.repeat == after.repeat { keeps_order } else { keeps_dates }
}

spec fn is_regular_from(typed: [Change], carried: [Change], first: Date) -> Bool {
  every due: Date {
    if due >= first {
      latest(carried, due)?.amount == latest_regular(typed, due)?.amount
    }
  }
}

// Returns what this becomes under the rule `after`, or none if it's dropped.
pub fn Change.carried(self, remaining: Schedule?, after: Schedule) -> Change? {
  before = remaining else {
    return if @scope is :just_this and @due >= after.first { none } else { self }
  }

  if @due < before.first and @due < after.first { return self }
  if before.repeat == after.repeat {
    @redated(before, after)
  } else {
    @left_in_place(before, after)
  }
}

// When only a rule's date changes, returns a change that reaches the same occurrences of `after` as
// this does of `before`.
fn Change.redated(self, before: Schedule, after: Schedule) -> Change? {
  claim if result is some(same) { same.amount == @amount }
  claim every index: Size {
    if before.due(index) is some(from) and after.due(index) is some(to) {
      @covers(from) == (result is some(same) and same.covers(to))
    }
  }

  index = before.count_before(@due)
  proof schedule.is_in_order(before, index)
  proof schedule.is_in_order(after, index)
  if before.due(index) != @due {
    // It was typed under an earlier rule, and is between two occurrences. It goes to the nearest
    // day between the same two, so that no change passes another that had replaced it.
    if @scope is :just_this { return none }
    passed = after.count_before(@due)
    if passed == index { return self }
    if passed < index {
      proof schedule.is_in_order(after, index - 1)
      return Change { ..self, due: try after.due(index - 1)?.plus_days(1) }
    }
  }

  Change { ..self, due: try after.due(index) }
}

// An amount stays with its date, but the regular one reaches back to where the new rule starts.
fn Change.left_in_place(self, before: Schedule, after: Schedule) -> Change? {
  match @scope {
    :this_and_later if @due <= before.first => Change { ..self, due: min(@due, after.first) }
    :just_this if not (before.is_due(@due) and after.is_due(@due)) => none
    else => self
  }
}

// No new rule takes an amount for all later past another, so what was typed over stays covered.
pub proof fn carrying_keeps_order(
  first: Change,
  second: Change,
  remaining: Schedule?,
  after: Schedule,
) {
  require first.scope is :this_and_later, second.scope is :this_and_later, first.due <= second.due
  claim if second.carried(remaining, after) is some(later) {
    first.carried(remaining, after) is some(earlier) and earlier.due <= later.due
  }

  if remaining is some(before) and before.repeat == after.repeat {
    redating_keeps_order(first, second, before, after)
    redating_stays_in_range(second, before, after)
  }
}
