// How much a row's occurrences are for.
import json { Json }
import time { Date }
import ./money { Amount }
import ./schedule { Schedule }

pub type Scope = just_this | this_and_later

// One overtyping of a cell.
data Change { due: Date, amount: Amount, scope: Scope }

fn Change.covers(self, due: Date) -> Bool {
  match @scope {
    :just_this => due == @due
    :this_and_later => due >= @due
  }
}

// The changes are in the order in which they were made, and the latest one wins.
pub type Amounts { initial: Amount, changes: List<Change> = [] }

pub Amounts is Json

pub fn Amounts.new(initial: Amount) -> Amounts {
  claim every due: Date { result.on(due) == initial }

  Amounts { initial }
}

fn latest(changes: [Change], due: Date) -> Change? {
  changes.last_where(change => change.covers(due))
}

pub fn Amounts.on(self, due: Date) -> Amount { latest(@changes, due)?.amount else @initial }

fn latest_regular(changes: [Change], due: Date) -> Change? {
  changes.last_where(change => change.scope is :this_and_later and change.covers(due))
}

// Returns the amount as of this date, apart from any that was typed for just one occurrence.
pub spec fn Amounts.regular_on(self, due: Date) -> Amount {
  latest_regular(@changes, due)?.amount else @initial
}

// Returns whether this is the occurrence whose cell was typed in to give it its amount.
pub fn Amounts.is_overtyped(self, due: Date) -> Bool { latest(@changes, due)?.due == due }

pub fn Amounts.overtype(edit self, due: Date, amount: Amount, scope: Scope) {
  claim @on(due) == amount
  claim every other: Date {
    if other < due { @on(other) == (old self).on(other) }
  }

  claim every other: Date {
    if other > due {
      @on(other) == if scope is :this_and_later { amount } else { (old self).on(other) }
    }
  }

  @changes.push(Change { due, amount, scope })
}

// Hands the amounts of the rule `before` on to the rule that replaces it.
pub fn Amounts.carry_over(edit self, before: Schedule, after: Schedule) {
  claim @initial == old @initial and is_carried(old @changes, @changes, before, after)

  var carried = List<Change>()
  for at, change in @changes {
    invariant is_carried(@changes[..at], carried, before, after)

    if change.carried(before, after) is some(same) { carried.push(same) }
  }

  @changes = carried
}

spec fn is_carried(typed: [Change], carried: [Change], before: Schedule, after: Schedule) -> Bool {
  keeps_earlier = every due: Date {
    if due < before.first and due < after.first {
      latest(carried, due)?.amount == latest(typed, due)?.amount
    }
  }

  keeps_earlier
    and if before.repeat == after.repeat {
      every index: Size {
        if before.due(index) is some(from) and after.due(index) is some(to) {
          latest(carried, to)?.amount == latest(typed, from)?.amount
        }
      }
    } else {
      every due: Date {
        if after.first <= due < before.first {
          latest(carried, due)?.amount == latest_regular(typed, before.first)?.amount
        }
      }
    }
}

// Returns what this becomes under the rule `after`, or none if it's dropped.
fn Change.carried(self, before: Schedule, after: Schedule) -> Change? {
  if @due < before.first and @due < after.first { return self }
  if before.repeat == after.repeat { @moved(before, after) } else { @left_in_place(before, after) }
}

// Returns a change that reaches the same occurrences of `after` as this does of `before`.
fn Change.moved(self, before: Schedule, after: Schedule) -> Change? {
  claim if result is some(same) { same.amount == @amount }
  claim every index: Size {
    if before.due(index) is some(from) and after.due(index) is some(to) {
      @covers(from) == (result is some(same) and same.covers(to))
    }
  }

  index = before.count_before(@due)
  proof schedule.is_in_order(before, index)
  proof schedule.is_in_order(after, index)
  if before.due(index) != @due {
    // It's between two occurrences, since it was typed under an earlier rule.
    if @scope is :just_this { return none }
    if after.count_before(@due) == index { return self }
  }

  Change { ..self, due: try after.due(index) }
}

// An amount stays with its date, but the regular one reaches back to where the new rule starts.
fn Change.left_in_place(self, before: Schedule, after: Schedule) -> Change? {
  match @scope {
    :this_and_later if @due <= before.first => Change { ..self, due: min(@due, after.first) }
    :just_this if @due < before.first => none
    else => self
  }
}
