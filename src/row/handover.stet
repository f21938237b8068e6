// What becomes of a row's moves when its rule changes.
part of row

// A change of rule. `remaining` is what's left of the old one, unless it has run out.
pub type Handover { remaining: Schedule?, after: Schedule }

// What's due before both rules stays as it is.
fn Handover.leaves(self, due: Date) -> Bool {
  not (@remaining is some(before) and (due >= before.first or due >= @after.first))
}

// Returns which of the new rule's occurrences takes over from the one that's due on this date.
fn Handover.successor(self, due: Date) -> Slot? {
  claim if result is some(slot) { @after.gives(slot) and @after.first <= slot.due }

  before = try @remaining
  if before.repeat != @after.repeat { return @after.slot_due(due) }
  if before.is_due(due) { @after.slot(before.count_before(due)) } else { none }
}

// Returns an occurrence's parts under the new rule, or none if its moves are dropped.
fn Handover.carried(self, due: Date, moved: Parts, totals: Amounts) -> Parts? {
  claim if result is some(carried) {
    @successor(due) is some(slot)
      and carried.own_day == slot.date
      and carried.paid == moved.paid
      and carried.adds_up_to(totals.on(slot.due))
      and carried.keeps_moved(moved)
  }

  claim if @successor(due) is some(slot) and moved.adds_up_to(totals.on(slot.due)) {
    result is not none
  }

  slot = try @successor(due)
  var carried = copy moved
  carried.follow_rule(slot.date)

  // The total only changes for one that's ahead of Next due, which takes the regular amount.
  carried.set_total(totals.on(slot.due))
  if carried.keeps_moved(moved) { carried } else { none }
}

fn Handover.drops(self, due: Date, moved: Parts, totals: Amounts) -> Bool {
  not @leaves(due) and @carried(due, moved, totals) is none
}

// Returns whether the occurrence that has taken over from these parts owes what was moved, on its
// day.
spec fn Row.has_moved_money(self, handover: Handover, due: Date, moved: Parts) -> Bool {
  opaque

  new_due: Date? = if handover.leaves(due) { due } else { handover.successor(due)?.due }
  heir = new_due else return false
  every day: CalendarDate {
    day == moved.own_day or @cents_on(heir, day) >= moved.cents_on(day)
  }
}

// Returns what the row's moves are under a new rule, whose amounts are `totals`.
fn Row.moves_under(self, handover: Handover, totals: Amounts, today: Date) -> Map<Date, Parts> {
  proved require @is_remaining(handover.remaining, today)
    and @follows_settled(handover.after.first, today)
  claim every due: Date { paid_parts(result, due) == paid_parts(@moves, due) }
  claim every due: Date {
    if not @follows_settled(due, today) { identical(result.get(due), @moves.get(due)) }
  }

  claim every due, kept in result {
    slot = Slot { due, date: kept.own_day }
    not kept.is_back_in_place()
      and not @paid.has(due)
      and if due < handover.after.first {
        handover.leaves(due)
          and kept.adds_up_to(@amounts.on(due))
          and (@former.has(slot) or (@rule_gives(slot) and not @follows_settled(due, today)))
      } else {
        handover.after.gives(slot) and kept.adds_up_to(totals.on(due))
      }
  }

  claim every due, moved in @moves { is_handed_over(due, moved, result, handover, totals) }

  proof settled_comes_first(self, handover.after.first, today)
  prove every due, moved in @moves {
    handover.leaves(due)
      == (not @follows_settled(due, today)
        or (due < @schedule.first and due < handover.after.first))
  } by {
    leaves_what_is_kept(self, handover, Slot { due, date: moved.own_day }, today)
  }

  prove every due, moved in @moves {
    if due < @schedule.first { @former.has(Slot { due, date: moved.own_day }) }
  }

  carry_moves(@moves, handover, totals)
}

fn carry_moves(moves: Map<Date, Parts>, handover: Handover, totals: Amounts) -> Map<Date, Parts> {
  proved require every due, moved in moves {
    not moved.is_back_in_place()
      and if handover.leaves(due) { due < handover.after.first } else { moved.paid.is_empty() }
  }

  claim every due, kept in result { is_accounted_for(due, kept, moves, handover, totals) }
  claim every due, moved in moves { is_handed_over(due, moved, result, handover, totals) }

  var kept = Map<Date, Parts>()
  for due, moved in moves {
    invariant every new_due, one in kept { is_accounted_for(new_due, one, moves, handover, totals) }
    invariant every done, one in moves {
      _rest.has(done) or is_handed_over(done, one, kept, handover, totals)
    }

    invariant every next, _ in moves {
      if _rest.has(next) and not handover.leaves(next) and handover.successor(next) is some(slot) {
        not kept.has(slot.due)
      }
    }

    proof successors_differ(handover, due)
    if handover.leaves(due) {
      kept[due] = moved
    } else if handover.successor(due) is some(slot)
        and handover.carried(due, moved, totals) is some(carried) {
      store(edit kept, slot.due, carried)
    }
  }

  kept
}

// Returns whether these parts are as they were, or else are those of one of the new rule's
// occurrences.
spec fn is_accounted_for(
  due: Date,
  kept: Parts,
  moves: Map<Date, Parts>,
  handover: Handover,
  totals: Amounts,
) -> Bool {
  not kept.is_back_in_place()
    and if due < handover.after.first {
      handover.leaves(due) and identical(moves.get(due), kept)
    } else {
      handover.after.gives(Slot { due, date: kept.own_day })
        and kept.paid.is_empty()
        and kept.adds_up_to(totals.on(due))
    }
}

// Returns whether `kept` has what becomes of these parts.
spec fn is_handed_over(
  due: Date,
  moved: Parts,
  kept: Map<Date, Parts>,
  handover: Handover,
  totals: Amounts,
) -> Bool {
  if handover.leaves(due) { return identical(kept.get(due), moved) }
  if handover.successor(due) is some(slot)
      and handover.carried(due, moved, totals) is some(carried) {
    if carried.is_back_in_place() {
      not kept.has(slot.due)
    } else {
      identical(kept.get(slot.due), carried)
    }
  }
}

// Lists the due dates whose moves a trial of this row has dropped, in order.
pub fn Row.moves_dropped_in(self, trial: Trial) -> List<Date> {
  handover = trial.handover else return []
  @moves.keys().filter(due => handover.drops(due, @moves[due], trial.revised.amounts)).sorted()
}
