// Changing a row's rule. handover.stet has what becomes of its moves.
part of row

pub data StartsTooEarly { must_follow: Date }

// A new rule has to start after `last_settled`, or it would charge again for what's settled. If
// only the date moves, it also can't pass an occurrence of an earlier rule that's no longer
// settled, since that would reorder the amounts to come.
fn Row.check_start(self, schedule: Schedule, last_settled: Date?) {
  in_the_way = if schedule.repeat == @schedule.repeat {
    @former.last_where(slot => is_after(slot.due, last_settled))?.due else last_settled
  } else {
    last_settled
  }

  if in_the_way is some(must_follow) and schedule.first <= must_follow {
    fail StartsTooEarly { must_follow }
  }
}

// Replaces the rule after what's settled. Unpaid occurrences before that are still owed, so they're
// kept.
pub fn Row.reschedule(edit self, schedule: Schedule, today: Date) {
  spec is_same_repeat = schedule.repeat == (old @schedule).repeat
  claim fails
    == (not (old self).follows_settled(schedule.first, today)
      or (is_same_repeat and any slot in old @former { schedule.first <= slot.due }))
  claim if fails { identical(self, old self) } else { @schedule == schedule }

  // Up to the last that's settled, the row has just the occurrences that it had, paid or not.
  claim every slot: Slot {
    if not (old self).follows_settled(slot.due, today) { @has(slot) == (old self).has(slot) }
  }

  // After it, the row has the new rule's, and those of still earlier rules that are ahead of them.
  claim if succeeds {
    every slot: Slot {
      if (old self).follows_settled(slot.due, today) {
        @has(slot)
          == (schedule.gives(slot) or ((old @former).has(slot) and slot.due < schedule.first))
      }
    }
  }

  // When only the date moves, the first to come keeps its amount, and the second, and so on.
  claim if succeeds
      and (old self).remaining_schedule(today) is some(before)
      and before.repeat == schedule.repeat {
    every index: Size {
      if before.due(index) is some(from) and schedule.due(index) is some(to) {
        @amounts.on(to) == (old @amounts).on(from)
      }
    }
  }

  // What's left of earlier rules stays ahead of them.
  claim if succeeds and is_same_repeat {
    every slot in old @former { @former.has(slot) and slot.due < schedule.first }
  }

  // With a new repeat, whatever comes before the old Next due has the regular amount as of then.
  claim if succeeds
      and not is_same_repeat
      and (old self).remaining_schedule(today) is some(before) {
    every due: Date {
      if schedule.first <= due < before.first {
        @amounts.on(due) == (old @amounts).regular_on(before.first)
      }
    }
  }

  // From then on amounts stay with their dates, and a one-time amount needs both rules to be due.
  claim if succeeds
      and not is_same_repeat
      and (old self).remaining_schedule(today) is some(before) {
    every due: Date {
      if schedule.first <= due and before.first <= due {
        @amounts.on(due)
          == if before.is_due(due) and schedule.is_due(due) {
            (old @amounts).on(due)
          } else {
            (old @amounts).regular_on(due)
          }
      }
    }
  }

  // A row that had run out starts again at its regular amount.
  claim if succeeds and (old self).remaining_schedule(today) is none {
    every due: Date {
      if schedule.first <= due { @amounts.on(due) == (old @amounts).regular_on(due) }
    }
  }

  // No amount changes up to the last that's settled, and nor does any part.
  claim every due: Date {
    if not (old self).follows_settled(due, today) { @amounts.on(due) == (old @amounts).on(due) }
  }

  claim every due: Date {
    if not (old self).follows_settled(due, today) {
      identical(@moves.get(due), (old @moves).get(due))
    }
  }

  // Moved money is still on its day, unless its move is dropped, which moves_dropped_in reports.
  claim if succeeds {
    handover = Handover { remaining: (old self).remaining_schedule(today), after: schedule }
    every due, moved in old @moves {
      handover.drops(due, moved, @amounts) or @has_moved_money(handover, due, moved)
    }
  }

  @check_start(schedule, @last_settled(today))
  (kept, remaining) = @split_schedule(today)
  proof settled_comes_first(self, schedule.first, today)
  var totals = copy @amounts
  totals.carry_over(remaining, schedule)
  @moves = @moves_under(Handover { remaining, after: schedule }, totals, today)
  @amounts = totals
  proof neighbors_in_order(@former)
  @former.retain(slot => slot.due < schedule.first)
  @former.append(kept)
  @schedule = schedule
  proof moved_money_stays(old self, self, Handover { remaining, after: schedule })
}

// What a rule would make of a row. There's no handover if the row keeps the rule that it has.
pub data Trial { revised: Row, handover: Handover? = none }

pub fn Row.try_rule(self, schedule: Schedule, today: Date) -> Trial {
  claim if succeeds and result.handover is some(handover) {
    @is_remaining(handover.remaining, today) and handover.after == schedule
  }

  // On a row with a long past each step is slow, so a refusal comes before the others.
  last_settled = @last_settled(today)
  @check_start(schedule, last_settled)
  remaining = if last_settled is some(last) { @schedule.split_after(last).1 } else { @schedule }
  if schedule == remaining { return Trial { revised: self } }
  var revised = copy self
  revised.reschedule(schedule, today)
  Trial { revised, handover: Handover { remaining, after: schedule } }
}
