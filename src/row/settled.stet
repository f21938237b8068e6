// What's settled in a row, and so is out of the reach of its form.
part of row

// Payments and past skips are settled, even once they're cleared, and so are some moves. The row's
// form only reaches what's due after them all.
pub spec fn Row.follows_settled(self, due: Date, today: Date) -> Bool {
  opaque

  is_after(due, @last_cleared)
    and (every paid, _ in @paid { paid < due })
    and (every moved_due, moved in @moves { moved_due < due or not moved.is_settled(today) })
    and every slot: Slot {
      if @is_past_skip(slot, today) { slot.due < due }
    }
}

// Returns when the last occurrence that's settled was due.
pub fn Row.last_settled(self, today: Date) -> Date? {
  claim every due: Date { is_after(due, result) == @follows_settled(due, today) }

  var dues = @paid.keys()
  dues.append(@past_skips(today).map(one => one.due))
  dues.append(@moves.keys().filter(due => @moves[due].is_settled(today)))
  if @last_cleared is some(cleared) { dues.push(cleared) }
  dues.max()
}

fn Row.past_skips(self, today: Date) -> List<Occurrence> {
  claim every one in result { @is_past_skip(Slot { due: one.due, date: one.date }, today) }
  claim every slot: Slot {
    if @is_past_skip(slot, today) {
      result.has(Occurrence { due: slot.due, date: slot.date, amount: 0, is_paid: false })
    }
  }

  @unpaid(today).filter(one => one.is_past_skip(today))
}

// Returns whether `rest` has just those of the rule's occurrences that follow what's settled.
pub spec fn Row.is_remaining(self, rest: Schedule?, today: Date) -> Bool {
  is_alike = if rest is some(rule) {
    rule.repeat == @schedule.repeat and rule.weekend == @schedule.weekend
  }

  is_alike and every slot: Slot {
    (rest is some(rule) and rule.gives(slot))
      == (@schedule.gives(slot) and @follows_settled(slot.due, today))
  }
}

// Splits the rule after what's settled. A new rule can only replace the second part.
fn Row.split_schedule(self, today: Date) -> (List<Slot>, Schedule?) {
  claim schedule.is_by_due(result.0)
  claim every slot in result.0 {
    @rule_gives(slot) and @schedule.first <= slot.due and not @follows_settled(slot.due, today)
  }

  claim every slot: Slot {
    if @rule_gives(slot) and not @follows_settled(slot.due, today) { result.0.has(slot) }
  }

  claim @is_remaining(result.1, today)

  @split_rule_after(@last_settled(today) else return ([], @schedule))
}

// This is Schedule.split_after, without what's been cleared.
fn Row.split_rule_after(self, date: Date) -> (List<Slot>, Schedule?) {
  claim schedule.is_by_due(result.0)
  claim every slot in result.0 { @rule_gives(slot) and @schedule.first <= slot.due <= date }
  claim every slot: Slot {
    if @rule_gives(slot) and slot.due <= date { result.0.has(slot) }
  }

  (passed, rest) = @schedule.split_after(date)
  (passed.filter(slot => is_after(slot.due, @last_cleared)), rest)
}

// Returns the rule as it goes on after what's settled, or none if it has run out.
pub fn Row.remaining_schedule(self, today: Date) -> Schedule? {
  claim @is_remaining(result, today)

  @split_schedule(today).1
}
