// The row that a form gives when it's saved.
part of row_form

pub fn RowForm.to_row(self) -> Row {
  Row.new(@read_name(), @kind, fields.read_amount(amount_label, @amount), @read_schedule())
}

pub fn RowForm.revise(self, listed: Row, today: Date) -> Row {
  // Nothing that's typed moves a skip whose day has passed, or makes it owed.
  claim if succeeds {
    every slot: Slot {
      if listed.is_past_skip(slot, today) { result.is_past_skip(slot, today) }
    }
  }

  // Whatever is typed, the payments stay, and so does all up to the last that's settled.
  claim if succeeds { identical(result.paid, listed.paid) }
  claim if succeeds {
    every due: Date { result.payments(due) == listed.payments(due) }
  }

  claim if succeeds {
    every slot: Slot {
      if not listed.follows_settled(slot.due, today) {
        result.has(slot) == listed.has(slot)
          and result.amounts.on(slot.due) == listed.amounts.on(slot.due)
          and result.owed_on(slot.due, slot.date) == listed.owed_on(slot.due, slot.date)
      }
    }
  }

  // An amount that's typed replaces all to come, whichever rule they're from.
  claim if succeeds and not @amount.is_blank() {
    money.parse_amount(@amount) returns amount and every slot: Slot {
      if result.has(slot) and listed.follows_settled(slot.due, today) {
        result.amounts.on(slot.due) == amount
      }
    }
  }

  _ = @read_name()  // A mistake in it is named before any other.
  proof row.past_skips_are_settled(listed, today)
  trial = @try_rule(listed, today) catch StartsTooEarly { must_follow: due } {
    is_settled = due == listed.last_settled(today)
    status = if is_settled { why_settled(listed, due) } else { "is still to come" }
    fail Mistake { label: due_label, message: "has to be after {due}, which {status}" }
  }

  @finish(listed, trial, today)
}

// The first step of revising a row is to give it the rule that was typed.
fn RowForm.try_rule(self, listed: Row, today: Date) -> Trial {
  // A one-off that has run out can be renamed without being given another date.
  is_only_renamed = @due.is_blank() and @amount.is_blank() and @repeat is :once
  if is_only_renamed and listed.remaining_schedule(today) is none {
    return Trial { revised: listed }
  }

  listed.try_rule(@read_schedule(), today)
}

// The second is to give it the name and the amount.
fn RowForm.finish(self, listed: Row, take trial: Trial, today: Date) -> Row {
  var revised = take trial.revised
  revised.name = @read_name()
  if not @amount.is_blank() {
    amount = fields.read_amount(amount_label, @amount)

    // This goes by the row as it was, since a new rule can move a skip into the past.
    last_settled = listed.last_settled(today)
    first = revised.first_after(last_settled) else panic("its rule goes on after what's settled")
    revised.overtype(first, amount, :this_and_later)
  }

  revised
}

fn why_settled(listed: Row, due: Date) -> Str {
  if listed.last_cleared == due { return "was cleared" }
  if listed.moves.get(due) is some(moved) {
    if not moved.is_any_paid() { return "was moved" }
    return if moved.unmarked.is_empty() { "is marked as paid" } else { "is partly paid" }
  }

  if listed.paid.has(due) { "is marked as paid" } else { "was skipped" }
}

// If the notices may be out of sight, they get a dialog to themselves before the row is saved.
pub fn RowForm.question(self, listed: Row, today: Date, room: Room) -> Question? {
  if @shown_notices.is_empty() or room.fits_lines(lines_for(@shown_notices.size)) { return none }
  revision = Revision { form: self, today, revised: @revise(listed, today) }
  Question { notices: @shown_notices, pending: :save_row(revision) }
}
