// The row that a form gives when it's saved.
part of row_form

pub fn RowForm.to_row(self) -> Row {
  Row.new(@read_name(), @kind, fields.read_amount(amount_label, @amount), @read_schedule())
}

pub fn RowForm.revise(self, take listed: Row, today: Date) -> Row {
  // Nothing that's typed moves a skip whose day has passed, or makes it owed.
  claim if succeeds {
    every slot: Slot {
      if (old listed).is_past_skip(slot, today) { result.is_past_skip(slot, today) }
    }
  }

  // Whatever is typed, the payments stay, and so does all up to the last that's settled.
  claim if succeeds { identical(result.paid, (old listed).paid) }
  claim if succeeds {
    every due: Date { result.payments(due) == (old listed).payments(due) }
  }

  claim if succeeds {
    every slot: Slot {
      if not (old listed).follows_settled(slot.due, today) {
        result.has(slot) == (old listed).has(slot)
          and result.amounts.on(slot.due) == (old listed).amounts.on(slot.due)
          and result.owed_on(slot.due, slot.date) == (old listed).owed_on(slot.due, slot.date)
      }
    }
  }

  // An amount that's typed replaces all to come, whichever rule they're from.
  claim if succeeds and not @amount.is_blank() {
    money.parse_amount(@amount) returns amount and every slot: Slot {
      if result.has(slot) and (old listed).follows_settled(slot.due, today) {
        result.amounts.on(slot.due) == amount
      }
    }
  }

  name = @read_name()
  proof row.past_skips_are_settled(listed, today)
  remaining = listed.remaining_schedule(today)

  // A one-off that has run out can be renamed without being given another date.
  if remaining is none and @due.is_blank() and @amount.is_blank() and @repeat is :once {
    listed.name = name
    return listed
  }

  // This comes first, since a new rule can move a skip that's still to come into the past.
  last_settled = listed.last_settled(today)
  typed = @read_schedule()
  if typed != remaining {
    listed.reschedule(typed, today) catch early {
      due = early.must_follow
      status = if due == last_settled { why_settled(listed, due) } else { "is still to come" }
      fail Mistake { label: due_label, message: "has to be after {due}, which {status}" }
    }
  }

  if not @amount.is_blank() {
    first = listed.first_after(last_settled) else panic("its rule goes on after what's settled")
    listed.overtype(first, fields.read_amount(amount_label, @amount), :this_and_later)
  }

  listed.name = name
  listed
}

fn why_settled(listed: Row, due: Date) -> Str {
  if listed.last_cleared == due { return "was cleared" }
  if listed.moves.get(due) is some(moved) {
    if not moved.is_any_paid() { return "was moved" }
    return if moved.unmarked.is_empty() { "is marked as paid" } else { "is partly paid" }
  }

  if listed.paid.has(due) { "is marked as paid" } else { "was skipped" }
}

// If the notices may be out of sight, they get a dialog to themselves before the row is saved.
pub fn RowForm.question(self, listed: Row, today: Date, room: Room) -> Question? {
  if @shown_notices.is_empty() or room.fits_lines(lines_for(@shown_notices.size)) { return none }
  revision = Revision { form: self, today, revised: @revise(listed, today) }
  Question { notices: @shown_notices, pending: :save_row(revision) }
}
