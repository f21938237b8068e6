// What the form says before it's saved: its line of days, and its notices.
part of row_form

// Says what would be lost if the form were saved as it is.
fn RowForm.notices(self, listed: Row, today: Date) -> List<Text> {
  // Whatever is typed, there's never less overdue without a notice.
  claim if @revise(listed, today) returns revised
      and revised.overdue(today).size < listed.overdue(today).size {
    not result.is_empty()
  }

  var notices = @amount_notices(listed, today)
  if @move_notice(listed, today) is some(notice) { notices.push(notice) }
  if @overdue_notice(listed, today) is some(notice) { notices.push(notice) }
  notices
}

// Names the typed amounts that would be lost. An amount in the form is meant to replace them all.
fn RowForm.amount_notices(self, listed: Row, today: Date) -> List<Text> {
  if not @amount.is_blank() { return [] }
  lost = listed.amounts_lost_by(@schedule() else return [], today)
  name_amounts(lost, "will be dropped", "won't apply to anything")
}

// An amount in the form doesn't replace a move, so this is given even if one is typed.
fn RowForm.move_notice(self, listed: Row, today: Date) -> Text? {
  dropped = listed.moves_dropped_by(try @schedule(), today)
  "The move of what's due {dates.long(try dropped.first())} will be dropped{first_of(dropped.size)}."
}

// There's a notice if fewer occurrences would be overdue. A form that would be refused has none.
fn RowForm.overdue_notice(self, listed: Row, today: Date) -> Text? {
  before = listed.overdue(today)
  if before.is_empty() { return none }
  after = (@revise(listed, today) catch _ { return none }).overdue(today)
  if after.size >= before.size { return none }
  "Overdue will go from {tally(before)} to {tally(after)}."
}

// "3 (300.00)"
fn tally(overdue: [Occurrence]) -> Text {
  "{overdue.size} ({money.format(overdue.sum(one => one.amount))})"
}

// Returns the row that saving would give, or none if the form can't be saved as it stands.
fn RowForm.saved(self, listed: read Row?, today: Date) -> Row? {
  (if listed is some(before) { @revise(before, today) } else { @to_row() }) catch _ { none }
}

// Lists the rule's days on which something would be overdue once it's saved. If the form can't be
// saved, that's all that have passed.
fn RowForm.overdue_days(self, typed: Schedule, listed: read Row?, today: Date) -> List<Date> {
  // A form that can be saved never calls a day overdue unless it will be.
  claim if listed is some(before) and @revise(before, today) returns revised {
    every day in result {
      any one in revised.overdue(today) { one.date == day }
    }
  }

  claim if listed is none and @to_row() returns added {
    every day in result {
      any one in added.overdue(today) { one.date == day }
    }
  }

  passed: List<Date> = typed.slots_through(today).map(slot => slot.date).filter(day => day < today)
  if passed.is_empty() { return passed }
  saved = @saved(listed, today) else return passed
  overdue: Set<Date> = Set.of(saved.overdue(today).map(one => one.date))
  passed.filter(day => overdue.has(day))
}

fn RowForm.preview(self, listed: read Row?, today: Date) {
  typed = @schedule() else return ui.label("")
  overdue = @overdue_days(typed, listed, today)
  if overdue.is_empty() {
    first = [0, 1, 2].filter_map(index => typed.slot(index)?.date)
    ui.text("Falls on {first.map(dates.long).join(", ")}", style: ui.theme().muted)
  } else {
    ui.text(
      "It will be overdue: {overdue.first_items(3).map(dates.long).join(", ")}",
      style: warning,
    )
  }
}
