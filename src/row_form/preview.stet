// What the form says before it's saved: its line of days, and its notices.
part of row_form

data Preview {
  // These are the rule's days on which something would be overdue once it's saved. If the form
  // can't be saved, they're all that have passed.
  overdue_days: List<Date>,
  // These say what would be lost.
  notices: List<Text> = [],
}

fn RowForm.preview_new(self, today: Date) -> Preview {
  // A form that can be saved never calls a day overdue unless it will be.
  claim if @to_row() returns added {
    every day in result.overdue_days {
      any one in added.overdue(today) { one.date == day }
    }
  }

  passed = @days_passed(today)
  if passed.is_empty() { return Preview { overdue_days: [] } }
  added = @to_row() catch _ { return Preview { overdue_days: passed } }
  Preview { overdue_days: days_with(added.overdue(today), passed) }
}

// This takes the two steps of `revise`, since what the rule loses is named even while the name or
// the amount has a mistake. Each is slow on a row with a long past, so it's only taken if it could
// show something.
fn RowForm.preview(self, listed: Row, today: Date) -> Preview {
  // A form that can be saved never calls a day overdue unless it will be.
  claim if @revise(listed, today) returns revised {
    every day in result.overdue_days {
      any one in revised.overdue(today) { one.date == day }
    }
  }

  // Whatever is typed, there's never less overdue without a notice.
  claim if @revise(listed, today) returns revised
      and revised.overdue(today).size < listed.overdue(today).size {
    not result.notices.is_empty()
  }

  (before, passed) = (listed.overdue(today), @days_passed(today))
  reaches_past = not @name.is_blank() and not (before.is_empty() and passed.is_empty())
  can_lose = @schedule() is not none and (@amount.is_blank() or not listed.moves.is_empty())
  var preview = Preview { overdue_days: passed }
  if not reaches_past and not can_lose { return preview }

  trial = @try_rule(listed, today) catch _ { return preview }
  preview.notices = @loss_notices(listed, trial)
  if not reaches_past { return preview }

  after = (@finish(listed, trial, today) catch _ { return preview }).overdue(today)
  preview.overdue_days = days_with(after, passed)
  if after.size < before.size {
    preview.notices.push("Overdue will go from {tally(before)} to {tally(after)}.")
  }

  preview
}

// Lists the days before today that the rule gives.
fn RowForm.days_passed(self, today: Date) -> List<Date> {
  typed = @schedule() else return []
  typed.slots_through(today).map(slot => slot.date).filter(day => day < today)
}

// Lists those of the days on which there's one of these occurrences.
fn days_with(occurrences: [Occurrence], days: [Date]) -> List<Date> {
  claim every day in result {
    any one in occurrences { one.date == day }
  }

  if days.is_empty() { return [] }
  taken: Set<Date> = Set.of(occurrences.map(one => one.date))
  days.filter(day => taken.has(day))
}

// An amount in the form is meant to replace all the typed amounts, but it doesn't replace a move.
fn RowForm.loss_notices(self, listed: Row, trial: Trial) -> List<Text> {
  lost = if @amount.is_blank() { listed.amounts_lost_in(trial) } else { [] }
  var lines = name_amounts(lost, "will be dropped", "won't apply to anything")
  dropped = listed.moves_dropped_in(trial)
  if dropped.first() is some(due) {
    lines.push("The move of what's due {dates.long(due)} will be dropped{first_of(dropped.size)}.")
  }

  lines
}

// "3 (300.00)"
fn tally(overdue: [Occurrence]) -> Text {
  "{overdue.size} ({money.format(overdue.sum(one => one.amount))})"
}

fn RowForm.show_days(self, overdue: [Date]) {
  typed = @schedule() else return ui.label("")
  if overdue.is_empty() {
    first = [0, 1, 2].filter_map(index => typed.slot(index)?.date)
    ui.text("Falls on {first.map(dates.long).join(", ")}", style: ui.theme().muted)
  } else {
    ui.text(
      "It will be overdue: {overdue.first_items(3).map(dates.long).join(", ")}",
      style: warning,
    )
  }
}
