// The form in which a row is entered or changed.
import time { Date }
import extra/term_ui as ui
import ./dates { CalendarDate }
import ./fields { Mistake }
import ./money
import ./notices { first_of, name_amounts, show_notices, warning }
import ./question { Question, Revision }
import ./room { Room }
import ./row { Kind, Occurrence, Row }
import ./schedule { Repeat, Schedule, Slot, Weekend }

const name_label = "Name"
const amount_label = "Amount"
const due_label = "Next due"

pub type RowForm {
  pub readonly kind: Kind,
  name: Text = "",
  amount: Text = "",
  amount_hint: Text = "",
  repeat: Repeat,
  due: Text = "",
  // This only matters when `due` is the last day of a short month.
  day: time.Day = 1,
  weekend: Weekend,
  // The notices that were last drawn below the fields.
  shown_notices: List<Text> = [],
}

// A new form has the usual choices for a payday or a bill.
pub fn RowForm.new(kind: Kind) -> RowForm {
  match kind {
    :income => RowForm { kind, repeat: :two_weekly, weekend: :friday_before }
    :bill => RowForm { kind, repeat: :monthly, weekend: :stay }
  }
}

// The form starts from the first occurrence after what's settled. The amount is left blank, so that
// changing something else doesn't wipe out what has been overtyped.
pub fn RowForm.of(listed: Row, today: Date) -> RowForm {
  current = listed.schedule
  var form = RowForm {
    kind: listed.kind,
    name: listed.name,
    repeat: current.repeat,
    day: current.day,
    weekend: current.weekend,
  }

  if listed.remaining_schedule(today) is some(remaining) {
    form.due = "{remaining.first}"
    form.amount_hint =
      "{money.format(listed.amounts.on(remaining.first))}, or type one for all to come"
  }

  form
}

pub fn RowForm.to_row(self) -> Row {
  Row.new(@read_name(), @kind, fields.read_amount(amount_label, @amount), @read_schedule())
}

pub fn RowForm.revise(self, take listed: Row, today: Date) -> Row {
  // Nothing that's typed moves a skip whose day has passed, or makes it owed.
  claim if succeeds {
    every slot: Slot {
      if (old listed).is_past_skip(slot, today) { result.is_past_skip(slot, today) }
    }
  }

  // Whatever is typed, the payments stay, and so does all up to the last that's settled.
  claim if succeeds { identical(result.paid, (old listed).paid) }
  claim if succeeds {
    every due: Date { result.payments(due) == (old listed).payments(due) }
  }

  claim if succeeds {
    every slot: Slot {
      if not (old listed).follows_settled(slot.due, today) {
        result.has(slot) == (old listed).has(slot)
          and result.amounts.on(slot.due) == (old listed).amounts.on(slot.due)
          and result.owed_on(slot.due, slot.date) == (old listed).owed_on(slot.due, slot.date)
      }
    }
  }

  // An amount that's typed replaces all to come, whichever rule they're from.
  claim if succeeds and not @amount.is_blank() {
    money.parse_amount(@amount) returns amount and every slot: Slot {
      if result.has(slot) and (old listed).follows_settled(slot.due, today) {
        result.amounts.on(slot.due) == amount
      }
    }
  }

  name = @read_name()
  proof row.past_skips_are_settled(listed, today)
  remaining = listed.remaining_schedule(today)

  // A one-off that has run out can be renamed without being given another date.
  if remaining is none and @due.is_blank() and @amount.is_blank() and @repeat is :once {
    listed.name = name
    return listed
  }

  // This comes first, since a new rule can move a skip that's still to come into the past.
  last_settled = listed.last_settled(today)
  typed = @read_schedule()
  if typed != remaining {
    listed.reschedule(typed, today) catch early {
      due = early.must_follow
      status = if due == last_settled { why_settled(listed, due) } else { "is still to come" }
      fail Mistake { label: due_label, message: "has to be after {due}, which {status}" }
    }
  }

  if not @amount.is_blank() {
    first = listed.first_after(last_settled) else panic("its rule goes on after what's settled")
    listed.overtype(first, fields.read_amount(amount_label, @amount), :this_and_later)
  }

  listed.name = name
  listed
}

fn why_settled(listed: Row, due: Date) -> Str {
  if listed.last_cleared == due { return "was cleared" }
  if listed.moves.get(due) is some(moved) {
    if not moved.is_any_paid() { return "was moved" }
    return if moved.unmarked.is_empty() { "is marked as paid" } else { "is partly paid" }
  }

  if listed.paid.has(due) { "is marked as paid" } else { "was skipped" }
}

fn RowForm.read_name(self) -> Text {
  if @name.is_blank() {
    fail Mistake { label: name_label, message: "can't be blank" }
  }

  @name.trim()
}

fn RowForm.read_schedule(self) -> Schedule { @schedule() else fail fields.not_a_date(due_label) }

fn RowForm.schedule(self) -> Schedule? {
  first = try CalendarDate.of(try Date.parse(@due.trim()))
  day = if @possible_days(first).has(@day) { @day } else { first.day }
  Schedule { first, day, repeat: @repeat, weekend: @weekend }
}

// A bill that's next due on February 28 may really be due on any day from the 28th to the 31st.
fn RowForm.possible_days(self, first: Date) -> List<time.Day> {
  is_month_end = @repeat.months > 0 and first == first.year_month().last_day()
  var days = List<time.Day>()
  for day in first.day..=if is_month_end { 31 } else { first.day } { days.push(day) }
  days
}

// Draws the fields, and returns true when Enter is pressed. `listed` is none for a new row.
pub fn RowForm.show(edit self, listed: read Row?, today: Date) -> Bool {
  var is_entered = fields.text(name_label, edit @name)
  if fields.text(amount_label, edit @amount, placeholder: @amount_hint) { is_entered = true }
  @repeat = fields.choice("Repeats", Repeat.all, @repeat, repeat => repeat.title)
  if fields.text(due_label, edit @due, placeholder: "as in {today}") { is_entered = true }
  if @schedule() is some(typed) and @possible_days(typed.first).size > 1 {
    chosen = fields.choice("Day of month", @possible_days(typed.first), typed.day, dates.ordinal)
    if chosen != typed.day { @day = chosen }
  }

  @weekend = fields.choice("On weekends", Weekend.all, @weekend, weekend => weekend.title)
  ui.label("")
  @preview(listed, today)
  if listed is some(before) { @shown_notices = @notices(before, today) }
  show_notices(@shown_notices)
  is_entered or ui.is_pressed(:enter)
}

// If the notices may be out of sight, they get a dialog to themselves before the row is saved.
pub fn RowForm.question(self, listed: Row, today: Date, room: Room) -> Question? {
  if @shown_notices.is_empty() or room.fits_lines(lines_for(@shown_notices.size)) { return none }
  revision = Revision { form: self, today, revised: @revise(listed, today) }
  Question { notices: @shown_notices, pending: :save_row(revision) }
}

// Returns how many lines the form can take, at its usual width, down to the end of its notices. It
// allows for three notices even if it has fewer. With the border that's 17 lines, or 19 for all
// four.
fn lines_for(notice_count: Size) -> Size {
  (field_lines, blank_lines, day_lines, lines_per_notice) = (6, 1, 2, 2)
  field_lines + blank_lines + day_lines + max(notice_count, 3) * lines_per_notice
}

// Says what would be lost if the form were saved as it is.
fn RowForm.notices(self, listed: Row, today: Date) -> List<Text> {
  // Whatever is typed, there's never less overdue without a notice.
  claim if @revise(listed, today) returns revised
      and revised.overdue(today).size < listed.overdue(today).size {
    not result.is_empty()
  }

  var notices = @amount_notices(listed, today)
  if @move_notice(listed, today) is some(notice) { notices.push(notice) }
  if @overdue_notice(listed, today) is some(notice) { notices.push(notice) }
  notices
}

// Names the typed amounts that would be lost. An amount in the form is meant to replace them all.
fn RowForm.amount_notices(self, listed: Row, today: Date) -> List<Text> {
  if not @amount.is_blank() { return [] }
  lost = listed.amounts_lost_by(@schedule() else return [], today)
  name_amounts(lost, "will be dropped", "won't apply to anything")
}

// An amount in the form doesn't replace a move, so this is given even if one is typed.
fn RowForm.move_notice(self, listed: Row, today: Date) -> Text? {
  dropped = listed.moves_dropped_by(try @schedule(), today)
  "The move of what's due {dates.long(try dropped.first())} will be dropped{first_of(dropped.size)}."
}

// There's a notice if fewer occurrences would be overdue. A form that would be refused has none.
fn RowForm.overdue_notice(self, listed: Row, today: Date) -> Text? {
  before = listed.overdue(today)
  if before.is_empty() { return none }
  after = (@revise(listed, today) catch _ { return none }).overdue(today)
  if after.size >= before.size { return none }
  "Overdue will go from {tally(before)} to {tally(after)}."
}

// "3 (300.00)"
fn tally(overdue: [Occurrence]) -> Text {
  "{overdue.size} ({money.format(overdue.sum(one => one.amount))})"
}

// Returns the row that saving would give, or none if the form can't be saved as it stands.
fn RowForm.saved(self, listed: read Row?, today: Date) -> Row? {
  (if listed is some(before) { @revise(before, today) } else { @to_row() }) catch _ { none }
}

// Lists the rule's days on which something would be overdue once it's saved. If the form can't be
// saved, that's all that have passed.
fn RowForm.overdue_days(self, typed: Schedule, listed: read Row?, today: Date) -> List<Date> {
  // A form that can be saved never calls a day overdue unless it will be.
  claim if listed is some(before) and @revise(before, today) returns revised {
    every day in result {
      any one in revised.overdue(today) { one.date == day }
    }
  }

  claim if listed is none and @to_row() returns added {
    every day in result {
      any one in added.overdue(today) { one.date == day }
    }
  }

  passed: List<Date> = typed.slots_through(today).map(slot => slot.date).filter(day => day < today)
  if passed.is_empty() { return passed }
  saved = @saved(listed, today) else return passed
  overdue: Set<Date> = Set.of(saved.overdue(today).map(one => one.date))
  passed.filter(day => overdue.has(day))
}

fn RowForm.preview(self, listed: read Row?, today: Date) {
  typed = @schedule() else return ui.label("")
  overdue = @overdue_days(typed, listed, today)
  if overdue.is_empty() {
    first = [0, 1, 2].filter_map(index => typed.slot(index)?.date)
    ui.text("Falls on {first.map(dates.long).join(", ")}", style: ui.theme().muted)
  } else {
    ui.text(
      "It will be overdue: {overdue.first_items(3).map(dates.long).join(", ")}",
      style: warning,
    )
  }
}
