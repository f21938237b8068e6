// The form in which a row is entered or changed. This file has its fields.
import time { Date }
import extra/term_ui as ui
import ./dates { CalendarDate }
import ./fields { Mistake }
import ./money
import ./notices { first_of, name_amounts, show_notices, warning }
import ./question { Question, Revision }
import ./room { Room }
import ./row { Kind, Occurrence, Row, StartsTooEarly, Trial }
import ./schedule { Repeat, Schedule, Slot, Weekend }

part row_form/preview, row_form/saving

const name_label = "Name"
const amount_label = "Amount"
const due_label = "Next due"

pub type RowForm {
  pub readonly kind: Kind,
  name: Text = "",
  amount: Text = "",
  amount_hint: Text = "",
  repeat: Repeat,
  due: Text = "",
  // This only matters when `due` is the last day of a short month.
  day: time.Day = 1,
  weekend: Weekend,
  // The notices that were last drawn below the fields.
  shown_notices: List<Text> = [],
}

// A new form has the usual choices for a payday or a bill.
pub fn RowForm.new(kind: Kind) -> RowForm {
  match kind {
    :income => RowForm { kind, repeat: :two_weekly, weekend: :friday_before }
    :bill => RowForm { kind, repeat: :monthly, weekend: :stay }
  }
}

// The form starts from the first occurrence after what's settled. The amount is left blank, so that
// changing something else doesn't wipe out what has been overtyped.
pub fn RowForm.of(listed: Row, today: Date) -> RowForm {
  current = listed.schedule
  var form = RowForm {
    kind: listed.kind,
    name: listed.name,
    repeat: current.repeat,
    day: current.day,
    weekend: current.weekend,
  }

  if listed.remaining_schedule(today) is some(remaining) {
    form.due = "{remaining.first}"
    form.amount_hint =
      "{money.format(listed.amounts.on(remaining.first))}, or type one for all to come"
  }

  form
}

fn RowForm.read_name(self) -> Text {
  if @name.is_blank() {
    fail Mistake { label: name_label, message: "can't be blank" }
  }

  @name.trim()
}

fn RowForm.read_schedule(self) -> Schedule { @schedule() else fail fields.not_a_date(due_label) }

fn RowForm.schedule(self) -> Schedule? {
  first = try CalendarDate.of(try Date.parse(@due.trim()))
  day = if @possible_days(first).has(@day) { @day } else { first.day }
  Schedule { first, day, repeat: @repeat, weekend: @weekend }
}

// A bill that's next due on February 28 may really be due on any day from the 28th to the 31st.
fn RowForm.possible_days(self, first: Date) -> List<time.Day> {
  is_month_end = @repeat.months > 0 and first == first.year_month().last_day()
  var days = List<time.Day>()
  for day in first.day..=if is_month_end { 31 } else { first.day } { days.push(day) }
  days
}

// Draws the fields, and returns true when Enter is pressed. `listed` is none for a new row.
pub fn RowForm.show(edit self, listed: read Row?, today: Date) -> Bool {
  var is_entered = fields.text(name_label, edit @name)
  if fields.text(amount_label, edit @amount, placeholder: @amount_hint) { is_entered = true }
  @repeat = fields.choice("Repeats", Repeat.all, @repeat, repeat => repeat.title)
  if fields.text(due_label, edit @due, placeholder: "as in {today}") { is_entered = true }
  if @schedule() is some(typed) and @possible_days(typed.first).size > 1 {
    chosen = fields.choice("Day of month", @possible_days(typed.first), typed.day, dates.ordinal)
    if chosen != typed.day { @day = chosen }
  }

  @weekend = fields.choice("On weekends", Weekend.all, @weekend, weekend => weekend.title)
  ui.label("")
  preview = if listed is some(before) { @preview(before, today) } else { @preview_new(today) }
  @show_days(preview.overdue_days)
  show_notices(preview.notices)
  @shown_notices = preview.notices
  is_entered or ui.is_pressed(:enter)
}

// Returns how many lines the form can take, at its usual width, down to the end of its notices. It
// allows for three notices even if it has fewer. With the border that's 17 lines, or 19 for all
// four.
fn lines_for(notice_count: Size) -> Size {
  (field_lines, blank_lines, day_lines, lines_per_notice) = (6, 1, 2, 2)
  field_lines + blank_lines + day_lines + max(notice_count, 3) * lines_per_notice
}
