// The boxes that open over the calendar.
import extra/term_ui as ui
import ./app { App }
import ./balance_form { BalanceForm }
import ./dates
import ./days
import ./fields { Mistake }
import ./move_form { MoveForm }
import ./overtype_form { OvertypeForm }
import ./question { Question }
import ./room { Room, usual_width }
import ./row_form { RowForm }
import ./sheet { Clearable, Sheet }

pub type Content =
  | new_row(RowForm)
  | edit_row(RowForm)
  | delete_row
  | clear(Clearable)
  | overtype(OvertypeForm)
  | question(Question)
  | move(MoveForm)
  | balance(BalanceForm)
  | days
  | overruled

pub data Dialog { content: Content, mistake: Mistake? = none }

// Draws the dialog, and returns true when it should close.
pub fn Dialog.show(edit self, edit state: App, room: Room) -> Bool {
  if not @content.keep_up_with(state.sheet) { return true }

  var is_done = false
  (title, width) = (@content.title(room), @content.width())
  ui.dialog("dialog", title, :fixed(width), () => ui.column(padding: (1, 0), () => {
    if @content.show(state, room) {
      is_done = @accept(edit state, room) catch mistake {
        ui.focus(mistake.label)
        @mistake = mistake
        false
      }
    }

    if @content is :days { days.week_keys(edit state) }
    fields.footer(@mistake, @content.help())
    if ui.is_pressed(:escape) { is_done = true }
  }))

  is_done
}

// Makes the change and returns true, unless the dialog has to become a question first.
fn Dialog.accept(edit self, edit state: App, room: Room) -> Bool {
  if @content.to_ask_first(state, room) is some(asked) {
    self = Dialog { content: :question(asked) }
    return false
  }

  @content.apply(edit state)
  true
}

// The day can change while a dialog is open. Returns false if that leaves it nothing to ask.
fn Content.keep_up_with(edit self, sheet: Sheet) -> Bool {
  match self {
    // In another week there's something else to clear, so it has to ask about that.
    :clear(past) if past.monday != sheet.today.monday() =>
      self = :clear(sheet.clearable() else return false)
    // A skip can pass or a bill become overdue, so what the form gave no longer stands.
    :question(asked) if asked.pending is :save_row(revision) and revision.today != sheet.today =>
      self = :edit_row(revision.form)
    else => {}
  }

  true
}

fn Content.width(self) -> Size {
  if self is :question(asked) { asked.width() } else { usual_width }
}

fn Content.title(self, room: Room) -> Text {
  match self {
    :new_row(form) => "New {form.kind}"
    :edit_row(form) => "Edit {form.kind}"
    :question(asked) => asked.title(room)
    :delete_row => "Delete this row?"
    :clear(past) => "Clear the past before {dates.long(past.monday)}?"
    :overtype(form) => "{form.name} on {dates.long(form.occurrence.date)}"
    :move(form) => "Move {form.name} from {dates.long(form.occurrence.date)}"
    :balance(_) => "What's in the account now"
    :days => "Day by day"
    :overruled => "Your change wasn't saved"
  }
}

fn Content.help(self) -> Str {
  match self {
    :new_row(_) | :edit_row(_) | :balance(_) =>
      "Enter save   Tab next field   ←→ choose   Esc cancel"
    :question(asked) => asked.help()
    :delete_row => "y delete   Esc keep"
    :clear(_) => "y clear   Esc keep"
    :overtype(form) if form.is_part => "Enter just this part   Esc cancel"
    :overtype(_) => "Enter just this one   l this and all later   Esc cancel"
    :move(_) => "Enter move   Tab next field   Esc cancel"
    :days => "←→ another week   Esc close"
    :overruled => "Esc close"
  }
}

// Draws it, and returns true when the user accepts it.
fn Content.show(edit self, state: App, room: Room) -> Bool {
  sheet = state.sheet
  match edit self {
    :new_row(form) => form.show(none, sheet.today)
    :edit_row(form) => form.show(state.selected_row(), sheet.today)
    :delete_row => confirm(
      "{state.selected_row().name} will go, with its record of what was paid. The balance stays as it is."
    )
    :clear(past) => confirm("Payments: {past.payments}   Skips: {past.skips}   Rows: {past.rows}")
    :overtype(form) => form.show()
    :question(asked) => asked.show(room)
    :move(form) => form.show(sheet, state.cursor.row)
    :balance(form) => form.show(sheet.budget, sheet.today)
    :days => {
      days.show(sheet, state.cursor.week)
      ui.is_pressed(:char('d'))
    }
    :overruled => {
      ui.text(
        "The file was changed somewhere else first. That version is shown now, so please make your change again."
      )
      false
    }
  }
}

fn confirm(text: Str) -> Bool {
  ui.text(text)
  ui.is_pressed(:char('y'))
}

// Returns what has to be asked before its change is made, if anything.
fn Content.to_ask_first(self, state: App, room: Room) -> Question? {
  match self {
    :edit_row(form) => form.question(state.selected_row(), state.sheet.today, room)
    :overtype(form) => form.question(state.selected_row())
    else => none
  }
}

// Makes its change, or fails with the mistake in its form.
fn Content.apply(self, edit state: App) {
  today = state.sheet.today
  match self {
    :new_row(form) => state.add_row(form.to_row())
    :edit_row(form) => state.replace_row(form.revise(state.selected_row(), today))
    :delete_row => state.delete_row()
    :clear(_) => state.clear_past()
    :overtype(form) => form.apply(edit state)
    :question(asked) => asked.apply(edit state)
    :move(form) => state.move_money(form.occurrence, form.read_day(today), form.read_amount())
    :balance(form) => state.replace_budget(form.revise(state.sheet.budget, today))
    :days | :overruled => {}
  }
}
