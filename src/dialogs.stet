// The boxes that open over the calendar.
import extra/term_ui as ui
import ./app { App }
import ./balance_form { BalanceForm }
import ./dates
import ./days
import ./fields { Mistake }
import ./move_form { MoveForm }
import ./notices { show_notices }
import ./overtype_form { OvertypeForm }
import ./question { Question, Revision }
import ./room { Room, usual_width }
import ./row_form { RowForm }
import ./sheet { Clearable }

pub type Content =
  | new_row(RowForm)
  | edit_row(RowForm)
  | delete_row
  | clear(Clearable)
  | overtype(OvertypeForm)
  | question(Question)
  | move(MoveForm)
  | balance(BalanceForm)
  | days
  | overruled

pub data Dialog { content: Content, mistake: Mistake? = none }

// Draws the dialog, and returns true when it should close.
pub fn Dialog.show(edit self, edit state: App, room: Room) -> Bool {
  // In another week there's something else to clear, so it has to ask about that.
  if @content is :clear(past) and past.monday != state.sheet.today.monday() {
    @content = :clear(state.sheet.clearable() else return true)
  }

  var is_done = false
  ui.dialog("dialog", @title(room), :fixed(@width()), () => ui.column(padding: (1, 0), () => {
    is_done = @show_content(edit state, room) catch mistake {
      ui.focus(mistake.label)
      @mistake = mistake
      false
    }

    fields.footer(@mistake, @help())
    if ui.is_pressed(:escape) { is_done = true }
  }))

  is_done
}

fn Dialog.width(self) -> Size {
  if @content is :question(asked) { asked.width() } else { usual_width }
}

fn Dialog.title(self, room: Room) -> Text {
  match @content {
    :new_row(form) => "New {form.kind}"
    :edit_row(form) => "Edit {form.kind}"
    :question(asked) => asked.title(room)
    :delete_row => "Delete this row?"
    :clear(past) => "Clear the past before {dates.long(past.monday)}?"
    :overtype(form) => "{form.name} on {dates.long(form.occurrence.date)}"
    :move(form) => "Move {form.name} from {dates.long(form.occurrence.date)}"
    :balance(_) => "What's in the account now"
    :days => "Day by day"
    :overruled => "Your change wasn't saved"
  }
}

fn Dialog.help(self) -> Str {
  match @content {
    :new_row(_) | :edit_row(_) | :balance(_) =>
      "Enter save   Tab next field   ←→ choose   Esc cancel"
    :question(asked) => asked.help()
    :delete_row => "y delete   Esc keep"
    :clear(_) => "y clear   Esc keep"
    :overtype(form) if form.is_part => "Enter just this part   Esc cancel"
    :overtype(_) => "Enter just this one   l this and all later   Esc cancel"
    :move(_) => "Enter move   Tab next field   Esc cancel"
    :days => "←→ another week   Esc close"
    :overruled => "Esc close"
  }
}

// Returns true when the user has accepted it, and the change has been made.
fn Dialog.show_content(edit self, edit state: App, room: Room) -> Bool {
  today = state.sheet.today

  // At midnight a skip can pass or a bill become overdue, so what the form gave no longer stands.
  if @content is :question(asked)
      and asked.pending is :save_row(revision)
      and revision.today != today {
    @content = :edit_row(revision.form)
  }

  match edit @content {
    :new_row(form) => {
      if not form.show(none, today) { return false }
      state.add_row(form.to_row())
    }
    :edit_row(form) => {
      is_entered = form.show(state.selected_row(), today)
      notices = form.notices(state.selected_row(), today)
      show_notices(notices)
      if not is_entered { return false }
      revised = form.revise(state.selected_row(), today)

      // If the notices may be out of sight, they get a dialog to themselves.
      if not notices.is_empty() and not room.fits_lines(row_form.lines_for(notices.size)) {
        pending = question.Pending.save_row(Revision { form, today, revised })
        self = Dialog { content: :question(Question { notices, pending }) }
        return false
      }

      state.replace_row(revised)
    }
    :question(asked) => {
      if not asked.show(room) { return false }
      asked.apply(edit state)
    }
    :delete_row => {
      ui.text(
        "{state.selected_row().name} will go, with its record of what was paid. The balance stays as it is."
      )
      if not ui.is_pressed(:char('y')) { return false }
      state.delete_row()
    }
    :clear(past) => {
      ui.text("Payments: {past.payments}   Skips: {past.skips}   Rows: {past.rows}")
      if not ui.is_pressed(:char('y')) { return false }
      state.clear_past()
    }
    :overtype(form) => {
      if not form.show() { return false }
      if form.question(state.selected_row()) is some(asked) {
        self = Dialog { content: :question(asked) }
        return false
      }

      form.apply(edit state)
    }
    :move(form) => {
      if not form.show(state.sheet, state.cursor.row) { return false }
      state.move_money(form.occurrence, form.read_day(today), form.read_amount())
    }
    :balance(form) => {
      if not form.show(state.sheet.budget, today) { return false }
      state.replace_budget(form.revise(state.sheet.budget, today))
    }
    :days => {
      days.show(state.sheet, state.cursor.week)
      if ui.is_pressed(:left) { state.move_by(0, -1) }
      if ui.is_pressed(:right) { state.move_by(0, 1) }
      return ui.is_pressed(:char('d'))
    }
    :overruled => {
      ui.text(
        "The file was changed somewhere else first. That version is shown now, so please make your change again."
      )
      return false
    }
  }

  true
}
