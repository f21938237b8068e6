// The boxes that open over the calendar.
import time { Date }
import extra/term_ui as ui
import extra/tui
import ./amounts { Scope }
import ./app { App }
import ./balance_form { BalanceForm }
import ./dates
import ./days
import ./fields { Mistake }
import ./money { Amount }
import ./move_form { MoveForm }
import ./notices { name_amounts, show_notices }
import ./row { Occurrence, Row }
import ./row_form { RowForm }
import ./sheet { Clearable }

const usual_width = 66

// This has room for each amount that would be replaced on a line of its own.
const replacing_width = 76

// The size of the screen. A dialog that's too tall for it scrolls.
pub data Room { columns: Size, lines: Size }

pub type Content =
  | new_row(RowForm)
  | edit_row(RowForm)
  | confirm(Revision)
  | delete_row
  | clear(Clearable)
  | overtype(Overtyping)
  | replace(Replacing)
  | move(MoveForm)
  | balance(BalanceForm)
  | days
  | overruled

pub data Overtyping { name: Text, occurrence: Occurrence, is_part: Bool, typed: Text }

// An amount for all later that waits for `y`, and what it would replace.
pub data Replacing { due: Date, amount: Amount, notices: List<Text> }

// A row that's ready to be saved, and what that would lose, as a form gave them on one day.
pub data Revision { form: RowForm, today: Date, revised: Row, notices: List<Text> }

pub data Dialog { content: Content, mistake: Mistake? = none }

// Draws the dialog, and returns true when it should close.
pub fn Dialog.show(edit self, edit state: App, room: Room) -> Bool {
  // In another week there's something else to clear, so it has to ask about that.
  if @content is :clear(past) and past.monday != state.sheet.today.monday() {
    @content = :clear(state.sheet.clearable() else return true)
  }

  var is_done = false
  ui.dialog("dialog", @title(room), :fixed(@width()), () => ui.column(padding: (1, 0), () => {
    is_done = @show_content(edit state, room) catch mistake {
      ui.focus(mistake.label)
      @mistake = mistake
      false
    }

    fields.footer(@mistake, @help())
    if ui.is_pressed(:escape) { is_done = true }
  }))

  is_done
}

fn Dialog.width(self) -> Size {
  if @content is :replace(_) { replacing_width } else { usual_width }
}

fn Dialog.title(self, room: Room) -> Text {
  if not @is_in_sight(room) { return "Enlarge the screen, or press Esc" }
  match @content {
    :new_row(form) => "New {form.kind}"
    :edit_row(form) => "Edit {form.kind}"
    :confirm(_) => "Save it anyway?"
    :replace(_) => "Change all later?"
    :delete_row => "Delete this row?"
    :clear(past) => "Clear the past before {dates.long(past.monday)}?"
    :overtype(cell) => "{cell.name} on {dates.long(cell.occurrence.date)}"
    :move(form) => "Move {form.name} from {dates.long(form.occurrence.date)}"
    :balance(_) => "What's in the account now"
    :days => "Day by day"
    :overruled => "Your change wasn't saved"
  }
}

fn Dialog.help(self) -> Str {
  match @content {
    :new_row(_) | :edit_row(_) | :balance(_) =>
      "Enter save   Tab next field   ←→ choose   Esc cancel"
    :confirm(_) => "y save   Esc cancel"
    :replace(_) => "y replace   Esc cancel"
    :delete_row => "y delete   Esc keep"
    :clear(_) => "y clear   Esc keep"
    :overtype(cell) if cell.is_part => "Enter just this part   Esc cancel"
    :overtype(_) => "Enter just this one   l this and all later   Esc cancel"
    :move(_) => "Enter move   Tab next field   Esc cancel"
    :days => "←→ another week   Esc close"
    :overruled => "Esc close"
  }
}

// Returns true when the user has accepted it, and the change has been made.
fn Dialog.show_content(edit self, edit state: App, room: Room) -> Bool {
  today = state.sheet.today

  // At midnight a skip can pass or a bill become overdue, so what the form gave no longer stands.
  if @content is :confirm(revision) and revision.today != today {
    @content = :edit_row(revision.form)
  }

  is_in_sight = @is_in_sight(room)
  match edit @content {
    :new_row(form) => {
      if not form.show(none, today) { return false }
      state.add_row(form.to_row())
    }
    :edit_row(form) => {
      is_entered = form.show(state.selected_row(), today)
      notices = form.notices(state.selected_row(), today)
      show_notices(notices)
      if not is_entered { return false }
      revised = form.revise(state.selected_row(), today)

      // If the notices may be out of sight, they get a dialog to themselves.
      if not notices.is_empty()
          and (room.columns < usual_width or room.lines < lines_for(notices)) {
        self = Dialog { content: :confirm(Revision { form, today, revised, notices }) }
        return false
      }

      state.replace_row(revised)
    }
    :confirm(revision) => {
      show_notices(revision.notices)
      if not (ui.is_pressed(:char('y')) and is_in_sight) { return false }
      state.replace_row(revision.revised)
    }
    :delete_row => {
      ui.text(
        "{state.selected_row().name} will go, with its record of what was paid. The balance stays as it is."
      )
      if not ui.is_pressed(:char('y')) { return false }
      state.delete_row()
    }
    :clear(past) => {
      ui.text("Payments: {past.payments}   Skips: {past.skips}   Rows: {past.rows}")
      if not ui.is_pressed(:char('y')) { return false }
      state.clear_past()
    }
    :overtype(cell) => {
      scope = cell.show() else return false
      asked = cell.apply(edit state, scope) else return true
      self = Dialog { content: :replace(asked) }
      return false
    }
    :replace(asked) => {
      show_notices(asked.notices)
      if not (ui.is_pressed(:char('y')) and is_in_sight) { return false }
      state.overtype(asked.due, asked.amount, :this_and_later)
    }
    :move(form) => {
      if not form.show(state.sheet, state.cursor.row) { return false }
      state.move_money(form.occurrence, form.read_day(today), form.read_amount())
    }
    :balance(form) => {
      if not form.show(state.sheet.budget, today) { return false }
      state.replace_budget(form.revise(state.sheet.budget, today))
    }
    :days => {
      days.show(state.sheet, state.cursor.week)
      if ui.is_pressed(:left) { state.move_by(0, -1) }
      if ui.is_pressed(:right) { state.move_by(0, 1) }
      return ui.is_pressed(:char('d'))
    }
    :overruled => {
      ui.text(
        "The file was changed somewhere else first. That version is shown now, so please make your change again."
      )
      return false
    }
  }

  true
}

// A row's form shows all its notices within this many lines, if it has its full width.
fn lines_for(notices: [Text]) -> Int {
  if notices.size <= 3 { 17 } else { 19 }
}

// Returns false if it asks about notices, and some of it is out of sight.
fn Dialog.is_in_sight(self, room: Room) -> Bool {
  notices = match @content {
    :confirm(revision) => revision.notices
    :replace(asked) => asked.notices
    else => return true
  }

  // The border, its padding and ours take three columns on each side, and a line at each end.
  columns = min(room.columns, @width()) - 6
  text = "{notices.join("\n")}\n\n{@help()}"
  columns > 0 and tui.wrap([tui.Run { text }], columns).size + 2 <= room.lines
}

// Returns what the amount is for, once the user has said.
fn Overtyping.show(edit self) -> Scope? {
  var scope: Scope? = none
  if fields.text("Amount", edit @typed) { scope = :just_this }
  action = if @is_part { "drop this part" } else { "skip it" }
  ui.label(
    "It's {money.format(@occurrence.amount)} now. Type 0 to {action}.",
    style: ui.theme().muted,
  )
  ui.intercept_keys(event => {
    if event is not :key(:char('l' | 'L'), :plain) { return false }
    scope = :this_and_later
    true
  })

  scope
}

// Makes the change, or else returns what has to be asked first.
fn Overtyping.apply(self, edit state: App, scope: Scope) -> Replacing? {
  amount = fields.read_amount("Amount", @typed)
  due = @occurrence.due
  if scope is :this_and_later {
    if @is_part {
      fail Mistake { label: "Amount", message: "of a part can't be for all later" }
    }

    replaced = state.selected_row().amounts_replaced_by(due, amount)
    if not replaced.is_empty() {
      notices = name_amounts(replaced, "will be replaced", "will be replaced")
      return Replacing { due, amount, notices }
    }
  }

  if @is_part {
    state.overtype_part(@occurrence, amount) catch _ {
      fail Mistake { label: "Amount", message: "has to leave the parts under a billion in all" }
    }
  } else {
    state.overtype(due, amount, scope)
  }

  none
}
