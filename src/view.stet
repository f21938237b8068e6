// What the screen shows, and what each key does.
import time { Date }
import extra/term_ui as ui
import extra/tui { Run, Style }
import ./app { App }
import ./balance_form { BalanceForm }
import ./budget { Budget }
import ./dates
import ./dialogs { Dialog }
import ./grid
import ./move_form { MoveForm }
import ./overtype_form { OvertypeForm }
import ./room { Room }
import ./row_form { RowForm }
import ./summary

const weeks_per_page = 4

pub data Screen {
  app: App,
  scroll: grid.Scroll,
  dialog: Dialog? = none,
  // Why the last key did nothing.
  refusal: app.Refusal? = none,
  // Why the file can't be read or written just now.
  file_trouble: Text? = none,
}

pub fn Screen.new(take budget: Budget, today: Date) -> Screen {
  Screen { app: App.new(budget, today), scroll: grid.Scroll { week: dates.week_of(today) } }
}

// Gives up the user's unsaved changes for a budget that someone else saved first, and says so.
pub fn Screen.overrule(edit self, take theirs: Budget) {
  @app.reload(theirs)
  @open(:overruled)
}

// This runs again after every key or timer, so it changes the app only inside a handler.
pub fn show(edit screen: Screen) {
  ui.intercept_keys(_ => {
    screen.refusal = none
    false
  })

  ui.with_size((columns, lines) => {
    calendar(edit screen)
    room = Room { columns, lines }
    if edit screen.dialog is some(dialog) and dialog.show(edit screen.app, room) {
      screen.dialog = none
    }
  })

  if screen.app.has_rows() {
    row_keys(edit screen) catch refusal { screen.refusal = refusal }
    movement_keys(edit screen.app)
  }

  budget_keys(edit screen)
  if ui.is_pressed(:char('q')) { ui.quit() }
}

fn calendar(edit screen: Screen) {
  ui.column(padding: (1, 0), () => {
    // This comes first, since a short screen loses its last lines.
    if screen.file_trouble is some(trouble) { ui.text(trouble, style: ui.theme().error) }
    summary.account(screen.app.sheet)
    if screen.app.has_rows() { grid.show(screen.app, edit screen.scroll) } else { welcome() }
    summary.outlook(screen.app.sheet)
    ui.separator()
    summary.selection(screen.app, screen.refusal)
    help(screen.app)
  })
}

// Lists the keys that would do something now, in two lines that fit 80 columns.
fn help(state: App) {
  var moving = List<(Str, Str)>()
  var changing: List<(Str, Str)> = [("a", "add bill"), ("i", "add income"), ("b", "balance")]
  if state.has_rows() {
    moving = [
      ("←↑↓→", "move"),
      ("0-9", "overtype"),
      ("Space", "paid"),
      ("m", "move it"),
      ("d", "days"),
      ("t", "tightest"),
    ]
    changing.extend([("e", "edit"), ("x", "delete"), ("c", "clear")])
  }

  if state.sheet.oldest_overdue() is not none { moving.push(("o", "overdue")) }
  if state.can_undo() { changing.push(("u", "undo")) }
  changing.push(("q", "quit"))
  help_line(moving)
  help_line(changing)
}

fn help_line(keys: [(Str, Str)]) {
  var runs = List<Run>()
  for (key, action) in keys {
    runs.push(Run { text: key, style: Style { bold: true } })
    runs.push(Run { text: " {action}  ", style: ui.theme().muted })
  }

  ui.styled_text(runs)
}

fn welcome() {
  ui.separator()
  ui.column(height: :fill, padding: (2, 1), () => {
    ui.text("""
      Press b to enter your balance, and the cushion that you want to keep.
      Press i to add a payday, and a to add a bill.
      """)
  })
}

fn Screen.open(edit self, take content: dialogs.Content) { @dialog = Dialog { content } }

fn Screen.start_overtyping(edit self, first_key: Char?) {
  occurrence = @app.selected_to_overtype()
  @open(:overtype(OvertypeForm.new(@app.selected_row(), occurrence, first_key)))
}

fn Screen.start_clearing(edit self) {
  match @app.sheet.clearable() {
    some(past) => @open(:clear(past))
    none => @refusal = :nothing_to_clear
  }
}

fn row_keys(edit screen: Screen) {
  for key in "0123456789.$".chars {
    if ui.is_pressed(:char(key)) { screen.start_overtyping(key) }
  }

  if ui.is_pressed(:enter) { screen.start_overtyping(none) }
  if ui.is_pressed(:char(' ')) { screen.app.toggle_paid() }
  if ui.is_pressed(:char('m')) {
    occurrence = screen.app.selected_to_move()
    screen.open(:move(MoveForm.new(screen.app.selected_row(), occurrence, screen.app.sheet.today)))
  }

  if ui.is_pressed(:char('e')) {
    screen.open(:edit_row(RowForm.of(screen.app.selected_row(), screen.app.sheet.today)))
  }

  if ui.is_pressed(:char('x')) { screen.open(:delete_row) }
  if ui.is_pressed(:char('d')) { screen.open(:days) }
}

fn budget_keys(edit screen: Screen) {
  if ui.is_pressed(:char('a')) { screen.open(:new_row(RowForm.new(:bill))) }
  if ui.is_pressed(:char('i')) { screen.open(:new_row(RowForm.new(:income))) }
  if ui.is_pressed(:char('b')) { screen.open(:balance(BalanceForm.new())) }
  if ui.is_pressed(:char('c')) { screen.start_clearing() }
  if ui.is_pressed(:char('u')) { screen.app.undo() }
}

fn movement_keys(edit state: App) {
  if ui.is_pressed(:up) { state.move_by(-1, 0) }
  if ui.is_pressed(:down) { state.move_by(1, 0) }
  if ui.is_pressed(:left) { state.move_by(0, -1) }
  if ui.is_pressed(:right) { state.move_by(0, 1) }
  if ui.is_pressed(:page_up) { state.move_by(0, -weeks_per_page) }
  if ui.is_pressed(:page_down) { state.move_by(0, weeks_per_page) }
  if ui.is_pressed(:home) { state.move_to(state.cursor.row, state.sheet.this_week()) }
  if ui.is_pressed(:end) { state.move_to(state.cursor.row, state.sheet.last_week()) }
  if ui.is_pressed(:tab) { state.select_next_in_cell() }
  if ui.is_pressed(:char('t')) { state.go_to_tightest() }
  if ui.is_pressed(:char('o')) { state.go_to_overdue() }
}
