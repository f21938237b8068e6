// What the screen shows, and what each key does.
import time { Date }
import extra/term_ui as ui
import ./app { App }
import ./balance_form { BalanceForm }
import ./budget { Budget }
import ./dates
import ./dialogs { Dialog }
import ./grid
import ./money
import ./row_form { RowForm }
import ./summary

const weeks_per_page = 4

pub data Screen {
  app: App,
  scroll: grid.Scroll,
  dialog: Dialog? = none,
  // Why the last key did nothing.
  refusal: app.Refusal? = none,
  // Why the file can't be read or written just now.
  file_trouble: Text? = none,
}

pub fn Screen.new(budget: Budget, today: Date) -> Screen {
  Screen { app: App.new(budget, today), scroll: grid.Scroll { week: dates.week_of(today) } }
}

// Gives up the user's unsaved changes for a budget that someone else saved first, and says so.
pub fn Screen.overrule(edit self, theirs: Budget) {
  @app.reload(theirs)
  @open(:overruled)
}

// This runs again after every key or timer, so it changes the app only inside a handler.
pub fn show(edit screen: Screen) {
  ui.intercept_keys(_ => {
    screen.refusal = none
    false
  })

  ui.column(padding: (1, 0), () => {
    summary.account(screen.app.sheet)
    if screen.app.has_rows() { grid.show(screen.app, edit screen.scroll) } else { welcome() }
    summary.outlook(screen.app.sheet)
    ui.separator()
    summary.selection(screen.app, screen.refusal)
    if screen.file_trouble is some(trouble) { ui.text(trouble, style: ui.theme().error) }
    ui.key_help()
  })

  if edit screen.dialog is some(dialog) and dialog.show(edit screen.app) { screen.dialog = none }

  if screen.app.has_rows() {
    row_keys(edit screen) catch refusal { screen.refusal = refusal }
    movement_keys(edit screen.app)
  }

  budget_keys(edit screen)
  if ui.is_pressed(:char('q'), help: "quit") { ui.quit() }
}

fn welcome() {
  ui.separator()
  ui.column(height: :fill, padding: (2, 1), () => {
    ui.text("""
      Press b to enter what's in your account, and the cushion that you want to keep in it.
      Press i to add a payday, and a to add a bill.
      """)
  })
}

fn Screen.open(edit self, take content: dialogs.Content) { @dialog = Dialog { content } }

// With no key to start from, it starts from the amount that's there.
fn Screen.start_overtyping(edit self, first_key: Char?) {
  occurrence = @app.selected_to_overtype()
  name = @app.selected_row().name
  typed = if first_key is some(key) { "{key}" } else { money.format(occurrence.amount) }
  @open(:overtype(dialogs.Overtyping { name, occurrence, typed }))
}

fn row_keys(edit screen: Screen) {
  for key in "0123456789.$".chars {
    if ui.is_pressed(:char(key)) { screen.start_overtyping(key) }
  }

  if ui.is_pressed(:enter, help: "overtype") { screen.start_overtyping(none) }
  if ui.is_pressed(:char(' '), help: "paid") { screen.app.toggle_paid() }
  if ui.is_pressed(:char('e'), help: "edit row") {
    screen.open(:edit_row(RowForm.of(screen.app.selected_row())))
  }

  if ui.is_pressed(:char('x'), help: "delete row") { screen.open(:delete_row) }
  if ui.is_pressed(:char('d'), help: "days") { screen.open(:days) }
}

fn budget_keys(edit screen: Screen) {
  if ui.is_pressed(:char('a'), help: "add bill") { screen.open(:new_row(RowForm.new(:bill))) }
  if ui.is_pressed(:char('i'), help: "add income") { screen.open(:new_row(RowForm.new(:income))) }
  if ui.is_pressed(:char('b'), help: "balance") { screen.open(:balance(BalanceForm.new())) }
  if screen.app.can_undo() and ui.is_pressed(:char('u'), help: "undo") { screen.app.undo() }
}

fn movement_keys(edit state: App) {
  if ui.is_pressed(:up) { state.move_by(-1, 0) }
  if ui.is_pressed(:down) { state.move_by(1, 0) }
  if ui.is_pressed(:left) { state.move_by(0, -1) }
  if ui.is_pressed(:right) { state.move_by(0, 1) }
  if ui.is_pressed(:page_up) { state.move_by(0, -weeks_per_page) }
  if ui.is_pressed(:page_down) { state.move_by(0, weeks_per_page) }
  if ui.is_pressed(:home) { state.move_to(state.cursor.row, state.sheet.this_week()) }
  if ui.is_pressed(:end) { state.move_to(state.cursor.row, state.sheet.last_week()) }
  if ui.is_pressed(:tab) { state.select_next_in_cell() }
  if ui.is_pressed(:char('t'), help: "tightest") { state.go_to_tightest() }
  if state.sheet.overdue_count() > 0 and ui.is_pressed(:char('o'), help: "overdue") {
    state.go_to_overdue()
  }
}
