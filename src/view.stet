// What the screen shows, and what each key does.
import time { Date }
import extra/term_ui as ui
import extra/tui { Style }
import ./app { App }
import ./budget { Budget }
import ./dates
import ./grid

const weeks_per_page = 4

pub data Screen { app: App, scroll: grid.Scroll }

pub fn Screen.new(budget: Budget, today: Date) -> Screen {
  Screen { app: App.new(budget, today), scroll: grid.Scroll { week: dates.week_of(today) } }
}

// This runs again after every key or timer, so it changes the app only inside a handler.
pub fn show(edit screen: Screen) {
  ui.column(padding: (1, 0), () => {
    title(screen.app)
    grid.show(screen.app, edit screen.scroll)
    ui.key_help()
  })

  movement_keys(edit screen.app)
  if ui.is_pressed(:char('q'), help: "quit") { ui.quit() }
}

fn title(state: App) {
  ui.label(dates.long(state.sheet.today), style: Style { bold: true })
}

fn movement_keys(edit state: App) {
  if ui.is_pressed(:up) { state.move_by(-1, 0) }
  if ui.is_pressed(:down) { state.move_by(1, 0) }
  if ui.is_pressed(:left) { state.move_by(0, -1) }
  if ui.is_pressed(:right) { state.move_by(0, 1) }
  if ui.is_pressed(:page_up) { state.move_by(0, -weeks_per_page) }
  if ui.is_pressed(:page_down) { state.move_by(0, weeks_per_page) }
  if ui.is_pressed(:home) { state.move_to(state.cursor.row, state.sheet.this_week()) }
  if ui.is_pressed(:end) { state.move_to(state.cursor.row, state.sheet.last_week()) }
  if ui.is_pressed(:tab) { state.select_next_in_cell() }
}
