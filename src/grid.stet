// Draws the calendar: a column for each week, a line for each row, and each week's lowest balance.
import extra/term_ui as ui
import extra/tui { Frame, Style }
import ./app { App }
import ./dates { Week }
import ./money { Money }
import ./row { Kind, Occurrence }
import ./sheet { Sheet }

const name_width = 18
const heading_lines = 2
const footer_lines = 3
const muted = Style { dim: true }

// The first row and the first week that are in view.
pub data Scroll { row: Int = 0, week: Week }

// The rows and the weeks that are in view.
data Window { first_row: Int, row_count: Int, first_week: Week, week_count: Int, cell_width: Int }

// A figure, and the one character that follows it. The mark says whatever the color says.
data Cell { text: Text, mark: Str = " ", style: Style = Style {} }

pub fn show(state: App, edit scroll: Scroll) {
  ui.with_size((columns, lines) => {
    window = window_for(state, scroll, columns, lines)
    scroll = Scroll { row: window.first_row, week: window.first_week }
    ui.canvas((edit frame) => {
      draw_headings(edit frame, state, window)
      draw_rows(edit frame, state, window)
      draw_footer(edit frame, state.sheet, window)
    })
  })
}

fn window_for(state: App, previous: Scroll, columns: Size, lines: Size) -> Window {
  sheet = state.sheet
  cursor = state.cursor
  cell_width = cell_width_for(sheet)
  row_count = max(lines - heading_lines - footer_lines, 1)
  week_count = max((columns - name_width) / cell_width, 1)
  first_row = first_in_view(previous.row, row_count, cursor.row, 0, sheet.lines.size - 1)
  first_week =
    first_in_view(previous.week, week_count, cursor.week, sheet.first_week(), sheet.last_week())
  Window {
    first_row,
    row_count: min(row_count, sheet.lines.size),
    first_week,
    week_count: min(week_count, sheet.last_week() - first_week + 1),
    cell_width,
  }
}

// Scrolls as little as it takes to show the cursor, and leaves no room unused after `last`.
fn first_in_view(previous: Int, count: Int, cursor: Int, first: Int, last: Int) -> Int {
  previous.clamp(cursor - count + 1, cursor).clamp(first, max(last - count + 1, first))
}

// A figure is never cut short, so the columns fit the largest with a gap, a sign and a mark.
fn cell_width_for(sheet: Sheet) -> Int { money.format(max(sheet.largest_figure, 1000)).size + 3 }

fn draw_headings(edit frame: Frame, state: App, window: Window) {
  frame.put(0, 0, "Weeks of {dates.monday_of(window.first_week).year}", muted)
  draw_cells(edit frame, window, 0, week => Cell {
    text: dates.day_and_month(dates.monday_of(week)),
    style: Style {
      bold: true,
      color: if week == state.sheet.this_week() { :cyan } else { :usual },
      underline: week == state.cursor.week,
    },
  })

  draw_rule(edit frame, 1, "↑", window.first_row)
}

fn draw_rows(edit frame: Frame, state: App, window: Window) {
  sheet = state.sheet
  for index in window.first_row..window.first_row + window.row_count {
    line = heading_lines + index - window.first_row
    is_selected = index == state.cursor.row
    name = tui.truncate(sheet.budget.rows[index].name, name_width - 1)
    frame.put(0, line, name, Style { bold: is_selected })
    draw_cells(edit frame, window, line, week => {
      var cell = occurrence_cell(sheet, index, week)
      cell.style.reverse = is_selected and week == state.cursor.week
      cell
    })
  }
}

fn occurrence_cell(sheet: Sheet, index: Size, week: Week) -> Cell {
  found = sheet.cell(index, week)
  if found.is_empty() { return Cell { text: "·", style: muted } }

  listed = sheet.budget.rows[index]
  total = found.sum(one => one.amount)
  text = if found.all(one => one.is_skip()) { "skip" } else { amount_text(listed.kind, total) }
  if found.any(one => sheet.is_overdue(one)) {
    return Cell { text, mark: "!", style: Style { color: :red, bold: true } }
  }

  if found.all(one => one.is_paid) { return Cell { text, mark: "✓", style: muted } }
  style = Style { color: if listed.kind is :income { :green } else { :usual } }
  if found.size > 1 { return Cell { text, mark: "&", style } }
  if listed.is_moved(found[0]) { return Cell { text, mark: "→", style } }
  Cell { text, mark: if listed.amounts.is_overtyped(found[0].due) { "*" } else { " " }, style }
}

pub fn amount_text(kind: Kind, amount: Money) -> Text {
  match kind {
    :income => "+{money.format(amount)}"
    :bill => money.format(amount)
  }
}

fn draw_footer(edit frame: Frame, sheet: Sheet, window: Window) {
  top = max(frame.rows - footer_lines, heading_lines + 1)
  draw_rule(edit frame, top, "↓", sheet.lines.size - window.first_row - window.row_count)

  frame.put(0, top + 1, "Lowest balance", Style { bold: true })
  draw_cells(edit frame, window, top + 1, week => {
    lowest = sheet.forecast.lowest_in(week) else return Cell { text: "" }
    Cell {
      text: money.format(lowest.balance),
      mark: if lowest.balance < sheet.budget.cushion { "!" } else { " " },
      style: balance_style(lowest.balance, sheet.budget.cushion),
    }
  })

  tightest = sheet.forecast.tightest()
  frame.put(2, top + 2, "on", muted)
  draw_cells(edit frame, window, top + 2, week => {
    lowest = sheet.forecast.lowest_in(week) else return Cell { text: "" }
    text = "{dates.weekday_name(lowest.date)} {lowest.date.day}"
    if lowest == tightest { Cell { text, mark: "▼" } } else { Cell { text, style: muted } }
  })
}

pub fn balance_style(balance: Money, cushion: Money) -> Style {
  Style {
    bold: true,
    color: if balance < 0 { :red } else if balance < cushion { :yellow } else { :usual },
  }
}

// A line across the screen, which says how many rows are out of sight beyond it.
fn draw_rule(edit frame: Frame, line: Int, arrow: Str, hidden_rows: Int) {
  frame.put(0, line, "─".repeat(frame.columns), muted)
  if hidden_rows > 0 { frame.put(0, line, "{arrow} {hidden_rows} more ", muted) }
}

// A cell that would run off the screen is left out, since part of a figure would mislead.
fn draw_cells(edit frame: Frame, window: Window, line: Int, cell_for: fn(Week) -> Cell) {
  for column in 0..window.week_count {
    left = name_width + column * window.cell_width
    if left + window.cell_width > frame.columns { return }
    cell = cell_for(window.first_week + column)
    frame.put(left + 1, line, "{cell.text}{cell.mark}".pad_start(window.cell_width - 1), cell.style)
  }
}
