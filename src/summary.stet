// The lines around the calendar: the account above it, and the outlook and the cursor's cell below.
import extra/term_ui as ui
import extra/tui { Run, Style }
import ./app { App }
import ./dates
import ./grid
import ./money
import ./row { Occurrence, Row }
import ./sheet { Sheet }

const bold = Style { bold: true }
const warning = Style { bold: true, color: :red }

pub fn account(sheet: Sheet) {
  ui.row(gap: 2, () => {
    ui.label(dates.long(sheet.today), style: bold)
    overdue = sheet.overdue_count()
    if overdue > 0 { ui.label("{overdue} overdue", style: warning) }
    ui.spacer()
    ui.styled_text([
      Run { text: "Balance " },
      Run { text: money.format(sheet.budget.balance), style: bold },
      Run { text: "   Cushion " },
      Run { text: money.format(sheet.budget.cushion), style: bold },
    ])
  })
}

pub fn outlook(sheet: Sheet) {
  cushion = sheet.budget.cushion
  tightest = sheet.forecast.tightest()
  safe = sheet.forecast.safe_to_spend(cushion)
  var runs: List<Run> = [
    Run { text: "Safe to spend today ", style: bold },
    Run {
      text: money.format(safe),
      style: Style { bold: true, color: if safe > 0 { :green } else { :red } },
    },
    Run { text: "   ▼ Tightest day {dates.long(tightest.date)}, at " },
    Run {
      text: money.format(tightest.balance),
      style: grid.balance_style(tightest.balance, cushion),
    },
  ]
  if sheet.forecast.first_day_below(cushion) is some(first) {
    shortfall = money.format(cushion - tightest.balance)
    text = "\nYou go below your cushion on {dates.long(first)}, and at worst by {shortfall}."
    runs.push(Run { text, style: warning })
  }

  ui.styled_text(runs)
}

// Describes the row that the cursor is on, and the occurrence if there is one.
pub fn selection(state: App, refusal: app.Refusal?) {
  if state.has_rows() {
    ui.label("{state.selected_row().name}: {state.selected_row().schedule.description()}")
  }

  if refusal is some(reason) { return ui.label(reason.message, style: warning) }
  if not state.has_rows() { return }
  listed = state.selected_row()
  one = state.selected() else return ui.label(empty_cell(state))
  count = state.cell().size
  position = if count > 1 { " ({state.cursor.nth + 1} of {count}, Tab for the next)" } else { "" }
  total = listed.split_total(one.due)
  origin = if listed.is_moved(one) {
    ", due {dates.long(one.due)}"
  } else if one.date != one.due {
    ", moved from {dates.short(one.due)}"
  } else {
    ""
  }

  share = total.map(whole => ", part of {money.format(whole)}") else ""
  status = status_of(state.sheet, listed, one)
  line = "{money.format(one.amount)} on {dates.long(one.date)}{origin}{share}{status}{position}"

  // There's more to say of moved money, which can take a second line.
  if listed.moves.has(one.due) { ui.text(line) } else { ui.label(line) }
}

fn empty_cell(state: App) -> Text {
  next = state.sheet.lines[state.cursor.row].first_where(
    one => dates.week_of(one.date) > state.cursor.week
  ) else return "Nothing is due this week."
  "Nothing is due this week. The next is on {dates.long(next.date)}."
}

fn status_of(sheet: Sheet, listed: Row, one: Occurrence) -> Str {
  match listed.kind {
    :bill if one.is_paid => ": paid"
    :income if one.is_paid => ": received"
    :bill if sheet.is_overdue(one) => ": overdue, so it counts today"
    :income if sheet.is_overdue(one) => ": overdue, not counted until marked"
    else => ""
  }
}
