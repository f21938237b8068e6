// One week, a day at a time, to show how it gets to its lowest balance.
import time { Date }
import extra/term_ui as ui
import extra/tui { Style }
import ./app { App }
import ./dates { Week }
import ./grid
import ./money
import ./row { Occurrence, Row }
import ./sheet { Sheet }

pub fn show(sheet: Sheet, week: Week) {
  for date in dates.monday_of(week).through(dates.sunday_of(week)) {
    ui.row(gap: 2, () => {
      ui.label(dates.short(date), style: Style { bold: date == sheet.today }, width: :fixed(10))
      ui.text(happenings(sheet, date).join(", "), width: :fill)
      if sheet.forecast.balance_on(date) is some(balance) {
        ui.label(money.format(balance), style: grid.balance_style(balance, sheet.budget.cushion))
      }
    })
  }
}

// The week that's shown is the cursor's.
pub fn week_keys(edit state: App) {
  if ui.is_pressed(:left) { state.move_by(0, -1) }
  if ui.is_pressed(:right) { state.move_by(0, 1) }
}

fn happenings(sheet: Sheet, date: Date) -> List<Text> {
  var found = List<Text>()
  for index, listed in sheet.budget.rows {
    for one in sheet.cell(index, dates.week_of(date)) {
      if one.date != date or one.is_skip() { continue }
      mark = mark_of(sheet, listed, one)
      found.push("{listed.name} {grid.amount_text(listed.kind, one.amount)}{mark}")
    }

    if date == sheet.today and listed.kind is :bill {
      owed = sheet.lines[index].filter(one => sheet.is_overdue(one)).sum(one => one.amount)
      if owed > 0 { found.push("overdue {listed.name} {money.format(owed)}") }
    }
  }

  found
}

fn mark_of(sheet: Sheet, listed: Row, one: Occurrence) -> Str {
  if one.is_paid { return "✓" }
  if sheet.is_overdue(one) { return "!" }
  if listed.is_moved(one) { "→" } else { "" }
}
