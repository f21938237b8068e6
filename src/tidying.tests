// Clearing the past by the keys, on Wednesday, January 6, 2027.
import json
import extra/term_ui as ui
import ./budget { Budget }
import ./dates
import ./helpers { day, rule }
import ./row { Row }
import ./view { Screen }

const up = "\x1b[A"
const down = "\x1b[B"
const left = "\x1b[D"
const right = "\x1b[C"
const home = "\x1b[H"
const escape = "\x1b"
const erase = "\x15"

const today = day("2027-01-06")

type Desk { screen: Screen, session: ui.Session }

// All that's due by today is paid.
fn paid_up(rows: [Row]) -> Budget {
  var budget = Budget { balance: 2400, cushion: 500, rows }
  budget.mark_included(today)
  budget
}

fn household() -> Budget {
  var food = Row.new("Food", :bill, 100, rule("2026-12-21", :weekly))
  food.overtype(day("2026-12-28"), 0, :just_this)
  paid_up([
    Row.new("Pay", :income, 2000, rule("2026-11-20", :monthly)),
    Row.new("Repair", :bill, 300, rule("2026-12-02", :once)),
    Row.new("Rent", :bill, 1200, rule("2026-11-15", :monthly)),
    food,
  ])
}

fn Desk.new(budget: Budget = household()) -> Desk {
  Desk { screen: Screen.new(budget, today), session: ui.Session.new((80, 24)) }
}

fn Desk.draw(edit self) -> Text {
  @session
    .render((edit provider) => with ui.View = edit provider { view.show(edit @screen) })
    .text()
}

// Types the keys, and returns the text on the screen with each run of spaces made into one.
fn Desk.press(edit self, keys: Str) -> Text {
  @session.send_keys(keys, uses_alt: false)
  @draw().lines().map(line => line.words().list().join(" ")).join("\n")
}

// Types the keys in this row's cell for this date.
fn Desk.press_on(edit self, name: Str, date: Str, keys: Str) -> Text {
  line = @names().find(name) else panic("there's no such row")
  weeks = dates.week_of(day(date)) - @screen.app.sheet.this_week()
  across = (if weeks < 0 { left } else { right }).repeat(weeks.abs())
  @press(up.repeat(@names().size) + down.repeat(line) + home + across + keys)
}

fn Desk.budget(self) -> Budget { @screen.app.sheet.budget }

fn Desk.names(self) -> List<Text> { @budget().rows.map(listed => listed.name) }

// "Rent 4 Jan"
fn Desk.cursor(self) -> Text {
  monday = dates.monday_of(@screen.app.cursor.week)
  "{@screen.app.selected_row().name} {dates.day_and_month(monday)}"
}

test "c asks first, with the counts, and Esc leaves everything as it was" {
  var desk = Desk()
  before = desk.press(left.repeat(20))
  expect before.contains("Weeks of 2026 9 Nov ") and before.contains(" c clear ")
  expect desk.press("c").contains("Clear the past before Mon 4 Jan 2027?")
  expect desk.draw().contains("Payments: 6   Skips: 1   Rows: 1")
  expect desk.press(escape) == before
  expect desk.budget() == household() and desk.screen.app.revision == 0
}

test "after y the calendar starts with this week, and is the same after a restart" {
  var desk = Desk()
  shown = desk.press("cy" + left.repeat(20))
  expect shown.contains("Weeks of 2027 4 Jan ") and shown.contains("\nFood 100.00✓ 100.00 ")
  expect shown.contains("Wed 6 Jan 2027 Balance 2,400.00 Cushion 500.00")
  expect desk.names() == ["Pay", "Rent", "Food"]

  desk = Desk(json.decode_saved<Budget>(json.encode(desk.budget())))
  expect desk.press(left) == shown.replace(" u undo", "")
}

test "a second c has nothing to clear, and one u brings everything back" {
  var desk = Desk()
  shown = desk.press("cyc")
  expect shown.contains("\nThere's nothing to clear.\n") and desk.screen.dialog is none
  _ = desk.press("u")
  expect desk.budget() == household() and not desk.screen.app.can_undo()
}

fn cursor_after_clearing(name: Str, date: Str) -> Text {
  var desk = Desk()
  _ = desk.press_on(name, date, "cy")
  desk.cursor()
}

test cursor_after_clearing {
  "Rent", "2026-12-14"   => "Rent 4 Jan"
  "Food", "2027-01-18"   => "Food 18 Jan"
  "Repair", "2026-12-02" => "Rent 4 Jan"
  "Pay", "2026-11-20"    => "Pay 4 Jan"
}

test "if no row is left below the cursor's, it goes to the last, and undo takes it back" {
  var desk =
    Desk(paid_up(household().rows + [Row.new("Vet", :bill, 80, rule("2026-12-09", :once))]))
  _ = desk.press_on("Vet", "2026-12-09", "cy")
  expect desk.cursor() == "Food 4 Jan"
  _ = desk.press("u")
  expect desk.cursor() == "Vet 7 Dec"
}

test "what's paid or skipped ahead of time stays" {
  var desk = Desk()
  _ = desk.press_on("Rent", "2027-01-15", " ")
  _ = desk.press_on("Food", "2027-01-11", "0\r")
  expect desk.press("c").contains("Payments: 6 Skips: 1 Rows: 1")
  shown = desk.press("y")
  expect shown.contains("\nRent · 1,200.00✓ ·") and shown.contains("\nFood 100.00✓ skip* 100.00")
  expect shown.contains("Balance 1,200.00")
}

test "a one-off that was moved to this week and paid stays" {
  var desk = Desk()
  _ = desk.press_on("Repair", "2026-12-02", " m{erase}2027-01-06\r ")
  expect desk.press("c").contains("Payments: 5 Skips: 1 Rows: 0")
  shown = desk.press("y")
  expect shown.contains("Weeks of 2027 4 Jan ") and shown.contains("\nRepair 300.00✓ ·")
}

test "what's overdue stays, and so do the weeks from there on" {
  var desk = Desk()
  _ = desk.press_on("Rent", "2026-11-15", " ")
  expect desk.press_on("Rent", "2026-12-15", "c").contains("Payments: 5 Skips: 1 Rows: 1")
  expect desk.press("y").contains("1 overdue") and desk.cursor() == "Rent 14 Dec"
  expect desk.press("d").contains("│ Tue 15 Dec │")
  expect desk.press(escape + "o").contains("\nRent 1,200.00! · · · ·\n")
}

test "the form can't start a rule again on what's been cleared" {
  var desk = Desk()
  _ = desk.press("cy")
  expect desk.press_on("Rent", "2027-01-15", "e").contains("Next due 2027-01-15")
  expect desk.press("\t\t\t{erase}2026-12-15\r").contains("after 2026-12-15, which was cleared.")
}

test "when the only row has been cleared, c still says that there's nothing to clear" {
  var desk = Desk(paid_up([household().rows[1]]))
  expect desk.press("cy").contains("Press i to add a payday")
  expect desk.press("c").contains("\nThere's nothing to clear.\n")
}

test "a one-off whose last part is dropped after its first was cleared goes the next time" {
  var desk = Desk(Budget { rows: [Row.new("Vet", :bill, 80, rule("2026-12-30", :once))] })
  _ = desk.press_on("Vet", "2026-12-30", "m\t30\r")
  expect desk.press_on("Vet", "2026-12-30", " c").contains("Payments: 1 Skips: 0 Rows: 0")
  expect desk.press("y").contains("30.00 on Wed 6 Jan 2027, due Wed 30 Dec 2026, part of 80.00")
  expect desk.press("0\rc").contains("Payments: 0 Skips: 0 Rows: 1")
  _ = desk.press("y")
  expect desk.names().is_empty()
}

test "if a new week begins while it's asking, it asks about that one" {
  var desk = Desk()
  _ = desk.press("c")
  desk.screen.app.set_today(day("2027-01-11"))
  shown = desk.press("")
  expect shown.contains("before Mon 11 Jan 2027?")
    and shown.contains("Payments: 7 Skips: 1 Rows: 1")
}

test "if the clock goes back to before all that it asked about, it closes" {
  var desk = Desk()
  _ = desk.press("c")
  desk.screen.app.set_today(day("2026-11-15"))
  _ = desk.press("y")
  expect desk.screen.dialog is none and desk.budget() == household()
}

test "after clearing, a renaming that's overruled still finds its row" {
  var desk = Desk()
  _ = desk.press_on("Rent", "2027-01-15", "cye{erase}Lease\r")
  desk.screen.overrule(household())
  expect desk.cursor() == "Rent 11 Jan"
}
