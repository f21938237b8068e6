// Clearing the past by the keys, on Wednesday, January 6, 2027.
import ../budget { Budget }
import ../dates
import ../helpers { day, rule }
import ../row { Row }
import ./driver { Driver, erase, escape, left }

// All that's due by today is paid.
fn paid_up(rows: [Row]) -> Budget {
  var budget = Budget { balance: 2400, cushion: 500, rows }
  budget.mark_included(day("2027-01-06"))
  budget
}

fn household() -> Budget {
  var food = Row.new("Food", :bill, 100, rule("2026-12-21", :weekly))
  food.overtype(day("2026-12-28"), 0, :just_this)
  paid_up([
    Row.new("Pay", :income, 2000, rule("2026-11-20", :monthly)),
    Row.new("Repair", :bill, 300, rule("2026-12-02", :once)),
    Row.new("Rent", :bill, 1200, rule("2026-11-15", :monthly)),
    food,
  ])
}

// Types the keys in this row's cell for this date.
fn Driver.press_on_row(edit self, name: Str, date: Str, keys: Str) -> Text {
  @go_to_row(@names().find(name) else panic("there's no such row"))
  @press_on(date, keys)
}

fn Driver.names(self) -> List<Text> { @budget().rows.map(listed => listed.name) }

// "Rent 4 Jan"
fn Driver.cursor(self) -> Text {
  monday = dates.monday_of(@screen.app.cursor.week)
  "{@screen.app.selected_row().name} {dates.day_and_month(monday)}"
}

test "c asks first, with the counts, and Esc leaves everything as it was" {
  var driver = Driver(household())
  before = driver.press(left.repeat(20))
  expect before.contains("Weeks of 2026 9 Nov ") and before.contains(" c clear ")
  expect driver.press("c").contains("Clear the past before Mon 4 Jan 2027?")
  expect driver.draw().contains("Payments: 6   Skips: 1   Rows: 1")
  expect driver.press(escape) == before
  expect driver.budget() == household() and driver.screen.app.revision == 0
}

test "after y the calendar starts with this week, and is the same after a restart" {
  var driver = Driver(household())
  shown = driver.press("cy" + left.repeat(20))
  expect shown.contains("Weeks of 2027 4 Jan ") and shown.contains("\nFood 100.00✓ 100.00 ")
  expect shown.contains("Wed 6 Jan 2027 Balance 2,400.00 Cushion 500.00")
  expect driver.names() == ["Pay", "Rent", "Food"]

  driver.restart()
  expect driver.press(left) == shown.replace(" u undo", "")
}

test "a second c has nothing to clear, and one u brings everything back" {
  var driver = Driver(household())
  shown = driver.press("cyc")
  expect shown.contains("\nThere's nothing to clear.\n") and driver.screen.dialog is none
  _ = driver.press("u")
  expect driver.budget() == household() and not driver.screen.app.can_undo()
}

fn cursor_after_clearing(name: Str, date: Str) -> Text {
  var driver = Driver(household())
  _ = driver.press_on_row(name, date, "cy")
  driver.cursor()
}

test cursor_after_clearing {
  "Rent", "2026-12-14"   => "Rent 4 Jan"
  "Food", "2027-01-18"   => "Food 18 Jan"
  "Repair", "2026-12-02" => "Rent 4 Jan"
  "Pay", "2026-11-20"    => "Pay 4 Jan"
}

test "if no row is left below the cursor's, it goes to the last, and undo takes it back" {
  var driver =
    Driver(paid_up(household().rows + [Row.new("Vet", :bill, 80, rule("2026-12-09", :once))]))
  _ = driver.press_on_row("Vet", "2026-12-09", "cy")
  expect driver.cursor() == "Food 4 Jan"
  _ = driver.press("u")
  expect driver.cursor() == "Vet 7 Dec"
}

test "what's paid or skipped ahead of time stays" {
  var driver = Driver(household())
  _ = driver.press_on_row("Rent", "2027-01-15", " ")
  _ = driver.press_on_row("Food", "2027-01-11", "0\r")
  expect driver.press("c").contains("Payments: 6 Skips: 1 Rows: 1")
  shown = driver.press("y")
  expect shown.contains("\nRent · 1,200.00✓ ·") and shown.contains("\nFood 100.00✓ skip* 100.00")
  expect shown.contains("Balance 1,200.00")
}

test "a one-off that was moved to this week and paid stays" {
  var driver = Driver(household())
  _ = driver.press_on_row("Repair", "2026-12-02", " m{erase}2027-01-06\r ")
  expect driver.press("c").contains("Payments: 5 Skips: 1 Rows: 0")
  shown = driver.press("y")
  expect shown.contains("Weeks of 2027 4 Jan ") and shown.contains("\nRepair 300.00✓ ·")
}

test "what's overdue stays, and so do the weeks from there on" {
  var driver = Driver(household())
  _ = driver.press_on_row("Rent", "2026-11-15", " ")
  expect driver.press_on_row("Rent", "2026-12-15", "c").contains("Payments: 5 Skips: 1 Rows: 1")
  expect driver.press("y").contains("1 overdue") and driver.cursor() == "Rent 14 Dec"
  expect driver.press("d").contains("│ Tue 15 Dec │")
  expect driver.press(escape + "o").contains("\nRent 1,200.00! · · · ·\n")
}

test "the form can't start a rule again on what's been cleared" {
  var driver = Driver(household())
  _ = driver.press("cy")
  expect driver.press_on_row("Rent", "2027-01-15", "e").contains("Next due 2027-01-15")
  expect driver.press("\t\t\t{erase}2026-12-15\r").contains("after 2026-12-15, which was cleared.")
}

test "when the only row has been cleared, c still says that there's nothing to clear" {
  var driver = Driver(paid_up([household().rows[1]]))
  expect driver.press("cy").contains("Press i to add a payday")
  expect driver.press("c").contains("\nThere's nothing to clear.\n")
}

test "a one-off whose last part is dropped after its first was cleared goes the next time" {
  var driver = Driver(Budget { rows: [Row.new("Vet", :bill, 80, rule("2026-12-30", :once))] })
  _ = driver.press_on_row("Vet", "2026-12-30", "m\t30\r")
  expect driver.press_on_row("Vet", "2026-12-30", " c").contains("Payments: 1 Skips: 0 Rows: 0")
  expect driver.press("y").contains("30.00 on Wed 6 Jan 2027, due Wed 30 Dec 2026, part of 80.00")
  expect driver.press("0\rc").contains("Payments: 0 Skips: 0 Rows: 1")
  _ = driver.press("y")
  expect driver.names().is_empty()
}

test "if a new week begins while it's asking, it asks about that one" {
  var driver = Driver(household())
  _ = driver.press("c")
  driver.set_today("2027-01-11")
  shown = driver.press("")
  expect shown.contains("before Mon 11 Jan 2027?")
    and shown.contains("Payments: 7 Skips: 1 Rows: 1")
}

test "if the clock goes back to before all that it asked about, it closes" {
  var driver = Driver(household())
  _ = driver.press("c")
  driver.set_today("2026-11-15")
  _ = driver.press("y")
  expect driver.screen.dialog is none and driver.budget() == household()
}

test "after clearing, a renaming that's overruled still finds its row" {
  var driver = Driver(household())
  _ = driver.press_on_row("Rent", "2027-01-15", "cye{erase}Lease\r")
  driver.screen.overrule(household())
  expect driver.cursor() == "Rent 11 Jan"
}
