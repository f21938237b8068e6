// Presses keys on the program's screen, with no terminal, and reads back what it shows.
import json
import extra/term_ui as ui
import ../budget { Budget }
import ../dates
import ../helpers { day, family, rule }
import ../money { Amount }
import ../row { Kind, Row }
import ../schedule { Repeat }
import ../view { Screen }

pub const up = "\x1b[A"
pub const down = "\x1b[B"
pub const left = "\x1b[D"
pub const right = "\x1b[C"
pub const home = "\x1b[H"
pub const end = "\x1b[F"
pub const page_up = "\x1b[5~"
pub const page_down = "\x1b[6~"
pub const escape = "\x1b"
pub const shift_tab = "\x1b[Z"

// This is Ctrl-U, which empties a field.
pub const erase = "\x15"

pub data Driver { screen: Screen, session: ui.Session }

// The screen is 80 by 24, and unless the test says otherwise it's a Wednesday.
pub fn Driver.new(budget: Budget = family(), today: Str = "2027-01-06") -> Driver {
  Driver { screen: Screen.new(budget, day(today)), session: ui.Session.new((80, 24)) }
}

// A balance of 5,000, a cushion of 500 and one row.
pub fn Driver.with_row(kind: Kind, amount: Amount, first: Str, repeat: Repeat) -> Driver {
  Driver(Budget {
    balance: 5000,
    cushion: 500,
    rows: [Row.new("Row", kind, amount, rule(first, repeat))],
  })
}

// It's Thursday, January 7, 2027, with a balance of 50,000 and a cushion of 500.
pub fn Driver.on_thursday(rows: [Row]) -> Driver {
  Driver(Budget { balance: 50_000, cushion: 500, rows }, "2027-01-07")
}

// The only row on that Thursday is Rent, which is due each month from January 15.
pub fn Driver.with_rent(amount: Amount = 1200) -> Driver {
  Driver.on_thursday([Row.new("Rent", :bill, amount, rule("2027-01-15", :monthly))])
}

pub fn Driver.budget(self) -> Budget { @screen.app.sheet.budget }

pub fn Driver.set_today(edit self, today: Str) { @screen.app.set_today(day(today)) }

// Starts the program again, from what it would have saved.
pub fn Driver.restart(edit self) {
  @screen = Screen.new(json.decode_saved<Budget>(json.encode(@budget())), @screen.app.sheet.today)
}

// Returns the text on the screen, exactly as it's laid out.
pub fn Driver.draw(edit self) -> Text {
  @session
    .render((edit provider) => with ui.View = edit provider { view.show(edit @screen) })
    .text()
}

// Types the keys, and returns the text on the screen with each run of spaces made into one.
pub fn Driver.press(edit self, keys: Str) -> Text {
  @session.send_keys(keys, uses_alt: false)
  @draw().lines().map(line => line.words().list().join(" ")).join("\n")
}

// Returns the keys that go this far forward, or back if it's negative.
pub fn arrows(count: Int, back: Str, forward: Str) -> Text {
  if count < 0 { back.repeat(-count) } else { forward.repeat(count) }
}

pub fn Driver.go_to_row(edit self, line: Size) {
  _ = @press(arrows(line - @screen.app.cursor.row, up, down))
}

// Types the keys in the cell for this date, on the cursor's row.
pub fn Driver.press_on(edit self, date: Str, keys: Str) -> Text {
  weeks = dates.week_of(day(date)) - @screen.app.sheet.this_week()
  @press(home + arrows(weeks, left, right) + keys)
}

// Moves the money that's in the cell for `from`. A blank amount is all of it.
pub fn Driver.move(edit self, from: Str, to: Str, amount: Str = "") -> Text {
  @press_on(from, "m{erase}{to}\t{amount}\r")
}

// Opens the row's form, and fills in a rule without saving it.
pub fn Driver.type_rule(edit self, first: Str, repeat: Repeat) -> Text {
  turns = (Int(repeat) - Int(@screen.app.selected_row().schedule.repeat)).floor_mod(Repeat.all.size)
  @press("e\t\t{right.repeat(turns)}\t{erase}{first}")
}

pub fn Driver.save_rule(edit self, first: Str, repeat: Repeat) -> Text {
  _ = @type_rule(first, repeat)
  @press("\r")
}

// Lists each date in the calendar on which the first row's amount changes.
pub fn Driver.amounts(self) -> Text {
  @screen.app.sheet.lines[0]
    .chunks_by(one => one.amount)
    .map(run => "{money.format(run[0].amount)} from {dates.day_and_month(run[0].date)}")
    .join(", ")
}

// Lists the lines between a dialog's borders. One that scrolls has a bar in its right border.
pub fn dialog_lines(shown: Str) -> List<Text> {
  shown.replace("┃", "│").lines().filter_map(line => line.split_text("│").get(1)?.trim())
}

// Returns what's between a dialog's borders, as one line.
pub fn in_dialog(shown: Str) -> Text { dialog_lines(shown).join(" ") }
