// A Session runs the view with no terminal.
import ./helpers { day }

const left = "\x1b[D"
const right = "\x1b[C"
const home = "\x1b[H"
const end = "\x1b[F"

type Driver { screen: Screen, session: ui.Session }

fn Driver.new() -> Driver {
  Driver { screen: Screen.new(day("2027-01-06")), session: ui.Session.new((80, 24)) }
}

// Types the keys, and returns the text on the screen with each run of spaces made into one.
fn Driver.press(edit self, keys: Str) -> Text {
  @session.send_keys(keys, uses_alt: false)
  frame = @session.render((edit provider) => with ui.View = edit provider { show(edit @screen) })
  frame.text().lines().map(line => line.words().list().join(" ")).join("\n")
}

test "the columns are the weeks from this one to a year ahead" {
  var driver = Driver()
  expect driver.press(left).contains("\n4 Jan 11 Jan 18 Jan 25 Jan 1 Feb 8 Feb\n")
  expect driver.press(end + right).contains("27 Dec 3 Jan\n")
  expect driver.press(home).contains("\n4 Jan 11 Jan")
}

test "the columns scroll only when the cursor would leave them" {
  var driver = Driver()
  expect driver.press(right.repeat(5)).contains("\n4 Jan")
  expect driver.press(right + left).contains("\n11 Jan")
}
