// Types into the built program, PROGRAM, on a terminal of its own, and checks what it draws.
import exec
import io
import net
import settings
import tasks
import extra/tui

// Plays the program's output on `screen`, which is a terminal emulator, until that shows `text`.
fn wait_for(terminal: net.Conn, edit screen: tui.Pane, text: Str) {
  while not screen.frame(0).text().contains(text) {
    output = tasks.limit_waits(30s, () => terminal.next()) catch _ { none }
    _ = screen.push(output else panic("it didn't show {text}, but {screen.frame(0).text()}"))
  }
}

// Runs the program on budget.json. Each step is some keys, and what they should bring up.
fn run_through(steps: [(Str, Str)]) {
  program = settings.program("PROGRAM") else panic("PROGRAM isn't set")
  options = exec.Start {
    input: :terminal,
    output: :terminal,
    rows: 24,
    columns: 80,
    input_permit: exec.any_input(),
  }

  :started(child) = exec.start("{program} budget.json", options) else panic("it didn't start")
  terminal = Exec.stream(child, :input) else panic("it has no terminal")
  var screen = tui.Pane.new(80, 24, 0)
  wait_for(terminal, edit screen, "quit")
  for (keys, expected) in steps {
    terminal.add(keys.bytes)
    wait_for(terminal, edit screen, expected)
  }

  // Read to the end, since it can't end while the terminal's buffer is full.
  terminal.add("q".bytes)
  while tasks.limit_waits(30s, () => terminal.next()) is not none {}
  if not exec.wait_for_end(child) is :exited(0) { panic("it didn't end cleanly") }
}

// The bill is overdue, so the figures don't depend on today's date.
fn a_first_budget() {
  run_through([
    ("b1000\t100\r", "Safe to spend today 900.00"),
    ("aVet\t80.25\t\x1b[D\x1b[D\x1b[D\x1b[D\t2020-01-31\r", "Safe to spend today 819.75"),
    ("o90\r ", "Balance 910.00"),
  ])
  run_through([("", "Safe to spend today 810.00")])
}

fn weekly_row(name: Str, kind: Str, changes: Str) -> Text {
  schedule = `{"first":"2020-01-06","day":6,"repeat":"weekly","weekend":"stay"}`
  `{"name":"`
    + name
    + `","kind":"`
    + kind
    + `","schedule":`
    + schedule
    + `,"amounts":{"initial":1.01,"changes":[`
    + changes
    + "]}}"
}

// It has 500 weekly rows that go back years, and a bill that's been due since the year 1.
fn a_huge_budget() {
  stop = `{"due":"2021-01-01","amount":0,"scope":"this_and_later"}`

  // Whatever today is, a rule for every 2 weeks will miss just one of these.
  skips = `{"due":"2999-01-05","amount":0,"scope":"just_this"},`
    + `{"due":"2999-01-12","amount":0,"scope":"just_this"}`
  var rows = List.filled_by(250, at => weekly_row("Job {at}", "income", ""))
  rows.append(List.filled_by(250, at => weekly_row("Bill {at}", "bill", "")))
  rows.push(weekly_row("Tithe", "bill", "{stop},{skips}").replace("2020-01-06", "0001-01-06"))
  io.save("budget.json", `{"rows":[` + rows.join(",") + "]}")

  // Once all that's due is in the balance, the jobs and the bills offset each other.
  run_through([
    ("e\t0", " to 0 (0.00)."),
    ("\x1bo", "1.01 on Sat 6 Jan 1: overdue"),
    ("5l", "0.00 from Fri 1 Jan 2021 will be replaced."),
    (
      "\x1baOld\t1\t\x1b[D\x1b[D\x1b[D\t0001-01-06",
      "overdue: Sat 6 Jan 1, Sat 13 Jan 1, Sat 20 Jan 1",
    ),
    ("\x1bm", "Safe to spend will go from"),
    ("\t0.50\r", ", due Sat 6 Jan 1, part of 1.01"),
    ("o", "0.51 on Sat 6 Jan 1, part of 1.01: overdue"),
    ("b5000\t\t\x1b[C\r", "Safe to spend today 5,000.00"),
    (" ", "Balance 5,000.51"),
    ("\x1b[C ", "Balance 5,001.52"),
    ("e\t\t\x1b[C", " Jan 2999 will be dropped."),
    ("\r", "Tithe: every 2 weeks"),
  ])
  run_through([
    ("", "Safe to spend today 5,000.00"),
    ("c", "Clear the past before"),
    ("yc", "There's nothing to clear."),
  ])

  // The two things that were unmarked are all that's left of the past.
  run_through([("", " 2 overdue"), ("", "Safe to spend today 5,000.00")])
  if io.read("budget.json").size > 1_000_000 { panic("the file still has what was cleared") }
}

fn main() {
  a_first_budget()
  a_huge_budget()
}
