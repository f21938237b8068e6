// These tests run whole copies of the program on a simulated machine, on Monday, March 1, 2027.
import json
import extra/tui
import server/scenarios {
  HostProcess, becomes_true, move_clock, power_loss, read_file, remove_file, set_disk_fault,
  start_command, wait, write_file,
}
import ./budget { Budget }
import ./helpers { day, rule }
import ./keys/driver { down, erase, escape, left, right }
import ./main
import ./row { Row }

with scenarios

const add_rent = "aRent\t900\t\t2027-03-31\r"

fn start_copy() -> HostProcess { start_command("budget.json", has_terminal: true) }

fn screen_of(running: HostProcess) -> Text {
  var pane = tui.Pane.new(80, 24, 0)
  _ = pane.push(running.terminal_output().bytes)
  pane.frame(0).text()
}

// Types the keys, and waits for the screen to show the text.
fn press(running: HostProcess, keys: Str, expected: Str) {
  running.type_text(keys)
  expect becomes_true(3s, () => screen_of(running).contains(expected))
}

fn names_on_disk() -> List<Text> {
  json.decode<Budget>(read_file("budget.json") else "\{}").rows.map(row => row.name)
}

test "two copies at once: the first to save wins, and the other is told" {
  scenarios.run(main.main, autostart: false, () => {
    first = start_copy()
    second = start_copy()
    press(second, "aGas\t40\t\t2027-03-05", "Falls on")
    press(first, add_rent, "Rent: monthly")
    press(second, "\rq", "Your change wasn't saved")
    expect names_on_disk() == ["Rent"]

    press(second, "{escape}aGas\t40\t\t2027-03-05\r", "Gas: monthly")
    press(first, "", "Gas")
    first.type_text("uq")  // An undo mustn't take the other copy's work with it.
    expect first.wait_for_exit(5s) == 0
    expect names_on_disk() == ["Rent", "Gas"]
  })
}

test "when another copy adds a payday above the cursor, Space still marks our bill" {
  is_overruled = each(false, true)
  scenarios.run(main.main, autostart: false, () => {
    var budget = Budget { balance: 5000, cushion: 500 }
    _ = budget.add(Row.new("Rent", :bill, 1000, rule("2027-03-04", :monthly)))
    _ = budget.add(Row.new("Phone", :bill, 50, rule("2027-03-05", :monthly)))
    write_file("budget.json", json.encode(budget))
    running = start_copy()
    press(running, down, "Phone: monthly")

    _ = budget.add(Row.new("Wages", :income, 700, rule("2027-03-12", :two_weekly)))
    write_file("budget.json", json.encode(budget))
    if is_overruled {
      press(running, " ", "Your change wasn't saved")
      running.type_text(escape)
    }

    press(running, "", "Wages")
    press(running, " ", "Balance 4,950.00")
    expect screen_of(running).contains("50.00 on Fri 5 Mar 2027: paid")
  })
}

test "if our renaming is overruled, the cursor is on the row under the name that we last saved" {
  old_name = each("Rent", "Flat")
  scenarios.run(main.main, autostart: false, () => {
    rent = Row.new("Rent", :bill, 1200, rule("2027-03-15", :monthly))
    write_file("budget.json", json.encode(Budget { rows: [rent] }))
    running = start_copy()
    press(running, "e{erase}{old_name}\r", "{old_name}: monthly")
    press(running, "e{erase}Lease", "Lease")

    other = start_copy()
    press(other, "iWages\t700\t\t2027-03-12\r", "Wages: every 2 weeks")
    press(running, "\r", "Your change wasn't saved")
    press(running, escape, "{old_name}: monthly")
    expect names_on_disk() == ["Wages", old_name]
  })
}

test "l's question holds off another copy's change, and y is then overruled" {
  scenarios.run(main.main, autostart: false, () => {
    move_clock(24h * -53)
    rent = Row.new("Rent", :bill, 1200, rule("2027-01-15", :monthly))
    write_file("budget.json", json.encode(Budget { balance: 50_000, cushion: 500, rows: [rent] }))
    running = start_copy()
    press(running, "", "Thu 7 Jan 2027")
    press(running, right.repeat(10) + "2400\r", "2,400.00 on Mon 15 Mar 2027")
    press(running, left.repeat(4) + "1300l", "Change all later?")

    other = start_copy()
    press(other, "iPay\t100\t{right}{right}\t2027-01-20\t{left}\r", "Pay: monthly")
    wait(3s)
    expect not screen_of(running).contains("Pay")

    press(running, "y", "Your change wasn't saved")
    running.type_text(escape)
    expect becomes_true(3s, () => not screen_of(running).contains("wasn't saved"))
    shown = screen_of(running)
    expect shown.contains("1,200.00 on Mon 15 Feb 2027")
    expect shown.contains("Pay ")
      and shown.contains("Rent: monthly")
      and shown.contains("2,400.00*")
    expect shown.contains("Safe to spend today 35,000.00")

    saved = read_file("budget.json")
    running.type_text("u")
    wait(3s)
    expect screen_of(running) == shown and read_file("budget.json") == saved
  })
}

test "changes that met a full disk are saved once there's room" {
  scenarios.run(main.main, autostart: false, () => {
    running = start_copy()
    set_disk_fault(:full)
    press(running, add_rent + "aGas\t40\t\t2027-03-05\r", "NOT SAVED")
    set_disk_fault(:ok)
    expect becomes_true(3s, () => not screen_of(running).contains("NOT SAVED"))
    expect names_on_disk() == ["Rent", "Gas"]
  })
}

test "a file that's damaged while it runs isn't overwritten" {
  scenarios.run(main.main, autostart: false, () => {
    running = start_copy()
    press(running, "", "quit")
    write_file("budget.json", "shopping list")
    press(running, "", "Can't read the file")
    press(running, add_rent, "NOT SAVED")
    expect read_file("budget.json") == "shopping list"
  })
}

test "a file that's removed while it runs is missed, and the budget is printed at the end" {
  scenarios.run(main.main, autostart: false, () => {
    running = start_copy()
    press(running, add_rent, "Rent: monthly")
    remove_file("budget.json")
    press(running, "", "Can't read the file")
    running.type_text("q")
    expect running.wait_for_exit(5s) == 1
    expect running.terminal_output().contains(`"name":"Rent"`)
  })
}

test "a change that another copy overrules is reported, even if Ctrl-C comes right after it" {
  scenarios.run(main.main, autostart: false, () => {
    first = start_copy()
    second = start_copy()
    press(second, "aGas\t40\t\t2027-03-05", "Falls on")
    press(first, add_rent, "Rent: monthly")
    second.type_text("\r\x03")
    expect second.wait_for_exit(5s) == 1
    expect screen_of(second).contains("your last change wasn't saved")
    expect names_on_disk() == ["Rent"]
  })
}

// What can happen while the program runs.
type Event = enter_a_bill | open_a_dialog | pause | removed | cut_short | saved_elsewhere

fn budget_on_disk() -> Budget? { json.try_decode<Budget>(try read_file("budget.json")) }

fn bill_keys(name: Str) -> Text { "{escape}a{name}\t40\t\t2027-03-05\r" }

test "whatever happens to the file, each bill is in it at the end, or we've been told" (
  events: [Event; 5],
  is_last_hurried: Bool,
) {
  scenarios.run(main.main, autostart: false, () => {
    running = start_copy()
    press(running, add_rent, "Rent: monthly")
    var entered: List<Text> = ["Rent"]
    for at, event in events {
      match event {
        :enter_a_bill => {
          running.type_text(bill_keys("Bill {at}"))
          wait(200ms)
          if screen_of(running).contains("Your change wasn't saved") {
            running.type_text(escape)
            wait(200ms)
          } else {
            entered.push("Bill {at}")
          }
        }
        :open_a_dialog => press(running, "{escape}d", "Day by day")
        :pause => wait(3s)
        :removed => remove_file("budget.json")
        :cut_short => write_file("budget.json", `{"balance":`)
        :saved_elsewhere => {
          var theirs = budget_on_disk() else continue
          _ = theirs.add(Row.new("Theirs", :bill, 1, rule("2027-03-05", :once)))
          write_file("budget.json", json.encode(theirs))
        }
      }
    }

    if is_last_hurried { entered.push("Last") }
    running.type_text(if is_last_hurried { bill_keys("Last") + "\x03" } else { "\x03" })
    exit_code = running.wait_for_exit(5s)
    kept = (budget_on_disk() else Budget {}).rows.map(listed => listed.name)
    lost = entered.filter(name => not kept.has(name))
    expect exit_code == if lost.is_empty() { 130 } else { 1 }
    for name in lost {
      is_printed = running.terminal_output().contains(`"name":"` + name + `"`)
      expect is_printed or (name == "Last" and screen_of(running).contains("wasn't saved"))
    }
  })
}

test "whatever fails, the file is whole, and has what the screen shows as saved" {
  scenarios.run(main.main, autostart: false, () => {
    earlier = start_copy()
    earlier.type_text(add_rent + "q")
    expect earlier.wait_for_exit(5s) == 0

    var is_acknowledged = false
    simulate(() => {
      running = start_copy()
      running.type_text("aGas\t40\t\t2027-03-05\raVet\t9\t\t2027-03-05\r")
      wait(5s)
      shown = screen_of(running)

      // A panic undoes its key and can leave a form open, where q would only be a letter.
      running.type_text("\x03")
      exit_code = running.wait_for_exit(1m)
      expect exit_code is not none
      is_acknowledged =
        shown.contains("Vet: monthly") and (exit_code == 130 or not shown.contains("NOT SAVED"))
    })

    power_loss()
    all: List<Text> = ["Rent", "Gas", "Vet"]
    kept = names_on_disk()
    expect kept.size >= 1 and kept == all[..kept.size]
    expect kept == all or not is_acknowledged
  })
}

test "left running, it moves on at the local midnight" {
  // It's just after 23:00 in this zone.
  scenarios.run(main.main, autostart: false, settings: ["TZ=LINT-14"], () => {
    running = start_copy()
    press(running, "aGas\t40\t\t2027-03-01\r", "Mon 1 Mar 2027  ")
    wait(1h)
    press(running, "", "Tue 2 Mar 2027  1 overdue")
  })
}

// It's a weekly bill that has been paid up to this day.
fn paid_for_years(last: Str) -> Text {
  var budget = Budget { rows: [Row.new("Food", :bill, 100, rule("2017-01-02", :weekly))] }
  budget.mark_included(day(last))
  json.encode(budget)
}

test "ten years of payments leave the file when they're cleared, and not before" {
  scenarios.run(main.main, autostart: false, () => {
    move_clock(24h * -54)
    before = paid_for_years("2027-01-06")
    write_file("budget.json", before)
    running = start_copy()
    press(running, "c", "Payments: 522   Skips: 0   Rows: 0")
    expect screen_of(running).contains("Wed 6 Jan 2027")
    running.type_text(escape)
    wait(5s)
    expect read_file("budget.json") == before

    running.type_text("cyq")
    expect running.wait_for_exit(5s) == 0
    expect read_file("budget.json") is some(after) and after.size * 10 < before.size
    restarted = start_copy()
    press(restarted, "c", "There's nothing to clear.")
    expect screen_of(restarted).contains("100.00✓") and not screen_of(restarted).contains("overdue")
  })
}

test "clearing doesn't overwrite what another copy saved while it was asking" {
  scenarios.run(main.main, autostart: false, () => {
    write_file("budget.json", paid_for_years("2027-03-01"))
    first = start_copy()
    second = start_copy()
    press(second, "c", "Payments: 530 ")
    press(first, add_rent, "Rent: monthly")
    press(second, "y", "Your change wasn't saved")
    expect budget_on_disk().map(budget => budget.rows.map(listed => listed.paid.size)) == [531, 0]

    press(second, "{escape}cyc", "There's nothing to clear.")
    wait(3s)
    press(first, "c", "There's nothing to clear.")
    expect names_on_disk() == ["Food", "Rent"]
  })
}
