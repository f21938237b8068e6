// These tests run the real main on a fake terminal. Time is simulated, so waiting takes no time.
import sockets { FakeSignals }
import system { FakeDisk, FakeEnv, FakeLog, FakeStdin, FakeStdout }
import unix { FakeTerminal }

with Env = FakeEnv { vars: Map(), arguments: ["budget.json"] },
  Fs, Disk = FakeDisk.new(),
  Log = FakeLog.new(),
  Signals = FakeSignals.new(),
  Stdin = FakeStdin { input: [], stays_open: true },
  Stdout, Console = FakeStdout.new(),
  Terminal = FakeTerminal.new()

const add_rent = "aRent\t900\t\t2999-01-31\r"

fn saved_names() -> List<Text> {
  json.decode<Budget>(Fs.files["budget.json"]).rows.map(row => row.name)
}

test "q quits, the terminal is put back, and only looking saves nothing" {
  run_as_written()  // If the q were lost, the program would rightly keep running.
  Stdin.after(5s, "q")
  expect main() == 0 and Terminal.mode is :normal and Fs.files.is_empty()
}

test "a change is saved however the program ends, and is there the next time" {
  run_as_written()
  Stdin.after(1s, add_rent + "\x03")
  expect main() == 130 and saved_names() == ["Rent"]

  Stdin.after(1s, "aGas\t40\t\t2999-01-05\r")
  Signals.after(1s + 1ms, :term)
  _ = main()
  expect Terminal.mode is :normal and Signals.exit_signal == :term
  expect saved_names() == ["Rent", "Gas"]
}

test "a budget that can't be saved is printed at the end" {
  run_as_written()
  Fs.free_bytes = 0
  Stdin.after(1s, add_rent)
  Stdin.after(9s, "q")
  expect main() == 1
  expect Stdout.out.contains("SAVED") and Stdout.out.contains(`"name":"Rent"`)
}

test "a file that isn't a budget is left alone" {
  run_as_written()
  contents = each("shopping list", `{"name":"something else"}`, `{"balance":0.001}`)
  Fs.files["budget.json"] = copy contents.bytes
  expect main() == 1 and Fs.files["budget.json"] == contents
  expect Log.lines.any(line => line.contains("can't read the budget"))
}

test "it says so if there's no terminal" {
  run_as_written()
  Terminal.attached = false
  expect main() == 1 and Log.lines.any(line => line.contains("can't use the terminal"))
}
