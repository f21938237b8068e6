// cash-calendar FILE
//
// Shows a household's budget by week. Each change is saved in FILE as it's made.
import cli
import io
import json
import screen_io { ScreenIo }
import system
import terminal
import time { Date }
import zone
import extra/term_ui as ui
import ./budget { Budget }
import ./storage { Storage }
import ./view { Screen }

// Shows a household's bills and paydays by week, and how much is safe to spend.
data Options {
  file: cli.File,  // where the budget is kept, which is created at the first change
}

Options is cli.Cli { file as "FILE" }

// How long the program has to finish after a signal such as SIGTERM.
const time_to_stop = 5s

// How often it looks at the clock and the file.
const check_interval = 2s

// There's no Alt key here, so Esc and a quick second key are two keys.
const screen_options = ui.Options { uses_mouse: false, uses_alt: false }

// `saved` and `attempted` are revisions of the app.
type State { screen: Screen, storage: Storage, saved: Int = 0, attempted: Int = 0 }

fn State.is_saved(self) -> Bool { @saved == @screen.app.revision }

// Saves what has changed here, or else takes up what has changed in the file.
fn State.sync(edit self, path: Path) {
  @attempted = @screen.app.revision
  if not @is_saved() {
    if @storage.save(path, @screen.app.sheet.budget) is some(theirs) { @screen.overrule(theirs) }
    @saved = @attempted
    @screen.app.note_saved()
  } else if @screen.dialog is none and @storage.load_news(path) is some(theirs) {
    @screen.app.reload(theirs)
  }
}

// The user can go on working while the file is in trouble, and it's tried again at each check.
fn keep_up_to_date(edit state: State, path: Path, today: Date) {
  is_check_due = ui.every("check", check_interval)
  if is_check_due { state.screen.app.set_today(today) }
  if not is_check_due and state.attempted == state.screen.app.revision { return }

  state.screen.file_trouble = none
  state.sync(path) catch e {
    state.screen.file_trouble = if state.is_saved() {
      "Can't read the file: {e}"
    } else {
      "NOT SAVED: {e}"
    }
  }
}

// Takes over the terminal, runs the view until it ends, and then puts the terminal back.
fn run_on_screen(edit state: State, path: Path, local: zone.Zone) -> ui.Ending {
  (ending, received) = terminal.full_screen(time_to_stop, screen => with ScreenIo = screen.io() {
    ui.run(edit state, screen_options, (edit draft, edit provider) => with ui.View = edit provider {
      view.show(edit draft.screen)
      keep_up_to_date(edit draft, path, today_in(local))
    })
  })

  // If a signal stopped the program, it exits by that signal once main has returned.
  if received is some(signal) { Signals.exit_with_signal(signal) }
  ending
}

fn today_in(local: zone.Zone) -> Date { local.to_local(Clock.now()).date }

// Makes a last try at a save that failed, and returns whether the file now has this budget, or one
// that another copy has saved since.
fn is_kept_at_exit(edit state: State, path: Path) -> Bool {
  if state.is_saved() {
    _ = state.storage.load_news(path) catch _ { return false }
    return true
  }

  (state.storage.save(path, state.screen.app.sheet.budget) catch _ { return false }) is none
}

fn main() -> u8 {
  options = cli.read<Options>("cash-calendar") catch e { return cli.report(e) }
  path = options.file.path()
  local = zone.local(system.time_zone()) catch e { return io.report(2, "cash-calendar: {e}") }
  var storage = Storage.new()
  saved = storage.load_news(path) catch e {
    return io.report(1, "cash-calendar: can't read the budget: {e}")
  }

  var state = State { screen: Screen.new(saved else Budget {}, today_in(local)), storage }
  ending = run_on_screen(edit state, path, local) catch e {
    return io.report(1, "cash-calendar: can't use the terminal: {e}")
  }

  if not is_kept_at_exit(edit state, path) {
    Console.print(json.encode(state.screen.app.sheet.budget))
    return io.report(1, "cash-calendar: the budget may not be in its file, so it's printed above")
  }

  // Ctrl-C or a signal can close this dialog before it has been read.
  if state.screen.dialog?.content is some(:overruled) {
    return io.report(
      1,
      "cash-calendar: your last change wasn't saved, since the file was changed somewhere else first",
    )
  }

  match ending {
    :quit => 0
    :interrupted => 130  // as a shell reports Ctrl-C
  }
}
