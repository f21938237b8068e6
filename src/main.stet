// cash-calendar
//
// Shows a household's budget by week.
import cli
import io
import screen_io { ScreenIo }
import system
import terminal
import zone
import extra/term_ui as ui
import ./budget { Budget }
import ./view { Screen }

// Shows a household's bills and paydays by week, and how much is safe to spend.
data Options is cli.Cli {}

// How long the program has to finish after a signal such as SIGTERM.
const time_to_stop = 5s

// There's no Alt key here, so Esc and a quick second key are two keys.
const screen_options = ui.Options { uses_mouse: false, uses_alt: false }

// Takes over the terminal, runs the view until it ends, and then puts the terminal back.
fn run_on_screen(edit state: Screen) -> ui.Ending {
  (ending, received) = terminal.full_screen(time_to_stop, screen => with ScreenIo = screen.io() {
    ui.run(edit state, screen_options, (edit draft, edit provider) => with ui.View = edit provider {
      view.show(edit draft)
    })
  })

  // If a signal stopped the program, it exits by that signal once main has returned.
  if received is some(signal) { Signals.exit_with_signal(signal) }
  ending
}

fn main() -> u8 {
  _ = cli.read<Options>("cash-calendar") catch e { return cli.report(e) }
  local = zone.local(system.time_zone()) catch e { return io.report(2, "cash-calendar: {e}") }
  var state = Screen.new(Budget {}, local.to_local(Clock.now()).date)
  ending = run_on_screen(edit state) catch e {
    return io.report(1, "cash-calendar: can't use the terminal: {e}")
  }

  match ending {
    :quit => 0
    :interrupted => 130  // as a shell reports Ctrl-C
  }
}
