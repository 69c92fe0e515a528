// parley
//
// Edits a branching conversation on the terminal.
import cli
import io
import screen_io { ScreenIo }
import tasks
import terminal
import extra/term_ui as ui
import ./app { App }
import ./checker { Slots, Tray }
import ./conversation { Conversation }
import ./view

// Edits a branching conversation.
data Options {
  limit: Size = 1_000_000,  // stop exploring after this many combinations of line and flags
}

Options is cli.Cli { limit as "--limit N" }

// How long the program has to finish after a signal such as SIGTERM.
const time_to_stop = 5s

// Runs the view until it ends, with the exploration beside it.
fn edit_and_explore(edit app: App, max_states: Size) -> ui.Ending {
  changed = tasks.Notify.new()
  with Tray = Slots.new(changed) {
    tasks.cancel_when(
      () => ui.run(
        edit app,
        ui.Options { redraw_on: changed, uses_alt: false },
        (edit draft, edit provider) => {
          checker.exchange(edit draft)
          with ui.View = edit provider { view.show(edit draft) }
        },
      ),
      () => checker.work(changed, max_states),
    )
  }
}

// Takes over the terminal, runs the view until it ends, and then puts the terminal back.
fn run_on_screen(edit app: App, max_states: Size) -> ui.Ending {
  (ending, received) = terminal.full_screen(time_to_stop, screen => with ScreenIo = screen.io() {
    edit_and_explore(edit app, max_states)
  })

  // If a signal stopped the program, it exits by that signal once main has returned.
  if received is some(signal) { Signals.exit_with_signal(signal) }
  ending
}

fn main() -> u8 {
  options = cli.read<Options>("parley") catch e { return cli.report(e) }
  var app = App.new(Conversation.new())
  ending = run_on_screen(edit app, options.limit) catch e {
    return io.report(1, "parley: can't use the terminal: {e}")
  }

  // Save the user's work however it ended, but act on what they chose only after a quit.
  match ending {
    :quit => 0
    :interrupted => 130  // as a shell reports Ctrl-C
  }
}
