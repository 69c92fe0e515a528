// parley FOLDER
//
// Edits a branching conversation on the terminal, and keeps it in FOLDER.
import cli
import io
import screen_io { ScreenIo }
import tasks
import terminal
import extra/term_ui as ui
import ./app { App, default_max_states }
import ./background { Slots, Tray }
import ./rescue
import ./saving
import ./storage
import ./view

// Edits the branching conversation in FOLDER, which is made if it's missing.
data Options {
  folder: cli.File,
  // stop exploring after this many combinations of line and flags
  limit: Size = default_max_states,
}

Options is cli.Cli { folder as "FOLDER", limit as "--limit N" }

// How long the program has to finish after a signal such as SIGTERM.
const time_to_stop = 5s

// Runs the view until it ends, with the background searches beside it.
fn edit_and_search(edit app: App, folder: Path) -> ui.Ending {
  changed = tasks.Notify.new()
  options = ui.Options { redraw_on: changed }
  with Tray = Slots.new(changed) {
    tasks.cancel_when(
      () => ui.run(edit app, options, (edit draft, edit provider) => with ui.View = edit provider {
        background.exchange(edit draft)
        view.show(edit draft, (edit current) => saving.save(folder, edit current))
      }),
      () => background.work(changed),
    )
  }
}

// Takes over the terminal, runs the editor until it ends, and then puts the terminal back.
fn run_on_screen(edit app: App, folder: Path) -> ui.Ending {
  var rescued: rescue.Outcome? = none
  (ending, received) = terminal.full_screen(time_to_stop, screen => with ScreenIo = screen.io() {
    how = edit_and_search(edit app, folder)

    // This is done here, so that it happens even if the terminal has gone and can't be put back.
    if how is :interrupted and app.has_unsaved_changes() {
      rescued = as_cleanup(() => rescue.keep(folder, app))
    }

    how
  })

  if rescued is some(outcome) { rescue.hand_back(folder, app, outcome) }

  // If a signal stopped the program, it exits by that signal once main has returned.
  if received is some(signal) { Signals.exit_with_signal(signal) }
  ending
}

fn lock(folder: Path) -> io.Lock {
  io.make_folders(folder)
  io.lock("{folder}/", wait: 0s)
}

fn main() -> u8 {
  options = cli.read<Options>("parley") catch e { return cli.report(e) }
  folder = options.folder.path()
  _lock = lock(folder) catch e {
    if e.reason is :busy {
      return io.report(1, "parley: another editor has that folder open")
    }

    return io.report(1, "parley: can't open the folder: {e}")
  }

  talk = storage.load(folder) catch e {
    return io.report(1, "parley: can't read conversation.json: {e}")
  }

  var app = App.new(talk, options.limit)
  app.notice = rescue.notice(folder)
  ending = run_on_screen(edit app, folder) catch e {
    return io.report(1, "parley: can't use the terminal: {e}")
  }

  match ending {
    :quit => 0
    :interrupted => 130  // as a shell reports Ctrl-C
  }
}
