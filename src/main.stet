// parley FOLDER
//
// Edits a branching conversation on the terminal, and keeps it in FOLDER.
import cli
import io
import screen_io { ScreenIo }
import tasks
import terminal
import extra/term_ui as ui
import ./app { App, default_max_states }
import ./checker { Slots, Tray }
import ./shelf
import ./storage
import ./view

// Edits the branching conversation in FOLDER, which is made if it's missing.
data Options {
  folder: cli.File,
  // stop exploring after this many combinations of line and flags
  limit: Size = default_max_states,
}

Options is cli.Cli { folder as "FOLDER", limit as "--limit N" }

// How long the program has to finish after a signal such as SIGTERM.
const time_to_stop = 5s

// How many files of rescued work are named on opening. The rest are counted.
const max_named = 3

// Returns false if the user has to read the notice before quitting.
fn save(folder: Path, edit app: App) -> Bool {
  // Work only counts as saved once it has been written.
  claim if result or not identical(app.saved, old app.saved) { storage.save returned _ }
  claim before storage.save(_, written, _) { identical(written, (old app).talk.value) }

  kept = storage.save(folder, app.talk.value, app.saved.value) catch e {
    app.notice = "Not saved: {e}"
    return false
  }

  previous = replace(edit app.saved, app.talk)
  aside = if kept is some(name) {
    " Changes made outside the editor are kept in {name}."
  } else {
    ""
  }

  shelved = shelf.save(folder, app.talk.value, previous.value) catch e {
    app.notice = "Saved the conversation, but not its scripts: {e}.{aside}"
    return false
  }

  app.notice = "Saved the conversation and {shelved.count.with_noun("script", "scripts")}.{aside}"
  if not shelved.displaced.is_empty() {
    app.notice.add(" To keep your files, it used {shelved.displaced.join(", ")}.")
  }

  for script in shelved.renamed {
    if not shelved.displaced.has(script.file_name) {
      app.notice.add(" The script for {script.speaker} is {script.file_name}.")
    }
  }

  kept is none and shelved.renamed.is_empty()
}

// Runs the view until it ends, with the exploration beside it.
fn edit_and_explore(edit app: App, folder: Path) -> ui.Ending {
  max_states = app.max_states
  changed = tasks.Notify.new()
  options = ui.Options { redraw_on: changed }
  with Tray = Slots.new(changed) {
    tasks.cancel_when(
      () => ui.run(edit app, options, (edit draft, edit provider) => with ui.View = edit provider {
        checker.exchange(edit draft)
        view.show(edit draft, (edit current) => save(folder, edit current))
      }),
      () => checker.work(changed, max_states),
    )
  }
}

// What became of the changes that the user had no chance to save.
type Rescue = kept(name: Text) | failed(io.Error)

fn rescue(folder: Path, app: App) -> Rescue {
  :kept(storage.rescue(folder, app.talk.value) catch e { return :failed(e) })
}

// Says where the changes are. If the disk wouldn't take them, the terminal is the last place left.
fn hand_back(folder: Path, app: App, outcome: Rescue) {
  match outcome {
    :kept(name) => {
      file: Path = "{folder}/{name}"
      Log.line("parley: your unsaved changes are in {file}")
      Log.line("To go on with them, rename that to conversation.json.")
    }
    :failed(cause) => {
      io.write_stdout(storage.encode(app.talk.value)) catch _ {
        return Log.line("parley: your changes are lost: {cause}")
      }

      Log.line("parley: can't save your changes: {cause}")
      Log.line("To go on with them, copy the text above into conversation.json.")
    }
  }
}

// What to say on opening, since `hand_back` may have spoken to a terminal that had been closed.
fn rescue_notice(folder: Path) -> Text {
  names = storage.rescued_names(folder) catch e { return "Can't look for rescued work: {e}" }
  if names.is_empty() { return "" }

  listed = names.first_items(max_named).join(", ")
  more = if names.size > max_named { " and {names.size - max_named} more" } else { "" }
  which = if names.size == 1 { "it" } else { "one" }
  "Rescued work is in {listed}{more}.\n"
    + "To go on with {which}, quit and rename it to conversation.json."
}

// Takes over the terminal, runs the editor until it ends, and then puts the terminal back.
fn run_on_screen(edit app: App, folder: Path) -> ui.Ending {
  var rescued: Rescue? = none
  (ending, received) = terminal.full_screen(time_to_stop, screen => with ScreenIo = screen.io() {
    how = edit_and_explore(edit app, folder)

    // This is done here, so that it happens even if the terminal has gone and can't be put back.
    if how is :interrupted and app.has_unsaved_changes() {
      rescued = as_cleanup(() => rescue(folder, app))
    }

    how
  })

  if rescued is some(outcome) { hand_back(folder, app, outcome) }

  // If a signal stopped the program, it exits by that signal once main has returned.
  if received is some(signal) { Signals.exit_with_signal(signal) }
  ending
}

fn lock(folder: Path) -> io.Lock {
  io.make_folders(folder)
  io.lock("{folder}/", wait: 0s)
}

fn main() -> u8 {
  options = cli.read<Options>("parley") catch e { return cli.report(e) }
  folder = options.folder.path()
  _lock = lock(folder) catch e {
    if e.reason is :busy {
      return io.report(1, "parley: another editor has that folder open")
    }

    return io.report(1, "parley: can't open the folder: {e}")
  }

  talk = storage.load(folder) catch e {
    return io.report(1, "parley: can't read conversation.json: {e}")
  }

  var app = App.new(talk, options.limit)
  app.notice = rescue_notice(folder)
  ending = run_on_screen(edit app, folder) catch e {
    return io.report(1, "parley: can't use the terminal: {e}")
  }

  match ending {
    :quit => 0
    :interrupted => 130  // as a shell reports Ctrl-C
  }
}
