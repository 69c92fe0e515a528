// Keeps the work of an editor that's interrupted, and tells the user where it is.
import io
import ./app { App }
import ./storage

// How many files of rescued work are named on opening. The rest are counted.
const max_named = 3

// What became of the changes that the user had no chance to save.
pub type Outcome = kept(name: Text) | failed(io.Error)

pub fn keep(folder: Path, app: App) -> Outcome {
  :kept(storage.rescue(folder, app.talk.value) catch e { return :failed(e) })
}

// Says where the changes are. If the disk wouldn't take them, the terminal is the last place left.
pub fn hand_back(folder: Path, app: App, outcome: Outcome) {
  match outcome {
    :kept(name) => {
      file: Path = "{folder}/{name}"
      Log.line("parley: your unsaved changes are in {file}")
      Log.line("To go on with them, rename that to conversation.json.")
    }
    :failed(cause) => {
      io.write_stdout(storage.encode(app.talk.value)) catch _ {
        return Log.line("parley: your changes are lost: {cause}")
      }

      Log.line("parley: can't save your changes: {cause}")
      Log.line("To go on with them, copy the text above into conversation.json.")
    }
  }
}

// What to say on opening, since `hand_back` may have spoken to a terminal that had been closed.
pub fn notice(folder: Path) -> Text {
  names = storage.rescued_names(folder) catch e { return "Can't look for rescued work: {e}" }
  if names.is_empty() { return "" }

  listed = names.first_items(max_named).join(", ")
  more = if names.size > max_named { " and {names.size - max_named} more" } else { "" }
  which = if names.size == 1 { "it" } else { "one" }
  "Rescued work is in {listed}{more}.\n"
    + "To go on with {which}, quit and rename it to conversation.json."
}
