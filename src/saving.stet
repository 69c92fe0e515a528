// Saves the conversation and its scripts, and tells the user how that went.
import ./app { App }
import ./shelf
import ./storage

// Returns false if the user has to read the notice before quitting.
pub fn save(folder: Path, edit app: App) -> Bool {
  // Work only counts as saved once it has been written.
  claim if result or not identical(app.saved, old app.saved) { storage.save returned _ }
  claim before storage.save(_, written, _) { identical(written, (old app).talk.value) }

  kept = storage.save(folder, app.talk.value, app.saved.value) catch e {
    app.notice = "Not saved: {e}"
    return false
  }

  previous = replace(edit app.saved, app.talk)
  aside = if kept is some(name) {
    " Changes made outside the editor are kept in {name}."
  } else {
    ""
  }

  shelved = shelf.save(folder, app.talk.value, previous.value) catch e {
    app.notice = "Saved the conversation, but not its scripts: {e}.{aside}"
    return false
  }

  app.notice = "Saved the conversation and {shelved.count.with_noun("script", "scripts")}.{aside}"
  if not shelved.displaced.is_empty() {
    app.notice.add(" To keep your files, it used {shelved.displaced.join(", ")}.")
  }

  for script in shelved.renamed {
    if not shelved.displaced.has(script.file_name) {
      app.notice.add(" The script for {script.speaker} is {script.file_name}.")
    }
  }

  kept is none and shelved.renamed.is_empty()
}
