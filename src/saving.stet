// Saves the conversation and its scripts, and tells the user how that went.
import ./app { App }
import ./script_names { Choice, Script }
import ./shelf
import ./storage

// Returns false if the user has to read the notice before quitting.
pub fn save(folder: Path, edit app: App) -> Bool {
  // Work only counts as saved once it has been written.
  claim if result or not identical(app.saved, old app.saved) { storage.save returned _ }
  claim before storage.save(_, written, _) { identical(written, (old app).talk.value) }

  kept = storage.save(folder, app.talk.value, app.saved.value) catch e {
    app.notice = "Not saved: {e}"
    return false
  }

  previous = replace(edit app.saved, app.talk)
  aside = if kept is some(name) {
    " Changes made outside the editor are kept in {name}."
  } else {
    ""
  }

  choices = shelf.save(folder, app.talk.value, previous.value) catch e {
    app.notice = "Saved the conversation, but not its scripts: {e}.{aside}"
    return false
  }

  count = choices.size.with_noun("script", "scripts")
  app.notice = "Saved the conversation and {count}.{aside}{unusual_names(choices)}"
  kept is none and not choices.any(choice => choice.is_new and choice.reason is not :usual)
}

// A name that's due to a file of the user's is given at every save, and any other only when it's
// new.
fn unusual_names(choices: [Choice]) -> Text {
  var displaced = List<Text>(), clashes = ""
  for choice in choices {
    Script { file_name, speaker } = choice.script
    match choice.reason {
      :usual => {}
      :users_file => displaced.push(file_name)
      :other_speaker => if choice.is_new {
        clashes.add(" The script for {speaker} is {file_name}.")
      }
    }
  }

  if displaced.is_empty() { return clashes }
  " To keep your files, it used {displaced.join(", ")}.{clashes}"
}
