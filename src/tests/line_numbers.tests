// A number that has been saved is never given to another line.
import io
import random
import system { FakeDisk }
import server/scenarios { read_file, read_file_bytes }
import ../app { App }
import ../saving
import ../storage
import ../test_helpers/examples
import ../test_helpers/keys { delete, escape }
import ../test_helpers/machine {
  exit_after, on_machine, open, open_tavern, press, screen_after, script,
}
import ../test_helpers/screens { message }

test "undoing a new line leaves nothing to save, and keeps its number for redo" with scenarios {
  on_machine(() => {
    editor = open_tavern()
    press(editor, "rFirst.\r", "#30 · > First.")
    press(editor, "u", "Outline ─")
    press(editor, "U", "#30 · > First.")
    press(editor, "urSecond.\r", "#31 · > Second.")
    expect exit_after(editor, "uq") == 0
      and read_file_bytes("inn/conversation.json") == examples.tavern
  })
}

test "a saved number isn't given to another line after an undo" with scenarios {
  on_machine(() => {
    editor = open_tavern()
    press(editor, "rFirst.\rw", "Saved the conversation")
    expect script("player.txt").contains("#30 First.")
    expect exit_after(editor, "urSecond.\rwq") == 0
    expect script("player.txt").contains("#31 Second.") and not script("player.txt").contains("#30")
  })
}

test "a saved number stays used when the folder is opened again" with scenarios {
  on_machine(() => {
    expect exit_after(open_tavern(), "rFirst.\rwuwq") == 0
    press(open(), "rSecond.\r", "#31 · > Second.")
  })
}

test "with no number left, a new line is refused, and stays in the form" with scenarios {
  full = examples.tavern.utf8_lossy().replace(`"next_id":30`, `"next_id":9223372036854775807`)
  on_machine(files: [("inn/conversation.json", full)], () => {
    editor = open()
    shown = screen_after(editor, "rHi.\r")
    expect message(shown) == "The file's next_id is too large to number another line."
    expect shown.contains("New reply") and shown.contains("Hi.")
    expect not screen_after(editor, escape).contains("not saved")
    expect exit_after(editor, "wq") == 0 and read_file("inn/conversation.json") == full
  })
}

type Action = add | delete | undo | redo | save | reopen

test "in all the scripts that are ever saved, a number has only one line" (seed: u64)
    with Fs, Disk, FileInfo, FileControl = FakeDisk.new() {
  io.make_folders("inn")
  var rng = random.new(seed), app = App.new(storage.load("inn"))
  var recordings = Map<Text, Text>()
  for turn in 0..40 {
    match Action.all[rng.below(Action.all.size)] {
      :add => {
        app.start_line(:after, kind: :reply)
        if edit app.mode is :typing(draft) { draft.form.text = "Take {turn}." }
        app.accept_draft()
        expect app.has_unsaved_changes()
      }
      :delete => if app.selected() is not none { app.delete() }
      :undo => app.undo()
      :redo => app.redo()
      :reopen => app = App.new(storage.load("inn"))
      :save => {
        expect saving.save("inn", edit app)
        if app.selected() is none { continue }
        for row in io.read_text("inn/scripts/player.txt").lines() {
          (number, some(words)) = row.cut(' ') else continue
          if number.starts_with("#") { expect recordings.get_or_insert(number, words) == words }
        }
      }
    }
  }
}
