// Which files a save writes in scripts/, what it calls them, and which it leaves alone.
import system { FakeDisk }
import server/scenarios { HostProcess, becomes_true, write_file }
import ../app { App }
import ../conversation { Conversation }
import ../saving
import ../storage
import ../test_helpers/keys { ctrl_u, down, escape, home, select, shift_tab, speech_by }
import ../test_helpers/machine {
  exit_after, files_in_scripts, has_file_with, on_machine, open, open_tavern, press, screen_after,
  screen_of, script,
}
import ../test_helpers/screens { message }
import ../test_helpers/visitor { Visitor }

// Presses w, and waits for the message. Help is opened first, to clear any earlier one.
fn save_showing(editor: HostProcess, expected: Str) {
  editor.type_text("?")
  expect becomes_true(5s, () => not screen_of(editor).contains("Saved the"))
  editor.type_text(escape)
  scenarios.wait(1s)
  press(editor, "w", expected)
}

test "a script that's edited in place is rewritten" with scenarios {
  on_machine(() => {
    editor = open_tavern()
    save_showing(editor, "3 scripts.")
    original = script("marta.txt")
    write_file("inn/scripts/marta.txt", original + "Slower here.\n")
    save_showing(editor, "3 scripts.")
    expect files_in_scripts() == ["bard.txt", "marta.txt", "player.txt"]
    expect script("marta.txt") == original
  })
}

test "a speaker's script goes with them, and a copy of it stays" with scenarios {
  on_machine(() => {
    expect exit_after(open(), "sAnn\tHello.\rs{shift_tab}{ctrl_u}Bo\tHi.\rwq") == 0
    original = script("bo.txt")
    write_file("inn/scripts/bo-take1.txt", original)
    expect exit_after(open(), "{down}dwq") == 0
    expect files_in_scripts() == ["ann.txt", "bo-take1.txt"] and script("bo-take1.txt") == original
  })
}

test "in a folder with no list, a speaker's script still goes with them" with scenarios {
  on_machine(() => {
    expect exit_after(open(), "sAnn\tHello.\rs{shift_tab}{ctrl_u}Bo\tHi.\rwq") == 0
    scenarios.remove_file("inn/parley-scripts.json")
    expect exit_after(open(), "{down}dwq") == 0 and files_in_scripts() == ["ann.txt"]
  })
}

test "a translated copy of a script outlives a save" with scenarios {
  on_machine(() => {
    editor = open_tavern()
    save_showing(editor, "3 scripts.")
    french = script("marta.txt").replace("What will it be?", "Que prendrez-vous ?")
    write_file("inn/scripts/marta-french.txt", french)
    save_showing(editor, "Saved the conversation and 3 scripts.")
    expect files_in_scripts() == ["bard.txt", "marta-french.txt", "marta.txt", "player.txt"]
    expect script("marta-french.txt") == french
  })
}

test "an unedited copy outlives a save by the next editor" with scenarios {
  on_machine(() => {
    expect exit_after(open_tavern(), "wq") == 0
    original = script("marta.txt")
    write_file("inn/scripts/marta copy.txt", original)
    save_showing(open(), "Saved the conversation and 3 scripts.")
    expect files_in_scripts() == ["bard.txt", "marta copy.txt", "marta.txt", "player.txt"]
    expect script("marta copy.txt") == original
  })
}

test "a script steps aside for the user's file, until that has gone" with scenarios {
  on_machine(() => {
    write_file("inn/scripts/bard.txt", "Casting: a light tenor.")
    editor = open_tavern()
    for _ in 0..2 {
      save_showing(editor, "3 scripts.")
      expect script("bard.txt") == "Casting: a light tenor."
      expect files_in_scripts() == ["bard-2.txt", "bard.txt", "marta.txt", "player.txt"]
      expect script("bard-2.txt").contains("#15 Only Pip")
        and screen_of(editor).contains("bard-2.txt")
    }

    scenarios.remove_file("inn/scripts/bard.txt")
    save_showing(editor, "3 scripts.")
    expect files_in_scripts() == ["bard.txt", "marta.txt", "player.txt"]
    expect script("bard.txt").contains("#15 Only Pip") and not screen_of(editor).contains("bard")
  })
}

test "saving to quit waits for a script's new name to be read, but only once" with scenarios {
  on_machine(files: [("inn/scripts/ann.txt", "Casting.")], () => {
    editor = open()
    press(editor, "sAnn\tHello.\rqy", "To keep your files, it used ann-2.txt.")
    expect editor.exit_code() is none and exit_after(editor, "e Again.\rqy") == 0
  })
}

// The numbers of the lines in a script.
fn numbers_in(name: Str) -> Text {
  script(name).lines().filter(row => row.starts_with("#")).map(row => row.cut(' ').0).join(" ")
}

test "a new speaker doesn't take another's script, even after the folder is opened again"
    with scenarios {
  on_machine(() => {
    first = open_tavern()
    save_showing(first, "3 scripts.")
    martas = script("marta.txt")
    press(first, "{select(29)}{speech_by("(Marta)")}w", "4 scripts.")
    expect script("marta.txt") == martas and numbers_in("marta-2.txt") == "#30"
    expect screen_of(first).contains("The script for (Marta) is marta-2.txt.")
    expect exit_after(first, "q") == 0

    (second, asides) = (open(), script("marta-2.txt"))
    press(second, "{select(30)}{speech_by("MARTA")}qy", "The script for MARTA is marta-3.txt.")
    expect second.exit_code() is none and numbers_in("marta-3.txt") == "#31"
    expect script("marta.txt") == martas and script("marta-2.txt") == asides
    expect exit_after(second, "e Again.\rqy") == 0
  })
}

test "a script goes back to its usual name once the speaker who had that has gone" with scenarios {
  on_machine(() => {
    editor = open()
    press(editor, "sMarta?\tHello.\rw", "1 script.")
    expect files_in_scripts() == ["marta.txt"]
    press(editor, "{speech_by("Marta", "S")}w", "2 scripts.")
    expect numbers_in("marta.txt") == "#1" and numbers_in("marta-2.txt") == "#2"
    expect screen_of(editor).contains("The script for Marta is marta-2.txt.")
    press(editor, "{home}dw", "1 script.")
    expect files_in_scripts() == ["marta.txt"] and numbers_in("marta.txt") == "#2"
  })
}

// Gives a speech another speaker.
fn recast(id: Int, speaker: Str) -> Text { "{select(id)}e{shift_tab}{ctrl_u}{speaker}\r" }

test "a script keeps its number while a lower one is free, and leaves it for its usual name"
    with scenarios {
  on_machine(() => {
    editor = open()
    press(editor, "sAnn\tHello.\rw", "1 script.")
    press(editor, "{speech_by("ann")}w", "2 scripts.")
    press(editor, "{speech_by("(Ann)")}w", "3 scripts.")
    expect ["ann.txt", "ann-2.txt", "ann-3.txt"].map(name => numbers_in(name)) == ["#1", "#2", "#3"]

    expect message(screen_after(editor, "{recast(2, "Bo")}w"))
      == "Saved the conversation and 3 scripts."
    expect files_in_scripts() == ["ann-3.txt", "ann.txt", "bo.txt"]

    expect exit_after(editor, "{recast(1, "Bo")}qy") == 0
    expect files_in_scripts() == ["ann.txt", "bo.txt"]
    expect script("ann.txt").starts_with("Parley script for (Ann)\n")
  })
}

test "every save names a script that the user's file displaces, and only the first names a clash"
    with scenarios {
  on_machine(files: [("inn/scripts/bard.txt", "Casting.")], () => {
    editor = open_tavern()
    always_said = "Saved the conversation and 4 scripts. To keep your files, it used bard-2.txt."
    expect message(screen_after(editor, "{select(29)}{speech_by("(Marta)")}w"))
      == "{always_said} The script for (Marta) is marta-2.txt."
    expect message(screen_after(editor, "w")) == always_said
  })
}

test "saving to quit stays open if the scripts couldn't be written" with scenarios {
  on_machine(files: [("inn/parley-scripts.json", "shopping")], () => {
    editor = open()
    press(editor, "sAnn\tHello.\rqy", "but not its scripts")
    expect editor.exit_code() is none and has_file_with("inn/conversation.json", "Hello.")
  })
}

// Saves as an editor would that had opened the folder, and changed its conversation to `talk`. It
// returns the message, and whether "Save and quit" would stay open.
fn save_afresh(talk: Conversation) -> (Text, Bool) {
  var app = App.new(talk)
  app.saved = Frozen.of(storage.load("inn"))
  may_quit = saving.save("inn", edit app)
  (app.notice, not may_quit)
}

test "whatever the user does in scripts/, a save leaves their files and a script for each speaker" (
  seed: u64,
) with Fs, Disk, FileInfo, FileControl = FakeDisk.new() {
  var visitor = Visitor.new(seed)
  for _ in 0..5 {
    visitor.rummage()
    (notice, stays_open) = save_afresh(visitor.recast())
    visitor.check_save(notice, stays_open)
  }
}
