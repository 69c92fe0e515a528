// Opening a folder, saving its conversation, and quitting.
import file_details
import io
import system
import server/scenarios { main_host, read_file, read_file_bytes, start_command, write_file }
import ../test_helpers/examples
import ../test_helpers/keys { add_event, add_hand_in, down, end, escape }
import ../test_helpers/machine {
  exit_after, files_in_scripts, has_file_with, on_machine, open, open_tavern, press, screen_after,
  screen_of, script,
}
import ../test_helpers/outlines { sample }
import ../test_helpers/screens { footer, without_spaces }
import ../test_helpers/sessions { editor_of }

test "what's saved is there the next time, and what's discarded isn't" with scenarios {
  on_machine(() => {
    expect exit_after(open(), "sAnn\tHello.\rqy") == 0
    expect exit_after(open(), "e Oops.\rqn") == 0
    press(open(), "", "#1 Ann: Hello.  ")
    expect has_file_with("inn/scripts/ann.txt", "#1 Hello.\n")
    expect read_file("inn/unsaved-1.json") is none
  })
}

test "the quest opens as it was saved, and its event is in no script and keeps its number"
    with scenarios {
  on_machine(() => {
    expect exit_after(open_tavern(), "{add_hand_in}{add_event}vwq") == 0
    expect files_in_scripts() == ["bard.txt", "marta.txt", "player.txt"]
    expect files_in_scripts().all(name => not script(name).contains("Finds Morwen"))

    editor = open()
    shown = screen_after(editor, end)
    expect shown.contains("#32 ◆ Event: Finds Morwen") and shown.contains("Outline · many visits")
    expect shown.contains("None found") and exit_after(editor, "dwq") == 0
    press(open(), "rNext.\r", "#33 · > Next.")
  })
}

test "q asks first only if there's something to lose" {
  (keys, quits) = each(
    ("q", true),
    ("{down}Jq", false),
    ("{down}Juq", true),
    ("{down}Jwq", true),
    ("{down}Jq{escape}n", false),
    ("{down}Jqn", true),
    ("vq", false),
    ("vvq", true),
    ("vuq", true),
    ("vwq", true),
    ("vwuq", false),
  )
  var editor = editor_of(sample())
  editor.press(keys)
  expect editor.session.has_quit() == quits
}

test "switching the visits is unsaved work, until it's switched back" with scenarios {
  on_machine(() => {
    editor = open_tavern()
    press(editor, "v", "Outline (not saved) · many visits")
    press(editor, "q", "Save before quitting?")
    _ = screen_after(editor, escape)
    press(editor, "v", "Outline ─")
    expect exit_after(editor, "q") == 0
      and read_file_bytes("inn/conversation.json") == examples.tavern
  })
}

test "if a save fails, the editor says so and stays open" with scenarios {
  on_machine(() => {
    editor = open()
    main_host().edit_disk(disk => disk.free_bytes = 0)
    press(editor, "sAnn\tHello.\rqy", "Not saved:")
    expect editor.exit_code() is none
    press(editor, "q", "Save before quitting?")
  })
}

test "a read-only conversation opens with no warning, and a save that fails says so"
    with scenarios {
  on_machine(files: [("inn/conversation.json", examples.tavern)], () => {
    file_details.chmod("inn/conversation.json", 0o444)
    editor = open()
    press(editor, "", "None found")
    expect without_spaces(footer(screen_of(editor))).is_empty()
    press(editor, "vw", "Not saved:")
    expect read_file_bytes("inn/conversation.json") == examples.tavern
  })
}

test "a word that's changed outside the editor is kept, and saving to quit says where"
    with scenarios {
  on_machine(() => {
    editor = open_tavern()
    theirs = examples.tavern.utf8_lossy().replace("What will it be?", "What can it be?!")
    write_file("inn/conversation.json", theirs)
    press(editor, "e Mine.\rqy", "replaced-1.json")
    expect editor.exit_code() is none and read_file("inn/replaced-1.json") == theirs
    expect has_file_with("inn/conversation.json", "Mine.")
  })
}

test "a crash or a failing disk during a save leaves the old version or the new" with scenarios {
  on_machine(() => {
    expect exit_after(open(), "sAnn\tOld.\rqy") == 0
    editor = open()
    press(editor, "e New.\r", "Old. New.")
    simulate(() => {
      editor.type_text("qy")
      _ = editor.wait_for_exit(10s)
    })

    was_saved = editor.exit_code() == 0
    editor.signal(:kill)
    _ = editor.wait_for_exit(10s)
    press(open(), "", if was_saved { "Ann: Old. New." } else { "Ann: Old." })
  })
}

test "a second editor is kept out of the folder" with scenarios {
  on_machine(() => {
    first = open()
    second = start_command("inn", has_terminal: true)
    expect second.wait_for_exit(10s) == 1 and exit_after(first, "q") == 0
  })
}

test "a file that isn't a conversation is left alone" with scenarios {
  on_machine(files: [("inn/conversation.json", "shopping list")], () => {
    expect start_command("inn", has_terminal: true).wait_for_exit(10s) == 1
    expect read_file("inn/conversation.json") == "shopping list"
  })
}

test "a conversation.json that's a link to a file beside it is refused" with scenarios {
  on_machine(files: [("inn/real.json", examples.tavern)], () => {
    file_details.make_symlink("real.json", "inn/conversation.json")
    editor = start_command("inn", has_terminal: true)
    expect editor.wait_for_exit(10s) == 1
    expect editor.stderr().contains("it's a link, and has to be an ordinary file")
  })
}

test "a folder that's reached through a link opens and saves" with scenarios {
  on_machine(files: [("tavern/conversation.json", examples.tavern)], () => {
    file_details.make_symlink("tavern", "inn")
    expect exit_after(open(), "e Mine.\rqy") == 0
    expect has_file_with("tavern/conversation.json", "Mine.")
    expect has_file_with("tavern/scripts/marta.txt", "Mine.")
  })
}

// What can have the name conversation.json. `hard_link` is an ordinary file with a second name.
type Occupant = nothing | file | hard_link | folder | link(target: Text)

fn install(occupant: Occupant) {
  match occupant {
    :nothing => {}
    :file => write_file("inn/conversation.json", examples.tavern)
    :hard_link => file_details.make_hard_link("inn/real.json", "inn/conversation.json")
    :folder => io.make_folders("inn/conversation.json")
    :link(target) => file_details.make_symlink(system.any_path(target), "inn/conversation.json")
  }
}

const link_targets: List<Text> = [
  "real.json", "/here/inn/real.json", "missing.json", "../outside.json", "../missing.json", ".",
  "conversation.json",
]

test "whatever conversation.json is, the editor can save it, or refuses and changes nothing"
    with scenarios {
  others: List<Occupant> = [:nothing, :file, :hard_link, :folder]
  occupant = each(others + link_targets.map(target => Occupant.link(target)))
  files: List<(Str, [u8])> = [("inn/real.json", examples.tavern), ("outside.json", examples.tavern)]
  on_machine(files: files, () => {
    install(occupant)
    if occupant is :nothing | :file | :hard_link {
      expect exit_after(open(), "rMine.\rqy") == 0
      expect has_file_with("inn/conversation.json", "Mine.")
      return
    }

    before = (io.list("inn"), main_host().edit_disk(disk => disk.files))
    editor = start_command("inn", has_terminal: true)
    expect editor.wait_for_exit(10s) == 1
    expect editor.stderr().contains("it's a link") == (occupant is :link(_))
    expect (io.list("inn"), main_host().edit_disk(disk => disk.files)) == before
  })
}
