// What becomes of unsaved work if the editor is interrupted, and how it's pointed out later.
import io
import random
import system { FakeDisk }
import unix
import server/scenarios {
  HostProcess, becomes_true, main_host, read_file, read_file_bytes, start_command, write_file,
}
import ../rescue
import ../test_helpers/examples
import ../test_helpers/keys { add_event, add_hand_in, ctrl_c, down, escape }
import ../test_helpers/machine {
  exit_after, has_file_with, on_machine, open, open_tavern, press, screen_of,
}
import ../test_helpers/screens { footer, without_spaces }

test "unsaved work outlives Ctrl-C and signals" with scenarios {
  signal: unix.SignalKind? = each(none, :term, :hup)
  on_machine(() => {
    editor = open()
    press(editor, "sAnn\tHello.\r", "Outline (not saved)")
    if signal is some(kind) { editor.signal(kind) } else { editor.type_text(ctrl_c) }
    expect editor.wait_for_exit(10s) is some(code) and code != 0
    expect has_file_with("inn/unsaved-1.json", "Hello.")
      and read_file("inn/conversation.json") is none
  })
}

test "unsaved work outlives the end of the input, and leaves what was rescued before"
    with scenarios {
  on_machine(() => {
    for text in ["First.", "Second."] {
      editor = open()
      press(editor, "sAnn\t{text}\r", "Outline (not saved)")
      editor.close_input()
      expect editor.wait_for_exit(10s) is some(code) and code != 0
    }

    expect has_file_with("inn/unsaved-1.json", "First.")
    write_file("inn/conversation.json", read_file("inn/unsaved-2.json") else panic("it's lost"))
    press(open(), "", "#1 Ann: Second.")
  })
}

test "a line that's still in the form isn't part of the rescued work" with scenarios {
  signal: unix.SignalKind? = each(none, :hup)
  on_machine(() => {
    editor = open_tavern()
    press(editor, "e Mine.\rrHalf a thought", "Half a thought")
    if signal is some(kind) { editor.signal(kind) } else { editor.type_text(ctrl_c) }
    expect editor.wait_for_exit(10s) == if signal is none { 130 } else { 129 }
    expect read_file("inn/unsaved-1.json")
      == examples.tavern.utf8_lossy().replace("Rat. Mind the step.", "Rat. Mind the step. Mine.")
  })
}

test "events and visits are part of the rescued work" with scenarios {
  is_quest = each(true, false)
  on_machine(() => {
    editor = open_tavern()
    press(editor, if is_quest { "{add_hand_in}{add_event}v" } else { "v" }, "many visits")
    expect exit_after(editor, ctrl_c) == 130
    expect has_file_with("inn/unsaved-1.json", `"many_visits":true`)
    if is_quest {
      expect read_file_bytes("inn/unsaved-1.json") == examples.quest
    }
  })
}

fn remove_folder() {
  main_host().edit_disk(disk => {
    disk.files.retain((path, _) => not path.starts_with("inn/"))
    disk.folders.retain((path, _) => not path.starts_with("inn"))
  })
}

test "unsaved work outlives Ctrl-C after its folder has gone" with scenarios {
  on_machine(() => {
    editor = open_tavern()
    press(editor, "e Mine.\r", "Outline (not saved)")
    remove_folder()
    press(editor, "w", "no such file or folder")
    expect exit_after(editor, ctrl_c) == 130
    expect has_file_with("inn/unsaved-1.json", "Mine.")
  })
}

type Mishap = folder_gone | file_in_its_place | disk_full | access_denied | name_taken

fn suffer(mishap: Mishap) {
  if mishap is :folder_gone | :file_in_its_place { remove_folder() }
  match mishap {
    :folder_gone => {}
    :file_in_its_place => write_file("inn", "shopping")
    :disk_full => main_host().edit_disk(disk => disk.free_bytes = 0)
    :access_denied => main_host().edit_disk(disk => disk.denied = ["inn"])
    :name_taken => write_file("inn/unsaved-1.json/notes.txt", "shopping")
  }
}

// What the user can get back from an editor that has ended: the file that it named, or else what
// it left on the terminal above its message.
fn left_behind(editor: HostProcess) -> Text {
  if editor.stderr().words().first_where(word => word.contains("unsaved-")) is some(word) {
    if read_file(word.trim_chars(ascii_set(`".:`))) is some(text) { return text }
  }

  end_of_full_screen = "{escape}[?1049l"
  (_, printed) = editor.terminal_output().cut_text(end_of_full_screen)
  (printed else "").cut_text("parley: ").0.replace("\r\n", "\n")
}

test "whatever has happened to the folder, an interrupted editor hands back all of the work"
    with scenarios {
  mishap = each(Mishap.all)
  signal: unix.SignalKind? = each(none, :term)
  on_machine(() => {
    editor = open_tavern()
    press(editor, "e Mine.\r", "Outline (not saved)")
    suffer(mishap)
    if signal is some(kind) { editor.signal(kind) } else { editor.type_text(ctrl_c) }
    expect editor.wait_for_exit(10s) == if signal is none { 130 } else { 143 }
    expect left_behind(editor)
      == examples.tavern.utf8_lossy().replace("Rat. Mind the step.", "Rat. Mind the step. Mine.")
  })
}

test "rescued work is pointed out at each opening, until the first key" with scenarios {
  on_machine(() => {
    closed = open_tavern()
    press(closed, "e Mine.\r", "Outline (not saved)")
    closed.signal(:hup)
    expect closed.wait_for_exit(10s) is not none
    rescued = read_file_bytes("inn/unsaved-1.json") else panic("it's lost")

    for _ in 0..2 {
      editor = open()
      press(editor, "", "None found")
      scenarios.wait(1m)
      expect screen_of(editor).contains("Rescued work is in unsaved-1.json.")
      expect screen_of(editor)
        .contains("To go on with it, quit and rename it to conversation.json.")
      editor.type_text(down)
      expect becomes_true(5s, () => not screen_of(editor).contains(".json"))
      expect exit_after(editor, "wq") == 0 and read_file_bytes("inn/unsaved-1.json") == rescued
    }

    scenarios.remove_file("inn/unsaved-1.json")
    editor = open()
    press(editor, "", "None found")
    expect not screen_of(editor).contains("Rescued")
  })
}

test "of many rescued files, the first three by number are named" with scenarios {
  on_machine(() => {
    for suffix in ["2", "3", "9", "10", "11", "old"] {
      write_file("inn/unsaved-{suffix}.json", examples.tavern)
    }

    write_file("inn/replaced-1.json", examples.tavern)
    press(open_tavern(), "", "in unsaved-2.json, unsaved-3.json, unsaved-9.json and 2 more.")
  })
}

// Names of rescued work, in order of number. The last three are as long as a disk allows.
fn rescued_names() -> List<Text> {
  short: List<Text> = ["0", "1", "2", "003", "9", "10", "11", "100", "9223372036854775808"]
  (short + ["1", "2", "3"].map(digit => digit.repeat(242))).map(number => "unsaved-{number}.json")
}

const lookalikes: List<Text> = [
  "unsaved-.json", "unsaved--4.json", "unsaved-+4.json", "unsaved-4a.json", "unsaved-4.5.json",
  "unsaved-4", "unsaved-4.json.bak", "my-unsaved-4.json", "replaced-4.json", "old/unsaved-4.json",
]

// Fills a folder with this rescued work, in any state, and with files that only look like some.
// Then it opens the folder, reads the message and saves.
fn check_opening(names: [Text], edit rng: random.Rng) {
  var files = Map<Text, Text>()
  for name in names + lookalikes.filter(_ => rng.below(2) == 0) {
    match rng.below(3) {
      0 => files["inn/{name}"] = examples.tavern.utf8_lossy()
      1 => files["inn/{name}"] = "damaged"
      else => files["inn/{name}/notes.txt"] = "It's a folder."
    }
  }

  for path, text in files { write_file(path, text) }
  if rng.below(2) == 0 { write_file("inn/conversation.json", examples.tavern) }
  editor = start_command("inn", has_terminal: true)
  press(editor, "", "None found")

  said = without_spaces(footer(screen_of(editor)))
  named = said.split_text("unsaved-").list()[1..].map(rest => "unsaved-{rest.cut('.').0}.json")
  expect named == names.first_items(3) and said.is_empty() == names.is_empty()
  expect said.contains("quitandrenameittoconversation.json.") == not names.is_empty()
  expect said.contains("more") == (names.size > 3)
  if names.size > 3 { expect said.contains("and{names.size - 3}more") }

  expect exit_after(editor, "wq") == 0
  for path, text in files { expect read_file(path) == text }
}

test "whatever rescued work a folder holds, the editor says so and leaves it alone" (seed: u64)
    with scenarios {
  on_machine(() => {
    var rng = random.new(seed)
    odds = 1 + rng.below(8)
    check_opening(rescued_names().filter(_ => rng.below(odds) == 0), edit rng)
  })
}

test "the message about rescued work can be read whole, even with the longest names"
    with scenarios {
  on_machine(() => {
    var rng = random.new(0)
    check_opening(rescued_names().last_items(each(0..5)), edit rng)
  })
}

test "a folder that can't be listed isn't taken for one with no rescued work"
    with Fs, Disk, FileInfo, FileControl = FakeDisk.new() {
  io.make_folders("inn")
  Fs.denied = ["inn"]
  expect rescue.notice("inn").starts_with("Can't look for rescued work: ")
}
