// Keeps the scripts in scripts/, among files that belong to the user.
//
// A copy of a script looks just like one, and the user can put another file in a script's place. So
// a file is the editor's only if it's in the list of what the editor wrote, and still has the
// heading of the speaker that it's listed for.
import io
import json { Json }
import ./conversation { Conversation }
import ./script_names { Choice, Earlier, Script }
import ./scripts

const list_name = "parley-scripts.json"

// Those who've had a script longest come first.
data Written { scripts: List<Script> }
Written is Json { is_saved = true }

pub data DamagedList {}

pub DamagedList is Shown {
  fn text(self) -> LogLine { "parley-scripts.json isn't a list of scripts" }
}

// Writes a script for each speaker, and removes those of speakers who've gone. `previous` is the
// conversation that the folder had before this save. It returns how each script was named.
pub fn save(folder: Path, talk: Conversation, previous: Conversation) -> List<Choice> {
  shelf: Path = "{folder}/scripts"
  io.make_folders(shelf)

  // Earlier versions kept no list, but named the scripts as in an empty folder.
  var listed = read_list(folder)
  earlier = look_over(shelf, listed else script_names.in_empty_folder(previous))
  choices =
    script_names.choose(talk, earlier, name => io.stat_no_follow("{shelf}/{name}") is not none)
  current = choices.map(choice => choice.script)

  // A script is listed before it's written and until it's removed, so a crash can't disown one.
  update_list(folder, edit listed, Set.of(current + earlier.present.values()).keys())
  replace_scripts(shelf, talk, earlier, current)
  update_list(folder, edit listed, current)
  choices
}

fn replace_scripts(shelf: Path, talk: Conversation, earlier: Earlier, current: [Script]) {
  texts = scripts.texts_by_speaker(talk)
  for script in current {
    (path, text): (Path, Str) = ("{shelf}/{script.file_name}", texts[script.speaker])
    if earlier.present.has(script.file_name) {
      io.save(path, text)
    } else {
      io.save_new(path, text)
    }
  }

  in_use = Set.of(current.map(script => script.file_name))
  for name, _ in earlier.present {
    if not in_use.has(name) { io.remove("{shelf}/{name}") }
  }
}

fn read_list(folder: Path) -> List<Script>? {
  bytes = io.read("{folder}/{list_name}") catch io.Error { reason: :missing, .. } { return none }
  written = json.decode_strict<Written>(bytes) catch _ { fail DamagedList {} }
  written.scripts
}

fn update_list(folder: Path, edit listed: List<Script>?, wanted: List<Script>) {
  if listed == wanted { return }
  io.save("{folder}/{list_name}", json.pretty(json.encode(Written { scripts: wanted })) + "\n")
  listed = wanted
}

// Finds which of the listed scripts are still there. It goes by a listing of the folder, since some
// disks would also open a file that's been renamed to another case.
fn look_over(shelf: Path, listed: [Script]) -> Earlier {
  files = Set.of(io.list(shelf).filter(entry => entry.stat.kind is :file).map(entry => entry.name))
  present = listed.filter(script => files.has(script.file_name) and has_heading(shelf, script))
  Earlier.new(listed, present)
}

// A text editor may have added a byte-order mark, or changed the line endings. A file that we may
// not read can't show that it's a script.
fn has_heading(shelf: Path, script: Script) -> Bool {
  heading = scripts.heading(script.speaker)
  file = io.open("{shelf}/{script.file_name}") catch io.Error { reason: :denied, .. } {
    return false
  }

  start = file.reader(max_bytes: 2 * heading.size).read_all()
  start.utf8_lossy().trim_prefix("\u{feff}").replace("\r\n", "\n").starts_with(heading)
}
