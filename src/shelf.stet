// Keeps the scripts in scripts/, among files that belong to the user.
//
// A copy of a script looks just like one, and the user can put another file in a script's place. So
// a file is the editor's only if it's in the list of what the editor wrote, and still has the
// heading of the speaker that it's listed for.
import io
import json { Json }
import ./conversation { Conversation }
import ./scripts { Holders, Script }

const list_name = "parley-scripts.json"

// Those who've had a script longest come first.
data Written { scripts: List<Script> }
Written is Json { is_saved = true }

pub data DamagedList {}

pub DamagedList is Shown {
  fn text(self) -> LogLine { "parley-scripts.json isn't a list of scripts" }
}

pub data Outcome {
  count: Size,
  // The names of the scripts that the user's files kept from their usual ones.
  displaced: List<Text>,
  // The scripts that have just had to take another name than their usual one, for any reason.
  renamed: List<Script>,
}

// Writes a script for each speaker, and removes those of speakers who've gone. `previous` is the
// conversation that the folder had before this save.
pub fn save(folder: Path, talk: Conversation, previous: Conversation) -> Outcome {
  shelf: Path = "{folder}/scripts"
  io.make_folders(shelf)

  // Earlier versions kept no list, but named the scripts as in an empty folder.
  var listed = read_list(folder)
  earlier = listed else scripts.of(previous)
  own = Set.of(still_there(shelf, earlier))
  own_names = file_names(own.keys())

  current = scripts.avoiding(talk, holders(earlier, own), name => is_users(shelf, own_names, name))
  unusual = current.filter(script => script.file_name != scripts.usual_name(script.speaker))
  displaced =
    unusual.filter(script => is_users(shelf, own_names, scripts.usual_name(script.speaker)))

  // A script is listed before it's written and until it's removed, so a crash can't disown one.
  update_list(folder, edit listed, Set.of(current).union(own).keys())
  texts = scripts.texts_by_speaker(talk)
  for script in current {
    (path, text): (Path, Str) = ("{shelf}/{script.file_name}", texts[script.speaker])
    if own_names.has(script.file_name) { io.save(path, text) } else { io.save_new(path, text) }
  }

  for name in own_names.difference(file_names(current)) { io.remove("{shelf}/{name}") }
  update_list(folder, edit listed, current)

  Outcome {
    count: current.size,
    displaced: displaced.map(script => script.file_name),
    renamed: unusual.filter(script => not own.has(script)),
  }
}

// Only the disk knows which names are the same, as Bard.txt and bard.txt may be.
fn is_users(shelf: Path, own_names: Set<Text>, name: Str) -> Bool {
  not own_names.has(name) and io.stat_no_follow("{shelf}/{name}") is not none
}

// A name is still a speaker's if their file has been taken away, as to be recorded. After a crash,
// a name can be listed twice, and then the file says whose it is.
fn holders(listed: [Script], own: Set<Script>) -> Holders {
  var found: Holders = Map()
  for script in listed {
    if own.has(script) or not found.has(script.file_name) {
      found[script.file_name] = script.speaker
    }
  }

  found
}

fn file_names(of: [Script]) -> Set<Text> { Set.of(of.map(script => script.file_name)) }

fn read_list(folder: Path) -> List<Script>? {
  bytes = io.read("{folder}/{list_name}") catch io.Error { reason: :missing, .. } { return none }
  written = json.decode_strict<Written>(bytes) catch _ { fail DamagedList {} }
  written.scripts
}

fn update_list(folder: Path, edit listed: List<Script>?, wanted: List<Script>) {
  if listed == wanted { return }
  io.save("{folder}/{list_name}", json.pretty(json.encode(Written { scripts: wanted })) + "\n")
  listed = wanted
}

// The names come from a listing, since some disks would also open a file that's been renamed to
// another case.
fn still_there(shelf: Path, listed: [Script]) -> List<Script> {
  files = Set.of(io.list(shelf).filter(entry => entry.stat.kind is :file).map(entry => entry.name))
  listed.filter(script => files.has(script.file_name) and has_heading(shelf, script))
}

// A text editor may have added a byte-order mark, or changed the line endings. A file that we may
// not read can't show that it's a script.
fn has_heading(shelf: Path, script: Script) -> Bool {
  heading = scripts.heading(script.speaker)
  file = io.open("{shelf}/{script.file_name}") catch io.Error { reason: :denied, .. } {
    return false
  }

  start = file.reader(max_bytes: 2 * heading.size).read_all()
  start.utf8_lossy().trim_prefix("\u{feff}").replace("\r\n", "\n").starts_with(heading)
}
