// Keeps a conversation in its folder.
import io
import json { Json }
import ./conversation { Conversation }
import ./line { Id, Line }

const file_name = "conversation.json"

data Saved { next_id: Id, many_visits: Bool = false, lines: List<Line> }
Saved is Json { is_saved = true }

// Each line has a row of its own in the file, which keeps a diff readable. One visit is left
// unsaid, so that such a file is just as earlier versions wrote it.
pub fn encode(talk: Conversation) -> Text {
  rows = talk.lines.map(each => "\n  {json.encode(each)}")
  visits = if talk.has_many_visits { `"many_visits":true,` } else { "" }
  "\{\"next_id\":{talk.next_id},{visits}\"lines\":[{rows.join(",")}\n]}\n"
}

// It's strict, since a misspelled field would otherwise be ignored, and lost at the next save.
fn decode(bytes: [u8]) -> Conversation {
  saved = json.decode_strict<Saved>(bytes)
  Conversation.of(saved.lines, saved.next_id, saved.many_visits)
}

fn read_file(folder: Path) -> List<u8>? {
  io.read("{folder}/{file_name}") catch io.Error { reason: :missing, .. } { none }
}

pub data Linked {}

pub Linked is Shown {
  fn text(self) -> LogLine { "it's a link, and has to be an ordinary file" }
}

// A folder that has no conversation yet gives an empty one.
pub fn load(folder: Path) -> Conversation {
  // A link could be read, but never saved.
  if io.stat_no_follow("{folder}/{file_name}")?.kind == :link { fail Linked {} }

  decode(read_file(folder) else return Conversation.new())
}

// `expected` is what was last loaded or saved. If someone has changed the file since, their version
// is kept too, and this returns its name.
pub fn save(folder: Path, talk: Conversation, expected: Conversation) -> Text? {
  // A write that fails is never hidden from the caller.
  claim if succeeds { io.save returned _ }

  var kept: Text? = none
  if read_file(folder) is some(bytes) and not holds(bytes, expected) and not holds(bytes, talk) {
    kept = save_aside(folder, "replaced", bytes)
  }

  io.save("{folder}/{file_name}", encode(talk))
  kept
}

fn holds(bytes: [u8], talk: Conversation) -> Bool {
  (decode(bytes) == talk) catch _ { false }
}

// Keeps work that the user neither saved nor gave up, and returns the file's name. The folder may
// have been moved or removed since it was opened.
pub fn rescue(folder: Path, talk: Conversation) -> Text {
  io.make_folders(folder)
  save_aside(folder, "unsaved", encode(talk))
}

// The names of the rescued work that the folder holds, in order of number.
pub fn rescued_names(folder: Path) -> List<Text> uses files.read {
  numbered = io.list_names(folder).filter_map(name => (try rescue_number(name), name))
  numbered.sorted_by(((digits, _)) => (digits.size, digits[..])).map(((_, name)) => name)
}

// The digits in a name such as unsaved-12.json, less leading zeros. They may not fit in an Int.
fn rescue_number(name: Str) -> Text? {
  digits = try (try name.strip_prefix("unsaved-")).strip_suffix(".json")
  if digits.is_empty() or not digits.bytes.all(byte => byte.is_digit()) { return none }
  digits[digits.skip(0, "0")..]
}

// Saves under the first numbered name that's free, and returns it.
fn save_aside(folder: Path, prefix: Str, bytes: [u8]) -> Text {
  var number = 0
  loop {
    number += 1
    name = "{prefix}-{number}.json"
    io.save_new("{folder}/{name}", bytes) catch io.Error { reason: :exists, .. } { continue }
    return name
  }
}
