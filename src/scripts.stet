// A script for each speaker, for an actor or a translator: their lines, each after its cues.
import unicode
import ./conversation { Conversation }
import ./line { Id, Line }
import ./wording

// Every script starts with this, which tells one from a file that someone else put beside it.
pub const heading = "Parley script for "

// File systems allow 255 bytes, and a save needs some for its temporary name.
const max_stem_bytes = 100

pub data Script { file_name: Text, text: Text }

pub fn of(talk: Conversation) -> List<Script> {
  cues = cues_by_id(talk)
  var parts = Map<Text, List<Text>>()
  for each in talk.lines {
    (speaker, text): (Str, Str) = match each.content {
      :speech(speech) => (speech.speaker, speech.text)
      :reply(reply) => (wording.player, reply.text)
      :jump(_) => continue
    }

    parts.get_or_insert(speaker, []).push(entry(each, text, cues))
  }

  // The speakers are sorted, so that moving a branch doesn't change who gets which name.
  var taken = Set<Text>()
  parts.keys().sorted().map(speaker => Script {
    file_name: free_name(speaker, edit taken),
    text: "{heading}{speaker}\nThis file is rewritten at each save.\n{parts[speaker].join("")}",
  })
}

// A line's cues are the line that it's nested in, and those from which a jump goes to it.
fn cues_by_id(talk: Conversation) -> Map<Id, Set<Text>> {
  var cues = Map<Id, Set<Text>>()
  for row, parent in talk.parents() {
    (each, cue) = (talk.lines[row], talk.lines[parent else continue])
    cues.get_or_insert(each.target() else each.id, Set())
      .add("#{cue.id} {wording.quote(talk, cue)}")
  }

  cues
}

fn entry(spoken: Line, text: Str, cues: Map<Id, Set<Text>>) -> Text {
  var written = "\n"
  if cues.get(spoken.id) is some(own) {
    for cue in own { written.add("    after {cue}\n") }
  }

  written.add("#{spoken.id} {text}\n")
  for tag in wording.tags(spoken) { written.add("    {tag}\n") }
  written
}

// A name has only letters, digits and dashes, in one case, so it's safe on any disk.
fn free_name(speaker: Str, edit taken: Set<Text>) -> Text {
  var spaced = ""
  for char in unicode.name_key(speaker).chars {
    spaced.push_char(if unicode.is_letter(char) or char.is_digit() { char } else { ' ' })
  }

  words = spaced.first_bytes(max_stem_bytes).words().list()
  stem: Text = if words.is_empty() { "speaker" } else { words.join("-") }
  var name = "{stem}.txt", number = 1
  while not taken.add(name) {
    number += 1
    name = "{stem}-{number}.txt"
  }

  name
}
