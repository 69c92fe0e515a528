// A script for each speaker, for an actor or a translator: their lines, each after its cues.
import unicode
import ./conversation { Conversation }
import ./line { Id, Line }
import ./wording

// File systems allow 255 bytes, and a save needs some for its temporary name.
const max_stem_bytes = 100

// Which file has whose script.
pub data Script { file_name: Text, speaker: Text }

// The scripts under their usual names, which they have if no other file is in the way.
pub fn of(talk: Conversation) -> List<Script> { avoiding(talk, _ => false) }

pub fn avoiding<E>(talk: Conversation, is_in_the_way: fn(Str) -> Bool fails E) -> List<Script> {
  var speakers = Set<Text>(), taken = Set<Text>()
  for each in talk.lines {
    (speaker, _) = utterance(each) else continue
    speakers.add(speaker)
  }

  // The speakers are sorted, so that moving a branch doesn't change who gets which name.
  speakers.keys()
    .sorted()
    .map(speaker => Script { file_name: free_name(speaker, edit taken, is_in_the_way), speaker })
}

// The rows that a speaker's script starts with.
pub fn heading(speaker: Str) -> Text {
  "Parley script for {speaker}\nThis file is rewritten at each save.\n"
}

pub fn texts_by_speaker(talk: Conversation) -> Map<Text, Text> {
  cues = cues_by_id(talk)
  var texts = Map<Text, Text>()
  for each in talk.lines {
    (speaker, text) = utterance(each) else continue
    texts.get_or_insert_by(speaker, () => heading(speaker)).add(entry(each, text, cues))
  }

  texts
}

// Who says a line, and what they say.
fn utterance(spoken: Line) -> (Str, Str)? {
  match spoken.content {
    :speech(speech) => (speech.speaker, speech.text)
    :reply(reply) => (wording.player, reply.text)
    :jump(_) => none
  }
}

// A line's cues are the line that it's nested in, and those from which a jump goes to it.
fn cues_by_id(talk: Conversation) -> Map<Id, Set<Text>> {
  var cues = Map<Id, Set<Text>>()
  for row, parent in talk.parents() {
    (each, cue) = (talk.lines[row], talk.lines[parent else continue])
    cues.get_or_insert(each.target() else each.id, Set())
      .add("#{cue.id} {wording.quote(talk, cue)}")
  }

  cues
}

fn entry(spoken: Line, text: Str, cues: Map<Id, Set<Text>>) -> Text {
  var written = "\n"
  if cues.get(spoken.id) is some(own) {
    for cue in own { written.add("    after {cue}\n") }
  }

  written.add("#{spoken.id} {text}\n")
  for tag in wording.tags(spoken) { written.add("    {tag}\n") }
  written
}

// A name has only letters, digits and dashes, in one case, so it's safe on any disk.
fn free_name<E>(
  speaker: Str,
  edit taken: Set<Text>,
  is_in_the_way: fn(Str) -> Bool fails E,
) -> Text {
  var spaced = ""
  for char in unicode.name_key(speaker).chars {
    spaced.push_char(if unicode.is_letter(char) or char.is_digit() { char } else { ' ' })
  }

  words = spaced.first_bytes(max_stem_bytes).words().list()
  stem: Text = if words.is_empty() { "speaker" } else { words.join("-") }
  var name = "{stem}.txt", number = 1
  while not taken.add(name) or is_in_the_way(name) {
    number += 1
    name = "{stem}-{number}.txt"
  }

  name
}
