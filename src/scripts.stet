// The text of each speaker's script, for an actor or a translator: their lines, each after its
// cues.
import ./conversation { Conversation }
import ./line { Id, Line }
import ./wording

// The rows that a speaker's script starts with.
pub fn heading(speaker: Str) -> Text {
  "Parley script for {speaker}\nThis file is rewritten at each save.\n"
}

pub fn texts_by_speaker(talk: Conversation) -> Map<Text, Text> {
  cues = cues_by_id(talk)
  var texts = Map<Text, Text>()
  for each in talk.lines {
    (speaker, text) = utterance(each) else continue
    texts.get_or_insert_by(speaker, () => heading(speaker)).add(entry(each, text, cues))
  }

  texts
}

// Who says a line, and what they say.
pub fn utterance(spoken: Line) -> (Str, Str)? {
  match spoken.content {
    :speech(speech) => (speech.speaker, speech.text)
    :reply(reply) => (wording.player, reply.text)
    :jump(_) | :event(_) => none
  }
}

// A line's cues are the line that it's nested in, and those from which a jump goes to it.
fn cues_by_id(talk: Conversation) -> Map<Id, Set<Text>> {
  var cues = Map<Id, Set<Text>>()
  for row, parent in talk.parents() {
    (each, cue) = (talk.lines[row], talk.lines[parent else continue])
    cues.get_or_insert(each.target() else each.id, Set())
      .add("#{cue.id} {wording.quote(talk, cue)}")
  }

  cues
}

fn entry(spoken: Line, text: Str, cues: Map<Id, Set<Text>>) -> Text {
  var written = "\n"
  if cues.get(spoken.id) is some(own) {
    for cue in own { written.add("    after {cue}\n") }
  }

  written.add("#{spoken.id} {text}\n")
  for tag in wording.tags(spoken) { written.add("    {tag}\n") }
  written
}
