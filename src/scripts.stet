// A script for each speaker, for an actor or a translator: their lines, each after its cues.
import unicode
import ./conversation { Conversation }
import ./line { Id, Line }
import ./wording

// File systems allow 255 bytes, and a save needs some for its temporary name.
const max_stem_bytes = 100

// Which file has whose script.
pub data Script { file_name: Text, speaker: Text }

// The speaker who had each file name before a save, starting with those who've had one longest.
pub type Holders = Map<Text, Text>

// The scripts as they're named in an empty folder.
pub fn of(talk: Conversation) -> List<Script> { avoiding(talk, Map(), _ => false) }

// Returns the scripts in the order that they were named, which puts the newcomers' last.
pub fn avoiding<E>(
  talk: Conversation,
  holders: Holders,
  is_in_the_way: fn(Str) -> Bool fails E,
) -> List<Script> {
  // Whoever has a line has one script, and no two scripts share a file.
  claim if succeeds {
    every each in talk.lines {
      if speaker_of(each) is some(speaker) {
        any script in result { script.speaker == speaker }
      }
    }
  }

  claim if succeeds { are_distinct(result) }

  // Nobody is given the name of another who still has a line.
  claim if succeeds {
    every script in result {
      every each in talk.lines {
        if speaker_of(each) is some(speaker) and holders.get(script.file_name) is some(holder) {
          holder != speaker or script.speaker == speaker
        }
      }
    }
  }

  var speakers = Set<Text>()
  for row, each in talk.lines {
    invariant every done in talk.lines[..row] {
      if speaker_of(done) is some(name) { speakers.has(name) }
    }

    (speaker, _) = utterance(each) else continue
    speakers.add(speaker)
  }

  var last_names = Map<Text, Text>()
  for name, holder in holders {
    if speakers.has(holder) { _ = last_names.get_or_insert(holder, name) }
  }

  // The newcomers are sorted, so that moving a branch doesn't change who gets which name.
  cast = Set.of(last_names.keys() + speakers.keys().sorted()).keys()

  prove every speaker in speakers { cast.has(speaker) }
  var scripts = List<Script>(), taken = Set<Text>()
  for at, speaker in cast {
    invariant scripts.size == at and are_distinct(scripts)
    invariant every k, script in scripts {
      script.speaker == cast[k] and taken.has(script.file_name)
    }

    file_name = first_free(speaker, last_names.get(speaker), name => {
      is_anothers = holders.get(name) is some(holder) and holder != speaker and speakers.has(holder)
      not (taken.has(name) or is_anothers or is_in_the_way(name))
    })

    taken.add(file_name)
    scripts.push(Script { file_name, speaker })
  }

  scripts
}

spec fn speaker_of(each: Line) -> Str? {
  match each.content {
    :speech(speech) => speech.speaker
    :reply(_) => "Player"
    :jump(_) | :event(_) => none
  }
}

spec fn are_distinct(scripts: [Script]) -> Bool {
  every a, one in scripts {
    every other in scripts[..a] {
      one.file_name != other.file_name and one.speaker != other.speaker
    }
  }
}

// The rows that a speaker's script starts with.
pub fn heading(speaker: Str) -> Text {
  "Parley script for {speaker}\nThis file is rewritten at each save.\n"
}

pub fn texts_by_speaker(talk: Conversation) -> Map<Text, Text> {
  cues = cues_by_id(talk)
  var texts = Map<Text, Text>()
  for each in talk.lines {
    (speaker, text) = utterance(each) else continue
    texts.get_or_insert_by(speaker, () => heading(speaker)).add(entry(each, text, cues))
  }

  texts
}

// Who says a line, and what they say.
fn utterance(spoken: Line) -> (Str, Str)? {
  match spoken.content {
    :speech(speech) => (speech.speaker, speech.text)
    :reply(reply) => (wording.player, reply.text)
    :jump(_) | :event(_) => none
  }
}

// A line's cues are the line that it's nested in, and those from which a jump goes to it.
fn cues_by_id(talk: Conversation) -> Map<Id, Set<Text>> {
  var cues = Map<Id, Set<Text>>()
  for row, parent in talk.parents() {
    (each, cue) = (talk.lines[row], talk.lines[parent else continue])
    cues.get_or_insert(each.target() else each.id, Set())
      .add("#{cue.id} {wording.quote(talk, cue)}")
  }

  cues
}

fn entry(spoken: Line, text: Str, cues: Map<Id, Set<Text>>) -> Text {
  var written = "\n"
  if cues.get(spoken.id) is some(own) {
    for cue in own { written.add("    after {cue}\n") }
  }

  written.add("#{spoken.id} {text}\n")
  for tag in wording.tags(spoken) { written.add("    {tag}\n") }
  written
}

// The name that a speaker's script has if nothing else does.
pub fn usual_name(speaker: Str) -> Text { "{stem_of(speaker)}.txt" }

// A name has only letters, digits and dashes, in one case, so it's safe on any disk.
fn stem_of(speaker: Str) -> Text {
  var spaced = ""
  for char in unicode.name_key(speaker).chars {
    spaced.push_char(if unicode.is_letter(char) or char.is_digit() { char } else { ' ' })
  }

  words = spaced.first_bytes(max_stem_bytes).words().list()
  if words.is_empty() { "speaker" } else { words.join("-") }
}

// Tries the usual name, then the one that the script had last, and then each number in turn.
fn first_free<E>(speaker: Str, last_name: Str?, is_free: fn(Str) -> Bool fails E) -> Text {
  usual = usual_name(speaker)
  if is_free(usual) { return usual }

  stem = stem_of(speaker)
  if last_name is some(last) and is_numbered(last, stem) and is_free(last) { return last }

  var number = 1
  loop {
    number += 1
    name = "{stem}-{number}.txt"
    if is_free(name) { return name }
  }
}

// A last name comes from a file, which anyone can edit.
fn is_numbered(name: Str, stem: Str) -> Bool {
  name.strip_prefix("{stem}-")?.strip_suffix(".txt")?.parse_digits(10) is not none
}
