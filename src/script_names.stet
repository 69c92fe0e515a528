// Chooses the name of the file for each speaker's script.
//
// The speakers take turns, starting with whoever has had a script longest. Each takes the first
// free name of these: their usual one, the one that they had last, and then each number in turn. A
// name is free unless a file of the user's has it, someone has just taken it, or it was another's
// who still has a line.
import unicode
import ./conversation { Conversation }
import ./line { Line }
import ./scripts

// File systems allow 255 bytes, and a save needs some for its temporary name.
const max_stem_bytes = 100

// Which file has whose script.
pub data Script { file_name: Text, speaker: Text }

// What a folder has from earlier saves, by file name.
pub data Earlier {
  // Whose each name is, starting with those who've had one longest.
  holders: Map<Text, Text> = Map(),
  // The scripts that are still there. Every other file is the user's.
  present: Map<Text, Script> = Map(),
}

// A name is still a speaker's if their file has been taken away, as to be recorded. After a crash,
// a name can be listed twice, and then the file says whose it is.
pub fn Earlier.new(listed: [Script], present: [Script]) -> Earlier {
  var holders = Map<Text, Text>()
  for script in listed { _ = holders.get_or_insert(script.file_name, script.speaker) }
  for script in present { holders[script.file_name] = script.speaker }
  Earlier { holders, present: Map.of(present, script => (script.file_name, script)) }
}

// Why a script has its name.
pub type Reason =
  | usual
  // A file of the user's has the usual name.
  | users_file
  // The usual name is another speaker's, and no file of the user's has it.
  | other_speaker

// `is_new` is false if the folder already has this script under this name.
pub data Choice { script: Script, reason: Reason, is_new: Bool }

pub fn in_empty_folder(talk: Conversation) -> List<Script> {
  choose(talk, Earlier {}, _ => false).map(choice => choice.script)
}

// Returns the choices in the order that they were made. `exists` asks the disk for a name, since
// only that knows which names are the same, as Bard.txt and bard.txt may be.
pub fn choose<E>(
  talk: Conversation,
  earlier: Earlier,
  exists: fn(Str) -> Bool fails E,
) -> List<Choice> {
  // Whoever has a line has one script, and no two scripts share a file.
  claim if succeeds {
    every each in talk.lines {
      if speaker_of(each) is some(speaker) {
        any choice in result { choice.script.speaker == speaker }
      }
    }
  }

  claim if succeeds { are_distinct(result) }

  // Nobody is given the name of another who still has a line.
  claim if succeeds {
    every choice in result {
      every each in talk.lines {
        if speaker_of(each) is some(speaker)
            and earlier.holders.get(choice.script.file_name) is some(holder) {
          holder != speaker or choice.script.speaker == speaker
        }
      }
    }
  }

  cast = cast_in_turn(talk, earlier)
  var choices = List<Choice>(), taken = Set<Text>()
  for turn, speaker in cast.keys() {
    invariant choices.size == turn and are_distinct(choices)
    invariant every at, choice in choices {
      choice.script.speaker == cast.keys()[at] and taken.has(choice.script.file_name)
    }

    file_name = first_free(speaker, last_name: cast[speaker], name => {
      is_anothers =
        earlier.holders.get(name) is some(holder) and holder != speaker and cast.has(holder)
      not (taken.has(name) or is_anothers or earlier.is_users(name, exists))
    })

    taken.add(file_name)
    script = Script { file_name, speaker }
    choices.push(Choice {
      script,
      reason: reason_for(script, earlier, exists),
      is_new: earlier.present.get(file_name) != script,
    })
  }

  choices
}

spec fn speaker_of(each: Line) -> Str? {
  match each.content {
    :speech(speech) => speech.speaker
    :reply(_) => "Player"
    :jump(_) | :event(_) => none
  }
}

spec fn are_distinct(choices: [Choice]) -> Bool {
  every a, one in choices {
    every other in choices[..a] {
      one.script.file_name != other.script.file_name and one.script.speaker != other.script.speaker
    }
  }
}

// Everyone who has a line, in the order that they choose, with the name that each had last.
fn cast_in_turn(talk: Conversation, earlier: Earlier) -> Map<Text, Text?> {
  claim every each in talk.lines {
    if speaker_of(each) is some(speaker) { result.has(speaker) }
  }

  var speakers = Set<Text>()
  for row, each in talk.lines {
    invariant every done in talk.lines[..row] {
      if speaker_of(done) is some(name) { speakers.has(name) }
    }

    (speaker, _) = scripts.utterance(each) else continue
    speakers.add(speaker)
  }

  var cast = Map<Text, Text?>()
  for name, holder in earlier.holders {
    if speakers.has(holder) { _ = cast.get_or_insert(holder, name) }
  }

  // The newcomers are sorted, so that moving a branch doesn't change who gets which name.
  by_name = speakers.keys().sorted()
  for at, speaker in by_name {
    invariant every done in by_name[..at] { cast.has(done) }

    _ = cast.get_or_insert(speaker, none)
  }

  cast
}

fn Earlier.is_users<E>(self, name: Str, exists: fn(Str) -> Bool fails E) -> Bool {
  not @present.has(name) and exists(name)
}

fn reason_for<E>(script: Script, earlier: Earlier, exists: fn(Str) -> Bool fails E) -> Reason {
  usual = usual_name(script.speaker)
  if script.file_name == usual { return :usual }
  if earlier.is_users(usual, exists) { :users_file } else { :other_speaker }
}

// The name that a speaker's script has if nothing else does.
fn usual_name(speaker: Str) -> Text { "{stem_of(speaker)}.txt" }

// A name has only letters, digits and dashes, in one case, so it's safe on any disk.
fn stem_of(speaker: Str) -> Text {
  var spaced = ""
  for char in unicode.name_key(speaker).chars {
    spaced.push_char(if unicode.is_letter(char) or char.is_digit() { char } else { ' ' })
  }

  words = spaced.first_bytes(max_stem_bytes).words().list()
  if words.is_empty() { "speaker" } else { words.join("-") }
}

fn first_free<E>(speaker: Str, last_name: Str?, is_free: fn(Str) -> Bool fails E) -> Text {
  usual = usual_name(speaker)
  if is_free(usual) { return usual }

  stem = stem_of(speaker)
  if last_name is some(last) and is_numbered(last, stem) and is_free(last) { return last }

  var number = 1
  loop {
    number += 1
    name = "{stem}-{number}.txt"
    if is_free(name) { return name }
  }
}

// A last name comes from a file, which anyone can edit.
fn is_numbered(name: Str, stem: Str) -> Bool {
  name.strip_prefix("{stem}-")?.strip_suffix(".txt")?.parse_digits(10) is not none
}
