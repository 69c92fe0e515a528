// A speech, a reply or an event as it's being typed, and the reading of what was typed.
import unicode
import ./line { Content, Event, FlagValues, Name, Reply, Speech, Words }
import ./wording

pub type Kind = speech | reply | event

pub data Form {
  kind: Kind,
  speaker: Text = "",
  text: Text = "",
  requires: Text = "",
  sets: Text = "",
  reveals: Text = "",
  mentions: Text = "",
}

// What the user has to correct.
pub data Mistake { message: Text }

// Returns none for a jump, which has nothing to type.
pub fn Form.of(content: Content) -> Form? {
  match content {
    :speech(speech) => Form {
      kind: :speech,
      speaker: speech.speaker,
      text: speech.text,
      reveals: speech.reveals.join(", "),
      mentions: speech.mentions.join(", "),
    }
    :reply(reply) => Form {
      kind: :reply,
      text: reply.text,
      requires: wording.flag_list(reply.requires),
      sets: wording.flag_list(reply.sets),
      reveals: reply.reveals.join(", "),
      mentions: reply.mentions.join(", "),
    }
    :event(event) => Form {
      kind: :event,
      text: event.text,
      requires: wording.flag_list(event.requires),
      sets: wording.flag_list(event.sets),
      reveals: event.reveals.join(", "),
    }
    :jump(_) => none
  }
}

// `known_flags` are those that the conversation has already.
pub fn Form.content(self, known_flags: [Name]) -> Content {
  // Two flags with only a space between them are never taken for a new one.
  claim if succeeds and result is :reply(reply) {
    has_no_new_spaces(reply.requires, known_flags) and has_no_new_spaces(reply.sets, known_flags)
  }

  claim if succeeds and result is :event(event) {
    has_no_new_spaces(event.requires, known_flags) and has_no_new_spaces(event.sets, known_flags)
  }

  noun = if @kind is :event { "event" } else { "line" }
  text = words(@text) else fail Mistake { message: "The {noun} needs some text." }
  (reveals, mentions) = (topics(@reveals), topics(@mentions))
  if @kind is not :speech {
    (requires, sets) = (flags(@requires, known_flags), flags(@sets, known_flags))
    if @kind is :event { return :event(Event { text, requires, sets, reveals }) }
    return :reply(Reply { text, requires, sets, reveals, mentions })
  }

  speaker = words(@speaker) else fail Mistake { message: "The speech needs a speaker." }
  :speech(Speech { speaker, text, reveals, mentions })
}

spec fn has_no_new_spaces(values: FlagValues, known: [Name]) -> Bool {
  every name, _ in values {
    known.has(name) or not name.chars.any(char => char.is_space())
  }
}

// Returns none if it's blank.
fn words(typed: Str) -> Words? { Words.of(tidy(typed)) }

// A paste can hold tabs and line breaks, which become spaces.
fn tidy(typed: Str) -> Text {
  var text = ""
  for char in typed.chars {
    text.push_char(if line.is_control(char) { ' ' } else { char })
  }

  unicode.trim(text)
}

fn items(typed: Str) -> List<Text> {
  typed.split(',').map(tidy).filter(item => not item.is_empty())
}

fn topics(typed: Str) -> List<Name> {
  var found = List<Name>()
  for item in items(typed) {
    found.push_unique(Name.of(item) else fail Mistake { message: "A topic can't start with !." })
  }

  found
}

fn flags(typed: Str, known: [Name]) -> FlagValues {
  var found: FlagValues = Map()
  for item in items(typed) {
    name = Name.of(tidy(item.trim_prefix("!")))
      else fail Mistake { message: "Write a flag as paid for yes, or !paid for no." }

    // The advice comes first, so that a long paste can't push it off the screen.
    if name.chars.any(char => char.is_space()) and not known.has(name) {
      fail Mistake { message: "Put commas between flags. \"{item}\" has a space in it." }
    }

    value = not item.starts_with("!")
    if found.get(name) == not value { fail Mistake { message: "{name} can't be both yes and no." } }
    found[name] = value
  }

  found
}
