// How lines are written out for people.
import ./conversation { Conversation }
import ./line { FlagValues, Line }

pub const player = "Player"

// Writes flags as they're typed, as in "paid, !drunk".
pub fn flag_list(flags: FlagValues) -> Text {
  flags.map((name, value) => "{if value { "" } else { "!" }}{name}").join(", ")
}

// Who says a line and what they say. For a jump, it's where that goes, and for an event, what
// happens.
pub fn quote(talk: Conversation, line: Line) -> Text {
  match line.content {
    :speech(speech) => "{speech.speaker}: {speech.text}"
    :reply(reply) => "{player}: {reply.text}"
    :jump(jump) => "→ #{jump.target} {quote(talk, talk.line(jump.target))}"
    :event(event) => "Event: {event.text}"
  }
}

// A line's flags and topics, as in ["requires !paid", "reveals Tam"].
pub fn tags(line: Line) -> List<Text> {
  var found = List<Text>()
  if not line.requires().is_empty() { found.push("requires {flag_list(line.requires())}") }
  if not line.sets().is_empty() { found.push("sets {flag_list(line.sets())}") }
  if not line.reveals().is_empty() { found.push("reveals {line.reveals().join(", ")}") }
  if not line.mentions().is_empty() { found.push("mentions {line.mentions().join(", ")}") }
  found
}
