// What one row of the outline holds: a speech, a reply, a jump or an event.
import json { Json }
import unicode

// A line keeps its number for life, wherever it's moved.
pub type Id = Int where it >= 1

// Some text on one row, with no space at either end.
pub type Words = Text where is_words(it), "must be one line of text, with no space at either end"

// The name of a flag or a topic. These are typed in lists such as "paid, !drunk".
pub type Name = Text where is_name(it), "must be a name with no comma, that doesn't start with !"

fn is_words(text: Str) -> Bool {
  not text.is_empty() and unicode.trim(text) == text and not text.chars.any(is_control)
}

pub fn is_control(char: Char) -> Bool { char is '\x00'..='\x1f' | '\u{7f}'..='\u{9f}' }

fn is_name(text: Str) -> Bool {
  is_words(text) and not text.has(',') and not text.starts_with("!")
}

// A yes or a no for each of some flags.
pub type FlagValues = Map<Name, Bool>

// What a character says. The player has heard of a topic once a line has revealed it, and a line
// that mentions a topic takes that for granted.
pub data Speech { speaker: Words, text: Words, reveals: List<Name> = [], mentions: List<Name> = [] }

// What the player can choose to say.
pub data Reply {
  text: Words,
  requires: FlagValues = Map(),
  sets: FlagValues = Map(),
  reveals: List<Name> = [],
  mentions: List<Name> = [],
}

pub data Jump { target: Id }

// What may happen while the player is away from the conversation.
pub data Event {
  text: Words,
  requires: FlagValues = Map(),
  sets: FlagValues = Map(),
  reveals: List<Name> = [],
}

pub type Content = speech(Speech) | reply(Reply) | jump(Jump) | event(Event)

// The content is shared, so that the versions kept for undo don't each hold all of the text.
pub data Line { id: Id, depth: Size, content: Frozen<Content> }

pub Line is Json
pub Content is Json { tag = :member("type") }

pub fn Line.is_speech(self) -> Bool { @content is :speech(_) }
pub fn Line.is_reply(self) -> Bool { @content is :reply(_) }
pub fn Line.is_event(self) -> Bool { @content is :event(_) }

pub fn Line.target(self) -> Id? {
  if @content is :jump(jump) { jump.target } else { none }
}

// The deepest that the next row can be. Nothing is nested in a jump or an event.
pub fn Line.max_next_depth(self) -> Int {
  if @content is :jump(_) | :event(_) { @depth } else { @depth + 1 }
}

const no_flags: FlagValues = Map()

pub fn Line.requires(self) -> read FlagValues {
  match @content {
    :reply(reply) => reply.requires
    :event(event) => event.requires
    :speech(_) | :jump(_) => no_flags
  }
}

pub fn Line.sets(self) -> read FlagValues {
  match @content {
    :reply(reply) => reply.sets
    :event(event) => event.sets
    :speech(_) | :jump(_) => no_flags
  }
}

pub fn Line.reveals(self) -> [Name] {
  match @content {
    :speech(speech) => speech.reveals
    :reply(reply) => reply.reveals
    :event(event) => event.reveals
    :jump(_) => []
  }
}

pub fn Line.mentions(self) -> [Name] {
  match @content {
    :speech(speech) => speech.mentions
    :reply(reply) => reply.mentions
    :jump(_) | :event(_) => []
  }
}

pub fn is_same_kind(a: Content, b: Content) -> Bool {
  (a, b) is (:speech(_), :speech(_))
    | (:reply(_), :reply(_))
    | (:jump(_), :jump(_))
    | (:event(_), :event(_))
}
