// Builds conversations for tests from text such as this, where a line's id is its line number:
//
//     Marta: What will it be? | reveals ale
//       > An ale. | requires !paid | sets paid | mentions ale
//         -> 1
//     * The ale wears off | requires paid | sets !paid
import random
import ../conversation { Conversation, Place, Side }
import ../line { Content, Event, FlagValues, Jump, Line, Name, Reply, Speech, Words }

pub fn outline(text: Str) -> Conversation {
  var lines = List<Line>()
  for row, written in text.lines() {
    depth = (written.size - written.trim_start().size) / 2
    lines.push(Line { id: row + 1, depth, content: Frozen.of(content(written.trim())) })
  }

  Conversation.of(lines, lines.size + 1) catch e { panic("{e}") }
}

pub fn content(written: Str) -> Content {
  if written.strip_prefix("-> ") is some(id) {
    return :jump(Jump { target: id.to_int() else panic("bad jump") })
  }

  parts = written.split('|').map(part => part.trim())
  (reveals, mentions) = (tags(parts, "reveals "), tags(parts, "mentions "))
  (requires, sets) = (flags(parts, "requires "), flags(parts, "sets "))
  if parts[0].strip_prefix("* ") is some(text) {
    return :event(Event { text, requires, sets, reveals })
  }

  if parts[0].strip_prefix("> ") is some(text) {
    return :reply(Reply { text, requires, sets, reveals, mentions })
  }

  (speaker, some(text)) = parts[0].cut_text(": ") else panic("bad speech")
  :speech(Speech { speaker, text, reveals, mentions })
}

fn tags(parts: [Str], prefix: Str) -> List<Name> {
  parts.filter_map(part => part.strip_prefix(prefix)).flat_map(list => list.words().map(name))
}

fn name(word: Str) -> Name { word }

fn flags(parts: [Str], prefix: Str) -> FlagValues {
  words = parts.filter_map(part => part.strip_prefix(prefix)).flat_map(list => list.words().list())
  Map.of(words, word => (name(word.trim_prefix("!")), not word.starts_with("!")))
}

// The ids in order, each after a dot for every level of its depth, as in "1 .2 ..3".
pub fn shape(talk: Conversation) -> Text {
  talk.lines.map(line => "{".".repeat(line.depth)}{line.id}").join(" ")
}

pub fn with_many_visits(take talk: Conversation) -> Conversation {
  if not talk.has_many_visits { talk.switch_visits() }
  talk
}

// A short conversation with nothing wrong in it.
pub fn sample() -> Conversation {
  outline("""
    Marta: What will it be?
      > An ale. | requires !paid | sets paid
        Marta: Old Tam went missing. | reveals Tam
          -> 1
      > Any work? | requires paid
        Marta: Find him.
          > Where did Tam go? | mentions Tam
            Bard: To the mill.
      > Goodbye.
    """)
}

// Only a player who has set all of eleven flags gets to #3, so it takes a long search to find.
pub fn far_off() -> Conversation {
  flags = List.filled_by(11, at => "f{at}")
  outline(
    "A: Well?\n  > Done. | requires {flags.join(" ")}\n    A: At last.\n"
      + "  > Never. | requires never\n  > Bye.\n"
      + flags.map(flag => "* Errand | sets {flag}").join("\n")
  )
}

// The choices that a generated line is made from. They're few, so that lines often share a flag.
pub data Sketch { kind: Kind, rise: Small, target: u8, requires: Flags, sets: Flags, topic: Topic }
pub type Kind = speech | reply | another_reply | jump
pub type Small = Int where 0 <= it <= 3
pub type Flags = (Bool?, Bool?)
pub type Topic = nothing | reveals(Bool) | mentions(Bool) | both(Bool)

// Builds a conversation that starts with a speech, and then has a line for each sketch.
pub fn sketched(sketches: [Sketch]) -> Conversation {
  var speeches: List<Int> = [1]
  for at, sketch in sketches {
    if sketch.kind is :speech { speeches.push(at + 2) }
  }

  var text = "Ann: Hello.\n", max_depth = 1
  for at, sketch in sketches {
    depth = max(max_depth - sketch.rise, 0)
    max_depth = if sketch.kind is :jump { depth } else { depth + 1 }
    flag_tags = "| requires {flag_words(sketch.requires)} | sets {flag_words(sketch.sets)}"
    written = match sketch.kind {
      :speech => "{["Ann", "Bo"][at % 2]}: Speech {at}. {topic_words(sketch.topic)}"
      :reply | :another_reply => "> Reply {at}. {flag_tags} {topic_words(sketch.topic)}"
      :jump => "-> {speeches[sketch.target % speeches.size]}"
    }

    text.add("{"  ".repeat(depth)}{written}\n")
  }

  outline(text)
}

// Generated sketches lean toward small values, and so seldom go round a loop that changes a flag.
// This makes a conversation in which that's common.
pub fn tangled(seed: u64) -> Conversation {
  var rng = random.new(seed), sketches = List<Sketch>()
  kinds: List<Kind> = [:speech, :reply, :reply, :jump, :jump]
  topics: List<Topic> = [:nothing, :nothing, :reveals(true), :mentions(true)]
  for _ in 0..14 {
    follows_jump = sketches.last()?.kind == :jump
    sketches.push(Sketch {
      kind: if follows_jump or sketches.is_empty() { :reply } else { kinds[rng.below(kinds.size)] },
      rise: if follows_jump { 1 + rng.below(2) } else { 0 },
      target: u8(rng.below(256)),
      requires: (some_flag(edit rng, 6), some_flag(edit rng, 6)),
      sets: (some_flag(edit rng, 4), some_flag(edit rng, 4)),
      topic: topics[rng.below(topics.size)],
    })
  }

  sketched(sketches)
}

// A tangled conversation has few endings. This has many, and flags that outlast them.
fn brief(seed: u64) -> Conversation {
  var rng = random.new(seed), sketches = List<Sketch>()
  topics: List<Topic> = [:nothing, :nothing, :reveals(true), :mentions(true)]
  for at in 0..6 {
    sketches.push(Sketch {
      kind: :reply,
      rise: if at == 0 { 0 } else { min(rng.below(4), 1) },
      target: 0,
      requires: (some_flag(edit rng, 3), some_flag(edit rng, 4)),
      sets: (some_flag(edit rng, 3), some_flag(edit rng, 3)),
      topic: topics[rng.below(topics.size)],
    })
  }

  sketched(sketches)
}

// Adds up to three events, which share the lines' flags and topics. Half of these have many visits.
pub fn extended(take talk: Conversation, seed: u64) -> Conversation {
  var rng = random.new(seed)
  if rng.below(2) == 0 { talk.switch_visits() }
  for at in 0..rng.below(4) {
    requires = flag_words((some_flag(edit rng, 4), some_flag(edit rng, 4)))
    sets = flag_words((some_flag(edit rng, 4), some_flag(edit rng, 4)))
    topic = topic_words(if rng.below(2) == 0 { :nothing } else { :reveals(rng.below(2) == 0) })
    event = content("* Event {at}. | requires {requires} | sets {sets} {topic}")
    _ = talk.add(none, event) catch _ { panic("an event can always be added") }
  }

  talk
}

pub type Variety = tangled | extended_tangled | extended_brief

// The varieties that may have events and many visits.
pub const extended_varieties: List<Variety> = [:extended_tangled, :extended_brief]

// The events have a seed of their own, so that their flags don't follow the first lines'.
pub fn drawn(variety: Variety, seed: u64) -> Conversation {
  match variety {
    :tangled => tangled(seed)
    :extended_tangled => extended(tangled(seed), seed +% 1)
    :extended_brief => extended(brief(seed), seed +% 1)
  }
}

// Moves a few branches, which parts the lines' ids from their rows.
pub fn shuffled(take talk: Conversation, edit rng: random.Rng) -> Conversation {
  for _ in 0..3 {
    place = Place { side: Side.all[rng.below(3)], row: rng.below(talk.lines.size) }
    _ = talk.move(rng.below(talk.lines.size), place) catch _ { continue }
  }

  talk
}

// Gives each speech one of these speakers, and all but the jumps one of these texts.
pub fn reworded(
  talk: Conversation,
  speakers: [Words],
  texts: [Words],
  edit rng: random.Rng,
) -> Conversation {
  lines = talk.lines.map(each => {
    (speaker, text) = (speakers[rng.below(speakers.size)], texts[rng.below(texts.size)])
    changed: Content = match each.content {
      :speech(speech) => :speech(Speech { ..speech, speaker, text })
      :reply(reply) => :reply(Reply { ..reply, text })
      :jump(jump) => :jump(jump)
      :event(event) => :event(Event { ..event, text })
    }

    Line { ..each, content: Frozen.of(changed) }
  })

  Conversation.of(lines, talk.next_id, talk.has_many_visits) catch e { panic("{e}") }
}

// Has the replies and events also set some of a dozen flags that nothing requires.
pub fn with_idle_flags(talk: Conversation, edit rng: random.Rng) -> Conversation {
  lines = talk.lines.map(each => {
    var sets = copy each.sets()
    for _ in 0..rng.below(3) { sets["idle{rng.below(12)}"] = rng.below(3) > 0 }
    changed: Content = match each.content {
      :reply(reply) => :reply(Reply { ..reply, sets })
      :event(event) => :event(Event { ..event, sets })
      :speech(_) | :jump(_) => return each
    }

    Line { ..each, content: Frozen.of(changed) }
  })

  Conversation.of(lines, talk.next_id, talk.has_many_visits) catch e { panic("{e}") }
}

// Each of yes and no has one chance in `odds`.
fn some_flag(edit rng: random.Rng, odds: Int) -> Bool? {
  match rng.below(odds) {
    0 => true
    1 => false
    else => none
  }
}

fn flag_words(values: Flags) -> Text { "{flag_word("a", values.0)} {flag_word("b", values.1)}" }

fn flag_word(flag: Str, value: Bool?) -> Text {
  if value is some(is_on) { "{if is_on { "" } else { "!" }}{flag}" } else { "" }
}

fn topic_words(topic: Topic) -> Text {
  match topic {
    :nothing => ""
    :reveals(which) => "| reveals {which}"
    :mentions(which) => "| mentions {which}"
    :both(which) => "| reveals {which} | mentions {which}"
  }
}
