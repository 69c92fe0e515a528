// A problem, in the words that the user reads.
import ./conversation { Conversation }
import ./line { Name }
import ./problems { Kind, Problem }
import ./rules

pub fn headline(kind: Kind) -> Text {
  match kind {
    :endless_loop => "Endless loop"
    :dead_end(_) => "Dead end"
    :early_mention(topic) => "Mentions {topic} too soon"
    :unreachable(_) => "Unreachable"
  }
}

pub fn explanation(talk: Conversation, problem: Problem) -> Text {
  why = reason(talk, problem)
  if problem.kind is not :unreachable(_) { return why }

  unset = flags_never_set(talk, problem.row)
  if unset.is_empty() { why } else { "{why} Nothing sets {unset.join(" or ")} to yes." }
}

// The flags that the reply or event at `row` requires to be yes, and that none sets to yes.
fn flags_never_set(talk: Conversation, row: Size) -> List<Name> {
  require row < talk.lines.size

  claim every flag: Name {
    result.has(flag)
      == (rules.required_by(talk.lines[row], flag) == true
        and every each in talk.lines { rules.set_by(each, flag) != true })
  }

  required = talk.lines[row].requires()
  required.keys()
    .filter(flag => required[flag] and talk.lines.all(each => each.sets().get(flag) != true))
}

fn reason(talk: Conversation, problem: Problem) -> Text {
  id = talk.lines[problem.row].id
  match problem.kind {
    :endless_loop => "From #{id}, no choices ever get to an ending."
    // After an event or another visit, this could be taken for a dead end inside the first line. If
    // nothing comes before the opening, the player is plainly stuck at the very start.
    :dead_end(:at_opening) if problem.route != [:opening] =>
      "As the visit opens, the player has to reply, but every reply is locked."
    :dead_end(_) => "The player has to reply, but every reply is locked."
    :early_mention(topic) => "The player can get to #{id} before any line reveals {topic}."
    :unreachable(:always_locked) => "Whenever #{id} could be offered, its requirements aren't met."
    :unreachable(:never_possible) => "Whenever #{id} could happen, its requirements aren't met."
    :unreachable(:always_a_reply) =>
      "A reply above #{id} is always open, so play never falls to it."
    :unreachable(:hidden_by(first)) => {
      "#{talk.lines[first].id} is taken before #{id} is looked at. Nest it in a line, or move it up."
    }
  }
}

// What to choose, as in `Choose: "Bye." → event #9 "It rains" → visit 2 → "Yes." (#7)`. A reply is
// given its number if its words alone wouldn't say which one is meant.
pub fn choices(talk: Conversation, problem: Problem) -> Text {
  parents = talk.parents()
  var counts = Map<(Size?, Text), Int>()
  for row, each in talk.lines {
    if each.content is :reply(reply) { counts.increment((parents[row], reply.text)) }
  }

  var listed = List<Text>(), visit = 0
  for step in problem.route {
    match step {
      :away => {}
      :event(row) => if talk.lines[row].content is :event(event) {
        listed.push("event #{talk.lines[row].id} \"{event.text}\"")
      }
      :opening => {
        visit += 1
        if visit > 1 { listed.push("visit {visit}") }
      }
      :line(row) => if talk.lines[row].content is :reply(reply) {
        has_twin = counts[(parents[row], reply.text)] > 1
        listed.push("\"{reply.text}\"{if has_twin { " (#{talk.lines[row].id})" } else { "" }}")
      }
    }
  }

  if listed.is_empty() { return "It takes no choices to get there." }

  "{if problem.kind is :unreachable(_) { "To get near" } else { "Choose" }}: {listed.join(" → ")}"
}
