// How a conversation plays, as README.md says it, for claims to use.
//
// These read the outline itself, and share nothing with the table that game.stet plays from. A
// *route* is the steps that have been taken so far, and the flags are worked out from that.
import ./conversation { Conversation, is_child, is_event_at }
import ./line { Line, Name }
import ./step { Step }

// Any number of steps. A claim about every `[Step]` would only cover as many as fit in memory.
pub spec data Walk { steps: List<Step> }

// Where a route leaves the player, who starts away from the conversation.
pub spec fn latest(route: [Step]) -> Step { route.last() else :away }

pub spec fn is_reply(lines: [Line], row: Int) -> Bool {
  lines.get(row) is some(each) and each.content is :reply(_)
}

// The id that the line at this row jumps to, if it's a jump.
pub spec fn target_at(lines: [Line], row: Size?) -> Int? {
  each = try lines.get(try row)
  if each.content is :jump(jump) { jump.target } else { none }
}

// The lines nested in one are read from the top, as far as the first speech or jump.
pub spec fn is_read(lines: [Line], parent: Size?, row: Int) -> Bool {
  is_child(lines, row, parent) and not is_event_at(lines, row) and every above in 0..row {
    if is_child(lines, above, parent) { is_reply(lines, above) }
  }
}

// The value that a reply or an event needs a flag to have, if any.
pub spec fn required_by(each: Line, flag: Name) -> Bool? {
  match each.content {
    :reply(reply) => reply.requires.get(flag)
    :event(event) => event.requires.get(flag)
    :speech(_) | :jump(_) => none
  }
}

// The value that a reply or an event gives a flag, if any.
pub spec fn set_by(each: Line, flag: Name) -> Bool? {
  match each.content {
    :reply(reply) => reply.sets.get(flag)
    :event(event) => event.sets.get(flag)
    :speech(_) | :jump(_) => none
  }
}

// A flag is as the latest reply or event to set it left it, however long ago, and starts as no.
pub spec fn flag_after(lines: [Line], route: [Step], flag: Name) -> Bool {
  last = route.last() else return false
  if last.row() is some(row) and lines.get(row) is some(each) {
    if set_by(each, flag) is some(value) { return value }
  }

  flag_after(lines, route[..route.size - 1], flag)
}

pub spec fn is_unlocked(lines: [Line], route: [Step], row: Int) -> Bool {
  lines.get(row) is some(each) and every flag: Name {
    if required_by(each, flag) is some(value) { flag_after(lines, route, flag) == value }
  }
}

// Whether the player can choose the reply at `row`, in a visit.
pub spec fn is_offered(lines: [Line], route: [Step], row: Int) -> Bool {
  is_read(lines, latest(route).row(), row)
    and is_reply(lines, row)
    and is_unlocked(lines, route, row)
}

// Whether the line at `row` can be said straight after this route.
pub spec fn can_say(lines: [Line], route: [Step], row: Int) -> Bool {
  if not latest(route).is_in_visit() { return false }

  said = latest(route).row()
  if target_at(lines, said) is some(target) {
    return lines.get(row) is some(each) and each.id == target
  }

  if is_reply(lines, row) { return is_offered(lines, route, row) }
  is_read(lines, said, row) and every reply in 0..row { not is_offered(lines, route, reply) }
}

// Whether this step can come straight after this route.
pub spec fn can_follow(talk: Conversation, route: [Step], step: Step) -> Bool {
  match step {
    :away =>
      latest(route) is :event(_) or (talk.has_many_visits and is_ending(talk.lines, latest(route)))
    :event(row) => latest(route) is :away
      and is_event_at(talk.lines, row)
      and is_unlocked(talk.lines, route, row)
    :opening => latest(route) is :away
    :line(row) => can_say(talk.lines, route, row)
  }
}

// Play only forks where the player chooses, so the same choices always give the same route.
pub proof fn only_choices_fork(talk: Conversation, route: [Step], one: Step, other: Step) {
  require can_follow(talk, route, one), can_follow(talk, route, other)

  claim one == other or (is_choice(talk.lines, one) and is_choice(talk.lines, other))
}

spec fn is_choice(lines: [Line], step: Step) -> Bool {
  step is :event(_) | :opening or (step is :line(row) and is_reply(lines, row))
}

// No event happens during a visit, and no line outside one. A visit is only left at an ending, and
// with one visit, nothing follows that.
pub proof fn events_stay_outside(talk: Conversation, route: [Step], step: Step) {
  require can_follow(talk, route, step)

  claim if step.row() is some(row) {
    row < talk.lines.size and talk.lines[row].is_event() == not latest(route).is_in_visit()
  }

  claim if latest(route).is_in_visit() and step is not :line(_) {
    step is :away
      and talk.has_many_visits
      and not goes_on(talk, route)
      and not is_stuck(talk, route)
  }
}

// Leaving and coming back changes no flag.
pub proof fn nothing_is_forgotten(lines: [Line], route: [Step], step: Step, flag: Name) {
  claim if flag_after(lines, route + [step], flag) != flag_after(lines, route, flag) {
    step.row() is some(row) and lines.get(row) is some(each) and set_by(each, flag) is not none
  }
}

pub spec fn is_playable(talk: Conversation, route: [Step]) -> Bool {
  opaque

  last = route.last() else return true
  earlier = route[..route.size - 1]
  is_playable(talk, earlier) and can_follow(talk, earlier, last)
}

// Whether the player is in a visit that has another line.
pub spec fn goes_on(talk: Conversation, route: [Step]) -> Bool {
  opaque

  any row: Size { can_say(talk.lines, route, row) }
}

// A speech or a reply with nothing nested in it is an ending, and so is a visit with no lines.
pub spec fn is_ending(lines: [Line], step: Step) -> Bool {
  step.is_in_visit() and target_at(lines, step.row()) is none and every inner in 0..lines.size {
    is_event_at(lines, inner) or not is_child(lines, inner, step.row())
  }
}

pub spec fn is_stuck(talk: Conversation, route: [Step]) -> Bool {
  opaque

  latest(route).is_in_visit()
    and not goes_on(talk, route)
    and not is_ending(talk.lines, latest(route))
}

pub spec fn can_be_reached(talk: Conversation, row: Int) -> Bool {
  any walk: Walk {
    is_playable(talk, walk.steps) and latest(walk.steps).row() == row
  }
}

// Whatever the player does after this route, the visit always has another line.
pub spec fn leads_into_loop(talk: Conversation, route: [Step]) -> Bool {
  is_playable(talk, route) and every more: Walk {
    if is_playable(talk, route + more.steps) { goes_on(talk, route + more.steps) }
  }
}

// Whether some choices get from the end of this route to an ending, within the visit.
pub spec fn can_finish(talk: Conversation, route: [Step]) -> Bool {
  any more: Walk {
    (every step in more.steps { step is :line(_) })
      and is_playable(talk, route + more.steps)
      and is_ending(talk.lines, latest(route + more.steps))
  }
}

pub spec fn leads_to_dead_end(talk: Conversation, route: [Step]) -> Bool {
  is_playable(talk, route) and is_stuck(talk, route)
}

pub spec fn reveals(lines: [Line], row: Int, topic: Name) -> Bool {
  each = lines.get(row) else return false
  match each.content {
    :speech(speech) => speech.reveals.has(topic)
    :reply(reply) => reply.reveals.has(topic)
    :event(event) => event.reveals.has(topic)
    :jump(_) => false
  }
}

pub spec fn mentions(lines: [Line], row: Int, topic: Name) -> Bool {
  each = lines.get(row) else return false
  match each.content {
    :speech(speech) => speech.mentions.has(topic)
    :reply(reply) => reply.mentions.has(topic)
    :jump(_) | :event(_) => false
  }
}

pub spec fn leads_to_early_mention(talk: Conversation, route: [Step], topic: Name) -> Bool {
  is_playable(talk, route)
    and latest(route) is :line(last)
    and mentions(talk.lines, last, topic)
    and every at in 0..route.size - 1 {
      not (route[at].row() is some(row) and reveals(talk.lines, row, topic))
    }
}
