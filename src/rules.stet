// How a conversation plays, as README.md says it, for claims to use.
//
// These read the outline itself, and share nothing with the table that game.stet plays from. A
// *route* is the rows that have been said so far, and the flags are worked out from that.
import ./conversation { Conversation, is_child }
import ./line { Line, Name }

// Any number of rows. A claim about every `[Size]` would only cover as many as fit in memory.
pub spec data Walk { rows: List<Size> }

pub spec fn is_reply(lines: [Line], row: Int) -> Bool {
  lines.get(row) is some(each) and each.content is :reply(_)
}

// The id that the line at this row jumps to, if it's a jump.
pub spec fn target_at(lines: [Line], row: Size?) -> Int? {
  each = try lines.get(try row)
  if each.content is :jump(jump) { jump.target } else { none }
}

// The lines nested in one are read from the top, as far as the first speech or jump.
pub spec fn is_read(lines: [Line], parent: Size?, row: Int) -> Bool {
  is_child(lines, row, parent) and every above in 0..row {
    if is_child(lines, above, parent) { is_reply(lines, above) }
  }
}

// A flag is as the latest reply to set it left it, and starts as no.
pub spec fn flag_after(lines: [Line], route: [Size], flag: Name) -> Bool {
  last = route.last() else return false
  if lines.get(last) is some(each) and each.content is :reply(reply) {
    if reply.sets.get(flag) is some(value) { return value }
  }

  flag_after(lines, route[..route.size - 1], flag)
}

pub spec fn is_unlocked(lines: [Line], route: [Size], row: Int) -> Bool {
  lines.get(row) is some(each)
    and each.content is :reply(reply)
    and every flag, value in reply.requires { flag_after(lines, route, flag) == value }
}

// Whether the player can choose the reply at `row`.
pub spec fn is_offered(lines: [Line], route: [Size], row: Int) -> Bool {
  is_read(lines, route.last(), row) and is_unlocked(lines, route, row)
}

// Whether the line at `row` can be said straight after this route.
pub spec fn can_follow(lines: [Line], route: [Size], row: Int) -> Bool {
  if target_at(lines, route.last()) is some(target) {
    return lines.get(row) is some(each) and each.id == target
  }

  if is_reply(lines, row) { return is_offered(lines, route, row) }
  is_read(lines, route.last(), row)
    and every reply in 0..row { not is_offered(lines, route, reply) }
}

// Play only forks where the player chooses, so the same choices always give the same route.
pub proof fn only_replies_fork(talk: Conversation, route: [Size], one: Size, other: Size) {
  require can_follow(talk.lines, route, one), can_follow(talk.lines, route, other)

  claim one == other or (is_reply(talk.lines, one) and is_reply(talk.lines, other))
}

pub spec fn is_playable(lines: [Line], route: [Size]) -> Bool {
  opaque

  last = route.last() else return true
  earlier = route[..route.size - 1]
  is_playable(lines, earlier) and can_follow(lines, earlier, last)
}

pub spec fn goes_on(lines: [Line], route: [Size]) -> Bool {
  opaque

  any row: Size { can_follow(lines, route, row) }
}

// A speech or a reply with nothing nested in it is an ending, and so is an empty conversation.
pub spec fn is_ending(lines: [Line], row: Size?) -> Bool {
  target_at(lines, row) is none and every inner in 0..lines.size { not is_child(lines, inner, row) }
}

pub spec fn is_stuck(lines: [Line], route: [Size]) -> Bool {
  opaque

  not goes_on(lines, route) and not is_ending(lines, route.last())
}

pub spec fn can_be_said(lines: [Line], row: Int) -> Bool {
  any walk: Walk { is_playable(lines, walk.rows) and walk.rows.last() == row }
}

// Whatever the player does after this route, there's always another line.
pub spec fn leads_into_loop(lines: [Line], route: [Size]) -> Bool {
  is_playable(lines, route) and every more: Walk {
    if is_playable(lines, route + more.rows) { goes_on(lines, route + more.rows) }
  }
}

// Whether some choices get from the end of this route to an ending.
pub spec fn can_finish(lines: [Line], route: [Size]) -> Bool {
  any more: Walk {
    is_playable(lines, route + more.rows) and is_ending(lines, (route + more.rows).last())
  }
}

pub spec fn leads_to_dead_end(lines: [Line], route: [Size]) -> Bool {
  is_playable(lines, route) and is_stuck(lines, route)
}

pub spec fn reveals(lines: [Line], row: Int, topic: Name) -> Bool {
  each = lines.get(row) else return false
  match each.content {
    :speech(speech) => speech.reveals.has(topic)
    :reply(reply) => reply.reveals.has(topic)
    :jump(_) => false
  }
}

pub spec fn mentions(lines: [Line], row: Int, topic: Name) -> Bool {
  each = lines.get(row) else return false
  match each.content {
    :speech(speech) => speech.mentions.has(topic)
    :reply(reply) => reply.mentions.has(topic)
    :jump(_) => false
  }
}

pub spec fn leads_to_early_mention(lines: [Line], route: [Size], topic: Name) -> Bool {
  is_playable(lines, route)
    and route.last() is some(last)
    and mentions(lines, last, topic)
    and every at in 0..route.size - 1 { not reveals(lines, route[at], topic) }
}
