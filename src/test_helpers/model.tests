// A slow and plain player, written from README.md's rules. It reads the outline itself, and shares
// nothing with game.stet or with the exploration.
import ../conversation { Conversation }
import ../line { FlagValues, Line }
import ../step { Step }

// What a spot has in place of an id, before a visit and as one opens.
pub const away = -1
pub const opening = 0

// The id of the line that was just said or the event that just happened, and the sorted flags that
// are yes.
pub data Spot { id: Int = away, flags: List<Text> = [] }

// The id that a spot has after this step.
pub fn id_of(talk: Conversation, step: Step) -> Int {
  match step {
    :away => away
    :opening => opening
    :line(row) | :event(row) => talk.lines[row].id
  }
}

// The spot as the limit counts it, which is without the flags that nothing requires.
pub fn counted(talk: Conversation, spot: Spot) -> Spot {
  flags = spot.flags.filter(
    flag => talk.lines.any(line => line.requires().keys().any(name => name == flag))
  )
  Spot { ..spot, flags }
}

pub fn line_at(talk: Conversation, id: Int) -> Line {
  talk.lines.first_where(line => line.id == id) else panic("no line {id}")
}

fn nested_in(talk: Conversation, id: Int) -> List<Line> {
  if id == opening {
    return talk.lines.filter(line => line.depth == 0 and not line.is_event())
  }

  var found = List<Line>(), is_inside = false
  depth = line_at(talk, id).depth
  for line in talk.lines {
    if line.depth <= depth { is_inside = line.id == id }
    if is_inside and line.depth == depth + 1 { found.push(line) }
  }

  found
}

pub fn spots_after(talk: Conversation, spot: Spot) -> List<Spot> {
  if spot.id == away {
    return events_after(talk, spot) + [Spot { ..spot, id: opening }]
  }

  if is_event(talk, spot.id) { return [Spot { ..spot, id: away }] }

  next = lines_after(talk, spot)
  has_ended = next.is_empty() and not is_stuck(talk, spot)
  if has_ended and talk.has_many_visits { [Spot { ..spot, id: away }] } else { next }
}

pub fn is_event(talk: Conversation, id: Int) -> Bool { id > 0 and line_at(talk, id).is_event() }

fn events_after(talk: Conversation, spot: Spot) -> List<Spot> {
  talk.lines.filter_map(line => {
    :event(event) = line.content.value else return none
    attempt(spot, line.id, event.requires, event.sets)
  })
}

// The spot after a reply or an event, or none if it's locked.
fn attempt(spot: Spot, id: Int, requires: FlagValues, sets: FlagValues) -> Spot? {
  if not requires.all((name, value) => spot.flags.has(name) == value) { return none }

  var flags = spot.flags.filter(name => not sets.has(name))
  for name, value in sets {
    if value { flags.push(name) }
  }

  Spot { id, flags: flags.sorted() }
}

// Where the visit can go next.
pub fn lines_after(talk: Conversation, spot: Spot) -> List<Spot> {
  if spot.id == away { return [] }
  if spot.id != opening and line_at(talk, spot.id).content is :jump(jump) {
    return [Spot { id: jump.target, flags: spot.flags }]
  }

  var choices = List<Spot>()
  for line in nested_in(talk, spot.id) {
    :reply(reply) = line.content.value else {
      return if choices.is_empty() { [Spot { id: line.id, flags: spot.flags }] } else { choices }
    }

    choices.push(attempt(spot, line.id, reply.requires, reply.sets) else continue)
  }

  choices
}

pub fn is_stuck(talk: Conversation, spot: Spot) -> Bool {
  spot.id != away and lines_after(talk, spot).is_empty() and not nested_in(talk, spot.id).is_empty()
}

// All the spots that a player can get to from this one, which counts too. With a topic, the player
// goes no further than a line or an event that reveals it.
pub fn reachable(talk: Conversation, from: Spot, unheard: Str = "") -> List<Spot> {
  distances(talk, from, unheard).keys()
}

// The same spots, nearest first, each with the fewest steps that it takes to get there.
pub fn distances(talk: Conversation, from: Spot, unheard: Str = "") -> Map<Spot, Int> {
  var found: List<Spot> = [from], steps = Map.of_pairs([(from, 0)]), done = 0
  while done < found.size {
    spot = found[done]
    done += 1
    if spot.id > 0 and line_at(talk, spot.id).reveals().any(topic => topic == unheard) { continue }
    for next in spots_after(talk, spot) {
      if steps.has(next) { continue }
      steps[next] = steps[spot] + 1
      found.push(next)
    }
  }

  steps
}
