// Turns an exploration into a list of problems, each with a route that shows it.
import graph
import ./conversation { Conversation }
import ./exploration { Exploration }
import ./game { Game, Route }
import ./line { Name }

pub type Kind =
  // No choice from here on ever reaches an ending.
  | endless_loop
  | dead_end
  | early_mention(topic: Name)
  // This is only given for the outermost line of a branch that can't be reached.
  | unreachable(Cause)

pub type Cause =
  // The reply's requirements are never met when it could be offered.
  | always_locked
  // One of the replies above this speech or jump is always open.
  | always_a_reply
  // The speech or jump at this row comes first.
  | hidden_by(Size)

// The route ends at `row`. For an unreachable line, it ends at the line that it's nested in.
pub data Problem { row: Size, kind: Kind, route: Route }

pub data Report {
  // In the order of their rows.
  problems: List<Problem>,
  // An item for each row.
  is_unreachable: List<Bool>,
  is_complete: Bool,
  state_count: Size,
}

spec fn is_never_said(game: Game, row: Int) -> Bool {
  every route: [Size] {
    if game.outcome(route) is some(state) { state.row != row }
  }
}

pub fn check(talk: Conversation, max_states: Size) -> Report {
  // A line is only called unreachable after a complete exploration, and only if that's so.
  claim every row, is_set in result.is_unreachable {
    if is_set { result.is_complete and is_never_said(Game.of(talk), row) }
  }

  found = exploration.explore(Game.of(talk), max_states)
  is_unreachable = unreachable_rows(found, talk.lines.size)
  var problems = endless_loops(found)
    + dead_ends(found)
    + talk.mentioned_topics().flat_map(topic => early_mentions(talk, found, topic))
    + stranded_branches(talk, found, is_unreachable)
  problems.sort_by(problem => problem.row)
  Report {
    problems,
    is_unreachable,
    is_complete: found.is_complete(),
    state_count: found.states.size,
  }
}

fn unreachable_rows(found: Exploration, row_count: Size) -> List<Bool> {
  claim result.size == row_count
  claim every row, is_set in result {
    if is_set { found.is_complete() and is_never_said(found.game, row) }
  }

  // A line that hasn't been seen may lie in the part that wasn't explored.
  var is_unreachable = List.filled(row_count, found.is_complete())
  for at, state in found.states {
    invariant is_unreachable.size == row_count
    invariant every row, is_set in is_unreachable {
      if is_set {
        found.is_complete() and every seen in found.states[..at] { seen.row != row }
      }
    }

    if state.row is some(row) { is_unreachable[row] = false }
  }

  prove every route: [Size] {
    if found.is_complete() and found.game.outcome(route) is some(state) { found.states.has(state) }
  } by {
    exploration.misses_nothing(found, route)
  }

  is_unreachable
}

fn stranded_branches(
  talk: Conversation,
  found: Exploration,
  is_unreachable: [Bool],
) -> List<Problem> {
  parents = talk.parents()
  var stranded = Map<Size?, List<Size>>()
  for row, parent in parents {
    if is_unreachable[row] { stranded.get_or_insert(parent, []).push(row) }
  }

  // A parent that's unreachable itself has no route, which leaves out the lines nested in it.
  routes = found.routes_to(found.states.map(state => stranded.has(state.row)), no_barriers(found))
  routes.flat_map(route => {
    parent = route.last()
    stranded[parent].map(row => Problem {
      row,
      kind: :unreachable(cause(found.game, parent, row)),
      route,
    })
  })
}

fn cause(game: Game, parent: Size?, row: Size) -> Cause {
  match game.exits(parent).otherwise {
    some(first) if first < row => :hidden_by(first)
    some(first) if first == row => :always_a_reply
    else => :always_locked
  }
}

// A player who can't finish ends up going round a group of states that all lead to one another, and
// to nothing else. Each such group is reported at its topmost line.
fn endless_loops(found: Exploration) -> List<Problem> {
  groups = graph.Graph
    .filled_by(found.states.size, (edit edges, number) => {
      if found.successors.get(number) is some(targets) { edges.add_all(targets) }
    })
    .strongly_connected_components().labels
  is_closed = closed_groups(found, groups)
  var top_rows = List.filled(groups.size, Int.max_value())
  for number, group in groups {
    if found.states[number].row is some(row) { top_rows[group] = min(top_rows[group], row) }
  }

  is_goal = List.filled_by(groups.size, number => {
    is_closed[groups[number]] and found.states[number].row == top_rows[groups[number]]
  })

  problems_at(found.routes_to(is_goal, no_barriers(found)), :endless_loop)
}

// A group is closed if each of its states is known to lead on, and only to states of that group.
fn closed_groups(found: Exploration, groups: [u32]) -> List<Bool> {
  var is_closed = List.filled(groups.size, true)
  for number, group in groups {
    stays = found.successors.get(number) is some(targets)
      and not targets.is_empty()
      and targets.all(target => groups[target] == group)
    if not stays { is_closed[group] = false }
  }

  is_closed
}

fn dead_ends(found: Exploration) -> List<Problem> {
  is_goal = found.states.map(state => found.game.is_dead_end(state))
  problems_at(found.routes_to(is_goal, no_barriers(found)), :dead_end)
}

// Hearing of a topic doesn't change what can be said, so it needn't be part of a state. A mention
// is early if it can be reached without passing a line that reveals the topic.
fn early_mentions(talk: Conversation, found: Exploration, topic: Name) -> List<Problem> {
  mentions = states_at(found, talk.lines.map(each => each.mentions().has(topic)))
  reveals = states_at(found, talk.lines.map(each => each.reveals().has(topic)))
  problems_at(found.routes_to(mentions, reveals), :early_mention(topic))
}

// Given an item for each row, returns one for each state.
fn states_at(found: Exploration, is_wanted: [Bool]) -> List<Bool> {
  found.states.map(state => state.row is some(row) and is_wanted[row])
}

fn no_barriers(found: Exploration) -> List<Bool> { List.filled(found.states.size, false) }

fn problems_at(routes: [Route], kind: Kind) -> List<Problem> {
  routes.map(route => {
    // The start is a dead end if all the opening replies are locked. That shows at the first.
    Problem { row: route.last() else 0, kind, route }
  })
}
