// Turns an exploration into a list of problems, each with a route that shows it.
part proofs/problems

import ./conversation { Conversation, is_child, is_event_at }
import ./exploration { Exploration }
import ./game { Game, State }
import ./line { Line, Name }
import ./loops
import ./rules { Walk }
import ./step { Route, Step }

pub type Kind =
  // No choice from here on ever reaches an ending.
  | endless_loop
  // The player has to reply, but every reply is locked.
  | dead_end(Where)
  | early_mention(topic: Name)
  // This is only given for the outermost line of a branch that can't be reached.
  | unreachable(Cause)

pub type Where =
  | inside_line
  // The locked replies are the outermost ones. No line has been said, so it's listed at the first.
  | at_opening

pub type Cause =
  // The reply's requirements are never met when it could be offered.
  | always_locked
  // One of the replies above this speech or jump is always open.
  | always_a_reply
  // The speech or jump at this row comes first.
  | hidden_by(Size)
  // The event's requirements are never met while the player is away.
  | never_possible

// The problem is listed at `row`, and its route ends where the player meets it. For an unreachable
// line, that's the line that it's nested in, or a visit's opening if it's outermost. For an event,
// it's with the player away.
pub data Problem { row: Size, kind: Kind, route: Route }

pub data Report {
  // In the order of their rows.
  problems: List<Problem>,
  // An item for each row.
  is_unreachable: List<Bool>,
  is_complete: Bool,
  state_count: Size,
}

// Whether the problem's route can be played, and shows what it's said to.
spec fn is_real(talk: Conversation, problem: Problem) -> Bool {
  (route, last) = (problem.route, rules.latest(problem.route))
  ends_at_its_row = last == :line(problem.row)
  match problem.kind {
    :endless_loop => ends_at_its_row and rules.leads_into_loop(talk, route)
    :dead_end(:inside_line) => ends_at_its_row and rules.leads_to_dead_end(talk, route)
    :dead_end(:at_opening) =>
      problem.row == 0 and last is :opening and rules.leads_to_dead_end(talk, route)
    :early_mention(topic) => ends_at_its_row and rules.leads_to_early_mention(talk, route, topic)
    :unreachable(why) => not rules.can_be_reached(talk, problem.row)
      and rules.is_playable(talk, route)
      and is_approach(talk.lines, last, problem.row)
      and is_cause(talk.lines, last.row(), problem.row, why)
  }
}

// Whether this is the step after which the line or event at `row` is looked at.
spec fn is_approach(lines: [Line], step: Step, row: Size) -> Bool {
  if is_event_at(lines, row) { return step is :away }
  step.is_in_visit() and is_child(lines, row, step.row())
}

// Whether this is why a line can't be reached, though its parent can.
spec fn is_cause(lines: [Line], parent: Size?, row: Size, why: Cause) -> Bool {
  match why {
    :always_locked => rules.is_read(lines, parent, row) and rules.is_reply(lines, row)
    :always_a_reply => rules.is_read(lines, parent, row) and not rules.is_reply(lines, row)
    :hidden_by(first) =>
      first < row and rules.is_read(lines, parent, first) and not rules.is_reply(lines, first)
    :never_possible => is_event_at(lines, row)
  }
}

// Whether each unreachable line is listed, unless the line that it's nested in is unreachable too.
spec fn has_stranded(problems: [Problem], lines: [Line], is_unreachable: [Bool]) -> Bool {
  every row, is_set in is_unreachable {
    if is_set {
      (any problem in problems { problem.row == row and problem.kind is :unreachable(_) })
        or any parent in 0..row { is_child(lines, row, parent) and is_unreachable[parent] }
    }
  }
}

// Whether a player who's caught in a loop can always play on to a line where one is listed.
spec fn has_loops(problems: [Problem], talk: Conversation) -> Bool {
  every walk: Walk {
    if rules.leads_into_loop(talk, walk.steps) { leads_to_listed_loop(problems, talk, walk.steps) }
  }
}

spec fn leads_to_listed_loop(problems: [Problem], talk: Conversation, route: [Step]) -> Bool {
  any more: Walk {
    rules.is_playable(talk, route + more.steps)
      and has_problem(problems, :endless_loop, route + more.steps)
  }
}

spec fn has_dead_ends(problems: [Problem], talk: Conversation) -> Bool {
  every walk: Walk {
    if rules.leads_to_dead_end(talk, walk.steps) {
      has_problem(problems, :dead_end(:inside_line), walk.steps)
        or has_problem(problems, :dead_end(:at_opening), walk.steps)
    }
  }
}

spec fn has_early_mentions(problems: [Problem], talk: Conversation, topic: Name) -> Bool {
  every walk: Walk {
    if rules.leads_to_early_mention(talk, walk.steps, topic) {
      has_problem(problems, :early_mention(topic), walk.steps)
    }
  }
}

// Whether there's a problem of this kind at the line where this route ends.
spec fn has_problem(problems: [Problem], kind: Kind, route: [Step]) -> Bool {
  any problem in problems {
    problem.kind == kind and rules.latest(problem.route) == rules.latest(route)
  }
}

// Whatever a player has chosen so far, they can still finish the visit, and they've heard of all
// that the latest line mentions. Every line can be said, and every event can happen.
spec fn is_flawless(talk: Conversation) -> Bool {
  (every row in 0..talk.lines.size { rules.can_be_reached(talk, row) }) and every walk: Walk {
    if rules.is_playable(talk, walk.steps) {
      (not rules.latest(walk.steps).is_in_visit() or rules.can_finish(talk, walk.steps))
        and every topic: Name { not rules.leads_to_early_mention(talk, walk.steps, topic) }
    }
  }
}

pub fn check(talk: Conversation, max_states: Size) -> Report {
  // A line is only called unreachable after a complete exploration, and then exactly if that's so.
  claim result.is_unreachable.size == talk.lines.size
  claim every row, is_set in result.is_unreachable {
    is_set == (result.is_complete and not rules.can_be_reached(talk, row))
  }

  // Every problem comes with a route that reproduces it.
  claim every problem in result.problems { is_real(talk, problem) }
  claim every problem in result.problems {
    if problem.kind is :unreachable(_) { result.is_complete }
  }

  // After a complete exploration, no problem has been missed.
  claim has_stranded(result.problems, talk.lines, result.is_unreachable)
  claim if result.is_complete { has_loops(result.problems, talk) }
  claim if result.is_complete { has_dead_ends(result.problems, talk) }
  claim every topic: Name {
    if result.is_complete { has_early_mentions(result.problems, talk, topic) }
  }

  // So if it finds nothing, no player comes to harm, and no line is wasted.
  claim if result.is_complete and result.problems.size == 0 { is_flawless(talk) } by {
    nothing_found(talk, result.problems, result.is_unreachable)
  }

  found = exploration.explore(Game.with_required_flags(talk), max_states)
  is_unreachable = unreachable_rows(talk, found)
  var problems = endless_loops(talk, found)
    + dead_ends(talk, found)
    + all_early_mentions(talk, found)
    + stranded_branches(talk, found, is_unreachable)
  problems.sort_by(problem => problem.row)
  Report {
    problems,
    is_unreachable,
    is_complete: found.is_complete(),
    state_count: found.state_count(),
  }
}

fn unreachable_rows(talk: Conversation, found: Exploration) -> List<Bool> {
  proved require found.game.is_table_of(talk)

  claim result.size == talk.lines.size
  claim every row, is_set in result {
    is_set == (found.is_complete() and not rules.can_be_reached(talk, row))
  }

  // A line that hasn't been seen may lie in the part that wasn't explored.
  var is_unreachable = List.filled(talk.lines.size, found.is_complete())
  for at, state in found.states {
    invariant every row, is_set in is_unreachable {
      is_set
        == (found.is_complete() and every seen in found.states[..at] { seen.step.row() != row })
    }

    if state.step.row() is some(row) { is_unreachable[row] = false }
  }

  prove every walk: Walk {
    if found.is_complete() and found.game.outcome(walk.steps) is some(state) {
      found.states.has(state)
    }
  } by {
    exploration.misses_nothing(found, walk.steps)
  }

  prove every state in found.states {
    if state.step.row() is some(row) { rules.can_be_reached(talk, row) }
  }

  is_unreachable
}

fn stranded_branches(
  talk: Conversation,
  found: Exploration,
  is_unreachable: [Bool],
) -> List<Problem> {
  proved require found.game.is_table_of(talk)
  proved require is_unreachable.size == talk.lines.size and every row, is_set in is_unreachable {
    is_set == (found.is_complete() and not rules.can_be_reached(talk, row))
  }

  claim every problem in result {
    problem.kind is :unreachable(_) and found.is_complete() and is_real(talk, problem)
  }

  claim has_stranded(result, talk.lines, is_unreachable)

  parents = talk.parents()
  var stranded = Map<Step, List<Size>>()
  for row, parent in parents {
    invariant every outer, rows in stranded {
      every each in rows {
        is_unreachable.get(each) == true and approach(talk.lines[each], parents[each]) == outer
      }
    }

    invariant every done in 0..row {
      if is_unreachable[done] {
        stranded.get(approach(talk.lines[done], parents[done])) is some(rows) and rows.has(done)
      }
    }

    if is_unreachable[row] {
      stranded.get_or_insert(approach(talk.lines[row], parent), []).push(row)
    }
  }

  // A parent that's unreachable itself has no route, which leaves out the lines nested in it.
  routes = found.routes_to(found.states.map(state => stranded.has(state.step)))
  prove every row, parent in parents {
    if is_unreachable[row] and not (parent is some(outer) and is_unreachable[outer]) {
      any route in routes { rules.latest(route) == approach(talk.lines[row], parent) }
    }
  } by {
    has_approach(talk, row, parent)
  }

  routes.flat_map(route => {
    last = route.last() else :away
    stranded[last].map(row => Problem {
      row,
      kind: :unreachable(cause(talk, found.game, last, row)),
      route,
    })
  })
}

// The step after which an event, or a line with this parent, is looked at.
fn approach(each: Line, parent: Size?) -> Step {
  if each.is_event() { return :away }
  if parent is some(outer) { :line(outer) } else { :opening }
}

fn cause(talk: Conversation, game: Game, last: Step, row: Size) -> Cause {
  claim if game.is_table_of(talk) and is_approach(talk.lines, last, row) {
    is_cause(talk.lines, last.row(), row, result)
  }

  if last is :away { return :never_possible }

  match game.exits(last).otherwise {
    some(first) if first < row => :hidden_by(first)
    some(first) if first == row => :always_a_reply
    else => :always_locked
  }
}

fn endless_loops(talk: Conversation, found: Exploration) -> List<Problem> {
  proved require found.game.is_table_of(talk)

  claim every problem in result { problem.kind is :endless_loop and is_real(talk, problem) }

  claim if found.is_complete() { has_loops(result, talk) }

  is_top = loops.tops(found)
  routes = found.routes_to(is_top)
  problems = routes.map(route => at_last_line(route, :endless_loop))
  prove every number, top in found.states {
    if found.is_complete() and is_top[number] { is_loop_listed_at(problems, top.step) }
  } by {
    prove any walk: Walk { found.game.outcome(walk.steps) == top }
  }

  prove every walk: Walk {
    if found.is_complete() and rules.leads_into_loop(talk, walk.steps) {
      leads_to_listed_loop(problems, talk, walk.steps)
    }
  } by {
    loop_is_listed(talk, found, is_top, problems, walk.steps)
  }

  problems
}

fn dead_ends(talk: Conversation, found: Exploration) -> List<Problem> {
  proved require found.game.is_table_of(talk)

  claim every problem in result { problem.kind is :dead_end(_) and is_real(talk, problem) }

  claim if found.is_complete() { has_dead_ends(result, talk) }

  is_goal = found.states.map(state => found.game.is_dead_end(state))
  found.routes_to(is_goal).map(route => dead_end_after(route))
}

fn dead_end_after(route: Route) -> Problem {
  if route.last() == :opening {
    return Problem { row: 0, kind: :dead_end(:at_opening), route }
  }

  at_last_line(route, :dead_end(:inside_line))
}

fn all_early_mentions(talk: Conversation, found: Exploration) -> List<Problem> {
  proved require found.game.is_table_of(talk)

  claim every problem in result { problem.kind is :early_mention(_) and is_real(talk, problem) }

  claim every topic: Name {
    if found.is_complete() { has_early_mentions(result, talk, topic) }
  }

  topics = talk.mentioned_topics()
  var problems = List<Problem>()
  for at, topic in topics {
    invariant every done in topics[..at] {
      if found.is_complete() { has_early_mentions(problems, talk, done) }
    }

    problems.append(early_mentions(talk, found, topic))
  }

  problems
}

// Hearing of a topic doesn't change what can be said, so it needn't be part of a state. A mention
// is early if it can be reached without passing a line or an event that reveals the topic.
fn early_mentions(talk: Conversation, found: Exploration, topic: Name) -> List<Problem> {
  proved require found.game.is_table_of(talk)

  claim every problem in result {
    problem.kind == :early_mention(topic)
      and rules.latest(problem.route) == :line(problem.row)
      and rules.leads_to_early_mention(talk, problem.route, topic)
  }

  claim if found.is_complete() { has_early_mentions(result, talk, topic) }

  var revealing = Set<Size>()
  for row, each in talk.lines {
    invariant every at: Size {
      revealing.has(at) == (at < row and rules.reveals(talk.lines, at, topic))
    }

    if each.reveals().has(topic) { revealing.add(row) }
  }

  is_mention = talk.lines.map(each => each.mentions().has(topic))
  is_goal = found.states.map(state => state.step is :line(row) and is_mention[row])
  found.routes_to(is_goal, revealing).map(route => at_last_line(route, :early_mention(topic)))
}

fn at_last_line(route: Route, kind: Kind) -> Problem {
  some(:line(row)) = route.last() else panic("the player meets this problem at a line")
  Problem { row, kind, route }
}
