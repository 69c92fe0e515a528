// Finds every combination of line and flags that can occur, and the shortest routes to them.
import ./game { Game, State, leads_along, leads_through }
import ./rules { Walk }
import ./step { Route, Step }

// A state is known by its position in `states`, where the start comes first.
pub type Exploration {
  pub readonly game: Game,
  pub readonly states: List<State>,
  // What can follow each state. If the exploration was cut short, the last states have no entry.
  pub readonly successors: List<List<Size>>,
}
  claim @states.size > 0 and @states[0] == @game.initial() and @successors.size <= @states.size
  claim every from, targets in @successors { lists_next(@game, @states, from, targets) }
  claim every a in 0..@states.size {
    every b in 0..a { @states[a] != @states[b] }
  }
  claim every state in @states { @game.leads_to(@game.initial(), state) }

// Whether `targets` are exactly the states that can follow this one.
pub spec fn lists_next(game: Game, states: [State], from: Int, targets: [Size]) -> Bool {
  0 <= from < states.size
    and every to in targets { to < states.size and is_step(game, states[from], states[to]) }
    and every step: Step {
      if game.allows(states[from], step) {
        any to in targets {
          to < states.size and states[to] == game.after(states[from], step)
        }
      }
    }
}

spec fn is_step(game: Game, from: State, to: State) -> Bool {
  game.allows(from, to.step) and to == game.after(from, to.step)
}

// Stops early if it finds more than `max_states` after the start, as each of the game's flags can
// double their number. It also stops on coming to the row `until`.
pub fn explore(take game: Game, max_states: Size, until: Size? = none) -> Exploration {
  claim identical(result.game, old game)

  var states: List<State> = [game.start()], successors = List<List<Size>>()
  var numbers = Map<State, Size>()
  numbers[states[0]] = 0
  proof leads_along(game, game.initial(), [])
  while successors.size < states.size and states.size - 1 <= max_states {
    invariant every number, state in states { numbers.get(state) == number }
    invariant every state in states { game.leads_to(game.initial(), state) }
    invariant every state, number in numbers { number < states.size and states[number] == state }

    if until is some(row) and states[successors.size].step.row() == row { break }

    var targets = List<Size>()
    followers = game.next(states[successors.size])
    prove every next in followers { game.leads_to(game.initial(), next) } by {
      leads_along(game, states[successors.size], [next.step])
      leads_through(game, game.initial(), states[successors.size], next)
    }

    for at, next in followers {
      invariant targets.size == at
      invariant every k, to in targets { to < states.size and states[to] == followers[k] }

      number = numbers.get_or_insert(next, states.size)
      if number == states.size { states.push(next) }
      targets.push(number)
    }

    successors.push(targets)
  }

  Exploration { game, states, successors }
}

pub fn Exploration.is_complete(self) -> Bool { @successors.size == @states.size }

// The start isn't counted, since nothing has happened there.
pub fn Exploration.state_count(self) -> Size { @states.size - 1 }

// Whether this state is one of those that are marked.
pub spec fn Exploration.is_marked(self, marks: [Bool], state: State) -> Bool {
  any number, each in @states { marks.get(number) == true and each == state }
}

// Whether all that can follow a marked state is known and marked too, except after a barrier.
pub spec fn Exploration.is_closed(self, marks: [Bool], barriers: Set<Size>) -> Bool {
  every number, state in @states {
    if marks.get(number) == true and not is_at(barriers, state.step) {
      number < @successors.size and every to in @successors[number] { marks.get(to) == true }
    }
  }
}

// Whether none of these steps is at a barrier, apart from the last.
pub spec fn avoids(steps: [Step], barriers: Set<Size>) -> Bool {
  every at in 0..steps.size - 1 { not is_at(barriers, steps[at]) }
}

spec fn is_at(rows: Set<Size>, step: Step) -> Bool { step.row() is some(row) and rows.has(row) }

// No way of playing on gets out of a closed set of states, without passing a barrier.
pub proof fn stays_inside(
  found: Exploration,
  marks: [Bool],
  barriers: Set<Size>,
  state: State,
  steps: [Step],
) {
  require found.is_closed(marks, barriers)

  claim if found.is_marked(marks, state)
      and not is_at(barriers, state.step)
      and avoids(steps, barriers) {
    if found.game.play(state, steps) is some(end) { found.is_marked(marks, end) }
  }

  if steps.size > 0 and found.game.allows(state, steps[0]) {
    stays_inside(found, marks, barriers, found.game.after(state, steps[0]), steps[1..])
  }
}

// A complete exploration has every state that any route ends in.
pub proof fn misses_nothing(found: Exploration, route: [Step]) {
  require found.is_complete()

  claim if found.game.outcome(route) is some(state) { found.states.has(state) }

  stays_inside(found, found.states.map(_ => true), Set(), found.states[0], route)
}

// Returns a shortest route to a goal state, for each step that has one within reach. A route can
// end at one of the barrier rows, but doesn't go on from one.
pub fn Exploration.routes_to(self, is_goal: [Bool], barriers: Set<Size> = Set()) -> List<Route> {
  require is_goal.size == @states.size

  claim every route in result {
    avoids(route, barriers) and @game.outcome(route) is some(end) and @is_marked(is_goal, end)
  }

  // After a complete exploration, no goal that's within reach is left out.
  claim every other: Walk {
    if @is_complete()
        and avoids(other.steps, barriers)
        and @game.outcome(other.steps) is some(end) {
      if every number, state in @states {
        if state == end { is_goal[number] }
      } {
        any route in result { rules.latest(route) == rules.latest(other.steps) }
      }
    }
  }

  prove every other: Walk {
    if @is_complete() and @game.outcome(other.steps) is some(end) { @states.has(end) }
  } by {
    misses_nothing(self, other.steps)
  }

  if not is_goal.has(true) { return [] }

  (nearest_first, came_from) = @search(barriers)
  spec marks = came_from.map(link => link is not none)
  prove @is_marked(marks, @states[0])
  prove every other: Walk {
    if @is_complete()
        and avoids(other.steps, barriers)
        and @game.outcome(other.steps) is some(end) {
      @is_marked(marks, end)
    }
  } by {
    if @is_complete() { stays_inside(self, marks, barriers, @states[0], other.steps) }
  }

  var routes = List<Route>(), steps_done = Set<Step>()
  for at, number in nearest_first {
    invariant every done in nearest_first[..at] {
      if is_goal.get(done) == true { steps_done.has(@states[done].step) }
    }

    invariant every step in steps_done {
      any route in routes { rules.latest(route) == step }
    }

    if is_goal[number] and steps_done.add(@states[number].step) {
      routes.push(@trace_back(came_from, barriers, number))
    }
  }

  routes
}

// Whether each link is a step of play, from a state that isn't at a barrier.
spec fn Exploration.are_links(self, came_from: [Size?], barriers: Set<Size>) -> Bool {
  came_from.size == @states.size and every to, link in came_from {
    if to != 0 and link is some(from) {
      from < @states.size
        and is_step(@game, @states[from], @states[to])
        and not is_at(barriers, @states[from].step)
    }
  }
}

// Whether the search has come to all that's known to follow this state, or needn't.
spec fn Exploration.is_followed(
  self,
  came_from: [Size?],
  barriers: Set<Size>,
  number: Size,
) -> Bool {
  if @successors.get(number) is some(targets) and not is_at(barriers, @states[number].step) {
    every to in targets { came_from.get(to) is some(some(_)) }
  } else {
    true
  }
}

// A breadth-first search. It returns the states that it came to, and the one before each of those.
fn Exploration.search(self, barriers: Set<Size>) -> (List<Size>, List<Size?>) {
  claim @are_links(result.1, barriers) and result.1[0] is not none
  claim every number, link in result.1 {
    if link is not none { result.0.has(number) }
  }

  claim if @is_complete() { @is_closed(result.1.map(link => link is not none), barriers) }

  var found: List<Size> = [0], came_from: List<Size?> = List.filled(@states.size, none)
  came_from[0] = 0
  var done = 0
  while done < found.size {
    invariant every number in found[..done] { @is_followed(came_from, barriers, number) }

    from = found[done]
    done += 1
    if @states[from].step.row() is some(row) and barriers.has(row) { continue }
    if from >= @successors.size { continue }

    spec links_before = came_from
    for at, to in @successors[from] {
      invariant every number, link in links_before {
        if link is not none { came_from[number] is not none }
      }

      invariant every target in @successors[from][..at] { came_from.get(target) is some(some(_)) }

      if came_from[to] is none {
        came_from[to] = from
        found.push(to)
      }
    }
  }

  (found, came_from)
}

fn Exploration.trace_back(self, came_from: [Size?], barriers: Set<Size>, goal: Size) -> Route {
  proved require @are_links(came_from, barriers)
  require goal < @states.size

  claim @game.outcome(result) == @states[goal] and avoids(result, barriers)

  var backward = List<Step>(), number = goal
  while number != 0 {
    invariant number < @states.size
      and @game.play(@states[number], backward.reversed()) == @states[goal]
    invariant avoids(backward.reversed(), barriers)
    invariant backward.size == 0 or not is_at(barriers, @states[number].step)

    spec ahead = backward.reversed()
    backward.push(@states[number].step)
    prove backward.reversed()[1..] == ahead
    number = came_from[number] else panic("the search came to this state")
  }

  backward.reversed()
}
