// Finds every combination of line and flags that can occur, and the shortest routes to them.
import ./game { Game, Route, State }

// A state is known by its position in `states`, where the start comes first.
pub type Exploration {
  pub readonly game: Game,
  pub readonly states: List<State>,
  // What can follow each state. If the exploration was cut short, the last states have no entry.
  pub readonly successors: List<List<Size>>,
}
  claim @states.size > 0 and @states[0] == @game.initial() and @successors.size <= @states.size
  claim every from, targets in @successors { lists_next(@game, @states, from, targets) }

// Whether `targets` are exactly the states that can follow this one.
pub spec fn lists_next(game: Game, states: [State], from: Int, targets: [Size]) -> Bool {
  0 <= from < states.size
    and every to in targets { to < states.size and is_step(game, states[from], states[to]) }
    and every row: Size {
      if game.allows(states[from], row) {
        any to in targets {
          to < states.size and states[to] == game.after(states[from], row)
        }
      }
    }
}

spec fn is_step(game: Game, from: State, to: State) -> Bool {
  to.row is some(row) and game.allows(from, row) and to == game.after(from, row)
}

// Stops early if it finds more than `max_states`, as each flag can double their number.
pub fn explore(take game: Game, max_states: Size) -> Exploration {
  claim identical(result.game, old game)

  var states: List<State> = [game.start()], successors = List<List<Size>>()
  var numbers = Map<State, Size>()
  numbers[states[0]] = 0
  while successors.size < states.size and states.size <= max_states {
    invariant states.size > 0 and states[0] == game.initial() and successors.size <= states.size
    invariant every state, number in numbers { number < states.size and states[number] == state }
    invariant every from, known in successors { lists_next(game, states, from, known) }

    var targets = List<Size>()
    spec before = states
    followers = game.next(states[successors.size])
    for at, next in followers {
      invariant states.size >= before.size and states[..before.size] == before
      invariant every state, number in numbers { number < states.size and states[number] == state }
      invariant targets.size == at
      invariant every k, to in targets { to < states.size and states[to] == followers[k] }

      number = numbers.get_or_insert(next, states.size)
      if number == states.size { states.push(next) }
      targets.push(number)
    }

    prove lists_next(game, states, successors.size, targets)
    prove every from, known in successors { lists_next(game, states, from, known) }
    successors.push(targets)
  }

  Exploration { game, states, successors }
}

pub fn Exploration.is_complete(self) -> Bool { @successors.size == @states.size }

// A complete exploration has every state that any route ends in.
pub proof fn misses_nothing(found: Exploration, route: [Size]) {
  require found.is_complete()

  claim if found.game.outcome(route) is some(state) { found.states.has(state) }

  if route.size > 0 { misses_nothing(found, route[..route.size - 1]) }
}

// Returns a shortest route to a goal state, for each row that has one within reach. A route can end
// at a barrier, but doesn't go on from one. Both lists have an item for each state.
pub fn Exploration.routes_to(self, is_goal: [Bool], is_barrier: [Bool]) -> List<Route> {
  require is_goal.size == @states.size, is_barrier.size == @states.size

  (nearest_first, came_from) = @search(is_barrier)
  var routes = List<Route>(), rows_done = Set<Size?>()
  for number in nearest_first {
    if is_goal[number] and rows_done.add(@states[number].row) {
      routes.push(@trace_back(came_from, number))
    }
  }

  routes
}

// A breadth-first search. It returns the states that it came to, and the one before each of those.
fn Exploration.search(self, is_barrier: [Bool]) -> (List<Size>, List<Size?>) {
  var found: List<Size> = [0], came_from: List<Size?> = List.filled(@states.size, none)
  came_from[0] = 0
  var done = 0
  while done < found.size {
    from = found[done]
    done += 1
    if is_barrier[from] or from >= @successors.size { continue }

    for to in @successors[from] {
      if came_from[to] is none {
        came_from[to] = from
        found.push(to)
      }
    }
  }

  (found, came_from)
}

fn Exploration.trace_back(self, came_from: [Size?], goal: Size) -> Route {
  var backward = List<Size>(), number = goal
  while number != 0 {
    backward.push(@states[number].row else panic("only the start has no row"))
    number = came_from[number] else panic("the search came to this state")
  }

  backward.reversed()
}
