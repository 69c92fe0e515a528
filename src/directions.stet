// Finds the way to a line or an event, whether or not it has a problem.
import ./conversation { Conversation }
import ./exploration
import ./game { Game }
import ./rules
import ./step { Route }

pub type Directions =
  | route(Route)
  | unreachable
  // The limit stopped the search, so there may still be a route.
  | cut_short

// Looks for a shortest route, as far as `problems.check` would with this limit.
pub fn to_row(talk: Conversation, row: Size, max_states: Size) -> Directions {
  claim match result {
    :route(route) => rules.is_playable(talk, route) and rules.latest(route).row() == row
    :unreachable => not rules.can_be_reached(talk, row)
    :cut_short => true
  }

  found = exploration.explore(Game.with_required_flags(talk), max_states, until: row)
  routes = found.routes_to(found.states.map(state => state.step.row() == row))
  if routes.first() is some(route) { return :route(route) }
  if found.is_complete() { :unreachable } else { :cut_short }
}
