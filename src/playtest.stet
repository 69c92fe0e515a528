// One walk through a conversation and its visits, as a player would make it.
import ./conversation { Conversation }
import ./game { Game, State }
import ./step { Route, Step }

pub type Status = choosing | ended | dead_end | circling

pub type Playtest {
  game: Frozen<Game>,
  // It begins with the state before any step, and runs to the next choice or the end.
  pub readonly history: List<State>,
  // The size that the history had at each choice.
  choice_points: List<Size> = [],
  // The route to a problem or a line, or an empty one if the playtest isn't for either.
  route: Route,
}

// With no events, the first visit starts by itself.
pub fn Playtest.new(talk: Conversation, route: [Step] = []) -> Playtest {
  game = Game.with_every_flag(talk)
  var play = Playtest { history: [game.start()], game: Frozen.of(game), route }
  if play.game.events.is_empty() { play.go(:opening) }
  play
}

pub fn Playtest.current(self) -> read State { @history[@history.size - 1] }

pub fn Playtest.is_away(self) -> Bool { @current().step is :away }

pub fn Playtest.choices(self) -> List<Step> { @game.choices(@current()) }

// The outline's rows of the replies or events that would be offered now, if the flags were
// different.
pub fn Playtest.locked(self) -> List<Size> {
  open = Set.of(@choices().filter_map(step => step.row()))
  rows = if @is_away() { @game.events } else { @game.exits(@current().step).replies }
  rows.filter(row => not open.has(row))
}

pub fn Playtest.status(self) -> Status {
  if not @choices().is_empty() { return :choosing }
  if @game.is_dead_end(@current()) { return :dead_end }
  if @game.next(@current()).is_empty() { :ended } else { :circling }
}

// How many visits have begun.
pub fn Playtest.visits(self) -> Size { @history.count(state => state.step is :opening) }

pub fn Playtest.flags(self) -> List<(Text, Bool)> {
  List.filled_by(@game.flag_names.size, flag => (@game.flag_names[flag], @current().flags[flag]))
}

pub fn Playtest.choose(edit self, step: Step) {
  require @choices().has(step)

  @choice_points.push(@history.size)
  @go(step)
}

pub fn Playtest.steps(self) -> Route { @history[1..].map(state => state.step) }

// The rows of the lines and events so far.
pub fn Playtest.rows(self) -> List<Size> { @history.filter_map(state => state.step.row()) }

// Whether the player has kept to the route, as far as they or it have gone.
pub fn Playtest.is_on_route(self) -> Bool {
  steps = @steps()
  steps.first_items(@route.size) == @route.first_items(steps.size)
}

// The choice that the route takes next.
pub fn Playtest.suggestion(self) -> Step? {
  if @is_on_route() { @next_on_route() } else { none }
}

fn Playtest.next_on_route(self) -> Step? { @route.get(@history.size - 1) }

// Where the route ended in the history, once the player has followed all of it.
pub fn Playtest.arrival(self) -> Size? {
  if @is_on_route() and @next_on_route() is none { @route.size } else { none }
}

pub fn Playtest.finish_route(edit self) {
  if not @is_on_route() { return }
  while @next_on_route() is some(step) {
    // allow(slow-guard): it reads one menu, and catches a route that can't be played.
    @choose(step)
  }
}

pub fn Playtest.take_back(edit self) {
  if @choice_points.pop() is some(size) { @history.truncate(size) }
}

// Takes a step, and plays on until the player has something to do. Only choices change flags, so a
// line that comes round again before then would do so for ever, and play stops there.
fn Playtest.go(edit self, step: Step) {
  @history.push(@game.advance(@current(), step))
  var heard = Set<Step>()
  while heard.add(@current().step) and @choices().is_empty() {
    @history.push(@game.next(@current()).first() else return)
  }
}
