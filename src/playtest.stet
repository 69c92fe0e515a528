// One walk through a conversation, as a player would make it.
import ./conversation { Conversation }
import ./game { Game, Route, State }

pub type Status = choosing | ended | dead_end | circling

pub type Playtest {
  game: Frozen<Game>,
  // It begins with the state before the first line, and runs to the next choice or the end.
  pub readonly history: List<State>,
  // The size that the history had at each choice.
  choice_points: List<Size> = [],
  // The route to a problem, or an empty one if the playtest isn't for one.
  route: Route,
}

pub fn Playtest.new(talk: Conversation, route: [Size] = []) -> Playtest {
  game = Game.of(talk)
  var play = Playtest { history: [game.start()], game: Frozen.of(game), route }
  play.listen()
  play
}

pub fn Playtest.current(self) -> read State { @history[@history.size - 1] }

// The rows of the replies that can be chosen now.
pub fn Playtest.choices(self) -> List<Size> { @game.open_replies(@current()) }

// The rows of the replies that would be offered now, if the flags were different.
pub fn Playtest.locked(self) -> List<Size> {
  open = Set.of(@choices())
  @game.exits(@current().row).replies.filter(row => not open.has(row))
}

pub fn Playtest.status(self) -> Status {
  if not @choices().is_empty() { return :choosing }
  if @game.is_dead_end(@current()) { return :dead_end }
  if @game.next(@current()).is_empty() { :ended } else { :circling }
}

pub fn Playtest.flags(self) -> List<(Text, Bool)> {
  List.filled_by(@game.flag_names.size, flag => (@game.flag_names[flag], @current().flags[flag]))
}

pub fn Playtest.choose(edit self, row: Size) {
  require @choices().has(row)

  @choice_points.push(@history.size)
  @history.push(@game.say(@current(), row))
  @listen()
}

// The rows that have been said.
pub fn Playtest.rows(self) -> Route { @history.filter_map(state => state.row) }

// Whether the player has kept to the route, as far as they or it have gone.
pub fn Playtest.is_on_route(self) -> Bool {
  rows = @rows()
  rows.first_items(@route.size) == @route.first_items(rows.size)
}

// The row of the reply that the route takes next.
pub fn Playtest.suggestion(self) -> Size? {
  if @is_on_route() { @next_on_route() } else { none }
}

fn Playtest.next_on_route(self) -> Size? { @route.get(@history.size - 1) }

// Where the route ended in the history, once the player has followed all of it.
pub fn Playtest.arrival(self) -> Size? {
  if @is_on_route() and @next_on_route() is none { @route.size } else { none }
}

pub fn Playtest.finish_route(edit self) {
  if not @is_on_route() { return }
  while @next_on_route() is some(row) {
    // allow(slow-guard): it reads one menu, and catches a route that can't be played.
    @choose(row)
  }
}

pub fn Playtest.take_back(edit self) {
  if @choice_points.pop() is some(size) { @history.truncate(size) }
}

// Plays on until the player has something to do. Only replies change flags, so a line that comes
// round again before then would do so for ever, and play stops there.
fn Playtest.listen(edit self) {
  var heard = Set<Size?>()
  while heard.add(@current().row) and @choices().is_empty() {
    @history.push(@game.next(@current()).first() else return)
  }
}
