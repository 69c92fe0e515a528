// One walk through a conversation, as a player would make it.
import ./conversation { Conversation }
import ./game { Game, State }

pub type Status = choosing | ended | dead_end | circling

pub type Playtest {
  game: Frozen<Game>,
  // It begins with the state before the first line, and runs to the next choice or the end.
  pub readonly history: List<State>,
  // The size that the history had at each choice.
  choice_points: List<Size> = [],
  // The route to a problem, if the playtest is for one.
  route: List<State>,
}

pub fn Playtest.new(talk: Conversation, route: [State] = []) -> Playtest {
  game = Game.of(talk)
  var play = Playtest { history: [game.start()], game: Frozen.of(game), route }
  play.listen()
  play
}

pub fn Playtest.current(self) -> read State { @history[@history.size - 1] }

// The rows of the replies that can be chosen now.
pub fn Playtest.choices(self) -> List<Size> { @game.open_replies(@current()) }

// The rows of the replies that would be offered now, if the flags were different.
pub fn Playtest.locked(self) -> List<Size> {
  open = Set.of(@choices())
  @game.exits(@current().row).replies.filter(row => not open.has(row))
}

pub fn Playtest.status(self) -> Status {
  if not @choices().is_empty() { return :choosing }
  if @game.is_dead_end(@current()) { return :dead_end }
  if @game.next(@current()).is_empty() { :ended } else { :circling }
}

pub fn Playtest.flags(self) -> List<(Text, Bool)> {
  List.filled_by(@game.flag_names.size, flag => (@game.flag_names[flag], @current().flags[flag]))
}

pub fn Playtest.choose(edit self, row: Size) {
  require @choices().has(row)

  @choice_points.push(@history.size)
  @history.push(@game.say(@current(), row))
  @listen()
}

// Whether the player has kept to the route, as far as they or it have gone.
pub fn Playtest.is_on_route(self) -> Bool {
  steps = min(@history.size, @route.size)
  steps > 0 and @history[..steps].map(state => state.row) == @route[..steps].map(state => state.row)
}

// The row of the reply that the route takes next.
pub fn Playtest.suggestion(self) -> Size? {
  if @is_on_route() { @route.get(@history.size)?.row } else { none }
}

// Where the route ended in the history, once the player has followed all of it.
pub fn Playtest.arrival(self) -> Size? {
  if @is_on_route() and @history.size >= @route.size { @route.size - 1 } else { none }
}

pub fn Playtest.finish_route(edit self) {
  if not @is_on_route() { return }
  while @route.get(@history.size)?.row is some(row) { @choose(row) }
}

pub fn Playtest.take_back(edit self) {
  if @choice_points.pop() is some(size) { @history.truncate(size) }
}

// Plays on until the player has something to do. Only replies change flags, so a line that comes
// round again before then would do so for ever, and play stops there.
fn Playtest.listen(edit self) {
  var heard = Set<Size?>()
  while heard.add(@current().row) and @choices().is_empty() {
    @history.push(@game.next(@current()).first() else return)
  }
}
