// The rules of play: what can be said next, and what saying it does to the flags.
//
// After a line, the lines nested in it are read from the top, as far as the first speech or jump.
// The player chooses among the replies on the way whose requirements are met. If there are none,
// that speech or jump comes next. The outermost lines open the conversation by the same rule.
import ./conversation { Conversation }
import ./line { FlagValues, Id, Name }

// A combination of line and flags: the row that has just been said, and each flag's value after it.
// The row is none before the first line.
pub data State { row: Size?, flags: List<Bool> }

// The rows that a player goes through, from the start. Its replies are their choices.
pub type Route = List<Size>

// The rows that may follow a line.
pub data Exits { replies: List<Size> = [], otherwise: Size? = none }

// `requires` and `sets` have an item for each flag, which is none if the line ignores that flag.
data Node { exits: Exits = Exits {}, requires: List<Bool?> = [], sets: List<Bool?> = [] }

// A conversation in a form that's quick to play, with rows for its ids and numbers for its flags.
pub type Game { pub readonly flag_names: List<Name>, opening: Exits, nodes: List<Node> }

pub fn Game.of(talk: Conversation) -> Game {
  var game = Game { flag_names: talk.flag_names(), opening: Exits {}, nodes: [] }
  var rows = Map<Id, Size>()
  for row, line in talk.lines { rows[line.id] = row }

  parents = talk.parents()
  for row, line in talk.lines {
    game.nodes.push(match line.content {
      :speech(_) => Node {}
      :jump(jump) => Node { exits: Exits { otherwise: rows[jump.target] } }
      :reply(reply) => Node {
        requires: by_number(reply.requires, game.flag_names),
        sets: by_number(reply.sets, game.flag_names),
      }
    })

    edit exits = if parents[row] is some(parent) { game.nodes[parent].exits } else { game.opening }

    if exits.otherwise is none {
      if line.is_reply() { exits.replies.push(row) } else { exits.otherwise = row }
    }
  }

  game
}

fn by_number(values: FlagValues, names: [Name]) -> List<Bool?> {
  names.map(name => if values.get(name) is some(value) { value } else { none })
}

// Every flag starts as no.
pub fn Game.start(self) -> State {
  State { row: none, flags: List.filled(@flag_names.size, false) }
}

pub fn Game.exits(self, row: Size?) -> read Exits {
  if row is some(said) { @nodes[said].exits } else { @opening }
}

// The replies that the player can choose from.
pub fn Game.open_replies(self, state: State) -> List<Size> {
  @exits(state.row).replies.filter(row => meets(state.flags, @nodes[row].requires))
}

fn meets(flags: [Bool], requires: [Bool?]) -> Bool {
  for flag, wanted in requires {
    if wanted is some(value) and flags[flag] != value { return false }
  }

  true
}

// The state after the line at `row` is said.
pub fn Game.say(self, state: State, row: Size) -> State {
  var flags = copy state.flags
  for flag, change in @nodes[row].sets {
    if change is some(value) { flags[flag] = value }
  }

  State { row, flags }
}

// All the states that can come straight after this one.
pub fn Game.next(self, state: State) -> List<State> {
  replies = @open_replies(state)
  if replies.is_empty() and @exits(state.row).otherwise is some(row) { return [@say(state, row)] }
  replies.map(row => @say(state, row))
}

// Whether the player was meant to reply here, but every reply is locked and nothing else follows.
pub fn Game.is_dead_end(self, state: State) -> Bool {
  not @exits(state.row).replies.is_empty() and @next(state).is_empty()
}
