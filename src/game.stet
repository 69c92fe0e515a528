// The rules of play: what can be said next, and what saying it does to the flags.
//
// After a line, the lines nested in it are read from the top, as far as the first speech or jump.
// The player chooses among the replies on the way whose requirements are met. If there are none,
// that speech or jump comes next. The outermost lines open the conversation by the same rule.
part proofs/game

import ./conversation { Conversation, is_child }
import ./line { FlagValues, Id, Line, Name }
import ./rules { Walk }

// A combination of line and flags: the row that has just been said, and each flag's value after it.
// The row is none before the first line.
pub data State { row: Size?, flags: List<Bool> }

// The rows that a player goes through, from the start. Its replies are their choices.
pub type Route = List<Size>

// The rows that may follow a line.
pub data Exits { replies: List<Size> = [], otherwise: Size? = none }

// `requires` and `sets` have an item for each flag, which is none if the line ignores that flag.
data Node { exits: Exits = Exits {}, requires: List<Bool?> = [], sets: List<Bool?> = [] }

// A conversation in a form that's quick to play, with rows for its ids and numbers for its flags.
pub type Game { pub readonly flag_names: List<Name>, opening: Exits, nodes: List<Node> }

pub fn Game.of(talk: Conversation) -> Game {
  claim result.is_table_of(talk.lines)

  var game = Game { flag_names: talk.flag_names(), opening: Exits {}, nodes: [] }
  var rows = Map<Id, Size>()
  for row, line in talk.lines {
    invariant every at in 0..row { rows.get(talk.lines[at].id) == at }

    rows[line.id] = row
  }

  parents = talk.parents()
  for row, line in talk.lines {
    invariant game.nodes.size == row
    invariant every at, node in game.nodes { has_flags_of(node, talk.lines[at], game.flag_names) }
    invariant are_exits(game.opening, talk.lines, none, row)
    invariant every at, node in game.nodes { are_exits(node.exits, talk.lines, at, row) }

    proof has_one_parent(talk, row, parents[row])
    game.nodes.push(match line.content {
      :speech(_) => Node {}
      :jump(jump) => Node { exits: Exits { otherwise: rows[jump.target] } }
      :reply(reply) => Node {
        requires: by_number(reply.requires, game.flag_names),
        sets: by_number(reply.sets, game.flag_names),
      }
    })

    prove are_exits(game.nodes[row].exits, talk.lines, row, row)
    edit exits = if parents[row] is some(parent) { game.nodes[parent].exits } else { game.opening }

    if exits.otherwise is none {
      if line.is_reply() { exits.replies.push(row) } else { exits.otherwise = row }
    }
  }

  game
}

fn by_number(values: FlagValues, names: [Name]) -> List<Bool?> {
  names.map(name => if values.get(name) is some(value) { value } else { none })
}

// Whether this is the table for these lines.
pub spec fn Game.is_table_of(self, lines: [Line]) -> Bool {
  opaque

  @nodes.size == lines.size
    and are_exits(@opening, lines, none, lines.size)
    and every row, node in @nodes {
      are_exits(node.exits, lines, row, lines.size) and has_flags_of(node, lines[row], @flag_names)
    }
}

// Whether these are the exits of the line at `from`, leaving out the nested lines from `end` on.
spec fn are_exits(exits: Exits, lines: [Line], from: Size?, end: Int) -> Bool {
  if rules.target_at(lines, from) is some(target) {
    return exits.replies.size == 0 and exits.otherwise is not none and every row: Size {
      (exits.otherwise == row) == (lines.get(row) is some(each) and each.id == target)
    }
  }

  every row: Size {
    is_read = row < end and rules.is_read(lines, from, row)
    exits.replies.has(row) == (is_read and rules.is_reply(lines, row))
      and (exits.otherwise == row) == (is_read and not rules.is_reply(lines, row))
  }
}

spec fn has_flags_of(node: Node, each: Line, names: [Name]) -> Bool {
  :reply(reply) = each.content.value else return node.sets.size == 0
  are_numbered(node.requires, reply.requires, names)
    and are_numbered(node.sets, reply.sets, names)
    and every name, _ in reply.requires { names.has(name) }
}

spec fn are_numbered(numbered: [Bool?], values: FlagValues, names: [Name]) -> Bool {
  numbered.size == names.size and every flag, name in names { numbered[flag] == values.get(name) }
}

// How the table is played, in the terms that claims use.

spec fn Game.exits_of(self, row: Size?) -> Exits {
  if row is some(said) { @nodes.get(said)?.exits else Exits {} } else { @opening }
}

spec fn Game.is_open(self, state: State, row: Size) -> Bool {
  @nodes.get(row) is some(node)
    and every flag, wanted in node.requires { wanted is none or state.flags.get(flag) == wanted }
}

// Whether the line at `row` can be said straight after this state.
pub spec fn Game.allows(self, state: State, row: Size) -> Bool {
  exits = @exits_of(state.row)
  (exits.replies.has(row) and @is_open(state, row))
    or (exits.otherwise == row and every reply in exits.replies { not @is_open(state, reply) })
}

spec fn Game.flag_after(self, state: State, row: Size, flag: Int) -> Bool {
  if @nodes.get(row) is some(node) and node.sets.get(flag) is some(some(value)) { return value }
  state.flags.get(flag) == true
}

pub spec fn Game.after(self, state: State, row: Size) -> State {
  opaque

  claim result.row == row

  State { row, flags: range_list(0, state.flags.size).map(flag => @flag_after(state, row, flag)) }
}

// Where a player ends up who goes through these rows from `state`, or none if they can't.
pub spec fn Game.play(self, state: State, rows: [Size]) -> State? {
  claim if result is some(end) {
    end.row == if rows.size == 0 { state.row } else { rows.last() }
  }

  first = rows.first() else return state
  if @allows(state, first) { @play(@after(state, first), rows[1..]) } else { none }
}

pub spec fn Game.initial(self) -> State { State { row: none, flags: @flag_names.map(_ => false) } }

// Where a route from the start ends up, or none if it can't be played.
pub spec fn Game.outcome(self, route: [Size]) -> State? { @play(@initial(), route) }

pub spec fn Game.goes_on(self, state: State) -> Bool {
  any row: Size { @allows(state, row) }
}

pub spec fn Game.is_stuck(self, state: State) -> Bool {
  @exits_of(state.row).replies.size > 0 and not @goes_on(state)
}

// Whatever the player does from here, there's always another line.
pub spec fn Game.never_ends(self, state: State) -> Bool {
  every walk: Walk {
    if @play(state, walk.rows) is some(later) { @goes_on(later) }
  }
}

pub proof fn plays_in_turn(game: Game, state: State, first: [Size], second: [Size]) {
  claim game.play(state, first + second)
    == if game.play(state, first) is some(middle) { game.play(middle, second) } else { none }

  if first.size > 0 {
    plays_in_turn(game, game.after(state, first[0]), first[1..], second)
  }
}

// Whether some way of playing on gets from one state to the other, in any number of steps.
pub spec fn Game.leads_to(self, from: State, to: State) -> Bool {
  opaque

  any walk: Walk { @play(from, walk.rows) == to }
}

pub proof fn leads_along(game: Game, from: State, rows: [Size]) {
  claim if game.play(from, rows) is some(to) { game.leads_to(from, to) }
}

pub proof fn leads_through(game: Game, from: State, middle: State, to: State) {
  claim if game.leads_to(from, middle) and game.leads_to(middle, to) { game.leads_to(from, to) }

  prove every first: Walk {
    every second: Walk {
      if game.play(from, first.rows) == middle and game.play(middle, second.rows) == to {
        game.leads_to(from, to)
      }
    }
  } by {
    plays_in_turn(game, from, first.rows, second.rows)
  }
}

// Playing from the table is the same as playing from the outline.
pub proof fn plays_by_the_rules(game: Game, lines: [Line], route: [Size]) {
  require game.is_table_of(lines)

  about game.is_table_of(lines), rules.is_playable(lines, route)

  claim (game.outcome(route) is not none) == rules.is_playable(lines, route)
  claim if game.outcome(route) is some(state) {
    state.row == route.last()
      and game.goes_on(state) == rules.goes_on(lines, route)
      and game.is_stuck(state) == rules.is_stuck(lines, route)
  }

  same_routes(game, lines, route)
  if game.outcome(route) is some(state) {
    prove every row: Size {
      game.allows(state, row) == rules.can_follow(lines, route, row)
    } by {
      same_steps(game, lines, route, state, row)
    }

    same_endings(game.exits_of(state.row), lines, state.row)
  }
}

// A route leads into a loop of the outline exactly if it leads into one of the table.
pub proof fn loops_by_the_rules(game: Game, lines: [Line], route: [Size]) {
  require game.is_table_of(lines)

  about game.is_table_of(lines), rules.leads_into_loop(lines, route)

  claim rules.leads_into_loop(lines, route)
    == (game.outcome(route) is some(state) and game.never_ends(state))

  if game.outcome(route) is some(state) {
    prove every more: Walk {
      (rules.is_playable(lines, route + more.rows) and not rules.goes_on(lines, route + more.rows))
        == (game.play(state, more.rows) is some(later) and not game.goes_on(later))
    } by {
      plays_in_turn(game, game.initial(), route, more.rows)
    }
  }
}

// Every flag starts as no.
pub fn Game.start(self) -> State {
  claim result == @initial()

  State { row: none, flags: List.filled(@flag_names.size, false) }
}

pub fn Game.exits(self, row: Size?) -> read Exits {
  if row is some(said) { @nodes[said].exits } else { @opening }
}

// The replies that the player can choose from.
pub fn Game.open_replies(self, state: State) -> List<Size> {
  claim every row: Size {
    result.has(row) == (@exits_of(state.row).replies.has(row) and @is_open(state, row))
  }

  @exits(state.row).replies.filter(row => meets(state.flags, @nodes[row].requires))
}

fn meets(flags: [Bool], requires: [Bool?]) -> Bool {
  for flag, wanted in requires {
    if wanted is some(value) and flags[flag] != value { return false }
  }

  true
}

// The state after the line at `row` is said.
pub fn Game.say(self, state: State, row: Size) -> State {
  claim result == @after(state, row)

  var flags = copy state.flags
  for flag, change in @nodes[row].sets {
    if change is some(value) { flags[flag] = value }
  }

  State { row, flags }
}

// All the states that can come straight after this one.
pub fn Game.next(self, state: State) -> List<State> {
  claim every each in result {
    each.row is some(row) and @allows(state, row) and each == @after(state, row)
  }

  claim every row: Size {
    if @allows(state, row) { result.has(@after(state, row)) }
  }

  replies = @open_replies(state)
  if replies.is_empty() and @exits(state.row).otherwise is some(row) { return [@say(state, row)] }
  replies.map(row => @say(state, row))
}

// Whether the player was meant to reply here, but every reply is locked and nothing else follows.
pub fn Game.is_dead_end(self, state: State) -> Bool {
  claim result == @is_stuck(state)

  not @exits(state.row).replies.is_empty() and @next(state).is_empty()
}
