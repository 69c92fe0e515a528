// The rules of play: what can be said next, and what saying it does to the flags.
//
// After a line, the lines nested in it are read from the top, as far as the first speech or jump.
// The player chooses among the replies on the way whose requirements are met. If there are none,
// that speech or jump comes next. The outermost lines open the conversation by the same rule.
//
// The player starts away from the conversation, where they choose between the events that can
// happen and a visit. An event leaves them away again, and with many visits, so does an ending.
part proofs/game

import ./conversation { Conversation, is_child, is_event_at }
import ./line { FlagValues, Id, Line, Name }
import ./rules { Walk }
import ./step { Step }

// A combination of line and flags: the step that has just been taken, and the value after it of
// each of the game's flags.
pub data State { step: Step, flags: List<Bool> }

// The rows that may follow a line.
pub data Exits { replies: List<Size> = [], otherwise: Size? = none }

const no_exits = Exits {}

fn Exits.is_empty(self) -> Bool { @replies.is_empty() and @otherwise is none }

// `requires` and `sets` have an item for each flag, which is none if the line ignores that flag.
data Node { exits: Exits = Exits {}, requires: List<Bool?> = [], sets: List<Bool?> = [] }

// A conversation in a form that's quick to play, with rows for its ids and numbers for its flags.
pub type Game {
  pub readonly flag_names: List<Name>,
  has_many_visits: Bool,
  // The rows of the events.
  pub readonly events: List<Size>,
  opening: Exits,
  nodes: List<Node>,
}

// A flag that nothing requires can't change what happens, so a search leaves it out of the states.
pub fn Game.with_required_flags(talk: Conversation) -> Game {
  claim result.is_table_of(talk)
  claim every flag in result.flag_names {
    any each in talk.lines { rules.required_by(each, flag) is not none }
  }

  Game.tracking(talk, talk.required_flags())
}

// This plays in the same way, but has more states, so it's for showing the flags and not for a
// search.
pub fn Game.with_every_flag(talk: Conversation) -> Game { Game.tracking(talk, talk.flag_names()) }

fn Game.tracking(talk: Conversation, flag_names: [Name]) -> Game {
  proved require every each in talk.lines {
    every flag in each.requires().keys() { flag_names.has(flag) }
  }

  claim result.is_table_of(talk) and result.flag_names == flag_names

  var game = Game {
    flag_names,
    has_many_visits: talk.has_many_visits,
    events: [],
    opening: Exits {},
    nodes: [],
  }

  var rows = Map<Id, Size>()
  for row, line in talk.lines {
    invariant every at in 0..row { rows.get(talk.lines[at].id) == at }

    rows[line.id] = row
  }

  parents = talk.parents()
  for row, line in talk.lines {
    invariant game.nodes.size == row
    invariant every at, node in game.nodes { has_flags_of(node, talk.lines[at], game.flag_names) }
    invariant every at: Size {
      game.events.has(at) == (at < row and is_event_at(talk.lines, at))
    }

    invariant are_exits(game.opening, talk.lines, none, row)
    invariant every at, node in game.nodes { are_exits(node.exits, talk.lines, at, row) }

    game.nodes.push(match line.content {
      :speech(_) => Node {}
      :jump(jump) => Node { exits: Exits { otherwise: rows[jump.target] } }
      :reply(_) | :event(_) => Node {
        requires: by_number(line.requires(), game.flag_names),
        sets: by_number(line.sets(), game.flag_names),
      }
    })

    prove are_exits(game.nodes[row].exits, talk.lines, row, row)
    if line.is_event() {
      game.events.push(row)
      continue
    }

    proof has_one_parent(talk, row, parents[row])
    edit exits = if parents[row] is some(parent) { game.nodes[parent].exits } else { game.opening }

    if exits.otherwise is none {
      if line.is_reply() { exits.replies.push(row) } else { exits.otherwise = row }
    }
  }

  game
}

fn by_number(values: FlagValues, names: [Name]) -> List<Bool?> {
  names.map(name => if values.get(name) is some(value) { value } else { none })
}

// Whether this is the table for this conversation.
pub spec fn Game.is_table_of(self, talk: Conversation) -> Bool {
  opaque

  lines = talk.lines
  @has_many_visits == talk.has_many_visits
    and @nodes.size == lines.size
    and (every row: Size { @events.has(row) == is_event_at(lines, row) })
    and are_exits(@opening, lines, none, lines.size)
    and every row, node in @nodes {
      are_exits(node.exits, lines, row, lines.size) and has_flags_of(node, lines[row], @flag_names)
    }
}

// Whether these are the exits of the line at `from`, leaving out the nested lines from `end` on.
spec fn are_exits(exits: Exits, lines: [Line], from: Size?, end: Int) -> Bool {
  if rules.target_at(lines, from) is some(target) {
    return exits.replies.size == 0 and exits.otherwise is not none and every row: Size {
      (exits.otherwise == row) == (lines.get(row) is some(each) and each.id == target)
    }
  }

  every row: Size {
    is_read = row < end and rules.is_read(lines, from, row)
    exits.replies.has(row) == (is_read and rules.is_reply(lines, row))
      and (exits.otherwise == row) == (is_read and not rules.is_reply(lines, row))
  }
}

spec fn has_flags_of(node: Node, each: Line, names: [Name]) -> Bool {
  if each.content is :speech(_) | :jump(_) { return node.sets.size == 0 }
  node.requires.size == names.size
    and node.sets.size == names.size
    and (every flag, name in names {
      node.requires[flag] == rules.required_by(each, name)
        and node.sets[flag] == rules.set_by(each, name)
    })
    and every name: Name { rules.required_by(each, name) is none or names.has(name) }
}

// How the table is played, in the terms that claims use.

spec fn Game.exits_of(self, step: Step) -> Exits {
  match step {
    :away | :event(_) => Exits {}
    :opening => @opening
    :line(row) => @nodes.get(row)?.exits else Exits {}
  }
}

spec fn Game.is_open(self, state: State, row: Size) -> Bool {
  @nodes.get(row) is some(node)
    and every flag, wanted in node.requires { wanted is none or state.flags.get(flag) == wanted }
}

// Whether the line at `row` can be said straight after this state.
pub spec fn Game.can_say(self, state: State, row: Size) -> Bool {
  exits = @exits_of(state.step)
  (exits.replies.has(row) and @is_open(state, row))
    or (exits.otherwise == row and every reply in exits.replies { not @is_open(state, reply) })
}

// Whether this step can come straight after this state.
pub spec fn Game.allows(self, state: State, step: Step) -> Bool {
  match step {
    :away => state.step is :event(_)
      or (@has_many_visits and state.step.is_in_visit() and @exits_of(state.step).is_empty())
    :event(row) => state.step is :away and @events.has(row) and @is_open(state, row)
    :opening => state.step is :away
    :line(row) => @can_say(state, row)
  }
}

spec fn Game.flag_after(self, state: State, step: Step, flag: Int) -> Bool {
  if step.row() is some(row) and @nodes.get(row) is some(node) {
    if node.sets.get(flag) is some(some(value)) { return value }
  }

  state.flags.get(flag) == true
}

pub spec fn Game.after(self, state: State, step: Step) -> State {
  opaque

  claim result.step == step

  State { step, flags: range_list(0, state.flags.size).map(flag => @flag_after(state, step, flag)) }
}

// Where a player ends up who takes these steps from `state`, or none if they can't.
pub spec fn Game.play(self, state: State, steps: [Step]) -> State? {
  claim if result is some(end) { end.step == (steps.last() else state.step) }

  first = steps.first() else return state
  if @allows(state, first) { @play(@after(state, first), steps[1..]) } else { none }
}

pub spec fn Game.initial(self) -> State {
  State { step: :away, flags: @flag_names.map(_ => false) }
}

// Where a route from the start ends up, or none if it can't be played.
pub spec fn Game.outcome(self, route: [Step]) -> State? { @play(@initial(), route) }

// Whether the player is in a visit that has another line.
pub spec fn Game.goes_on(self, state: State) -> Bool {
  any row: Size { @can_say(state, row) }
}

pub spec fn Game.is_stuck(self, state: State) -> Bool {
  @exits_of(state.step).replies.size > 0 and not @goes_on(state)
}

// Whatever the player does from here, the visit always has another line.
pub spec fn Game.never_ends(self, state: State) -> Bool {
  every walk: Walk {
    if @play(state, walk.steps) is some(later) { @goes_on(later) }
  }
}

pub proof fn plays_in_turn(game: Game, state: State, first: [Step], second: [Step]) {
  claim game.play(state, first + second)
    == if game.play(state, first) is some(middle) { game.play(middle, second) } else { none }

  if first.size > 0 {
    plays_in_turn(game, game.after(state, first[0]), first[1..], second)
  }
}

// Whether some way of playing on gets from one state to the other, in any number of steps.
pub spec fn Game.leads_to(self, from: State, to: State) -> Bool {
  opaque

  any walk: Walk { @play(from, walk.steps) == to }
}

pub proof fn leads_along(game: Game, from: State, steps: [Step]) {
  claim if game.play(from, steps) is some(to) { game.leads_to(from, to) }
}

pub proof fn leads_through(game: Game, from: State, middle: State, to: State) {
  claim if game.leads_to(from, middle) and game.leads_to(middle, to) { game.leads_to(from, to) }

  prove every first: Walk {
    every second: Walk {
      if game.play(from, first.steps) == middle and game.play(middle, second.steps) == to {
        game.leads_to(from, to)
      }
    }
  } by {
    plays_in_turn(game, from, first.steps, second.steps)
  }
}

// Playing from the table is the same as playing from the outline.
pub proof fn plays_by_the_rules(game: Game, talk: Conversation, route: [Step]) {
  require game.is_table_of(talk)

  about game.is_table_of(talk), rules.is_playable(talk, route)

  claim (game.outcome(route) is not none) == rules.is_playable(talk, route)
  claim if game.outcome(route) is some(state) {
    state.step == rules.latest(route)
      and game.goes_on(state) == rules.goes_on(talk, route)
      and game.is_stuck(state) == rules.is_stuck(talk, route)
  }

  same_routes(game, talk, route)
  if game.outcome(route) is some(state) {
    prove every row: Size {
      game.can_say(state, row) == rules.can_say(talk.lines, route, row)
    } by {
      same_lines(game, talk, route, state, row)
    }

    if state.step.is_in_visit() { same_endings(game.exits_of(state.step), talk, state.step) }
  }
}

// A route leads into a loop of the outline exactly if it leads into one of the table.
pub proof fn loops_by_the_rules(game: Game, talk: Conversation, route: [Step]) {
  require game.is_table_of(talk)

  about game.is_table_of(talk), rules.leads_into_loop(talk, route)

  claim rules.leads_into_loop(talk, route)
    == (game.outcome(route) is some(state) and game.never_ends(state))

  if game.outcome(route) is some(state) {
    prove every more: Walk {
      (rules.is_playable(talk, route + more.steps) and not rules.goes_on(talk, route + more.steps))
        == (game.play(state, more.steps) is some(later) and not game.goes_on(later))
    } by {
      plays_in_turn(game, game.initial(), route, more.steps)
    }
  }
}

// Every flag starts as no.
pub fn Game.start(self) -> State {
  claim result == @initial()

  State { step: :away, flags: List.filled(@flag_names.size, false) }
}

pub fn Game.exits(self, step: Step) -> read Exits {
  match step {
    :away | :event(_) => no_exits
    :opening => @opening
    :line(row) => @nodes[row].exits
  }
}

// The steps that the player can choose from.
pub fn Game.choices(self, state: State) -> List<Step> {
  if state.step is :away {
    return @open_rows(state, @events).map(row => Step.event(row)) + [Step.opening]
  }

  @open_rows(state, @exits(state.step).replies).map(row => Step.line(row))
}

// The ones whose requirements are met.
fn Game.open_rows(self, state: State, rows: [Size]) -> List<Size> {
  claim every row: Size { result.has(row) == (rows.has(row) and @is_open(state, row)) }

  rows.filter(row => meets(state.flags, @nodes[row].requires))
}

fn meets(flags: [Bool], requires: [Bool?]) -> Bool {
  for flag, wanted in requires {
    if wanted is some(value) and flags[flag] != value { return false }
  }

  true
}

// What comes next if there's nothing to choose.
fn Game.fallback(self, step: Step) -> Step? {
  exits = @exits(step)
  if exits.otherwise is some(row) { return :line(row) }
  if step is :event(_) or (@has_many_visits and exits.is_empty()) { :away } else { none }
}

// The state after this step is taken.
pub fn Game.advance(self, state: State, step: Step) -> State {
  claim result == @after(state, step)

  var flags = copy state.flags
  if step.row() is some(row) {
    for flag, change in @nodes[row].sets {
      if change is some(value) { flags[flag] = value }
    }
  }

  State { step, flags }
}

// All the states that can come straight after this one.
pub fn Game.next(self, state: State) -> List<State> {
  claim every each in result {
    @allows(state, each.step) and each == @after(state, each.step)
  }

  claim every step: Step {
    if @allows(state, step) { result.has(@after(state, step)) }
  }

  choices = @choices(state)
  if choices.is_empty() and @fallback(state.step) is some(step) { return [@advance(state, step)] }
  choices.map(step => @advance(state, step))
}

// Whether the player was meant to reply here, but every reply is locked and nothing else follows.
pub fn Game.is_dead_end(self, state: State) -> Bool {
  claim result == @is_stuck(state)

  not @exits(state.step).replies.is_empty() and @next(state).is_empty()
}
