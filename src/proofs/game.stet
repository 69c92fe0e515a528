// The steps that tie the table to the outline's own rules.
part of game

proof fn has_one_parent(talk: Conversation, row: Int, parent: Size?) {
  require is_child(talk.lines, row, parent), not is_event_at(talk.lines, row)

  claim rules.target_at(talk.lines, parent) is none
  claim every other: Size? { is_child(talk.lines, row, other) == (other == parent) }
  claim rules.is_read(talk.lines, parent, row) == every above in 0..row {
    if rules.is_read(talk.lines, parent, above) { rules.is_reply(talk.lines, above) }
  }
}

// Whether this is the state that the outline's own rules give after this route.
spec fn Game.is_after(self, lines: [Line], route: [Step], state: State) -> Bool {
  state.step == rules.latest(route)
    and (if state.step.row() is some(row) { row < lines.size } else { true })
    and state.flags.size == @flag_names.size
    and every flag, name in @flag_names {
      state.flags[flag] == rules.flag_after(lines, route, name)
    }
}

proof fn same_routes(game: Game, talk: Conversation, route: [Step]) {
  require game.is_table_of(talk)

  claim (game.outcome(route) is not none) == rules.is_playable(talk, route)
  claim if game.outcome(route) is some(state) { game.is_after(talk.lines, route, state) }

  if route.last() is some(last) {
    earlier = route[..route.size - 1]
    same_routes(game, talk, earlier)
    plays_in_turn(game, game.initial(), earlier, [last])
    if game.outcome(earlier) is some(state) { same_steps(game, talk, earlier, state, last) }
  }
}

proof fn same_steps(game: Game, talk: Conversation, route: [Step], state: State, step: Step) {
  require game.is_table_of(talk), game.is_after(talk.lines, route, state)

  claim game.allows(state, step) == rules.can_follow(talk, route, step)

  match step {
    :away => if state.step.is_in_visit() {
      same_endings(game.exits_of(state.step), talk, state.step)
    }
    :event(row) => if is_event_at(talk.lines, row) {
      prove game.is_open(state, row) == rules.is_unlocked(talk.lines, route, row)
    }
    :opening => {}
    :line(row) => same_lines(game, talk, route, state, row)
  }
}

proof fn same_lines(game: Game, talk: Conversation, route: [Step], state: State, row: Size) {
  require game.is_table_of(talk), game.is_after(talk.lines, route, state)

  claim game.can_say(state, row) == rules.can_say(talk.lines, route, row)

  prove every reply: Size {
    if rules.is_reply(talk.lines, reply) {
      game.is_open(state, reply) == rules.is_unlocked(talk.lines, route, reply)
    }
  }
}

proof fn same_endings(exits: Exits, talk: Conversation, step: Step) {
  require step.is_in_visit(), are_exits(exits, talk.lines, step.row(), talk.lines.size)

  claim rules.is_ending(talk.lines, step) == exits.is_empty()
}
