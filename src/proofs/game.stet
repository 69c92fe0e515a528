// The steps that tie the table to the outline's own rules.
part of game

proof fn has_one_parent(talk: Conversation, row: Int, parent: Size?) {
  require is_child(talk.lines, row, parent)

  claim rules.target_at(talk.lines, parent) is none
  claim every other: Size? { is_child(talk.lines, row, other) == (other == parent) }
  claim rules.is_read(talk.lines, parent, row) == every above in 0..row {
    if rules.is_read(talk.lines, parent, above) { rules.is_reply(talk.lines, above) }
  }
}

// Whether this is the state that the outline's own rules give after this route.
spec fn Game.is_after(self, lines: [Line], route: [Size], state: State) -> Bool {
  state.row == route.last()
    and (if state.row is some(row) { row < lines.size } else { true })
    and state.flags.size == @flag_names.size
    and every flag, name in @flag_names {
      state.flags[flag] == rules.flag_after(lines, route, name)
    }
}

proof fn same_routes(game: Game, lines: [Line], route: [Size]) {
  require game.is_table_of(lines)

  claim (game.outcome(route) is not none) == rules.is_playable(lines, route)
  claim if game.outcome(route) is some(state) { game.is_after(lines, route, state) }

  if route.last() is some(last) {
    earlier = route[..route.size - 1]
    same_routes(game, lines, earlier)
    plays_in_turn(game, game.initial(), earlier, [last])
    if game.outcome(earlier) is some(state) { same_steps(game, lines, earlier, state, last) }
  }
}

proof fn same_steps(game: Game, lines: [Line], route: [Size], state: State, row: Size) {
  require game.is_table_of(lines), game.is_after(lines, route, state)

  claim game.allows(state, row) == rules.can_follow(lines, route, row)

  prove every reply: Size {
    if rules.is_reply(lines, reply) {
      game.is_open(state, reply) == rules.is_unlocked(lines, route, reply)
    }
  }
}

proof fn same_endings(exits: Exits, lines: [Line], row: Size?) {
  require are_exits(exits, lines, row, lines.size)

  claim rules.is_ending(lines, row) == (exits.replies.size == 0 and exits.otherwise is none)
}
