// The steps from what was found among the states to what's true of the outline.
part of problems

proof fn loop_is_listed(
  talk: Conversation,
  found: Exploration,
  is_top: [Bool],
  problems: [Problem],
  route: [Step],
) {
  require found.game.is_table_of(talk), found.is_complete(), loops.covers_traps(found, is_top)
  require rules.leads_into_loop(talk, route)
  require every number, state in found.states {
    if is_top.get(number) == true { is_loop_listed_at(problems, state.step) }
  }

  claim leads_to_listed_loop(problems, talk, route)

  exploration.misses_nothing(found, route)
  if found.game.outcome(route) is some(state) {
    prove every more: Walk {
      if found.game.play(state, more.steps) is some(top) and is_loop_listed_at(problems, top.step) {
        leads_to_listed_loop(problems, talk, route)
      }
    } by {
      game.plays_in_turn(found.game, found.game.initial(), route, more.steps)
    }
  }
}

spec fn is_loop_listed_at(problems: [Problem], step: Step) -> Bool {
  any problem in problems {
    problem.kind is :endless_loop and rules.latest(problem.route) == step
  }
}

proof fn nothing_found(talk: Conversation, problems: [Problem], is_unreachable: [Bool]) {
  require problems.size == 0, has_loops(problems, talk), has_dead_ends(problems, talk)
  require every topic: Name { has_early_mentions(problems, talk, topic) }
  require has_stranded(problems, talk.lines, is_unreachable), is_unreachable.size == talk.lines.size
  require every row, is_set in is_unreachable { is_set == not rules.can_be_reached(talk, row) }

  claim is_flawless(talk)

  // The topmost unreachable line would have been listed.
  prove is_unreachable.find(true) is none
}
