// The steps from what was found among the states to what's true of the outline.
part of problems

proof fn loop_is_listed(
  talk: Conversation,
  found: Exploration,
  is_top: [Bool],
  problems: [Problem],
  route: [Step],
) {
  require found.game.is_table_of(talk), found.is_complete(), loops.covers_traps(found, is_top)
  require rules.leads_into_loop(talk, route)
  require every number, state in found.states {
    if is_top.get(number) == true { is_loop_listed_at(problems, state.step) }
  }

  claim leads_to_listed_loop(problems, talk, route)

  exploration.misses_nothing(found, route)
  if found.game.outcome(route) is some(state) {
    prove every more: Walk {
      if found.game.play(state, more.steps) is some(top) and is_loop_listed_at(problems, top.step) {
        leads_to_listed_loop(problems, talk, route)
      }
    } by {
      game.plays_in_turn(found.game, found.game.initial(), route, more.steps)
    }
  }
}

spec fn is_loop_listed_at(problems: [Problem], step: Step) -> Bool {
  any problem in problems {
    problem.kind is :endless_loop and rules.latest(problem.route) == step
  }
}

proof fn nothing_found(talk: Conversation, problems: [Problem], is_unreachable: [Bool]) {
  require problems.size == 0, has_loops(problems, talk), has_dead_ends(problems, talk)
  require every topic: Name { has_early_mentions(problems, talk, topic) }
  require has_stranded(problems, talk.lines, is_unreachable), is_unreachable.size == talk.lines.size
  require every row, is_set in is_unreachable { is_set == not rules.can_be_reached(talk, row) }

  claim is_flawless(talk)

  // The topmost unreachable line would have been listed.
  prove is_unreachable.find(true) is none
  prove every walk: Walk {
    if rules.is_playable(talk, walk.steps) and rules.latest(walk.steps).is_in_visit() {
      rules.can_finish(talk, walk.steps)
    }
  } by {
    prove every more: Walk {
      if rules.is_playable(talk, walk.steps + more.steps)
          and not rules.goes_on(talk, walk.steps + more.steps) {
        rules.can_finish(talk, walk.steps)
      }
    } by {
      leaves_by_an_ending(talk, walk.steps, more.steps)
    }
  }
}

// A player who plays on from a visit is still in it, or else has passed one of its endings.
proof fn leaves_by_an_ending(talk: Conversation, route: [Step], more: [Step]) {
  require rules.latest(route).is_in_visit(), rules.is_playable(talk, route + more)

  claim rules.can_finish(talk, route) or every step in more { step is :line(_) }

  if more.last() is some(last) {
    earlier = more[..more.size - 1]
    leaves_by_an_ending(talk, route, Walk { steps: earlier }.steps)
  }
}

// An event, or a line whose parent can be reached, has a route to where it's looked at.
proof fn has_approach(talk: Conversation, row: Size, parent: Size?) {
  require is_child(talk.lines, row, parent)
  require if parent is some(outer) { rules.can_be_reached(talk, outer) }

  claim any walk: Walk {
    rules.is_playable(talk, walk.steps)
      and rules.latest(walk.steps) == approach(talk.lines[row], parent)
  }

  prove rules.is_playable(talk, Walk { steps: [:opening] }.steps)
}
