// The steps from what was found among the states to what's true of the outline.
part of problems

proof fn loop_is_listed(
  lines: [Line],
  found: Exploration,
  is_top: [Bool],
  problems: [Problem],
  route: [Size],
) {
  require found.game.is_table_of(lines), found.is_complete(), loops.covers_traps(found, is_top)
  require rules.leads_into_loop(lines, route)
  require every number, state in found.states {
    if is_top.get(number) == true { is_loop_listed_at(problems, state.row) }
  }

  claim leads_to_listed_loop(problems, lines, route)

  exploration.misses_nothing(found, route)
  if found.game.outcome(route) is some(state) {
    prove every more: Walk {
      if found.game.play(state, more.rows) is some(top) and is_loop_listed_at(problems, top.row) {
        leads_to_listed_loop(problems, lines, route)
      }
    } by {
      game.plays_in_turn(found.game, found.game.initial(), route, more.rows)
    }
  }
}

spec fn is_loop_listed_at(problems: [Problem], row: Size?) -> Bool {
  any problem in problems {
    problem.kind is :endless_loop and problem.route.last() == row
  }
}

proof fn nothing_found(lines: [Line], problems: [Problem], is_unreachable: [Bool]) {
  require problems.size == 0, has_loops(problems, lines), has_dead_ends(problems, lines)
  require every topic: Name { has_early_mentions(problems, lines, topic) }
  require has_stranded(problems, lines, is_unreachable), is_unreachable.size == lines.size
  require every row, is_set in is_unreachable { is_set == not rules.can_be_said(lines, row) }

  claim is_flawless(lines)

  // The topmost unreachable line would have been listed.
  prove is_unreachable.find(true) is none
}
