// The steps from links between numbered states to what a player can do.
part of loops

spec fn is_reversed_up_to(forward: [List<Size>], backward: [List<Size>], end: Int) -> Bool {
  (every from, targets in forward {
    if from < end {
      every to in targets { has_link(backward, to, from) }
    }
  })
    and every to, sources in backward {
      every from in sources { has_link(forward, from, to) }
    }
}

// What holds once `spread` has followed the links of the first `done` states in `order`.
spec fn is_searched(
  links: [List<Size>],
  starts: [Size],
  marks_before: [Bool],
  marks: [Bool],
  order: [Size],
  done: Int,
) -> Bool {
  starts.is_prefix_of(order)
    and marks.size == marks_before.size
    and (every at, from in order {
      from < marks.size and (at >= done or are_targets_marked(links, from, marks))
    })
    and (every number, is_set in marks {
      is_set == (marks_before[number] or any each in order { each == number })
    })
    and is_search_order(links, starts, order)
}

proof fn link_leads(found: Exploration, from: Size, to: Size) {
  require has_link(found.successors, from, to)

  claim leads(found, from, to)

  leads_along(found.game, found.states[from], [found.states[to].step])
}

proof fn leads_on(found: Exploration, from: Int, middle: Int, to: Int) {
  require leads(found, from, middle), leads(found, middle, to)

  about leads(found, from, middle), leads(found, middle, to)

  claim leads(found, from, to)

  leads_through(found.game, found.states[from], found.states[middle], found.states[to])
}

proof fn stays_trapped(found: Exploration, from: Int, to: Int) {
  require is_trapped(found, from), leads(found, from, to)

  about is_trapped(found, from), leads(found, from, to)

  claim is_trapped(found, to)

  (played, start, middle) = (found.game, found.states[from], found.states[to])
  prove every first: Walk {
    every second: Walk {
      if played.play(start, first.steps) == middle
          and played.play(middle, second.steps) is some(end) {
        played.goes_on(end)
      }
    }
  } by {
    game.plays_in_turn(played, start, first.steps, second.steps)
  }
}

proof fn all_lead_back(
  found: Exploration,
  backward: [List<Size>],
  starts: [Size],
  order: [Size],
  count: Int,
) {
  require are_reversed(found.successors, backward), 0 <= count <= order.size
  require starts.is_prefix_of(order), is_search_order(backward, starts, order)
  require every number in order { number < found.states.size }

  claim every at in 0..count { leads_to_any(found, order[at], starts) }

  if count > 0 {
    all_lead_back(found, backward, starts, order, count - 1)
    last = order[count - 1]
    if order[..count - 1].first_where(earlier => has_link(backward, earlier, last))
        is some(earlier) {
      link_leads(found, last, earlier)
    } else {
      leads_along(found.game, found.states[last], [])
    }
  }
}

proof fn all_follow(found: Exploration, root: Size, order: [Size], count: Int) {
  require order.first() == root, is_search_order(found.successors, [root], order)
  require 0 <= count <= order.size, root < found.states.size

  claim every at in 0..count { leads(found, root, order[at]) }

  if count > 0 {
    all_follow(found, root, order, count - 1)
    last = order[count - 1]
    if order[..count - 1].first_where(earlier => has_link(found.successors, earlier, last))
        is some(earlier) {
      link_leads(found, earlier, last)
    } else {
      leads_along(found.game, found.states[last], [])
    }
  }
}

proof fn stop_is_no_trap(found: Exploration, stop: Size) {
  require stop < found.successors.size, not has_next_line(found, stop)

  claim not is_trapped(found, stop)

  state = found.states[stop]
  prove every row: Size { not found.game.allows(state, :line(row)) }
  prove found.game.play(state, Walk { steps: [] }.steps) == state
}

// A visit never stops in a set of states that all have a next line, and lead only to one another.
proof fn closed_set_traps(found: Exploration, marks: [Bool], number: Int) {
  require marks.size == found.states.size, marks.get(number) == true
  require every from, is_set in marks {
    if is_set {
      are_targets_marked(found.successors, from, marks) and has_next_line(found, from)
    }
  }

  claim is_trapped(found, number)

  start = found.states[number]
  prove every at, state in found.states {
    if marks[at] { found.game.goes_on(state) }
  }

  prove every walk: Walk {
    if found.game.play(start, walk.steps) is some(end) { found.is_marked(marks, end) }
  } by {
    exploration.stays_inside(found, marks, Set(), start, walk.steps)
  }
}
