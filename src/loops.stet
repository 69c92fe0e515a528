// Finds the loops that a player can't leave.
//
// A player who can't finish ends up going round a group of states that all lead to one another, and
// to nothing else. lib/graph's components would find those groups too, but they aren't proved.
part proofs/loops

import ./exploration { Exploration }
import ./game { leads_along, leads_through }
import ./rules { Walk }

// Marks the states at which each loop is reported, which are those at its topmost line.
pub fn tops(found: Exploration) -> List<Bool> {
  claim result.size == found.states.size
  claim every number, is_top in result {
    if is_top { is_trapped(found, number) }
  }

  claim if found.is_complete() { covers_traps(found, result) }

  // No state that the first pass keeps leads to one that it kept earlier, and the second pass drops
  // those that lead to a later one. That leaves one state in each group.
  backward = predecessors(found)
  kept = thin_out(found, backward, trapped_states(found, backward))
  roots = thin_out(found, backward, kept.reversed())
  mark_tops(found, roots)
}

// Whether each state from which the visit never stops leads to one that's marked.
pub spec fn covers_traps(found: Exploration, marks: [Bool]) -> Bool {
  every number in 0..found.states.size {
    if is_trapped(found, number) {
      any top, is_top in marks { is_top and leads(found, number, top) }
    }
  }
}

spec fn is_trapped(found: Exploration, number: Int) -> Bool {
  found.states.get(number) is some(state) and found.game.never_ends(state)
}

spec fn leads(found: Exploration, from: Int, to: Int) -> Bool {
  0 <= from < found.states.size
    and 0 <= to < found.states.size
    and found.game.leads_to(found.states[from], found.states[to])
}

spec fn has_link(links: [List<Size>], from: Int, to: Int) -> Bool {
  links.get(from) is some(targets) and any target in targets { target == to }
}

spec fn are_reversed(forward: [List<Size>], backward: [List<Size>]) -> Bool {
  (every from, targets in forward {
    every to in targets { has_link(backward, to, from) }
  })
    and every to, sources in backward {
      every from in sources { has_link(forward, from, to) }
    }
}

// What can come straight before each state.
fn predecessors(found: Exploration) -> List<List<Size>> {
  claim are_reversed(found.successors, result)

  var backward = List.filled(found.states.size, List<Size>())
  for from, targets in found.successors {
    invariant is_reversed_up_to(found.successors, backward, from)

    for at, to in targets {
      invariant is_reversed_up_to(found.successors, backward, from)
      invariant every done in targets[..at] { has_link(backward, done, from) }

      backward[to].push(from)
    }
  }

  backward
}

// The states from which the visit never stops. It might stop at any state that wasn't explored.
fn trapped_states(found: Exploration, backward: [List<Size>]) -> List<Size> {
  proved require are_reversed(found.successors, backward)

  claim every number in result { is_trapped(found, number) }
  claim every number in 0..found.states.size {
    if found.is_complete() and is_trapped(found, number) { result.has(number) }
  }

  count = found.states.size
  is_stop = List.filled_by(count, number => not has_next_line(found, number))
  stops = marked_numbers(is_stop)
  var may_stop = List.filled(count, false)
  marked = spread(backward, edit may_stop, stops)
  never_stops = may_stop.map(is_set => not is_set)

  proof all_lead_back(found, backward, stops, marked, marked.size)

  prove every number, is_set in never_stops {
    if is_set { is_trapped(found, number) }
  } by {
    closed_set_traps(found, never_stops, number)
  }

  prove every stop in stops {
    if found.is_complete() { not is_trapped(found, stop) }
  } by {
    stop_is_no_trap(found, stop)
  }

  marked_numbers(never_stops)
}

// Whether this state is known to be followed by a line, which is then in the same visit.
fn has_next_line(found: Exploration, number: Size) -> Bool {
  found.successors.get(number) is some(targets)
    and targets.any(to => found.states[to].step is :line(_))
}

fn marked_numbers(marks: [Bool]) -> List<Size> {
  claim every number in result { marks.get(number) == true }
  claim every number, is_set in marks {
    if is_set { result.has(number) }
  }

  var numbers = List<Size>()
  for number, is_set in marks {
    if is_set { numbers.push(number) }
  }

  numbers
}

// Keeps each of these states that doesn't lead to one that was kept before it.
fn thin_out(found: Exploration, backward: [List<Size>], candidates: [Size]) -> List<Size> {
  proved require are_reversed(found.successors, backward)

  claim every number in result { candidates.has(number) }
  claim every number in candidates { leads_to_any(found, number, result) }

  var kept = List<Size>(), is_covered = List.filled(found.states.size, false)
  for number in candidates {
    invariant every other, is_set in is_covered {
      if is_set { leads_to_any(found, other, kept) }
    }

    if is_covered[number] { continue }
    kept.push(number)
    marked = spread(backward, edit is_covered, [number])
    proof all_lead_back(found, backward, [number], marked, marked.size)
  }

  kept
}

// Marks the states at the topmost line that each root leads to.
fn mark_tops(found: Exploration, roots: [Size]) -> List<Bool> {
  claim result.size == found.states.size
  claim every top, is_top in result {
    if is_top {
      any root in roots { leads(found, root, top) }
    }
  }

  claim every root in roots {
    any top, is_top in result { is_top and leads(found, root, top) }
  }

  var is_top = List.filled(found.states.size, false)
  var is_seen = List.filled(found.states.size, false)
  for at, root in roots {
    // Each mark is ahead of some root.
    invariant every top, is_set in is_top {
      if is_set {
        any each in roots { leads(found, each, top) }
      }
    }

    // Each root so far has a mark ahead of it.
    invariant every done in roots[..at] {
      any top, is_set in is_top { is_set and leads(found, done, top) }
    }

    group = spread(found.successors, edit is_seen, [root])
    proof all_follow(found, root, group, group.size)
    topmost =
      group.min_by(number => found.states[number].step.row() else 0) else panic("it has its root")
    for done, number in group {
      invariant if group[..done].has(topmost) { is_top[topmost] }

      if found.states[number].step == found.states[topmost].step { is_top[number] = true }
    }
  }

  is_top
}

// Marks the starts, and all that their links lead to without passing a state that was marked
// already. It returns the starts, and then the others that it marked.
fn spread(links: [List<Size>], edit marks: [Bool], starts: [Size]) -> List<Size> {
  claim starts.is_prefix_of(result) and every number in result { number < marks.size }
  claim every number, is_set in marks { is_set == ((old marks)[number] or result.has(number)) }
  claim every from in result { are_targets_marked(links, from, marks) }
  claim is_search_order(links, starts, result)

  var order = copy starts, done = 0
  for start in starts { marks[start] = true }
  while done < order.size {
    // `order` has the new marks, and those of its first `done` states have been passed on.
    invariant is_searched(links, starts, old marks, marks, order, done)

    from = order[done]
    for at, to in links[from] {
      invariant is_searched(links, starts, old marks, marks, order, done) and order[done] == from
      invariant every target in links[from][..at] { marks.get(target) == true }

      if not marks[to] {
        marks[to] = true
        order.push(to)
      }
    }

    done += 1
  }

  order
}

spec fn leads_to_any(found: Exploration, from: Int, goals: [Size]) -> Bool {
  any goal in goals { leads(found, from, goal) }
}

spec fn are_targets_marked(links: [List<Size>], from: Int, marks: [Bool]) -> Bool {
  links.get(from) is some(targets) and every to in targets { marks.get(to) == true }
}

// Whether each state after the starts has a link from an earlier one.
spec fn is_search_order(links: [List<Size>], starts: [Size], order: [Size]) -> Bool {
  every at in starts.size..order.size {
    any earlier in 0..at { has_link(links, order[earlier], order[at]) }
  }
}
