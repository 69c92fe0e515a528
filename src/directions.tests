import random
import ./problems
import ./test_helpers/model { Spot }
import ./test_helpers/outlines { drawn, extended_varieties, outline, sample, shuffled }

test "the route to a line or a jump ends there" {
  expect to_row(sample(), 0, 100) == :route([:opening, :line(0)])
  expect to_row(sample(), 3, 100) == :route([:opening, :line(0), :line(1), :line(2), :line(3)])
}

test "a line is only called unreachable if the search finishes" {
  talk = outline("A: One.\n  A: Two.\nA: Three.")
  expect to_row(talk, 2, 3) == :unreachable and to_row(talk, 2, each(0..3)) == :cut_short
}

test "the search stops at its line, however many combinations lie beyond" {
  events = List.filled_by(60, at => "* Event | requires !f{at} | sets f{at}").join("\n")
  expect to_row(outline("A: One.\n{events}"), 0, 1 << 40) == :route([:opening, :line(0)])
}

// Takes the steps in the model, and returns the id of the line or event that they end at.
fn end_of(talk: Conversation, route: Route) -> Int {
  var spot = Spot {}
  for step in route {
    wanted = model.id_of(talk, step)
    offered = model.spots_after(talk, spot)
    spot = offered.first_where(next => next.id == wanted) else panic("{wanted} isn't offered")
  }

  spot.id
}

test "a route is as short as the plain model's, and is found wherever the problems' search gets" {
  set_time_limit(120s)
  var after_events = 0, after_returns = 0, unreachable = 0, cut_short = 0
  for seed in 0..600 {
    var rng = random.new(u64(seed))
    talk = shuffled(drawn(extended_varieties[seed % 2], u64(seed)), edit rng)
    limit = if seed % 3 == 0 { rng.below(40) } else { 1 << 40 }
    report = problems.check(talk, limit)
    explored = exploration.explore(Game.with_required_flags(talk), limit).states
    steps = model.distances(talk, Spot {})
    for row, line in talk.lines {
      nearest = steps.keys().first_where(spot => spot.id == line.id)
      match to_row(talk, row, limit) {
        :route(route) => {
          expect end_of(talk, route) == line.id
          expect nearest is some(spot) and steps[spot] == route.size
          if route.any(step => step is :event(_)) { after_events += 1 }
          if route.count(step => step is :opening) > 1 { after_returns += 1 }
        }
        :unreachable => {
          expect nearest is none and report.is_unreachable[row]
          unreachable += 1
        }
        :cut_short => {
          expect not report.is_complete and explored.all(state => state.step.row() != row)
          cut_short += 1
        }
      }
    }
  }

  expect after_events >= 40 and after_returns >= 20 and unreachable >= 40 and cut_short >= 40
}

test "at any limit, flags that nothing requires change no problem, route or count" (seed: u64) {
  var rng = random.new(seed)
  plain = shuffled(drawn(each(extended_varieties), seed), edit rng)
  flagged = outlines.with_idle_flags(plain, edit rng)
  for limit in [rng.below(40), 1000] {
    expect problems.check(flagged, limit) == problems.check(plain, limit)
    for row in 0..plain.lines.size {
      expect to_row(flagged, row, limit) == to_row(plain, row, limit)
    }
  }
}
