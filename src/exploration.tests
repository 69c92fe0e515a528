import ./test_helpers/model
import ./test_helpers/outlines { Sketch, extended, outline, sample, sketched }

test "a line is found once for each set of flags that it can be said with" {
  found = explore(Game.with_required_flags(sample()), 100)
  expect found.is_complete() and found.state_count() == 12
  expect found.states.count(state => state.step == :line(0)) == 2
}

test "it's complete only if every state fits in the limit" {
  expect explore(Game.with_required_flags(sample()), 12).is_complete()
  expect not explore(Game.with_required_flags(sample()), each(0..12)).is_complete()
}

fn visit(rows: [Size]) -> Route { [Step.opening] + rows.map(row => Step.line(row)) }

test "a route is the shortest that passes no barrier" {
  talk = outline("""
    A: Well?
      > Short.
        A: Here.
      > Long.
        A: This way.
          -> 3
    """)
  found = explore(Game.with_required_flags(talk), 100)
  is_goal = found.states.map(state => state.step == :line(2))
  expect found.routes_to(is_goal) == [visit([0, 1, 2])]
  expect found.routes_to(is_goal, Set.of([1])) == [visit([0, 3, 4, 5, 2])]
  expect found.routes_to(is_goal, Set.of([0])).is_empty()
}

test "it finds as many states as the plain model does" (sketches: List<Sketch>, seed: u64) {
  talk = each(sketched(sketches), extended(sketched(sketches), seed))
  counted = Set.of(model.reachable(talk, model.Spot {}).map(spot => model.counted(talk, spot)))
  expect explore(Game.with_required_flags(talk), 1 << 20).states.size == counted.size
}
