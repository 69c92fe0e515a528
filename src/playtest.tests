import ./problems
import ./test_helpers/outlines { Sketch, extended, outline, sample, sketched, with_many_visits }

test "play runs on through speeches and jumps to the next choice" {
  var play = Playtest.new(sample())
  expect play.choices() == [:line(1), :line(8)] and play.locked() == [4]
  play.choose(:line(1))
  expect play.rows() == [0, 1, 2, 3, 0] and play.choices() == [:line(4), :line(8)]
  play.choose(:line(8))
  expect play.status() == :ended
}

test "taking back a choice puts the flags back" {
  var play = Playtest.new(sample())
  play.choose(:line(1))
  expect play.flags() == [("paid", true)]
  play.take_back()
  play.take_back()
  expect play.flags() == [("paid", false)] and play.rows() == [0]
}

test "play stops at a dead end, and at speeches that go round for ever" {
  expect Playtest.new(outline("A: Well?\n  > Yes. | requires x")).status() == :dead_end
  expect Playtest.new(outline("A: Well?\n  -> 1")).status() == :circling
  expect Playtest.new(outline("")).status() == :ended
}

test "play runs to the end of a long monologue" {
  play =
    Playtest.new(outline(List.filled_by(500, depth => "{"  ".repeat(depth)}A: On.").join("\n")))
  expect play.status() == :ended and play.rows().size == 500
}

test "every problem's route can be played" (sketches: List<Sketch>, seed: u64) {
  talk = each(sketched(sketches), extended(sketched(sketches), seed))
  for problem in problems.check(talk, 1000).problems {
    var play = Playtest.new(talk, problem.route)
    play.finish_route()
    expect play.arrival() is some(step) and play.steps()[..step] == problem.route
    if problem.kind is :dead_end(_) { expect play.status() == :dead_end }
  }
}

test "with many visits, an ending offers the next, which keeps the flags" {
  var play = Playtest.new(with_many_visits(sample()))
  play.choose(:line(1))
  play.choose(:line(8))
  expect play.choices() == [:opening] and play.visits() == 1
  play.choose(:opening)
  expect play.visits() == 2 and play.flags() == [("paid", true)] and play.locked() == [1]
}

test "with many visits, a dead end or a loop still stops play" {
  (written, status) =
    each(("> Yes. | requires x", Status.dead_end), ("A: Well?\n  -> 1", :circling))
  expect Playtest.new(with_many_visits(outline(written))).status() == status
}
