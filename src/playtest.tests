import ./outlines { Sketch, outline, sketched, tavern }
import ./problems

test "play runs on through speeches and jumps to the next choice" {
  var play = Playtest.new(tavern())
  expect play.choices() == [:line(1), :line(8)] and play.locked() == [4]
  play.choose(:line(1))
  expect play.rows() == [0, 1, 2, 3, 0] and play.choices() == [:line(4), :line(8)]
  play.choose(:line(8))
  expect play.status() == :ended
}

test "taking back a choice puts the flags back" {
  var play = Playtest.new(tavern())
  play.choose(:line(1))
  expect play.flags() == [("paid", true)]
  play.take_back()
  play.take_back()
  expect play.flags() == [("paid", false)] and play.rows() == [0]
}

test "play stops at a dead end, and at speeches that go round for ever" {
  expect Playtest.new(outline("A: Well?\n  > Yes. | requires x")).status() == :dead_end
  expect Playtest.new(outline("A: Well?\n  -> 1")).status() == :circling
  expect Playtest.new(outline("")).status() == :ended
}

test "play runs to the end of a long monologue" {
  play =
    Playtest.new(outline(List.filled_by(500, depth => "{"  ".repeat(depth)}A: On.").join("\n")))
  expect play.status() == :ended and play.rows().size == 500
}

test "every problem's route can be played" (sketches: List<Sketch>) {
  talk = sketched(sketches)
  for problem in problems.check(talk, 1000).problems {
    var play = Playtest.new(talk, problem.route)
    play.finish_route()
    expect play.arrival() is some(step) and play.steps()[..step] == problem.route
    if problem.kind is :dead_end { expect play.status() == :dead_end }
  }
}
