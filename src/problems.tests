import ./test_helpers/model { Spot }
import ./test_helpers/outlines {
  Sketch, Variety, drawn, extended, extended_varieties, outline, sample, sketched, tangled,
  with_many_visits,
}

const no_limit = 1 << 40

// The ids of the replies and events on a problem's route.
fn choices(talk: Conversation, problem: Problem) -> List<Int> {
  said = problem.route.filter_map(step => talk.lines[try step.row()])
  said.filter(each => each.is_reply() or each.is_event()).map(each => each.id)
}

// Each problem's line, kind and choices.
fn found_in(written: Str) -> List<(Int, Kind, List<Int>)> {
  talk = outline(written)
  check(talk, no_limit).problems.map(each => (each.row + 1, each.kind, choices(talk, each)))
}

test "a sound conversation has no problems" {
  expect check(sample(), no_limit).problems.is_empty() and found_in("").is_empty()
}

test "an unreachable branch is reported once, with its cause" {
  expect found_in("""
    A: Well?
      > Never. | requires x
        A: Nor this.
      > Always.
      A: No replies.
      > Too late.
    A: Elsewhere.
    """)
    == [
      (2, :unreachable(:always_locked), []),
      (5, :unreachable(:always_a_reply), []),
      (6, :unreachable(:hidden_by(4)), []),
      (7, :unreachable(:hidden_by(0)), []),
    ]
}

test "a jump can reach into a branch that's unreachable" {
  talk = outline("A: One.\n  -> 4\nA: Three.\n  A: Four.")
  expect check(talk, no_limit).is_unreachable == [false, false, true, false]
}

test "a loop is a problem only with the flags that lock its way out" {
  expect found_in("""
    A: Well?
      > Insult. | sets angry
        -> 1
      > Leave. | requires !angry
    """)
    == [(1, :endless_loop, [2])]
  expect found_in("A: Well?\n  -> 1") == [(1, :endless_loop, [])]
}

test "a loop that only leads into another isn't listed, and separate loops are" {
  expect found_in("""
    A: Well?
      > Again.
        -> 1
      > Left.
        A: Round.
          -> 5
      > Right.
        -> 10
    A: And round.
      A: We go.
        -> 9
    """)
    == [(5, :endless_loop, [4]), (9, :endless_loop, [7])]
}

test "running out of replies is a dead end" {
  expect found_in("A: Well?\n  > Once. | requires !x | sets x\n    -> 1")
    == [(1, :dead_end(:inside_line), [2])]
}

test "locked opening replies are a dead end" {
  expect found_in("> Hi. | requires x")
    == [(1, :dead_end(:at_opening), []), (1, :unreachable(:always_locked), [])]
}

test "a mention is early if any route to it misses the topic" {
  expect found_in("""
    A: Well?
      > News?
        A: Tam is gone. | reveals Tam
          A: Anything else?
            > Where's Tam? | mentions Tam
      > No news.
        A: Good.
          A: Very good.
            -> 4
    """)
    == [(5, :early_mention("Tam"), [6, 5])]
}

test "a line's own reveal comes too late for its mention" {
  expect found_in("A: Tam. | reveals Tam | mentions Tam") == [(1, :early_mention("Tam"), [])]
}

test "replies whose flags nothing requires don't stop the exploration" {
  asks = List.filled_by(20, at => "  > Ask. | sets f{at}\n    -> 1\n").join("")
  report = check(outline("A: Well?\n{asks}  > Bye.\n  > Secret. | requires never"), 1000)
  expect report.is_complete
  expect report.problems.map(each => (each.row + 1, each.kind))
    == [(43, :unreachable(:always_locked))]
}

test "a line that needs a second visit is unreachable only with one" {
  talk = outline("A: Well?\n  > Hello. | sets met\n  > Me again. | requires met")
  expect check(talk, no_limit).is_unreachable == [false, false, true]
  expect check(with_many_visits(talk), no_limit).problems.is_empty()
}

test "coming back isn't a loop, even if there's nothing to choose" {
  talk = with_many_visits(outline(each("", "A: Hello.")))
  expect check(talk, no_limit).problems.is_empty()
}

test "a topic that was heard in one visit is still known in the next" {
  talk = outline("""
    A: Well?
      > News? | sets asked
        A: Tam is gone. | reveals Tam
      > Where's Tam? | requires asked | mentions Tam
    """)
  expect check(with_many_visits(talk), no_limit).problems.is_empty()
}

test "no visit follows a dead end" {
  talk = outline("A: Well?\n  > Hi. | sets x\n    > No. | requires !x\n  > Again. | requires x")
  expect check(with_many_visits(talk), no_limit).is_unreachable == [false, false, true, true]
}

test "events happen before the first visit, in any order and more than once" {
  expect found_in("""
    A: Well?
      > Bye.
      > Both. | requires a b | mentions Tam
    * Trades | requires a | sets !a b
    * Earns | sets a
    """)
    == [(3, :early_mention("Tam"), [5, 4, 5, 3])]
}

test "with one visit, no event happens after the ending" {
  expect found_in("> Hi. | sets met\n* Waves | requires met")
    == [(2, :unreachable(:never_possible), [])]
}

test "no event frees a player who can't leave" {
  talk = with_many_visits(outline("""
    A: Well?
      > Insult. | sets angry
        -> 1
      > Leave. | requires !angry
    * Calms down | sets !angry
    """))
  expect check(talk, no_limit).problems.map(problem => problem.kind) == [:endless_loop]
}

test "events alone are no problem, and aren't opening lines" {
  expect found_in("* Rain | sets wet").is_empty()
  expect found_in("> Hi. | requires wet\n* Rain | sets wet") == [(1, :dead_end(:at_opening), [])]
}

// Makes the problem's choices in the model, and returns the spots from the start to the problem.
fn replay(talk: Conversation, problem: Problem) -> List<Spot> {
  var spots: List<Spot> = [Spot {}]
  for step in problem.route {
    (next, wanted) = (model.spots_after(talk, spots[spots.size - 1]), model.id_of(talk, step))
    is_chosen = step is :opening | :event(_) or (wanted > 0 and talk.line(wanted).is_reply())
    expect is_chosen or next.size == 1
    spots.push(next.first_where(spot => spot.id == wanted) else panic("{wanted} isn't offered"))
  }

  spots
}

fn is_trapped(talk: Conversation, spot: Spot) -> Bool {
  model.reachable(talk, spot).all(later => not model.lines_after(talk, later).is_empty())
}

// The id of the spot at which the route to something unreachable ends.
fn approach_id(talk: Conversation, row: Size) -> Int {
  if talk.lines[row].is_event() { return model.away }
  if talk.parent(row) is some(up) { talk.lines[up].id } else { model.opening }
}

fn expect_all_real(talk: Conversation, limit: Size) {
  report = check(talk, limit)
  if not report.is_complete { expect not report.is_unreachable.has(true) }

  for problem in report.problems {
    spots = replay(talk, problem)
    last = spots[spots.size - 1]
    match problem.kind {
      :endless_loop => expect last.id == problem.row + 1 and is_trapped(talk, last)
      :dead_end(_) => expect last.id == problem.row + 1 and model.is_stuck(talk, last)
      :early_mention(topic) => {
        expect last.id == problem.row + 1 and talk.lines[problem.row].mentions().has(topic)
        expect not spots[..spots.size - 1].any(
          spot => spot.id > 0 and talk.line(spot.id).reveals().has(topic)
        )
      }
      :unreachable(_) => {
        expect report.is_unreachable[problem.row]
        expect last.id == approach_id(talk, problem.row)
      }
    }
  }
}

fn expect_none_missed(talk: Conversation) {
  report = check(talk, no_limit)
  reported = report.problems.map(problem => (problem.row + 1, problem.kind))
  spots = model.reachable(talk, Spot {})
  for row, each in talk.lines {
    expect report.is_unreachable[row] == spots.all(spot => spot.id != each.id)
    if report.is_unreachable[row]
        and not (talk.parent(row) is some(up) and report.is_unreachable[up]) {
      expect reported.any(((id, kind)) => id == each.id and kind is :unreachable(_))
    }

    for topic in each.mentions() {
      is_early = model.reachable(talk, Spot {}, unheard: topic).any(spot => spot.id == each.id)
      expect reported.has((each.id, :early_mention(topic))) == is_early
    }
  }

  for spot in spots {
    if model.is_stuck(talk, spot) { expect reported.has((spot.id, :dead_end(:inside_line))) }
    if is_trapped(talk, spot) {
      expect model.reachable(talk, spot).any(later => reported.has((later.id, :endless_loop)))
    }
  }
}

test "every problem is real, wherever the exploration stops" (sketches: List<Sketch>, limit: u8) {
  expect_all_real(sketched(sketches), Size(limit))
}

test "no problem is missed" (sketches: List<Sketch>) { expect_none_missed(sketched(sketches)) }

test "every problem is real and none is missed, where loops depend on flags" {
  set_time_limit(120s)
  var avoidable_loops = 0
  for seed in 0..1500 {
    talk = tangled(u64(seed))
    expect_all_real(talk, seed % 40)
    expect_all_real(talk, no_limit)
    expect_none_missed(talk)
    has_loop = check(talk, no_limit).problems.any(problem => problem.kind is :endless_loop)
    if has_loop and not is_trapped(talk, Spot { id: model.opening }) { avoidable_loops += 1 }
  }

  expect avoidable_loops >= 40
}

test "every problem is real and none is missed, over many visits and events" (
  sketches: List<Sketch>,
  seed: u64,
  limit: u8,
) {
  talk = extended(sketched(sketches), seed)
  expect_all_real(talk, Size(limit))
  expect_all_real(talk, no_limit)
  expect_none_missed(talk)
}

test "every problem is real and none is missed, where events and later visits matter" {
  set_time_limit(120s)
  var after_events = 0, after_returns = 0, impossible_events = 0
  for seed in 0..1600 {
    talk = drawn(extended_varieties[seed % 2], u64(seed))
    expect_all_real(talk, seed % 40)
    expect_all_real(talk, no_limit)
    expect_none_missed(talk)
    for problem in check(talk, no_limit).problems {
      if problem.route.any(step => step is :event(_)) { after_events += 1 }
      if problem.route.count(step => step is :opening) > 1 { after_returns += 1 }
      if problem.kind is :unreachable(:never_possible) { impossible_events += 1 }
    }
  }

  expect after_events >= 40 and after_returns >= 40 and impossible_events >= 40
}

// Whether the player always can come back to this combination, and never can get to a line above
// this one.
fn is_top_of_loop(talk: Conversation, spot: Spot) -> Bool {
  ahead = model.reachable(talk, spot)
  is_trapped(talk, spot)
    and ahead.all(later => later.id >= spot.id)
    and ahead.reversed().all(later => {
      model.reachable(talk, later).any(
        again => again.id == spot.id and model.counted(talk, again) == model.counted(talk, spot)
      )
    })
}

test "a problem is listed once, by a shortest route, and a loop at its topmost line" {
  set_time_limit(120s)
  variety = each(Variety.all)
  for seed in 0..600 {
    talk = drawn(variety, u64(seed))
    problems = check(talk, no_limit).problems
    listed = problems.map(problem => (problem.row + 1, problem.kind))
    expect listed.all(one => listed.count(other => other == one) == 1)
    expect problems.map(problem => problem.row).is_sorted()

    tops = model.reachable(talk, Spot {}).filter(spot => is_top_of_loop(talk, spot))
    expect tops.all(top => listed.has((top.id, :endless_loop)))
    for problem in problems {
      unheard: Str = if problem.kind is :early_mention(topic) { topic } else { "" }
      steps = model.distances(talk, Spot {}, unheard)
      nearest = steps.keys().first_where(spot => match problem.kind {
        :endless_loop => spot.id == problem.row + 1 and tops.has(spot)
        :dead_end(_) => spot.id == problem.row + 1 and model.is_stuck(talk, spot)
        :early_mention(_) => spot.id == problem.row + 1
        :unreachable(_) => spot.id == approach_id(talk, problem.row)
      })

      expect nearest is some(spot) and steps[spot] == problem.route.size
    }
  }
}
