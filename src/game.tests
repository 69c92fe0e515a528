import ./conversation { Place }
import ./test_helpers/model { Spot }
import ./test_helpers/outlines { Sketch, extended, outline, sketched }

// The ids of the lines that can come next, after always taking the first for so many steps.
fn next_ids(written: Str, steps: Int) -> List<Int> {
  game = Game.with_required_flags(outline(written))
  var state = game.start()
  for _ in 0..=steps { state = game.next(state)[0] }
  game.next(state).map(next => (next.step.row() else panic("it isn't a line")) + 1)
}

test "the first speech opens the conversation, and a line with nothing in it ends it" {
  expect next_ids("A: One.\nA: Two.", 0) == [1]
  expect next_ids("A: One.\nA: Two.", 1).is_empty()
  expect next_ids("", 0).is_empty()
}

test "a reply is offered while its requirements are met" {
  written = "A: Well?\n  > Pay. | requires !paid | sets paid\n    -> 1\n  > Go. | requires paid"
  expect next_ids(written, 1) == [2]
  expect next_ids(written, 3) == [1]
  expect next_ids(written, 4) == [4]
}

test "a speech is said if no reply above it is open, and hides those below it" {
  expect next_ids("A: Well?\n  > Yes. | requires x\n  A: No?\n  > Late.", 1) == [3]
  expect next_ids("A: Well?\n  > Yes.\n  A: No?\n  > Late.", 1) == [2]
}

fn spot_of(talk: Conversation, game: Game, state: State) -> Spot {
  var flags = List<Text>()
  for flag, name in game.flag_names {
    if state.flags[flag] { flags.push(name) }
  }

  Spot { id: model.id_of(talk, state.step), flags: flags.sorted() }
}

test "play follows the plain model" (
  sketches: List<Sketch>,
  picks: [u8; 24],
  moves: [(u8, u8); 3],
  seed: u64,
) {
  // The moves part the lines' ids from their rows.
  var talk = each(sketched(sketches), extended(sketched(sketches), seed))
  for (from, to) in moves {
    _ = talk.move(from % talk.lines.size, Place {
      side: :before,
      row: to % talk.lines.size,
    }) catch _ {
      continue
    }
  }

  game = Game.with_every_flag(talk)
  var state = game.start()
  for pick in picks {
    (spot, next) = (spot_of(talk, game, state), game.next(state))
    expect next.map(each => spot_of(talk, game, each)) == model.spots_after(talk, spot)
    expect game.is_dead_end(state) == model.is_stuck(talk, spot)
    state = if next.is_empty() { game.start() } else { next[pick % next.size] }
  }
}
