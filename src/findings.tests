import random
import ./test_helpers/model { Spot }
import ./test_helpers/outlines { Variety, drawn, outline, reworded, shuffled, with_many_visits }

// Whether someone who reads this choice could take it to mean this line.
fn could_mean(talk: Conversation, choice: Str, id: Int) -> Bool {
  model.line_at(talk, id).content is :reply(reply)
    and (choice == "\"{reply.text}\"" or choice == "\"{reply.text}\" (#{id})")
}

test "the choices, as they're worded, leave the player one way, which is the problem's route" (
  seed: u64,
) {
  var rng = random.new(seed)
  moved = shuffled(drawn(each(Variety.all), seed), edit rng)
  talk = reworded(moved, ["Ann"], ["Yes.", "No."], edit rng)
  for problem in problems.check(talk, 1000).problems {
    worded = choices(talk, problem)
    var left = List<Str>(), spot = Spot {}, visits = 0
    if worded.cut_text(": ").1 is some(listed) { left = listed.split_text(" → ").list() }
    for step in problem.route {
      var next = model.spots_after(talk, spot)
      if step is :event(_) {
        (id, _) = left.remove(0).trim_prefix("event #").cut(' ')
        next.retain(each => each.id == id.to_int())
      } else if spot.id == model.away {
        next.retain(each => each.id == model.opening)
        visits += 1
        if visits > 1 { expect left.remove(0) == "visit {visits}" }
      } else if next[0].id > 0 and model.line_at(talk, next[0].id).is_reply() {
        choice = left.remove(0)
        next.retain(each => could_mean(talk, choice, each.id))
      }

      expect next.map(each => each.id) == [model.id_of(talk, step)]
      spot = next[0]
    }

    expect left.is_empty()
  }
}

test "a reply needs no number if the one with its words is in another menu" {
  talk = outline("> Yes.\n  > Yes. | mentions Tam\n  > No.\n> No.")
  expect choices(talk, problems.check(talk, 1000).problems[0]) == `Choose: "Yes." → "Yes."`
}

test "each return is numbered" {
  talk = with_many_visits(outline("""
    A: Well?
      > One. | requires !a | sets a
      > Two. | requires a !b | sets b
    """))
  expect choices(talk, problems.check(talk, 1000).problems[0])
    == `Choose: "One." → visit 2 → "Two." → visit 3`
}

test "an event is marked as one, with its number" {
  talk = outline("> Bye.\n> Tam? | requires told | mentions Tam\n* Hears gossip | sets told")
  expect choices(talk, problems.check(talk, 1000).problems[0])
    == `Choose: event #3 "Hears gossip" → "Tam?"`
}

fn explanations(talk: Conversation) -> List<Text> {
  problems.check(talk, 1000).problems.map(problem => explanation(talk, problem))
}

test "an explanation names the flags that are required to be yes, if nothing sets them so" {
  expect explanations(outline("""
    A: Well?
      > Bye. | sets !a
      > Never. | requires a !b c d
      A: Else.
      > Hidden. | requires a
    * Impossible | requires e c | sets c
    """))
    == [
      "Whenever #3 could be offered, its requirements aren't met. Nothing sets a or d to yes.",
      "A reply above #4 is always open, so play never falls to it.",
      "#4 is taken before #5 is looked at. Nest it in a line, or move it up. Nothing sets a to yes.",
      "Whenever #6 could happen, its requirements aren't met. Nothing sets e to yes.",
    ]
}

test "a dead end at a later opening is told from one inside the first line" {
  talk = with_many_visits(outline("""
    > Hi. | requires !met
      > Bye. | requires !sulky | sets met
    * Sulks | sets sulky
    """))
  expect explanations(talk).sorted() == [
    "As the visit opens, the player has to reply, but every reply is locked.",
    "The player has to reply, but every reply is locked.",
  ]
}
