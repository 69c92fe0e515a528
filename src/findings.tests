import random
import ./model { Spot }
import ./outlines { brief, extended, outline, reworded, shuffled, tangled, with_many_visits }

// Whether someone who reads this choice could take it to mean this line.
fn could_mean(talk: Conversation, choice: Str, id: Int) -> Bool {
  model.line_at(talk, id).content is :reply(reply)
    and (choice == "\"{reply.text}\"" or choice == "\"{reply.text}\" (#{id})")
}

test "the choices, as they're worded, leave the player one way, which is the problem's route" (
  seed: u64,
) {
  var rng = random.new(seed)
  drawn = each(tangled(seed), extended(tangled(seed), seed), extended(brief(seed), seed))
  talk = reworded(shuffled(drawn, edit rng), ["Ann"], ["Yes.", "No."], edit rng)
  for problem in problems.check(talk, 1000).problems {
    worded = choices(talk, problem)
    var left = List<Str>(), spot = Spot {}, visits = 0
    if worded.cut_text(": ").1 is some(listed) { left = listed.split_text(" → ").list() }
    for step in problem.route {
      var next = model.spots_after(talk, spot)
      if step is :event(_) {
        (id, _) = left.remove(0).trim_prefix("event #").cut(' ')
        next.retain(each => each.id == id.to_int())
      } else if spot.id == model.away {
        next.retain(each => each.id == model.opening)
        visits += 1
        if visits > 1 { expect left.remove(0) == "visit {visits}" }
      } else if next[0].id > 0 and model.line_at(talk, next[0].id).is_reply() {
        choice = left.remove(0)
        next.retain(each => could_mean(talk, choice, each.id))
      }

      expect next.map(each => each.id) == [model.id_of(talk, step)]
      spot = next[0]
    }

    expect left.is_empty()
  }
}

test "a reply needs no number if the one with its words is in another menu" {
  talk = outline("> Yes.\n  > Yes. | mentions Tam\n  > No.\n> No.")
  expect choices(talk, problems.check(talk, 1000).problems[0]) == `Choose: "Yes." → "Yes."`
}

test "each return is numbered" {
  talk = with_many_visits(outline("""
    A: Well?
      > One. | requires !a | sets a
      > Two. | requires a !b | sets b
    """))
  expect choices(talk, problems.check(talk, 1000).problems[0])
    == `Choose: "One." → visit 2 → "Two." → visit 3`
}

test "an event is marked as one, with its number" {
  talk = outline("> Bye.\n> Tam? | requires told | mentions Tam\n* Hears gossip | sets told")
  expect choices(talk, problems.check(talk, 1000).problems[0])
    == `Choose: event #3 "Hears gossip" → "Tam?"`
}
