import ./test_helpers/outlines { content, sample }

test "lists are split at commas, and spare spaces are dropped" {
  form = Form { kind: :reply, text: " Hi\tthere.\n", sets: "a, ! b,,a", mentions: "x , y,x" }
  expect form.content([]) == content("> Hi there. | sets a !b | mentions x y")
}

test "what can't be read is refused" {
  expect Form { kind: :reply, text: " \t" }.content([]) fails Mistake { .. }
  expect Form { kind: :speech, text: "Hi." }.content([]) fails Mistake { .. }
  expect Form { kind: :reply, text: "Hi.", reveals: "!x" }.content([]) fails Mistake { .. }
  expect Form { kind: :reply, text: "Hi.", sets: each("!", "!!a", "a, !a") }.content(
    []
  ) fails Mistake { .. }
}

test "a line that's opened and accepted is unchanged" {
  for line in sample().lines {
    if Form.of(line.content.value) is some(form) { expect form.content([]) == line.content.value }
  }
}

test "a reply keeps any flags that a file can hold, when it's opened and accepted" (
  requires: FlagValues,
  sets: FlagValues,
) {
  reply: Content = :reply(Reply { text: "Hi.", requires, sets })
  expect Form.of(reply) is some(form) and form.content(requires.keys() + sets.keys()) == reply
}

test "a flag with a space has to be spelled just as the known one is" {
  form = Form { kind: :reply, text: "Hi.", sets: each("met marta", "met  Marta", "met Marta b") }
  expect form.content(["met Marta", "b"]) fails Mistake { .. }
}

test "whatever is accepted reads the same when it's opened again" (form: Form) {
  accepted = form.content([]) catch _ { return }
  expect Form.of(accepted) is some(reopened) and reopened.content([]) == accepted
}

test "an event is read as a reply is" {
  form = Form { kind: :event, text: " Rain ", requires: "! a", sets: "a, b,,a", reveals: "x , y,x" }
  event = content("* Rain | requires !a | sets a b | reveals x y")
  expect form.content([]) == event
    and Form.of(event) is some(opened)
    and opened.content([]) == event
  expect Form { ..form, sets: each("a b", "a, !a", "!") }.content([]) fails Mistake { .. }
  expect Form { ..form, text: " " }.content([]) fails Mistake { .. }
}
