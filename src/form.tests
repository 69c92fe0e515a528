import ./outlines { content, tavern }

test "lists are split at commas, and spare spaces are dropped" {
  form = Form { is_reply: true, text: " Hi\tthere.\n", sets: "a, ! b,,a", mentions: "x , y,x" }
  expect form.content([]) == content("> Hi there. | sets a !b | mentions x y")
}

test "what can't be read is refused" {
  expect Form { is_reply: true, text: " \t" }.content([]) fails Mistake { .. }
  expect Form { is_reply: false, text: "Hi." }.content([]) fails Mistake { .. }
  expect Form { is_reply: true, text: "Hi.", reveals: "!x" }.content([]) fails Mistake { .. }
  expect Form { is_reply: true, text: "Hi.", sets: each("!", "!!a", "a, !a") }.content(
    []
  ) fails Mistake { .. }
}

test "a line that's opened and accepted is unchanged" {
  for line in tavern().lines {
    if Form.of(line.content.value) is some(form) { expect form.content([]) == line.content.value }
  }
}

test "a reply keeps any flags that a file can hold, when it's opened and accepted" (
  requires: FlagValues,
  sets: FlagValues,
) {
  reply: Content = :reply(Reply { text: "Hi.", requires, sets })
  expect Form.of(reply) is some(form) and form.content(requires.keys() + sets.keys()) == reply
}

test "a flag with a space has to be spelled just as the known one is" {
  form = Form { is_reply: true, text: "Hi.", sets: each("met marta", "met  Marta", "met Marta b") }
  expect form.content(["met Marta", "b"]) fails Mistake { .. }
}

test "whatever is accepted reads the same when it's opened again" (form: Form) {
  accepted = form.content([]) catch _ { return }
  expect Form.of(accepted) is some(reopened) and reopened.content([]) == accepted
}
