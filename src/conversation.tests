import ./outlines { content, shape, tavern }

fn line_of(id: Id, depth: Size, written: Str) -> Line {
  Line { id, depth, content: Frozen.of(content(written)) }
}

test "lines are found by their ids" {
  expect shape(tavern()) == "1 .2 ..3 ...4 .5 ..6 ...7 ....8 .9"
  expect tavern().row_of(5) == 4 and tavern().row_of(10) is none
}

test "lines that aren't an outline are refused" {
  hello = line_of(1, 0, "A: Hello.")
  expect Conversation.of([hello, hello], 9) fails :repeated_id(1)
  expect Conversation.of([hello], 1) fails :id_too_high(1)
  expect Conversation.of([line_of(1, 1, "> Hi.")], 9) fails :too_deep(1)
  expect Conversation.of([hello, line_of(2, 2, "> Hi.")], 9) fails :too_deep(2)
  expect Conversation.of([hello, line_of(2, 0, "-> 1"), line_of(3, 1, "> Hi.")], 9) fails :too_deep(
    3
  )
}

test "a jump has to go to a speech" {
  expect Conversation.of([line_of(1, 0, "-> 2")], 9) fails :bad_target(1)
  expect Conversation.of([line_of(1, 0, "-> 1")], 9) fails :bad_target(1)
  expect Conversation.of([line_of(1, 0, "> Hi."), line_of(2, 1, "-> 1")], 9) fails :bad_target(2)
}
