import ./test_helpers/outlines { Sketch, content, outline, sample, shape, sketched }

fn line_of(id: Id, depth: Size, written: Str) -> Line {
  Line { id, depth, content: Frozen.of(content(written)) }
}

test "lines are found by their ids" {
  expect shape(sample()) == "1 .2 ..3 ...4 .5 ..6 ...7 ....8 .9"
  expect sample().row_of(5) == 4 and sample().row_of(10) is none
}

test "lines that aren't an outline are refused" {
  hello = line_of(1, 0, "A: Hello.")
  expect Conversation.of([hello, hello], 9) fails :repeated_id(1)
  expect Conversation.of([hello], 1) fails :id_too_high(1)
  expect Conversation.of([line_of(1, 1, "> Hi.")], 9) fails :too_deep(1)
  expect Conversation.of([hello, line_of(2, 2, "> Hi.")], 9) fails :too_deep(2)
  expect Conversation.of([hello, line_of(2, 0, "-> 1"), line_of(3, 1, "> Hi.")], 9) fails :too_deep(
    3
  )
}

test "a jump has to go to a speech" {
  expect Conversation.of([line_of(1, 0, "-> 2")], 9) fails :bad_target(1)
  expect Conversation.of([line_of(1, 0, "-> 1")], 9) fails :bad_target(1)
  expect Conversation.of([line_of(1, 0, "> Hi."), line_of(2, 1, "-> 1")], 9) fails :bad_target(2)
}

fn moved(row: Size, side: Side, anchor: Size) -> Conversation {
  var talk = sample()
  new_row = talk.move(row, Place { side, row: anchor })
  expect talk.lines[new_row].id == row + 1
  talk
}

test "a branch moves with all that's nested in it" {
  expect shape(moved(4, :before, 1)) == "1 .5 ..6 ...7 ....8 .2 ..3 ...4 .9"
  expect shape(moved(1, :after, 8)) == "1 .5 ..6 ...7 ....8 .9 .2 ..3 ...4"
  expect shape(moved(6, :inside, 0)) == "1 .2 ..3 ...4 .5 ..6 .9 .7 ..8"
  expect shape(moved(4, :inside, 1)) == "1 .2 ..3 ...4 ..5 ...6 ....7 .....8 .9"
  expect shape(moved(1, :after, 0)) == "1 .5 ..6 ...7 ....8 .9 2 .3 ..4"
}

test "a branch can't go inside itself or inside a jump" {
  expect moved(4, each(Side.all), each(4..8)) fails :inside_itself
  expect moved(8, :inside, 3) fails :inside_jump
}

test "a line's neighbors are found" {
  talk = sample()
  expect talk.parent(8) == 0 and talk.parent(0) is none
  expect talk.previous_sibling(4) == 1 and talk.previous_sibling(1) is none
  expect talk.next_sibling(4) == 8 and talk.next_sibling(2) is none
}

fn parent_id(talk: Conversation, id: Id) -> Id? {
  talk.parent(talk.row_of(id) else panic("lost a line")).map(row => talk.lines[row].id)
}

test "a move changes one line's parent at most" (
  sketches: List<Sketch>,
  from: u8,
  to: u8,
  side: Side,
) {
  before = sketched(sketches)
  (row, anchor) = (from % before.lines.size, to % before.lines.size)
  var after = copy before
  _ = after.move(row, Place { side, row: anchor }) catch _ {
    expect after == before
    return
  }

  expect Conversation.of(after.lines, after.next_id).lines.size == before.lines.size
  for line in before.lines {
    expect after.line(line.id).content == line.content
    expected = if line.id != row + 1 {
      parent_id(before, line.id)
    } else if side is :inside {
      anchor + 1
    } else {
      parent_id(before, anchor + 1)
    }

    expect parent_id(after, line.id) == expected
  }
}

test "a branch can't be removed while a jump outside it goes there" {
  var talk = outline("A: One.\n  > Two.\n    A: Three.\n      -> 3\n  > Five.\n    -> 3")
  expect talk.remove(1) fails :jumped_to(6)
  talk.remove(5)
  talk.remove(1)
  expect shape(talk) == "1 .5"
}

test "the id of a removed line isn't used again" {
  var talk = sample()
  talk.remove(8)
  row = talk.add(Place { side: :inside, row: 0 }, content("> Farewell."))
  expect talk.lines[row].id == 10
}

test "events have to come last, in order, with nothing in them and no jump to them" {
  (hello, rain, snow) =
    (line_of(1, 0, "A: Hello."), line_of(2, 0, "* Rain"), line_of(3, 0, "* Snow"))
  expect shape(Conversation.of([hello, rain, snow], 9)) == "1 2 3"
  expect Conversation.of([rain, hello], 9) fails :misplaced_event(2)
  expect Conversation.of([hello, snow, rain], 9) fails :misplaced_event(3)
  expect Conversation.of([hello, line_of(2, 1, "* Rain")], 9) fails :misplaced_event(2)
  expect Conversation.of([rain, line_of(3, 1, "> Hi.")], 9) fails :too_deep(3)
  expect Conversation.of([line_of(1, 0, "-> 2"), rain], 9) fails :bad_target(1)
}

test "a new event goes last, and a new line above the events" {
  var talk = outline("A: One.\n* Rain")
  _ = talk.add(none, content("* Snow"))
  _ = talk.add(Place { side: :after, row: 0 }, content("A: Two."))
  _ = talk.add(Place { side: :before, row: 2 }, content("A: Three."))
  expect shape(talk) == "1 4 5 2 3"
}

test "no edit moves an event, or puts a line inside or below one" {
  var talk = outline("A: One.\n* Rain\n* Snow")
  anywhere = Place { side: each(Side.all), row: each(0..3) }
  expect talk.move(each(1, 2), anywhere) fails :event_is_fixed
  expect talk.add(anywhere, content("* Hail")) fails :event_is_fixed
  expect talk.move(0, Place { side: :inside, row: 1 }) fails :inside_event
  expect talk.move(0, Place { side: :after, row: 1 }) fails :below_event
  expect talk.add(Place { side: :before, row: 2 }, content("> Hi.")) fails :below_event
  expect talk.add(none, content("-> 2")) fails :not_a_speech
}
