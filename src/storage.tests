import file_details
import system { FakeDisk }
import ./problems
import ./test_helpers/examples
import ./test_helpers/outlines { Sketch, extended, outline, sample, sketched, with_many_visits }

with Fs, Disk, FileInfo, FileControl = FakeDisk.new()

test "the file has a row for each line" {
  expect encode(outline("A: Hi. | reveals x\n  > Yo. | sets !a\n    -> 1")).lines() == [
    `{"next_id":4,"lines":[`,
    `  {"id":1,"depth":0,"content":{"type":"speech","speaker":"A","text":"Hi.","reveals":["x"],"mentions":[]}},`,
    `  {"id":2,"depth":1,"content":{"type":"reply","text":"Yo.","requires":{},"sets":{"a":false},"reveals":[],"mentions":[]}},`,
    `  {"id":3,"depth":2,"content":{"type":"jump","target":1}}`,
    `]}`,
  ]
}

test "an event has a row after the lines" {
  expect encode(outline("A: Hi.\n* It rains | requires !a | sets a | reveals x")).lines()[2]
    == `  {"id":2,"depth":0,"content":{"type":"event","text":"It rains","requires":{"a":false},"sets":{"a":true},"reveals":["x"]}}`
}

test "the file says so if there are many visits" {
  expect encode(with_many_visits(sample())).lines()[0]
    == `{"next_id":10,"many_visits":true,"lines":[`
}

test "what's saved reads back the same" (
  sketches: List<Sketch>,
  extra: line.Reply,
  speech: line.Speech,
  event: line.Event,
  seed: u64,
) {
  var talk = extended(sketched(sketches), seed)
  _ = talk.add(none, :reply(extra))
  _ = talk.add(none, :speech(speech))
  expect decode(encode(talk)) == talk
  _ = talk.add(none, :event(event))
  expect decode(encode(talk)) == talk
}

test "a deleted line's number isn't used again after the file is reopened" {
  var talk = sample()
  talk.remove(each(0, 8))
  var reopened = decode(encode(talk))
  row = reopened.add(none, outlines.content("A: New."))
  expect reopened.lines[row].id == 10
}

test "a damaged file is refused" {
  (from, to) = each(
    (`"target":1`, `"target":2`),
    (`"requires"`, `"requries"`),
    (`"Marta"`, `""`),
    (`"paid"`, `"a,b"`),
    (`"depth":1`, `"depth":-1`),
    ("\n]}", ""),
  )
  expect decode(encode(sample()).replace(from, to)) fails _
}

test "a version that someone else saved meanwhile is kept" {
  io.make_folders("inn")
  expect save("inn", sample(), Conversation.new()) is none
  expect save("inn", outline("A: Mine."), sample()) is none
  for number in 1..=2 {
    io.save("inn/conversation.json", "theirs {number}")
    expect save("inn", sample(), outline("A: Mine.")) == "replaced-{number}.json"
  }

  expect io.read_text("inn/replaced-1.json") == "theirs 1" and load("inn") == sample()
}

test "a file that can't be read isn't taken for a missing one" {
  io.make_folders("inn")
  io.save("inn/conversation.json", encode(sample()))
  file_details.chmod("inn/conversation.json", 0)
  expect load("inn") fails io.Error { reason: :denied, .. }
  expect save("inn", outline("A: Mine."), Conversation.new()) fails io.Error { reason: :denied, .. }
  file_details.chmod("inn/conversation.json", 0o600)
  expect load("inn") == sample()
}

test "each example is as the editor would save it, and has no problems" {
  file = each(examples.tavern, examples.quest)
  talk = decode(file)
  expect encode(talk).bytes == file and problems.check(talk, 1000).problems.is_empty()
}
