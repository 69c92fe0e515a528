import random
import ./line { Id }
import ./test_helpers/model
import ./test_helpers/outlines { content, sample, shuffled, tangled }

test "a jump is aimed at the selected speech, and g still finds that after moves" (seed: u64) {
  var rng = random.new(seed)
  var app = App.new(shuffled(sample(), edit rng))
  target: Id = each(1, 3, 6, 8)
  app.select_id(9)
  app.start_jump()
  :aiming(destination) = copy app.mode else panic("it isn't aiming")
  app.select_id(target)
  app.aim(destination)
  for _ in 0..4 {
    app.select_id(10)
    app.follow_jump()
    expect app.selected()?.id == target
    app.move_at_random(edit rng)
  }
}

fn App.select_id(edit self, id: Id) { @select(@talk.row_of(id) else panic("no line {id}")) }

fn App.move_at_random(edit self, edit rng: random.Rng) {
  @select(rng.below(@talk.lines.size))
  @put(rng.below(@talk.lines.size), Side.all[rng.below(3)])
}

fn App.contents(self) -> (List<Line>, Bool) { (@talk.lines, @talk.has_many_visits) }

type Action = add | add_event | delete | move | switch_visits | undo | redo

test "undo and redo walk a plain list of the versions" (seed: u64) {
  var rng = random.new(seed), app = App.new(tangled(seed))
  var versions = List.filled(1, app.contents()), at = 0, next_id = tangled(seed).next_id
  for _ in 0..60 {
    action = Action.all[rng.below(Action.all.size)]
    if action is :delete | :move and app.selected() is none { continue }
    match action {
      :add => app.write(:new(none), content("A: New."))
      :add_event => app.write(:new(none), content("* New"))
      :delete => app.delete()
      :move => app.move_at_random(edit rng)
      :switch_visits => app.switch_visits()
      :undo => app.undo()
      :redo => app.redo()
    }

    match action {
      :undo => at = max(at - 1, 0)
      :redo => at = min(at + 1, versions.size - 1)
      else => if app.contents() != versions[at] {
        at += 1
        versions.truncate(at)
        versions.push(app.contents())
      }
    }

    if action is :add | :add_event { next_id += 1 }
    expect app.contents() == versions[at] and app.talk.next_id == next_id
    expect app.has_unsaved_changes() == (versions[at] != versions[0])
  }
}

test "a line's number isn't used again, whether it was deleted or its adding was undone" {
  var app = App.new(sample())
  app.write(:new(none), content("A: First."))
  is_undone = each(false, true)
  if is_undone { app.undo() } else { app.delete() }
  app.write(:new(none), content("A: Second."))
  expect app.selected()?.id == 11
}

// What tells a problem from the others, by NOTES.md: its kind, its line, and for a dead end, where
// the player is stuck.
fn App.listed(self) -> List<(Text, Id, Int?)> {
  report = @report() else panic("there's no report")
  report.problems.map(problem => {
    id = @talk.lines[problem.row].id
    match problem.kind {
      :dead_end(_) => ("dead end", id, model.id_of(@talk.value, problem.route.last() else :away))
      :endless_loop => ("loop", id, none)
      :early_mention(topic) => ("mention of {topic}", id, none)
      :unreachable(_) => ("unreachable", id, none)
    }
  })
}

fn drawn_reply(edit rng: random.Rng) -> Content {
  flags = ["", "", "a", "!a", "b", "!b"]
  (requires, sets) = (flags[rng.below(flags.size)], flags[rng.below(flags.size)])
  content("> Yes. | requires {requires} | sets {sets} | mentions {["", "x", "y"][rng.below(3)]}")
}

test "a problem is marked new exactly if the list before didn't have it" (seed: u64) {
  written = "> Hi.\n  > Bye.\n> Ho.\n  A: Well?\n    > Again.\n      -> 4"
  var rng = random.new(seed), app = App.new(outlines.extended(outlines.outline(written), seed))
  var before: List<(Text, Id, Int?)>? = none
  for _ in 0..60 {
    app.receive_report(
      Frozen.of(problems.check(app.talk.value, if rng.below(8) == 0 { 4 } else { 1000 }))
    )
    now = app.listed()
    expect app.analysis is :done(list)
      and list.is_new.value == now.map(each => before is some(known) and not known.has(each))
    before = now

    row = rng.below(app.talk.lines.size)
    match rng.below(8) {
      0 => app.move_at_random(edit rng)
      1 => app.undo()
      else => if app.talk.lines[row].is_reply() { app.write(:existing(row), drawn_reply(edit rng)) }
    }
  }
}

// What may be typed or pasted between two words.
const gaps: List<Text> = [" ", "  ", "\t", "\n", "\u{a0}", "\u{2003}", "\u{3000}"]

fn padding(edit rng: random.Rng) -> Text {
  if rng.below(2) == 0 { "" } else { gaps[rng.below(gaps.size)] }
}

// It has a flag with a space, and a topic that reads like two flags with no comma.
fn older_conversation() -> Conversation {
  reply = line.Reply { text: "Hi.", sets: Map.of_pairs([("met Marta", true)]), reveals: ["a b"] }
  Conversation.of([Line { id: 1, depth: 0, content: Frozen.of(:reply(reply)) }], 2)
}

test "a reply gets just the flags that were meant, or else the form stays open" (seed: u64) {
  var rng = random.new(seed), app = App.new(older_conversation())
  var meant: line.FlagValues = Map(), typed = "", lacks_comma = false
  for name in ["a", "b", "met Marta", "é"] {
    if rng.below(3) == 0 { continue }
    if not meant.is_empty() {
      is_forgotten = rng.below(3) == 0
      typed.add(if is_forgotten { gaps[rng.below(gaps.size)] } else { "," })
      if is_forgotten { lacks_comma = true }
    }

    meant[name] = rng.below(2) == 0
    sign = if meant[name] { "" } else { "!" }
    typed.add("{padding(edit rng)}{sign}{padding(edit rng)}{name}{padding(edit rng)}")
  }

  is_required = each(false, true)
  form = if is_required {
    Form { kind: :reply, text: "Yo.", requires: typed }
  } else {
    Form { kind: :reply, text: "Yo.", sets: typed }
  }

  destination: Destination = each(:new(none), :existing(0))
  app.mode = :typing(Draft { destination, form, starts_at_text: true })
  app.accept_draft()
  if lacks_comma {
    expect app.talk.value == older_conversation()
    expect app.mode is :typing(draft) and draft.form == form and draft.mistake.contains("commas")
  } else {
    expect app.mode is :browsing
      and app.talk.lines[0].content is :reply(reply)
      and meant == if is_required { reply.requires } else { reply.sets }
  }
}
