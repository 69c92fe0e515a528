import random
import ./outlines { content, shuffled, tangled, tavern }

test "a jump is aimed at the selected speech, and g still finds that after moves" (seed: u64) {
  var rng = random.new(seed)
  var app = App.new(shuffled(tavern(), edit rng))
  target: Id = each(1, 3, 6, 8)
  app.select_id(9)
  app.start_jump()
  :aiming(destination) = copy app.mode else panic("it isn't aiming")
  app.select_id(target)
  app.aim(destination)
  for _ in 0..4 {
    app.select_id(10)
    app.follow_jump()
    expect app.selected()?.id == target
    app.move_at_random(edit rng)
  }
}

fn App.select_id(edit self, id: Id) { @select(@talk.row_of(id) else panic("no line {id}")) }

fn App.move_at_random(edit self, edit rng: random.Rng) {
  @select(rng.below(@talk.lines.size))
  @put(rng.below(@talk.lines.size), Side.all[rng.below(3)])
}

type Action = add | delete | move | undo | redo

test "undo and redo walk a plain list of the versions" (seed: u64) {
  var rng = random.new(seed), app = App.new(tangled(seed))
  var versions: List<List<Line>> = [tangled(seed).lines], at = 0, next_id = tangled(seed).next_id
  for _ in 0..60 {
    action = Action.all[rng.below(Action.all.size)]
    if action is :delete | :move and app.selected() is none { continue }
    match action {
      :add => app.write(:new(none), content("A: New."))
      :delete => app.delete()
      :move => app.move_at_random(edit rng)
      :undo => app.undo()
      :redo => app.redo()
    }

    match action {
      :undo => at = max(at - 1, 0)
      :redo => at = min(at + 1, versions.size - 1)
      else => if app.talk.lines != versions[at] {
        at += 1
        versions.truncate(at)
        versions.push(app.talk.lines)
      }
    }

    if action is :add { next_id += 1 }
    expect app.talk.lines == versions[at] and app.talk.next_id == next_id
    expect app.has_unsaved_changes() == (versions[at] != versions[0])
  }
}

test "a line's number isn't used again, whether it was deleted or its adding was undone" {
  var app = App.new(tavern())
  app.write(:new(none), content("A: First."))
  is_undone = each(false, true)
  if is_undone { app.undo() } else { app.delete() }
  app.write(:new(none), content("A: Second."))
  expect app.selected()?.id == 11
}
