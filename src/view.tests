// A Session runs the view with no terminal.
import ./outlines { shape, tavern }

const up = "\x1b[A"
const down = "\x1b[B"
const escape = "\x1b"

type Editor { app: App, session: ui.Session }

fn editor_of(take talk: Conversation) -> Editor {
  Editor { app: App.new(talk), session: ui.Session.new((80, 24)) }
}

// Types the keys, and returns the text on the screen.
fn Editor.press(edit self, keys: Str) -> ignorable Text {
  @session.send_keys(keys, uses_alt: false)
  @session.render((edit provider) => with ui.View = edit provider { show(edit @app) }).text()
}

test "the outline shows each line, with its number and its tags" {
  var editor = editor_of(tavern())
  screen = editor.press("")
  expect screen.contains("#1 Marta: What will it be?")
  expect screen.contains("#2   > An ale. [requires !paid] [sets paid]")
  expect screen.contains("#4       → #1 Marta: What will it be?")
}

test "the arrows move the selection" {
  var editor = editor_of(tavern())
  editor.press(down.repeat(2))
  expect editor.app.cursor == 2
}

fn shape_after(keys: Str) -> Text {
  var editor = editor_of(tavern())
  editor.press(keys)
  shape(editor.app.talk.value)
}

test "a branch is nudged up, down, out and in" {
  expect shape_after("{down}J") == "1 .5 ..6 ...7 ....8 .2 ..3 ...4 .9"
  expect shape_after("{down}JK") == shape(tavern())
  expect shape_after("{down}<") == "1 .5 ..6 ...7 ....8 .9 2 .3 ..4"
  expect shape_after("{down.repeat(8)}>") == "1 .2 ..3 ...4 .5 ..6 ...7 ....8 ..9"
}

test "a branch is picked up and put somewhere else" {
  pick_up = "{down.repeat(6)}m{up.repeat(2)}"
  expect shape_after("{pick_up}i") == "1 .2 ..3 ...4 .5 ..6 ..7 ...8 .9"
  expect shape_after("{pick_up}b") == "1 .2 ..3 ...4 .7 ..8 .5 ..6 .9"
  expect shape_after("{pick_up}a") == "1 .2 ..3 ...4 .5 ..6 .7 ..8 .9"
  expect shape_after("{pick_up}{escape}i") == shape(tavern())
}

test "a move that's refused says why, until the next key" {
  var editor = editor_of(tavern())
  expect editor.press("K").contains("can't go any further")
  expect editor.press("m{down}i").contains("outside the branch")
  expect editor.press(down).contains("Moving #1.")
}

test "edits are undone and redone, until there's a new one" {
  expect shape_after("{down}JJuuu") == shape(tavern())
  expect shape_after("{down}JJuuU") == shape_after("{down}J")
  expect shape_after("{down}Ju<U") == shape_after("{down}<")
}
