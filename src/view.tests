// A Session runs the view with no terminal.
import ./outlines { tavern }

const down = "\x1b[B"

type Editor { app: App, session: ui.Session }

fn editor_of(take talk: Conversation) -> Editor {
  Editor { app: App.new(talk), session: ui.Session.new((80, 24)) }
}

// Types the keys, and returns the text on the screen.
fn Editor.press(edit self, keys: Str) -> ignorable Text {
  @session.send_keys(keys, uses_alt: false)
  @session.render((edit provider) => with ui.View = edit provider { show(edit @app) }).text()
}

test "the outline shows each line, with its number and its tags" {
  var editor = editor_of(tavern())
  screen = editor.press("")
  expect screen.contains("#1 Marta: What will it be?")
  expect screen.contains("#2   > An ale. [requires !paid] [sets paid]")
  expect screen.contains("#4       → #1 Marta: What will it be?")
}

test "the arrows move the selection" {
  var editor = editor_of(tavern())
  editor.press(down.repeat(2))
  expect editor.app.cursor == 2
}
