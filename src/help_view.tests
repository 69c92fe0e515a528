import ./conversation { Conversation }
import ./test_helpers/keys { escape }
import ./test_helpers/outlines { sample }
import ./test_helpers/screens { prose }
import ./test_helpers/sessions { editor_of }

test "all of the help can be read at 80 by 24" {
  var app = App.new(Conversation.new()), session = ui.Session.new((80, 24))
  screen = session.render((edit provider) => with ui.View = edit provider { show(edit app) }).text()
  shown = prose(screen)
  for (key, action) in keys { expect shown.contains("{key} {action}") }
  expect shown.contains("{rules} {visit_rules}")
    and shown.contains("can't be reached. escape close")
}

test "the help fits on the screen" {
  var editor = editor_of(sample())
  screen = editor.press("?")
  expect screen.contains("select a line") and screen.contains("close")
  expect not editor.press(escape).contains("select a line")
}
