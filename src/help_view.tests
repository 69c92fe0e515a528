import ./conversation { Conversation }
import ./test_helpers/screens { prose }

test "all of the help can be read at 80 by 24" {
  var app = App.new(Conversation.new()), session = ui.Session.new((80, 24))
  screen = session.render((edit provider) => with ui.View = edit provider { show(edit app) }).text()
  shown = prose(screen)
  for (key, action) in keys { expect shown.contains("{key} {action}") }
  expect shown.contains("{rules} {visit_rules}")
    and shown.contains("can't be reached. escape close")
}
