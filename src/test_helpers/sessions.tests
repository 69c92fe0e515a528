// Runs the view with no terminal and no disk, so that a test can also look at the app.
import extra/term_ui as ui
import ../app { App }
import ../conversation { Conversation }
import ../problems
import ../step { Step }
import ../view

pub data Editor { app: App, session: ui.Session }

pub fn editor_of(take talk: Conversation, max_states: Size = 1000) -> Editor {
  Editor { app: App.new(talk, max_states), session: ui.Session.new((80, 24)) }
}

// Types the keys, lets the exploration finish, and returns the text on the screen. An Esc here is
// always a key of its own, as if the user had paused after it. typing.tests tries Alt.
pub fn Editor.press(edit self, keys: Str) -> ignorable Text {
  @session.send_keys(keys, uses_alt: false)
  _ = @screen()
  if @app.analysis is :exploring(_) {
    @app.receive_report(Frozen.of(problems.check(@app.talk.value, @app.max_states)))
  }

  @screen()
}

pub fn Editor.screen(edit self) -> Text {
  @session
    .render((edit provider) => with ui.View = edit provider {
      view.show(edit @app, pretend_to_save)
    })
    .text()
}

fn pretend_to_save(edit app: App) -> Bool {
  app.saved = app.talk
  true
}

// How many choices the playtest asks for on a route. With no events, the first visit starts by
// itself.
pub fn choice_count(talk: Conversation, route: [Step]) -> Int {
  count = route.count(
    step => step is :opening | :event(_) or (step is :line(row) and talk.lines[row].is_reply())
  )
  if talk.lines.any(each => each.is_event()) { count } else { count - 1 }
}
