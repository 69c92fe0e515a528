// What the screen shows, and what each key does.
import extra/term_ui as ui
import extra/tui { Run, Style }
import ./app { App }
import ./conversation { Conversation }
import ./line { Line }
import ./wording

const muted = Style { dim: true }

// This runs again after every key, so the state is only changed inside a handler.
pub fn show(edit app: App) {
  outline(edit app)
  if ui.is_pressed(:char('q'), help: "quit") { ui.quit() }
  ui.key_help()
}

fn outline(edit app: App) {
  ui.panel("Outline", height: :fill, () => {
    selected = ui.list("outline", app.talk.lines.size, app.cursor, row => {
      line = app.talk.lines[row]
      gutter = Run { text: "{"#{line.id}".pad_start(4)} {"  ".repeat(line.depth)}", style: muted }
      ui.styled_text([gutter] + line_runs(app.talk, line), wraps: false)
    })

    app.select(selected)
  })
}

fn line_runs(talk: Conversation, line: Line) -> List<Run> {
  words: List<Run> = match line.content {
    :speech(speech) => [
      Run { text: "{speech.speaker}: ", style: Style { bold: true } },
      Run { text: speech.text },
    ]
    :reply(reply) => [Run { text: "> {reply.text}", style: Style { color: :cyan } }]
    :jump(_) => [Run { text: wording.quote(talk, line), style: Style { color: :magenta } }]
  }

  words + wording.tags(line).map(tag => Run { text: " [{tag}]", style: Style { color: :yellow } })
}
