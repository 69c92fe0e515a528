// The screen on which a conversation is played.
import extra/term_ui as ui
import extra/tui { Run, Style }
import ./app { App }
import ./conversation { Conversation }
import ./line_view { muted }
import ./playtest { Playtest }

pub fn show(edit app: App) {
  :playing(play, selected) = edit app.mode else return
  transcript(app.talk.value, play)
  ui.panel("You", () => {
    choice_list(app.talk.value, edit play, edit selected)
    for row in play.locked().first_items(max_rows) {
      ui.label("  locked: {line_view.plain(app.talk.value, app.talk.lines[row])}", style: muted)
    }
  })

  flag_line(play)
  if ui.is_pressed(:backspace, help: "take back") { play.take_back() }
  if ui.is_pressed(:escape, help: "edit this line") { app.stop_playing() }
}

const max_rows = 9

fn transcript(talk: Conversation, play: Playtest) {
  said = play.history.filter_map(state => state.row).filter(row => talk.lines[row].target() is none)
  ui.panel("Playtest", height: :fill, () => {
    ui.scroll_list("transcript", said.size, follows_end: true, takes_focus: false, at => {
      line = talk.lines[said[at]]
      ui.row(gap: 1, () => {
        ui.label("#{line.id}", style: muted, align: :right, width: :fixed(line_view.id_width(talk)))
        ui.styled_text(line_view.runs(talk, line), width: :fill)
      })
    })
  })
}

fn choice_list(talk: Conversation, edit play: Playtest, edit selected: Size) {
  alarm = Style { color: :red, bold: true }
  match play.status() {
    :ended => return ui.label("The conversation ends.")
    :dead_end => return ui.label("Dead end: every reply is locked.", style: alarm)
    :circling => return ui.label("This goes round for ever, with no choice.", style: alarm)
    :choosing => {}
  }

  choices = play.choices()
  selected = ui.list("choices", choices.size, selected, height: :at_most(max_rows), at => {
    number = Run { text: "{at + 1} " }
    ui.styled_text([number] + line_view.runs(talk, talk.lines[choices[at]]))
  })

  var chosen: Size? = if ui.is_pressed(:enter, help: "say it") { selected } else { none }
  for at, digit in "123456789".char_list().first_items(choices.size) {
    if ui.is_pressed(:char(digit)) { chosen = at }
  }

  play.choose(choices[chosen else return])
  selected = 0
}

fn flag_line(play: Playtest) {
  var runs: List<Run> = [Run { text: if play.flags().is_empty() { "" } else { "Flags:" } }]
  for (name, is_on) in play.flags() {
    runs.push(
      if is_on {
        Run { text: " {name}", style: Style { color: :green, bold: true } }
      } else {
        Run { text: " !{name}", style: muted }
      }
    )
  }

  ui.styled_text(runs, wraps: false)
}
