// The screen on which a conversation is played.
import extra/term_ui as ui
import extra/tui { Run, Style }
import ./app { App, Performance }
import ./conversation { Conversation }
import ./findings
import ./line_view { muted }
import ./playtest { Playtest }

const max_rows = 7
const alarm = Style { color: :red, bold: true }

pub fn show(edit app: App) {
  talk = app.talk
  :playing(now) = edit app.mode else return
  transcript(talk.value, now)
  route_line(talk.value, now)
  ui.panel("You", () => {
    choice_list(talk.value, edit now)
    locked_list(talk.value, now.play)
  })

  flag_line(now.play)
  if now.play.suggestion() is not none and ui.is_pressed(:char('f'), help: "skip to the problem") {
    now.play.finish_route()
    now.reset_selection()
  }

  if ui.is_pressed(:backspace, help: "take back") {
    now.play.take_back()
    now.reset_selection()
  }

  if ui.is_pressed(:escape, help: "outline") { app.stop_playing() }
}

fn transcript(talk: Conversation, now: Performance) {
  // The step and the row of each line that was spoken.
  var said = List<(Size, Size)>()
  for step, state in now.play.history {
    if state.step.row() is some(row) and talk.lines[row].target() is none { said.push((step, row)) }
  }

  arrival = now.play.arrival()
  ui.panel("Playtest", height: :fill, () => ui.with_size((_, rows) => {
    ui.scroll_list("transcript", said.size, follows_end: true, takes_focus: false, at => {
      (step, row) = said[at]
      ui.row(gap: 1, () => {
        ui.label(if step == arrival { "▸" } else { " " }, style: alarm)
        line_view.number(talk, talk.lines[row])
        ui.styled_text(line_view.runs(talk, talk.lines[row]), width: :fill)
      })
    })

    // The list of replies has the focus, and would take these keys.
    ui.intercept_keys(event => {
      match event {
        :key(:page_up, _) => ui.scroll_by("transcript", -rows)
        :key(:page_down, _) => ui.scroll_by("transcript", rows)
        else => return false
      }

      true
    })

    // The replies on offer answer the latest line, so that's shown whenever play moves.
    if ui.has_changed("steps", "{now.play.history.size}") { ui.scroll_to("transcript", said.size) }
  }))
}

fn route_line(talk: Conversation, now: Performance) {
  problem = now.problem else return
  headline = findings.headline(problem.kind)
  if now.play.arrival() is not none {
    ui.text("▸ {headline}. {findings.explanation(talk, problem)}", style: alarm)
  } else if now.play.is_on_route() {
    ui.text("Choose the replies marked ★ to get to #{talk.lines[problem.row].id}: {headline}.")
  } else {
    ui.text("You've left the route to the problem. Backspace takes a choice back.")
  }
}

fn choice_list(talk: Conversation, edit now: Performance) {
  match now.play.status() {
    :ended => return ui.label("The conversation ends.")
    :dead_end => return ui.label("Dead end: every reply is locked.", style: alarm)
    :circling => return ui.label("This goes round for ever, with no choice.", style: alarm)
    :choosing => {}
  }

  (choices, suggestion) = (now.play.choices(), now.play.suggestion())
  height: ui.Length = :at_most(max_rows)
  now.selected = ui.list("choices", choices.size, now.selected, height: height, at => {
    number = Run { text: "{if choices[at] == suggestion { "★" } else { " " }} {at + 1} " }
    ui.styled_text(
      [number]
        + line_view.runs(talk, talk.lines[choices[at].row() else panic("only replies are chosen")])
    )
  })

  var chosen: Size? = if ui.is_pressed(:enter, help: "say it") { now.selected } else { none }
  for at, digit in "123456789".char_list().first_items(choices.size) {
    if ui.is_pressed(:char(digit)) { chosen = at }
  }

  now.play.choose(choices[chosen else return])
  now.reset_selection()
}

fn locked_list(talk: Conversation, play: Playtest) {
  locked = play.locked()
  for row in locked.first_items(max_rows) {
    ui.label("  locked: {line_view.plain(talk, talk.lines[row])}", style: muted)
  }

  if locked.size > max_rows {
    ui.label("  and {locked.size - max_rows} more", style: muted)
  }
}

fn flag_line(play: Playtest) {
  var runs: List<Run> = [Run { text: if play.flags().is_empty() { "" } else { "Flags:" } }]
  for (name, is_on) in play.flags() {
    runs.push(
      if is_on {
        Run { text: " {name}", style: Style { color: :green, bold: true } }
      } else {
        Run { text: " !{name}", style: muted }
      }
    )
  }

  ui.styled_text(runs, wraps: false)
}
