// The screen on which a conversation is played.
import extra/term_ui as ui
import extra/tui { Run, Style }
import ./app { App, Performance }
import ./conversation { Conversation }
import ./findings
import ./line_view { muted }
import ./playtest { Playtest }
import ./step { Step }

const max_rows = 7
const alarm = Style { color: :red, bold: true }

pub fn show(edit app: App) {
  talk = app.talk
  :playing(now) = edit app.mode else return
  transcript(talk.value, now)
  route_line(talk.value, now)
  ui.panel(menu_title(now.play), () => {
    choice_list(talk.value, edit now)
    locked_list(talk.value, now.play)
  })

  flag_line(now.play)
  skip = if now.goal is some(:problem(_)) { "skip to the problem" } else { "skip to the line" }
  if now.play.suggestion() is not none and ui.is_pressed(:char('f'), help: skip) {
    now.play.finish_route()
    now.reset_selection()
  }

  if ui.is_pressed(:backspace, help: "take back") {
    now.play.take_back()
    now.reset_selection()
  }

  if ui.is_pressed(:escape, help: "outline") { app.stop_playing() }
}

// Whether there's more to play than the lines of one visit.
fn has_time_away(talk: Conversation) -> Bool {
  talk.has_many_visits or talk.lines.last()?.is_event() == true
}

// What the transcript shows of a step.
type Entry = row(Size) | visit(Int)

// Each entry comes with its position in the history.
fn entries(talk: Conversation, play: Playtest) -> List<(Size, Entry)> {
  shows_visits = has_time_away(talk)
  var found = List<(Size, Entry)>(), visits = 0
  for position, state in play.history {
    if state.step is :opening and shows_visits {
      visits += 1
      found.push((position, :visit(visits)))
    } else if state.step.row() is some(row) and talk.lines[row].target() is none {
      found.push((position, :row(row)))
    }
  }

  found
}

fn transcript(talk: Conversation, now: Performance) {
  said = entries(talk, now.play)
  arrival = now.arrival()
  mark_style = if now.goal is some(:problem(_)) { alarm } else { Style { bold: true } }
  ui.panel("Playtest", height: :fill, () => ui.with_size((_, rows) => {
    ui.scroll_list("transcript", said.size, follows_end: true, takes_focus: false, at => {
      (position, entry) = said[at]
      ui.row(gap: 1, () => {
        ui.label(if position == arrival { "▸" } else { " " }, style: mark_style)
        match entry {
          :visit(number) => ui.label("── Visit {number} ──", style: muted)
          :row(row) => {
            line_view.number(talk, talk.lines[row])
            ui.styled_text(line_view.runs(talk, talk.lines[row]), width: :fill)
          }
        }
      })
    })

    // The list of replies has the focus, and would take these keys.
    ui.intercept_keys(event => {
      match event {
        :key(:page_up, _) => ui.scroll_by("transcript", -rows)
        :key(:page_down, _) => ui.scroll_by("transcript", rows)
        else => return false
      }

      true
    })

    // The replies on offer answer the latest line, so that's shown whenever play moves.
    if ui.has_changed("steps", "{now.play.history.size}") { ui.scroll_to("transcript", said.size) }
  }))
}

fn route_line(talk: Conversation, now: Performance) {
  goal = now.goal else return
  number = "#{talk.lines[goal.row()].id}"
  if now.arrival() is not none {
    :problem(problem) = goal else return
    headline = findings.headline(problem.kind)
    ui.text("▸ {headline}. {findings.explanation(talk, problem)}", style: alarm)
  } else if now.play.is_on_route() {
    what = if has_time_away(talk) { "what's" } else { "the replies" }
    why = if goal is :problem(problem) { ": {findings.headline(problem.kind)}" } else { "" }
    ui.text("Choose {what} marked ★ to get to {number}{why}.")
  } else {
    place = if goal is :problem(_) { "the problem" } else { number }
    ui.text("You've left the route to {place}. Backspace takes a choice back.")
  }
}

fn menu_title(play: Playtest) -> Text {
  if not play.is_away() { return "You" }
  if play.visits() == 0 { "Before visit 1" } else { "Visit {play.visits()} has ended" }
}

fn choice_list(talk: Conversation, edit now: Performance) {
  match now.play.status() {
    :ended => return ui.label("The conversation ends.")
    :dead_end => return ui.label("Dead end: every reply is locked.", style: alarm)
    :circling => return ui.label("This goes round for ever, with no choice.", style: alarm)
    :choosing => {}
  }

  (choices, suggestion) = (now.play.choices(), now.play.suggestion())
  height: ui.Length = :at_most(max_rows)
  now.selected = ui.list("choices", choices.size, now.selected, height: height, at => {
    number = Run { text: "{if choices[at] == suggestion { "★" } else { " " }} {at + 1} " }
    ui.styled_text([number] + choice_runs(talk, now.play, choices[at]))
  })

  action = if now.play.is_away() { "do it" } else { "say it" }
  var chosen: Size? = if ui.is_pressed(:enter, help: action) { now.selected } else { none }
  for at, digit in "123456789".char_list().first_items(choices.size) {
    if ui.is_pressed(:char(digit)) { chosen = at }
  }

  now.play.choose(choices[chosen else return])
  now.reset_selection()
}

fn choice_runs(talk: Conversation, play: Playtest, step: Step) -> List<Run> {
  row = step.row() else return [Run { text: "Start visit {play.visits() + 1}" }]
  line_view.runs(talk, talk.lines[row])
}

fn locked_list(talk: Conversation, play: Playtest) {
  locked = play.locked()
  for row in locked.first_items(max_rows) {
    ui.label("  locked: {line_view.plain(talk, talk.lines[row])}", style: muted)
  }

  if locked.size > max_rows {
    ui.label("  and {locked.size - max_rows} more", style: muted)
  }
}

fn flag_line(play: Playtest) {
  var runs: List<Run> = [Run { text: if play.flags().is_empty() { "" } else { "Flags:" } }]
  for (name, is_on) in play.flags() {
    runs.push(
      if is_on {
        Run { text: " {name}", style: Style { color: :green, bold: true } }
      } else {
        Run { text: " !{name}", style: muted }
      }
    )
  }

  ui.styled_text(runs, wraps: false)
}
