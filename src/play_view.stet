// The screen on which a conversation is played, and its keys. A row here is one of the outline's.
import extra/term_ui as ui
import extra/tui { Run, Style }
import ./app { App }
import ./conversation { Conversation }
import ./findings
import ./flags_view
import ./line_view { muted }
import ./play_layout { Contents, border_size, max_choices_height }
import ./play_session { PlaySession }
import ./playtest { Playtest }
import ./step { Step }

const alarm = Style { color: :red, bold: true }

pub fn show(edit app: App) {
  talk = app.talk
  :playing(now) = edit app.mode else return
  ui.with_size((columns, height) => parts(talk.value, edit now, columns, height))
  route_keys(edit now)
  if ui.is_pressed(:escape, help: "outline") { app.stop_playing() }
}

fn parts(talk: Conversation, edit now: PlaySession, columns: Size, height: Size) {
  (choices, locked) = (now.play.choices(), now.play.locked())
  (note, flags) = (route_note(talk, now), flags_view.wrap(now.play.flags(), columns))
  contents = Contents {
    note_height: if note is some(run) { tui.wrap([run], columns).size } else { 0 },
    choices_height: choices_height(talk, now.play, choices, max(columns - border_size, 0)),
    locked_count: locked.size,
    flags_height: flags.size,
  }

  layout = play_layout.fit(contents, height)
  transcript(talk, now)
  if note is some(run) {
    ui.column(height: :at_most(layout.note_height), () => ui.styled_text([run]))
  }

  ui.panel(menu_title(now.play), () => {
    choice_list(talk, edit now, choices, layout.choices_height)
    locked_list(talk, locked, layout.locked_shown)
  })

  flags_view.show(flags, layout.flags_height)
}

// Whether there's more to play than the lines of one visit.
fn has_time_away(talk: Conversation) -> Bool {
  talk.has_many_visits or talk.lines.last()?.is_event() == true
}

// What the transcript shows of a step.
type Entry = row(Size) | visit(Int)

// Each entry comes with its position in the history.
fn entries(talk: Conversation, play: Playtest) -> List<(Size, Entry)> {
  shows_visits = has_time_away(talk)
  var found = List<(Size, Entry)>(), visits = 0
  for position, state in play.history {
    if state.step is :opening and shows_visits {
      visits += 1
      found.push((position, :visit(visits)))
    } else if state.step.row() is some(row) and talk.lines[row].target() is none {
      found.push((position, :row(row)))
    }
  }

  found
}

fn transcript(talk: Conversation, now: PlaySession) {
  said = entries(talk, now.play)
  arrival = now.arrival()
  mark_style = if now.goal is some(:problem(_)) { alarm } else { Style { bold: true } }
  ui.panel("Playtest", height: :fill, () => ui.with_size((_, height) => {
    ui.scroll_list("transcript", said.size, follows_end: true, takes_focus: false, at => {
      (position, entry) = said[at]
      ui.row(gap: 1, () => {
        ui.label(if position == arrival { "▸" } else { " " }, style: mark_style)
        match entry {
          :visit(number) => ui.label("── Visit {number} ──", style: muted)
          :row(row) => {
            line_view.number(talk, talk.lines[row])
            ui.styled_text(line_view.runs(talk, talk.lines[row]), width: :fill)
          }
        }
      })
    })

    paging_keys(height)

    // The replies on offer answer the latest line, so that's shown whenever play moves.
    if ui.has_changed("steps", "{now.play.history.size}") { ui.scroll_to("transcript", said.size) }
  }))
}

// How to get to the goal, or the problem that's there.
fn route_note(talk: Conversation, now: PlaySession) -> Run? {
  goal = try now.goal
  number = "#{talk.lines[goal.row()].id}"
  if now.arrival() is not none {
    :problem(problem) = goal else return none
    headline = findings.headline(problem.kind)
    Run { text: "▸ {headline}. {findings.explanation(talk, problem)}", style: alarm }
  } else if now.play.is_on_route() {
    what = if has_time_away(talk) { "what's" } else { "the replies" }
    why = if goal is :problem(problem) { ": {findings.headline(problem.kind)}" } else { "" }
    Run { text: "Choose {what} marked ★ to get to {number}{why}." }
  } else {
    place = if goal is :problem(_) { "the problem" } else { number }
    Run { text: "You've left the route to {place}. Backspace takes a choice back." }
  }
}

fn menu_title(play: Playtest) -> Text {
  if not play.is_away() { return "You" }
  if play.visits() == 0 { "Before visit 1" } else { "Visit {play.visits()} has ended" }
}

// A menu can have thousands of choices, so this stops measuring once no more would be given room.
fn choices_height(talk: Conversation, play: Playtest, choices: [Step], columns: Size) -> Size {
  var height = 0
  for at, step in choices {
    if height >= max_choices_height { break }
    height += tui.wrap(choice_runs(talk, play, at, step), columns).size
  }

  height
}

fn choice_list(talk: Conversation, edit now: PlaySession, choices: [Step], max_height: Size) {
  match now.play.status() {
    :ended => return ui.label("The conversation ends.")
    :dead_end => return ui.label("Dead end: every reply is locked.", style: alarm)
    :circling => return ui.label("This goes round for ever, with no choice.", style: alarm)
    :choosing => {}
  }

  height: ui.Length = :at_most(max_height)
  now.selected = ui.list("choices", choices.size, now.selected, height: height, at => {
    ui.styled_text(choice_runs(talk, now.play, at, choices[at]))
  })

  choice_keys(edit now, choices)
}

fn choice_runs(talk: Conversation, play: Playtest, at: Size, step: Step) -> List<Run> {
  number = Run { text: "{if step == play.suggestion() { "★" } else { " " }} {at + 1} " }
  row = step.row() else return [number, Run { text: "Start visit {play.visits() + 1}" }]
  [number] + line_view.runs(talk, talk.lines[row])
}

fn locked_list(talk: Conversation, locked: [Size], shown: Size) {
  for row in locked[..shown] {
    ui.label("  locked: {line_view.plain(talk, talk.lines[row])}", style: muted)
  }

  if shown < locked.size {
    ui.label(
      "  and {locked.size - shown} more{if shown == 0 { ", all locked" } else { "" }}",
      style: muted,
    )
  }
}

// These are intercepted, since the list of choices has the focus, and would take them.
fn paging_keys(page_height: Size) {
  ui.intercept_keys(event => {
    match event {
      :key(:page_up, _) => ui.scroll_by("transcript", -page_height)
      :key(:page_down, _) => ui.scroll_by("transcript", page_height)
      else => return false
    }

    true
  })
}

fn choice_keys(edit now: PlaySession, choices: [Step]) {
  action = if now.play.is_away() { "do it" } else { "say it" }
  var chosen: Size? = if ui.is_pressed(:enter, help: action) { now.selected } else { none }
  for at, digit in "123456789".char_list().first_items(choices.size) {
    if ui.is_pressed(:char(digit)) { chosen = at }
  }

  // allow(slow-guard): it reads one menu, and only when a choice is made.
  now.play.choose(choices[chosen else return])
  now.reset_selection()
}

fn route_keys(edit now: PlaySession) {
  skip = if now.goal is some(:problem(_)) { "skip to the problem" } else { "skip to the line" }
  if now.play.suggestion() is not none and ui.is_pressed(:char('f'), help: skip) {
    now.play.finish_route()
    now.reset_selection()
  }

  if ui.is_pressed(:backspace, help: "take back") {
    now.play.take_back()
    now.reset_selection()
  }
}
