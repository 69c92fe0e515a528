// The screen on which a conversation is played.
import extra/term_ui as ui
import extra/tui { Run, Style }
import ./app { App, Performance }
import ./conversation { Conversation }
import ./findings
import ./line_view { muted }
import ./playtest { Playtest }
import ./step { Step }

const max_rows = 7
const max_flag_rows = 4
const min_said_rows = 3
const min_choice_rows = 3
const min_flag_rows = 2  // One is for flags, and one names the key for the rest.
const border_size = 2
const alarm = Style { color: :red, bold: true }

pub fn show(edit app: App) {
  talk = app.talk
  :playing(now) = edit app.mode else return
  ui.with_size((columns, rows) => {
    (choices, locked) = (now.play.choices(), now.play.locked())
    (note, flags) = (route_note(talk.value, now), flag_rows(now.play, columns))
    wanted = Heights {
      note: if note is some(run) { tui.wrap([run], columns).size } else { 0 },
      choices: choice_rows(talk.value, now.play, choices, max(columns - border_size, 0)),
      locked: min(locked.size, max_rows + 1),
      flags: min(flags.size, max_flag_rows),
    }

    heights = wanted.fit(rows - min_said_rows - 2 * border_size)
    transcript(talk.value, now)
    if note is some(run) {
      ui.column(height: :at_most(heights.note), () => ui.styled_text([run]))
    }

    ui.panel(menu_title(now.play), () => {
      choice_list(talk.value, edit now, choices, heights.choices)
      locked_list(talk.value, locked, heights.locked)
    })

    flag_list(flags, edit now.flag_page, heights.flags)
  })

  skip = if now.goal is some(:problem(_)) { "skip to the problem" } else { "skip to the line" }
  if now.play.suggestion() is not none and ui.is_pressed(:char('f'), help: skip) {
    now.play.finish_route()
    now.reset_selection()
  }

  if ui.is_pressed(:backspace, help: "take back") {
    now.play.take_back()
    now.reset_selection()
  }

  if ui.is_pressed(:escape, help: "outline") { app.stop_playing() }
}

// The rows that each part has. What's been said gets the rest.
data Heights { note: Size, choices: Size, locked: Size, flags: Size }

// The parts give way in turn, each as far as it can while still being of use.
fn Heights.fit(self, room: Int) -> Heights {
  var fitted = self, excess = @note + @choices + @locked + @flags - room
  give_way(edit fitted.locked, 1, edit excess)
  give_way(edit fitted.flags, min_flag_rows, edit excess)
  give_way(edit fitted.choices, min_choice_rows, edit excess)
  give_way(edit fitted.note, 1, edit excess)
  fitted
}

fn give_way(edit rows: Size, min_rows: Size, edit excess: Int) {
  given = max(min(rows - min_rows, excess), 0)
  rows -= given
  excess -= given
}

// Whether there's more to play than the lines of one visit.
fn has_time_away(talk: Conversation) -> Bool {
  talk.has_many_visits or talk.lines.last()?.is_event() == true
}

// What the transcript shows of a step.
type Entry = row(Size) | visit(Int)

// Each entry comes with its position in the history.
fn entries(talk: Conversation, play: Playtest) -> List<(Size, Entry)> {
  shows_visits = has_time_away(talk)
  var found = List<(Size, Entry)>(), visits = 0
  for position, state in play.history {
    if state.step is :opening and shows_visits {
      visits += 1
      found.push((position, :visit(visits)))
    } else if state.step.row() is some(row) and talk.lines[row].target() is none {
      found.push((position, :row(row)))
    }
  }

  found
}

fn transcript(talk: Conversation, now: Performance) {
  said = entries(talk, now.play)
  arrival = now.arrival()
  mark_style = if now.goal is some(:problem(_)) { alarm } else { Style { bold: true } }
  ui.panel("Playtest", height: :fill, () => ui.with_size((_, rows) => {
    ui.scroll_list("transcript", said.size, follows_end: true, takes_focus: false, at => {
      (position, entry) = said[at]
      ui.row(gap: 1, () => {
        ui.label(if position == arrival { "▸" } else { " " }, style: mark_style)
        match entry {
          :visit(number) => ui.label("── Visit {number} ──", style: muted)
          :row(row) => {
            line_view.number(talk, talk.lines[row])
            ui.styled_text(line_view.runs(talk, talk.lines[row]), width: :fill)
          }
        }
      })
    })

    // The list of replies has the focus, and would take these keys.
    ui.intercept_keys(event => {
      match event {
        :key(:page_up, _) => ui.scroll_by("transcript", -rows)
        :key(:page_down, _) => ui.scroll_by("transcript", rows)
        else => return false
      }

      true
    })

    // The replies on offer answer the latest line, so that's shown whenever play moves.
    if ui.has_changed("steps", "{now.play.history.size}") { ui.scroll_to("transcript", said.size) }
  }))
}

// How to get to the goal, or the problem that's there.
fn route_note(talk: Conversation, now: Performance) -> Run? {
  goal = try now.goal
  number = "#{talk.lines[goal.row()].id}"
  if now.arrival() is not none {
    :problem(problem) = goal else return none
    headline = findings.headline(problem.kind)
    Run { text: "▸ {headline}. {findings.explanation(talk, problem)}", style: alarm }
  } else if now.play.is_on_route() {
    what = if has_time_away(talk) { "what's" } else { "the replies" }
    why = if goal is :problem(problem) { ": {findings.headline(problem.kind)}" } else { "" }
    Run { text: "Choose {what} marked ★ to get to {number}{why}." }
  } else {
    place = if goal is :problem(_) { "the problem" } else { number }
    Run { text: "You've left the route to {place}. Backspace takes a choice back." }
  }
}

fn menu_title(play: Playtest) -> Text {
  if not play.is_away() { return "You" }
  if play.visits() == 0 { "Before visit 1" } else { "Visit {play.visits()} has ended" }
}

// The rows that the open choices would like. With none, one row says why.
fn choice_rows(talk: Conversation, play: Playtest, choices: [Step], columns: Size) -> Size {
  var rows = 0
  for at, step in choices.first_items(max_rows) {
    rows += tui.wrap(choice_runs(talk, play, at, step), columns).size
  }

  rows.clamp(1, max_rows)
}

fn choice_list(talk: Conversation, edit now: Performance, choices: [Step], rows: Size) {
  match now.play.status() {
    :ended => return ui.label("The conversation ends.")
    :dead_end => return ui.label("Dead end: every reply is locked.", style: alarm)
    :circling => return ui.label("This goes round for ever, with no choice.", style: alarm)
    :choosing => {}
  }

  height: ui.Length = :at_most(rows)
  now.selected = ui.list("choices", choices.size, now.selected, height: height, at => {
    ui.styled_text(choice_runs(talk, now.play, at, choices[at]))
  })

  action = if now.play.is_away() { "do it" } else { "say it" }
  var chosen: Size? = if ui.is_pressed(:enter, help: action) { now.selected } else { none }
  for at, digit in "123456789".char_list().first_items(choices.size) {
    if ui.is_pressed(:char(digit)) { chosen = at }
  }

  // allow(slow-guard): it reads one menu, and only when a choice is made.
  now.play.choose(choices[chosen else return])
  now.reset_selection()
}

fn choice_runs(talk: Conversation, play: Playtest, at: Size, step: Step) -> List<Run> {
  number = Run { text: "{if step == play.suggestion() { "★" } else { " " }} {at + 1} " }
  row = step.row() else return [number, Run { text: "Start visit {play.visits() + 1}" }]
  [number] + line_view.runs(talk, talk.lines[row])
}

// The last row counts those that are left out, if any are.
fn locked_list(talk: Conversation, locked: [Size], rows: Size) {
  shown = if locked.size <= min(rows, max_rows) { locked.size } else { rows - 1 }
  for row in locked[..shown] {
    ui.label("  locked: {line_view.plain(talk, talk.lines[row])}", style: muted)
  }

  if shown < locked.size {
    ui.label(
      "  and {locked.size - shown} more{if shown == 0 { ", all locked" } else { "" }}",
      style: muted,
    )
  }
}

// A flag is only split between rows if it's wider than the window.
fn flag_rows(play: Playtest, columns: Size) -> List<List<Run>> {
  flags = play.flags()
  var rows: List<List<Run>> = [[Run { text: if flags.is_empty() { "" } else { "Flags:" } }]]
  for (name, is_on) in flags {
    flag = if is_on {
      Run { text: name, style: Style { color: :green, bold: true } }
    } else {
      Run { text: "!{name}", style: muted }
    }

    if tui.row_width(rows[rows.size - 1]) + 1 + tui.display_width(flag.text) <= columns {
      rows[rows.size - 1].append([Run { text: " " }, flag])
    } else {
      rows.append(tui.wrap([flag], columns))
    }
  }

  rows
}

// Flags that don't fit are shown a page at a time, above a row that names the key.
fn flag_list(rows: [List<Run>], edit page: Size, height: Size) {
  if rows.size <= height {
    for row in rows { ui.styled_text(row, wraps: false) }
    return
  }

  pages = rows.chunks(height - 1).list()
  shown = page % pages.size
  for at in 0..height - 1 { ui.styled_text(pages[shown].get(at) else [], wraps: false) }
  ui.label("Page {shown + 1} of {pages.size} of the flags. m shows the next.")
  if ui.is_pressed(:char('m')) { page = shown + 1 }
}
