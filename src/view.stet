// What the screen shows, and what each key does.
import extra/term_ui as ui
import extra/tui { Style }
import ./app { App, Destination }
import ./form_view
import ./help_view
import ./outline_view
import ./play_view
import ./problems_view

// This runs again after every key, so the state is only changed inside a handler. `save` leaves a
// notice, and returns false if the user has to read it.
pub fn show(edit app: App, save: fn(edit App) -> Bool) {
  ui.intercept_keys(_ => {
    app.notice.clear()
    app.stop_seeking()
    false
  })

  if app.mode is not :playing(_) {
    outline_view.show(edit app)
    problems_view.show(edit app)
    status_line(app)
  }

  match app.mode {
    :browsing | :seeking => browsing_keys(edit app, save)
    :carrying(row) => carrying_keys(edit app, row)
    :aiming(destination) => aiming_keys(edit app, destination)
    :typing(_) => form_view.show(edit app)
    :playing(_) => play_view.show(edit app)
    :leaving => leaving_dialog(edit app, save)
    :helping => help_view.show(edit app)
  }

  ui.key_help()
}

fn status_line(app: App) {
  if not app.notice.is_empty() { return ui.text(app.notice, style: Style { color: :yellow }) }

  ui.label(match app.mode {
    :carrying(row) => "Moving #{app.talk.lines[row].id}. Select a line to put it by."
    :aiming(_) => "Select the speech that the jump should go to."
    :seeking => "Looking for a route to #{app.talk.lines[app.cursor].id}… Any key gives up."
    :browsing if app.problem_count() > 0 =>
      "Enter plays the route to the problem. n goes to the next."
    else => ""
  })
}

fn browsing_keys(edit app: App, save: fn(edit App) -> Bool) {
  if ui.is_pressed(:char('s'), help: "speech") { app.start_line(:inside, kind: :speech) }
  if ui.is_pressed(:char('r'), help: "reply") { app.start_line(:inside, kind: :reply) }
  if ui.is_pressed(:char('S')) { app.start_line(:after, kind: :speech) }
  if ui.is_pressed(:char('R')) { app.start_line(:after, kind: :reply) }
  if ui.is_pressed(:char('E')) { app.start_event() }
  if app.selected() is not none { line_keys(edit app) }
  if ui.is_pressed(:char('v')) { app.switch_visits() }
  if ui.is_pressed(:char('p'), help: "play") { app.start_playing() }
  if app.problem_count() > 0 {
    if ui.is_pressed(:char('n')) { app.next_problem() }
    if ui.is_pressed(:enter) { app.play_problem() }
  }

  if ui.is_pressed(:char('u')) { app.undo() }
  if ui.is_pressed(:char('U')) { app.redo() }
  if ui.is_pressed(:char('w'), help: "save") or ui.is_pressed(:char('s'), mods: :ctrl) {
    _ = save(edit app)
  }

  if ui.is_pressed(:char('?'), help: "help") { app.mode = :helping }
  if ui.is_pressed(:char('q'), help: "quit") {
    if app.has_unsaved_changes() { app.mode = :leaving } else { ui.quit() }
  }
}

fn leaving_dialog(edit app: App, save: fn(edit App) -> Bool) {
  ui.dialog("leave", "Save before quitting?", width: :fixed(60), () => {
    if ui.is_pressed(:char('y'), help: "save and quit") {
      if save(edit app) { ui.quit() } else { app.mode = :browsing }
    }

    if ui.is_pressed(:char('n'), help: "discard the changes") { ui.quit() }
    if ui.is_pressed(:escape, help: "stay") { app.mode = :browsing }
    ui.key_help()
  })
}

// The keys that act on the selected line.
fn line_keys(edit app: App) {
  if ui.is_pressed(:char('j'), help: "jump") { app.start_jump() }
  if ui.is_pressed(:char('P')) { app.play_selected() }
  if ui.is_pressed(:char('g')) { app.follow_jump() }
  if ui.is_pressed(:char('d')) or ui.is_pressed(:delete) { app.delete() }
  if ui.is_pressed(:char('e'), help: "edit") { app.start_editing() }
  if ui.is_pressed(:char('m'), help: "move") { app.pick_up() }
  if ui.is_pressed(:char('K')) { app.nudge(:up) }
  if ui.is_pressed(:char('J')) { app.nudge(:down) }
  if ui.is_pressed(:char('<')) { app.nudge(:left) }
  if ui.is_pressed(:char('>')) { app.nudge(:right) }
}

fn carrying_keys(edit app: App, row: Size) {
  ui.autofocus("outline")
  if ui.is_pressed(:char('i'), help: "put inside") { app.put(row, :inside) }
  if ui.is_pressed(:char('b'), help: "before") { app.put(row, :before) }
  if ui.is_pressed(:char('a'), help: "after") { app.put(row, :after) }
  if ui.is_pressed(:escape, help: "cancel") { app.mode = :browsing }
}

fn aiming_keys(edit app: App, destination: Destination) {
  ui.autofocus("outline")
  if ui.is_pressed(:enter, help: "jump here") { app.aim(destination) }
  if ui.is_pressed(:escape, help: "cancel") { app.mode = :browsing }
}
