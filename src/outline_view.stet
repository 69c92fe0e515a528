// The panel that shows the outline.
import extra/term_ui as ui
import extra/tui { Run, Style }
import ./app { App }
import ./line_view { muted }

// How many levels of nesting there's room to indent. Deeper than that, the outline slides sideways
// by half of them at a time.
const max_levels = 12

pub fn show(edit app: App) {
  unsaved = if app.has_unsaved_changes() { " (not saved)" } else { "" }
  visits = if app.talk.has_many_visits { " · many visits" } else { "" }
  ui.panel("Outline{unsaved}{visits}", height: :fill, () => {
    line = app.selected() else return ui.text("Press s to write the first speech, or ? for help.")
    step = max_levels / 2
    first_level = max(line.depth / step - 1, 0) * step
    rows = app.folds.visible_rows(app.talk.value)
    position = rows.find(app.cursor) else panic("selecting a line unfolds what it's in")
    chosen = ui.list("outline", rows.size, position, at => outline_row(app, rows[at], first_level))
    if chosen != position { app.select(rows[chosen]) }
    if ui.is_pressed(:left) { app.fold() }
    if ui.is_pressed(:right) { app.unfold() }
  })
}

fn outline_row(app: App, row: Size, first_level: Int) {
  line = app.talk.lines[row]
  var runs = line_view.runs(app.talk.value, line)
  if app.folds.is_folded(app.talk.value, row) {
    runs.push(Run { text: " ⋯ {app.talk.branch_end(row) - row - 1} more", style: muted })
  }

  if app.report() is some(report) and report.is_unreachable[row] {
    for edit run in runs { run.style = Style { dim: true, italic: true } }
  }

  ui.row(() => {
    ui.label(mark(app, row), style: Style { color: :red, bold: true }, width: :fixed(2))
    line_view.number(app.talk.value, line)
    ui.label(indent(line.depth - first_level), style: muted)
    ui.styled_text(runs, width: :fill)
  })
}

fn indent(levels: Int) -> Text {
  if levels < 0 { return "«" }
  if levels > max_levels { "{" ·".repeat(max_levels)}»" } else { "{" ·".repeat(levels)} " }
}

// A folded line answers for the problems that it hides.
fn mark(app: App, row: Size) -> Str {
  if app.mode is :carrying(top) and top <= row < app.talk.branch_end(top) { return "↕" }

  report = app.report() else return ""
  if report.is_unreachable[row] { return "×" }

  end = if app.folds.is_folded(app.talk.value, row) { app.talk.branch_end(row) } else { row + 1 }
  if report.problems.any(problem => row <= problem.row < end) { "!" } else { "" }
}
