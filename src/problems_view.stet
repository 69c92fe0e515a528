// The panel that lists the problems.
import extra/term_ui as ui
import extra/tui { Run, Style }
import ./app { App }
import ./findings
import ./line_view { muted }
import ./problem_list { ProblemList }
import ./wording

// The panel keeps its height, so that the outline doesn't shift at each edit.
const panel_height = 9
const max_list_height = 4

pub fn show(edit app: App) {
  ui.panel(title(app), height: :fixed(panel_height), () => match copy app.analysis {
    :exploring(_) => ui.spinner(title: "Exploring…")
    :failed(_) => ui.text("The exploration crashed, which is a bug. You can still edit and save.")
    :done(list) => show_report(edit app, list)
  })
}

fn title(app: App) -> Text {
  :done(list) = app.analysis else return "Problems"
  new_count = list.is_new.value.count(is_new => is_new)
  "Problems: {list.report.problems.size}{if new_count > 0 { ", {new_count} new" } else { "" }}"
}

fn show_report(edit app: App, list: ProblemList) {
  report = list.report
  count = report.state_count
  explored =
    "{count.with_commas()} combination{if count == 1 { "" } else { "s" }} of line and flags"
  if not report.is_complete {
    warning =
      "Stopped after {explored}, so no line is called unreachable and other problems may be "
        + "missing. A higher --limit goes further."
    ui.text(warning, style: Style { color: :yellow })
  } else if report.problems.is_empty() {
    ui.text("None found in {explored}.", style: Style { color: :green })
  }

  if not report.problems.is_empty() { show_problems(edit app, list) }
}

fn show_problems(edit app: App, list: ProblemList) {
  (talk, report) = (app.talk, list.report)

  // The warning about the limit takes two of the list's rows.
  height: ui.Length =
    :at_most(if report.is_complete { max_list_height } else { max_list_height - 2 })
  selected = ui.list("problems", report.problems.size, list.selected, height: height, at => {
    line = talk.lines[report.problems[at].row]
    runs: List<Run> = [
      Run { text: if at == list.selected { "▸ " } else { "  " } },
      Run { text: if list.is_new.value[at] { "new " } else { "" }, style: Style { bold: true } },
      Run { text: findings.headline(report.problems[at].kind), style: Style { color: :red } },
      Run { text: " #{line.id} {wording.quote(talk.value, line)}" },
    ]
    ui.styled_text(runs, wraps: false)
  })

  if selected != list.selected { app.select_problem(selected) }

  problem = report.problems[selected]
  ui.text(findings.explanation(talk.value, problem), style: muted)
  ui.text(findings.choices(talk.value, problem))
}
