// Taking in a report, and going through its problems.
part of app

// Takes the report on the current conversation, or none if there won't be one.
pub fn App.receive_report(edit self, outcome: Frozen<Report>?) {
  known = @analysis.known()
  @analysis = match outcome {
    some(report) => :done(ProblemList.new(@talk.value, report, known))
    none => :failed(known)
  }
}

pub fn App.report(self) -> read Report? {
  if @analysis is :done(list) { list.report.value } else { none }
}

pub fn App.problem_count(self) -> Size { @report()?.problems.size else 0 }

// Selects a problem, and its line in the outline.
pub fn App.select_problem(edit self, at: Size) {
  require at < @problem_count()

  :done(list) = edit @analysis else return
  list.selected = at
  @select(list.selected_problem().row)
}

// Goes to the selected problem's line, or to the next problem if that line is selected already.
pub fn App.next_problem(edit self) {
  :done(list) = @analysis else return
  is_there = list.selected_problem().row == @cursor
  @select_problem(if is_there { (list.selected + 1) % @problem_count() } else { list.selected })
}
