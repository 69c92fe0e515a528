// A playtest as the user has it open, with the goal that it's meant to show.
import ./playtest { Playtest }
import ./problems { Problem }

// What a playtest's route leads to: a problem, or the line or event at a row.
pub type Goal = problem(Problem) | line(Size)

pub fn Goal.row(self) -> Size {
  match self {
    :problem(problem) => problem.row
    :line(row) => row
  }
}

// `selected` is a position among the open choices.
pub data PlaySession { play: Playtest, goal: Goal?, selected: Size = 0 }

// Where play got to the goal in the history. A problem depends on its route, but any way to a line
// will do.
pub fn PlaySession.arrival(self) -> Size? {
  match try @goal {
    :problem(_) => @play.arrival()
    :line(row) => @play.history.find_where(state => state.step.row() == row)
  }
}

// Selects the choice that the route takes, or else the first.
pub fn PlaySession.reset_selection(edit self) {
  @selected = if @play.suggestion() is some(step) { @play.choices().find(step) else 0 } else { 0 }
}
