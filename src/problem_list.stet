// The problems as the user has them: which are new since the list before, and which is selected.
import ./conversation { Conversation }
import ./line { Id, Name }
import ./problems { Problem, Report, Where }

// How far the search for problems has got. Until there's a new list, it keeps what the last one
// had.
pub type Analysis = exploring(Known) | done(ProblemList) | failed(Known)

// The problems that the latest list had, or none if there hasn't been a list.
pub type Known = Frozen<Set<Identity>>?

pub fn Analysis.known(self) -> Known {
  match self {
    :exploring(known) | :failed(known) => known
    :done(list) => list.identities
  }
}

// The large fields are frozen, since the app is copied at each key.
pub type ProblemList {
  pub readonly report: Frozen<Report>,
  // An item for each of the report's problems.
  pub readonly is_new: Frozen<List<Bool>>,
  identities: Frozen<Set<Identity>>,
  // The position of the selected problem, or 0 if there are none.
  pub selected: Size,
}

// Starts at the first new problem. In the first list of all, none is new.
pub fn ProblemList.new(talk: Conversation, report: Frozen<Report>, before: Known) -> ProblemList {
  identities = report.problems.map(problem => identity(talk, problem))
  is_new = identities.map(each => before is some(known) and not known.value.has(each))
  ProblemList {
    report,
    selected: is_new.find(true) else 0,
    is_new: Frozen.of(is_new),
    identities: Frozen.of(Set.of(identities)),
  }
}

pub fn ProblemList.selected_problem(self) -> read Problem { @report.problems[@selected] }

// What makes a problem the same one after an edit. Its row, its route and why a line is unreachable
// may all have changed.
pub type Identity =
  | endless_loop(Id)
  | dead_end(Id, Where)
  | early_mention(Id, topic: Name)
  | unreachable(Id)

fn identity(talk: Conversation, problem: Problem) -> Identity {
  id = talk.lines[problem.row].id
  match problem.kind {
    :endless_loop => :endless_loop(id)
    :dead_end(place) => :dead_end(id, place)
    :early_mention(topic) => :early_mention(id, topic)
    :unreachable(_) => :unreachable(id)
  }
}
