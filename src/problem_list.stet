// Tells which problems are new since the report before.
import ./conversation { Conversation }
import ./line { Id, Name }
import ./problems { Problem, Where }

// What makes a problem the same one after an edit. Its row, its route and why a line is unreachable
// may all have changed.
pub type Identity =
  | endless_loop(Id)
  | dead_end(Id, Where)
  | early_mention(Id, topic: Name)
  | unreachable(Id)

pub fn identity(talk: Conversation, problem: Problem) -> Identity {
  id = talk.lines[problem.row].id
  match problem.kind {
    :endless_loop => :endless_loop(id)
    :dead_end(place) => :dead_end(id, place)
    :early_mention(topic) => :early_mention(id, topic)
    :unreachable(_) => :unreachable(id)
  }
}
