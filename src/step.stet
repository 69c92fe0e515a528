// The steps that play is made of.

pub type Step =
  // The player is away from the conversation, as they are at the start.
  | away
  // The event at this row happens.
  | event(Size)
  // A visit begins, and no line has been said in it yet.
  | opening
  // The line at this row is said, or followed if it's a jump.
  | line(Size)

// The steps that a player takes from the start.
pub type Route = List<Step>

pub fn Step.row(self) -> Size? {
  if self is :line(row) | :event(row) { row } else { none }
}

pub fn Step.is_in_visit(self) -> Bool { self is :opening | :line(_) }
