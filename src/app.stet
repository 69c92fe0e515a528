// The state of the editor, and its selection. The parts have the rest of what the user can do. It
// draws nothing and reads no keys, which is left to the views.
part app/edits, app/writing, app/problems, app/playing

import ./conversation { Conversation, Place, Refusal, Side }
import ./directions { Directions }
import ./folds { Folds }
import ./form { Form, Kind }
import ./line { Content, Jump, Line }
import ./play_session { Goal, PlaySession }
import ./playtest { Playtest }
import ./problem_list { Analysis, ProblemList }
import ./problems { Report }
import ./versions { Version, Versions }

pub type Mode =
  | browsing
  // The user is choosing where to put the branch at this row.
  | carrying(Size)
  // The user is choosing the speech that a jump will go to.
  | aiming(Destination)
  | typing(Draft)
  // The user is waiting for a route to the selected line, which is looked for in the background.
  | seeking
  | playing(PlaySession)
  // The user has asked to quit with changes that aren't saved.
  | leaving
  | helping

pub const default_max_states = 1_000_000

pub type App {
  pub readonly talk: Frozen<Conversation>,
  // What was last loaded or saved.
  pub saved: Frozen<Conversation>,
  // How many combinations of line and flags a search may try.
  pub readonly max_states: Size,
  // The selected row, or 0 if there are no lines.
  pub readonly cursor: Size = 0,
  pub mode: Mode = :browsing,
  // A message for the user, which lasts until their next key.
  pub notice: Text = "",
  // This is always about `talk` as it is now.
  pub readonly analysis: Analysis = :exploring(none),
  pub readonly folds: Folds = Folds.new(),
  versions: Versions = Versions.new(),
}
  // A report never outlives the version that it's about.
  claim every method { identical(@talk, old @talk) or @analysis is :exploring(_) }
  // Numbers only go up. Every line so far is below `next_id`, which is what a new one gets.
  claim every method { @talk.next_id >= old @talk.next_id }

pub fn App.new(take talk: Conversation, max_states: Size = default_max_states) -> App {
  loaded = Frozen.of(talk)
  App { talk: loaded, saved: loaded, max_states }
}

// A number that was used up since the last save is in no script, so it's no reason to save.
pub fn App.has_unsaved_changes(self) -> Bool {
  @talk.lines != @saved.lines or @talk.has_many_visits != @saved.has_many_visits
}

pub fn App.selected(self) -> read Line? { @talk.lines.get(@cursor) }

// Selects a row, and unfolds whatever hides it.
pub fn App.select(edit self, row: Size) {
  @stop_seeking()
  @cursor = row
  @folds.uncover(@talk.value, row)
}

// Folds the selected branch. If there's nothing to fold, it selects the parent.
pub fn App.fold(edit self) {
  if @folds.fold(@talk.value, @cursor) { return }
  @select(@talk.parent(@cursor) else return)
}

pub fn App.unfold(edit self) { @folds.unfold(@talk.value, @cursor) }

// Selects the speech that the selected jump goes to.
pub fn App.follow_jump(edit self) {
  target = @talk.lines[@cursor].target() else return @notice.add("That line isn't a jump.")
  @select(@talk.row_of(target) else panic("a jump's target is always there"))
}
