// The state of the editor, and what the user can do to it. It knows nothing about the screen.
import ./conversation { Conversation, Place, Refusal, Side }
import ./line { Line }

// A version of the conversation, and the row that was selected in it.
type Version { talk: Frozen<Conversation>, cursor: Size }

pub type Mode =
  | browsing
  // The user is choosing where to put the branch at this row.
  | carrying(Size)

pub type Nudge = up | down | left | right

pub type App {
  pub readonly talk: Frozen<Conversation>,
  // The selected row, or 0 if there are no lines.
  pub readonly cursor: Size = 0,
  pub mode: Mode = :browsing,
  // A message for the user, which lasts until their next key.
  pub notice: Text = "",
  earlier: List<Version> = [],
  undone: List<Version> = [],
}

pub fn App.new(take talk: Conversation) -> App { App { talk: Frozen.of(talk) } }

pub fn App.selected(self) -> read Line? { @talk.lines.get(@cursor) }

pub fn App.select(edit self, row: Size) { @cursor = row }

// Every edit goes through here. `change` returns the row to select.
fn App.apply(edit self, change: fn(edit Conversation) -> Size fails Refusal) {
  var draft = copy @talk.value
  row = change(edit draft) catch refusal {
    @notice = explain(refusal)
    return
  }

  @mode = :browsing
  if draft == @talk.value { return }

  @earlier.push(@version())
  @undone.clear()
  @show(Version { talk: Frozen.of(draft), cursor: row })
}

fn explain(refusal: Refusal) -> Text {
  match refusal {
    :inside_itself => "Choose a line outside the branch that you're moving."
    :inside_jump => "Nothing can be nested in a jump."
  }
}

fn App.version(self) -> Version { Version { talk: @talk, cursor: @cursor } }

fn App.show(edit self, version: Version) {
  @talk = version.talk
  @select(version.cursor)
}

pub fn App.undo(edit self) {
  version = @earlier.pop() else return @notice.add("There's nothing to undo.")
  @undone.push(@version())
  @show(version)
}

pub fn App.redo(edit self) {
  version = @undone.pop() else return @notice.add("There's nothing to redo.")
  @earlier.push(@version())
  @show(version)
}

// Moves the selected branch past a sibling, out of its parent, or into the sibling above it.
pub fn App.nudge(edit self, nudge: Nudge) {
  row = @cursor
  (side, anchor): (Side, Size?) = match nudge {
    :up => (:before, @talk.previous_sibling(row))
    :down => (:after, @talk.next_sibling(row))
    :left => (:after, @talk.parent(row))
    :right => (:inside, @talk.previous_sibling(row))
  }

  place = Place { side, row: anchor else return @notice.add("It can't go any further that way.") }
  @apply((edit talk) => talk.move(row, place))
}

// Moves the branch at `row` to this side of the selected line.
pub fn App.put(edit self, row: Size, side: Side) {
  place = Place { side, row: @cursor }
  @apply((edit talk) => talk.move(row, place))
}
