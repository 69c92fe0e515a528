// Moving, deleting, undoing and redoing, and the one path that every edit takes.
part of app

// Every edit goes through here. `change` returns the row to select, and `done` is the notice to
// show if it isn't refused.
fn App.apply(edit self, done: Str = "", change: fn(edit Conversation) -> Size fails Refusal) {
  var draft = copy @talk.value
  row = change(edit draft) catch refusal {
    @notice = explain(refusal)
    return
  }

  @mode = :browsing
  @notice = done
  if draft == @talk.value { return }

  @versions.record(@version())
  @switch_to(Version { talk: Frozen.of(draft), cursor: row })
}

fn explain(refusal: Refusal) -> Text {
  match refusal {
    :inside_itself => "Choose a line outside the branch that you're moving."
    :inside_jump => "Nothing can be nested in a jump."
    :inside_event => "Nothing can be nested in an event. S or R adds a line above the events."
    :below_event => "Lines stay above the events."
    :event_is_fixed => "An event can't be moved. Events stay below the lines, in order of number."
    :not_a_speech => "A jump has to go to a speech."
    :jumped_to(jump) => "The jump #{jump} goes there. Change it or delete it first."
    :out_of_ids => "The file's next_id is too large to number another line."
  }
}

fn App.version(self) -> Version { Version { talk: @talk, cursor: @cursor } }

// An older version brings its lines and visits back, but frees none of the numbers that were used
// since.
fn App.switch_to(edit self, version: Version) {
  claim identical(@talk.lines, version.talk.lines)
  claim @talk.has_many_visits == version.talk.has_many_visits

  next_id = @talk.next_id
  @talk = version.talk
  if @talk.next_id < next_id { @talk.edit_value(talk => talk.skip_ids_below(next_id)) }
  @analysis = :exploring(@analysis.known())
  @select(version.cursor)
}

pub fn App.undo(edit self) {
  @switch_to(@versions.undo(@version()) else return @notice.add("There's nothing to undo."))
}

pub fn App.redo(edit self) {
  @switch_to(@versions.redo(@version()) else return @notice.add("There's nothing to redo."))
}

pub type Nudge = up | down | left | right

// Moves the selected branch past a sibling, out of its parent, or into the sibling above it.
pub fn App.nudge(edit self, nudge: Nudge) {
  row = @cursor
  if @talk.lines[row].is_event() { return @notice.add(explain(:event_is_fixed)) }

  (side, anchor): (Side, Size?) = match nudge {
    :up => (:before, @talk.previous_sibling(row))
    :down => (:after, @talk.next_sibling(row))
    :left => (:after, @talk.parent(row))
    :right => (:inside, @talk.previous_sibling(row))
  }

  place = Place { side, row: anchor else return @notice.add("It can't go any further that way.") }
  @apply((edit talk) => talk.move(row, place))
}

pub fn App.pick_up(edit self) {
  if @talk.lines[@cursor].is_event() { return @notice.add(explain(:event_is_fixed)) }
  @mode = :carrying(@cursor)
}

// Moves the branch at `row` to this side of the selected line.
pub fn App.put(edit self, row: Size, side: Side) {
  place = Place { side, row: @cursor }
  @apply((edit talk) => talk.move(row, place))
}

pub fn App.delete(edit self) {
  row = @cursor
  count = @talk.branch_end(row) - row
  above = @talk.previous_sibling(row) else @talk.parent(row) else 0
  what: Text = if @talk.lines[row].is_event() {
    "the event"
  } else {
    count.with_noun("line", "lines")
  }

  @apply(done: "Deleted {what}. Press u to undo.", (edit talk) => {
    talk.remove(row)
    above
  })
}

pub fn App.switch_visits(edit self) {
  row = @cursor
  @apply((edit talk) => {
    talk.switch_visits()
    row
  })
}
