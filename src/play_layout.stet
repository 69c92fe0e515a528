// Shares out the window's height among the parts of the playtest. A height is in rows of the
// screen.

pub const border_size = 2
pub const max_choices_height = 7
const max_locked_shown = 7
const max_flags_height = 4
const count_height = 1  // The row that counts the locked choices that are left out.

const min_transcript_height = 3
const min_choices_height = 3
const min_flags_height = 2  // One row is for flags, and one names the key for the rest.

// What there is to show. Each locked choice takes one row.
pub data Contents {
  note_height: Size,
  choices_height: Size,
  locked_count: Size,
  flags_height: Size,
}

// What each part is given. The transcript gets the rest. If some locked choices aren't shown,
// there's one more row, to count them.
pub data Layout { note_height: Size, choices_height: Size, locked_shown: Size, flags_height: Size }

pub fn fit(contents: Contents, window_height: Size) -> Layout {
  var note = contents.note_height
  var locked = locked_height(contents.locked_count)

  // With no open choice, a row says why. With no flags, a blank one parts the menu from the keys.
  var choices: Size = contents.choices_height.clamp(1, max_choices_height)
  var flags: Size = contents.flags_height.clamp(1, max_flags_height)

  // The transcript and the menu each have a border.
  room = window_height - min_transcript_height - 2 * border_size

  // The parts give way in turn, each as far as it can while still being of use.
  var excess = note + choices + locked + flags - room
  give_way(edit locked, 1, edit excess)
  give_way(edit flags, min_flags_height, edit excess)
  give_way(edit choices, min_choices_height, edit excess)
  give_way(edit note, 1, edit excess)

  Layout {
    note_height: note,
    choices_height: choices,
    locked_shown: locked_shown(contents.locked_count, locked),
    flags_height: flags,
  }
}

fn give_way(edit height: Size, min_height: Size, edit excess: Int) {
  given = max(min(height - min_height, excess), 0)
  height -= given
  excess -= given
}

fn locked_height(count: Size) -> Size {
  if count <= max_locked_shown { count } else { max_locked_shown + count_height }
}

fn locked_shown(count: Size, height: Size) -> Size {
  if count <= min(height, max_locked_shown) { count } else { height - count_height }
}
