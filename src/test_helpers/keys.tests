// What a terminal sends for each key. Enter and Tab are written as \r and \t.

pub const up = "\x1b[A"
pub const down = "\x1b[B"
pub const right = "\x1b[C"
pub const left = "\x1b[D"
pub const home = "\x1b[H"
pub const end = "\x1b[F"
pub const page_up = "\x1b[5~"
pub const page_down = "\x1b[6~"
pub const shift_tab = "\x1b[Z"
pub const escape = "\x1b"
pub const backspace = "\x7f"
pub const delete = "\x1b[3~"
pub const ctrl_a = "\x01"
pub const ctrl_c = "\x03"
pub const ctrl_s = "\x13"
pub const ctrl_u = "\x15"
pub const ctrl_z = "\x1a"

// Alt is sent as an Esc just before the other key.
pub const alt = escape

// Goes to the form's next field, and empties it.
pub const next_field = "\t{ctrl_u}"

// Selects a line, in an outline that's in order of number and has nothing folded.
pub fn select(id: Int) -> Text { "{home}{down.repeat(id - 1)}" }

// Adds a speech inside the selected line with "s", or after it with "S".
pub fn speech_by(speaker: Str, key: Str = "s") -> Text {
  "{key}{shift_tab}{ctrl_u}{speaker}\tHello.\r"
}

// With v, these make the example quest from the example tavern.
pub const add_hand_in = "{down}rI found Morwen.\tfound\t\t\tMorwen\rsBless you.\r"
pub const add_event = "EFinds Morwen\thired\tfound\r"

// In the sample, moves "Where did Tam go?" up among the first replies.
pub const mention_too_soon = "{down.repeat(6)}<<"
