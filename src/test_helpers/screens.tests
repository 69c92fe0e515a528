// Reads the parts of a screen from its text.

// The words on a screen, without its borders, so that a sentence can run over rows.
pub fn prose(screen: Str) -> Text { screen.replace("│", " ").words().list().join(" ") }

// Joins rows so that even a word can run over them.
pub fn without_spaces(rows: [Str]) -> Text { rows.join("").replace(" ", "") }

// The rows as far as the last border.
pub fn panels(screen: Str) -> List<Str> {
  rows = screen.lines()
  border = rows.find_last_where(row => row.starts_with("╰")) else panic("there's no panel")
  rows[..border + 1]
}

// The rows between the panels and the keys, which have the message or a playtest's flags.
pub fn footer(screen: Str) -> List<Str> {
  rows = screen.split('\n').list()  // The keys' row is empty while the form is open.
  rows[panels(screen).size..rows.size - 1]
}

// The message below the outline and the problems.
pub fn message(screen: Str) -> Text { prose(footer(screen).join(" ")) }

// The rows inside a playtest's first panel, which has what's been said.
pub fn transcript(screen: Str) -> List<Str> { screen.cut_text("╰").0.lines()[1..] }

// The start of each entry in the transcript, such as "#8", "▸#9" or "Visit2".
pub fn entries(screen: Str) -> List<Text> {
  transcript(screen).filter_map(row => match prose(row).words().list() {
    ["▸", number, ..] => "▸{number}"
    ["──", "Visit", number, ..] => "Visit{number}"
    [number, ..] if number.starts_with("#") => "{number}"
    else => none
  })
}
