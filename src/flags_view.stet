// The flags at the bottom of the playtest. A row here is one of the screen's.
import bytes { encode_to, try_decode }
import extra/term_ui as ui
import extra/tui { Run, Style }
import ./line_view { muted }

pub type Row = List<Run>

// A flag is only split between rows if it's wider than the window.
pub fn wrap(flags: [(Text, Bool)], columns: Size) -> List<Row> {
  if flags.is_empty() { return [] }

  var rows: List<Row> = [[Run { text: "Flags:" }]]
  for (name, is_on) in flags {
    flag = if is_on {
      Run { text: name, style: Style { color: :green, bold: true } }
    } else {
      Run { text: "!{name}", style: muted }
    }

    if tui.row_width(rows[rows.size - 1]) + 1 + tui.display_width(flag.text) <= columns {
      rows[rows.size - 1].append([Run { text: " " }, flag])
    } else {
      rows.append(tui.wrap([flag], columns))
    }
  }

  rows
}

// Flags that don't fit are shown a page at a time, above a row that names the key. The page is
// forgotten when the playtest closes, but not while a larger window shows them all.
pub fn show(rows: [Row], height: Size) {
  ui.with_state("flags", "page", 0, try_decode<Int>, encode_to<Int>, (edit page) => {
    if rows.size <= height { return fill(rows, height) }

    pages = rows.chunks(height - 1).list()
    shown = page % pages.size
    fill(pages[shown], height - 1)
    ui.label("Page {shown + 1} of {pages.size} of the flags. m shows the next.")
    if ui.is_pressed(:char('m')) { page = shown + 1 }
  })
}

// Draws the rows, and blank ones after them as far as this height.
fn fill(rows: [Row], height: Size) {
  for at in 0..height { ui.styled_text(rows.get(at) else [], wraps: false) }
}
