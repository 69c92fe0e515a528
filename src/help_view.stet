// The dialog that lists the keys and the rules of play.
import extra/term_ui as ui
import extra/tui { Style }
import ./app { App }

const keys: List<(Text, Text)> = [
  ("↑ ↓ ← →", "select a line, fold it, unfold it"),
  ("s r j", "add a speech, a reply or a jump inside the line"),
  ("S R", "add a speech or a reply after it"),
  ("E v", "add an event, switch between one visit and many"),
  ("e d g", "edit or aim the jump, delete the branch, go to the jump's target"),
  ("m", "pick the branch up, to put it anywhere"),
  ("K J < >", "move the branch up, down, out or in"),
  ("u U", "undo, redo"),
  ("n Tab", "go to the next problem, or to the list of them"),
  ("Enter p P", "play to the problem, from the start, or from the selected line"),
  ("PgUp PgDn", "while playing, scroll through what's been said"),
  ("w q", "save the conversation and its scripts, quit"),
]

const rules = "After a line, those inside it are read from the top, as far as the first speech or "
  + "jump. The player picks a reply whose flags are met. If none is, that speech or jump is next. "
  + "A line with nothing inside it is an ending."

const visit_rules = "Flags start as no. Before a visit, never during one, events whose flags are "
  + "met may happen, in any order and any number of times. None has to. With many visits, the player "
  + "may come back after any ending, and keeps their flags and topics. Dead ends and loops are judged "
  + "within a visit."

pub fn show(edit app: App) {
  ui.dialog("help", "Help", width: :fixed(80), () => {
    for (key, action) in keys {
      ui.row(() => {
        ui.label(key, style: Style { bold: true }, width: :fixed(10))
        ui.label(action)
      })
    }

    ui.separator()
    ui.text(rules)
    ui.text(visit_rules)
    ui.text("In the margin, ! marks a problem and × what can't be reached.")
    if ui.is_pressed(:escape, help: "close") or ui.is_pressed(:char('?')) { app.mode = :browsing }
    ui.key_help()
  })
}
