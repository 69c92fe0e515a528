// The dialog in which a speech or a reply is typed.
import extra/term_ui as ui
import extra/tui { Style }
import ./app { App, Draft }

pub fn show(edit app: App) {
  var is_accepted = false, is_canceled = false
  :typing(draft) = edit app.mode else return
  ui.dialog("form", title(draft), width: :percent(90), () => {
    is_accepted = fields(edit draft)
    is_canceled = ui.is_pressed(:escape)
    ui.separator()
    if not draft.mistake.is_empty() { ui.text(draft.mistake, style: Style { color: :red }) }
    ui.text("Tab next field · Enter accept · Esc cancel", style: Style { dim: true })
  })

  if is_accepted { app.accept_draft() }
  if is_canceled { app.mode = :browsing }
}

fn title(draft: Draft) -> Text {
  action = if draft.destination is :new(_) { "New" } else { "Edit" }
  "{action} {if draft.form.is_reply { "reply" } else { "speech" }}"
}

// Returns true if Enter was pressed in any of them.
fn fields(edit draft: Draft) -> Bool {
  edit form = draft.form
  var entered = List<Bool>()
  if not form.is_reply {
    entered.push(field("Speaker", edit form.speaker, "who says it"))
  }

  if draft.starts_at_text { ui.autofocus("Text") }
  entered.push(field("Text", edit form.text, "what they say"))
  if form.is_reply {
    entered.push(field("Requires", edit form.requires, "flags that offer it, as in: paid, !drunk"))
    entered.push(field("Sets", edit form.sets, "flags that it changes, as in: paid, !drunk"))
  }

  entered.push(field("Reveals", edit form.reveals, "topics that the player hears of here"))
  entered.push(field("Mentions", edit form.mentions, "topics that they should know already"))
  entered.has(true)
}

fn field(name: Str, edit value: Text, hint: Str) -> Bool {
  var is_entered = false
  ui.row(() => {
    ui.label(name, style: Style { bold: ui.has_focus(name) }, width: :fixed(10))
    is_entered = ui.text_input(name, edit value, placeholder: hint, max_rows: 5)
  })

  is_entered
}
