// The dialog in which a speech, a reply or an event is typed.
import extra/term_ui as ui
import extra/tui { Style }
import ./app { App, Draft }

pub fn show(edit app: App) {
  var is_accepted = false, is_canceled = false
  :typing(draft) = edit app.mode else return
  ui.dialog("form", title(draft), width: :percent(90), () => {
    is_accepted = fields(edit draft)
    is_canceled = ui.is_pressed(:escape)
    ui.separator()
    if not draft.mistake.is_empty() { ui.text(draft.mistake, style: Style { color: :red }) }
    ui.text("Tab next field · Enter accept · Esc cancel", style: Style { dim: true })
  })

  if is_accepted { app.accept_draft() }
  if is_canceled { app.mode = :browsing }
}

fn title(draft: Draft) -> Text {
  action = if draft.destination is :new(_) { "New" } else { "Edit" }
  "{action} {draft.form.kind.name}"
}

// Returns true if Enter was pressed in any of them.
fn fields(edit draft: Draft) -> Bool {
  edit form = draft.form
  var entered = List<Bool>()
  if form.kind is :speech {
    entered.push(field("Speaker", edit form.speaker, "who says it"))
  }

  if draft.starts_at_text { ui.autofocus("Text") }
  is_event = form.kind is :event
  entered.push(
    field("Text", edit form.text, if is_event { "what happens" } else { "what they say" })
  )
  if form.kind is not :speech {
    entered.push(field("Requires", edit form.requires, "flags that offer it, as in: paid, !drunk"))
    entered.push(field("Sets", edit form.sets, "flags that it changes, as in: paid, !drunk"))
  }

  entered.push(field("Reveals", edit form.reveals, "topics that the player hears of here"))
  if not is_event {
    entered.push(field("Mentions", edit form.mentions, "topics that they should know already"))
  }

  entered.has(true)
}

fn field(name: Str, edit value: Text, hint: Str) -> Bool {
  var is_entered = false
  ui.row(() => {
    ui.label(name, style: Style { bold: ui.has_focus(name) }, width: :fixed(10))
    is_entered = ui.text_input(name, edit value, placeholder: hint, max_rows: 5)
  })

  is_entered
}
