// The state of the editor, and what the user can do to it. It knows nothing about the screen.
import ./conversation { Conversation }

pub type App {
  pub readonly talk: Frozen<Conversation>,
  // The selected row, or 0 if there are no lines.
  pub readonly cursor: Size = 0,
}

pub fn App.new(take talk: Conversation) -> App { App { talk: Frozen.of(talk) } }

pub fn App.select(edit self, row: Size) { @cursor = row }
