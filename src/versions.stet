// The versions of the conversation that undo and redo can go to.
import ./conversation { Conversation }

// A version of the conversation, and the row that was selected in it.
pub data Version { talk: Frozen<Conversation>, cursor: Size }

pub type Versions { earlier: List<Version> = [], undone: List<Version> = [] }

pub fn Versions.new() -> Versions { Versions {} }

// Keeps the version that an edit is about to replace. There's nothing to redo after that.
pub fn Versions.record(edit self, take current: Version) {
  @earlier.push(current)
  @undone.clear()
}

// Each of these returns the version to go to, if there is one, and keeps the current one.
pub fn Versions.undo(edit self, take current: Version) -> Version? {
  version = try @earlier.pop()
  @undone.push(current)
  version
}

pub fn Versions.redo(edit self, take current: Version) -> Version? {
  version = try @undone.pop()
  @earlier.push(current)
  version
}
