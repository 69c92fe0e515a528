// Which branches of the outline are folded away.
import ./conversation { Conversation }
import ./line { Id }

// A fold goes by the line's id, so it stays through moves and undos.
pub type Folds { ids: Set<Id> = Set() }

pub fn Folds.new() -> Folds { Folds {} }

pub fn Folds.is_folded(self, talk: Conversation, row: Size) -> Bool {
  @ids.has(talk.lines[row].id) and has_nested_lines(talk, row)
}

pub fn Folds.visible_rows(self, talk: Conversation) -> List<Size> {
  var rows = List<Size>(), row = 0
  while row < talk.lines.size {
    rows.push(row)
    row = if @is_folded(talk, row) { talk.branch_end(row) } else { row + 1 }
  }

  rows
}

// Returns false if there was nothing to fold.
pub fn Folds.fold(edit self, talk: Conversation, row: Size) -> Bool {
  has_nested_lines(talk, row) and @ids.add(talk.lines[row].id)
}

pub fn Folds.unfold(edit self, talk: Conversation, row: Size) {
  @ids.swap_remove(talk.lines[row].id)
}

// Unfolds whatever hides this row.
pub fn Folds.uncover(edit self, talk: Conversation, row: Size) {
  var inner = row
  while talk.parent(inner) is some(outer) {
    @unfold(talk, outer)
    inner = outer
  }
}

fn has_nested_lines(talk: Conversation, row: Size) -> Bool {
  talk.lines.get(row + 1) is some(next) and next.depth > talk.lines[row].depth
}
