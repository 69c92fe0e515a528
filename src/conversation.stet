// The outline of a conversation, and the edits that can be made to it.
//
// The lines are kept in the order that they're shown, each with its depth. A *row* is a position in
// that list, and a *branch* is a line with all that's nested in it, which is a run of rows. The
// events have the last rows.
import ./line { Content, Id, Line, Name }

pub type Conversation {
  pub readonly lines: List<Line> = [],
  pub readonly next_id: Id = 1,
  // Whether the player may come back after an ending.
  pub readonly has_many_visits: Bool = false,
}
  // An id names one line, and a new line won't get it.
  claim has_distinct_ids(@lines)
  claim every each in @lines { each.id < @next_id }
  // No jump is ever left without its speech.
  claim every each in @lines { has_target(@lines, each.content.value) }
  claim is_nested(@lines)
  claim has_events_last(@lines)
  // A deleted line's id is never used again, since it stays below `next_id` and no new id is.
  claim every method {
    @next_id >= old @next_id and every each in @lines {
      each.id >= old @next_id or any earlier in old @lines { earlier.id == each.id }
    }
  }
  claim every method except [switch_visits] { @has_many_visits == old @has_many_visits }

spec fn has_distinct_ids(lines: [Line]) -> Bool {
  every a in 0..lines.size {
    every b in 0..a { lines[a].id != lines[b].id }
  }
}

spec fn has_target(lines: [Line], content: Content) -> Bool {
  if content is :jump(jump) {
    any each in lines { each.id == jump.target and each.content is :speech(_) }
  } else {
    true
  }
}

// Each line is outermost, or else directly inside a speech or a reply.
spec fn is_nested(lines: [Line]) -> Bool {
  every row in 0..lines.size { lines[row].depth <= room_at(lines, row) }
}

spec fn room_at(lines: [Line], row: Int) -> Int {
  above = lines.get(row - 1) else return 0
  if above.content is :jump(_) | :event(_) { above.depth } else { above.depth + 1 }
}

// The events are outermost and below all the lines, in order of number.
spec fn has_events_last(lines: [Line]) -> Bool {
  every row, each in lines {
    if each.content is :event(_) {
      each.depth == 0 and every below in row + 1..lines.size {
        lines[below].content is :event(_) and lines[below].id > each.id
      }
    }
  }
}

// Whether one of the lines has this one's id and content, at any depth.
spec fn holds(lines: [Line], wanted: Line) -> Bool {
  any each in lines { is_same_line(each, wanted) }
}

spec fn is_same_line(a: Line, b: Line) -> Bool { a.id == b.id and identical(a.content, b.content) }

// Whether all the rows between these two are nested in the first.
spec fn spans(lines: [Line], row: Int, end: Int) -> Bool {
  0 <= row < end <= lines.size
    and every inner in row + 1..end { lines[inner].depth > lines[row].depth }
}

// Whether the rows from `row` to `end` are a line and all that's nested in it.
spec fn is_branch(lines: [Line], row: Int, end: Int) -> Bool {
  spans(lines, row, end) and (end == lines.size or lines[end].depth <= lines[row].depth)
}

// Whether the line at `row` is directly inside `parent`, or with none, is outermost.
pub spec fn is_child(lines: [Line], row: Int, parent: Size?) -> Bool {
  each = lines.get(row) else return false
  outer = parent else return each.depth == 0
  spans(lines, outer, row) and each.depth == lines[outer].depth + 1
}

// Whether the rows from `row` to `end` are a branch that's just before the anchor's, just after it,
// or the last one directly inside it.
spec fn lies_at(lines: [Line], row: Int, end: Int, side: Side, anchor: Int) -> Bool {
  is_branch(lines, row, end) and 0 <= anchor < lines.size and match side {
    :before => anchor == end and lines[row].depth == lines[anchor].depth
    :after => is_branch(lines, anchor, row) and lines[row].depth == lines[anchor].depth
    :inside =>
      is_branch(lines, anchor, end) and anchor < row and lines[row].depth == lines[anchor].depth + 1
  }
}

// The lines that are left without the rows from `row` to `end`.
spec fn outside(lines: [Line], row: Int, end: Int) -> [Line] {
  require 0 <= row <= end <= lines.size

  lines[..row] + lines[end..]
}

pub spec fn is_event_at(lines: [Line], row: Int) -> Bool {
  lines.get(row) is some(each) and each.content is :event(_)
}

// Whether a line that was put here would be inside a jump, or else below an event.
spec fn is_off_limits(lines: [Line], place: Place) -> Bool {
  (place.side is :inside and lines.get(place.row) is some(anchor) and anchor.content is :jump(_))
    or is_event_at(lines, if place.side is :before { place.row - 1 } else { place.row })
}

// Why a list of lines isn't a conversation.
pub type Flaw =
  | repeated_id(Id)
  | id_too_high(Id)
  | too_deep(Id)
  | bad_target(Id)
  | misplaced_event(Id)

pub Flaw is Shown {
  fn text(self) -> LogLine {
    match self {
      :repeated_id(id) => "two lines have the id {id}"
      :id_too_high(id) => "the id {id} isn't below next_id"
      :too_deep(id) => "line {id} is too deep for the line above it"
      :bad_target(id) => "the jump {id} doesn't go to a speech"
      :misplaced_event(id) => "the event {id} has to be at depth 0, after the lines, in order of id"
    }
  }
}

// Somewhere to put a branch, given by the row of another. `inside` is after that one's other lines.
pub data Place { side: Side, row: Size }
pub type Side = before | after | inside

// Why an edit can't be made.
pub type Refusal =
  | inside_itself
  | inside_jump
  | inside_event
  | below_event
  | event_is_fixed
  | not_a_speech
  | jumped_to(by: Id)
  | out_of_ids

pub fn Conversation.new() -> Conversation { Conversation {} }

pub fn Conversation.of(
  take lines: List<Line>,
  next_id: Id,
  has_many_visits: Bool = false,
) -> Conversation {
  var rows = Map<Id, Size>()
  for row, line in lines {
    invariant every id, at in rows { at < row and lines[at].id == id }

    if rows.has(line.id) { fail Flaw.repeated_id(line.id) }
    if line.id >= next_id { fail Flaw.id_too_high(line.id) }
    if line.depth > max_depth_at(lines, row) { fail Flaw.too_deep(line.id) }
    if line.is_event() and line.depth > 0 { fail Flaw.misplaced_event(line.id) }
    if lines.get(row - 1) is some(above) and above.is_event() {
      if not (line.is_event() and line.id > above.id) { fail Flaw.misplaced_event(above.id) }
    }

    rows[line.id] = row
  }

  for line in lines {
    target = line.target() else continue
    if not (rows.get(target) is some(row) and lines[row].is_speech()) {
      fail Flaw.bad_target(line.id)
    }
  }

  Conversation { lines, next_id, has_many_visits }
}

fn max_depth_at(lines: [Line], row: Size) -> Int {
  if row == 0 { 0 } else { lines[row - 1].max_next_depth() }
}

pub fn Conversation.row_of(self, id: Id) -> Size? { @lines.find_where(line => line.id == id) }

// Returns the line with this id, which has to be there, as a jump's target always is.
pub fn Conversation.line(self, id: Id) -> read Line {
  @lines[@row_of(id) else panic("there's no line {id}")]
}

// Every flag that a reply or an event requires or sets, in the order that they first appear.
pub fn Conversation.flag_names(self) -> List<Name> {
  claim every each in @lines {
    every flag in each.requires().keys() { result.has(flag) }
  }

  var names = Set<Name>()
  for row, each in @lines {
    invariant every done in @lines[..row] {
      every flag in done.requires().keys() { names.has(flag) }
    }

    names.extend(each.requires().keys() + each.sets().keys())
  }

  names.into_list()
}

// Just the flags that a reply or an event requires, as yes or as no.
pub fn Conversation.required_flags(self) -> List<Name> {
  claim every flag: Name {
    result.has(flag) == any each in @lines { each.requires().has(flag) }
  }

  var names = Set<Name>()
  for row, each in @lines {
    invariant every flag: Name {
      names.has(flag) == any done in @lines[..row] { done.requires().has(flag) }
    }

    names.extend(each.requires().keys())
  }

  names.into_list()
}

pub fn Conversation.mentioned_topics(self) -> List<Name> {
  claim every each in @lines {
    every topic in each.mentions() { result.has(topic) }
  }

  var topics = Set<Name>()
  for each in @lines { topics.extend(each.mentions()) }
  topics.into_list()
}

// Returns the row after the last one in this row's branch.
pub fn Conversation.branch_end(self, row: Size) -> Size {
  require row < @lines.size

  claim row < result <= @lines.size
  claim every inner in row + 1..result { @lines[inner].depth > @lines[row].depth }
  claim result == @lines.size or @lines[result].depth <= @lines[row].depth

  var end = row + 1
  while end < @lines.size and @lines[end].depth > @lines[row].depth { end += 1 }
  end
}

pub fn Conversation.parent(self, row: Size) -> Size? {
  @lines[..row].find_last_where(line => line.depth < @lines[row].depth)
}

// Every row's parent, in one pass.
pub fn Conversation.parents(self) -> List<Size?> {
  claim result.size == @lines.size
  claim every row, parent in result { is_child(@lines, row, parent) }

  var parents = List<Size?>(), ancestors = List<Size>()
  for row, each in @lines {
    invariant ancestors.size == if row == 0 { 0 } else { @lines[row - 1].depth + 1 }
    invariant every depth, outer in ancestors {
      spans(@lines, outer, row) and @lines[outer].depth == depth
    }

    ancestors.truncate(each.depth)
    parents.push(ancestors.last())
    ancestors.push(row)
  }

  parents
}

pub fn Conversation.previous_sibling(self, row: Size) -> Size? {
  above = try @lines[..row].find_last_where(line => line.depth <= @lines[row].depth)
  if @lines[above].depth == @lines[row].depth { above } else { none }
}

pub fn Conversation.next_sibling(self, row: Size) -> Size? {
  below = @branch_end(row)
  if @lines.get(below)?.depth == @lines[row].depth { below } else { none }
}

// Fails if no line can go at this place.
pub fn Conversation.check_place(self, place: Place) {
  anchor = @lines[place.row]
  match place.side {
    :before => if place.row > 0 and @lines[place.row - 1].is_event() { fail Refusal.below_event }
    :after => if anchor.is_event() { fail Refusal.below_event }
    :inside => {
      if anchor.target() is not none { fail Refusal.inside_jump }
      if anchor.is_event() { fail Refusal.inside_event }
    }
  }
}

// Returns the row that a line put at this place would go in front of, and its depth there.
fn Conversation.gap_at(self, place: Place) -> (Size, Size) {
  @check_place(place)
  anchor = @lines[place.row]
  match place.side {
    :before => (place.row, anchor.depth)
    :after => (@branch_end(place.row), anchor.depth)
    :inside => (@branch_end(place.row), anchor.depth + 1)
  }
}

// Moves the branch at `row`, and returns the row where it now starts.
pub fn Conversation.move(edit self, row: Size, place: Place) -> Size {
  require row < @lines.size, place.row < @lines.size

  // No line is lost, added or changed. A jump's content is its target's id, so it follows that
  // line.
  claim @lines.size == old @lines.size and every each in old @lines { holds(@lines, each) }

  // The branch lands at the place, in the shape that it had. The rest keep their order and depth.
  spec count = (old self).branch_end(row) - row
  claim if succeeds {
    anchor = new_row(place.row, row, row + count, result)
    lies_at(@lines, result, result + count, place.side, anchor)
  }

  claim if succeeds {
    every at in 0..count {
      (now, earlier) = (@lines[result + at], (old @lines)[row + at])
      is_same_line(now, earlier)
        and now.depth - @lines[result].depth == earlier.depth - (old @lines)[row].depth
    }
  }

  claim if succeeds {
    identical(outside(@lines, result, result + count), outside(old @lines, row, row + count))
  }

  claim if fails { identical(self, old self) }
  claim fails
    == (row <= place.row < (old self).branch_end(row)
      or is_off_limits(old @lines, place)
      or is_event_at(old @lines, row))

  if @lines[row].is_event() { fail Refusal.event_is_fixed }

  end = @branch_end(row)
  if row <= place.row < end { fail Refusal.inside_itself }

  (gap, depth) = @gap_at(place)
  shift = depth - @lines[row].depth
  branch = @lines[row..end].map(line => Line { ..line, depth: line.depth + shift })
  var lines = @lines[..row] + @lines[end..]
  start = if gap <= row { gap } else { gap - branch.size }
  lines = lines[..start] + branch + lines[start..]
  prove every at in 0..lines.size {
    is_same_line(lines[new_row(at, row, end, start)], @lines[at])
  }

  prove every at in 0..lines.size {
    is_same_line(lines[at], @lines[new_row(at, start, start + end - row, row)])
  }

  prove every each in @lines { holds(lines, each) }
  prove every each in lines { holds(@lines, each) }
  proof targets_survive(@lines, lines)
  @lines = lines
  start
}

// Where the line at `at` ends up, when the rows from `row` to `end` are moved to begin at `start`.
spec fn new_row(at: Int, row: Int, end: Int, start: Int) -> Int {
  if row <= at < end { return start + at - row }
  among_others = if at < row { at } else { at - (end - row) }
  if among_others < start { among_others } else { among_others + (end - row) }
}

proof fn targets_survive(before: [Line], after: [Line]) {
  require every each in before {
    holds(after, each) and has_target(before, each.content.value)
  }

  require every each in after { holds(before, each) }

  claim every each in after { has_target(after, each.content.value) }
}

// Adds a line, and returns its row. With no place, it goes at the top. An event can't be given a
// place, and goes at the bottom.
pub fn Conversation.add(edit self, place: Place?, take content: Content) -> Size {
  require if place is some(given) { given.row < @lines.size }

  // The new line gets the next id, and the others are just as they were.
  claim if succeeds {
    result < @lines.size
      and @lines[result].id == old @next_id
      and identical(@lines[result].content.value, old content)
      and identical(outside(@lines, result, result + 1), old @lines)
  }

  claim if succeeds {
    if place is some(given) {
      anchor = if given.row < result { given.row } else { given.row + 1 }
      lies_at(@lines, result, result + 1, given.side, anchor)
    } else {
      result == if old content is :event(_) { old @lines.size } else { 0 }
    }
  }

  claim if fails { identical(self, old self) }
  claim fails
    == (not has_target(old @lines, old content)
      or (place is some(given) and (old content is :event(_) or is_off_limits(old @lines, given)))
      or old @next_id == Int.max_value())

  @check_target(content)
  (row, depth): (Size, Size) = match (place, content is :event(_)) {
    (some(given), false) => @gap_at(given)
    (some(_), true) => fail Refusal.event_is_fixed
    (none, false) => (0, 0)
    (none, true) => (@lines.size, 0)
  }

  id = @next_id
  @next_id = id.checked_add(1) else fail Refusal.out_of_ids
  @lines.insert(row, Line { id, depth, content: Frozen.of(content) })
  row
}

// Keeps any new line from getting an id below this one.
pub fn Conversation.skip_ids_below(edit self, id: Id) { @next_id = max(@next_id, id) }

// Switches between one visit and many.
pub fn Conversation.switch_visits(edit self) {
  claim @has_many_visits != old @has_many_visits
  claim identical(@lines, old @lines) and @next_id == old @next_id

  @has_many_visits = not @has_many_visits
}

// Changes what a line says, or where a jump goes.
pub fn Conversation.rewrite(edit self, row: Size, take content: Content) {
  require row < @lines.size, line.is_same_kind(@lines[row].content.value, content)

  // The line keeps its id and its place, and the others are just as they were.
  claim @lines.size == old @lines.size and @next_id == old @next_id
  claim @lines[row].id == old @lines[row].id and @lines[row].depth == old @lines[row].depth
  claim identical(outside(@lines, row, row + 1), outside(old @lines, row, row + 1))
  claim if succeeds { identical(@lines[row].content.value, old content) }
  claim if fails { identical(self, old self) }
  claim fails == not has_target(old @lines, old content)

  @check_target(content)
  @lines[row].content = Frozen.of(content)
}

fn Conversation.check_target(self, content: Content) {
  if content is :jump(jump)
      and not @lines.any(each => each.id == jump.target and each.is_speech()) {
    fail Refusal.not_a_speech
  }
}

// Removes the branch at `row`, unless a jump elsewhere goes into it.
pub fn Conversation.remove(edit self, row: Size) {
  require row < @lines.size

  // The whole branch goes, and the other lines are just as they were.
  spec branch = (old @lines)[row..(old self).branch_end(row)]
  spec others = outside(old @lines, row, row + branch.size)
  claim if succeeds { identical(@lines, others) and @next_id == old @next_id }
  claim if fails { identical(self, old self) }
  claim fails == any each in others {
    each.content is :jump(jump) and any inner in branch { inner.id == jump.target }
  }

  end = @branch_end(row)
  removed = Set.of(@lines[row..end].map(each => each.id))
  kept = @lines[..row] + @lines[end..]
  for each in kept {
    if each.target() is some(target) and removed.has(target) { fail Refusal.jumped_to(each.id) }
  }

  @lines = kept
}
