// The state of the editor, and what the user can do to it. It knows nothing about the screen.
import ./conversation { Conversation, Place, Refusal, Side }
import ./directions { Directions }
import ./folds { Folds }
import ./form { Form, Kind }
import ./line { Content, Jump, Line }
import ./play_session { Goal, PlaySession }
import ./playtest { Playtest }
import ./problem_list { Analysis, ProblemList }
import ./problems { Report }
import ./versions { Version, Versions }

pub type Mode =
  | browsing
  // The user is choosing where to put the branch at this row.
  | carrying(Size)
  // The user is choosing the speech that a jump will go to.
  | aiming(Destination)
  | typing(Draft)
  // The user is waiting for a route to the selected line, which is looked for in the background.
  | seeking
  | playing(PlaySession)
  // The user has asked to quit with changes that aren't saved.
  | leaving
  | helping

// Where a line that's being written will go. The first line of all has no place, nor has an event.
pub type Destination = new(Place?) | existing(Size)

pub data Draft { destination: Destination, form: Form, starts_at_text: Bool, mistake: Text = "" }

pub type Nudge = up | down | left | right

pub const default_max_states = 1_000_000

// A search of this many takes a few milliseconds, so a key can wait for it.
const max_quick_states = 10_000

pub type App {
  pub readonly talk: Frozen<Conversation>,
  // What was last loaded or saved.
  pub saved: Frozen<Conversation>,
  // How many combinations of line and flags a search may try.
  pub readonly max_states: Size,
  // The selected row, or 0 if there are no lines.
  pub readonly cursor: Size = 0,
  pub mode: Mode = :browsing,
  // A message for the user, which lasts until their next key.
  pub notice: Text = "",
  // This is always about `talk` as it is now.
  pub readonly analysis: Analysis = :exploring(none),
  pub readonly folds: Folds = Folds.new(),
  versions: Versions = Versions.new(),
}
  // A report never outlives the version that it's about.
  claim every method { identical(@talk, old @talk) or @analysis is :exploring(_) }
  // Numbers only go up. Every line so far is below `next_id`, which is what a new one gets.
  claim every method { @talk.next_id >= old @talk.next_id }

pub fn App.new(take talk: Conversation, max_states: Size = default_max_states) -> App {
  loaded = Frozen.of(talk)
  App { talk: loaded, saved: loaded, max_states }
}

// A number that was used up since the last save is in no script, so it's no reason to save.
pub fn App.has_unsaved_changes(self) -> Bool {
  @talk.lines != @saved.lines or @talk.has_many_visits != @saved.has_many_visits
}

pub fn App.selected(self) -> read Line? { @talk.lines.get(@cursor) }

// Selects a row, and unfolds whatever hides it.
pub fn App.select(edit self, row: Size) {
  @stop_seeking()
  @cursor = row
  @folds.uncover(@talk.value, row)
}

// Folds the selected branch. If there's nothing to fold, it selects the parent.
pub fn App.fold(edit self) {
  if @folds.fold(@talk.value, @cursor) { return }
  @select(@talk.parent(@cursor) else return)
}

pub fn App.unfold(edit self) { @folds.unfold(@talk.value, @cursor) }

// Every edit goes through here. `change` returns the row to select, and `done` is the notice to
// show if it isn't refused.
fn App.apply(edit self, done: Str = "", change: fn(edit Conversation) -> Size fails Refusal) {
  var draft = copy @talk.value
  row = change(edit draft) catch refusal {
    @notice = explain(refusal)
    return
  }

  @mode = :browsing
  @notice = done
  if draft == @talk.value { return }

  @versions.record(@version())
  @switch_to(Version { talk: Frozen.of(draft), cursor: row })
}

fn explain(refusal: Refusal) -> Text {
  match refusal {
    :inside_itself => "Choose a line outside the branch that you're moving."
    :inside_jump => "Nothing can be nested in a jump."
    :inside_event => "Nothing can be nested in an event. S or R adds a line above the events."
    :below_event => "Lines stay above the events."
    :event_is_fixed => "An event can't be moved. Events stay below the lines, in order of number."
    :not_a_speech => "A jump has to go to a speech."
    :jumped_to(jump) => "The jump #{jump} goes there. Change it or delete it first."
    :out_of_ids => "The file's next_id is too large to number another line."
  }
}

fn App.version(self) -> Version { Version { talk: @talk, cursor: @cursor } }

// An older version brings its lines and visits back, but frees none of the numbers that were used
// since.
fn App.switch_to(edit self, version: Version) {
  claim identical(@talk.lines, version.talk.lines)
  claim @talk.has_many_visits == version.talk.has_many_visits

  next_id = @talk.next_id
  @talk = version.talk
  if @talk.next_id < next_id { @talk.edit_value(talk => talk.skip_ids_below(next_id)) }
  @analysis = :exploring(@analysis.known())
  @select(version.cursor)
}

pub fn App.undo(edit self) {
  @switch_to(@versions.undo(@version()) else return @notice.add("There's nothing to undo."))
}

pub fn App.redo(edit self) {
  @switch_to(@versions.redo(@version()) else return @notice.add("There's nothing to redo."))
}

// Moves the selected branch past a sibling, out of its parent, or into the sibling above it.
pub fn App.nudge(edit self, nudge: Nudge) {
  row = @cursor
  if @talk.lines[row].is_event() { return @notice.add(explain(:event_is_fixed)) }

  (side, anchor): (Side, Size?) = match nudge {
    :up => (:before, @talk.previous_sibling(row))
    :down => (:after, @talk.next_sibling(row))
    :left => (:after, @talk.parent(row))
    :right => (:inside, @talk.previous_sibling(row))
  }

  place = Place { side, row: anchor else return @notice.add("It can't go any further that way.") }
  @apply((edit talk) => talk.move(row, place))
}

pub fn App.pick_up(edit self) {
  if @talk.lines[@cursor].is_event() { return @notice.add(explain(:event_is_fixed)) }
  @mode = :carrying(@cursor)
}

// Moves the branch at `row` to this side of the selected line.
pub fn App.put(edit self, row: Size, side: Side) {
  place = Place { side, row: @cursor }
  @apply((edit talk) => talk.move(row, place))
}

// Opens the form for a new line on this side of the selected one.
pub fn App.start_line(edit self, side: Side, kind: Kind) {
  place = @place_for_new_line(side) catch refusal { return @notice.add(explain(refusal)) }
  form = Form { kind, speaker: @last_speaker() else "" }
  starts_at_text = kind is :reply or not form.speaker.is_empty()
  @mode = :typing(Draft { destination: :new(place), form, starts_at_text })
}

pub fn App.start_event(edit self) {
  @mode =
    :typing(Draft { destination: :new(none), form: Form { kind: :event }, starts_at_text: true })
}

// Checks the place now, so that nobody types a line that will be refused.
fn App.place_for_new_line(self, side: Side) -> Place? {
  selected = try @selected()
  if side is :after and selected.is_event() {
    // This is the nearest that a line can go, and the only place if there are no others.
    return Place { side: :before, row: @talk.lines.count(line => not line.is_event()) }
  }

  place = Place { side, row: @cursor }
  @talk.check_place(place)
  place
}

// The speaker of the nearest speech at or above the selection.
fn App.last_speaker(self) -> Text? {
  nearest = try @talk.lines.first_items(@cursor + 1).last_where(line => line.is_speech())
  if nearest.content is :speech(speech) { speech.speaker } else { none }
}

pub fn App.start_editing(edit self) {
  destination = Destination.existing(@cursor)
  if Form.of(@talk.lines[@cursor].content.value) is some(form) {
    @mode = :typing(Draft { destination, form, starts_at_text: true })
  } else {
    @mode = :aiming(destination)
    @follow_jump()
  }
}

pub fn App.accept_draft(edit self) {
  :typing(draft) = edit @mode else return
  content = draft.form.content(@talk.flag_names()) catch mistake {
    draft.mistake = mistake.message
    return
  }

  @write(copy draft.destination, content)
}

fn App.write(edit self, destination: Destination, content: Content) {
  // A line that wasn't there before has a number that no version has had.
  claim every each in @talk.lines {
    each.id >= old @talk.next_id or any earlier in old @talk.lines { earlier.id == each.id }
  }

  @apply((edit talk) => match destination {
    :new(place) => talk.add(place, content)
    :existing(row) => {
      talk.rewrite(row, content)
      row
    }
  })
}

pub fn App.start_jump(edit self) {
  place = @place_for_new_line(:inside) catch refusal { return @notice.add(explain(refusal)) }
  @mode = :aiming(:new(place))
}

// Makes the jump go to the selected line.
pub fn App.aim(edit self, destination: Destination) {
  @write(destination, :jump(Jump { target: @talk.lines[@cursor].id }))
}

pub fn App.follow_jump(edit self) {
  target = @talk.lines[@cursor].target() else return @notice.add("That line isn't a jump.")
  @select(@talk.row_of(target) else panic("a jump's target is always there"))
}

pub fn App.delete(edit self) {
  row = @cursor
  count = @talk.branch_end(row) - row
  above = @talk.previous_sibling(row) else @talk.parent(row) else 0
  what: Text = if @talk.lines[row].is_event() {
    "the event"
  } else {
    count.with_noun("line", "lines")
  }

  @apply(done: "Deleted {what}. Press u to undo.", (edit talk) => {
    talk.remove(row)
    above
  })
}

pub fn App.switch_visits(edit self) {
  row = @cursor
  @apply((edit talk) => {
    talk.switch_visits()
    row
  })
}

pub fn App.start_playing(edit self) {
  @mode = :playing(PlaySession { play: Playtest.new(@talk.value), goal: none })
}

pub fn App.play_problem(edit self) {
  :done(list) = @analysis else return
  problem = list.selected_problem()
  @play_toward(Playtest.new(@talk.value, problem.route), :problem(problem))
}

fn App.play_toward(edit self, take play: Playtest, take goal: Goal) {
  var session = PlaySession { play, goal }
  session.reset_selection()
  @mode = :playing(session)
}

// Whether the lines, the problems and all that can be undone or redone are the same.
spec fn is_same_work(app: App, before: App) -> Bool {
  identical(app, App { ..before, mode: app.mode, notice: app.notice })
}

// A short search is made at once, so that any keys that were typed ahead go to the playtest.
pub fn App.play_selected(edit self) {
  claim is_same_work(self, old self)

  found = directions.to_row(@talk.value, @cursor, min(@max_states, max_quick_states))
  if found is :cut_short and @max_states > max_quick_states {
    @mode = :seeking
  } else {
    @play_directions(found)
  }
}

pub fn App.stop_seeking(edit self) {
  if @mode is :seeking { @mode = :browsing }
}

// Takes the directions to the selected line, or none if there won't be any.
pub fn App.receive_directions(edit self, outcome: Directions?) {
  claim is_same_work(self, old self)

  @stop_seeking()
  @play_directions(outcome else return @notice.add("The search crashed, which is a bug."))
}

// Plays the route to the selected line, or says why there's none.
fn App.play_directions(edit self, found: Directions) {
  id = @talk.lines[@cursor].id
  match found {
    :route(route) => {
      var play = Playtest.new(@talk.value, route)
      play.finish_route()
      @play_toward(play, :line(@cursor))
    }
    :unreachable => @notice = "#{id} can't be reached."
    :cut_short =>
      @notice = "The search stopped before it found #{id}. A higher --limit goes further."
  }
}

// Goes back to the outline, at the goal if the player got to it, or else at the last line or event.
pub fn App.stop_playing(edit self) {
  claim is_same_work(self, App { ..old self, cursor: @cursor, folds: @folds })

  :playing(now) = replace(edit @mode, :browsing) else return
  row = if now.goal is some(goal) and now.arrival() is not none {
    goal.row()
  } else {
    now.play.rows().last()
  }

  @select(row else @cursor)
}

// Takes the report on the current conversation, or none if there won't be one.
pub fn App.receive_report(edit self, outcome: Frozen<Report>?) {
  known = @analysis.known()
  @analysis = match outcome {
    some(report) => :done(ProblemList.new(@talk.value, report, known))
    none => :failed(known)
  }
}

pub fn App.report(self) -> read Report? {
  if @analysis is :done(list) { list.report.value } else { none }
}

pub fn App.problem_count(self) -> Size { @report()?.problems.size else 0 }

// Selects a problem, and its line in the outline.
pub fn App.select_problem(edit self, at: Size) {
  require at < @problem_count()

  :done(list) = edit @analysis else return
  list.selected = at
  @select(list.selected_problem().row)
}

// Goes to the selected problem's line, or to the next problem if that line is selected already.
pub fn App.next_problem(edit self) {
  :done(list) = @analysis else return
  is_there = list.selected_problem().row == @cursor
  @select_problem(if is_there { (list.selected + 1) % @problem_count() } else { list.selected })
}
