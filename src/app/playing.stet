// Opening and leaving a playtest, and the search for a route that P begins.
part of app

// A search of this many takes a few milliseconds, so a key can wait for it.
const max_quick_states = 10_000

pub fn App.start_playing(edit self) {
  @mode = :playing(PlaySession { play: Playtest.new(@talk.value), goal: none })
}

pub fn App.play_problem(edit self) {
  :done(list) = @analysis else return
  problem = list.selected_problem()
  @play_toward(Playtest.new(@talk.value, problem.route), :problem(problem))
}

fn App.play_toward(edit self, take play: Playtest, take goal: Goal) {
  var session = PlaySession { play, goal }
  session.reset_selection()
  @mode = :playing(session)
}

// Whether the lines, the problems and all that can be undone or redone are the same.
spec fn is_same_work(app: App, before: App) -> Bool {
  identical(app, App { ..before, mode: app.mode, notice: app.notice })
}

// A short search is made at once, so that any keys that were typed ahead go to the playtest.
pub fn App.play_selected(edit self) {
  claim is_same_work(self, old self)

  found = directions.to_row(@talk.value, @cursor, min(@max_states, max_quick_states))
  if found is :cut_short and @max_states > max_quick_states {
    @mode = :seeking
  } else {
    @play_directions(found)
  }
}

pub fn App.stop_seeking(edit self) {
  if @mode is :seeking { @mode = :browsing }
}

// Takes the directions to the selected line, or none if there won't be any.
pub fn App.receive_directions(edit self, outcome: Directions?) {
  claim is_same_work(self, old self)

  @stop_seeking()
  @play_directions(outcome else return @notice.add("The search crashed, which is a bug."))
}

// Plays the route to the selected line, or says why there's none.
fn App.play_directions(edit self, found: Directions) {
  id = @talk.lines[@cursor].id
  match found {
    :route(route) => {
      var play = Playtest.new(@talk.value, route)
      play.finish_route()
      @play_toward(play, :line(@cursor))
    }
    :unreachable => @notice = "#{id} can't be reached."
    :cut_short =>
      @notice = "The search stopped before it found #{id}. A higher --limit goes further."
  }
}

// Goes back to the outline, at the goal if the player got to it, or else at the last line or event.
pub fn App.stop_playing(edit self) {
  claim is_same_work(self, App { ..old self, cursor: @cursor, folds: @folds })

  :playing(now) = replace(edit @mode, :browsing) else return
  row = if now.goal is some(goal) and now.arrival() is not none {
    goal.row()
  } else {
    now.play.rows().last()
  }

  @select(row else @cursor)
}
