// Explores the conversation in the background, so that a large one never holds up a key.
import cores
import tasks
import ./app { App }
import ./conversation { Conversation }
import ./problems { Report }

// The report is none if the exploration panicked.
data Outcome { talk: Frozen<Conversation>, report: Frozen<Report>? }

// What the screen and the background task hand to each other. Only the latest job matters.
pub shared port Tray = Slots { ask, has_job, take_job, finish }

pub type Slots {
  // Is woken by a new job or a new outcome.
  changed: tasks.Notify,
  last_asked: Frozen<Conversation>? = none,
  job: Frozen<Conversation>? = none,
  outcome: Outcome? = none,
}

pub fn Slots.new(changed: tasks.Notify) -> Slots { Slots { changed } }

// Returns the outcome for this conversation if it's ready, and otherwise sees that it's on its way.
fn Slots.ask(edit self, talk: Frozen<Conversation>) -> Outcome? {
  claim if result is some(outcome) { outcome.talk == talk }

  if @outcome?.talk == talk { return @outcome }
  if @last_asked != talk {
    @last_asked = talk
    @job = talk
    @changed.wake_all()
  }

  none
}

fn Slots.has_job(self) -> Bool { @job is not none }
fn Slots.take_job(edit self) -> Frozen<Conversation>? { @job.take() }

fn Slots.finish(edit self, take outcome: Outcome) {
  @outcome = outcome
  @changed.wake_all()
}

// Asks for a report if the app has none, and gives it one that's ready. Call it in every pass.
pub fn exchange(edit app: App) {
  if app.analysis is :exploring and Tray.ask(app.talk) is some(outcome) {
    app.receive(outcome.report)
  }
}

// Runs until it's canceled. A new job cancels the one before it.
pub fn work(changed: tasks.Notify, max_states: Size) {
  while changed.wait_for_item(() => Tray.take_job()) is :ok(talk) {
    (outcome, _) =
      tasks.race(() => run(talk, max_states), () => changed.wait_until(() => Tray.has_job()))
    if outcome is some(finished) { Tray.finish(finished) }
  }
}

// Returns none if it's canceled. A panic here mustn't cost the user their unsaved work.
fn run(talk: Frozen<Conversation>, max_states: Size) -> Outcome? {
  report = tasks.isolated(() => {
    cores.compute(() => Frozen.of(problems.check(talk.value, max_states)))
  }) catch _ {
    return Outcome { talk, report: none }
  }

  Outcome { talk, report: try report }
}
