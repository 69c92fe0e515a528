// Explores the conversation in the background, so that a large one never holds up a key.
import cores
import tasks
import ./app { App }
import ./conversation { Conversation }
import ./directions { Directions }
import ./problems { Report }

// A job is to find a route to the row, or with no row, to find the problems.
data Job { talk: Frozen<Conversation>, row: Size? }

type Answer = report(Frozen<Report>) | directions(Directions) | panicked

data Outcome { job: Job, answer: Answer }

// What the screen and the background task hand to each other. Only the latest job matters.
pub shared port Tray = Slots { ask, has_job, take_job, finish }

pub type Slots {
  // Is woken by a new job or a new outcome.
  changed: tasks.Notify,
  last_asked: Job? = none,
  job: Job? = none,
  outcome: Outcome? = none,
}

pub fn Slots.new(changed: tasks.Notify) -> Slots { Slots { changed } }

// Returns the outcome for this job if it's ready, and otherwise sees that it's on its way.
fn Slots.ask(edit self, job: Job) -> Outcome? {
  claim if result is some(outcome) { outcome.job == job }

  if @outcome?.job == job { return @outcome }
  if @last_asked != job {
    @last_asked = job
    @job = job
    @changed.wake_all()
  }

  none
}

fn Slots.has_job(self) -> Bool { @job is not none }
fn Slots.take_job(edit self) -> Job? { @job.take() }

fn Slots.finish(edit self, take outcome: Outcome) {
  @outcome = outcome
  @changed.wake_all()
}

// Asks for the route or the report that the app lacks, and gives it one that's ready. The route
// comes first, since the user is waiting for it. Call this in every pass.
pub fn exchange(edit app: App) {
  if app.mode is :seeking {
    outcome = Tray.ask(Job { talk: app.talk, row: app.cursor }) else return
    app.receive_directions(if outcome.answer is :directions(found) { found } else { none })
  }

  if app.analysis is :exploring(_) {
    outcome = Tray.ask(Job { talk: app.talk, row: none }) else return
    app.receive_report(if outcome.answer is :report(report) { report } else { none })
  }
}

// Runs until it's canceled. A new job cancels the one before it.
pub fn work(changed: tasks.Notify, max_states: Size) {
  while changed.wait_for_item(() => Tray.take_job()) is :ok(job) {
    (outcome, _) =
      tasks.race(() => run(job, max_states), () => changed.wait_until(() => Tray.has_job()))
    if outcome is some(finished) { Tray.finish(finished) }
  }
}

// Returns none if it's canceled. A panic here mustn't cost the user their unsaved work.
fn run(job: Job, max_states: Size) -> Outcome? {
  answer = tasks.isolated(() => cores.compute(() => answer_to(job, max_states))) catch _ {
    return Outcome { job, answer: :panicked }
  }

  Outcome { job, answer: try answer }
}

fn answer_to(job: Job, max_states: Size) -> Answer {
  row = job.row else return :report(Frozen.of(problems.check(job.talk.value, max_states)))
  :directions(directions.to_row(job.talk.value, row, max_states))
}
