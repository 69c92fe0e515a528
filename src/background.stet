// Looks for the problems, and for a route that's far off, in the background, so that a large
// conversation never holds up a key.
import cores
import tasks
import ./app { App }
import ./conversation { Conversation }
import ./directions { Directions }
import ./problems { Report }

type Question = problems | route_to(row: Size)

data Job { question: Question, talk: Frozen<Conversation>, max_states: Size }

type Answer = report(Frozen<Report>) | directions(Directions) | panicked

data Outcome { job: Job, answer: Answer }

// What the screen and the background task hand to each other. Only the latest job matters.
pub shared port Tray = Slots { ask, has_job, take_job, finish }

pub type Slots {
  // Is woken by a new job or a new outcome.
  changed: tasks.Notify,
  last_asked: Job? = none,
  job: Job? = none,
  outcome: Outcome? = none,
}

pub fn Slots.new(changed: tasks.Notify) -> Slots { Slots { changed } }

// Returns the outcome for this job if it's ready, and otherwise sees that it's on its way.
fn Slots.ask(edit self, job: Job) -> Outcome? {
  claim if result is some(outcome) { outcome.job == job }

  if @outcome?.job == job { return @outcome }
  if @last_asked != job {
    @last_asked = job
    @job = job
    @changed.wake_all()
  }

  none
}

fn Slots.has_job(self) -> Bool { @job is not none }
fn Slots.take_job(edit self) -> Job? { @job.take() }

fn Slots.finish(edit self, take outcome: Outcome) {
  @outcome = outcome
  @changed.wake_all()
}

// Asks for the route or the report that the app lacks, and gives it one that's ready. The route
// comes first, since the user is waiting for it. Call this in every pass.
pub fn exchange(edit app: App) {
  if app.mode is :seeking {
    outcome = Tray.ask(job_for(app, :route_to(app.cursor))) else return
    app.receive_directions(if outcome.answer is :directions(found) { found } else { none })
  }

  if app.analysis is :exploring(_) {
    outcome = Tray.ask(job_for(app, :problems)) else return
    app.receive_report(if outcome.answer is :report(report) { report } else { none })
  }
}

fn job_for(app: App, question: Question) -> Job {
  Job { question, talk: app.talk, max_states: app.max_states }
}

// Runs until it's canceled. A new job cancels the one before it.
pub fn work(changed: tasks.Notify) {
  while changed.wait_for_item(() => Tray.take_job()) is :ok(job) {
    (outcome, _) = tasks.race(() => run(job), () => changed.wait_until(() => Tray.has_job()))
    if outcome is some(finished) { Tray.finish(finished) }
  }
}

// Returns none if it's canceled. A panic here mustn't cost the user their unsaved work.
fn run(job: Job) -> Outcome? {
  answer = tasks.isolated(() => cores.compute(() => answer_to(job))) catch _ {
    return Outcome { job, answer: :panicked }
  }

  Outcome { job, answer: try answer }
}

fn answer_to(job: Job) -> Answer {
  match job.question {
    :problems => :report(Frozen.of(problems.check(job.talk.value, job.max_states)))
    :route_to(row) => :directions(directions.to_row(job.talk.value, row, job.max_states))
  }
}
