// Mail about one case. It's queued in the change that causes it, and sent after that's saved.
import json { Json }
import server/backend { Tx }
import server/jobs
import ./delivery
import ./letters { Letter, Occasion }
import ./state { database, State }

data Notice { user_id: Text, occasion: Occasion, case_id: Text }

Notice is Json { is_saved = true }

data Notices {}

Notices is jobs.Queue {
  name = "notices"
  Value = Notice
}

pub fn add(edit tx: Tx, user_id: Str, occasion: Occasion, case_id: Str) {
  Notices {}.add(edit tx, user_id, Notice { user_id, occasion, case_id })
}

// Runs until the server stops.
pub fn send_all() {
  Notices {}.run_calls(database, :one_peer, send, options: delivery.job_options)
}

// Queues each reminder when it's due, until the server stops.
pub fn remind_all() {
  jobs.when_due(database, db => db.waits.times(it => it.reminder), remind)
}

fn remind(edit db: State, edit tx: Tx, case_id: Str) {
  _ = db.waits.update(case_id, wait => { wait.is_reminded = true })
  author_id = db.cases.get(case_id)?.owner else panic("only a case waits")
  add(edit tx, author_id, :reminder, case_id)
}

fn send(job: jobs.Job<Notice>) {
  if is_stale(job) { return }
  Notice { user_id, occasion, case_id } = job.value
  letter = Letter.about_case(occasion, case_id)
  outcome = delivery.try_send(user_id, letter, key: job.idempotency_key, () => not is_stale(job))
  if outcome is :failed(failure) { fail failure.cause }
}

// A reminder ends with its wait. If a decline has begun another, that gets a reminder of its own.
fn is_stale(job: jobs.Job<Notice>) -> Bool {
  if job.value.occasion != :reminder { return false }
  wait = database.state().waits.get(job.value.case_id) else return true
  wait.since >= job.added_at
}
