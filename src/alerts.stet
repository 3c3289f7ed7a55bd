// The "work waiting" mail. A post that joins a moderator's lists is saved as an arrival, and a job
// mails them about all their arrivals at once. A quiet hour follows, in which they have no job.
import logging
import server/backend { Tx }
import server/jobs
import server/rules
import ./access
import ./delivery { Failure }
import ./letters { Letter }
import ./state { database, QuietHour, State }

// A job holds a moderator's id, and they have at most one.
data Alerts {}

Alerts is jobs.Queue { name = "alerts" }

// Call this in the change that puts a post on the "To review" or the "Reported" list.
pub fn announce(edit db: State, edit tx: Tx, post_id: Str, author_id: Str) {
  claim identical(db, State { ..old db, arrivals: db.arrivals, quiet_hours: db.quiet_hours })
  claim every key: (Text, Text) {
    db.arrivals.row(key) == (old db).arrivals.row(key) or (key.1 == post_id and key.0 != author_id)
  }

  claim db.quiet_hours.row(author_id) == (old db).quiet_hours.row(author_id)

  for id in access.moderators_for(tx.members, author_id) {
    db.arrivals.put((id, post_id), tx.now)
    wake(edit db, edit tx, id)
  }
}

fn wake(edit db: State, edit tx: Tx, id: Str) {
  if db.quiet_hours.get(id) is some(hour) {
    // The clock has been put right, which mustn't stop their mail for good.
    if hour.began > tx.now { begin_quiet_hour(edit db, tx, id) }
  } else if db.arrivals.count_under(id) > 0 and Alerts {}.count_for(tx, id) == 0 {
    Alerts {}.add(edit tx, id, id)
  }
}

// ## Sending

// Runs until the server stops. A job takes on later arrivals, so its own age can't say when to
// give up.
pub fn send_all() {
  options = jobs.Options { ..delivery.job_options, give_up: :not_ever }
  Alerts {}.run(database, :one_peer, send, finish, options: options)
}

// A mail may be held for a quiet hour, and is then tried for three days.
const give_up_after = 73h

data Arrival { post_id: Text, at: Moment }

// Nothing more will be sent about the arrivals in `settled`.
data Try { settled: List<Arrival>, may_have_gone: Bool = false }

fn send(job: jobs.Job<Text>) -> Try {
  id = job.value

  // The server stopped in the middle of an earlier try, whose mail may have gone.
  if database.state().quiet_hours.has(id) { return Try { settled: [] } }
  (arrivals, news) = read_news(database.state(), id)
  letter = news else return Try { settled: arrivals }

  // It has no key, since each try has the counts as they are then, and a mailbox could hide the
  // newer.
  match delivery.try_send(id, letter, () => reserve_quiet_hour(id)) {
    :sent => Try { settled: arrivals, may_have_gone: true }
    :dropped => Try { settled: arrivals }
    :failed(failure) => give_up_or_retry(id, arrivals, failure)
  }
}

// Failing has the job tried again soon. Settling nothing leaves that until after the quiet hour.
fn give_up_or_retry(id: Str, arrivals: [Arrival], failure: Failure) -> Try {
  now = Clock.now()
  if failure.is_permanent or arrivals.all(it => now - it.at > give_up_after) {
    logging.error("gave up on a mail about waiting work: {failure.cause}")
    return Try { settled: arrivals, may_have_gone: failure.handover != :unfinished }
  }

  if failure.handover == :unanswered { return Try { settled: [], may_have_gone: true } }
  if failure.handover == :refused { release_quiet_hour(id) }
  fail failure.cause
}

// Returns a moderator's arrivals, and their letter unless all of those have left their lists again.
fn read_news(db: State, id: Str) -> (List<Arrival>, Letter?) {
  arrivals =
    db.arrivals.all().under(id).map(row => Arrival { post_id: row.key().1, at: row.value() })
  to_review = access.unchecked_review_case_ids(db, id)
  reported = access.unchecked_reported_post_ids(db, id)
  in_review = Set.of(to_review)
  has_news = arrivals.any(it => {
    db.reports.count_under(it.post_id) > 0
      or (db.posts.get(it.post_id)?.status is some(:hidden(case_id)) and in_review.has(case_id))
  })

  (arrivals, if has_news { some(:work_waiting(to_review.size, reported.size)) } else { none })
}

fn finish(edit db: State, edit tx: Tx, id: Text, tried: Try) {
  for Arrival { post_id, at } in tried.settled {
    // A post may have left and joined again during the try.
    if db.arrivals.get((id, post_id)) == at { db.arrivals.remove((id, post_id)) }
  }

  if tried.may_have_gone { begin_quiet_hour(edit db, tx, id) }
  wake(edit db, edit tx, id)
}

// ## Quiet hours
// One is reserved just before the relay can take a mail, so that no crash leads to a second. It's
// released if the mail is to be tried again soon. Otherwise `finish` begins it afresh, so that it
// runs from when the relay took the mail, or may have.

fn begin_quiet_hour(edit db: State, tx: Tx, id: Str) {
  db.quiet_hours.put(id, QuietHour { began: tx.now })
}

// Returns true, which lets the mail go.
fn reserve_quiet_hour(id: Str) -> Bool {
  database.change(rules.no_caller(), (db, tx) => begin_quiet_hour(edit db, tx, id))
  true
}

fn release_quiet_hour(id: Str) {
  database.change(rules.no_caller(), (db, _) => db.quiet_hours.remove(id))
}

// Runs until the server stops.
pub fn end_quiet_hours() {
  jobs.when_due(
    database,
    db => db.quiet_hours.times(it => it.end),
    (db, tx, id) => {
      db.quiet_hours.remove(id)
      wake(edit db, edit tx, id)
    },
  )
}
