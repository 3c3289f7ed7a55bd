// Mail about one case. It's queued in the change that causes it, and sent after that's saved.
import json { Json }
import server/backend { Tx }
import server/jobs
import ./delivery
import ./letters { Letter, Occasion }
import ./state { database }

data Notice { user_id: Text, occasion: Occasion, case_id: Text }

Notice is Json { is_saved = true }

data Notices {}

Notices is jobs.Queue {
  name = "notices"
  Value = Notice
}

pub fn add(edit tx: Tx, user_id: Str, occasion: Occasion, case_id: Str) {
  Notices {}.add(edit tx, user_id, Notice { user_id, occasion, case_id })
}

// Runs until the server stops.
pub fn send_all() {
  Notices {}.run_calls(database, :one_peer, send, options: delivery.job_options)
}

fn send(job: jobs.Job<Notice>) {
  Notice { user_id, occasion, case_id } = job.value
  verdict =
    delivery.try_send(user_id, Letter { occasion, case_id }, job.idempotency_key) else return
  jobs.require_sent(verdict)
}
