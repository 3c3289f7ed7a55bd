// Lists of cases: a member's own, and the moderators' queues.
import server/backend { User }
import ../share/content { excerpt }
import ./access
import ./account { name_of }
import ./cases { topic_title }
import ./saved_case { Outcome, Queue }
import ./state { State }

// `changed` is when anything last happened to it.
pub data ListedCase {
  key id: Text,
  topic: Text,
  excerpt: Text,
  author: Text,
  moderator: Text,
  changed: Moment,
  queue: Queue,
  outcome: Outcome?,
}

// How much is waiting for the user.
pub data Workload { to_fix: Int, to_review: Int = 0, reported: Size = 0 }

export query workload(user: User, db: State) -> Workload {
  to_fix = db.cases.count_by(it => it.to_fix_by, user.id)
  if not access.is_moderator(user) { return Workload { to_fix } }
  Workload {
    to_fix,
    to_review: access.review_case_ids(db, user).size,
    reported: access.reported_post_ids(db, user).size,
  }
}

// The newest comes first.
export query mine(user: User, db: State) -> List<ListedCase> {
  ids_of_author(db, user.id).reversed().map(id => listed(db, user, id))
}

pub fn ids_of_author(db: State, author_id: Text) -> List<Text> {
  claim every id: Text { result.has(id) == (db.cases.row(id)?.owner == author_id) }
  claim every i in 0..result.size {
    every j in i + 1..result.size { result[i] < result[j] }
  }

  db.cases.all_with_key(it => it.author, author_id).keys()
}

const max_settled = 500

// What has waited longest comes first, and what was settled last.
export query list(user: User, db: State, queue: Queue) -> List<ListedCase> {
  access.check_moderator(user)
  in_queue = db.cases.all_by(it => it.queue).under(queue.name)
  ids = match queue {
    :in_review => access.review_case_ids(db, user)
    :with_author => in_queue.keys()
    :settled => in_queue.reversed().limit(max_settled).keys()
  }

  ids.map(id => listed(db, user, id))
}

fn listed(db: State, user: User, id: Str) -> ListedCase {
  (case, post) = access.case_and_post(db, user, id) catch _ {
    panic("only a case that the user may read is listed")
  }

  ListedCase {
    id,
    topic: topic_title(db, case, post),
    excerpt: excerpt(case.original.body),
    author: name_of(db, post.author_id),
    moderator: name_of(db, case.moderator_id),
    changed: case.changed(),
    queue: case.stage.queue(),
    outcome: if case.stage is :closed(outcome) { outcome } else { none },
  }
}
