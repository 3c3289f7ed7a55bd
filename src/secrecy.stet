// Proves that what a member is sent doesn't depend on what they may not read. Nothing calls these
// functions. There's one for each query that takes the State, so add one for each new query.
import server/backend { User }
import ./account
import ./cases
import ./hiding
import ./queues
import ./quotes { Choice }
import ./reports
import ./reviews
import ./roles { Role }
import ./saved_case { PrivateCase, Queue }
import ./search
import ./state { QuietHour, Quote, Report, State }
import ./topics

// A row, and what it might have been instead.
pub type Secret =
  | case(id: Text, other: PrivateCase)
  | report(key: (Text, Text), other: Report?)
  | quote(reply_id: Text, other: Quote)
  | arrival(key: (Text, Text), other: Moment?)
  | quiet_hour(id: Text, other: QuietHour?)

// Asks a query, swaps the secret, and asks again.
fn is_kept<T: Owned, E>(
  secret: Secret,
  edit db: State,
  user: User,
  ask: fn(State) -> T fails E,
) -> ProofOnly<Bool> {
  if not is_secret_from(secret, db, user) { return proof_only(true) }
  before = answer(() => ask(db))
  swap(secret, edit db)
  after = answer(() => ask(db))
  proof_only(identical(before, after))
}

fn swap(secret: Secret, edit db: State) {
  match secret {
    :case(id, other) => db.cases.put(id, other)
    :report(key, some(other)) => db.reports.put(key, other)
    :report(key, none) => db.reports.remove(key)
    :quote(reply_id, other) => db.quotes.put(reply_id, other)
    :arrival(key, some(other)) => db.arrivals.put(key, other)
    :arrival(key, none) => db.arrivals.remove(key)
    :quiet_hour(id, some(other)) => db.quiet_hours.put(id, other)
    :quiet_hour(id, none) => db.quiet_hours.remove(id)
  }
}

// This doesn't ask access.stet, or a slip there would change the rule along with the code.
fn is_secret_from(secret: Secret, db: State, user: User) -> Bool {
  user.role < Role.moderator.rank() and match secret {
    :case(id, other) => db.cases.get(id)?.owner == other.owner and other.owner != user.id
    :quote(reply_id, other) => db.quotes.get(reply_id)?.post_id == other.post_id
      and db.posts.get(other.post_id)?.status is some(:hidden(_) | :deleted)
    :report(_, _) | :arrival(_, _) | :quiet_hour(_, _) => true
  }
}

// A refusal could give a secret away too, so it's compared like any other answer.
type Answer<T, E> = replied(T) | refused(E)

fn answer<T, E>(ask: fn() -> T fails E) -> Answer<T, E> {
  :replied(ask() catch refusal { return :refused(refusal) })
}

pub fn topic_list_keeps(
  secret: Secret,
  edit db: State,
  user: User,
  before: Text?,
) -> ProofOnly<Bool> fails nothing {
  claim result

  is_kept(secret, edit db, user, it => topics.list(user, it, before))
}

pub fn thread_keeps(
  secret: Secret,
  edit db: State,
  user: User,
  id: Text,
  page: Int,
) -> ProofOnly<Bool> fails nothing {
  claim result

  is_kept(secret, edit db, user, it => topics.thread(user, it, id, page))
}

pub fn quote_preview_keeps(
  secret: Secret,
  edit db: State,
  user: User,
  choice: Choice,
) -> ProofOnly<Bool> fails nothing {
  claim result

  is_kept(secret, edit db, user, it => quotes.preview(user, it, choice))
}

pub fn search_keeps(secret: Secret, edit db: State, user: User, typed: Text) -> ProofOnly<Bool>
    fails nothing {
  claim result

  is_kept(secret, edit db, user, it => search.find(user, it, typed))
}

pub fn file_keeps(secret: Secret, edit db: State, user: User, id: Text) -> ProofOnly<Bool>
    fails nothing {
  claim result

  is_kept(secret, edit db, user, it => cases.file(user, it, id))
}

pub fn workload_keeps(secret: Secret, edit db: State, user: User) -> ProofOnly<Bool> fails nothing {
  claim result

  is_kept(secret, edit db, user, it => queues.workload(user, it))
}

// This query walks an index of the changed table, which has to be shown to find the same rows.
pub fn own_list_keeps(secret: Secret, edit db: State, user: User) -> ProofOnly<Bool> fails nothing {
  claim result

  if not is_secret_from(secret, db, user) { return proof_only(true) }
  (ids_before, before) = (queues.ids_of_author(db, user.id), answer(() => queues.mine(user, db)))
  swap(secret, edit db)
  (ids_after, after) = (queues.ids_of_author(db, user.id), answer(() => queues.mine(user, db)))
  proof same_members_sorted(ids_before, ids_after, (a, b) => a < b)
  proof_only(identical(before, after))
}

pub fn queue_keeps(secret: Secret, edit db: State, user: User, queue: Queue) -> ProofOnly<Bool>
    fails nothing {
  claim result

  is_kept(secret, edit db, user, it => queues.list(user, it, queue))
}

pub fn report_list_keeps(secret: Secret, edit db: State, user: User, page: Int) -> ProofOnly<Bool>
    fails nothing {
  claim result

  is_kept(secret, edit db, user, it => reports.list(user, it, page))
}

pub fn post_to_hide_keeps(secret: Secret, edit db: State, user: User, id: Text) -> ProofOnly<Bool>
    fails nothing {
  claim result

  is_kept(secret, edit db, user, it => hiding.post(user, it, id))
}

pub fn marked_post_keeps(secret: Secret, edit db: State, user: User, id: Text) -> ProofOnly<Bool>
    fails nothing {
  claim result

  is_kept(secret, edit db, user, it => reviews.marked_post(user, it, id))
}

pub fn own_name_keeps(secret: Secret, edit db: State, user: User) -> ProofOnly<Bool> fails nothing {
  claim result

  is_kept(secret, edit db, user, it => account.my_name(user, it))
}

pub fn mail_switch_keeps(secret: Secret, edit db: State, user: User) -> ProofOnly<Bool>
    fails nothing {
  claim result

  is_kept(secret, edit db, user, it => account.mail_switch(user, it))
}
