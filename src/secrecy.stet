// Proves that what a member is sent doesn't depend on what's in someone else's case. Nothing calls
// these functions. Each asks a query, swaps the case for any other of the same owner, and asks
// again.
import server/backend { User }
import ./access
import ./case { PrivateCase }
import ./cases
import ./state { State }
import ./topics

pub fn thread_keeps_secret(
  edit db: State,
  user: User,
  topic_id: Text,
  page: Int,
  id: Text,
  other: PrivateCase,
) -> ProofOnly<Bool> fails nothing {
  claim result

  if not is_secret_from(db, user, id, other) { return proof_only(true) }
  before = answer(() => topics.thread(user, db, topic_id, page))
  db.cases.put(id, other)
  after = answer(() => topics.thread(user, db, topic_id, page))
  proof_only(identical(before, after))
}

pub fn file_keeps_secret(
  edit db: State,
  user: User,
  asked_id: Text,
  id: Text,
  other: PrivateCase,
) -> ProofOnly<Bool> fails nothing {
  claim result

  if not is_secret_from(db, user, id, other) { return proof_only(true) }
  before = answer(() => cases.file(user, db, asked_id))
  db.cases.put(id, other)
  after = answer(() => cases.file(user, db, asked_id))
  proof_only(identical(before, after))
}

fn is_secret_from(db: State, user: User, id: Str, other: PrivateCase) -> Bool {
  db.cases.get(id)?.owner == other.owner
    and other.owner != user.id
    and not access.is_moderator(user)
}

// A refusal could give a secret away too, so it's compared like any other answer.
type Answer<T, E> = replied(T) | refused(E)

fn answer<T, E>(ask: fn() -> T fails E) -> Answer<T, E> {
  :replied(ask() catch refusal { return :refused(refusal) })
}
