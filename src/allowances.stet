// How much a member may send in an hour. It's counted in the change that saves it, so a request
// that's refused or sent twice costs nothing more.
import calls
import server/backend { User }
import ./access
import ./roles { Role }
import ./state { State }

pub table Allowance | verb: Str {
  posts             | "write"
  reports           | "send"
}

const per_hour = 30

// Counts one more, or else refuses it.
pub fn spend(edit db: State, user: User, allowance: Allowance, now: Moment) {
  claim succeeds == has_room(old db, user, allowance, now)
  claim if succeeds { is_counted(old db, db, user, allowance, now) }
  claim identical(db, State { ..old db, sent: db.sent })
  claim db.sent.differs_only_at(old db.sent, (user.id, allowance.name))

  if not access.has_hourly_limits(user) { return }
  key: (Text, Text) = (user.id, allowance.name)

  // A time that's still to come means that the clock was put right, which mustn't lock anyone out.
  var recent = (db.sent.get(key) else []).filter(at => at <= now and now - at < 1h)
  if recent.size >= per_hour {
    minutes = (recent[0] + 1h - now).ms().ceil_div(60_000)
    fail calls.invalid(
      "You can {allowance.verb} up to {per_hour} {allowance.name} an hour. "
        + "Try again in {minutes.with_noun("minute", "minutes")}."
    )
  }

  recent.push(now)
  db.sent.put(key, recent)
}

pub spec fn has_room(db: State, user: User, allowance: Allowance, now: Moment) -> Bool {
  user.role >= Role.moderator.rank() or in_last_hour(db, user, allowance, now).size < 30
}

// Whether this one has been added, and none of the last hour's forgotten.
pub spec fn is_counted(
  before: State,
  after: State,
  user: User,
  allowance: Allowance,
  now: Moment,
) -> Bool {
  user.role >= Role.moderator.rank()
    or after.sent.row((user.id, allowance.name)) is some(times)
      and times == in_last_hour(before, user, allowance, now) + [now]
}

spec fn in_last_hour(db: State, user: User, allowance: Allowance, now: Moment) -> [Moment] {
  (db.sent.row((user.id, allowance.name)) else []).filter(at => at <= now and now - at < 1h)
}
