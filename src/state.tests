// These tests break each rule in `State.rules` on purpose. The mutations never do, so nothing else
// would notice if a rule were weakened or removed.
import server/private_rows { Private }
import ../share/marks { marks_of }

const rude = Content { body: "You fool, it's late" }
const polite = Content { body: "Sorry, it's late" }
const rude_quote = Quote { post_id: "shown", version: 0, words: rude.body }

// Ann wrote the posts, and may be a moderator herself. Bo is a member, and Mo is a moderator.
table Actor        | id: Str | role: Role {
  ann              | "ann"   | :member
  ann_as_moderator | "ann"   | :moderator
  bo               | "bo"    | :member
  mo               | "mo"    | :moderator
}

// Returns whether the rules allow this edit of `before`.
fn is_allowed_from(before: State, actor: Actor, make_edit: fn(edit State)) -> Bool {
  var after = copy before, tx = saved_state.fake_tx(actor.id, Moment.epoch(), actor.role.rank())
  make_edit(edit after)
  saved_state.run_rules(before, after, edit tx)
  tx.broken_rule is none
}

// The same, when Ann has a post in each condition.
fn is_allowed(actor: Actor, make_edit: fn(edit State)) -> Bool {
  var before = State {}
  before.posts.insert("shown", anns_post(:shown(rude)))
  before.posts.insert("hidden", anns_post(:hidden("case")))
  before.cases.insert("case", Private("ann", rude_case()))
  before.posts.insert("in review", anns_post(:hidden("review")))
  before.cases.insert("review", Private("ann", Case { ..rude_case(), stage: :in_review(polite) }))
  before.posts.insert("repaired", Post { ..anns_post(:shown(polite)), revision: :repaired })
  before.posts.insert("deleted", anns_post(:deleted))
  before.quotes.insert("repaired", rude_quote)
  before.posts.insert("long", anns_post(:shown(Content { body: "é".repeat(301) })))
  is_allowed_from(before, actor, make_edit)
}

fn anns_post(status: Status) -> Post {
  Post {
    author_id: "ann",
    place: Place { topic_id: "1", number: 2, written: Moment.epoch() },
    status,
  }
}

fn rude_case() -> Case {
  Case {
    post_id: "hidden",
    moderator_id: "mo",
    opened: Moment.epoch(),
    original: rude,
    marks: marks_of(["fool"]),
  }
}

fn hide(edit db: State, owner: Str, case: Case) {
  db.cases.put("new", Private(owner, case))
  db.posts.put("shown", anns_post(:hidden("new")))
}

test "someone else's name can only be reset, and only by whoever may disable them" {
  expect is_allowed(:ann, db => db.names.put("ann", "Ann"))
  expect not is_allowed(each(:bo, :mo), db => db.names.put("ann", "Ann"))
  for role in Role.all {
    for other in Role.all {
      ann = members.Member { id: "ann", name: "ann@example.com", role: other.rank() }
      may_disable = role == :admin or (role == :moderator and other == :member)
      expect may_name_another(role.rank(), ann, "Member") == may_disable
      expect may_name_another(role.rank(), members.Member { ..ann, invited: true }, "Ann")
        == may_disable
      expect not may_name_another(role.rank(), ann, "Thief")
      expect not may_name_another(role.rank(), ann, none)
    }
  }
}

test "nobody posts in someone else's name" {
  expect is_allowed(:ann, db => db.posts.put("new", anns_post(:shown(rude))))
  expect not is_allowed(each(:bo, :mo), db => db.posts.put("new", anns_post(:shown(rude))))
}

test "a post keeps its place, its date and its author" {
  var moved = anns_post(:shown(rude))
  moved.place.number = 3
  expect not is_allowed(:ann, db => db.posts.put("shown", moved))
  expect not is_allowed(:ann, db => db.posts.remove("shown"))
  expect not is_allowed(:bo, db => db.posts.put("shown", Post {
    ..anns_post(:shown(rude)),
    author_id: "bo",
  }))
}

test "only a moderator hides a post, and its case has its author and its words" {
  expect is_allowed(:mo, db => hide(edit db, "ann", rude_case()))
  expect not is_allowed(
    each(:bo, :ann_as_moderator),
    db => db.posts.put("shown", anns_post(:hidden("case"))),
  )
  expect not is_allowed(:mo, db => hide(edit db, "bo", rude_case()))
  expect not is_allowed(:mo, db => hide(edit db, "ann", Case {
    ..rude_case(),
    original: Content { body: "fool" },
  }))
}

test "only a moderator marks phrases, which are in the post" {
  present = Private("ann", Case { ..rude_case(), marks: marks_of(["late"]) })
  absent = Private("ann", Case { ..rude_case(), marks: marks_of(["late", "early"]) })
  expect is_allowed(:mo, db => db.cases.put("case", present))
  expect not is_allowed(each(:bo, :ann_as_moderator), db => db.cases.put("case", present))
  expect not is_allowed(:mo, db => db.cases.put("case", absent))
}

test "a hidden post's original never changes" {
  forged = Case { ..rude_case(), original: Content { body: "A fool" } }
  expect not is_allowed(each(:ann, :mo), db => db.cases.put("case", Private("ann", forged)))
  expect not is_allowed(:mo, db => db.cases.put("case", Private("bo", rude_case())))
  expect not is_allowed(:mo, db => db.cases.remove("case"))
}

test "only its author writes a post's repair" {
  repaired =
    Private("ann", Case { ..rude_case(), stage: :in_review(Content { body: "I confess" }) })
  expect is_allowed(:ann, db => db.cases.put("case", repaired))
  expect not is_allowed(each(:bo, :mo), db => db.cases.put("case", repaired))
}

fn may_bring_back(actor: Actor, body: Str) -> Bool {
  returned = Post { ..anns_post(:shown(Content { body })), revision: :repaired }
  is_allowed(actor, db => db.posts.put("hidden", returned))
}

test "an author brings a post back only by a clean repair" {
  expect may_bring_back(:ann, "It's late")
  expect not may_bring_back(each(:bo, :mo), "It's late")
  expect not may_bring_back(
    each(:ann, :ann_as_moderator),
    each("Sorry, it's late", "Late it's", "You fool, it's late"),
  )
}

test "a moderator can publish only the original or the waiting repair, and not their own" {
  approved = Post { ..anns_post(:shown(polite)), revision: :repaired }
  expect is_allowed(:mo, db => db.posts.put("in review", approved))
  expect not is_allowed(
    each(:bo, :ann, :ann_as_moderator),
    db => db.posts.put("in review", approved),
  )
  expect not is_allowed(:mo, db => db.posts.put("hidden", approved))
  expect is_allowed(:mo, db => db.posts.put("hidden", anns_post(:shown(rude))))
}

test "only its author edits or deletes a post, and one that's deleted stays so" {
  changed = anns_post(each(:shown(polite), :deleted))
  expect is_allowed(:ann, db => db.posts.put("shown", changed))
  expect not is_allowed(each(:bo, :mo), db => db.posts.put("shown", changed))
  expect not is_allowed(:ann, db => db.posts.put("deleted", anns_post(:shown(rude))))
}

test "a post that has been repaired says so for good, and can't be edited" {
  expect not is_allowed(:mo, db => db.posts.put("in review", anns_post(:shown(polite))))
  expect not is_allowed(:ann, db => db.posts.put("repaired", anns_post(:shown(polite))))
  relapsed = Post { ..anns_post(:shown(rude)), revision: :repaired }
  expect not is_allowed(:ann, db => db.posts.put("repaired", relapsed))
}

fn may_reply_with(quote: Quote, topic_id: Str = "1") -> Bool {
  var reply = anns_post(:shown(polite))
  reply.place.topic_id = topic_id
  is_allowed(:ann, db => {
    db.posts.put("new", reply)
    db.quotes.put("new", quote)
  })
}

test "a quote has the first 300 characters of a post that's shown in its topic" {
  expect may_reply_with(rude_quote) and not may_reply_with(rude_quote, topic_id: "2")
  expect not may_reply_with(Quote {
    ..rude_quote,
    words: each("I confess", "You fool", "You fool…"),
  })

  expect not may_reply_with(Quote { ..rude_quote, version: 1 })
  expect not may_reply_with(Quote {
    ..rude_quote,
    post_id: each("hidden", "deleted", "repaired", "new"),
  })

  start = "é".repeat(300)
  for words in ["{start}…", start, "{start}é", "{start}é…", "é…", "{"e".repeat(300)}…"] {
    expect may_reply_with(Quote { post_id: "long", version: 0, words }) == (words == "{start}…")
  }
}

test "a quote can't be added to a reply later, or changed" {
  other = Quote { post_id: "repaired", version: 0, words: polite.body }
  expect may_reply_with(other)
  expect not is_allowed(
    each(:ann, :mo),
    db => db.quotes.put(each("shown", "repaired", "none"), other),
  )
}

test "only a reply's author or a moderator removes its quote" {
  expect is_allowed(each(:ann, :mo), db => db.quotes.remove("repaired"))
  expect not is_allowed(:bo, db => db.quotes.remove("repaired"))
}

// Returns whether Ann's post may come back with this body, when a repair is waiting for review.
fn may_return_quoting(actor: Actor, body: Str, words: Str, is_removed: Bool = false) -> Bool {
  var before = State {}
  before.posts.insert("reply", anns_post(:hidden("case")))
  before.cases.insert("case", Private("ann", Case { ..rude_case(), stage: :in_review(polite) }))
  before.quotes.insert("reply", Quote { ..rude_quote, words })
  is_allowed_from(before, actor, db => {
    db.posts.put("reply", Post { ..anns_post(:shown(Content { body })), revision: :repaired })
    if is_removed { db.quotes.remove("reply") }
  })
}

test "only the original returns with a marked phrase in its quote" {
  (actor, repair) = each((Actor.ann, "It's late"), (Actor.mo, "Sorry, it's late"))
  expect not may_return_quoting(actor, repair, "A FOOL's errand")
  expect may_return_quoting(actor, repair, "A FOOL's errand", is_removed: true)
  expect may_return_quoting(actor, repair, "A foolish errand")
  expect may_return_quoting(:mo, rude.body, "A FOOL's errand")
}

test "nobody reports a post in someone else's name" {
  report = Report { at: Moment.epoch(), complaint: "Rude" }
  expect is_allowed(:bo, db => db.reports.put(("shown", "bo"), report))
  expect not is_allowed(:mo, db => db.reports.put(("shown", "bo"), report))
}

test "nobody uses someone else's allowance" {
  expect is_allowed(:ann, db => db.sent.put(("ann", "posts"), [Moment.epoch()]))
  expect not is_allowed(each(:bo, :mo), db => db.sent.put(("ann", "posts"), [Moment.epoch()]))
}

test "only its owner changes a mail switch" {
  expect is_allowed(:ann, db => db.mail_switches.put("ann", false))
  expect not is_allowed(each(:bo, :mo), db => db.mail_switches.put("ann", false))
}

test "a reminder is only due while a case waits for its author" {
  wait = Wait { since: Moment.epoch() }
  expect is_allowed(:mo, db => db.waits.put("case", wait))
  expect not is_allowed(:mo, db => db.waits.put(each("review", "no case"), wait))

  var before = State {}
  before.cases.insert("case", Private("ann", rude_case()))
  before.waits.insert("case", wait)
  repaired = Private("ann", Case { ..rude_case(), stage: :in_review(polite) })
  expect not is_allowed_from(before, :ann, db => db.cases.put("case", repaired))
}

test "a moderator's own post never leads to a mail about work" {
  expect is_allowed(:bo, db => db.arrivals.put(("mo", "shown"), Moment.epoch()))
  expect not is_allowed(:bo, db => db.arrivals.put(("ann", "shown"), Moment.epoch()))
}
