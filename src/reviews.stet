// What a moderator decides about a hidden post. Each decision takes the case as they saw it, and is
// refused if it has changed since.
import calls { Seen }
import server/backend { Tx, User }
import ../share/content { Content }
import ../share/marks { Marks, first_missing }
import ./access
import ./case_changes { OpenCase }
import ./cases { Standing }
import ./hiding
import ./notices
import ./roles { Role }
import ./saved_case { Case, Note }
import ./state { State, Wait }

export mutation approve(user: User, edit db: State, edit tx: Tx, seen: Seen<Standing>) {
  // What's published is the very repair that the moderator was shown.
  claim if succeeds {
    seen.value.stage is :in_review(shown)
      and saved_case(old db, user, seen.value.id) is some(case)
      and db.posts.row(case.post_id)?.status == some(:shown(shown))
      and db.lost_only_marked_quote(old db, case.post_id, case.marks)
  }

  claim succeeds == (may_decide(old db, user, seen.value) and seen.value.stage is :in_review(_))

  var open = case_as_seen(db, user, seen)
  :in_review(repair) = copy open.case.stage else fail calls.invalid(no_repair)
  open.approve(edit db, tx, repair)
  notices.add(edit tx, open.post.author_id, :approved, open.id)
}

// The post stays hidden, and its author can try again.
export mutation decline(user: User, edit db: State, edit tx: Tx, seen: Seen<Standing>, note: Note) {
  claim succeeds == (may_decide(old db, user, seen.value) and seen.value.stage is :in_review(_))
  claim if succeeds {
    saved_case(db, user, seen.value.id)?.stage == some(:with_author)
      and db.waits.row(seen.value.id) == Wait { since: tx.now }
  }

  claim db.differs_only_in_case(old db, seen.value.id)

  var open = case_as_seen(db, user, seen)
  if open.case.stage is not :in_review(_) { fail calls.invalid(no_repair) }
  open.decline(edit db, tx, note)
  notices.add(edit tx, open.post.author_id, :declined, open.id)
}

// For a post that shouldn't have been hidden. It returns just as it was.
export mutation lift(user: User, edit db: State, edit tx: Tx, seen: Seen<Standing>) {
  claim succeeds == may_decide(old db, user, seen.value)

  // The store's rules would also let this publish a waiting repair, which nobody has approved.
  claim if succeeds {
    saved_case(old db, user, seen.value.id) is some(case)
      and db.posts.row(case.post_id)?.status == some(:shown(case.original))
  }

  claim identical(db.quotes, old db.quotes)

  var open = case_as_seen(db, user, seen)
  open.lift(edit db, tx)
  notices.add(edit tx, open.post.author_id, :unhidden, open.id)
}

pub data MarkedPost { standing: Standing, original: Content }

export query marked_post(user: User, db: State, id: Text) -> MarkedPost {
  open = access.case_to_moderate(db, user, id)
  MarkedPost { standing: Standing(id, open.case), original: open.case.original }
}

export mutation change_marks(
  user: User,
  edit db: State,
  edit tx: Tx,
  seen: Seen<Standing>,
  marks: Marks,
) {
  claim if succeeds { may_decide(old db, user, seen.value) }
  claim if succeeds {
    saved_case(db, user, seen.value.id) is some(case)
      and case.marks == marks
      and first_missing(case.marks, case.original.text()) is none
  }

  claim db.differs_only_in_case(old db, seen.value.id)

  // The time until a reminder doesn't start again.
  claim if seen.value.stage == :with_author { identical(db.waits, old db.waits) }

  var open = case_as_seen(db, user, seen)
  hiding.check_marks(marks, open.case.original)
  if marks != open.case.marks {
    notices.add(edit tx, open.post.author_id, :marks_changed, open.id)
  }

  open.change_marks(edit db, tx, marks)
}

// Whether the user is a moderator, and this is how someone else's hidden post stands now.
spec fn may_decide(db: State, user: User, seen: Standing) -> Bool {
  stored = db.cases.row(seen.id) else return false
  case = access.read_case(user, stored) else return false
  user.role >= Role.moderator.rank()
    and user.id != stored.owner
    and db.posts.row(case.post_id)?.status == some(:hidden(seen.id))
    and seen.marks == case.marks
    and seen.stage == case.stage
}

spec fn saved_case(db: State, user: User, id: Text) -> Case? {
  access.read_case(user, try db.cases.row(id))
}

const no_repair = "There's no repair waiting for a review."

fn case_as_seen(db: State, user: User, seen: Seen<Standing>) -> OpenCase {
  open = access.case_to_moderate(db, user, seen.value.id)
  seen.check_unchanged(Standing(open.id, open.case))
  open
}
