// How an author repairs a hidden post.
import calls { Seen }
import server/backend { Tx, User }
import ../share/content { Content }
import ../share/marks { quoted, surviving }
import ../share/verdict { Verdict, cuts_unmarked_word, judge }
import ./access
import ./alerts
import ./cases { Standing }
import ./notices
import ./posts
import ./state { State }

// Returns whether the post is back. If it isn't, the repair is waiting for a moderator.
export mutation submit(user: User, edit db: State, edit tx: Tx, id: Text, repair: Content) -> Bool {
  // The rules would all hold if every repair were refused, so this claims that a clean one isn't.
  claim if post_and_verdict(old db, user, id, repair) is some((post_id, :clean)) {
    succeeds and result and db.posts.row(post_id)?.status == some(:shown(repair))
  }

  // Nor is one that needs a review. It waits for that, just as it was written.
  claim if post_and_verdict(old db, user, id, repair)
      is some((_, :rewritten | :trimmed | :doubtful)) {
    succeeds
      and not result
      and db.cases.row(id) is some(stored)
      and access.read_case(user, stored)?.stage == some(:in_review(repair))
  }

  // A repair never changes what it's judged against.
  claim db.cases.differs_only_at(old db.cases, id)
  claim if fails {
    db.cases.row(id) == (old db).cases.row(id)
  } else {
    (old db).cases.row(id) is some(stored_before)
      and db.cases.row(id) is some(stored)
      and stored.owner == stored_before.owner
      and access.read_case(user, stored_before) is some(was)
      and access.read_case(user, stored) is some(now)
      and now.marks == was.marks
      and now.original == was.original
  }

  // A reply that returns loses its quote exactly when that has a marked phrase.
  claim if succeeds and result {
    (old db).cases.row(id) is some(stored)
      and access.read_case(user, stored) is some(case)
      and db.lost_only_marked_quote(old db, case.post_id, case.marks)
  }

  // The two tables that are left out hold only times, under ids.
  claim if fails or not result {
    db.differs_only_in_case(
      State { ..old db, arrivals: db.arrivals, quiet_hours: db.quiet_hours },
      id,
    )
  }

  var open = access.case_to_repair(db, user, id)
  posts.check_title(open.case.original, repair)
  original = open.case.original.text()
  match judge(original, open.case.marks, repair.text()) {
    :clean => {
      open.return_at_once(edit db, tx, repair)
      if cuts_unmarked_word(original, open.case.marks, repair.text()) {
        notices.add(edit tx, open.case.moderator_id, :second_look, id)
      }

      true
    }
    :rewritten | :trimmed | :doubtful => {
      // A repair that replaces a waiting one is on the moderators' list already.
      if open.case.stage == :with_author {
        alerts.announce(edit db, edit tx, open.case.post_id, user.id)
      }

      open.send_to_review(edit db, tx, repair)
      false
    }
    :unrepaired => {
      left = surviving(open.case.marks, repair.text())
      fail calls.invalid("Your repair still says {quoted(left)}.")
    }
  }
}

// The id of the user's hidden post, and the verdict on this repair of it.
spec fn post_and_verdict(db: State, user: User, id: Text, repair: Content) -> (Text, Verdict)? {
  case = try access.read_case(user, try db.cases.row(id))
  post = try db.posts.row(case.post_id)
  is_fair = post.author_id == user.id
    and post.status == :hidden(id)
    and (repair.title is none) == (case.original.title is none)
  if not is_fair { return none }
  (case.post_id, judge(case.original.text(), case.marks, repair.text()))
}

// Deletes a hidden post. Its case is kept, as the moderators' record.
export mutation give_up(user: User, edit db: State, edit tx: Tx, seen: Seen<Standing>) {
  var open = access.case_to_repair(db, user, seen.value.id)
  seen.check_unchanged(Standing(open.id, open.case))
  open.delete_post(edit db, tx)
}
