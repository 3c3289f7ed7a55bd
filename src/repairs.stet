// How an author repairs a hidden post.
import calls { Seen }
import server/backend { Tx, User }
import ../share/content { Content }
import ../share/marks { quoted, surviving }
import ../share/verdict { judge }
import ./access
import ./cases { Standing }
import ./posts
import ./state { State }

// Returns whether the post is back. If it isn't, the repair is waiting for a moderator.
export mutation submit(user: User, edit db: State, edit tx: Tx, id: Text, repair: Content) -> Bool {
  // The rules would all hold if every repair were refused, so this claims that a clean one isn't.
  claim if post_to_return(old db, user, id, repair) is some(post_id) {
    succeeds and db.posts.row(post_id)?.status == some(:shown(repair))
  }

  claim if fails or not result { db.differs_only_in_case(old db, id) }

  var open = access.case_to_repair(db, user, id)
  posts.check_title(open.case.original, repair)
  verdict = judge(open.case.original.text(), open.case.marks, repair.text())
  if verdict == :unrepaired {
    left = surviving(open.case.marks, repair.text())
    fail calls.invalid("Your repair still says {quoted(left)}.")
  }

  open.case.record(tx, :repaired(repair))
  if verdict == :clean { open.bring_back(tx, repair, :returned) }
  open.save(edit db)
  verdict == :clean
}

// The id of the user's hidden post, if this is a clean repair of it.
spec fn post_to_return(db: State, user: User, id: Text, repair: Content) -> Text? {
  case = try access.read_case(user, try db.cases.row(id))
  post = try db.posts.row(case.post_id)
  is_due = post.author_id == user.id
    and post.status == :hidden(id)
    and (repair.title is none) == (case.original.title is none)
    and judge(case.original.text(), case.marks, repair.text()) == :clean
  if is_due { case.post_id } else { none }
}

// Deletes a hidden post. Its case is kept, as the moderators' record.
export mutation give_up(user: User, edit db: State, edit tx: Tx, seen: Seen<Standing>) {
  var open = access.case_to_repair(db, user, seen.value.id)
  seen.check_unchanged(Standing(open.id, open.case))
  open.case.record(tx, :closed(:deleted))
  open.post.status = :deleted
  open.save(edit db)
}
