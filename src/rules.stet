// What `State.rules` asks of each row that a change touches. The mutations don't call any of this,
// so a slip in one of them isn't repeated here.
part of state

fn is_other_moderator(tx: Tx, author_id: Str) -> Bool {
  tx.role >= Role.moderator.rank() and tx.user_id != author_id
}

fn unsealed(stored: PrivateCase) -> Case? { stored.read(private_rows.read_as(stored.owner)) }

// A post that has just been hidden has a case that belongs to its author, with its words as they
// were.
fn is_hidden_properly(after: State, tx: Tx, was: Post?, post: Post) -> Bool {
  :hidden(case_id) = post.status else return true
  if was?.status == post.status { return true }
  stored = after.cases.get(case_id) else return false
  case = unsealed(stored) else return false
  is_other_moderator(tx, post.author_id)
    and stored.owner == post.author_id
    and was?.status == some(:shown(case.original))
}

fn is_marked_properly(tx: Tx, was: PrivateCase?, stored: PrivateCase) -> Bool {
  case = unsealed(stored) else return false
  if was is some(earlier) and unsealed(earlier)?.marks == case.marks { return true }
  is_other_moderator(tx, stored.owner) and first_missing(case.marks, case.original.text()) is none
}

fn keeps_original(was: PrivateCase, stored: PrivateCase) -> Bool {
  was.owner == stored.owner and unsealed(was)?.original == unsealed(stored)?.original
}

fn is_repaired_by_author(tx: Tx, was: PrivateCase?, stored: PrivateCase) -> Bool {
  stage = unsealed(stored)?.stage
  if stage is not some(:in_review(_)) { return true }
  tx.user_id == stored.owner or (was is some(earlier) and unsealed(earlier)?.stage == stage)
}

// The case is read as it was before the change, so that no change can loosen it and use it at once.
fn may_return(before: State, tx: Tx, was: Post, post: Post) -> Bool {
  :hidden(case_id) = was.status else return true
  :shown(content) = post.status else return true
  stored = before.cases.get(case_id) else return false
  case = unsealed(stored) else return false
  if content != case.original and post.revision != :repaired { return false }
  if is_other_moderator(tx, was.author_id) {
    return case.stage == :in_review(content) or content == case.original
  }

  tx.user_id == was.author_id and judge(case.original.text(), case.marks, content.text()) == :clean
}

fn is_edited_properly(tx: Tx, was: Post, post: Post) -> Bool {
  if was.revision == :repaired and post.revision != :repaired { return false }
  if was.status == post.status { return true }
  match (was.status, post.status) {
    (:shown(_), :shown(_)) => tx.user_id == was.author_id and was.revision != :repaired
    (_, :deleted) => tx.user_id == was.author_id
    (:deleted, _) => false
    else => true  // Hiding and returning have rules of their own.
  }
}
