// The tests behind `State.rules`. The mutations make their own checks and call none of these, so a
// slip in one of them isn't repeated here.
part of state

fn is_other_moderator(tx: Tx, author_id: Str) -> Bool {
  tx.role >= Role.moderator.rank() and tx.user_id != author_id
}

fn unsealed(stored: PrivateCase?) -> Case? {
  row = try stored
  row.read(private_rows.read_as(row.owner))
}

// ## Authorship

fn names_are_own(before: State, after: State, tx: Tx) -> Bool {
  after.names.all_changes(before.names, (id, _, now) => {
    id == tx.user_id or may_name_another(tx.role, tx.members.get(id), now)
  })
}

// Staff type a name in an invitation, and remove it if that's withdrawn. Otherwise they can only
// reset it.
fn may_name_another(role: Int, other: members.Member?, name: UserName?) -> Bool {
  if role < Role.moderator.rank() { return false }
  member = other else return name is none
  (member.role < role or role >= Role.admin.rank()) and (member.invited or name == name_after_reset)
}

fn posts_are_own(before: State, after: State, tx: Tx) -> Bool {
  after.posts.all_new_values(before.posts, post => post.author_id, id => id == tx.user_id)
}

fn reports_are_own(before: State, after: State, tx: Tx) -> Bool {
  after.reports.all_changes(before.reports, (key, _, now) => now is none or key.1 == tx.user_id)
}

fn allowances_are_own(before: State, after: State, tx: Tx) -> Bool {
  after.sent.all_changes(before.sent, (key, _, _) => key.0 == tx.user_id)
}

fn switches_are_own(before: State, after: State, tx: Tx) -> Bool {
  after.mail_switches.all_changes(before.mail_switches, (id, _, _) => id == tx.user_id)
}

fn repairs_are_own(before: State, after: State, tx: Tx) -> Bool {
  after.cases.all_changes(before.cases, (_, was, now) => {
    stage = unsealed(now)?.stage
    stage is not some(:in_review(_)) or now?.owner == tx.user_id or unsealed(was)?.stage == stage
  })
}

// ## Hiding

// A post that has just been hidden has a case that belongs to its author, with its words as they
// were.
fn hides_properly(before: State, after: State, tx: Tx) -> Bool {
  after.posts.all_changes(before.posts, (_, was, now) => {
    post = now else return true
    :hidden(case_id) = post.status else return true
    if was?.status == post.status { return true }
    stored = after.cases.get(case_id)
    case = unsealed(stored) else return false
    is_other_moderator(tx, post.author_id)
      and stored?.owner == post.author_id
      and was?.status == some(:shown(case.original))
  })
}

fn marks_properly(before: State, after: State, tx: Tx) -> Bool {
  after.cases.all_changes(before.cases, (_, was, now) => {
    stored = now else return true
    case = unsealed(now) else return false
    if unsealed(was)?.marks == case.marks { return true }
    is_other_moderator(tx, stored.owner) and first_missing(case.marks, case.original.text()) is none
  })
}

fn originals_stay(before: State, after: State) -> Bool {
  after.cases.all_changes(before.cases, (_, was, now) => {
    was is none or (was?.owner == now?.owner and unsealed(was)?.original == unsealed(now)?.original)
  })
}

// ## Returning and editing

// The case is read as it was before the change, so that no change can loosen it and use it at once.
fn returns_properly(before: State, after: State, tx: Tx) -> Bool {
  after.posts.all_changes(before.posts, (_, old_post, new_post) => {
    (some(was), some(post)) = (old_post, new_post) else return true
    (:hidden(case_id), :shown(content)) = (was.status, post.status) else return true
    case = unsealed(before.cases.get(case_id)) else return false
    if content != case.original and post.revision != :repaired { return false }
    if is_other_moderator(tx, was.author_id) {
      return case.stage == :in_review(content) or content == case.original
    }

    tx.user_id == was.author_id
      and judge(case.original.text(), case.marks, content.text()) == :clean
  })
}

fn edits_properly(before: State, after: State, tx: Tx) -> Bool {
  after.posts.all_changes(before.posts, (_, old_post, new_post) => {
    (some(was), some(post)) = (old_post, new_post) else return true
    if was.revision == :repaired and post.revision != :repaired { return false }
    if was.status == post.status { return true }
    match (was.status, post.status) {
      (:shown(_), :shown(_)) => tx.user_id == was.author_id and was.revision != :repaired
      (_, :deleted) => tx.user_id == was.author_id
      (:deleted, _) => false
      else => true  // Hiding and returning have rules of their own.
    }
  })
}

fn places_stay(before: State, after: State) -> Bool {
  after.posts.all_changes(before.posts, (_, was, now) => {
    was is none or (was?.author_id == now?.author_id and was?.place == now?.place)
  })
}

// ## Quotes

// A quote is only saved along with a new reply, and has what its post says at that moment.
fn quotes_are_true(before: State, after: State) -> Bool {
  after.quotes.all_changes(before.quotes, (reply_id, _, now) => {
    quote = now else return true
    (some(reply), some(post)) =
      (after.posts.get(reply_id), before.posts.get(quote.post_id)) else return false
    :shown(content) = post.status else return false
    not before.posts.has(reply_id)
      and reply.place.topic_id == post.place.topic_id
      and quote.version == post.version
      and is_opening(quote.words, content.body)
  })
}

fn is_opening(words: Str, body: Str) -> Bool {
  if body.char_count() <= 300 { return words == body }
  words.strip_suffix("…") is some(start) and start.char_count() == 300 and body.starts_with(start)
}

fn removes_quotes_properly(before: State, after: State, tx: Tx) -> Bool {
  after.quotes.all_changes(before.quotes, (reply_id, was, _) => {
    was is none
      or before.posts.get(reply_id)?.author_id == tx.user_id
      or tx.role >= Role.moderator.rank()
  })
}

// This reads a quote's saved words, since those that are withheld now may be shown later.
fn returned_quotes_are_clean(before: State, after: State) -> Bool {
  after.posts.all_changes(before.posts, (id, old_post, new_post) => {
    (some(was), some(post)) = (old_post, new_post) else return true
    (:hidden(case_id), :shown(content)) = (was.status, post.status) else return true
    case = unsealed(before.cases.get(case_id)) else return false
    quote = after.quotes.get(id) else return true
    content == case.original or surviving(case.marks, quote.words).is_empty()
  })
}

// ## Mail

fn waits_properly(before: State, after: State) -> Bool {
  after.waits.all_changes(before.waits, (id, was, now) => {
    now is none or was is not none or is_with_author(after.cases.get(id))
  })
    and after.cases.all_changes(before.cases, (id, _, now) => {
      is_with_author(now) or not after.waits.has(id)
    })
}

fn is_with_author(stored: PrivateCase?) -> Bool { unsealed(stored)?.stage == some(:with_author) }

fn arrivals_are_others(before: State, after: State) -> Bool {
  after.arrivals.all_changes(before.arrivals, (key, _, now) => {
    now is none or (after.posts.get(key.1) is some(post) and post.author_id != key.0)
  })
}
