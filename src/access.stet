// Who may see and do what. Queries and mutations ask here, and don't test the user themselves.
// The accounts library makes two tests of its own: that `Staff` is a moderator, and whose account
// they may change. Claims and the store's rules spell out ranks too, since they check this file.
import calls
import server/backend { Staff, User }
import server/members { Member, Members }
import server/private_rows
import ./account { wants_mail }
import ./case_changes { OpenCase }
import ./letters { Letter }
import ./roles { Role }
import ./saved_case { Case, PrivateCase, Queue }
import ./state { Post, State }

pub fn is_moderator(user: User) -> Bool { user.role >= Role.moderator.rank() }

pub fn is_admin(user: User) -> Bool { user.role >= Role.admin.rank() }

pub fn may_moderate(user: User, author_id: Str) -> Bool {
  is_moderator(user) and user.id != author_id
}

pub fn has_hourly_limits(user: User) -> Bool { not is_moderator(user) }

pub fn check_moderator(user: User) {
  if not is_moderator(user) { fail calls.forbidden("Only moderators can do that.") }
}

fn check_may_moderate(user: User, author_id: Str) {
  if not may_moderate(user, author_id) {
    fail calls.forbidden("You can't moderate your own post. Another moderator has to.")
  }
}

// ## People

pub fn check_may_give_roles(staff: Staff) {
  if staff.role < Role.admin.rank() { fail calls.forbidden("You aren't allowed to do that.") }
}

pub fn check_may_invite(staff: Staff, role: Role) {
  if role is not :member { check_may_give_roles(staff) }
}

// The accounts library has the same rule, and applies it by itself when someone is disabled.
pub fn may_disable(staff: Staff, member: Member) -> Bool {
  member.role < staff.role
    or (member.role == staff.role and staff.role >= Role.admin.rank() and member.id != staff.id)
}

pub fn check_may_reset_name(staff: Staff, member: Member) {
  if not may_disable(staff, member) {
    fail calls.forbidden("You can only reset the name of someone whom you could disable.")
  }
}

// The ids of those who may moderate this author's posts.
pub fn moderators_for(everyone: Members, author_id: Str) -> List<Text> {
  claim not result.has(author_id)

  everyone.list().items
    .filter(member => member.role >= Role.moderator.rank() and member.id != author_id)
    .map(member => member.id)
}

pub fn may_be_mailed(db: State, member: Member, letter: Letter) -> Bool {
  spec is_for_staff = letter is :work_waiting(_, _) | :about_case(:second_look, _)
  claim result
    == not (db.mail_switches.row(member.id) == some(false)
      or member.disabled
      or member.invited
      or (is_for_staff and member.role < Role.moderator.rank()))

  if letter.is_for_moderators() and member.role < Role.moderator.rank() { return false }
  wants_mail(db, member.id) and not member.disabled and not member.invited
}

// ## Posts
// Every member may read every row of these, since a hidden post's words aren't in its row.

pub fn post(db: State, id: Str) -> Post {
  db.posts.get(id) else fail calls.not_found("There's no such post.")
}

pub fn is_author(user: User, saved: Post) -> Bool { saved.author_id == user.id }

pub fn own_post(db: State, user: User, id: Str) -> Post {
  found = post(db, id)
  if not is_author(user, found) { fail calls.forbidden("That isn't your post.") }
  found
}

pub fn may_edit(user: User, saved: Post) -> Bool {
  is_author(user, saved) and saved.revision != :repaired
}

pub fn post_to_edit(db: State, user: User, id: Str) -> Post {
  found = own_post(db, user, id)
  if not may_edit(user, found) {
    fail calls.forbidden("A post that has been repaired can't be edited.")
  }

  found
}

pub fn may_remove_quote(user: User, reply: Post) -> Bool {
  is_author(user, reply) or is_moderator(user)
}

pub fn check_may_remove_quote(db: State, user: User, reply_id: Str) {
  if not may_remove_quote(user, post(db, reply_id)) {
    fail calls.forbidden("Only its author or a moderator can remove a reply's quote.")
  }
}

pub fn post_to_moderate(db: State, user: User, id: Str) -> Post {
  check_moderator(user)
  found = post(db, id)
  check_may_moderate(user, found.author_id)
  found
}

// ## Reports

pub fn post_to_report(db: State, user: User, id: Str) -> Post {
  found = post(db, id)
  if is_author(user, found) { fail calls.forbidden("You can't report your own post.") }
  found
}

// A moderator isn't told about reports of their own posts.
pub fn reported_post_ids(db: State, user: User) -> List<Text> {
  claim if succeeds {
    user.role >= Role.moderator.rank() and every id in result {
      db.posts.row(id) is some(its_post) and its_post.author_id != user.id
    }
  }

  check_moderator(user)
  unchecked_reported_post_ids(db, user.id)
}

// This doesn't check that they're a moderator. It's for their mail, which `may_be_mailed` checks.
pub fn unchecked_reported_post_ids(db: State, moderator_id: Str) -> List<Text> {
  claim every id in result {
    db.posts.row(id) is some(row) and row.author_id != moderator_id
  }

  var ids = List<Text>()
  for (id, _) in db.reports.all().keys() {
    if ids.last() == id { continue }
    its_post = db.posts.get(id) else panic("a post's row is never removed")
    if its_post.author_id != moderator_id { ids.push(id) }
  }

  ids
}

// ## Cases

// A moderator isn't asked to review their own repairs.
pub fn review_case_ids(db: State, user: User) -> List<Text> {
  check_moderator(user)
  unchecked_review_case_ids(db, user.id)
}

// This doesn't check that they're a moderator. It's for their mail, which `may_be_mailed` checks.
pub fn unchecked_review_case_ids(db: State, moderator_id: Str) -> List<Text> {
  var ids = List<Text>()
  for row in db.cases.all_by(it => it.queue).under(Queue.in_review.name) {
    if row.value().owner != moderator_id { ids.push(row.key()) }
  }

  ids
}

// This is the only way for a query or a mutation to look inside a case, as main.stet claims.
pub fn read_case(user: User, stored: PrivateCase) -> Case? {
  claim (result is not none) == (user.id == stored.owner or user.role >= Role.moderator.rank())

  if user.id != stored.owner and not is_moderator(user) { return none }
  stored.read(private_rows.read_as(stored.owner))
}

// Returns none if the user may not read it.
pub fn find_case(db: State, user: User, id: Str) -> Case? { read_case(user, try db.cases.get(id)) }

// Returns the case with its post. Anyone who may not read it is told that it doesn't exist.
pub fn case_and_post(db: State, user: User, id: Str) -> (Case, Post) {
  if db.cases.get(id) is some(stored) and read_case(user, stored) is some(case) {
    its_post = post(db, case.post_id)
    if its_post.author_id != stored.owner { panic("a case belongs to its post's author") }
    return (case, its_post)
  }

  fail calls.not_found("There's nothing here that you can see.")
}

fn open_case(db: State, user: User, id: Str) -> OpenCase {
  (case, its_post) = case_and_post(db, user, id)
  if its_post.status != :hidden(id) { fail calls.invalid("That has already been settled.") }
  OpenCase { id, case, post: its_post }
}

pub fn case_to_repair(db: State, user: User, id: Str) -> OpenCase {
  open = open_case(db, user, id)
  if not is_author(user, open.post) { fail calls.forbidden("Only its author can repair a post.") }
  open
}

pub fn case_to_moderate(db: State, user: User, id: Str) -> OpenCase {
  check_moderator(user)
  open = open_case(db, user, id)
  check_may_moderate(user, open.post.author_id)
  open
}
