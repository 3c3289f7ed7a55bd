// Every change to a case, with what that does to its post, the post's quote and the wait for a
// reminder. Each function saves all of its work. Its caller has checked that it's allowed, and
// queues any mail.
import server/backend { Tx }
import server/private_rows { Private }
import ../share/content { Content }
import ../share/marks { Marks }
import ./saved_case { Case, Note, Outcome, Step }
import ./state { Post, State, Wait }

// Hides the post behind this new case, and returns the case's id.
pub fn open(edit db: State, edit tx: Tx, post: Post, case: Case) -> Text {
  id = tx.new_id()
  db.cases.insert(id, Private(post.author_id, case))
  db.posts.put(case.post_id, Post { ..post, status: :hidden(id) })
  start_wait(edit db, tx, id)
  id
}

// A hidden post and its case. access.stet gives one to those who may change it.
pub data OpenCase { id: Text, case: Case, post: Post }

// ## What its author does

pub fn OpenCase.return_at_once(edit self, edit db: State, tx: Tx, repair: Content) {
  @case.record(tx, :repaired(repair))
  @publish(edit db, tx, repair, :returned)
}

pub fn OpenCase.send_to_review(edit self, edit db: State, tx: Tx, repair: Content) {
  @save(edit db, tx, :repaired(repair))
}

pub fn OpenCase.delete_post(edit self, edit db: State, tx: Tx) {
  @post.status = :deleted
  @save(edit db, tx, :closed(:deleted))
}

// ## What a moderator does

pub fn OpenCase.approve(edit self, edit db: State, tx: Tx, repair: Content) {
  @publish(edit db, tx, repair, :approved)
}

pub fn OpenCase.decline(edit self, edit db: State, tx: Tx, note: Note) {
  @save(edit db, tx, :declined(note))
}

pub fn OpenCase.lift(edit self, edit db: State, tx: Tx) {
  @post.status = :shown(@case.original)
  @save(edit db, tx, :closed(:lifted))
}

pub fn OpenCase.change_marks(edit self, edit db: State, tx: Tx, marks: Marks) {
  @case.marks = marks
  @save(edit db, tx, :changed_marks)
}

// ## Saving

fn OpenCase.publish(edit self, edit db: State, tx: Tx, repair: Content, outcome: Outcome) {
  @post.status = :shown(repair)

  // A moderator can approve a repair that changes nothing.
  if repair != @case.original {
    @post.revision = :repaired
    @post.version += 1
  }

  db.remove_quote_if_marked(@case.post_id, @case.marks)
  @save(edit db, tx, :closed(outcome))
}

// A wait starts each time that the case is handed to its author, and ends when it leaves them.
fn OpenCase.save(edit self, edit db: State, tx: Tx, step: Step) {
  @case.record(tx, step)
  db.cases.put(@id, Private(@post.author_id, @case))
  db.posts.put(@case.post_id, @post)
  if step is :declined(_) { start_wait(edit db, tx, @id) }
  if @case.stage != :with_author { db.waits.remove(@id) }
}

fn start_wait(edit db: State, tx: Tx, case_id: Str) {
  db.waits.put(case_id, Wait { since: tx.now })
}
