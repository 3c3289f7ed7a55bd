// A hidden post and its case, which a mutation changes together.
import server/backend { Tx }
import server/private_rows { Private }
import ../share/content { Content }
import ./saved_case { Case, Outcome }
import ./state { Post, State }

pub data OpenCase { id: Text, case: Case, post: Post }

pub fn OpenCase.bring_back(edit self, edit db: State, tx: Tx, content: Content, outcome: Outcome) {
  @case.record(tx, :closed(outcome))
  @post.status = :shown(content)
  if content != @case.original {
    @post.revision = :repaired
    @post.version += 1
  }

  if outcome != :lifted { db.remove_quote_if_marked(@case.post_id, @case.marks) }
}

pub fn OpenCase.save(self, edit db: State) {
  db.cases.put(@id, Private(@post.author_id, @case))
  db.posts.put(@case.post_id, @post)
  if @case.stage != :with_author { db.waits.remove(@id) }
}
