// How a moderator hides a post.
import calls { Seen }
import server/backend { Tx, User }
import ../share/content { Content }
import ../share/marks { Mark, Marks, first_missing }
import ./access
import ./account { name_of }
import ./case_changes
import ./notices
import ./posts { ShownPost }
import ./reports
import ./roles { Role }
import ./saved_case { Case }
import ./state { Post, State, Wait }

pub data PostToHide { post: ShownPost, author: Text, topic_id: Text, number: Int }

export query post(user: User, db: State, id: Text) -> PostToHide {
  saved = access.post_to_moderate(db, user, id)
  PostToHide {
    post: ShownPost(id, saved),
    author: name_of(db, saved.author_id),
    topic_id: saved.place.topic_id,
    number: saved.place.number,
  }
}

// Moves the post's words into a new case, and returns the case's id.
export mutation hide(
  user: User,
  edit db: State,
  edit tx: Tx,
  seen: Seen<ShownPost>,
  marks: Marks,
) -> Text {
  // It's refused unless the post still says just what the moderator was shown, and a fair request
  // never is.
  spec was = (old db).posts.row(seen.value.id)
  claim succeeds
    == (was is some(post)
      and post.status == :shown(seen.value.content)
      and user.role >= Role.moderator.rank()
      and user.id != post.author_id
      and first_missing(marks, seen.value.content.text()) is none)

  // Those words go into the case, and no other post is hidden with them.
  claim if succeeds and was is some(post) {
    db.cases.row(result) is some(stored)
      and access.read_case(user, stored) is some(opened)
      and opened.post_id == seen.value.id
      and opened.original == seen.value.content
      and opened.marks == marks
      and db.posts.row(seen.value.id) == Post { ..post, status: :hidden(result) }
      and db.posts.differs_only_at(old db.posts, seen.value.id)
  }

  // They're copied nowhere else.
  claim if succeeds {
    identical(db, State {
      ..old db,
      posts: db.posts,
      cases: db.cases,
      reports: db.reports,
      waits: db.waits,
    })
      and db.cases.differs_only_at(old db.cases, result)
      and db.waits.differs_only_at(old db.waits, result)
      and every key: (Text, Text) {
        db.reports.row(key) is none or db.reports.row(key) == (old db).reports.row(key)
      }
  }

  claim if succeeds { db.waits.row(result) == Wait { since: tx.now } }

  post_id = seen.value.id
  saved = access.post_to_moderate(db, user, post_id)
  shown = ShownPost(post_id, saved)
  seen.check_unchanged(shown)
  check_marks(marks, shown.content)

  case = Case { post_id, moderator_id: user.id, opened: tx.now, original: shown.content, marks }
  id = case_changes.open(edit db, edit tx, saved, case)
  reports.clear(edit db, post_id)
  notices.add(edit tx, saved.author_id, :hidden, id)
  id
}

pub fn check_marks(marks: [Mark], content: Content) {
  if first_missing(marks, content.text()) is some(mark) { fail calls.invalid(mark.not_found()) }
}
