// Writing posts.
import calls { Edit, Seen }
import server/backend { Tx, User }
import ../share/content { Body, Content, Title }
import ./access
import ./allowances
import ./quotes { Choice }
import ./reports
import ./state { Place, Post, State, Topic }

// A post as someone saw it when they chose to act on it.
pub data ShownPost { id: Text, content: Content }

pub fn ShownPost.new(id: Str, post: Post) -> ShownPost {
  match post.status {
    :shown(content) => ShownPost { id, content }
    :hidden(_) => fail calls.invalid("A moderator has already hidden that post.")
    :deleted => fail calls.invalid("That post has been deleted.")
  }
}

// Returns the new topic's id.
export mutation start_topic(
  user: User,
  edit db: State,
  edit tx: Tx,
  title: Title,
  body: Body,
) -> Text {
  claim succeeds == allowances.has_room(old db, user, :posts, tx.now)
  claim if succeeds { allowances.is_counted(old db, db, user, :posts, tx.now) }

  id = tx.new_id()
  _ = add_post(edit db, user, tx, id, topic_id: id, content: Content { title, body })
  id
}

// Returns the reply's number in its topic.
export mutation reply(
  user: User,
  edit db: State,
  edit tx: Tx,
  topic_id: Text,
  body: Body,
  quote: Choice? = none,
) -> Int {
  claim succeeds
    == ((old db).topics.row(topic_id) is not none
      and (quote is none or quote is some(choice) and quotes.is_quotable(old db, topic_id, choice))
      and allowances.has_room(old db, user, :posts, tx.now))
  claim if succeeds { allowances.is_counted(old db, db, user, :posts, tx.now) }

  // It adds one post, which has just the writer's own words, and the quote that they chose.
  claim if succeeds {
    any added: Text {
      (old db).posts.row(added) is none
        and db.posts.row(added) is some(post)
        and post.status == :shown(Content { body })
        and db.posts.differs_only_at(old db.posts, added)
        and db.quotes.differs_only_at(old db.quotes, added)
        and match quote {
          some(choice) => db.quotes.row(added) is some(saved)
            and saved.post_id == choice.post_id
            and saved.version == choice.version
          none => identical(db.quotes, old db.quotes)
        }
    }
  }

  claim identical(db, State {
    ..old db,
    posts: db.posts,
    quotes: db.quotes,
    topics: db.topics,
    sent: db.sent,
  })

  if not db.topics.has(topic_id) { fail calls.not_found("There's no such topic.") }
  id = tx.new_id()
  if quote is some(choice) { db.quotes.insert(id, quotes.chosen(db, topic_id, choice)) }
  add_post(edit db, user, tx, id, topic_id, Content { body })
}

fn add_post(edit db: State, user: User, tx: Tx, id: Str, topic_id: Str, content: Content) -> Int {
  allowances.spend(edit db, user, :posts, tx.now)
  number = db.posts.count_by(it => it.topic, topic_id) + 1
  place = Place { topic_id, number, written: tx.now }
  db.posts.insert(id, Post { author_id: tx.user_id, place, status: :shown(content) })
  db.topics.put(topic_id, Topic { active: tx.now })
  number
}

export mutation update(user: User, edit db: State, id: Text, change: Edit<Content>) -> Content {
  // That's how a quote, or a writer's choice of one, is known to be from before the edit.
  claim if (old db).posts.row(id) is some(was) and db.posts.row(id) is some(now) {
    now.version == was.version + Int(now.status != was.status)
  }

  claim identical(db.quotes, old db.quotes)

  saved = access.post_to_edit(db, user, id)
  shown = ShownPost(id, saved)
  content = change.over(shown.content)
  check_title(shown.content, content)
  if content != shown.content {
    db.posts.put(id, Post {
      ..saved,
      status: :shown(content),
      revision: :edited,
      version: saved.version + 1,
    })
  }

  content
}

pub fn check_title(was: Content, now: Content) {
  if (was.title is none) != (now.title is none) {
    fail calls.invalid("A topic needs a title, and a reply can't have one.")
  }
}

// The post's row stays, so that the others keep their numbers.
export mutation delete(user: User, edit db: State, seen: Seen<ShownPost>) {
  claim succeeds
    == ((old db).posts.row(seen.value.id) is some(post)
      and post.author_id == user.id
      and post.status == :shown(seen.value.content))

  id = seen.value.id
  saved = access.own_post(db, user, id)
  seen.check_unchanged(ShownPost(id, saved))
  db.posts.put(id, Post { ..saved, status: :deleted })
  reports.clear(edit db, id)
}
