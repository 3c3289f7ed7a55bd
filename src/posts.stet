// Writing posts.
import calls
import server/backend { Tx }
import ../share/content { Body, Content, Title }
import ./state { Place, Post, State, Topic }

// A post as someone saw it when they chose to act on it.
pub data ShownPost { id: Text, content: Content }

pub fn ShownPost.new(id: Str, post: Post) -> ShownPost {
  match post.status {
    :shown(content) => ShownPost { id, content }
    :hidden(_) => fail calls.invalid("A moderator has already hidden that post.")
  }
}

// Returns the new topic's id.
export mutation start_topic(edit db: State, edit tx: Tx, title: Title, body: Body) -> Text {
  id = tx.new_id()
  _ = add_post(edit db, tx, id, topic_id: id, content: Content { title, body })
  id
}

// Returns the reply's number in its topic.
export mutation reply(edit db: State, edit tx: Tx, topic_id: Text, body: Body) -> Int {
  if not db.topics.has(topic_id) { fail calls.not_found("There's no such topic.") }
  id = tx.new_id()
  add_post(edit db, tx, id, topic_id, Content { body })
}

fn add_post(edit db: State, tx: Tx, id: Str, topic_id: Str, content: Content) -> Int {
  number = db.posts.count_by(it => it.topic, topic_id) + 1
  place = Place { topic_id, number, written: tx.now }
  db.posts.insert(id, Post { author_id: tx.user_id, place, status: :shown(content) })
  db.topics.put(topic_id, Topic { active: tx.now })
  number
}
