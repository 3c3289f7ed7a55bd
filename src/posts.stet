// Writing posts.
import calls
import server/backend { Tx }
import ../share/content { Body, Content, Title }
import ./state { Place, Post, State, Topic }

// Returns the new topic's id.
export mutation start_topic(edit db: State, edit tx: Tx, title: Title, body: Body) -> Text {
  id = tx.new_id()
  _ = add_post(edit db, tx, id, topic_id: id, content: Content { title, body })
  id
}

// Returns the reply's number in its topic.
export mutation reply(edit db: State, edit tx: Tx, topic_id: Text, body: Body) -> Int {
  if not db.topics.has(topic_id) { fail calls.not_found("There's no such topic.") }
  id = tx.new_id()
  add_post(edit db, tx, id, topic_id, Content { body })
}

fn add_post(edit db: State, tx: Tx, id: Str, topic_id: Str, content: Content) -> Int {
  number = db.posts.count_by(it => it.topic, topic_id) + 1
  place = Place { topic_id, number, written: tx.now }
  db.posts.insert(id, Post { author_id: tx.user_id, place, content })
  db.topics.put(topic_id, Topic { active: tx.now })
  number
}
