// The forum's topics.
import server/backend { Tx, User }
import ../share/content { Body, Content, Title }
import ./account
import ./state { Post, State }

pub data ListedTopic { key id: Text, title: Text, author: Text, active: Moment }

// `next` is what to pass as `before` for the following page, if there is one.
pub data TopicList { topics: List<ListedTopic>, next: Text? }

const topics_per_page = 25

export query list(_user: User, db: State, before: Text?) -> TopicList {
  page = db.posts.all().reversed().page(before else "", topics_per_page, (id, post) => ListedTopic {
    id,
    title: post.content.title else "",
    author: account.name_of(db, post.author_id),
    active: post.written,
  })

  TopicList { topics: page.items, next: page.next }
}

// Returns the new topic's id.
export mutation start(edit db: State, edit tx: Tx, title: Title, body: Body) -> Text {
  id = tx.new_id()
  db.posts.insert(id, Post {
    author_id: tx.user_id,
    written: tx.now,
    content: Content { title, body },
  })

  id
}
