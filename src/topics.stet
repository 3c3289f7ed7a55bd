// Reading the forum.
import calls
import server/backend { User }
import ../share/content { Content, excerpt }
import ../share/marks { Mark }
import ../share/paging { nearest_page, on_page, page_of }
import ./access
import ./account { name_of }
import ./quotes { ShownQuote }
import ./state { Post, Revision, State, Topic }

pub data ListedTopic {
  key id: Text,
  title: Text,
  excerpt: Text,
  author: Text,
  reply_count: Int,
  active: Moment,
}

// `next` is what to pass as `before` for the following page, if there is one.
pub data TopicList { topics: List<ListedTopic>, next: Text? }

const topics_per_page = 25

// The topic with the latest post comes first.
export query list(_user: User, db: State, before: Text?) -> TopicList {
  latest_first = db.topics.all_by(it => it.active).reversed()
  page = latest_first.page(before else "", topics_per_page, (id, topic) => listed(db, id, topic))
  TopicList { topics: page.items, next: page.next }
}

fn listed(db: State, id: Str, topic: Topic) -> ListedTopic? {
  opening = try db.posts.get(id)
  reply_count = db.posts.count_by(it => it.topic, id) - 1
  if opening.status == :deleted and reply_count == 0 { return none }
  ListedTopic {
    id,
    title: title_of(db, id),
    excerpt: excerpt(opening.content()?.body else ""),
    author: name_of(db, opening.author_id),
    reply_count,
    active: topic.active,
  }
}

// A topic's title is hidden along with the post that opens it.
pub fn title_of(db: State, topic_id: Str) -> Text {
  match db.posts.get(topic_id)?.status {
    some(:shown(content)) => content.title else ""
    some(:hidden(_)) => "Hidden for repair"
    else => "Deleted topic"
  }
}

// What only a hidden post's author and the moderators are sent.
pub data HiddenWords { case_id: Text, original: Content, marks: List<Mark>, is_in_review: Bool }

pub type Showing = shown(Content) | hidden(HiddenWords?) | deleted

pub data ThreadPost {
  key id: Text,
  number: Int,
  author: Text,
  written: Moment,
  showing: Showing,
  quote: ShownQuote?,
  revision: Revision,
  version: Int,
  is_mine: Bool,
  may_edit: Bool,
  may_remove_quote: Bool,
  may_moderate: Bool,
}

// One page of a topic.
pub data Thread { title: Text, posts: List<ThreadPost>, page: Size, page_count: Size }

// If there's no such page, this gives the nearest one.
export query thread(user: User, db: State, id: Text, page: Int) -> Thread {
  post_ids = db.posts.all_with_key(it => it.topic, id).keys()
  if post_ids.is_empty() { fail calls.not_found("There's no such topic.") }

  posts = db.posts.get_all(on_page(post_ids, page))
  Thread {
    title: title_of(db, id),
    posts: posts.map(((post_id, post)) => in_thread(db, user, post_id, post)),
    page: nearest_page(page, post_ids.size),
    page_count: page_of(post_ids.size),
  }
}

fn in_thread(db: State, user: User, id: Str, post: Post) -> ThreadPost {
  showing: Showing = match post.status {
    :shown(content) => :shown(content)
    :hidden(case_id) => :hidden(hidden_words(db, user, case_id))
    :deleted => :deleted
  }

  // A reply's quote is only for those who can read the reply.
  quote = if showing is :shown(_) | :hidden(some(_)) { db.quotes.get(id) } else { none }
  ThreadPost {
    id,
    number: post.place.number,
    author: name_of(db, post.author_id),
    written: post.place.written,
    showing,
    quote: quote.map(it => quotes.shown(db, it)),
    revision: post.revision,
    version: post.version,
    is_mine: access.is_author(user, post),
    may_edit: access.may_edit(user, post),
    may_remove_quote: quote is not none and access.may_remove_quote(user, post),
    may_moderate: access.may_moderate(user, post.author_id),
  }
}

fn hidden_words(db: State, user: User, case_id: Str) -> HiddenWords? {
  case = try access.find_case(db, user, case_id)
  HiddenWords {
    case_id,
    original: case.original,
    marks: case.marks,
    is_in_review: case.stage is :in_review(_),
  }
}
