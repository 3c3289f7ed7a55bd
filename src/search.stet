// Searching the posts that are shown. A hidden one isn't found, even by those who may read it.
import text_search
import unicode
import server/backend { User }
import ../share/content { excerpt }
import ./account { name_of }
import ./state { State }
import ./topics

pub data Match {
  key id: Text,
  topic_id: Text,
  topic_title: Text,
  number: Int,
  author: Text,
  excerpt: Text,
}

pub data Matches { newest: List<Match> = [], has_more: Bool = false }

const max_matches = 50

// Finds the posts that have every word of `typed`.
export query find(_user: User, db: State, typed: Text) -> Matches {
  wanted = unicode.words(typed.first_bytes(200)).map(word => text_search.fold(word))
  var matches = Matches {}
  if wanted.is_empty() { return matches }

  for row in db.posts.all().reversed() {
    post = row.value()
    content = post.content() else continue
    text = text_search.fold(content.text())
    if not wanted.all(word => text.contains(word)) { continue }
    if matches.newest.size == max_matches { return Matches { ..matches, has_more: true } }
    matches.newest.push(Match {
      id: row.key(),
      topic_id: post.place.topic_id,
      topic_title: topics.title_of(db, post.place.topic_id),
      number: post.place.number,
      author: name_of(db, post.author_id),
      excerpt: excerpt(content.body),
    })
  }

  matches
}
