// Quoting a post in a reply.
import calls
import ./access
import ./account { name_of }
import ./state { Quote, State }

// The post that a writer chose to quote, as it then stood. The server supplies the words itself.
pub data Choice { post_id: Text, version: Int }

// Returns the quote to save with a reply in this topic, or else refuses the reply.
pub fn chosen(db: State, topic_id: Str, choice: Choice) -> Quote {
  post = access.post(db, choice.post_id)
  if post.place.topic_id != topic_id {
    fail calls.invalid("A reply can only quote a post of its own topic.")
  }

  match post.status {
    :shown(content) if post.version == choice.version =>
      Quote(choice.post_id, post.version, content)
    :shown(_) => fail calls.invalid(
      "The post that you're quoting has changed. Quote it again, or take the quote off."
    )
    :hidden(_) => fail calls.invalid(
      "The post that you're quoting has been hidden. Take the quote off to send your reply."
    )
    :deleted => fail calls.invalid(
      "The post that you're quoting has been deleted. Take the quote off to send your reply."
    )
  }
}

pub spec fn is_quotable(db: State, topic_id: Str, choice: Choice) -> Bool {
  db.posts.row(choice.post_id) is some(post)
    and post.place.topic_id == topic_id
    and post.status is :shown(_)
    and post.version == choice.version
}

// A quote's words, or why it has none.
pub type Saying = current(Text) | edited_since(Text) | hidden | repaired | deleted

pub data ShownQuote { author: Text, number: Int, saying: Saying }

pub fn shown(db: State, quote: Quote) -> ShownQuote {
  post = db.posts.get(quote.post_id) else panic("a post's row is never removed")
  ShownQuote {
    author: name_of(db, post.author_id),
    number: post.place.number,
    saying: match (db.quoted_words(quote), post.status) {
      (some(words), _) if post.version == quote.version => :current(words)
      (some(words), _) => :edited_since(words)
      (none, :shown(_)) => :repaired
      (none, :hidden(_)) => :hidden
      (none, :deleted) => :deleted
    },
  }
}
