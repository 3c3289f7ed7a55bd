// Choosing, showing and removing a reply's quote. saved_quote.stet has the record itself.
import calls
import server/backend { User }
import ./access
import ./account { name_of }
import ./roles { Role }
import ./state { Post, Quote, State }

// The post that a writer chose to quote, as it then stood. The server supplies the words itself.
pub data Choice { post_id: Text, version: Int }

// Returns the quote to save with a reply in this topic, or else refuses the reply.
pub fn chosen(db: State, topic_id: Str, choice: Choice) -> Quote {
  post = access.post(db, choice.post_id)
  if post.place.topic_id != topic_id {
    fail calls.invalid("A reply can only quote a post of its own topic.")
  }

  match post.status {
    :shown(content) if post.version == choice.version =>
      Quote(choice.post_id, post.version, content)
    :shown(_) => fail calls.invalid(
      "The post that you're quoting has changed. Quote it again, or take the quote off."
    )
    :hidden(_) => fail calls.invalid(
      "The post that you're quoting has been hidden. Take the quote off to send your reply."
    )
    :deleted => fail calls.invalid(
      "The post that you're quoting has been deleted. Take the quote off to send your reply."
    )
  }
}

pub spec fn is_quotable(db: State, topic_id: Str, choice: Choice) -> Bool {
  db.posts.row(choice.post_id) is some(post)
    and post.place.topic_id == topic_id
    and post.status is :shown(_)
    and post.version == choice.version
}

// A quote is never changed or put back, so this needs no check of what the person was shown.
export mutation remove(user: User, edit db: State, reply_id: Text) {
  claim succeeds
    == ((old db).posts.row(reply_id) is some(reply)
      and (reply.author_id == user.id or user.role >= Role.moderator.rank()))
  claim if succeeds { db.quotes.row(reply_id) is none }
  claim identical(db, State { ..old db, quotes: db.quotes })
  claim db.quotes.differs_only_at(old db.quotes, reply_id)

  access.check_may_remove_quote(db, user, reply_id)
  db.quotes.remove(reply_id)
}

// A quote's words, or why it has none. Only one that hasn't been sent yet can be `outdated`.
pub type Saying = current(Text) | edited_since(Text) | outdated | hidden | repaired | deleted

pub data ShownQuote { author: Text, number: Int, saying: Saying }

pub fn shown(db: State, quote: Quote) -> ShownQuote {
  claim db.posts.row(quote.post_id) is some(source)
    and result.author == (db.names.row(source.author_id) else "")
    and result.number == source.place.number
    and match result.saying {
      :current(words) => db.quoted_words(quote) == words and source.version == quote.version
      :edited_since(words) => db.quoted_words(quote) == words and source.version != quote.version
      :hidden => source.status is :hidden(_)
      :deleted => source.status == :deleted
      :repaired => source.status is :shown(_) and db.quoted_words(quote) is none
      :outdated => false
    }

  post = db.posts.get(quote.post_id) else panic("a post's row is never removed")
  signed(db, post, match db.quoted_words(quote) {
    some(words) if post.version == quote.version => :current(words)
    some(words) => :edited_since(words)
    none => why_no_words(post)
  })
}

// What's above the reply box. The page keeps only the choice, so that the words go from there too
// if their post is hidden.
export query preview(_user: User, db: State, choice: Choice) -> ShownQuote {
  post = access.post(db, choice.post_id)
  if post.content() is some(content) and post.version == choice.version {
    return shown(db, Quote(choice.post_id, post.version, content))
  }

  signed(db, post, why_no_words(post))
}

fn signed(db: State, post: Post, saying: Saying) -> ShownQuote {
  ShownQuote { author: name_of(db, post.author_id), number: post.place.number, saying }
}

fn why_no_words(post: Post) -> Saying {
  match post.status {
    :shown(_) => if post.revision == :repaired { :repaired } else { :outdated }
    :hidden(_) => :hidden
    :deleted => :deleted
  }
}
