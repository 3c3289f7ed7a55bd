// What a reply saves of the post that it quotes.
part of state

// The post may be hidden or repaired later, so `words` is private, and the rest of the server has
// to ask `State.quoted_words`. `version` is the post's when it was quoted.
pub type Quote { pub readonly post_id: Text, pub readonly version: Int, words: Text }

pub Quote is store.Row

pub fn Quote.new(post_id: Str, version: Int, content: Content) -> Quote {
  Quote { post_id, version, words: opening_of(content.body) }
}

const quoted_chars = 300

fn opening_of(body: Str) -> Text {
  if body.char_count() <= quoted_chars { body } else { "{body.first_chars(quoted_chars)}…" }
}

// Returns none if members may no longer read them. Only a post's case knows what a repair removed,
// so after one, a quote may say nothing that a new one wouldn't.
pub fn State.quoted_words(self, quote: Quote) -> Text? {
  spec source = @posts.row(quote.post_id)
  claim result is none or result == quote.words
  claim (result is not none)
    == (source is some(it)
      and it.status is :shown(now)
      and (it.revision != :repaired or quote.words == opening_of(now.body)))

  // A quote never gives away what's hidden or deleted, or what a repaired post no longer says.
  claim if result is some(words) {
    source is some(it)
      and it.status is :shown(now)
      and (it.revision != :repaired or is_opening(words, now.body))
  }

  post = try @posts.get(quote.post_id)
  content = try post.content()
  if post.revision == :repaired and quote.words != opening_of(content.body) { return none }
  quote.words
}

// For a repaired reply that's returning. It gives no answer, since the words may be private.
pub fn State.remove_quote_if_marked(edit self, reply_id: Str, marks: [Mark]) {
  if @quotes.get(reply_id) is some(quote) and may_have_phrase(quote.words, marks) {
    @quotes.remove(reply_id)
  }
}

// Whether the reply has lost its quote just if that had a marked phrase, and no other has changed.
pub spec fn State.lost_only_marked_quote(
  self,
  before: State,
  reply_id: Text,
  marks: [Mark],
) -> Bool {
  was = before.quotes.row(reply_id)
  is_marked = was is some(quote) and may_have_phrase(quote.words, marks)
  @quotes.row(reply_id) == (if is_marked { none } else { was })
    and @quotes.differs_only_at(before.quotes, reply_id)
}
