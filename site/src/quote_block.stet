// A quote, as it's shown above a reply or the reply box.
import ../../share/paging { post_address }
import ../../src/quotes { ShownQuote }

pub view QuoteBlock(topic_id: Str, quote: ShownQuote) {
  <blockquote class="quote">
    <div class="source">
      <strong dir="auto">{quote.author}</strong>
      <a href={post_address(topic_id, quote.number)}>"#{quote.number}"</a>
      if quote.saying is :edited_since(_) { <span class="badge">"Edited since"</span> }
    </div>
    match quote.saying {
      :current(words) | :edited_since(words) => <p class="prose" dir="auto">{words}</p>
      :outdated => <p class="absent">"This post has been edited since you chose it."</p>
      :hidden => <p class="absent">"This post is hidden while its author repairs it."</p>
      :repaired => <p class="absent">"This post has been repaired since."</p>
      :deleted => <p class="absent">"This post was deleted."</p>
    }
  </blockquote>
}
