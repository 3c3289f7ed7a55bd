// One post in a topic.
import avatar { Avatar }
import widgets/relative_time { RelativeTime }
import ../../src/topics { ThreadPost }

pub view PostCard(post: ThreadPost) {
  <article class="post" id="post-{post.number}" aria-label="Post {post.number}" tabindex="-1">
    <Avatar name={post.author}/>
    <div class="stack">
      <header>
        <strong class="author">{post.author}</strong>
        <small class="muted"><RelativeTime at={post.written} is_past={true}/></small>
        <a class="permalink" href="#post-{post.number}">"#{post.number}"</a>
      </header>
      <p class="prose" dir="auto">{post.body}</p>
    </div>
  </article>
}
