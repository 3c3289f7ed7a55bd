// One post in a topic.
import avatar { Avatar }
import icons { Icon }
import widgets/relative_time { RelativeTime }
import ../../src/topics { ThreadPost }

pub view PostCard(post: ThreadPost) {
  <article class="post" id="post-{post.number}" aria-label="Post {post.number}" tabindex="-1">
    <Avatar name={post.author}/>
    <div class="stack">
      <header>
        <strong class="author">{post.author}</strong>
        <small class="muted"><RelativeTime at={post.written} is_past={true}/></small>
        <a class="permalink" href="#post-{post.number}">"#{post.number}"</a>
      </header>
      match post.showing {
        :shown(content) => <p class="prose" dir="auto">{content.body}</p>
        :hidden(_) => <p class="gap">
          <Icon name={icons.eye_off}/>"This post is hidden while its author repairs it."
        </p>
      }
    </div>
  </article>
}
