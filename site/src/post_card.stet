// One post in a topic.
import avatar { Avatar }
import icons { Icon }
import widgets/menus
import widgets/relative_time { RelativeTime }
import ../../src/topics { HiddenWords, ThreadPost }
import ./marked_text { MarkedText }

pub view PostCard(post: ThreadPost) {
  <article class="post" id="post-{post.number}" aria-label="Post {post.number}" tabindex="-1">
    <Avatar name={post.author}/>
    <div class="stack">
      <header>
        <strong class="author">{post.author}</strong>
        <small class="muted"><RelativeTime at={post.written} is_past={true}/></small>
        if post.showing is :shown(_) and post.revision == :repaired {
          <span
            class="badge success"
            data-tip="A moderator hid this post, and its author repaired it."
          >
            "Repaired"
          </span>
        }
        <a class="permalink" href="#post-{post.number}">"#{post.number}"</a>
        if post.may_moderate and post.showing is :shown(_) { <PostMenu post={post}/> }
      </header>
      match post.showing {
        :shown(content) => <p class="prose" dir="auto">{content.body}</p>
        :hidden(some(hidden)) => <HiddenPost hidden={hidden} is_mine={post.is_mine}/>
        :hidden(none) => <p class="gap">
          <Icon name={icons.eye_off}/>"This post is hidden while its author repairs it."
        </p>
      }
    </div>
  </article>
}

view HiddenPost(hidden: HiddenWords, is_mine: Bool) {
  <div class="private stack">
    <small class="muted hint">
      <Icon name={icons.eye_off}/>"Hidden. Only its author and the moderators can read this."
    </small>
    <MarkedText content={hidden.original} marks={hidden.marks}/>
    <div class="row">
      <a
        class="button small"
        class.primary={is_mine != hidden.is_in_review}
        href="/cases/{hidden.case_id}"
      >
        {next_step(is_mine, hidden.is_in_review)}
      </a>
    </div>
  </div>
}

table next_step(is_mine: Bool, is_in_review: Bool) -> Str {
  true  | false => "Fix it and repost"
  true  | true  => "See your repair"
  false | false => "See the reasons"
  false | true  => "Review the repair"
}

view PostMenu(post: ThreadPost) {
  <menus.Menu class="ghost icon small" aria-label="Actions for post {post.number}">
    view label() { <Icon name={icons.ellipsis}/> }
    <menus.MenuLink href="/posts/{post.id}/hide">
      <Icon name={icons.highlighter}/>"Mark and hide"
    </menus.MenuLink>
  </menus.Menu>
}
