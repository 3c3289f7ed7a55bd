// One post in a topic.
import avatar { Avatar }
import icons { Icon }
import widgets/relative_time { RelativeTime }
import ../../src/posts { ShownPost }
import ../../src/state { Revision }
import ../../src/topics { HiddenWords, ThreadPost }
import ./marked_text { MarkedText }
import ./post_editor { PostEditor }
import ./post_menu { PostMenu }
import ./quote_block { QuoteBlock }

pub view PostCard(topic_id: Str, post: ThreadPost, on.quote) {
  var is_editing = false

  <article class="post" id="post-{post.number}" aria-label="Post {post.number}" tabindex="-1">
    <Avatar name={post.author}/>
    <div class="stack">
      <header>
        <strong class="author">{post.author}</strong>
        <small class="muted"><RelativeTime at={post.written} is_past={true}/></small>
        if post.showing is :shown(_) { <RevisionBadge revision={post.revision}/> }
        <a class="permalink" href="#post-{post.number}">"#{post.number}"</a>
        if post.showing is :shown(content) {
          <PostMenu
            post={post}
            shown={ShownPost { id: post.id, content }}
            on.quote={on.quote()}
            on.revise={@is_editing = true}
          />
        }
      </header>
      if post.quote is some(quote) { <QuoteBlock topic_id={topic_id} quote={quote}/> }
      match post.showing {
        :shown(content) => if @is_editing and post.may_edit {
          <PostEditor post={ShownPost { id: post.id, content }} on.close={@is_editing = false}/>
        } else {
          <p class="prose" dir="auto">{content.body}</p>
        }
        :hidden(some(hidden)) => <HiddenPost hidden={hidden} is_mine={post.is_mine}/>
        :hidden(none) => <p class="gap">
          <Icon name={icons.eye_off}/>"This post is hidden while its author repairs it."
        </p>
        :deleted => <p class="gap"><Icon name={icons.trash}/>"Its author deleted this post."</p>
      }
    </div>
  </article>
}

view RevisionBadge(revision: Revision) {
  if revision == :edited { <span class="badge">"Edited"</span> }
  if revision == :repaired {
    <span class="badge success" data-tip="A moderator hid this post, and its author repaired it.">
      "Repaired"
    </span>
  }
}

view HiddenPost(hidden: HiddenWords, is_mine: Bool) {
  <div class="private stack">
    <small class="muted hint">
      <Icon name={icons.eye_off}/>"Hidden. Only its author and the moderators can read this."
    </small>
    <MarkedText content={hidden.original} marks={hidden.marks}/>
    <div class="row">
      <a
        class="button small"
        class.primary={is_mine != hidden.is_in_review}
        href="/cases/{hidden.case_id}"
      >
        {next_step(is_mine, hidden.is_in_review)}
      </a>
    </div>
  </div>
}

table next_step(is_mine: Bool, is_in_review: Bool) -> Str {
  true  | false => "Fix it and repost"
  true  | true  => "See your repair"
  false | false => "See the reasons"
  false | true  => "Review the repair"
}
