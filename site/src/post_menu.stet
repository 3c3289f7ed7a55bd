// What someone can do to a post that's shown.
import calls
import icons { Icon }
import widgets/dialog
import widgets/menus { Menu, MenuItem, MenuLink }
import ../../src/posts { ShownPost }
import ../../src/topics { ThreadPost }
import ./report_views { ReportDialog }
import ../../src/quotes

pub view PostMenu(post: ThreadPost, shown: ShownPost, on.quote, on.revise) {
  live decision = calls.deciding_on(shown)
  var is_reporting = false

  fn delete() {
    if await dialog.confirm(
      "Delete your post?",
      "This can't be undone.",
      accept: "Delete post",
      is_destructive: true,
    ) {
      await Server.posts.delete(@decision.seen)
    }
  }

  fn remove_quote() {
    if await dialog.confirm(
      "Remove the quote from this reply?",
      "The reply keeps its own words. This can't be undone.",
      accept: "Remove it",
      is_destructive: true,
    ) {
      await Server.quotes.remove(post.id)
    }
  }

  <Menu class="ghost icon small" aria-label="Actions for post {post.number}">
    view label() { <Icon name={icons.ellipsis}/> }
    <MenuItem on.click={on.quote()}><Icon name={icons.quote}/>"Quote"</MenuItem>
    if post.may_edit {
      <MenuItem on.click={on.revise()}><Icon name={icons.pencil}/>"Edit"</MenuItem>
    }
    if post.may_remove_quote {
      <MenuItem on.click={await remove_quote()}><Icon name={icons.x}/>"Remove quote"</MenuItem>
    }
    if post.is_mine {
      <MenuItem on.click={await delete()}><Icon name={icons.trash}/>"Delete"</MenuItem>
    } else {
      <MenuItem on.click={@is_reporting = true}><Icon name={icons.flag}/>"Report"</MenuItem>
    }
    if post.may_moderate {
      <MenuLink href="/posts/{post.id}/hide">
        <Icon name={icons.highlighter}/>"Mark and hide"
      </MenuLink>
    }
  </Menu>
  if @is_reporting {
    <ReportDialog post_id={post.id} on.close={@is_reporting = false}/>
  }
}
