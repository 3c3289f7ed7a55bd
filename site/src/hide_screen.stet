// Where a moderator hides a post.
import calls
import router
import widgets/toasts
import ../../share/paging { post_address }
import ../../src/hiding
import ./marking_desk { MarkingDesk }
import ./shell { Shell }

view HideScreen(id: Text) at "/posts/{id}/hide" in Shell {
  live found = await Server.hiding.post(id)
  live decision = calls.deciding_on(@found.post)
  live address = post_address(@found.topic_id, @found.number)

  <title>"Hide a post"</title>
  <hgroup>
    <h1>"Hide {@found.author}'s post"</h1>
    <p>"Mark everything that has to go. Once it's deleted, the post returns without a review."</p>
  </hgroup>
  <MarkingDesk
    content={@found.post.content}
    first_marks={[]}
    save_label="Hide post"
    on.save={
      _ = await Server.hiding.hide(@decision.seen, value)
      toasts.show("The post is hidden.")
      router.replace(@address)
    }
    on.cancel={router.push(@address)}
  />
}
