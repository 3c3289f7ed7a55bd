// Reporting a post, and the moderators' list of reported posts.
import calls
import icons { Icon }
import widgets/dialog { Dialog }
import widgets/relative_time { RelativeTime }
import widgets/toasts
import ../../share/paging { post_address }
import ../../src/reports { ReportedPost }

pub view ReportDialog(post_id: Str, on.close) {
  <Dialog aria-label="Report this post" on.close={on.close()}>
    <form
      on.submit={
        await Server.reports.add(post_id, form)
        toasts.show("Thanks. The moderators will take a look.")
        on.close()
      }
    >
      <h2>"Report this post"</h2>
      <div>
        <label>"What's wrong with it?" <textarea name="complaint" autofocus></textarea></label>
      </div>
      <small class="muted">"Moderators will see your name. The post's author won't."</small>
      <footer>
        <button class="primary">"Send report"</button>
        <button type="button" class="ghost" on.click={on.close()}>"Cancel"</button>
      </footer>
    </form>
  </Dialog>
}

pub view ReportList(reported: [ReportedPost]) {
  <div class="stack" tabindex="-1">
    if reported.is_empty() { <p class="empty">"Nothing has been reported."</p> }
    for item in reported key item.post.id { <ReportCard item={item}/> }
  </div>
}

view ReportCard(item: ReportedPost) {
  live decision = calls.deciding_on(item)

  <article class="card desk">
    <div class="stack">
      <p class="muted">
        "Post #{item.number} by {item.author} in "
        <a href={post_address(item.topic_id, item.number)}>{item.topic_title}</a>
      </p>
      <p class="prose" dir="auto">{item.post.content.body}</p>
    </div>
    <div class="stack">
      for index, report in item.reports key index {
        <div class="alert">
          <div>
            <p class="complaint">"{report.by}: {report.complaint}"</p>
            <small class="muted"><RelativeTime at={report.at} is_past={true}/></small>
          </div>
        </div>
      }
      <div class="row">
        <a class="button" href="/posts/{item.post.id}/hide">
          <Icon name={icons.highlighter}/>"Mark and hide"
        </a>
        <button class="ghost" on.click={await Server.reports.dismiss(@decision.seen)}>
          "Leave it up"
        </button>
      </div>
    </div>
  </article>
}
