// A member's posts that are hidden, or once were.
import widgets/relative_time { RelativeTime }
import ../../src/queues { ListedCase }
import ./case_status { CaseStatus }
import ./shell { Shell }

view MyRepairsScreen() at "/repairs" in Shell {
  live cases = await Server.queues.mine()
  live open = @cases.filter(case => case.queue != :settled)
  live settled = @cases.filter(case => case.queue == :settled)

  <title>"My repairs"</title>
  <h1 class="reading">"My repairs"</h1>
  if @open.is_empty() {
    <p class="empty">"None of your posts is hidden."</p>
  } else {
    <CaseList cases={@open}/>
  }
  if not @settled.is_empty() {
    <h2>"Settled"</h2>
    <CaseList cases={@settled}/>
  }
}

view CaseList(cases: [ListedCase]) {
  <ul class="list">
    for case in cases {
      <li class="entry">
        <div>
          <h3><a href="/cases/{case.id}">{case.topic}</a></h3>
          <p class="excerpt">{case.excerpt}</p>
          <small>
            "Hidden by {case.moderator} · updated " <RelativeTime at={case.changed} is_past={true}/>
          </small>
        </div>
        <CaseStatus case={case}/>
      </li>
    }
  </ul>
}
