// The moderators' queues.
import router
import extra/data_table/pagination { Pagination }
import widgets/tabs
import ../../share/paging { nearest_page, page_of }
import ../../src/queues
import ../../src/reports
import ../../src/saved_case { Queue }
import ./case_table { CaseTable }
import ./report_views { ReportList }
import ./shell { Shell }

table Tab  | label: Str {
  review   | "To review"
  reported | "Reported"
  waiting  | "With authors"
  settled  | "Settled"
}

view ModerationScreen(edit tab: Tab = :review, page: Int = 1) at "/moderation" in Shell {
  live to_review = await Server.queues.list(Queue.in_review)
  live reported = await Server.reports.list(page)
  live workload = await Server.queues.workload()

  <title>"Moderation"</title>
  <h1>"Moderation"</h1>
  <tabs.Tabs
    id="queues"
    aria-label="Queues"
    items={Tab.all}
    selected={@tab}
    on.select={@tab = value}
  >
    view label(item) {
      {item.label}
      if item == :review { " ({@to_review.size})" }
      if item == :reported { " ({@workload.reported})" }
    }
  </tabs.Tabs>
  <tabs.Panel id="queues">
    match @tab {
      :review => <CaseTable cases={@to_review} empty="No repairs are waiting for you."/>
      :reported => <div class="stack">
        <ReportList reported={@reported}/>
        <ReportPages page={page} post_count={@workload.reported}/>
      </div>
      :waiting => <QueueTable queue={:with_author} empty="No posts are waiting for their authors."/>
      :settled => <QueueTable queue={:settled} empty="Nothing has been settled yet."/>
    }
  </tabs.Panel>
}

view ReportPages(page: Int, post_count: Size) {
  if page_of(post_count) > 1 {
    <Pagination
      page={nearest_page(page, post_count)}
      page_count={page_of(post_count)}
      on.change={router.push("/moderation?tab=reported&page={value}")}
    />
  }
}

view QueueTable(queue: Queue, empty: Str) {
  live cases = Server.queues.list(queue)

  <CaseTable cases={@cases} empty={empty}/>
}
