// The moderators' queues.
import widgets/tabs
import ../../src/case { Queue }
import ../../src/queues
import ../../src/reports
import ./case_table { CaseTable }
import ./report_views { ReportList }
import ./shell { Shell }

table Tab  | label: Str {
  review   | "To review"
  reported | "Reported"
  waiting  | "With authors"
  settled  | "Settled"
}

view ModerationScreen(edit tab: Tab = :review) at "/moderation" in Shell {
  live to_review = await Server.queues.list(Queue.in_review)
  live reported = await Server.reports.list()

  <title>"Moderation"</title>
  <h1>"Moderation"</h1>
  <tabs.Tabs
    id="queues"
    aria-label="Queues"
    items={Tab.all}
    selected={@tab}
    on.select={@tab = value}
  >
    view label(item) {
      {item.label}
      if item == :review { " ({@to_review.size})" }
      if item == :reported { " ({@reported.size})" }
    }
  </tabs.Tabs>
  <tabs.Panel id="queues">
    match @tab {
      :review => <CaseTable cases={@to_review} empty="No repairs are waiting for you."/>
      :reported => <ReportList reported={@reported}/>
      :waiting => <QueueTable queue={:with_author} empty="No posts are waiting for their authors."/>
      :settled => <QueueTable queue={:settled} empty="Nothing has been settled yet."/>
    }
  </tabs.Panel>
}

view QueueTable(queue: Queue, empty: Str) {
  live cases = Server.queues.list(queue)

  <CaseTable cases={@cases} empty={empty}/>
}
