// The first screen, which lists the topics.
import avatar { Avatar }
import icons { Icon }
import widgets/relative_time { RelativeTime }
import ../../src/queues
import ../../src/topics { ListedTopic }
import ./house_rules { HouseRules }
import ./search_screen { SearchBox }
import ./shell { Shell }

view TopicsScreen(before: Text? = none) at "/" in Shell {
  live page = await Server.topics.list(before)
  live workload = await Server.queues.workload()

  if @workload.to_fix > 0 {
    <p class="alert warning">
      <span>
        "You have {@workload.to_fix.with_noun("hidden post", "hidden posts")} to repair. "
        <a href="/repairs">"See what has to go"</a>
      </span>
    </p>
  }
  <header>
    <h1>"Topics"</h1>
    <SearchBox/>
    <a class="button primary" href="/new"><Icon name={icons.plus}/>"New topic"</a>
  </header>
  <div class="with-aside">
    <div class="stack">
      if @page.topics.is_empty() {
        <p class="empty">"Nobody has posted yet. Start the first topic."</p>
      }
      <ul class="list">
        for topic in @page.topics { <TopicRow topic={topic}/> }
      </ul>
      <nav class="row" aria-label="More topics">
        if before is not none { <a href="/">"Latest topics"</a> }
        if @page.next is some(next) { <a href="/?before={next}" class="end">"Older topics"</a> }
      </nav>
    </div>
    <HouseRules/>
  </div>
}

view TopicRow(topic: ListedTopic) {
  <li class="topic entry">
    <Avatar name={topic.author}/>
    <div>
      <h2><a href="/topics/{topic.id}">{topic.title}</a></h2>
      <p class="excerpt">{topic.excerpt}</p>
      <small>
        "Started by {topic.author} · active " <RelativeTime at={topic.active} is_past={true}/>
      </small>
    </div>
    <span class="replies muted">{topic.reply_count.with_noun("reply", "replies")}</span>
  </li>
}
