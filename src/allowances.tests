import calls { Edit, Seen }
import test_tabs { css }
import server/scenarios { TestClient, kill, move_clock, start, wait }
import ../share/content { Content }
import ./account { joined, signed_in }
import ./main { play }
import ./people { id_of }
import ./posts
import ./queues
import ./reports
import ./scene { Forum, Lateness, clean_repair, race, rude_reply }
import ./topics

with scenarios

const too_many_posts = "You can write up to 30 posts an hour. Try again in 60 minutes."

fn write_replies(author: TestClient, topic_id: Str, count: Int) {
  for number in 1..=count {
    _ = author.send(Server.posts.reply(topic_id, "Bump {number}"))
  }
}

// Ann has started 10 topics and written 20 replies, with the one that she has in every forum.
fn flooded_forum() -> Forum {
  forum = Forum()
  for _ in 0..10 { _ = forum.ann.send(Server.posts.start_topic("News", "None")) }
  write_replies(forum.ann, forum.topic_id, 19)
  forum
}

test "a member's 31st post isn't saved, and they can send what they typed later" with test_tabs {
  play(() => {
    forum = flooded_forum()
    (address, box, button) =
      each((forum.address(), "Your reply", "Post reply"), (Text("/new"), "Your post", "Post topic"))
    (tab, topics_before) = (forum.ann.open_tab(address), forum.bo.send(Server.topics.list(none)))
    if address == "/new" { tab.type("Title", "More news") }
    tab.type(box, "One more thing")
    tab.click(button)
    expect tab.is_visible(too_many_posts) and tab.value(box) == "One more thing"
    expect forum.bo.send(Server.topics.list(none)) == topics_before

    wait(2h, jumps: 10)
    tab.click(button)
    expect tab.texts(css(".post .prose")).last() == "One more thing"
  })
}

test "a member who is at the limit can still delete, edit, report and repair, and others can post" {
  play(() => {
    forum = flooded_forum()
    forum.ann.send(Server.posts.delete(forum.seen_post(4)))
    edited = Edit.of(Content { body: "Bump 2" }, Content { body: "Sorry" })
    _ = forum.ann.send(Server.posts.update(forum.post(5).id, edited))
    forum.ann.send(Server.reports.add(forum.post(3).id, "Smug"))
    id = forum.hide_reply()
    expect not forum.repair(id, "I'm sorry.") and forum.repair(id, clean_repair)
    expect forum.ann.send(Server.posts.reply(forum.topic_id, "Bump")) fails e
      and e.message == too_many_posts
    expect forum.bo.send(Server.posts.reply(forum.topic_id, "Enough")) == 23
  })
}

test "edits, deletions, repairs and refused posts aren't counted" {
  play(() => {
    forum = Forum()
    write_replies(forum.ann, forum.topic_id, 28)
    forum.ann.send(Server.posts.delete(forum.seen_post(4)))
    edited = Edit.of(Content { body: "Bump 2" }, Content { body: "Sorry" })
    _ = forum.ann.send(Server.posts.update(forum.post(5).id, edited))
    expect forum.repair(forum.hide_reply(), clean_repair)
    expect forum.ann.send(Server.posts.reply("no such topic", "Bump")) fails _
    write_replies(forum.ann, forum.topic_id, 1)
    expect write_replies(forum.ann, forum.topic_id, 1) fails e and e.message == too_many_posts
  })
}

test "a post that the page has to send again is counted once" with test_tabs {
  play(() => {
    forum = Forum()
    write_replies(forum.ann, forum.topic_id, 27)
    tab = forum.ann.open_tab(forum.address())
    tab.type("Your reply", "Can you hear me?")
    tab.set_network(each(:lost_reply(1), :repeat(5s)))
    tab.click("Post reply")
    wait(45s)
    expect forum.ann.send(Server.posts.reply(forum.topic_id, "The 30th")) == 32
  })
}

test "moderators and admins have no limit" {
  play(() => {
    forum = Forum()
    write_replies(each(forum.mo, signed_in("admin")), forum.topic_id, 40)
    expect forum.bo.send(Server.topics.list(none)).topics[0].reply_count == 42
  })
}

test "what someone wrote as a moderator doesn't count once they're a member" {
  play(() => {
    (forum, admin) = (Forum(), signed_in("admin"))
    write_replies(forum.mo, forum.topic_id, 30)
    admin.send(Server.people.set_role(id_of(admin, "mo"), :member))
    write_replies(forum.mo, forum.topic_id, 30)
    expect write_replies(forum.mo, forum.topic_id, 1) fails e and e.message == too_many_posts
  })
}

test "a member isn't locked out by a clock that was wrong, and a restart counts afresh" {
  play(() => {
    forum = flooded_forum()
    if each(true, false) {
      move_clock(-24h)
    } else {
      kill()
      start([])
    }

    write_replies(forum.ann, forum.topic_id, 30)
    expect write_replies(forum.ann, forum.topic_id, 1) fails e and e.message == too_many_posts
  })
}

test "posts that race don't get past the limit, or use up another member's" (
  lateness: [Lateness; 6],
) {
  set_time_limit(2m)
  play(() => {
    forum = Forum()
    write_replies(forum.ann, forum.topic_id, 27)
    write_replies(forum.bo, forum.topic_id, 26)
    replying = Server.posts.reply(forum.topic_id, "Me first")
    replies = race(lateness, i => if i < 4 {
      forum.ann.post_call(replying)
    } else {
      forum.bo.post_call(replying)
    })

    expect replies[..4].count(it => it.status() == 200) == 2
    expect replies[..4].count(it => it.contains(too_many_posts)) == 2
    expect replies[4..].all(it => it.status() == 200)
  })
}

// ## Reports

const too_many_reports = "You can send up to 30 reports an hour. Try again in 60 minutes."

test "a member's 31st report isn't saved, and they can still reply" with test_tabs {
  play(() => {
    forum = Forum()
    write_replies(forum.mo, forum.topic_id, 40)
    pages = [1, 2].flat_map(page => forum.bo.send(Server.topics.thread(forum.topic_id, page)).posts)
    for post in pages[4..34] { forum.bo.send(Server.reports.add(post.id, "Spam")) }

    tab = forum.bo.open_tab(forum.address())
    tab.click("Actions for post 4")
    tab.click("Report")
    tab.type("What's wrong with it?", "More spam")
    tab.click("Send report")
    expect tab.is_visible(too_many_reports) and tab.value("What's wrong with it?") == "More spam"
    admin = signed_in("admin")
    expect admin.send(Server.queues.workload()).reported == 30
    expect admin.send(Server.reports.list()).map(it => it.number)
      == List.filled_by(30, at => at + 5)
    expect forum.bo.send(Server.posts.reply(forum.topic_id, "Enough")) == 44
    forum.ann.send(Server.reports.add(pages[3].id, "Spam"))

    wait(1h, jumps: 10)
    tab.click("Send report")
    expect admin.send(Server.reports.list())[0].reports.any(it => it.complaint == "More spam")
  })
}

test "a report counts even if it's replaced or dismissed, but not if it's refused or a moderator's" {
  play(() => {
    forum = Forum()
    reporting = Server.reports.add(forum.post(2).id, "Rude")
    expect forum.bo.send(Server.reports.add(forum.post(3).id, "My own")) fails _
    for _ in 0..30 { forum.bo.send(reporting) }
    for _ in 0..31 { forum.mo.send(reporting) }
    forum.mo.send(Server.reports.dismiss(Seen.of(forum.mo.send(Server.reports.list())[0])))
    expect forum.bo.send(reporting) fails e and e.message == too_many_reports
  })
}

// ## A plain model

type Minutes = Int where 0 <= it <= 45
type Tries = Int where 1 <= it <= 20

data Burst { pause: Minutes, is_anns: Bool, tries: Tries }

// The model keeps every minute at which something was saved. A scene takes under a minute to play.
test "no hour has more than 30, and the wait that's given is the shortest" (bursts: [Burst; 8]) {
  set_time_limit(2m)
  play(() => {
    (ann, bo) = (joined("ann"), joined("bo"))
    topic_id = signed_in("admin").send(Server.posts.start_topic("Spam", "Here, please."))
    var minute = 0, saved = List<(Bool, Int)>()
    for burst in bursts {
      move_clock(1m * burst.pause)
      minute += burst.pause
      for _ in 0..burst.tries {
        reply =
          (if burst.is_anns { ann } else { bo }).post_call(Server.posts.reply(topic_id, "Spam"))
        own = saved.filter(it => it.0 == burst.is_anns).map(it => it.1)
        var delay = 0
        while own.count(at => at > minute + delay - 60) >= 30 { delay += 1 }
        if delay == 0 {
          expect reply.status() == 200
          saved.push((burst.is_anns, minute))
        } else {
          expect reply.contains("Try again in {delay.with_noun("minute", "minutes")}.")
        }
      }
    }

    expect ann.send(Server.topics.list(none)).topics[0].reply_count == saved.size
  })
}
