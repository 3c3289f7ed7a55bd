import test_tabs { css }
import server/scenarios
import ./account { signed_in }
import ./main { play }
import ./posts
import ./scene { Forum, renew_allowances, rude_reply }

with scenarios

test "two people report a post, and a moderator leaves it up" with test_tabs {
  play(() => {
    forum = Forum()
    signed_in("admin").send(Server.reports.add(forum.post(2).id, "Unkind"))
    bo = forum.bo.open_tab(forum.address())
    bo.click("Actions for post 2")
    expect bo.texts(css("[role=menuitem]")) == ["Quote", "Report"]
    bo.click("Report")
    bo.type("What's wrong with it?", "She called me a fool")
    bo.click("Send report")

    mo = forum.mo.open_tab("/moderation")
    expect mo.texts(css("nav .count")) == ["1"]
    mo.click("Reported (1)")
    expect mo.texts(css(".complaint")) == ["Admin: Unkind", "bo: She called me a fool"]
    expect mo.is_visible(rude_reply) and mo.is_visible("Post #2 by ann in Bike lanes")
    mo.click("Leave it up")
    expect mo.is_visible("Nothing has been reported.") and forum.anns_words() == rude_reply
  })
}

test "hiding or deleting a post clears its reports, and no others" {
  play(() => {
    forum = Forum()
    forum.bo.send(Server.reports.add(forum.post(2).id, "Rude"))
    forum.ann.send(Server.reports.add(forum.post(3).id, "Smug"))
    if each(true, false) {
      _ = forum.hide_reply()
    } else {
      forum.ann.send(Server.posts.delete(forum.seen_post(2)))
    }

    expect forum.bo.send(Server.reports.add(forum.post(2).id, "Rude")) fails e
      and e.kind is :invalid
    expect forum.mo.send(Server.reports.list()).map(it => it.number) == [3]
  })
}

test "a report that the moderator hasn't seen isn't dismissed" {
  play(() => {
    forum = Forum()
    forum.bo.send(Server.reports.add(forum.post(2).id, "Rude"))
    seen = Seen.of(forum.mo.send(Server.reports.list())[0])
    signed_in("admin").send(Server.reports.add(forum.post(2).id, "Unkind"))
    expect forum.mo.send(Server.reports.dismiss(seen)) fails e and e.code == "changed_elsewhere"
  })
}

test "a member can't read reports, and a moderator can't read or dismiss those about them" {
  play(() => {
    forum = Forum()
    _ = forum.mo.send(Server.posts.reply(forum.topic_id, rude_reply))
    expect forum.mo.send(Server.reports.add(forum.post(4).id, "Rude")) fails e
      and e.kind is :forbidden
    forum.bo.send(Server.reports.add(forum.post(4).id, "Rude"))
    expect forum.ann.send(Server.reports.list()) fails e and e.kind is :forbidden
    expect forum.mo.send(Server.reports.list()).is_empty()
    seen = Seen.of(signed_in("admin").send(Server.reports.list())[0])
    expect forum.mo.send(Server.reports.dismiss(seen)) fails e and e.kind is :forbidden
  })
}

test "a flood of reports is sent to a moderator a page at a time" with test_tabs {
  play(() => {
    forum = Forum()
    report_new_topics(forum, 31)
    expect forum.mo.send(Server.reports.list()).size == 30
    tab = forum.mo.open_tab("/moderation")
    tab.click("Reported (31)")
    expect tab.texts(css("article .prose")) == List.filled_by(30, at => "Spam {at + 1}")
    tab.click("Next page")
    expect tab.texts(css("article .prose")) == ["Spam 31"]
    tab.click("Leave it up")
    expect tab.is_visible("Reported (30)") and tab.count(css("article")) == 30
  })
}

test "no screen of a moderator's keeps growing as members post and report" with test_tabs {
  set_time_limit(2m)
  play(() => {
    forum = Forum()
    screens: List<Text> = [
      "/", forum.address(), "/search?words=spam", "/repairs", "/moderation",
      "/moderation?tab=reported",
    ]
    var sent = List<List<Int>>()
    for _ in 0..2 {
      report_new_topics(forum, 51)
      for _ in 0..51 {
        renew_allowances()
        _ = forum.ann.send(Server.posts.reply(forum.topic_id, "Spam"))
      }

      sent.push(screens.map(address => times_sent_spam(forum, address)))
    }

    expect sent[0] == sent[1]
  })
}

fn times_sent_spam(forum: Forum, address: Str) -> Int {
  tab = forum.mo.open_tab("/account")
  earlier = tab.received_text().size
  tab.visit(address)
  times = tab.received_text()[earlier..].split_text("Spam").list().size - 1
  tab.close()
  times
}

fn report_new_topics(forum: Forum, count: Int) {
  for number in 1..=count {
    renew_allowances()
    id = forum.ann.send(Server.posts.start_topic("Spam", "Spam {number}"))
    forum.bo.send(Server.reports.add(id, "Spam"))
  }
}

test "a complaint has up to 500 characters" {
  play(() => {
    (forum, longest) = (Forum(), "é".repeat(500))
    call = Server.reports.add(forum.post(2).id, longest)
    var too_long = copy call
    too_long.body = call.body.replace(longest, "{longest}é")
    expect forum.bo.post_call(too_long).contains("Say what's wrong, in up to 500 characters.")
    expect forum.mo.send(Server.reports.list()).is_empty()
    forum.bo.send(call)
    expect forum.mo.send(Server.reports.list())[0].reports.map(it => it.complaint) == [longest]
  })
}

test "a member's second report of a post replaces their first" {
  play(() => {
    forum = Forum()
    for complaint in ["Rude", "Very rude"] {
      forum.bo.send(Server.reports.add(forum.post(2).id, complaint))
    }

    expect forum.mo.send(Server.reports.list())[0].reports.map(it => it.complaint) == ["Very rude"]
  })
}
