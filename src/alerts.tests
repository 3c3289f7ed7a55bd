import calls { Seen }
import test_tabs { open_tab }
import server/scenarios { TestClient, kill, move_clock, set_peer, start, wait }
import ./account { joined, sign_in_by_form, signed_in }
import ./inbox { Inbox }
import ./main { play }
import ./people { id_of, invited }
import ./posts
import ./reports
import ./reviews
import ./scene { Forum, reworded_repair }

with scenarios

// Max is a second moderator.
fn forum_and_max() -> (Forum, TestClient) { (Forum(), invited("max", :moderator).0) }

// Has Bo report a new post of this author's, and returns its id.
fn report_one_by(author: TestClient, forum: Forum) -> Text {
  id = author.send(Server.posts.start_topic("News", "Nothing much"))
  forum.bo.send(Server.reports.add(id, "Dull"))
  id
}

fn dismiss_all(moderator: TestClient) {
  for reported in moderator.send(Server.reports.list()) {
    moderator.send(Server.reports.dismiss(Seen.of(reported)))
  }
}

// A line for each "work waiting" mail since the last look, with the minute in which it came.
fn alerts(edit inbox: Inbox) -> List<Text> {
  inbox.collect()
    .filter(mail => mail.link() == "/moderation")
    .map(mail => "{mail.to} at {mail.minute()}: {mail.text.lines()[0]}")
    .sorted()
}

fn told(names: [Str], minute: Int, counts: Str) -> List<Text> {
  names.map(name => "{name} at {minute}: You have {counts} waiting.")
}

const everyone: [Str] = ["admin", "max", "mo"]
const one_report = "0 repairs and 1 reported post"
const two_reports = "0 repairs and 2 reported posts"

test "what joins in a quiet hour is covered by one mail at its end, unless it has all left" {
  is_approved = each(true, false)
  play(() => {
    ((forum, _), cy) = (forum_and_max(), joined("cy"))
    id = forum.hide_reply()
    var inbox = Inbox()
    expect not forum.repair(id, reworded_repair)
    expect alerts(edit inbox) == told(everyone, 0, "1 repair and 0 reported posts")
    for n in 0..20 { expect not forum.repair(id, "Attempt {n}") }
    wait(19m)
    _ = (report_one_by(cy, forum), report_one_by(cy, forum))
    wait(10m)
    kill()
    start([])
    wait(10m)
    if is_approved {
      forum.mo.send(Server.reviews.approve(forum.seen_case(id)))
    } else {
      dismiss_all(forum.mo)
    }

    wait(2h)
    expect alerts(edit inbox) == if is_approved { told(everyone, 60, two_reports) } else { [] }
  })
}

test "a report of a moderator's post doesn't mail them, count for them or start their hour" {
  play(() => {
    (forum, max) = forum_and_max()
    var inbox = Inbox()
    _ = report_one_by(max, forum)
    expect alerts(edit inbox) == told(["admin", "mo"], 0, one_report)
    wait(9m)
    _ = report_one_by(forum.ann, forum)
    expect alerts(edit inbox) == told(["max"], 10, one_report)
    wait(2h)
    expect alerts(edit inbox) == told(["admin", "mo"], 60, two_reports)
    expect inbox.made.outgoing_calls("MAIL").size == 5
  })
}

test "the mail has the counts, the way to the screen and the way to the switch" with test_tabs {
  play(() => {
    forum = Forum()
    id = forum.mo.send(Server.posts.start_topic("News", "Nothing much"))
    var inbox = Inbox()
    forum.bo.send(Server.reports.add(id, "Dull"))
    [mail] = inbox.collect() else panic("one mail is sent")
    expect mail.subject == "There's work waiting for you" and mail.text == """
      You have 0 repairs and 1 reported post waiting.

      https://app.example/moderation

      To stop these emails, turn off "Email me about moderation" in Your account:
      https://app.example/account

      """

    expect forum.bo.open_tab(mail.link()).is_visible("Only moderators can do that.")
    tab = open_tab(mail.link())
    sign_in_by_form(tab, "admin", "a-password")
    expect tab.is_visible("To review (0)") and tab.is_visible("Reported (1)")
  })
}

test "only a post that joins a list is mailed, and it's mailed each time that it does" {
  play(() => {
    forum = Forum()
    (case_id, post_id) = (forum.hide_reply(), report_one_by(forum.ann, forum))
    expect not forum.repair(case_id, reworded_repair)
    wait(3h)
    var inbox = Inbox()
    expect not forum.repair(case_id, "Sorry.")
    for reporter in [copy forum.bo, copy forum.mo] {
      reporter.send(Server.reports.add(post_id, "Dull"))
    }

    expect forum.bo.send(Server.reports.add(forum.post(3).id, "My own")) fails _
    expect alerts(edit inbox).is_empty()
    forum.mo.send(Server.reviews.decline(forum.seen_case(case_id), "No."))
    expect not forum.repair(case_id, "So sorry.")
    expect alerts(edit inbox) == told(["admin", "mo"], 1, "1 repair and 1 reported post")
    dismiss_all(forum.mo)
    forum.bo.send(Server.reports.add(post_id, "Still dull"))
    wait(1h)
    expect alerts(edit inbox) == told(["admin", "mo"], 61, "1 repair and 1 reported post")
  })
}

test "a held mail is judged when its hour ends, and isn't sent later" {
  play(() => {
    ((forum, _), admin) = (forum_and_max(), signed_in("admin"))
    admin.send(Server.people.invite("Di", "di@example.com", :moderator))
    wait(1m)
    var inbox = Inbox()
    _ = report_one_by(forum.ann, forum)
    expect alerts(edit inbox) == told(everyone, 0, one_report)
    admin.send(Server.account.set_mail_switch(false))
    _ = report_one_by(forum.ann, forum)
    admin.send(Server.account.set_mail_switch(true))
    admin.send(Server.people.set_role(id_of(admin, "max"), :member))
    forum.mo.send(Server.account.set_mail_switch(false))
    wait(1h)
    expect alerts(edit inbox) == told(["admin"], 60, two_reports)
    admin.send(Server.people.set_role(id_of(admin, "max"), :moderator))
    forum.mo.send(Server.account.set_mail_switch(true))
    wait(3h)
    expect alerts(edit inbox).is_empty()
  })
}

test "a clock that's put right holds mail for an hour at most" {
  play(() => {
    forum = Forum()
    move_clock(240h)
    _ = report_one_by(forum.ann, forum)
    wait(1m)
    move_clock(-240h)
    var inbox = Inbox()
    _ = report_one_by(forum.ann, forum)
    wait(1h)
    expect alerts(edit inbox) == told(["admin", "mo"], 60, two_reports)
  })
}
