// What becomes of mail when the relay, the server or the settings fail.
import server/scenarios { kill, listen_at, set_peer, start, stored_rows, wait, write }
import ./account
import ./hiding
import ./inbox { Inbox, Mail }
import ./main { play }
import ./posts
import ./reports
import ./scene { Forum, Lateness, clean_repair, race, reworded_repair, rude_marks }

with scenarios

const hidden: Text = "ann: Your post has been hidden"
const work: List<Text> = ["admin: There's work waiting for you", "mo: There's work waiting for you"]

fn report(forum: Forum, number: Int) {
  forum.ann.send(Server.reports.add(forum.post(number).id, "Dull"))
}

fn expect_hours_apart(mails: [Mail]) {
  for name in ["admin", "mo"] {
    theirs = mails.filter(mail => mail.to == name and mail.link() == "/moderation")
    for at in 1..theirs.size { expect theirs[at].after - theirs[at - 1].after >= 1h }
  }
}

test "mail is tried for three days, across restarts, and then given up" {
  outage = each(71h, 74h)
  play(() => {
    forum = Forum()
    var inbox = Inbox()
    set_peer("smtp", :down)
    id = forum.hide_reply()
    expect forum.repair(id, clean_repair)
    report(forum, 1)
    wait(24h)
    kill()
    start([])
    wait(outage - 24h, jumps: 300)
    set_peer("smtp", :ok)
    wait(10m)
    expect inbox.subjects() == if outage < 72h { (work + [hidden]).sorted() } else { [] }
    report(forum, 3)
    wait(1h)
    expect inbox.subjects() == work
  })
}

test "a new mail goes within a minute once the relay is back" {
  play(() => {
    forum = Forum()
    set_peer("smtp", :down)
    _ = forum.hide_reply()
    wait(5h)
    set_peer("smtp", :ok)
    var inbox = Inbox()
    _ = forum.hide(3, ["ride"])
    expect inbox.subjects().has("bo: Your post has been hidden")
  })
}

test "what joins late in an outage has its own three days" {
  play(() => {
    forum = Forum()
    var inbox = Inbox()
    set_peer("smtp", :down)
    report(forum, 1)
    wait(70h)
    report(forum, 3)
    wait(70h)
    set_peer("smtp", :ok)
    wait(10m)
    expect inbox.subjects() == work
  })
}

test "a quiet hour begins when its mail goes, and not when that was first tried" {
  play(() => {
    forum = Forum()
    var inbox = Inbox()
    set_peer("smtp", :down)
    report(forum, 1)
    wait(45m)
    set_peer("smtp", :ok)
    wait(12m)
    report(forum, 3)
    wait(2h)
    mails = inbox.collect()
    expect mails.size == 4
    expect_hours_apart(mails)
  })
}

test "a mail about work that the relay turns away doesn't use up the hour" {
  play(() => {
    forum = Forum()
    set_peer("smtp", :status(451))
    report(forum, 1)
    wait(1m)
    var inbox = Inbox()
    set_peer("smtp", :ok)
    wait(10m)
    expect inbox.subjects() == work
  })
}

test "a mail about work whose answer is lost is sent again after an hour, and no sooner" {
  play(() => {
    forum = Forum()
    var inbox = Inbox()
    set_peer("smtp", :drop)
    report(forum, 1)
    wait(1m)
    set_peer("smtp", :ok)
    wait(55m)
    wait(9m)  // A long wait moves the clock in jumps, which would blur the minute.
    wait(2h)
    mails = inbox.collect()
    expect mails.map(mail => mail.minute()) == [0, 0, 60, 60]
    expect_hours_apart(mails)
  })
}

test "a relay that hangs holds up no hiding or repair" {
  play(() => {
    forum = Forum()
    set_peer("smtp", :stall)
    id = forum.hide_reply()
    wait(5s)
    asked = Clock.now()
    expect not forum.repair(id, reworded_repair) and forum.repair(id, clean_repair)
    expect Clock.now() - asked < 1s
  })
}

test "whatever fails, everyone is told, and no moderator twice in an hour" {
  set_time_limit(5m)
  play(() => {
    forum = Forum()
    (seen, reported_id) = (forum.seen_post(2), forum.post(1).id)
    mo = forum.mo.with_header("idempotency-key", "hide")
    ann = forum.ann.with_header("idempotency-key", "report")
    var inbox = Inbox()
    simulate(() => {
      _ = mo.post_call(Server.hiding.hide(seen, rude_marks))
      _ = ann.post_call(Server.reports.add(reported_id, "Dull"))
      wait(2s)
    })

    _ = mo.send(Server.hiding.hide(seen, rude_marks))
    ann.send(Server.reports.add(reported_id, "Dull"))
    wait(90m, jumps: 10)
    mails = inbox.collect()
    expect Set.of(mails.map(mail => mail.to)) == Set.of([Text("admin"), "ann", "mo"])
    expect_hours_apart(mails)
  })
}

test "reports that race bring one mail at once, and none is left untold" (lateness: [Lateness; 3]) {
  set_time_limit(2m)
  play(() => {
    forum = Forum()
    ids = [forum.post(1).id, forum.post(2).id, forum.post(3).id]
    var inbox = Inbox()
    replies = race(lateness, i => forum.mo.post_call(Server.reports.add(ids[i], "Dull")))
    expect replies.all(reply => reply.status() == 200)
    var mails = inbox.collect()
    expect mails.map(mail => mail.to).sorted() == ["admin", "mo"]
    wait(1h, jumps: 2)
    mails += inbox.collect()
    expect_hours_apart(mails)
    for name in ["admin", "mo"] {
      expect mails.count(mail => mail.to == name and mail.text.contains("3 reported posts")) == 1
    }
  })
}

test "with mail not set up the forum works, and nothing is kept for when it is" {
  play(() => {
    forum = Forum()
    var inbox = Inbox()
    start(["MAIL_FROM="])
    id = forum.hide_reply()
    report(forum, 1)
    wait(73h)
    expect not forum.repair(id, reworded_repair) and forum.repair(id, clean_repair)
    wait(1m)
    expect stored_rows("arrivals").is_empty()
    start(["MAIL_FROM=app@example.com"])
    wait(2h)
    expect inbox.collect().is_empty()
  })
}

// From here on the scene plays the relay, on the connections "first" and "second".
fn take_over_relay() {
  for connection in ["first", "second"] { listen_at(connection, 2525) }
  start(["SMTP=127.0.0.1:2525"])
}

// Gives these answers, and returns all that the server says.
fn converse(connection: Str, answers: [Str]) -> Text {
  answers
    .flat_map(answer => write(connection, "{answer}\r\n", 2s))
    .map(reply => reply.body)
    .join("")
}

const welcome: [Str] = ["220 hello", "250 hello", "250 sender", "250 recipient", "354 go on"]

fn is_mail_to(name: Str, said: Str) -> Bool {
  said.contains("RCPT TO:<{name}@example.com>") and said.ends_with("\r\n.\r\n")
}

test "who gets a mail is judged again at the last moment" {
  is_on = each(true, false)
  play(() => {
    forum = Forum()
    take_over_relay()
    _ = forum.hide_reply()
    expect converse("first", welcome[..1]).starts_with("EHLO")
    forum.ann.send(Server.account.set_mail_switch(is_on))
    expect is_mail_to("ann", converse("first", welcome[1..])) == is_on
  })
}

test "an address that's refused, put off or never answered holds up nobody else's mail" {
  refusal: List<Str> = each(["550 5.1.1 no such user"], ["450 4.2.1 try later"], [])
  play(() => {
    forum = Forum()
    take_over_relay()
    _ = forum.hide_reply()
    expect converse("first", welcome[..3] + refusal).contains("RCPT TO:<ann@example.com>")
    _ = forum.hide(3, ["ride"])
    expect is_mail_to("bo", converse("second", welcome))
  })
}

test "a post that joins during a try isn't given up with it" {
  play(() => {
    forum = Forum()
    ids = List.filled_by(2, _ => forum.mo.send(Server.posts.start_topic("News", "Nothing much")))
    take_over_relay()
    forum.bo.send(Server.reports.add(ids[0], "Dull"))
    expect converse("first", welcome[..3]).contains("RCPT TO:<admin@example.com>")
    forum.bo.send(Server.reports.add(ids[1], "Dull"))
    _ = converse("first", ["550 5.1.1 no such user", "221 bye"])
    said = converse("second", welcome)
    expect is_mail_to("admin", said) and said.contains("2 reported posts")
  })
}
