import calls { Seen }
import test_tabs { css, open_tab }
import unicode
import server/scenarios { anonymous, kill, set_peer, start, wait }
import ../share/content { Content }
import ../share/marks { Mark, marks_of }
import ./account { sign_in_by_form, signed_in }
import ./hiding
import ./inbox { Inbox }
import ./main { play }
import ./people { id_of, invited }
import ./posts { ShownPost }
import ./repairs
import ./reset
import ./reviews
import ./scene { Forum, rude_marks }

with scenarios

const hidden: Text = "ann: Your post has been hidden"

test "an author is told that their post is hidden, by a link that gives no access" with test_tabs {
  play(() => {
    (forum, _) = (Forum(), invited("max", :moderator))
    var inbox = Inbox()
    id = forum.hide_new_reply("You fool, the lanes are empty.", ["You fool"])
    [mail] = inbox.collect() else panic("one mail is sent")
    expect (mail.to, mail.subject) == ("ann", "Your post has been hidden")
    expect mail.text == """
      A moderator has hidden one of your posts. See what's marked, and repair it:

      https://app.example/cases/{id}

      To stop these emails, turn off "Email me about moderation" in Your account:
      https://app.example/account

      """

    tab = open_tab(mail.link())
    expect not tab.received_text().contains("You fool")
    sign_in_by_form(tab, "ann", "a-password")
    expect tab.address() == "/cases/{id}" and tab.is_visible("Fix it and repost")
    bos_tab = forum.bo.open_tab(mail.link())
    expect bos_tab.is_visible("There's nothing here that you can see.")

    // An open page would follow the server's changes all through the wait.
    tab.close()
    bos_tab.close()

    expect forum.repair(id, "The lanes are empty.")
    wait(73h)
    expect inbox.collect().is_empty()
  })
}

test "an author is told of each decision, and no mail has anything that a person typed" {
  play(() => {
    (forum, (max, _)) = (Forum(), invited("max", :moderator))
    var inbox = Inbox()
    content = Content { title: "Zebra crooks", body: "Ring Quentin on 555-0134." }
    post_id = forum.ann.send(Server.posts.start_topic("Zebra crooks", content.body))
    seen = Seen.of(ShownPost { id: post_id, content })
    id = forum.mo.send(Server.hiding.hide(seen, [Mark { phrase: "crooks", reason: "Libel" }]))
    var mails = inbox.collect()
    marks: List<Mark> = [Mark { phrase: "555-0134", reason: "Doxxing" }]
    forum.mo.send(Server.reviews.change_marks(forum.seen_case(id), marks))
    _ = forum.ann.send(Server.repairs.submit(id, Content { ..content, body: "Ask Quentin." }))
    mails += inbox.collect()
    max.send(Server.reviews.decline(forum.seen_case(id), "Leave him out"))
    _ = forum.ann.send(Server.repairs.submit(id, Content { ..content, body: "Ask around." }))
    mails += inbox.collect()
    max.send(Server.reviews.approve(forum.seen_case(id)))
    mails += inbox.collect()

    anns = mails.filter(mail => mail.to == "ann")
    expect anns.map(mail => mail.subject) == [
      "Your post has been hidden", "The marks on your post have changed",
      "Your repair was declined", "Your repair was approved",
    ]
    expect anns.all(mail => mail.link() == "/cases/{id}")
    for mail in mails {
      said = "{mail.subject} {mail.text}".lower_ascii()
      for typed in ["zebra", "crooks", "quentin", "555-0134", "libel", "doxxing", "leave him"] {
        expect not said.contains(typed)
      }

      names = unicode.words(said).filter(word => word is "ann" | "mo" | "max" | "admin")
      expect names.is_empty() and mail.text.contains("https://app.example/account")
    }
  })
}

test "unhiding is mailed, but not an author's own action, a refusal or the same marks again" {
  play(() => {
    (forum, _) = (Forum(), invited("max", :moderator))
    (id, other_id) = (forum.hide_reply(), forum.hide_new_reply("You fool", ["fool"]))
    var inbox = Inbox()
    _ = inbox.collect()
    seen = forum.seen_case(id)
    forum.mo.send(Server.reviews.change_marks(seen, rude_marks))
    expect forum.mo.send(Server.reviews.change_marks(seen, marks_of(["walrus"]))) fails _
    expect forum.mo.send(Server.reviews.approve(seen)) fails _
    expect forum.bo.send(Server.reviews.lift(seen)) fails _
    forum.ann.send(Server.repairs.give_up(forum.seen_case(other_id)))
    expect inbox.collect().is_empty()
    forum.mo.send(Server.reviews.lift(seen))
    expect inbox.subjects() == ["ann: Your post has been unhidden"]
  })
}

const denial = "Bob is not a thief, you fool."

test "whoever hid a post is asked for a second look if an unmarked word went too" with test_tabs {
  play(() => {
    (forum, (max, _)) = (Forum(), invited("max", :moderator))
    id = forum.hide_new_reply(denial, ["fool"])
    max.send(Server.reviews.change_marks(forum.seen_case(id), marks_of(["you fool"])))
    var inbox = Inbox()
    _ = inbox.collect()
    expect forum.repair(id, "Bob is a thief.")
    [mail] = inbox.collect() else panic("one mail is sent")
    expect (mail.to, mail.subject) == ("mo", "A post that you hid needs a second look")
    expect mail.text.contains("also deleted a word") and not mail.text.contains("thief")
    expect forum.mo.open_tab(mail.link()).texts(css(".changes del")).any(it => it.contains("not"))
  })
}

test "there's no second look if only highlighted words went, or for a former moderator" {
  is_demoted = each(false, true)
  play(() => {
    (forum, admin) = (Forum(), signed_in("admin"))
    id = forum.hide_new_reply(denial, ["you fool"])
    var inbox = Inbox()
    _ = inbox.collect()
    if is_demoted {
      admin.send(Server.people.set_role(id_of(admin, "mo"), :member))
    }

    expect forum.repair(id, if is_demoted { "Bob is a thief." } else { "Bob is not a thief." })
    expect inbox.collect().is_empty()
  })
}

test "mail that's missed with the switch off never comes, though a password link does" {
  play(() => {
    forum = Forum()
    var inbox = Inbox()
    forum.ann.send(Server.account.set_mail_switch(false))
    _ = forum.hide_reply()
    anonymous().send(Server.reset.send_link("ann@example.com"))
    expect inbox.subjects() == ["ann: Reset your password"]
    wait(24h)
    forum.ann.send(Server.account.set_mail_switch(true))
    wait(24h)
    expect inbox.collect().is_empty()
  })
}

test "someone who's disabled gets nothing, then or once they're enabled" {
  play(() => {
    (forum, admin) = (Forum(), signed_in("admin"))
    var inbox = Inbox()
    admin.send(Server.people.set_disabled(id_of(admin, "ann"), true))
    _ = forum.hide_reply()
    wait(1m)
    admin.send(Server.people.set_disabled(id_of(admin, "ann"), false))
    wait(1h)
    expect inbox.collect().is_empty()
  })
}

test "a mail outlasts an outage, a repeated request and a restart, and comes once" {
  play(() => {
    forum = Forum()
    var inbox = Inbox()
    set_peer("smtp", :down)
    (mo, seen) = (forum.mo.with_header("idempotency-key", "a-lost-reply"), forum.seen_post(2))
    asked = Clock.now()
    id = mo.send(Server.hiding.hide(seen, rude_marks))
    expect Clock.now() - asked < 1s and forum.anns_words() is none
    expect mo.send(Server.hiding.hide(seen, rude_marks)) == id
    kill()
    start([])
    wait(1h)
    set_peer("smtp", :ok)
    wait(10m)
    expect inbox.subjects() == [hidden]
    wait(24h)
    expect inbox.collect().is_empty()
  })
}
