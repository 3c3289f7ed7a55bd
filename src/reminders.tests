import server/scenarios { kill, set_peer, start, wait }
import ../share/marks { marks_of }
import ./account { signed_in }
import ./inbox { Inbox }
import ./main { play }
import ./repairs
import ./reviews
import ./scene { Forum, clean_repair, reworded_repair }

with scenarios

const reminder: Text = "Your post is still waiting for you"

// The link of each reminder since the last look, and the minute in which it came.
fn reminders(edit inbox: Inbox) -> List<(Text, Int)> {
  inbox.collect().filter(mail => mail.subject == reminder).map(mail => (mail.link(), mail.minute()))
}

test "one reminder comes 72 hours after a post was hidden or last declined" {
  play(() => {
    forum = Forum()
    var inbox = Inbox()
    (first, second) = (forum.hide_reply(), forum.hide_new_reply("You fool, no.", ["fool"]))
    wait(24h)
    forum.mo.send(Server.reviews.change_marks(forum.seen_case(first), marks_of(["utter fool"])))
    expect not forum.repair(second, "Sorry, no.")
    wait(24h)
    kill()
    start([])
    wait(51h)
    forum.mo.send(Server.reviews.decline(forum.seen_case(second), "Say more."))
    wait(24h * 31)
    expect reminders(edit inbox)
      == [("/cases/{first}", 72 * 60), ("/cases/{second}", (99 + 72) * 60)]
    expect Forum { ..forum, ann: signed_in("ann") }.repair(first, clean_repair)
  })
}

test "a case that's settled has no reminder" {
  ending = each("repair", "unhide", "delete")
  play(() => {
    forum = Forum()
    var inbox = Inbox()
    id = forum.hide_reply()
    wait(71h)
    match ending {
      "repair" => expect forum.repair(id, clean_repair)
      "unhide" => forum.mo.send(Server.reviews.lift(forum.seen_case(id)))
      else => forum.ann.send(Server.repairs.give_up(forum.seen_case(id)))
    }

    wait(100h)
    expect reminders(edit inbox).is_empty()
  })
}

test "someone who has turned the switch back on gets the reminder, and nothing that they missed" {
  play(() => {
    forum = Forum()
    var inbox = Inbox()
    forum.ann.send(Server.account.set_mail_switch(false))
    _ = forum.hide_reply()
    wait(24h)
    forum.ann.send(Server.account.set_mail_switch(true))
    wait(48h)
    expect inbox.subjects() == ["ann: {reminder}"]
  })
}

test "a reminder that an outage held up is dropped after a repair, even one that's declined" {
  is_declined = each(false, true)
  play(() => {
    forum = Forum()
    var inbox = Inbox()
    id = forum.hide_reply()
    wait(71h)
    set_peer("smtp", :down)
    wait(2h)
    expect not forum.repair(id, reworded_repair)
    if is_declined {
      forum.mo.send(Server.reviews.decline(forum.seen_case(id), "No."))
    }

    set_peer("smtp", :ok)
    wait(200h)
    expect reminders(edit inbox).map(it => it.1) == if is_declined { [(73 + 72) * 60] } else { [] }
  })
}
