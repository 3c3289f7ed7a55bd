import test_tabs { css }
import server/scenarios { becomes_true, wait }
import ../share/content { Content }
import ../share/marks { Mark, marks_of }
import ./account { signed_in }
import ./main { play }
import ./people { invited }
import ./repairs
import ./scene { Forum, Lateness, clean_repair, race, reworded_repair, rude_marks, rude_reply }

with scenarios

test "a moderator sees the differences, and approves" with test_tabs {
  play(() => {
    forum = Forum()
    repair = "Sadly, the lanes are quiet all winter."
    _ = forum.repair(forum.hide_reply(), repair)
    tab = forum.mo.open_tab(forum.address())
    tab.click("Review the repair")
    expect tab.texts(css(".changes del")) == ["You utter fool", "empty", "Get lost."]
    expect tab.texts(css(".changes ins")) == ["Sadly", "quiet"]
    tab.click("Approve")
    expect tab.is_visible("mo approved it, and the post returned.") and forum.anns_words() == repair
  })
}

test "a moderator is told what a repair keeps of the marked phrases" with test_tabs {
  play(() => {
    (repair, finding) = each(
      ("Please get lost.", "The repair still says “Get lost”."),
      ("You fool.", "The repair only deletes, but it keeps part of a marked phrase."),
      (reworded_repair, "No marked phrase is left whole, but something was added or rearranged."),
    )
    forum = Forum()
    id = forum.hide_reply()
    _ = forum.repair(id, repair)
    expect forum.mo.open_tab("/cases/{id}").texts(css(".findings")) == [finding]
  })
}

test "a waiting repair that new marks have made clean isn't said to add anything" with test_tabs {
  play(() => {
    forum = Forum()
    id = forum.hide_reply()
    expect not forum.repair(id, "You, the lanes are empty.")
    forum.mo.send(Server.reviews.change_marks(forum.seen_case(id), marks_of(["utter fool"])))
    expect forum.mo.open_tab("/cases/{id}").texts(css(".findings"))
      == ["The repair only deletes, and keeps nothing that's marked now."]
  })
}

test "a repair that could be drawn backwards is shown to the moderator as readers will see it"
    with test_tabs {
  play(() => {
    forum = Forum()
    id = forum.hide_new_reply("Fool. \u{202e}\u{202c}loof", ["fool"])
    repair = each("\u{202e}loof", "Sorry. \u{202e}loof")
    expect not forum.repair(id, repair)
    expect forum.mo.open_tab("/cases/{id}").texts(css(".preview .prose")) == [repair]
  })
}

test "a moderator declines with a note, and the author tries again" with test_tabs {
  play(() => {
    forum = Forum()
    id = forum.hide_reply()
    _ = forum.repair(id, reworded_repair)
    (ann, mo) = (forum.ann.open_tab("/cases/{id}"), forum.mo.open_tab("/cases/{id}"))
    mo.click("Decline")
    mo.click("Decline repair")
    expect mo.is_visible("Tell the author why, in up to 500 characters.")
    mo.type("What still has to change?", "It's still a dig.")
    mo.click("Decline repair")
    expect becomes_true(
      15s,
      () => ann.is_visible("mo declined your last repair: It's still a dig."),
    )
    expect ann.value("Your repair") == reworded_repair and forum.anns_words() is none
    ann.type("Your repair", clean_repair)
    ann.click("Repost now")
    expect forum.anns_words() == clean_repair
  })
}

test "a decline's note has up to 500 characters" {
  play(() => {
    (forum, longest) = (Forum(), "é".repeat(500))
    id = forum.hide_reply()
    _ = forum.repair(id, reworded_repair)
    call = Server.reviews.decline(forum.seen_case(id), longest)
    var too_long = copy call
    too_long.body = call.body.replace(longest, "{longest}é")
    expect forum.mo.post_call(too_long).contains("Tell the author why, in up to 500 characters.")
    expect forum.seen_case(id).value.stage is :in_review(_)
    forum.mo.send(call)
    expect forum.ann.send(Server.cases.file(id)).history.last()?.step == some(:declined(longest))
  })
}

test "a repair that was swapped after the moderator read it isn't approved" with test_tabs {
  play(() => {
    forum = Forum()
    id = forum.hide_reply()
    _ = forum.repair(id, reworded_repair)
    (tab, seen) = (forum.mo.open_tab("/cases/{id}"), forum.seen_case(id))
    tab.hide()
    _ = forum.repair(id, "What a clown.")
    expect forum.mo.send(Server.reviews.approve(seen)) fails e and e.code == "changed_elsewhere"
    expect forum.mo.send(Server.reviews.decline(seen, "No.")) fails e
      and e.code == "changed_elsewhere"
    tab.show()
    tab.click("Approve")
    expect tab.has_text(css("body"), "has changed since") and forum.anns_words() is none
  })
}

test "there has to be a repair to approve or decline" {
  play(() => {
    forum = Forum()
    seen = forum.seen_case(forum.hide_reply())
    expect forum.mo.send(Server.reviews.approve(seen)) fails e and e.message == no_repair
    expect forum.mo.send(Server.reviews.decline(seen, "No.")) fails e and e.message == no_repair
  })
}

test "a member can't approve a repair, and a moderator can't approve their own" with test_tabs {
  play(() => {
    (forum, (kim, _)) = (Forum(), invited("kim", :moderator))
    _ = forum.reply(kim, rude_reply)
    id = forum.hide_as(forum.mo, 4, rude_marks)
    expect not kim.send(Server.repairs.submit(id, Content { body: reworded_repair }))
    approving = Server.reviews.approve(forum.seen_case(id))
    expect forum.bo.send(approving) fails e and e.message == "Only moderators can do that."
    expect kim.send(approving) fails e and e.message.contains("your own post")
    expect kim.send(Server.reviews.lift(forum.seen_case(id))) fails e and e.kind is :forbidden
    expect kim.send(Server.reviews.change_marks(forum.seen_case(id), rude_marks)) fails e
      and e.kind is :forbidden
    expect not kim.open_tab("/cases/{id}").is_visible("Approve")

    // It needn't be the moderator who hid the post.
    signed_in("admin").send(approving)
  })
}

test "a post that's unhidden returns as it was, and isn't called repaired" with test_tabs {
  play(() => {
    forum = Forum()
    tab = forum.mo.open_tab("/cases/{forum.hide_reply()}")
    tab.click("Unhide the original")
    tab.click("Put it back")
    expect tab.is_visible("mo put the post back as it was.")
    expect forum.anns_words() == rude_reply and forum.post(2).revision == :as_written
  })
}

test "a phrase that's marked later has to go too" with test_tabs {
  play(() => {
    forum = Forum()
    id = forum.hide_reply()
    tab = forum.mo.open_tab("/cases/{id}")
    tab.click("Change the marks")
    tab.type("Phrase", "all winter")
    tab.type("Reason", "Untrue")
    tab.click("Save marks")
    expect tab.texts(css("mark")) == ["You utter fool", "all winter", "Get lost"]
    expect forum.repair(id, clean_repair) fails e
      and e.message == "Your repair still says “all winter”."
    expect forum.repair(id, "The lanes are empty.")
  })
}

test "a moderator who has the marks open is shown a reason that another changes" with test_tabs {
  play(() => {
    forum = Forum()
    id = forum.hide_reply()
    tab = forum.mo.open_tab("/cases/{id}/marks")
    theirs = marks_of(["You utter fool", "Get lost"])
    signed_in("admin").send(Server.reviews.change_marks(forum.seen_case(id), theirs))
    wait(15s)
    expect tab.texts(css(".reason")) == ["Personal attack", "Personal attack"]
  })
}

test "saving the marks untouched never undoes another moderator's change" with test_tabs {
  set_time_limit(2m)
  play(() => {
    [fool, lost] = rude_marks else panic("there are two")
    changes: List<List<Mark>> = [
      [fool],
      [lost, fool],
      [fool, lost, Mark { phrase: "winter", reason: "Untrue" }],
      [fool, Mark { ..lost, phrase: "lost" }],
      [fool, Mark { ..lost, reason: "Rude" }],
    ]
    theirs = changes[each(0..5)]
    forum = Forum()
    id = forum.hide_reply()
    tab = forum.mo.open_tab("/cases/{id}/marks")
    signed_in("admin").send(Server.reviews.change_marks(forum.seen_case(id), theirs))

    // The first press only says that something has changed.
    for _ in 0..2 {
      wait(15s)
      tab.click("Save marks")
    }

    expect tab.address() == "/cases/{id}" and forum.seen_case(id).value.marks == theirs
  })
}

test "of two moderators who decide at once, only one is heard" (lateness: [Lateness; 2]) {
  set_time_limit(2m)
  play(() => {
    (forum, admin) = (Forum(), signed_in("admin"))
    id = forum.hide_reply()
    _ = forum.repair(id, reworded_repair)
    seen = forum.seen_case(id)
    (approving, declining) = (Server.reviews.approve(seen), Server.reviews.decline(seen, "No."))
    replies = race(lateness, i => if i == 0 {
      forum.mo.post_call(approving)
    } else {
      admin.post_call(declining)
    })

    (is_approved, is_declined) = (replies[0].status() == 200, replies[1].status() == 200)
    expect is_approved != is_declined and (forum.anns_words() is none) == is_declined
  })
}

test "a moderator who is demoted can no longer read or decide" {
  play(() => {
    (forum, (kim, kim_id)) = (Forum(), invited("kim", :moderator))
    id = forum.hide_as(kim, 2, rude_marks)
    signed_in("admin").send(Server.people.set_role(kim_id, :member))
    expect kim.send(Server.cases.file(id)) fails e and e.kind is :not_found
    expect kim.send(Server.reviews.lift(forum.seen_case(id))) fails e and e.kind is :forbidden
  })
}
