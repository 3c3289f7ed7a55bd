import test_tabs { css }
import server/scenarios { becomes_true, wait }
import ../share/marks { marks_of }
import ./hiding
import ./main { play }
import ./posts
import ./scene { Forum, clean_repair, reworded_repair }
import ./topics

with scenarios

test "a repair that only deletes puts the post back in its place at once" with test_tabs {
  play(() => {
    forum = Forum()
    (written, id) = (forum.post(2).written, forum.hide_reply())
    wait(3h)
    tab = forum.bo.open_tab(forum.address())
    expect forum.repair(id, clean_repair)
    expect becomes_true(15s, () => tab.is_visible(clean_repair))
    expect tab.texts(css(".post .prose")) == ["Are they working?", clean_repair, "I ride all year."]
    expect tab.texts(css(".post .badge")) == ["Repaired"] and forum.post(2).written == written
    expect not tab.received_text().contains("fool")
  })
}

test "a repair that adds, rearranges or only trims stays hidden" {
  play(() => {
    forum = Forum()
    repair =
      each(reworded_repair, "All winter the lanes are empty.", "You fool, the lanes are empty.")
    expect not forum.repair(forum.hide_reply(), repair) and forum.anns_words() is none
  })
}

test "a repair that leaves a marked phrase is refused, and says which" {
  play(() => {
    forum = Forum()
    expect forum.repair(forum.hide_reply(), "The lanes are empty. Get lost.") fails e
      and e.message == "Your repair still says “Get lost”."
    expect forum.anns_words() is none
  })
}

test "a repair is compared with the original, and not with an earlier repair" {
  play(() => {
    forum = Forum()
    id = forum.hide_reply()
    expect not forum.repair(id, "You are a real clown.") and not forum.repair(id, "You clown.")
    expect forum.repair(id, clean_repair) and forum.anns_words() == clean_repair
  })
}

test "only its author repairs a post, and only while it's hidden" {
  play(() => {
    forum = Forum()
    repairing = Server.repairs.submit(forum.hide_reply(), Content { body: clean_repair })
    expect forum.bo.send(repairing) fails e and e.kind is :not_found
    expect forum.mo.send(repairing) fails e and e.message == "Only its author can repair a post."
    expect forum.ann.send(repairing)
    expect forum.ann.send(repairing) fails e and e.message == "That has already been settled."
  })
}

test "an old case can't bring back a post that has been hidden again" {
  play(() => {
    forum = Forum()
    first = forum.hide_reply()
    expect forum.repair(first, clean_repair)
    second = forum.mo.send(Server.hiding.hide(forum.seen_post(2), marks_of(["all winter"])))
    expect forum.repair(first, clean_repair) fails _
    expect not forum.repair(second, "You utter fool, the lanes are empty.")
    expect forum.repair(second, "The lanes are empty.")
  })
}

test "a title is repaired along with its post, and the topic stays where it was in the list" {
  play(() => {
    forum = Forum()
    id = forum.mo.send(Server.hiding.hide(forum.seen_post(1), marks_of(["bike"])))
    _ = forum.ann.send(Server.posts.start_topic("Lost cat", "She's gray."))
    wait(1m)
    body = "Are they working?"
    expect forum.bo.send(Server.repairs.submit(id, Content { body })) fails _
    expect forum.bo.send(Server.repairs.submit(id, Content { title: "Bike", body })) fails _
    expect not forum.bo.send(Server.repairs.submit(id, Content { title: "Bus lanes", body }))
    expect forum.bo.send(Server.repairs.submit(id, Content { title: "Lanes", body }))
    expect forum.ann.send(Server.topics.list(none)).topics.map(it => it.title)
      == ["Lost cat", "Lanes"]
  })
}
