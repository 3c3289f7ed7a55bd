import test_tabs { css }
import server/scenarios
import ./account { joined }
import ./main { play }
import ./scene { Forum, clean_repair, renew_allowances }
import ./posts

with scenarios, test_tabs

test "a search finds the posts that have every word, but nothing hidden or removed" {
  play(() => {
    forum = Forum()
    id = forum.hide_reply()
    tab = forum.bo.open_tab("/")
    tab.type("Search posts", "LANES")
    tab.press("enter")
    expect tab.texts(css(".entry")) == ["Bike lanes Are they working? Post #1 by bo"]

    expect forum.repair(id, clean_repair)
    tab.visit("/search?words=winter+lanes")
    expect tab.texts(css(".entry")) == ["Bike lanes {clean_repair} Post #2 by ann"]
    tab.visit("/search?words=fool")
    expect tab.is_visible("No post has all of those words.")
  })
}

test "a search matches parts of words, keeps punctuation, and uses only its first 200 bytes" {
  play(() => {
    ann = joined("ann")
    _ = ann.send(Server.posts.start_topic("Trains", "Restart the train."))
    (typed, found) = each(
      ("art", 1),
      ("train?", 0),
      ("train{" ".repeat(195)}z", 1),
      ("train{" ".repeat(194)}z", 0),
    )
    expect ann.send(Server.search.find(typed)).newest.size == found
  })
}

test "a search says when it has left out older posts" {
  play(() => {
    forum = Forum()
    for number in 1..=51 {
      renew_allowances()
      _ = forum.bo.send(Server.posts.reply(forum.topic_id, "Bump {number}"))
    }

    tab = forum.ann.open_tab("/search?words=bump")
    found = tab.texts(css(".excerpt"))
    expect found.size == 50
      and found[0] == "Bump 51"
      and tab.has_text(css("main"), "only the newest")
  })
}
