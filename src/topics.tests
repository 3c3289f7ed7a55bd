import calls { Seen }
import test_tabs { css, open_tab }
import server/scenarios { anonymous, becomes_true, wait }
import ../share/content { Title }
import ../share/marks { marks_of }
import ./account { join_by_form, joined, signed_in }
import ./hiding
import ./main { play }
import ./people { invited }
import ./posts { ShownPost }
import ./scene { renew_allowances }

with scenarios

test "a newcomer joins and starts the first topic" with test_tabs {
  play(() => {
    tab = open_tab("/")
    join_by_form(tab, "ann")
    expect tab.is_visible("Nobody has posted yet. Start the first topic.")
    tab.click("New topic")
    tab.type("Title", "Bike lanes")
    tab.type("Your post", "\u{a0}")
    tab.click("Post topic")
    expect tab.is_visible("Write something, in up to 5,000 characters.")
    tab.type("Your post", "Are they working?")
    tab.click("Post topic")
    tab.click("Topics")
    expect tab.texts(css(".topic h2")) == ["Bike lanes"]
  })
}

test "a visitor can't read or post" {
  play(() => {
    expect anonymous().send(Server.topics.list(none)) fails e and e.kind is :signed_out
    expect anonymous().send(Server.posts.start_topic("Hi", "Hello")) fails e
      and e.kind is :signed_out
  })
}

test "the second page of topics starts where the first one ends" with test_tabs {
  play(() => {
    ann = joined("ann")
    for number in 1..=27 {
      _ = ann.send(Server.posts.start_topic("Topic {number}", "Hello"))
    }

    tab = ann.open_tab("/")
    titles = tab.texts(css(".topic h2"))
    expect titles.size == 25 and titles[0] == "Topic 27" and titles[24] == "Topic 3"
    tab.click("Older topics")
    expect tab.texts(css(".topic h2")) == ["Topic 2", "Topic 1"]
  })
}

test "a reply is numbered and counted, and brings its topic to the top" with test_tabs {
  play(() => {
    ann = joined("ann")
    lanes = ann.send(Server.posts.start_topic("Bike lanes", "Are they\nworking?"))
    _ = ann.send(Server.posts.start_topic("Lost cat", "She's gray."))
    watching = ann.open_tab("/topics/{lanes}")
    wait(1m)

    tab = joined("bo").open_tab("/")
    expect tab.texts(css(".topic h2")) == ["Lost cat", "Bike lanes"]
    tab.click("Bike lanes")
    tab.type("Your reply", "They are for me.")
    tab.click("Post reply")
    expect tab.texts(css(".post .prose")) == ["Are they working?", "They are for me."]
    expect tab.texts(css(".post .author")) == ["ann", "bo"]
    expect tab.texts(css(".post .permalink")) == ["#1", "#2"] and tab.value("Your reply") == ""
    expect becomes_true(15s, () => watching.is_visible("They are for me."))

    tab.click("Topics")
    expect tab.texts(css(".topic h2")) == ["Bike lanes", "Lost cat"]
    expect tab.texts(css(".topic .excerpt")) == ["Are they working?", "She's gray."]
    expect tab.texts(css(".topic .replies")) == ["1 reply", "0 replies"]
  })
}

test "a long topic has pages, and a reply takes its author to the last one" with test_tabs {
  play(() => {
    ann = joined("ann")
    id = ann.send(Server.posts.start_topic("Counting", "Post 1"))
    for number in 2..=30 { _ = ann.send(Server.posts.reply(id, "Post {number}")) }
    renew_allowances()
    tab = ann.open_tab("/topics/{id}?page={each(-1, 1, 9)}")
    expect tab.count(css(".post")) == 30
    tab.type("Your reply", "Post 31")
    tab.click("Post reply")
    expect tab.address() == "/topics/{id}?page=2#post-31"
    expect tab.texts(css(".post .prose")) == ["Post 31"] and tab.texts(css("h1")) == ["Counting"]
  })
}

test "only a topic can be replied to" {
  play(() => {
    ann = joined("ann")
    id = ann.send(Server.posts.start_topic("Bike lanes", "Are they working?"))
    _ = ann.send(Server.posts.reply(id, "Anyone?"))
    reply_id = ann.send(Server.topics.thread(id, 1)).posts[1].id
    expect ann.send(Server.posts.reply(reply_id, "Hello")) fails e
      and e.message == "There's no such topic."
  })
}

test "a topic whose title is invisible can still be opened with a mouse" with test_tabs {
  play(() => {
    ann = joined("ann")
    _ = ann.send(Server.posts.start_topic("\u{200b}", "You utter fool"))
    expect ann.open_tab("/").bounding_box(css(".entry a")).width > 100.0
  })
}

test "every list gives a post a link that can be clicked, whatever its title" with test_tabs {
  set_time_limit(2m)
  play(() => {
    admin = signed_in("admin")
    (mo, _) = invited("mo", :moderator)
    titles: List<Title> = ["\u{200b}", "\u{ad}", "\u{1160}", "\u{301}", "."]
    for title in titles {
      _ = mo.send(Server.posts.start_topic(title, "Fool"))
      id = mo.send(Server.posts.start_topic(title, "Fool"))
      seen = Seen.of(ShownPost { id, content: Content { title, body: "Fool" } })
      _ = admin.send(Server.hiding.hide(seen, marks_of(["fool"])))
    }

    for address in ["/", "/search?words=fool", "/repairs", "/moderation?tab=waiting"] {
      links = mo.open_tab(address).bounding_boxes(css(".entry a, .row-link"))
      expect links.size >= titles.size
        and links.all(box => box.width >= 24.0 and box.height >= 16.0)
    }
  })
}
