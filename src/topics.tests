import test_tabs { css, open_tab }
import server/scenarios { anonymous }
import ./account { join_by_form, joined }
import ./main { play }

with scenarios

test "a newcomer joins and starts the first topic" with test_tabs {
  play(() => {
    tab = open_tab("/")
    join_by_form(tab, "ann")
    expect tab.is_visible("Nobody has posted yet. Start the first topic.")
    tab.click("New topic")
    tab.type("Title", "Bike lanes")
    tab.type("Your post", "\u{a0}")
    tab.click("Post topic")
    expect tab.is_visible("Write something, in up to 5,000 characters.")
    tab.type("Your post", "Are they working?")
    tab.click("Post topic")
    tab.click("Topics")
    expect tab.texts(css(".topic h2")) == ["Bike lanes"]
  })
}

test "a visitor can't read or post" {
  play(() => {
    expect anonymous().send(Server.topics.list(none)) fails e and e.kind is :signed_out
    expect anonymous().send(Server.topics.start("Hi", "Hello")) fails e and e.kind is :signed_out
  })
}

test "the second page of topics starts where the first one ends" with test_tabs {
  play(() => {
    ann = joined("ann")
    for number in 1..=27 { _ = ann.send(Server.topics.start("Topic {number}", "Hello")) }
    tab = ann.open_tab("/")
    titles = tab.texts(css(".topic h2"))
    expect titles.size == 25 and titles[0] == "Topic 27" and titles[24] == "Topic 3"
    tab.click("Older topics")
    expect tab.texts(css(".topic h2")) == ["Topic 2", "Topic 1"]
  })
}
