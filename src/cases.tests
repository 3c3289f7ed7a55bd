import test_tabs { css }
import server/scenarios
import ./main { play }
import ./reviews
import ./scene { Forum, clean_repair, reworded_repair, rude_reply }

with scenarios, test_tabs

test "an author sees each phrase and its reason, deletes them, and is back in the topic" {
  play(() => {
    forum = Forum()
    id = forum.hide_reply()
    tab = forum.ann.open_tab(forum.address())
    tab.click("Fix it and repost")
    expect tab.is_visible("Post #2 by ann in Bike lanes")
    expect tab.texts(css("mark")) == ["You utter fool", "Get lost"]
    expect tab.texts(css(".marks .reason")) == ["Personal attack", "Telling someone to leave"]
    expect tab.value("Your repair") == rude_reply and tab.is_disabled("Repost now")

    tab.type("Your repair", "The lanes are empty. Get lost.")
    expect tab.texts(css(".overlay .marked")) == ["Get lost"]
    expect tab.texts(css(".checklist .badge")) == ["Phrase 1 is out", "Phrase 2 is still there"]
    tab.click("Start over")
    tab.click("Delete them for me")
    expect tab.value("Your repair") == clean_repair
    expect tab.has_text(css(".forecast"), "You've only deleted words")
    tab.click("Repost now")
    expect tab.is_visible("Your post is back.")
      and tab.texts(css("#post-2 .prose")) == [clean_repair]

    tab.visit("/cases/{id}")
    expect tab.texts(css(".timeline p")) == [
      "mo hid the post.",
      "ann sent a repair.",
      "It only deleted words, so the post returned at once.",
    ]
  })
}

test "an author whose whole title has to go is told that they need another" {
  play(() => {
    forum = Forum()
    id = forum.hide(1, ["bike lanes"])
    tab = forum.bo.open_tab("/cases/{id}")
    tab.click("Delete them for me")
    expect tab.texts(css(".forecast")) == ["Your topic needs a title, of up to 120 characters."]
  })
}

test "the forecast promises just what then happens" {
  set_time_limit(2m)
  play(() => {
    forum = Forum()
    id = forum.hide(1, ["bike"])
    tab = forum.bo.open_tab("/cases/{id}")
    tab.type("Title", each("Lanes", "Bike", "Roads", " ", "Lanes{" ".repeat(120)}"))
    tab.type("Your repair", "")
    tab.paste("Your repair", each("Working?", "Hello", "", "Are{" ".repeat(5_000)}"))
    forecast = copy tab.texts(css(".forecast"))[0]
    button = css("form .primary")
    if tab.is_enabled(button) { tab.click(button) }

    stage = forum.seen_case(id).value.stage
    expect forecast.contains("so your post will be back at once") == (stage == :closed(:returned))
    expect forecast.contains("a moderator will read it") == (stage is :in_review(_))
  })
}

test "the author and the moderator see a masked word highlighted with its signs" {
  play(() => {
    (post, phrase, highlights) = each(
      ("You are an a$$ and this is a bad plan for a town.", "a$$", "a$$"),
      ("What the f*** is this? I got an F in maths.", "F***", "f***"),
      ("That a**hole left a hole in the road.", "a**hole", "a**hole"),
      ("You *idiot*, it is late. Idiot!", "Idiot!", "idiot|Idiot"),
    )
    forum = Forum()
    address = "/cases/{forum.hide_new_reply(post, [phrase])}"
    expect forum.mo.open_tab(address).texts(css("mark")).join("|") == highlights
    tab = forum.ann.open_tab(address)
    expect tab.texts(css("mark")).join("|") == highlights
    expect tab.texts(css(".overlay .marked")).join("|") == highlights
  })
}

test "an author has the phrases deleted, with their signs and the brackets that they filled" {
  play(() => {
    forum = Forum()
    post = "I counted a dozen (you clueless moron), and it is a f*** mess."
    tab = forum.ann.open_tab("/cases/{forum.hide_new_reply(post, ["you clueless moron", "f***"])}")
    tab.click("Delete them for me")
    expect tab.value("Your repair") == "I counted a dozen, and it is a mess."
    tab.click("Repost now")
    expect forum.post(4).showing == :shown(Content { body: "I counted a dozen, and it is a mess." })
  })
}

test "an author is warned that a repair needs a review, and can change it while it waits" {
  play(() => {
    forum = Forum()
    tab = forum.ann.open_tab("/cases/{forum.hide_reply()}")
    tab.type("Your repair", "You fool, the lanes are empty.")
    expect tab.has_text(css(".forecast"), "Some highlighted words are left.")
    tab.click("Start over")
    expect tab.value("Your repair") == rude_reply

    tab.type("Your repair", reworded_repair)
    expect tab.has_text(css(".forecast"), "You've added or rearranged something")
    tab.click("Send for review")
    expect tab.texts(css("h1")) == ["Your repair is with the moderators"]
    tab.click("Change my repair")
    expect tab.value("Your repair") == reworded_repair and forum.anns_words() is none
    tab.type("Your repair", clean_repair)
    tab.click("Repost now")
    expect forum.anns_words() == clean_repair
  })
}

test "an author repairs a title, but can't leave it or the post blank" {
  play(() => {
    forum = Forum()
    id = forum.hide(1, ["bike"])
    tab = forum.bo.open_tab("/cases/{id}")
    expect tab.texts(css(".title mark")) == ["Bike"]
      and tab.is_visible("Post #1 by bo in Bike lanes")
    tab.type("Title", "")
    tab.click("Repost now")
    expect tab.has_text(css("form"), "A topic needs a title")
    tab.type("Title", "Lanes")
    tab.type("Your repair", "")
    tab.click("Repost now")
    expect tab.is_visible("Write something, in up to 5,000 characters.")
    tab.type("Your repair", "Working?")
    tab.click("Repost now")
    expect tab.texts(css("h1")) == ["Lanes"]
  })
}

test "an author has a phrase deleted that runs from the title into the body" {
  play(() => {
    forum = Forum()
    id = forum.hide(1, ["lanes are they"])
    tab = forum.bo.open_tab("/cases/{id}")
    tab.click("Delete them for me")
    expect (tab.value("Title"), tab.value("Your repair")) == ("Bike", "Working?")
  })
}

test "another member who has a case's address is shown nothing, even once it's settled" {
  play(() => {
    forum = Forum()
    id = forum.hide_reply()
    if each(false, true) { expect forum.repair(id, clean_repair) }
    tab = forum.bo.open_tab("/cases/{id}")
    expect tab.is_visible("There's nothing here that you can see.")
    expect not tab.received_text().contains("fool")
  })
}

test "the history has each answered repair, and a settled case shows the one that was approved" {
  play(() => {
    forum = Forum()
    id = forum.hide_reply()
    _ = forum.repair(id, "Clown, the lanes are empty all winter.")
    forum.mo.send(Server.reviews.decline(forum.seen_case(id), "No better."))
    _ = forum.repair(id, "Well, the lanes are empty all winter.")
    _ = forum.repair(id, "Sadly, the lanes are empty all winter.")
    forum.mo.send(Server.reviews.approve(forum.seen_case(id)))

    tab = forum.ann.open_tab("/cases/{id}")
    expect tab.texts(css(".changes ins")) == ["Sadly"]
    expect tab.texts(css(".timeline p")) == [
      "mo hid the post.",
      "ann sent a repair.",
      "mo declined it: No better.",
      "ann sent a repair.",
      "mo approved it, and the post returned.",
    ]
  })
}
