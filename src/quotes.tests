import calls { Edit, Seen }
import test_tabs { BrowserTab, css }
import server/scenarios { TestClient, becomes_true, kill, start, wait }
import ../share/content { Content }
import ../share/marks { marks_of }
import ./account { joined }
import ./inbox { Inbox }
import ./main { play }
import ./people { ShownName }
import ./posts
import ./repairs
import ./reviews
import ./scene { Forum, clean_repair, renew_allowances, reworded_repair, rude_reply }
import ./search
import ./topics { ThreadPost }
import ./cases

with scenarios

const winter = "The lanes are empty all winter."
const january = "The lanes are quiet in January."

// Ann's reply is `winter`, and Cy is a third member.
fn forum_and_cy() -> (Forum, TestClient) { (Forum.with_reply(winter), joined("cy")) }

fn of_ann(saying: Saying) -> ShownQuote { ShownQuote { author: "ann", number: 2, saying } }

test "a reply has the quoted name, number and words, even after a restart, and nobody is mailed" {
  play(() => {
    (forum, cy) = forum_and_cy()
    var inbox = Inbox()
    expect forum.quote(cy, 2) == 3
    expect inbox.collect() == []
    kill()
    start([])
    expect forum.post(3).quote == of_ann(:current(winter))
    expect forum.post(3).showing == :shown(Content { body: "That's not true" })
    expect forum.post(2).quote is none and forum.anns_words() == winter
  })
}

test "a quote never has the title, or the post's own quote" {
  play(() => {
    (forum, cy) = forum_and_cy()
    expect forum.post(forum.quote(cy, 1)).quote
      == ShownQuote { author: "bo", number: 1, saying: :current("Are they working?") }
    expect forum.saying(forum.quote(forum.ann, forum.quote(cy, 2))) == :current("That's not true")
  })
}

test "a quote is cut after 300 characters, however many bytes they take" {
  play(() => {
    (forum, cy) = forum_and_cy()
    for letter in ["a", "é", "🚲"] {
      whole = letter.repeat(300)
      exact = forum.reply(cy, whole)
      longer = forum.reply(cy, "{whole}z")
      expect forum.saying(forum.quote(cy, exact)) == :current(whole)
      expect forum.saying(forum.quote(cy, longer)) == :current("{whole}…")
    }
  })
}

test "a quote keeps its words through an edit, and loses them at a deletion" {
  play(() => {
    (forum, cy) = forum_and_cy()
    _ = forum.quote(cy, 2)
    forum.reword(forum.ann, 2, january)
    _ = forum.quote(forum.bo, 2)
    expect forum.saying(3) == :edited_since(winter) and forum.saying(4) == :current(january)
    forum.ann.send(Server.posts.delete(forum.seen_post(2)))
    expect forum.post(each(3, 4)).quote == of_ann(:deleted)
  })
}

test "an edit counts even if the quoted words are the same, but saving no change doesn't" {
  play(() => {
    (forum, cy) = forum_and_cy()
    long = "a".repeat(300)
    _ = forum.reply(cy, "{long}b")
    for number in 1..=3 { _ = forum.quote(cy, number) }
    forum.reword(forum.ann, 2, winter)
    expect forum.saying(5) == :current(winter)

    opening = copy forum.seen_post(1).value.content
    retitling = Edit.of(opening, Content { ..opening, title: "Bus lanes" })
    _ = forum.bo.send(Server.posts.update(forum.topic_id, retitling))
    for body in [january, winter] { forum.reword(forum.ann, 2, body) }
    forum.reword(cy, 3, "{long}c")
    expect forum.saying(4) == :edited_since("Are they working?")
    expect forum.saying(5) == :edited_since(winter) and forum.saying(6) == :edited_since("{long}…")
  })
}

test "a request can't quote another topic, a post that isn't there, or a version that isn't" {
  play(() => {
    (forum, cy) = forum_and_cy()
    elsewhere = cy.send(Server.posts.start_topic("Lost cat", "She's gray."))
    (choice, reason) = each(
      (Choice { post_id: elsewhere, version: 0 }, "only quote a post of its own topic"),
      (Choice { post_id: "nothing", version: 0 }, "no such post"),
      (Choice { ..forum.choice(2), version: 1 }, "has changed"),
    )

    expect cy.send(Server.posts.reply(forum.topic_id, "No", quote: choice)) fails e
      and e.message.contains(reason)
    expect cy.send(Server.topics.thread(forum.topic_id, 1)).posts.size == 2
  })
}

test "a request that supplies words or a name for its quote is refused" {
  play(() => {
    (forum, cy) = forum_and_cy()
    var call = Server.posts.reply(forum.topic_id, "No", quote: forum.choice(2))
    call.body = call.body.replace(`"version"`, `"words":"I confess","author":"mo","version"`)
    expect cy.post_call(call).status() == 400
    expect cy.send(Server.topics.thread(forum.topic_id, 1)).posts.size == 2
  })
}

test "a quote isn't among the reply's own words" {
  play(() => {
    (forum, cy) = forum_and_cy()
    _ = forum.quote(cy, 2, body: "I ride daily.")
    expect cy.send(Server.search.find("winter")).newest.map(it => it.number) == [2]
    forum.reword(cy, 3, "I ride most days.")
    expect forum.post(3).quote == of_ann(:current(winter))
    expect forum.saying(forum.quote(cy, 2, body: "é".repeat(5_000))) == :current(winter)
  })
}

test "a reply with a quote counts toward the hourly limit, and is refused like any other" {
  play(() => {
    (forum, cy) = forum_and_cy()
    stale = Choice { ..forum.choice(2), version: -1 }
    expect cy.send(Server.posts.reply(forum.topic_id, "No", quote: stale)) fails _
    for _ in 0..30 { _ = forum.quote(cy, 2) }
    expect forum.quote(cy, 2) fails e
      and e.message == "You can write up to 30 posts an hour. Try again in 60 minutes."
  })
}

// ## When a post is hidden

test "a hidden post's words leave its quotes, until the original is unhidden" {
  play(() => {
    forum = Forum()
    _ = forum.quote(forum.bo, 2)
    id = forum.hide_reply()
    for reader in [copy forum.ann, copy forum.bo, copy forum.mo] {
      expect reader.send(Server.topics.thread(forum.topic_id, 1)).posts[3].quote == of_ann(:hidden)
    }

    expect not forum.repair(id, reworded_repair) and forum.saying(4) == :hidden
    forum.mo.send(Server.reviews.lift(forum.seen_case(id)))
    expect forum.saying(4) == :current(rude_reply)
    forum.ann.send(Server.repairs.give_up(forum.seen_case(forum.hide_reply())))
    expect forum.saying(4) == :deleted
  })
}

test "what a repair removed doesn't come back in a quote, even one from before an edit" {
  play(() => {
    forum = Forum()
    _ = forum.quote(forum.bo, 2)
    if each(false, true) { forum.reword(forum.ann, 2, "{rude_reply} Really.") }
    id = forum.hide_reply()
    if not forum.repair(id, each(clean_repair, reworded_repair)) {
      forum.mo.send(Server.reviews.approve(forum.seen_case(id)))
    }

    expect forum.post(4).quote == of_ann(:repaired)
  })
}

test "a repaired post can be quoted, and that quote goes at a second repair" {
  play(() => {
    forum = Forum()
    expect forum.repair(forum.hide_reply(), clean_repair)
    expect forum.saying(forum.quote(forum.bo, 2)) == :current(clean_repair)
    id = forum.hide(2, ["all winter"])
    expect forum.repair(id, "The lanes are empty.") and forum.saying(4) == :repaired
  })
}

test "a quote keeps its words if the repair took none of them" {
  play(() => {
    forum = Forum()
    long = "Lanes ".repeat(60)
    _ = forum.quote(forum.bo, forum.reply(forum.ann, "{long}fool"))
    id = forum.hide(4, ["fool"])
    expect forum.repair(id, long) and forum.saying(5) == :edited_since("{"Lanes ".repeat(50)}…")
  })
}

test "a reply is refused if the post that was chosen has been hidden, repaired or deleted" {
  play(() => {
    forum = Forum()
    (choice, id) = (forum.choice(2), forum.hide_reply())
    reply = Server.posts.reply(forum.topic_id, "No", quote: choice)
    for writer in [copy forum.ann, copy forum.bo, copy forum.mo] {
      expect writer.send(reply) fails e and e.message.contains("has been hidden")
    }

    expect forum.repair(id, clean_repair)
    expect forum.bo.send(reply) fails e and e.message.contains("has changed")
    forum.ann.send(Server.posts.delete(forum.seen_post(2)))
    expect forum.bo.send(reply) fails e and e.message.contains("has been deleted")
    expect forum.bo.send(Server.topics.thread(forum.topic_id, 1)).posts.size == 3
  })
}

test "a reply's quote is hidden with it, can't be marked, returns with it and goes with it" {
  play(() => {
    forum = Forum()
    _ = forum.quote(forum.ann, 3, body: "No, you fool")
    quote = ShownQuote { author: "bo", number: 3, saying: :current("I ride all year.") }
    expect forum.hide(4, ["ride"]) fails _
    id = forum.hide(4, ["you fool"])
    expect forum.post(4).quote is none
    for insider in [copy forum.ann, copy forum.mo] {
      expect insider.send(Server.topics.thread(forum.topic_id, 1)).posts[3].quote == quote
    }

    expect forum.repair(id, "No") and forum.post(4).quote == quote
    forum.ann.send(Server.posts.delete(forum.seen_post(4)))
    expect forum.post(4).quote is none
  })
}

// ## When a quote has a phrase that's marked in its reply

const libel = "John Smith is a thief."

// Ann writes `libel` as post 4, says it again in post 5 under a quote of it, and edits post 4. Mo
// hides post 5. Returns the case's id.
fn hide_repeated_libel(forum: Forum, phrase: Str) -> Text {
  _ = forum.reply(forum.ann, libel)
  _ = forum.quote(forum.ann, 4, body: "{libel} Read this.")
  forum.reword(forum.ann, 4, "Nice day.")
  forum.hide(5, [phrase])
}

test "a repaired reply returns without a quote that has its marked phrase, for good" {
  play(() => {
    forum = Forum()
    id = hide_repeated_libel(forum, "john smith is a thief")
    (repair, is_clean) = each(("Read this.", true), ("Please read this.", false))
    expect forum.repair(id, repair) == is_clean
    if not is_clean { forum.mo.send(Server.reviews.approve(forum.seen_case(id))) }
    expect forum.post(5).showing == :shown(Content { body: repair }) and forum.post(5).quote is none
    kill()
    start([])
    expect forum.post(5).quote is none
  })
}

test "a reply keeps its quote if it's unhidden, or if the quote has no marked phrase" {
  play(() => {
    forum = Forum()
    if each(true, false) {
      id = hide_repeated_libel(forum, "john smith is a thief")
      expect not forum.repair(id, "Please read this.")
      forum.mo.send(Server.reviews.lift(forum.seen_case(id)))
    } else {
      expect forum.repair(hide_repeated_libel(forum, "Read this"), libel)
    }

    expect forum.saying(5) == :edited_since(libel)
  })
}

test "a quote goes for a marked phrase even while it has a notice in place of its words" {
  play(() => {
    forum = Forum()
    _ = forum.reply(forum.bo, libel)
    _ = forum.quote(forum.ann, 4, body: "Yes, a thief. I saw it.")
    bos = forum.hide(4, ["thief"])
    anns = forum.hide(5, ["thief"])
    expect forum.repair(anns, "I saw it.")
    forum.mo.send(Server.reviews.lift(forum.seen_case(bos)))
    expect forum.post(4).showing == :shown(Content { body: libel }) and forum.post(5).quote is none
  })
}

test "a quote of a deleted post goes too, and the reply's case outlasts the reply" {
  play(() => {
    var forum = Forum()
    forum.topic_id = forum.bo.send(Server.posts.start_topic("Beware", libel))
    said = "Yes, a thief. I saw it."
    _ = forum.quote(forum.ann, 1, body: said)
    forum.bo.send(Server.posts.delete(forum.seen_post(1)))
    expect forum.saying(2) == :deleted
    id = forum.hide(2, ["thief"])
    expect forum.repair(id, "I saw it.") and forum.post(2).quote is none

    forum.ann.send(Server.posts.delete(forum.seen_post(2)))
    for insider in [copy forum.ann, copy forum.mo] {
      expect insider.send(Server.cases.file(id)).original == Content { body: said }
    }

    expect forum.bo.send(Server.cases.file(id)) fails e
      and e.message == "There's nothing here that you can see."
  })
}

test "a phrase is found in a quote as it is in a post" {
  play(() => {
    long = "Lanes ".repeat(50)
    (quoted, is_kept) = each(
      ("JOHN, *Smith's* van", false),
      ("1️⃣John Smi\u{ad}th", false),
      ("John Smith\u{1}did it", false),
      ("John Smithson did it", true),
      ("Smith, John", true),
      ("{long}John Smith", true),
    )
    forum = Forum()
    _ = forum.reply(forum.bo, quoted)
    _ = forum.quote(forum.ann, 4, body: "Fool. John Smith? No.")
    id = forum.hide(5, ["fool", "John Smith"])
    expect forum.repair(id, "No.") and (forum.post(5).quote is not none) == is_kept
  })
}

test "a quote goes by the marks as they are when its reply returns, and sends no more mail" {
  play(() => {
    forum = Forum()
    (first, last) = each(("Read this", "thief"), ("thief", "Read this"))
    id = hide_repeated_libel(forum, first)
    forum.mo.send(Server.reviews.change_marks(forum.seen_case(id), marks_of([last])))
    var inbox = Inbox()
    _ = inbox.collect()
    expect forum.repair(id, "{libel} Read this.".replace(last, "")) and inbox.collect() == []
    expect (forum.post(5).quote is none) == (last == "thief")
  })
}

// ## On the page

test "a reader sees a quote above its reply, and what has become of its post" with test_tabs {
  play(() => {
    (forum, cy) = forum_and_cy()
    _ = forum.quote(cy, 2)
    tab = forum.bo.open_tab(forum.address())
    expect tab.texts(css("#post-3 .prose")) == [winter, "That's not true"]
    expect tab.texts(css(".quote .source > *")) == ["ann", "#2"]

    forum.reword(forum.ann, 2, january)
    _ = forum.quote(forum.bo, 2)
    tab.reload()
    expect tab.texts(css(".quote .source > *")) == ["ann", "#2", "Edited since", "ann", "#2"]
    expect tab.texts(css(".quote p")) == [winter, january]

    forum.ann.send(Server.posts.delete(forum.seen_post(2)))
    tab.reload()
    expect tab.texts(css(".quote .source > *")) == ["ann", "#2", "ann", "#2"]
    expect tab.texts(css(".quote p")) == ["This post was deleted.", "This post was deleted."]
  })
}

test "an open page loses a quote's words when their post is hidden" with test_tabs {
  play(() => {
    forum = Forum()
    _ = forum.quote(forum.bo, 2)
    tab = forum.bo.open_tab(forum.address())
    id = forum.hide_reply()
    expect becomes_true(15s, () => not tab.screen().contains("fool"))
    expect tab.texts(css(".quote p")) == ["This post is hidden while its author repairs it."]
    expect forum.repair(id, clean_repair)
    tab.reload()
    expect tab.texts(css(".quote p")) == ["This post has been repaired since."]
  })
}

test "the repair screen warns about any quote, and only if there is one" with test_tabs {
  play(() => {
    forum = Forum()
    (phrase, left) = each(("john smith is a thief", "Read this."), ("Read this", libel))
    id = hide_repeated_libel(forum, phrase)
    tab = forum.ann.open_tab("/cases/{forum.hide_reply()}")
    expect tab.is_visible("Repost now") and tab.count(css(".quote-warning")) == 0

    tab.visit("/cases/{id}")
    expect tab.has_text(css(".quote-warning"), "the quote will be removed for good")
    tab.type("Your repair", "Sorry.")
    tab.click("Send for review")
    expect tab.is_visible("Change my repair") and tab.count(css(".quote-warning")) == 1
    tab.click("Change my repair")
    tab.click("Start over")
    tab.click("Delete them for me")
    tab.click("Repost now")
    expect tab.texts(css("#post-5 .prose")).last() == left
    expect tab.count(css("#post-5 .quote")) == Int(phrase == "Read this")
  })
}

// The topic then has 40 posts.
fn fill_topic(forum: Forum) {
  for number in 3..=40 {
    if number == 20 { renew_allowances() }
    _ = forum.reply(forum.bo, "Post {number}")
  }
}

test "a quote links to its post on another page, under the current name" with test_tabs {
  play(() => {
    (forum, cy) = forum_and_cy()
    fill_topic(forum)
    expect forum.quote(cy, 2) == 41
    ann = forum.mo.send(Server.people.list()).first_where(it => it.name == "ann")
      else panic("no Ann")
    forum.mo.send(Server.people.reset_name(Seen.of(ShownName { id: ann.id, name: "ann" })))

    tab = cy.open_tab("{forum.address()}?page=2")
    expect tab.texts(css("#post-41 .source > *")) == ["Member", "#2"]
    tab.click("#2")
    expect tab.address() == "{forum.address()}?page=1#post-2"
    expect tab.texts(css("#post-2 .prose")) == [winter]
  })
}

fn choose(tab: BrowserTab, number: Int) {
  tab.click("Actions for post {number}")
  tab.click("Quote")
}

test "choosing a quote keeps the typing, replaces the last, and can be undone" with test_tabs {
  play(() => {
    (forum, cy) = forum_and_cy()
    tab = cy.open_tab(forum.address())
    tab.type("Your reply", "That's not true")
    choose(tab, 1)
    expect tab.texts(css("form .quote p")) == ["Are they working?"]
    choose(tab, 2)
    expect tab.texts(css("form .quote p")) == [winter]
    expect tab.texts(css("form .source > *")) == ["ann", "#2"]
    expect tab.is_focused("Your reply") and tab.value("Your reply") == "That's not true"

    is_kept = each(true, false)
    if not is_kept { tab.click("Take the quote off") }
    tab.click("Post reply")
    expect forum.post(3).quote == if is_kept { some(of_ann(:current(winter))) } else { none }
    expect forum.post(3).showing == :shown(Content { body: "That's not true" })
    expect tab.count(css("form .quote")) == 0 and tab.value("Your reply") == ""
  })
}

test "on a phone, the reply box is in view under a long quote" with test_tabs {
  play(() => {
    (forum, cy) = forum_and_cy()
    forum.reword(forum.ann, 2, "Nobody rides there. ".repeat(100))
    tab = cy.open_tab(forum.address())
    tab.resize(390, 800)
    for number in [1, 2] {
      choose(tab, number)
      box = tab.bounding_box("Your reply")
      expect tab.is_focused("Your reply") and box.y > 60.0 and box.y + box.height < 740.0
    }
  })
}

test "an author quotes their own post, but needs words of their own" with test_tabs {
  play(() => {
    forum = Forum.with_reply(winter)
    tab = forum.ann.open_tab(forum.address())
    choose(tab, 2)
    tab.type("Your reply", " ")
    tab.click("Post reply")
    expect tab.is_visible("Write something, in up to 5,000 characters.")
    tab.type("Your reply", "And in spring.")
    tab.click("Post reply")
    expect tab.texts(css("#post-3 .prose")) == [winter, "And in spring."]
  })
}

test "a writer is told that the post has changed, and quotes it again" with test_tabs {
  play(() => {
    (forum, cy) = forum_and_cy()
    tab = cy.open_tab(forum.address())
    choose(tab, 2)
    tab.type("Your reply", "That's not true")
    forum.reword(forum.ann, 2, january)
    wait(each(0s, 1m))
    tab.click("Post reply")
    expect tab.is_visible(
      "The post that you're quoting has changed. Quote it again, or take the quote off."
    )
    expect tab.count(css(".post")) == 2 and tab.value("Your reply") == "That's not true"
    expect tab.texts(css("form .quote p")) == ["This post has been edited since you chose it."]

    choose(tab, 2)
    tab.click("Post reply")
    expect forum.post(3).quote == of_ann(:current(january))
  })
}

test "a chosen quote lasts to another page, and loses its words if they're hidden" with test_tabs {
  play(() => {
    (forum, cy) = forum_and_cy()
    fill_topic(forum)
    tab = cy.open_tab(forum.address())
    choose(tab, 2)
    tab.type("Your reply", "That's not true")
    tab.click("Next page")
    expect tab.count(css(".post")) == 10 and tab.texts(css("form .quote p")) == [winter]

    id = forum.hide(2, ["winter"])
    expect becomes_true(15s, () => not tab.screen().contains("winter"))
    tab.click("Post reply")
    expect tab.has_text(css(".form-error"), "has been hidden")
    forum.mo.send(Server.reviews.lift(forum.seen_case(id)))
    tab.click("Post reply")
    expect tab.texts(css("#post-41 .prose")) == [winter, "That's not true"]
  })
}

test "a reply that the page has to send again is posted once, with its quote" with test_tabs {
  play(() => {
    (forum, cy) = forum_and_cy()
    tab = cy.open_tab(forum.address())
    choose(tab, 2)
    tab.type("Your reply", "That's not true")
    tab.set_network(:lost_reply(1))
    tab.click("Post reply")
    wait(1m)
    expect tab.count(css(".post")) == 3 and tab.texts(css(".quote p")) == [winter]
  })
}

// ## Removing a quote

test "other members can't remove a quote, not even the one who is quoted" with test_tabs {
  play(() => {
    (forum, cy) = forum_and_cy()
    _ = forum.quote(cy, 2)
    for other in [copy forum.ann, copy forum.bo] {
      tab = other.open_tab(forum.address())
      tab.click("Actions for post 3")
      expect tab.texts(css("[role=menuitem]")) == ["Quote", "Report"]
      expect other.send(Server.quotes.remove(forum.post(3).id)) fails e and e.kind is :forbidden
    }

    expect forum.saying(3) == :current(winter)
  })
}

test "its author or a moderator removes a quote once asked, and nothing else changes"
    with test_tabs {
  play(() => {
    (forum, cy) = forum_and_cy()
    _ = (forum.quote(cy, 2), forum.quote(cy, 2))
    var inbox = Inbox(), expected = forum.bo.send(Server.topics.thread(forum.topic_id, 1))
    listed = forum.bo.send(Server.topics.list(none))
    for (number, remover) in [(3, copy cy), (4, copy forum.mo)] {
      tab = remover.open_tab(forum.address())
      for answer in ["Cancel", "Remove it"] {
        expect forum.saying(number) == :current(winter)
        tab.click("Actions for post {number}")
        tab.click("Remove quote")
        tab.click(answer)
      }

      expected.posts[number - 1].quote = none
      expect forum.bo.send(Server.topics.thread(forum.topic_id, 1)) == expected
      tab.click("Actions for post {number}")
      expect tab.count(css("#post-{number} .quote")) == 0 and not tab.is_visible("Remove quote")
    }

    cy.send(Server.quotes.remove(forum.post(4).id))
    expect forum.bo.send(Server.topics.list(none)) == listed and inbox.collect() == []
  })
}

test "a repaired reply can lose its quote, though it can't be edited" {
  play(() => {
    forum = Forum()
    _ = forum.quote(forum.ann, 3, body: "No, you fool")
    id = forum.hide(4, ["you fool"])
    expect forum.repair(id, "No")
    before = forum.post(4)
    forum.ann.send(Server.quotes.remove(before.id))
    expect before.quote is not none and forum.post(4) == ThreadPost { ..before, quote: none }
  })
}
