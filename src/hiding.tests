import calls { Edit }
import test_tabs { BrowserTab, css }
import unicode
import server/scenarios { becomes_true, wait }
import ./main { play }
import ./scene { Forum, rude_marks, rude_reply }
import ./topics

with scenarios

test "a hidden post keeps its place, and only its author and the moderators are sent it"
    with test_tabs {
  play(() => {
    forum = Forum()
    _ = forum.hide_reply()
    for reader in [copy forum.ann, copy forum.mo] {
      thread = reader.send(Server.topics.thread(forum.topic_id, 1))
      expect thread.posts[1].showing is :hidden(some(hidden))
        and hidden.original.body == rude_reply
        and hidden.marks == rude_marks
    }

    tab = forum.bo.open_tab(forum.address())
    expect tab.texts(css(".post p")) == [
      "Are they working?",
      "This post is hidden while its author repairs it.",
      "I ride all year.",
    ]
    expect not tab.received_text().contains(each("fool", "winter", "Personal attack"))
  })
}

test "a post leaves a reader's open screen when it's hidden" with test_tabs {
  play(() => {
    forum = Forum()
    tab = forum.bo.open_tab(forum.address())
    expect tab.is_visible(rude_reply)
    _ = forum.hide_reply()
    expect becomes_true(15s, () => not tab.is_visible(rude_reply))
  })
}

test "a topic's title is hidden with its first post" with test_tabs {
  play(() => {
    forum = Forum()
    _ = forum.hide(1, ["bike"])
    tab = forum.ann.open_tab("/")
    tab.click("Hidden for repair")
    expect tab.is_visible("I ride all year.") and tab.title() == "Hidden for repair"
    expect not tab.received_text().contains(each("Bike lanes", "Are they working"))
  })
}

test "a topic can still be replied to while its first post is hidden" {
  play(() => {
    forum = Forum()
    _ = forum.hide(1, ["bike"])
    expect forum.reply(forum.ann, "Still here.") == 4
  })
}

test "a member can't hide a post, and a moderator can't hide their own" {
  play(() => {
    forum = Forum()
    expect forum.hide_as(forum.bo, 2, rude_marks) fails e
      and e.message == "Only moderators can do that."
    _ = forum.reply(forum.mo, rude_reply)
    expect forum.hide_as(forum.mo, 4, rude_marks) fails e
      and e.message == "You can't moderate your own post. Another moderator has to."
  })
}

test "each marked phrase has to be in the post" {
  play(() => {
    forum = Forum()
    expect forum.hide(2, ["fool", "win"]) fails e
      and e.message.starts_with("“win” isn't in the post.")
    expect forum.anns_words() == rude_reply
  })
}

test "a masked word can't be marked in a post that only has its letters" {
  play(() => {
    expect Forum().hide_new_reply("This is a bad plan.", ["a$$"]) fails e
      and e.message.starts_with("“a$$” isn't in the post.")
  })
}

test "a caller who skips the page still has to give a phrase and a reason" {
  play(() => {
    forum = Forum()
    seen = `{"id":"ID","content":{"body":"I ride all year."}}`.replace("ID", forum.post(3).id)
    (marks, is_valid) = each(
      ("[]", false),
      (`[{"phrase":" ","reason":"Smug"}]`, false),
      (`[{"phrase":"ride","reason":" "}]`, false),
      (`[{"phrase":"ride","reason":"Smug"}]`, true),
    )
    reply = forum.mo.post("/_calls/hiding/hide", "\{\"seen\":{seen},\"marks\":{marks}}")
    expect (reply.status() == 200) == is_valid and (forum.post(3).showing is :hidden(_)) == is_valid
  })
}

test "a post isn't hidden twice" {
  play(() => {
    forum = Forum()
    seen = forum.seen_post(2)
    _ = forum.hide_reply()
    expect forum.mo.send(Server.hiding.hide(seen, rude_marks)) fails e
      and e.message == "A moderator has already hidden that post."
  })
}

// ## The marking screen

// Opens Mo's screen for hiding Ann's reply.
fn open_desk(forum: Forum) -> BrowserTab {
  tab = forum.mo.open_tab(forum.address())
  tab.click("Actions for post 2")
  tab.click("Mark and hide")
  tab
}

fn mark(tab: BrowserTab, phrase: Str, reason: Str) {
  tab.type("Phrase", phrase)
  tab.type("Reason", reason)
  tab.click("Mark phrase")
}

test "a moderator marks phrases, changes their mind about one, and hides the post" with test_tabs {
  play(() => {
    forum = Forum()
    tab = open_desk(forum)
    expect tab.texts(css("h1")) == ["Hide ann's post"]
    mark(tab, "utter FOOL", "Rude")
    mark(tab, "empty", "Untrue")
    expect tab.texts(css("mark")) == ["utter fool", "empty"]
    tab.click("Unmark empty")

    // This one is never added to the list, and still counts.
    tab.type("Phrase", "get lost")
    tab.click("Name-calling")
    tab.click("Hide post")
    expect tab.texts(css("#post-2 mark")) == ["utter fool", "Get lost"]
    expect forum.anns_words() is none
    tab.click("See the reasons")
    expect tab.texts(css(".reason"))
      == ["Rude", "Name-calling. Argue with the idea, not the person."]
  })
}

test "a post that's edited while it's being marked isn't hidden until the moderator is shown it"
    with test_tabs {
  play(() => {
    forum = Forum()
    tab = open_desk(forum)
    mark(tab, "utter fool", "Rude")
    tab.hide()
    edited = "{rude_reply} Clown."
    change = Edit.of(Content { body: rude_reply }, Content { body: edited })
    _ = forum.ann.send(Server.posts.update(forum.post(2).id, change))
    tab.show()
    wait(each(0s, 1m))
    tab.click("Hide post")
    expect tab.has_text(css("body"), "has changed since") and forum.anns_words() == edited
    expect tab.texts(css(".marked-text p")) == [edited]
    wait(5s)
    tab.click("Hide post")
    expect forum.anns_words() is none
  })
}

test "a moderator is asked before a link or Back loses the marks that they've made" with test_tabs {
  play(() => {
    tab = open_desk(Forum())
    mark(tab, "utter fool", "Rude")
    if each(true, false) { tab.click("Topics") } else { tab.back() }

    // A test's tab says no when it's asked.
    expect tab.texts(css("mark")) == ["utter fool"]
    tab.click("Unmark utter fool")
    tab.click("Topics")
    expect tab.address() == "/"
  })
}

test "a moderator's mistakes are explained" with test_tabs {
  play(() => {
    tab = open_desk(Forum())
    tab.click("Hide post")
    expect tab.is_visible("Mark at least one phrase first.")
    mark(tab, "fool", " ")
    expect tab.is_visible("Give a reason, in up to 300 characters.")
    mark(tab, "foo", "Rude")
    expect tab.is_visible("“foo” isn't in the post. Copy out whole words, just as they're written.")
    expect tab.count(css("mark")) == 0 and tab.value("Reason") == "Rude"
  })
}

test "a 21st phrase is refused, but one of the 20 can be given a new reason" with test_tabs {
  play(() => {
    said = List.filled_by(21, at => Text("w{at + 1}"))
    tab = open_desk(Forum.with_reply(said.join(" ")))
    for word in said { mark(tab, word, "Rude") }
    expect tab.is_visible("You can mark up to 20 phrases.")
    expect tab.texts(css(".marks q")) == said[..20]

    mark(tab, "w1", "Untrue")
    expect tab.texts(css(".marks q")) == said[1..20] + said[..1]
    expect tab.texts(css(".reason")) == List.filled(19, Text("Rude")) + ["Untrue"]
  })
}

// ## Selecting a phrase

const insult = "You are an utter fool."
const post_text = ".marked-text p"

// `x` and `y` are in pixels from the corner of what the selector matches.
data Point { selector: Text, x: F64, y: F64 }

fn select(tab: BrowserTab, from: Point, to: Point) {
  tab.point_at(css(from.selector), from.x, from.y)
  tab.pointer_down()
  tab.point_at(css(to.selector), to.x, to.y)
  tab.pointer_up()
}

const post_start = Point { selector: post_text, x: 1.0, y: 12.0 }
const post_end = Point { selector: post_text, x: 400.0, y: 12.0 }
const page_heading = Point { selector: "h1", x: 30.0, y: 12.0 }
const beside_post = Point { selector: "label:has([name=reason])", x: 20.0, y: 8.0 }

test "a selection that runs past the post's edge is copied out as far as that" with test_tabs {
  play(() => {
    tab = open_desk(Forum.with_reply(insult))
    (from, to) = each(
      (post_start, beside_post),
      (post_start, Point { selector: "[name=reason]", x: 20.0, y: 12.0 }),
      (post_end, page_heading),
      (post_end, Point { ..page_heading, selector: ".desk h2" }),
    )

    select(tab, from, to)
    expect tab.value("Phrase") == insult
  })
}

test "a double-click copies out a word, and a selection outside the post leaves it" with test_tabs {
  play(() => {
    tab = open_desk(Forum.with_reply(insult))
    tab.point_at(css(post_text), 100.0, 12.0)
    tab.double_click(css(post_text))
    expect tab.value("Phrase") == "utter"
    select(tab, page_heading, each(Point { ..page_heading, x: 150.0 }, post_start))
    expect tab.value("Phrase") == "utter"
  })
}

// A point to drag from or to, and how many of the post's words come before it.
data Stop { point: Point, words_before: Int }

test "wherever a drag starts and ends, the phrase is just the post's words between" with test_tabs {
  set_time_limit(2m)
  play(() => {
    (forum, said) = (Forum(), ["Bike", "lanes", "Are", "they", "working"])
    topic_id = forum.ann.send(Server.posts.start_topic("Bike lanes", "Are they\nworking"))

    // The highlights say where each word is.
    id = Forum { ..forum, topic_id }.hide(1, said)
    tab = forum.mo.open_tab("/cases/{id}/marks")
    var stops: List<Stop> = [
      Stop { point: page_heading, words_before: 0 },
      Stop { point: beside_post, words_before: said.size },
      Stop {
        point: Point { selector: ".marks li:last-child q", x: 20.0, y: 8.0 },
        words_before: said.size,
      },
    ]

    for at in 0..said.size {
      point = Point { selector: "mark[data-label='{at + 1}']", x: 1.0, y: 10.0 }
      stops.push(Stop { point, words_before: at })
    }

    for from in stops {
      for to in stops {
        tab.click(css("h1"))
        tab.type("Phrase", "-")
        select(tab, from.point, to.point)
        between =
          said[min(from.words_before, to.words_before)..max(from.words_before, to.words_before)]
        expect unicode.words(tab.value("Phrase")).join(" ")
          == if between.is_empty() { "-" } else { between.join(" ") }
      }
    }
  })
}

test "a selection isn't copied out again when the highlights change" with test_tabs {
  play(() => {
    tab = open_desk(Forum.with_reply("You clown.\nGet lost."))
    second_line = Point { ..post_start, y: 40.0 }
    for (from, to) in [
      (second_line, beside_post),
      (second_line, page_heading),
      (page_heading, beside_post),
    ] {
      tab.click(css("h1"))
      select(tab, from, to)
      tab.click("Name-calling")
      tab.click("Mark phrase")
      expect tab.value("Phrase") == ""
    }

    expect tab.texts(css(".marks q")) == ["Get lost.", "You clown.", "You clown. Get lost."]
    select(tab, second_line, beside_post)
    tab.click("Unmark You clown. Get lost.")
    tab.click("Unmark You clown.")
    expect tab.value("Phrase") == "Get lost."
  })
}
