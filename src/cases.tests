// A case's screen, where an author sees what's marked and repairs it.
import test_tabs { css }
import unicode
import server/scenarios
import ../share/marks { marks_of }
import ../share/verdict { judge }
import ./main { play }
import ./reviews
import ./scene { Forum, clean_repair, reworded_repair, rude_reply }

with scenarios, test_tabs

test "an author sees each phrase and its reason, deletes them, and is back in the topic" {
  play(() => {
    forum = Forum()
    id = forum.hide_reply()
    tab = forum.ann.open_tab(forum.address())
    tab.click("Fix it and repost")
    expect tab.is_visible("Post #2 by ann in Bike lanes")
    expect tab.texts(css("mark")) == ["You utter fool", "Get lost"]
    expect tab.texts(css(".marks .reason")) == ["Personal attack", "Telling someone to leave"]
    expect tab.value("Your repair") == rude_reply and tab.is_disabled("Repost now")

    tab.type("Your repair", "The lanes are empty. Get lost.")
    expect tab.texts(css(".overlay .marked")) == ["Get lost"]
    expect tab.texts(css(".checklist .badge")) == ["Phrase 1 is out", "Phrase 2 is still there"]
    tab.click("Start over")
    tab.click("Delete them for me")
    expect tab.value("Your repair") == clean_repair
    expect tab.has_text(css(".forecast"), "You've only deleted words")
    tab.click("Repost now")
    expect tab.is_visible("Your post is back.")
      and tab.texts(css("#post-2 .prose")) == [clean_repair]

    tab.visit("/cases/{id}")
    expect tab.texts(css(".timeline p")) == [
      "mo hid the post.",
      "ann sent a repair.",
      "It only deleted words, so the post returned at once.",
    ]
  })
}

test "the forecast promises just what then happens" {
  set_time_limit(2m)
  play(() => {
    forum = Forum()
    id = forum.hide(1, ["bike"])
    tab = forum.bo.open_tab("/cases/{id}")
    tab.type("Title", each("Lanes", "Bike", "Roads", " ", "Lanes{" ".repeat(120)}"))
    tab.type("Your repair", "")
    tab.paste("Your repair", each("Working?", "Hello", "", "Are{" ".repeat(5_000)}"))
    forecast = copy tab.texts(css(".forecast"))[0]
    button = css("form .primary")
    if tab.is_enabled(button) { tab.click(button) }

    stage = forum.seen_case(id).value.stage
    expect forecast.contains("so your post will be back at once") == (stage == :closed(:returned))
    expect forecast.contains("a moderator will read it") == (stage is :in_review(_))
  })
}

test "an author is warned that a repair needs a review, and can change it while it waits" {
  play(() => {
    forum = Forum()
    tab = forum.ann.open_tab("/cases/{forum.hide_reply()}")
    tab.type("Your repair", "You fool, the lanes are empty.")
    expect tab.has_text(css(".forecast"), "Some highlighted words are left.")
    tab.click("Start over")
    expect tab.value("Your repair") == rude_reply

    tab.type("Your repair", reworded_repair)
    expect tab.has_text(css(".forecast"), "You've added or rearranged something")
    tab.click("Send for review")
    expect tab.texts(css("h1")) == ["Your repair is with the moderators"]
    tab.click("Change my repair")
    expect tab.value("Your repair") == reworded_repair and forum.anns_words() is none
    tab.type("Your repair", clean_repair)
    tab.click("Repost now")
    expect forum.anns_words() == clean_repair
  })
}

test "an author repairs a title, but can't leave it or the post blank" {
  play(() => {
    forum = Forum()
    id = forum.hide(1, ["bike"])
    tab = forum.bo.open_tab("/cases/{id}")
    expect tab.texts(css(".title mark")) == ["Bike"]
      and tab.is_visible("Post #1 by bo in Bike lanes")
    tab.type("Title", "")
    tab.click("Repost now")
    expect tab.has_text(css("form"), "A topic needs a title")
    tab.type("Title", "Lanes")
    tab.type("Your repair", "")
    tab.click("Repost now")
    expect tab.is_visible("Write something, in up to 5,000 characters.")
    tab.type("Your repair", "Working?")
    tab.click("Repost now")
    expect tab.texts(css("h1")) == ["Lanes"]
  })
}

test "another member who has a case's address is shown nothing, even once it's settled" {
  play(() => {
    forum = Forum()
    id = forum.hide_reply()
    if each(false, true) { expect forum.repair(id, clean_repair) }
    tab = forum.bo.open_tab("/cases/{id}")
    expect tab.is_visible("There's nothing here that you can see.")
    expect not tab.received_text().contains("fool")
  })
}

test "the history has each answered repair, and a settled case shows the one that was approved" {
  play(() => {
    forum = Forum()
    id = forum.hide_reply()
    _ = forum.repair(id, "Clown, the lanes are empty all winter.")
    forum.mo.send(Server.reviews.decline(forum.seen_case(id), "No better."))
    _ = forum.repair(id, "Well, the lanes are empty all winter.")
    _ = forum.repair(id, "Sadly, the lanes are empty all winter.")
    forum.mo.send(Server.reviews.approve(forum.seen_case(id)))

    tab = forum.ann.open_tab("/cases/{id}")
    expect tab.texts(css(".changes ins")) == ["Sadly"]
    expect tab.texts(css(".timeline p")) == [
      "mo hid the post.",
      "ann sent a repair.",
      "mo declined it: No better.",
      "ann sent a repair.",
      "mo approved it, and the post returned.",
    ]
  })
}

// ## Highlights

const dumping = "John Smith dumped it. John Smith's van was there. The lane is blocked."
const bullets = "John Smith is a thief. Avoid: 1️⃣John Smith 2️⃣the bridge"

// Ann writes the post, and Mo hides it for the phrase. The highlights have a | between them.
fn expect_highlights(row: (Str, Str, Str)) {
  (post, phrase, highlights) = row
  play(() => {
    forum = Forum()
    address = "/cases/{forum.hide_new_reply(post, [phrase])}"
    expect forum.mo.open_tab(address).texts(css("mark")).join("|") == highlights
    tab = forum.ann.open_tab(address)
    expect tab.texts(css("mark")).join("|") == highlights
    expect tab.texts(css(".overlay .marked")).join("|") == highlights
  })
}

test "the author and the moderator see a masked word highlighted with its signs" {
  expect_highlights(
    each(
      ("You are an a$$ and this is a bad plan for a town.", "a$$", "a$$"),
      ("What the f*** is this? I got an F in maths.", "F***", "f***"),
      ("That a**hole left a hole in the road.", "a**hole", "a**hole"),
      ("You *idiot*, it is late. Idiot!", "Idiot!", "idiot|Idiot"),
    )
  )
}

test "a phrase is highlighted with its 's, after a number emoji, and in both its Turkish cases" {
  expect_highlights(
    each(
      (dumping, "John Smith", "John Smith|John Smith's"),
      (dumping, "JOHN SMITH’S", "John Smith|John Smith's"),
      (bullets, "John Smith", "John Smith|John Smith"),
      ("Sen ırkçı birisin. Irkçı herif, yol kapalı.", "ırkçı", "ırkçı|Irkçı"),
    )
  )
}

test "a marked word is highlighted beside a pasted line break" {
  line_break = each("\u{2028}", "\u{2029}", "\u{b}", "\u{85}")
  expect_highlights(("You fool{line_break}The bus is late. Fool.", "fool", "fool|Fool"))
}

// Unicode's controls, spaces and ignorable characters, apart from those that move to another line
// or column.
fn odd_characters() -> List<Char> {
  List.filled_by(0x20000, code => Char.of(code)).filter_map(char => char).filter(char => {
    (unicode.category(char) == :control or char.is_space() or unicode.is_default_ignorable(char))
      and char is not '\n' | '\t'
  })
}

test "a marked word never returns at once if the page draws it apart from the next" {
  set_time_limit(2m)
  play(() => {
    (forum, chars) = (Forum(), odd_characters())

    // Each line is highlighted whether it's one word or two, and so can be measured.
    lines = chars.map(char => "fool{char}The\n").join("")
    id = forum.hide_new_reply("foolThe\n{lines}", ["foolThe", "fool The"])
    widths = forum.mo.open_tab("/cases/{id}").bounding_boxes(css("mark")).map(box => box.width)
    expect widths.size == chars.size + 1

    var missed = List<Text>()
    for at, char in chars {
      kept = "You fool{char}The bus is late."
      is_drawn = widths[at + 1] - widths[0] > 2.0
      if is_drawn and judge("{kept} Fool.", marks_of(["fool"]), kept) == :clean {
        missed.push(Int(char).hex(4))
      }
    }

    expect missed == []
  })
}

// ## Delete them for me
// site/src/strike.tests has the finer points of mending a sentence.

// Ann writes the post, and Mo hides it for the phrases. She has them deleted, and reposts it.
fn expect_suggestion(post: Str, phrases: [Str], suggestion: Str) {
  play(() => {
    forum = Forum()
    tab = forum.ann.open_tab("/cases/{forum.hide_new_reply(post, phrases)}")
    tab.click("Delete them for me")
    expect tab.value("Your repair") == suggestion
    tab.click("Repost now")
    expect forum.post(4).showing == :shown(Content { body: suggestion })
    expect tab.texts(css("#post-4 .prose")) == [suggestion]
  })
}

test "an author has the phrases deleted, with their signs and the brackets that they filled" {
  expect_suggestion(
    "I counted a dozen (you clueless moron), and it is a f*** mess.",
    ["you clueless moron", "f***"],
    "I counted a dozen, and it is a mess.",
  )
}

test "a marked name is deleted with its 's" {
  name = each("John Smith", "JOHN SMITH’S")
  expect_suggestion(dumping, [name], "Dumped it. Van was there. The lane is blocked.")
}

test "a phrase is deleted from after a number emoji" {
  expect_suggestion(bullets, ["John Smith"], "Is a thief. Avoid: 1️⃣ 2️⃣the bridge")
}

test "the suggested repair leaves what follows a phrase as it was written" {
  rest = each(
    ".5% of people ride.",
    ".NET is fine.",
    ":) See you.",
    "mW is the unit.",
    "https://example.com/a has it.",
    "bob@example.com has it.",
  )
  expect_suggestion("You idiot. {rest}", ["You idiot"], rest)
}

test "the longest post can be repaired, with a phrase in it a thousand times" {
  expect_suggestion("so 💩 ".repeat(1_000), ["💩"], "so ".repeat(1_000).trim())
}

test "an author has a phrase deleted that runs from the title into the body" {
  play(() => {
    forum = Forum()
    id = forum.hide(1, ["lanes are they"])
    tab = forum.bo.open_tab("/cases/{id}")
    tab.click("Delete them for me")
    expect (tab.value("Title"), tab.value("Your repair")) == ("Bike", "Working?")
  })
}

test "an author whose whole title has to go is told that they need another" {
  play(() => {
    forum = Forum()
    id = forum.hide(1, ["bike lanes"])
    tab = forum.bo.open_tab("/cases/{id}")
    tab.click("Delete them for me")
    expect tab.texts(css(".forecast")) == ["Your topic needs a title, of up to 120 characters."]
  })
}
