import test_tabs { css }
import server/scenarios { becomes_true, kill, start, wait }
import ../share/marks { marks_of }
import ./main { play }
import ./posts
import ./reviews
import ./scene { Forum, Lateness, clean_repair, race, reworded_repair }
import ./topics
import ./queues

with scenarios

test "a repair that only deletes puts the post back in its place at once" with test_tabs {
  play(() => {
    forum = Forum()
    (written, id) = (forum.post(2).written, forum.hide_reply())
    wait(3h)
    tab = forum.bo.open_tab(forum.address())
    expect forum.repair(id, clean_repair)
    expect becomes_true(15s, () => tab.is_visible(clean_repair))
    expect tab.texts(css(".post .prose")) == ["Are they working?", clean_repair, "I ride all year."]
    expect tab.texts(css(".post .badge")) == ["Repaired"] and forum.post(2).written == written
    expect not tab.received_text().contains("fool")
  })
}

test "a repair that adds, rearranges or only trims stays hidden" {
  play(() => {
    forum = Forum()
    repair =
      each(reworded_repair, "All winter the lanes are empty.", "You fool, the lanes are empty.")
    expect not forum.repair(forum.hide_reply(), repair) and forum.anns_words() is none
  })
}

test "a repair that leaves a marked phrase is refused, and says which" {
  play(() => {
    forum = Forum()
    expect forum.repair(forum.hide_reply(), "The lanes are empty. Get lost.") fails e
      and e.message == "Your repair still says “Get lost”."
    expect forum.anns_words() is none
  })
}

test "a repair is compared with the original, and not with an earlier repair" {
  play(() => {
    forum = Forum()
    id = forum.hide_reply()
    expect not forum.repair(id, "You are a real clown.") and not forum.repair(id, "You clown.")
    expect forum.repair(id, clean_repair) and forum.anns_words() == clean_repair
  })
}

test "only its author repairs a post, and only while it's hidden" {
  play(() => {
    forum = Forum()
    repairing = Server.repairs.submit(forum.hide_reply(), Content { body: clean_repair })
    expect forum.bo.send(repairing) fails e and e.kind is :not_found
    expect forum.mo.send(repairing) fails e and e.message == "Only its author can repair a post."
    expect forum.ann.send(repairing)
    expect forum.ann.send(repairing) fails e and e.message == "That has already been settled."
  })
}

test "an old case can't bring back a post that has been hidden again" {
  play(() => {
    forum = Forum()
    first = forum.hide_reply()
    expect forum.repair(first, clean_repair)
    second = forum.hide(2, ["all winter"])
    expect forum.repair(first, clean_repair) fails _
    expect not forum.repair(second, "You utter fool, the lanes are empty.")
    expect forum.repair(second, "The lanes are empty.")
  })
}

test "a title is repaired along with its post, and the topic stays where it was in the list" {
  play(() => {
    forum = Forum()
    id = forum.hide(1, ["bike"])
    _ = forum.ann.send(Server.posts.start_topic("Lost cat", "She's gray."))
    wait(1m)
    body = "Are they working?"
    expect forum.bo.send(Server.repairs.submit(id, Content { body })) fails _
    expect forum.bo.send(Server.repairs.submit(id, Content { title: "Bike", body })) fails _
    expect not forum.bo.send(Server.repairs.submit(id, Content { title: "Bus lanes", body }))
    expect forum.bo.send(Server.repairs.submit(id, Content { title: "Lanes", body }))
    expect forum.ann.send(Server.topics.list(none)).topics.map(it => it.title)
      == ["Lost cat", "Lanes"]
  })
}

test "words may cross between the title and the body, but only in order" {
  play(() => {
    forum = Forum()
    topic_id = forum.ann.send(Server.posts.start_topic("Fool, bike lanes", "are empty."))
    id = Forum { ..forum, topic_id }.hide(1, ["fool"])
    swapped = Content { title: "Are empty", body: "Bike lanes." }
    expect not forum.ann.send(Server.repairs.submit(id, swapped))
    expect forum.seen_case(id).value.stage == :in_review(swapped)
    in_order = Content { title: "Bike", body: "Lanes are empty." }
    expect forum.ann.send(Server.repairs.submit(id, in_order))
  })
}

// ## What becomes of a repair
// cases.tests has what the page highlights and suggests.

type Fate = returns | reviewed | refused

// Ann writes the post, Mo hides it for the phrase, and Ann submits the repair.
fn expect_fate(row: (Str, Str, Str, Fate)) {
  (post, phrase, repair, fate) = row
  play(() => {
    forum = Forum()
    id = forum.hide_new_reply(post, [phrase])
    if fate == :refused {
      expect forum.repair(id, repair) fails e and e.message == "Your repair still says “{phrase}”."
    } else {
      expect forum.repair(id, repair) == (fate == :returns)
    }

    expect (forum.post(4).showing == :shown(Content { body: repair })) == (fate == :returns)
    expect (forum.seen_case(id).value.stage is :in_review(_)) == (fate == :reviewed)
  })
}

test "a masked word has to go with all its signs, and its letters may stay elsewhere" {
  plan = "You are an a$$ and this is a bad plan for a town."
  maths = "What the f*** is this? I got an F in maths."
  late = "You *idiot*, it is late. Idiot!"
  expect_fate(
    each(
      (plan, "a$$", "This is a bad plan for a town.", Fate.returns),
      (plan, "a$$", "You are an a$$.", Fate.refused),
      (plan, "a$$", "You are an a$ and this is a bad plan.", Fate.reviewed),
      (plan, "a$$", "You are an $$ and this is a bad plan.", Fate.reviewed),
      (maths, "F***", "What is this? I got an F in maths.", Fate.returns),
      (maths, "F***", "What the *** is this?", Fate.reviewed),
      ("Ask @will, he will know.", "@will", "He will know.", Fate.returns),
      ("That a**hole left a hole in the road.", "a**hole", "A hole in the road.", Fate.returns),
      (late, "Idiot!", "You *idiot*, it is late.", Fate.refused),
      (late, "Idiot!", "It is late.", Fate.returns),
    )
  )
}

test "a marked word is the same with or without a final 's, but not with another ending" {
  dumping = "John Smith dumped it. John Smith's van was there. The lane is blocked."
  (plan, noise) = ("That idiot's plan is bad.", "Can it, I can't hear.")
  expect_fate(
    each(
      (dumping, "John Smith", "John Smith's van was there. The lane is blocked.", Fate.refused),
      (dumping, "John Smith", "John Smith's van was there.", Fate.refused),
      (dumping, "John Smith", "Smith's van was there.", Fate.reviewed),
      (dumping, "John Smith", "The lane is blocked.", Fate.returns),
      (dumping, "JOHN SMITH’S", "John Smith dumped it.", Fate.refused),
      (plan, "idiot", "That idiot plan is bad.", Fate.reviewed),
      (plan, "idiot", "That plan is bad.", Fate.returns),
      (noise, "can", "I can't hear.", Fate.returns),
    )
  )
}

test "a phrase has to go even where it touches a number emoji, ℹ️ or ー" {
  bullets = "John Smith is a thief. Avoid: 1️⃣John Smith 2️⃣the bridge"
  japanese = "John Smithは泥棒だ。ユーザーJohn Smithを見た。"
  expect_fate(
    each(
      (bullets, "John Smith", "Avoid: 1️⃣John Smith 2️⃣the bridge", Fate.refused),
      (bullets, "John Smith", "Avoid: 1️⃣ 2️⃣the bridge", Fate.returns),
      ("See ℹ️John Smith2️⃣", "John Smith", "See ℹ️2️⃣", Fate.returns),
      ("Ring 555-0134. Again: 1️⃣555-0134", "555-0134", "Ring. Again: 1️⃣555-0134", Fate.refused),
      (japanese, "John Smith", "ユーザーJohn Smithを見た。", Fate.refused),
      (japanese, "John Smith", "ユーザーを見た。", Fate.returns),
      ("まじでストーカーwww", "ストーカー", "まじでwww", Fate.returns),
      ("すげーバカwww", "バカ", "すげーwww", Fate.returns),
    )
  )
}

test "a plain digit is still part of the word that it touches" {
  play(() => {
    expect Forum().hide_new_reply("Ann2 is late.", ["Ann"]) fails e
      and e.message.starts_with("“Ann” isn't in the post.")
  })
}

test "a Turkish word is marked in either case, but changing its ı still needs a review" {
  racist = "Sen ırkçı birisin. Irkçı herif, yol kapalı."
  expect_fate(
    each(
      (racist, "ırkçı", "Irkçı herif, yol kapalı.", Fate.refused),
      (racist, "ırkçı", "Yol kapalı.", Fate.returns),
      (racist, "ırkçı", "Yol kapali.", Fate.reviewed),
      ("Sen hırsız birisin. HIRSIZ! Yol kapalı.", "hırsız", "HIRSIZ! Yol kapalı.", Fate.refused),
      ("Hırsız İbrahim. ibrahim çaldı.", "İbrahim", "ibrahim çaldı.", Fate.refused),
      ("You idiot. IDIOT! It's late.", "idiot", "IDIOT! It's late.", Fate.refused),
    )
  )
}

test "a marked word is found beside a pasted line break" {
  kept = "You fool{each("\u{2028}", "\u{2029}", "\u{b}", "\u{85}")}The bus is late."
  expect_fate(("{kept} Fool.", "fool", kept, :refused))
  expect_fate(("{kept} Fool.", "fool", "The bus is late.", :returns))
}

// README.md warns moderators of both.
test "a Korean particle, or a comma with more digits, makes a form that isn't marked" {
  expect_fate(
    each(
      ("김철수 도둑. 김철수는 여기 산다.", "김철수", "김철수는 여기 산다.", Fate.returns),
      ("Ring 555-0134. Try 555-0134,555-0135.", "555-0134", "Try 555-0134,555-0135.", Fate.returns),
    )
  )
}

// ## When things go wrong

test "a repair is saved once, whatever the network does" with test_tabs {
  play(() => {
    forum = Forum()
    id = forum.hide_reply()
    tab = forum.ann.open_tab("/cases/{id}")
    tab.click("Delete them for me")
    tab.set_network(each(:lost_request(1), :lost_reply(1), :repeat(5s)))
    tab.click("Repost now")
    wait(45s)
    expect tab.texts(css("#post-2 .prose")) == [clean_repair]
    expect forum.ann.send(Server.cases.file(id)).history.size == 2
  })
}

test "a hidden post and its waiting repair last through a restart and a long wait" {
  play(() => {
    forum = Forum()
    id = forum.hide_reply()
    _ = forum.repair(id, reworded_repair)
    kill()
    start([])
    wait(72h)
    expect forum.anns_words() is none and forum.mo.send(Server.queues.workload()).to_review == 1
    forum.mo.send(Server.reviews.approve(forum.seen_case(id)))
    expect forum.anns_words() == reworded_repair
  })
}

test "a post returns once, even if the server crashes or its disk fails during the repair" {
  set_time_limit(2m)
  play(() => {
    forum = Forum()
    id = forum.hide_reply()
    ann = forum.ann.with_header("idempotency-key", "repair")
    repairing = Server.repairs.submit(id, Content { body: clean_repair })
    _ = simulate(() => ann.post_call(repairing))
    expect ann.send(repairing) and forum.anns_words() == clean_repair
    expect forum.mo.send(Server.cases.file(id)).history.size == 2
  })
}

test "if a repair races with a new mark, either the post is back or the mark holds" (
  lateness: [Lateness; 2],
) {
  set_time_limit(2m)
  play(() => {
    forum = Forum()
    id = forum.hide_reply()
    marking = Server.reviews.change_marks(forum.seen_case(id), marks_of(["winter"]))
    repairing = Server.repairs.submit(id, Content { body: clean_repair })
    replies = race(lateness, i => if i == 0 {
      forum.mo.post_call(marking)
    } else {
      forum.ann.post_call(repairing)
    })

    (is_marked, is_repaired) = (replies[0].status() == 200, replies[1].status() == 200)
    expect is_marked != is_repaired and (forum.anns_words() is none) == is_marked
  })
}
