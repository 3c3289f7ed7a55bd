import test_tabs { css }
import server/scenarios { becomes_true, wait }
import ../share/content { Content }
import ./account { signed_in }
import ./main { play }
import ./repairs
import ./reviews
import ./scene { Forum, clean_repair, reworded_repair, rude_marks }

with scenarios, test_tabs

const to_fix = `nav a[href="/repairs"] .count`
const to_review = `nav a[href="/moderation"] .count`

// Ann has four more posts hidden, a minute apart. Returns their cases' ids.
fn hide_four(forum: Forum) -> List<Text> {
  ["A", "B", "C", "D"].map(letter => {
    wait(1m)
    number = forum.reply(forum.ann, "{letter}. You utter fool, get lost")
    forum.hide_as(forum.mo, number, rude_marks)
  })
}

test "an author is told when a post is hidden, and finds their way to it" {
  play(() => {
    forum = Forum()
    tab = forum.ann.open_tab("/")
    expect tab.count(css(".count")) == 0
    id = forum.hide_reply()
    expect becomes_true(15s, () => tab.texts(css(to_fix)) == ["1"])
    expect tab.has_text(css(".alert"), "You have 1 hidden post to repair.")
    tab.click("See what has to go")
    tab.click("Bike lanes")
    expect tab.address() == "/cases/{id}"
    expect forum.bo.open_tab("/repairs").is_visible("None of your posts is hidden.")
    expect forum.repair(id, clean_repair) and becomes_true(15s, () => tab.count(css(".count")) == 0)
  })
}

test "each case is in the right list, and the repair that has waited longest comes first" {
  play(() => {
    forum = Forum()
    ids = hide_four(forum)
    expect forum.repair(ids[0], "A.") and not forum.repair(ids[3], reworded_repair)
    wait(1m)
    expect not forum.repair(ids[1], reworded_repair)

    ann = forum.ann.open_tab("/repairs")
    expect ann.texts(css(".entry .badge"))
      == ["In review", "Needs repair", "In review", "Back without review"]
    expect ann.texts(css(to_fix)) == ["1"]

    mo = forum.mo.open_tab("/moderation")
    expect mo.texts(css(to_review)) == ["2"] and mo.is_visible("To review (2)")
    expect mo.texts(css(".excerpt")).map(text => Text(text[..1])) == ["D", "B"]
    mo.click("With authors")
    expect mo.texts(css(".excerpt")) == ["C. You utter fool, get lost"]
    mo.click("Settled")
    expect mo.texts(css("tbody tr"))
      == ["Bike lanes A. You utter fool, get lost ann mo Back without review 1 minute ago"]
  })
}

test "a member has no queues, and a moderator's own repair isn't in theirs" {
  play(() => {
    (forum, admin) = (Forum(), signed_in("admin"))
    _ = forum.reply(admin, "You utter fool, get lost")
    id = forum.hide_as(forum.mo, 4, rude_marks)
    _ = admin.send(Server.repairs.submit(id, Content { body: reworded_repair }))
    tab = admin.open_tab("/moderation")
    expect tab.is_visible("No repairs are waiting for you.") and tab.count(css(to_review)) == 0
    expect forum.bo.open_tab("/moderation").is_visible("Only moderators can do that.")
    expect forum.bo.send(Server.queues.workload()).to_review == 0
  })
}

test "the case that was settled last comes first" {
  play(() => {
    forum = Forum()
    ids = hide_four(forum)
    for (index, repair) in [(2, "C."), (0, "A."), (1, "B.")] {
      wait(1m)
      expect forum.repair(ids[index], repair)
    }

    tab = forum.mo.open_tab("/moderation?tab=settled")
    expect tab.texts(css(".excerpt")).map(text => Text(text[..1])) == ["B", "A", "C"]
  })
}

test "the list of settled cases has the latest 500" {
  set_time_limit(2m)
  play(() => {
    forum = Forum()
    ids = List.filled_by(501, _ => {
      id = forum.hide_reply()
      forum.mo.send(Server.reviews.lift(forum.seen_case(id)))
      wait(1s)
      id
    })

    expect forum.mo.send(Server.queues.list(:settled)).map(it => it.id) == ids[1..].reversed()
  })
}
