import test_tabs { css }
import server/scenarios
import ./hiding
import ./main { play }
import ./queues
import ./repairs
import ./reviews
import ./scene { Forum, clean_repair, reworded_repair, rude_marks, rude_reply }
import ./topics

with scenarios

fn editing(from: Str, to: Str) -> Edit<Content> {
  Edit.of(Content { body: from }, Content { body: to })
}

test "an author edits a topic, and then deletes it, and its replies stay" with test_tabs {
  play(() => {
    forum = Forum()
    tab = forum.bo.open_tab(forum.address())
    tab.click("Actions for post 1")
    tab.click("Edit")
    tab.type("Title", "Bus lanes")
    tab.type("Your post", "Do we need them?")
    tab.click("Save")
    expect tab.texts(css("h1")) == ["Bus lanes"] and tab.is_visible("Do we need them?")
    expect tab.texts(css(".post .badge")) == ["Edited"]

    tab.click("Actions for post 1")
    tab.click("Delete")
    tab.click("Delete post")
    expect tab.texts(css("h1")) == ["Deleted topic"]
    expect tab.texts(css(".post p"))
      == ["Its author deleted this post.", rude_reply, "I ride all year."]
  })
}

test "an author edits a reply" with test_tabs {
  play(() => {
    forum = Forum()
    tab = forum.ann.open_tab(forum.address())
    tab.click("Actions for post 2")
    tab.click("Edit")
    tab.type("Your post", "Fair enough.")
    tab.click("Save")
    expect forum.anns_words() == "Fair enough."
  })
}

test "a deleted topic is only listed if it has replies" {
  play(() => {
    forum = Forum()
    id = forum.bo.send(Server.posts.start_topic("Oops", "Sorry"))
    forum.bo.send(Server.posts.delete(Seen.of(ShownPost {
      id,
      content: Content { title: "Oops", body: "Sorry" },
    })))

    forum.bo.send(Server.posts.delete(forum.seen_post(1)))
    expect forum.ann.send(Server.topics.list(none)).topics.map(it => it.id) == [forum.topic_id]
  })
}

test "nobody else edits or deletes a post, not even a moderator" {
  play(() => {
    forum = Forum()
    for other in [copy forum.bo, copy forum.mo] {
      expect other.send(Server.posts.update(forum.post(2).id, editing(rude_reply, "Hi"))) fails e
        and e.message == "That isn't your post."
      expect other.send(Server.posts.delete(forum.seen_post(2))) fails e and e.kind is :forbidden
    }

    giving_up = Server.repairs.give_up(forum.seen_case(forum.hide_reply()))
    expect forum.mo.send(giving_up) fails e and e.kind is :forbidden
  })
}

test "editing is no way to unhide a post, or to put the phrases back" with test_tabs {
  play(() => {
    forum = Forum()
    (post_id, id) = (copy forum.post(2).id, forum.hide_reply())
    expect forum.ann.send(Server.posts.update(post_id, editing(rude_reply, "Clown."))) fails e
      and e.message == "A moderator has already hidden that post."
    expect forum.repair(id, clean_repair)
    expect forum.ann.send(Server.posts.update(post_id, editing(clean_repair, rude_reply))) fails e
      and e.message == "A post that has been repaired can't be edited."
    tab = forum.ann.open_tab(forum.address())
    tab.click("Actions for post 2")
    expect tab.texts(css("[role=menuitem]")) == ["Quote", "Delete"]
  })
}

test "a post isn't hidden if it was edited after the moderator read it" {
  play(() => {
    forum = Forum()
    seen = forum.seen_post(2)
    _ = forum.ann.send(
      Server.posts.update(seen.value.id, editing(rude_reply, "{rude_reply} Clown."))
    )
    expect forum.mo.send(Server.hiding.hide(seen, rude_marks)) fails e
      and e.code == "changed_elsewhere"
  })
}

test "an author deletes a hidden post, and a late approval doesn't bring it back" with test_tabs {
  play(() => {
    forum = Forum()
    id = forum.hide_reply()
    _ = forum.repair(id, reworded_repair)
    (seen, tab) = (forum.seen_case(id), forum.ann.open_tab("/cases/{id}"))
    tab.click("Delete the post instead")
    tab.click("Delete post")
    expect tab.is_visible("ann deleted the post.")
    expect forum.mo.send(Server.reviews.approve(seen)) fails e
      and e.message == "That has already been settled."
    expect forum.post(2).showing == :deleted
      and forum.mo.send(Server.queues.workload()).to_review == 0
  })
}
