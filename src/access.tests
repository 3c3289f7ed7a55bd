import calls { Seen }
import server/access_test { Customer }
import server/scenarios { Reply, TestClient, anonymous, checkpoint }
import server/two_worlds
import ../share/content { Content }
import ../share/marks { marks_of }
import ./account { joined, mailed_code, signed_in }
import ./cases
import ./hiding
import ./main { play }
import ./people { invited }
import ./posts { ShownPost }
import ./quotes { Choice }
import ./repairs
import ./reports { ReportedPost }
import ./reset
import ./scene { Forum, rude_reply }

// This fails if a user can see or change what's another's, or use what's only for staff. It finds
// each export by itself. What the forum is meant to share is listed here.
test "each route keeps users apart" with scenarios {
  set_time_limit(5m)
  access_test.run(play, set_up_users, [
    :shared("/_calls/account/join"),
    :shared("/_calls/reset/*"),
    :shared("/_calls/topics/list"),
    :shared("/_calls/topics/thread"),
    :shared("/_calls/search/find"),
    :shared("/_calls/posts/reply"),
    :shared("/_calls/quotes/preview"),
    :shared("/_calls/reports/add"),
  ])
}

// The test above lets a `:shared` route send anything. This one plays a scene twice, changing only
// a secret, and fails if any route then sends an outsider something different.
test "only staff can tell what a member's email address is" with scenarios {
  set_time_limit(5m)
  two_worlds.run(play, worlds => {
    (admin, (bo, _)) = (signed_in("admin"), invited("bo"))
    admin.send(Server.reports.add(bo.send(Server.posts.start_topic("News", "None")), "Dull"))
    seen = Seen.of(admin.send(Server.reports.list())[0])
    _ = worlds.secretly_either(
      owner: admin,
      outsiders: [bo, anonymous()],
      () => admin.post_call(Server.people.invite("Ann", "ann@example.com", :member)),
      () => admin.post_call(Server.people.invite("Ann", "amy@example.com", :member)),
    )

    for outsider in [copy bo, anonymous()] {
      expect outsider.send(Server.reports.dismiss(seen)) fails _
    }
  })
}

test "other members can't tell what a hidden post says, or what was cut from it" with scenarios {
  set_time_limit(5m)
  is_back = each(false, true)
  two_worlds.run(play, worlds => {
    (ann, bo, admin) = (joined("ann"), joined("bo"), signed_in("admin"))
    _ = (joined("cy"), joined("di"))
    _ = worlds.secretly_either(
      owner: ann,
      outsiders: [bo, anonymous()],
      () => hide_and_repair(ann, admin, "walrus", is_back),
      () => hide_and_repair(ann, admin, "pompous turnip", is_back),
    )

    reset_password(bo, "cy")
    reset_password(anonymous(), "di")
  })
}

test "a post's author can't tell that it's been reported, even if they're a moderator"
    with scenarios {
  set_time_limit(5m)
  two_worlds.run(play, worlds => {
    (forum, admin) = (Forum(), signed_in("admin"))
    _ = forum.mo.send(Server.posts.reply(forum.topic_id, rude_reply))
    (anns, mos) = (forum.seen_post(2).value, forum.seen_post(4).value)
    forum.bo.send(Server.reports.add(anns.id, "Rude"))
    _ = worlds.secretly(
      owner: admin,
      outsiders: [forum.mo, forum.ann],
      () => forum.bo.post_call(Server.reports.add(mos.id, "Just as rude")),
    )

    for outsider in [copy forum.mo, copy forum.ann] {
      guess_no_reports(outsider, mos, forum.topic_id)
    }

    reset_password(forum.ann, "bo")
  })
}

// The test can't make up either of these two calls by itself.
fn guess_no_reports(outsider: TestClient, post: ShownPost, topic_id: Str) {
  guess = ReportedPost {
    post,
    author: "mo",
    topic_id,
    topic_title: "Bike lanes",
    number: 4,
    reports: [],
  }

  expect outsider.send(Server.reports.dismiss(Seen.of(guess))) fails _
}

fn reset_password(outsider: TestClient, name: Str) {
  since = checkpoint()
  outsider.send(Server.reset.send_link("{name}@example.com"))
  outsider.send(Server.reset.set_password(mailed_code(name, since), "another-password"))
}

// The insult is in the title, the body, the mark and any repair that's left waiting.
fn hide_and_repair(
  author: TestClient,
  moderator: TestClient,
  insult: Str,
  is_clean: Bool,
) -> Reply {
  id = hidden_topic(author, moderator, insult)
  body: Text = if is_clean { "Hello" } else { "Sorry, {insult}" }
  expect author.send(Server.repairs.submit(id, Content { title: "Dear", body })) == is_clean
  author.post_call(Server.cases.file(id))
}

// The topic has been quoted in a reply. Returns the case's id.
fn hidden_topic(author: TestClient, moderator: TestClient, insult: Str) -> Text {
  (title, body) = ("Dear {insult}", "Hello, {insult}")
  id = author.send(Server.posts.start_topic(title, body))
  _ = moderator.send(Server.posts.reply(id, "Really?", quote: Choice { post_id: id, version: 0 }))
  seen = Seen.of(ShownPost { id, content: Content { title, body } })
  moderator.send(Server.hiding.hide(seen, marks_of([insult])))
}

// List what a lower role may use after `except`, so that a route that's added later is refused too.
const only_for_admins = """
  /_calls/people/* except /_calls/people/list /_calls/people/invite /_calls/people/withdraw
  /_calls/people/set_disabled /_calls/people/reset_name
  """

// This is called for each of two users, on one server. If the test can't make an export work, it
// prints a line to add here, and a release waits for that.
fn set_up_users(name: Str) -> Customer {
  (user, signed_out, admin) = (joined(name), joined("old-{name}"), signed_in("admin"))
  expect signed_out.post("/_calls/sign_out", "").status() == 204
  ((clerk, _), (leaver, leaver_id)) =
    (invited("clerk-{name}", :moderator), invited("left-{name}", :moderator))

  _ = (hidden_topic(user, admin, "{name}fool"), hidden_topic(leaver, admin, "{name}dolt"))
  _ = hide_and_repair(user, admin, "{name}clown", is_clean: false)

  // A workload is only numbers, so the two users' have to differ for a mix-up to show.
  ids = [hidden_topic(user, admin, "{name}oaf"), hidden_topic(user, admin, "{name}lout")]
  for id in [ids[0], ids[if name == access_test.names[0] { 0 } else { 1 }]] {
    _ = user.send(Server.repairs.submit(id, Content { title: "Dear", body: "Sorry" }))
  }

  reported = user.send(Server.posts.start_topic("News", "Nothing much"))
  clerk.send(Server.reports.add(reported, "{name} is dull"))
  choice = Choice { post_id: reported, version: 0 }
  _ = user.send(Server.posts.reply(reported, "Still nothing", quote: choice))
  regretted = user.send(Server.posts.start_topic("Oops", "Sorry"))
  content = Content { title: "Oops", body: "Sorry" }
  user.send(Server.posts.delete(Seen.of(ShownPost { id: regretted, content })))

  Customer {
    people: [user],
    staff: [copy admin, copy clerk],  // They may see every user's data.
    staff_only: [
      "/_calls/people/*", "/_calls/hiding/*", "/_calls/reviews/*", "/_calls/queues/list",
      "/_calls/reports/list", "/_calls/reports/dismiss",
    ],
    refused: [(signed_out, "/_calls/account/my_name"), (clerk, only_for_admins)],
    leavers: [(leaver, admin.new_call(Server.people.set_disabled(leaver_id, true)))],
  }
}
