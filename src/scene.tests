// The forum that most scenes start from.
import calls { Edit, Seen }
import tasks
import server/scenarios { Reply, TestClient, move_clock, wait }
import ../share/content { Body, Content }
import ../share/marks { Mark, Marks, marks_of }
import ./account { joined }
import ./cases { Standing }
import ./hiding
import ./people { invited }
import ./posts { ShownPost }
import ./quotes { Choice, Saying }
import ./repairs
import ./topics { ThreadPost }

pub const rude_reply = "You utter fool, the lanes are empty all winter. Get lost."
pub const clean_repair = "The lanes are empty all winter."
pub const reworded_repair = "I think the lanes are quiet all winter."

pub const rude_marks: List<Mark> = [
  Mark { phrase: "You utter fool", reason: "Personal attack" },
  Mark { phrase: "Get lost", reason: "Telling someone to leave" },
]

// Ann and Bo are members, and Mo is a moderator.
pub data Forum { ann: TestClient, bo: TestClient, mo: TestClient, topic_id: Text }

// Bo has started a topic, Ann has given `rude_reply`, and Bo has answered.
pub fn Forum.new() -> Forum {
  forum = Forum.with_reply(rude_reply)
  _ = forum.reply(forum.bo, "I ride all year.")
  forum
}

// Bo has started a topic, and Ann has given this reply.
pub fn Forum.with_reply(body: Str) -> Forum {
  (ann, bo, (mo, _)) = (joined("ann"), joined("bo"), invited("mo", :moderator))
  topic_id = bo.send(Server.posts.start_topic("Bike lanes", "Are they working?"))
  _ = ann.send(Server.posts.reply(topic_id, body))
  Forum { ann, bo, mo, topic_id }
}

pub fn Forum.address(self) -> Text { "/topics/{@topic_id}" }

// The post with this number, as Bo is sent it.
pub fn Forum.post(self, number: Int) -> ThreadPost {
  copy @bo.send(Server.topics.thread(@topic_id, 1)).posts[number - 1]
}

// What Bo can read of Ann's reply.
pub fn Forum.anns_words(self) -> Text? {
  if @post(2).showing is :shown(content) { content.body } else { none }
}

pub fn Forum.seen_post(self, number: Int) -> Seen<ShownPost> {
  post = @post(number)
  :shown(content) = post.showing else panic("that post isn't shown")
  Seen.of(ShownPost { id: post.id, content })
}

// Sends a reply, and returns its number.
pub fn Forum.reply(self, writer: TestClient, body: Str) -> Int {
  writer.send(Server.posts.reply(@topic_id, body))
}

// Has its author edit the post.
pub fn Forum.reword(self, author: TestClient, number: Int, body: Body) {
  ShownPost { id, content } = copy @seen_post(number).value
  _ = author.send(Server.posts.update(id, Edit.of(content, Content { ..content, body })))
}

pub fn Forum.choice(self, number: Int) -> Choice {
  post = @post(number)
  Choice { post_id: post.id, version: post.version }
}

// Sends a reply that quotes the post, and returns the reply's number.
pub fn Forum.quote(self, writer: TestClient, number: Int, body: Body = "That's not true") -> Int {
  writer.send(Server.posts.reply(@topic_id, body, quote: @choice(number)))
}

// What Bo can read of the quote in this reply.
pub fn Forum.saying(self, number: Int) -> Saying? { @post(number).quote?.saying }

// Has someone hide the post with this number. Like the three below, it returns the case's id.
pub fn Forum.hide_as(self, moderator: TestClient, number: Int, marks: Marks) -> Text {
  moderator.send(Server.hiding.hide(@seen_post(number), marks))
}

// Has Mo hide it.
pub fn Forum.hide(self, number: Int, phrases: [Str]) -> Text {
  @hide_as(@mo, number, marks_of(phrases))
}

// Has Mo hide `rude_reply`.
pub fn Forum.hide_reply(self) -> Text { @hide_as(@mo, 2, rude_marks) }

// Has Ann write another reply, and Mo hide it.
pub fn Forum.hide_new_reply(self, body: Str, phrases: [Str]) -> Text {
  @hide(@reply(@ann, body), phrases)
}

// Has Ann submit a repair, and returns whether her post is back.
pub fn Forum.repair(self, case_id: Str, body: Str) -> Bool {
  @ann.send(Server.repairs.submit(case_id, Content { body }))
}

pub fn Forum.seen_case(self, id: Str) -> Seen<Standing> {
  Seen.of(@mo.send(Server.cases.file(id)).standing)
}

// For a scene in which a member sends more than they may in one hour.
pub fn renew_allowances() { move_clock(1h) }

// How late a caller joins a race, in milliseconds. A change takes about 8, so the calls overlap.
// Drawing these also has a test run in a new order of tasks for each input.
pub type Lateness = Int where 0 <= it <= 5

// Makes the calls at about the same time, and returns their replies.
pub fn race(lateness: [Lateness], call: concurrent fn(Int) -> Reply) -> List<Reply> {
  simulate(only: [], () => tasks.map_index(lateness.size, i => {
    wait(1ms * lateness[i])
    call(i)
  }))
}
