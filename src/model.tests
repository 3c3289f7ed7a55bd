// Compares the server with a plain model of one post's life, which is written from NOTES.md.
import calls { Edit, Seen }
import server/scenarios { Reply, kill, start }
import ../share/content { Content }
import ../share/marks { marks_of }
import ./cases { Standing }
import ./hiding
import ./main { play }
import ./posts { ShownPost }
import ./queues { Workload }
import ./quotes { Choice, Saying }
import ./repairs
import ./reports
import ./reviews
import ./saved_case { Stage }
import ./scene { Forum }
import ./search
import ./state { Revision }
import ./topics { HiddenWords, Showing }

with scenarios

// Ann wrote the post, Bo is another member, and Mo is a moderator.
pub type Actor = ann | bo | mo

pub table Action | actor: Actor {
  add_word       | :ann
  delete         | :ann
  report         | :bo
  quote          | :bo
  remove_quote   | :bo
  hide           | :mo
  cut_phrase     | :ann
  keep_phrase    | :ann
  apologize      | :ann
  insult         | :ann
  give_up        | :ann
  approve        | :mo
  decline        | :mo
  lift           | :mo
  change_marks   | :mo
}

// `screen` is the post as the actor last saw it, which may be out of date.
pub data Request { actor: Actor, action: Action, screen: Model }

pub type Status = shown | hidden | deleted

// A reply of Bo's that quotes the post. It has no `words` once the quote is removed.
pub data QuotingReply { words: Text?, is_stale: Bool = false }

// While the post is hidden, `text` is its original. `phrase` and `stage` are its latest case's.
pub data Model {
  text: Text = "ant bee cat dog eel fox gnu hen ibis jay",
  status: Status = :shown,
  revision: Revision = :as_written,
  is_reported: Bool = false,
  times_hidden: Int = 0,
  phrase: Text = "ant",
  stage: Stage = :closed(:lifted),
  times_changed: Int = 0,
  replies: List<QuotingReply> = [],
  has_quote: Bool = true,
}

// The post quotes this, which has some of the words that may be marked.
const question = "Is an ant or a cat an animal"

fn Model.first_word(self) -> Text { @text.cut(' ').0 }
fn Model.last_word(self) -> Text { @text.cut_last(' ').1 else @text }
fn Model.longer(self) -> Text { "{@text} word{@text.size}" }

fn Model.reworded(self, action: Action) -> Content {
  Content { body: "{@text} {action.name}{@times_hidden}" }
}

fn Model.without_phrase(self) -> Text {
  @text.split(' ').list().filter(word => word != @phrase).join(" ")
}

pub fn Model.allows(self, request: Request) -> Bool {
  Request { actor, action, screen } = request
  if action == :report { return actor != :ann and @status == :shown }
  if action == :quote {
    return @status == :shown and screen.times_changed == @times_changed
  }

  if action == :remove_quote { return actor != :ann and not screen.replies.is_empty() }
  if actor != action.actor { return false }
  sees_post = @status == :shown and screen.text == @text
  knows_case = @status == :hidden and screen.times_hidden == @times_hidden
  sees_case = knows_case and screen.phrase == @phrase and screen.stage == @stage
  match action {
    :add_word => sees_post and @revision != :repaired
    :delete | :report | :hide => sees_post
    :cut_phrase => knows_case and screen.phrase == @phrase
    :keep_phrase | :quote | :remove_quote => false
    :apologize | :insult => knows_case
    :approve | :decline => sees_case and @stage is :in_review(_)
    :give_up | :lift | :change_marks => sees_case
  }
}

// Returns whether the request is accepted.
pub fn Model.apply(edit self, request: Request) -> Bool {
  if not @allows(request) { return false }
  text_before = copy @text
  match request.action {
    :add_word => (@text, @revision) = (request.screen.longer(), :edited)
    :delete => (@status, @is_reported) = (:deleted, false)
    :report => @is_reported = true
    :quote => @replies.push(QuotingReply { words: @text })
    :remove_quote => @replies[request.screen.replies.size - 1].words = none
    :hide => {
      (@status, @is_reported, @phrase, @stage) = (:hidden, false, @first_word(), :with_author)
      @times_hidden += 1
    }
    :cut_phrase => (@text, @status, @revision) = (@without_phrase(), :shown, :repaired)
    :keep_phrase => {}
    :apologize | :insult => @stage = :in_review(@reworded(request.action))
    :give_up => @status = :deleted
    :approve => if copy @stage is :in_review(repair) {
      (@text, @status, @revision) = (repair.body, :shown, :repaired)
    }
    :decline => @stage = :with_author
    :lift => @status = :shown
    :change_marks => @phrase = @last_word()
  }

  if @text != text_before {
    @times_changed += 1
    for edit reply in @replies { reply.is_stale = true }
  }

  if request.action is :cut_phrase | :approve and question.split(' ').list().has(@phrase) {
    @has_quote = false
  }

  true
}

// The model's posts are too short to be cut.
fn Model.saying(self, reply: QuotingReply) -> Saying? {
  words = try reply.words
  if @status == :deleted { return :deleted }
  if @status == :hidden { return :hidden }
  if not reply.is_stale { return :current(words) }
  if @revision == :repaired and words != @text { :repaired } else { :edited_since(words) }
}

// What each person may do next, from a screen that's up to date.
pub fn Model.fair_requests(self) -> List<Request> {
  Action.all
    .map(action => Request { actor: action.actor, action, screen: self })
    .filter(it => @allows(it))
}

// ## The same post on the real server

pub data RealPost { forum: Forum, id: Text, number: Int, case_ids: List<Text> = [] }

pub fn RealPost.new(forum: Forum) -> RealPost {
  topic_id = forum.bo.send(Server.posts.start_topic("Animals", question))
  its_forum = Forum { ..forum, topic_id }
  number = its_forum.quote(forum.ann, 1, body: Model {}.text)
  RealPost { id: its_forum.post(number).id, forum: its_forum, number }
}

pub fn RealPost.send(self, request: Request) -> Reply {
  screen = request.screen
  client = match request.actor {
    :ann => @forum.ann
    :bo => @forum.bo
    :mo => @forum.mo
  }

  content = Content { body: screen.text }
  case_id = @case_ids.get(screen.times_hidden - 1) else "none"
  post = Seen.of(ShownPost { id: @id, content })
  case = Seen.of(Standing { id: case_id, marks: marks_of([screen.phrase]), stage: screen.stage })
  match request.action {
    :add_word => client.post_call(Server.posts.update(@id, Edit.of(content, Content {
      body: screen.longer(),
    })))
    :delete => client.post_call(Server.posts.delete(post))
    :report => client.post_call(Server.reports.add(@id, "Rude"))
    :quote => client.post_call(Server.posts.reply(@forum.topic_id, "No", quote: Choice {
      post_id: @id,
      version: screen.times_changed,
    }))
    :remove_quote => client.post_call(
      Server.quotes.remove(
        if screen.replies.is_empty() {
          "none"
        } else {
          @forum.post(@number + screen.replies.size).id
        }
      )
    )
    :hide => client.post_call(Server.hiding.hide(post, marks_of([screen.first_word()])))
    :cut_phrase =>
      client.post_call(Server.repairs.submit(case_id, Content { body: screen.without_phrase() }))
    :keep_phrase => client.post_call(Server.repairs.submit(case_id, content))
    :apologize | :insult =>
      client.post_call(Server.repairs.submit(case_id, screen.reworded(request.action)))
    :give_up => client.post_call(Server.repairs.give_up(case))
    :approve => client.post_call(Server.reviews.approve(case))
    :decline => client.post_call(Server.reviews.decline(case, "No."))
    :lift => client.post_call(Server.reviews.lift(case))
    :change_marks =>
      client.post_call(Server.reviews.change_marks(case, marks_of([screen.last_word()])))
  }
}

// A 500 would mean that only `State.rules` had stopped the request.
pub fn is_accepted(reply: Reply) -> Bool {
  expect reply.status() is 200 | 400..=499
  reply.status() == 200
}

// Makes a fair request of both the server and the model.
pub fn RealPost.step(edit self, edit model: Model, request: Request) {
  reply = @send(request)
  expect is_accepted(reply) and model.apply(request)
  if request.action == :hide { @case_ids.push(reply.text_at("")) }
}

// What people are sent about the post. A case's id is left blank.
pub data Sight {
  by_author: Showing,
  by_moderator: Showing,
  by_other: Showing,
  revision: Revision,
  is_reported: Bool,
  own_quote: Saying?,
  quotes: List<Saying?>,
}

pub fn RealPost.sight(self) -> Sight {
  insiders = [copy @forum.ann, copy @forum.mo].map(client => {
    match copy client.send(Server.topics.thread(@forum.topic_id, 1)).posts[@number - 1].showing {
      :hidden(some(hidden)) => Showing.hidden(HiddenWords { ..hidden, case_id: "" })
      other => other
    }
  })

  public = @forum.post(@number)
  Sight {
    by_author: insiders[0],
    by_moderator: insiders[1],
    by_other: public.showing,
    revision: public.revision,
    is_reported: @forum.mo.send(Server.reports.list()).any(it => it.post.id == @id),
    own_quote: @forum.ann.send(Server.topics.thread(@forum.topic_id, 1)).posts[@number
      - 1].quote?.saying,
    quotes: @forum.bo.send(Server.topics.thread(@forum.topic_id, 1)).posts[@number..]
      .map(it => it.quote?.saying),
  }
}

pub fn Model.sight(self) -> Sight {
  content = Content { body: @text }
  hidden = HiddenWords {
    case_id: "",
    original: content,
    marks: marks_of([@phrase]),
    is_in_review: @stage is :in_review(_),
  }

  (private, public) = match @status {
    :shown => (Showing.shown(content), Showing.shown(content))
    :hidden => (Showing.hidden(hidden), Showing.hidden(none))
    :deleted => (Showing.deleted, Showing.deleted)
  }

  Sight {
    by_author: private,
    by_moderator: private,
    by_other: public,
    revision: @revision,
    is_reported: @is_reported,
    own_quote: if @has_quote and @status != :deleted { :current(question) } else { none },
    quotes: @replies.map(it => @saying(it)),
  }
}

fn expect_same_lists(post: RealPost, model: Model) {
  is_with_author = model.status == :hidden and model.stage == :with_author
  is_in_review = model.status == :hidden and model.stage is :in_review(_)
  Forum { ann, bo, mo, .. } = post.forum
  expect ann.send(Server.queues.workload()) == Workload { to_fix: Int(is_with_author) }
  expect bo.send(Server.queues.workload()) == Workload { to_fix: 0 }
  expect mo.send(Server.queues.workload())
    == Workload { to_fix: 0, to_review: Int(is_in_review), reported: Int(model.is_reported) }
  expect ann.send(Server.queues.mine()).map(it => it.id) == post.case_ids.reversed()
  expect mo.send(Server.queues.list(:with_author)).size == Int(is_with_author)
  expect mo.send(Server.queues.list(:in_review)).size == Int(is_in_review)
  expect mo.send(Server.queues.list(:settled)).size
    == model.times_hidden - Int(model.status == :hidden)
  for client in [copy ann, copy bo, copy mo] {
    found = client.send(Server.search.find(model.text)).newest
    expect found.any(it => it.id == post.id) == (model.status == :shown)
  }
}

// Everyone tries all that they may not, from each screen that they've ever had.
fn expect_refusals(post: RealPost, model: Model, screens: [Model]) {
  for screen in screens {
    for action in Action.all {
      for actor in Actor.all {
        request = Request { actor, action, screen }
        if (actor == action.actor or screen == model) and not model.allows(request) {
          expect not is_accepted(post.send(request))
        }
      }
    }
  }
}

test "the server agrees with a plain model, at each step of a post's life" (
  choices: [u8; 10],
  restart_at: u8,
) {
  set_time_limit(2m)
  play(() => {
    var post = RealPost(Forum()), model = Model {}, screens: List<Model> = [Model {}]
    for step, choice in choices {
      // Nothing can follow a deletion, so one only comes last.
      fair = model.fair_requests()
        .filter(it => step == choices.size - 1 or it.action is not :delete | :give_up)
      post.step(edit model, fair[Int(choice) % fair.size])
      if step == Int(restart_at) % choices.size {
        kill()
        start([])
      }

      if not screens.has(model) { screens.push(model) }
      expect_refusals(post, model, screens)
      expect post.sight() == model.sight()
      expect_same_lists(post, model)
    }
  })
}
